// Keeps the books that an operator would, from what the outbox reports, and checks that no contact
// from the station is ever asked for more than it can do. It knows nothing of turns or their order.
import contacts { Contact, Message, Options, Outbox, Route, Split }
import random { Rng }
import ../core/helpers { at }
import ./camp { camp_with, direct, ferry, mail, radio }

// A whole message or a piece, that's booked or released.
data Parcel { id: Int, piece: Int, size: Int, expires: Moment, route: Route, is_released: Bool }

type Station { outbox: Outbox<Text>, now: Moment = at(0), sent: Map<Text, Int> = Map() }

const local_ids: List<Text> = ["P", "R"]

fn Station.parcels(self) -> List<Parcel> {
  var parcels = List<Parcel>()
  for id in @outbox.ids() {
    Message { size, expires, split, .. } = @outbox.message(id) else panic("it's held")
    if split is none and @outbox.status(id) is some(status) {
      (:booked(route) | :released(route)) = status else continue
      parcels.push(Parcel {
        id,
        piece: 0,
        size,
        expires,
        route,
        is_released: status is :released(_),
      })
    }

    for index, status in @outbox.pieces(id) else [] {
      (:booked(route) | :released(route)) = status else continue
      is_released = status is :released(_)
      parcels.push(Parcel { id, piece: index + 1, size: size / 3, expires, route, is_released })
    }
  }

  parcels
}

fn bytes_by(contact: Contact, end: Moment) -> Int {
  (end - contact.start).micros() * contact.rate / 1_000_000
}

fn Station.check_loads(self) {
  for id in local_ids {
    contact = @outbox.contact(id) else continue
    load = @parcels().filter(each => each.route.first_hop().contact == id).sum(each => each.size)
    expect load == 0 or load + (@sent.get(id) else 0) <= bytes_by(contact, contact.end)
  }
}

// When a parcel has to have crossed its first hop. No later hop is ever revised here.
fn Parcel.due(self) -> Moment { @route.hops.get(1)?.departs else @expires }

// Each released parcel can still be in time, and so can all of those that are due by then.
fn Station.check_connections(self) {
  released = @parcels().filter(each => each.is_released)
  for parcel in released {
    hop = parcel.route.first_hop()
    contact = @outbox.contact(hop.contact) else panic("it was released on a contact")
    last_byte = parcel.due() - contact.delay
    expect parcel.size <= bytes_by(Contact { ..contact, start: hop.departs }, last_byte)
    rivals = released.filter(
      each => each.route.first_hop().contact == contact.id and each.due() <= parcel.due()
    )
    expect rivals.sum(each => each.size) <= bytes_by(contact, last_byte)
  }
}

fn Station.revise(edit self, edit rng: Rng) {
  was = copy @outbox.contact(local_ids[rng.below(2)]) else return
  if rng.chance(0.2) {
    _ = @outbox.cut_short(was.id, max(was.end - 1s * rng.below(30), was.start + 1s))
    return
  }

  var revised = copy was
  if rng.chance(0.6) { revised.rate = rng.between(2, 12) }
  if rng.chance(0.3) { revised.delay = 1s * rng.below(20) }
  if rng.chance(0.3) { revised.start = min(at(rng.between(90, 115)), was.end - 1s) }
  if rng.chance(0.3) {
    revised.end = max(at(rng.between(150, 260)), revised.start + 1s)
  }

  expect @outbox.revise_contact(revised) catch _ { false }
}

fn Station.settle(edit self, edit rng: Rng) {
  parcel = rng.choice(@parcels().filter(each => each.is_released)) else return
  if rng.chance(0.15) {
    expect @outbox.retry(parcel.id) or @outbox.retry_piece(parcel.id, parcel.piece)
  } else {
    expect @outbox.confirm(parcel.id) is not none
      or @outbox.confirm_piece(parcel.id, parcel.piece) is not :unchanged
    @sent.get_or_insert(parcel.route.first_hop().contact, 0) += parcel.size
  }
}

fn Station.queue(edit self, edit rng: Rng) {
  third = rng.between(1, 50)
  var message = mail(3 * third, rng.below(2), expires: @now.seconds() + rng.between(20, 200))
  if rng.chance(0.3) { message.split = Split { piece_size: third } }
  _ = @outbox.queue(message, "") catch _ { panic("the message is sound") }
}

fn work_a_pass(seed: Int) {
  var rng = random.new(seed)
  plan = [direct("P", 100, 200, delay: 10s), radio("R", 100, 200), ferry("F", 120, 260)]
  lead: Duration? = if rng.chance(0.3) { 10s } else { none }
  options = Options { lead, grace: 1s * rng.below(3) }
  var station = Station { outbox: camp_with(plan, options) catch _ { panic("the plan is sound") } }
  for _ in 0..60 {
    match rng.below(10) {
      0..=2 => station.queue(edit rng)
      3..=4 => station.revise(edit rng)
      5..=7 => station.settle(edit rng)
      else => {
        station.now = max(station.now, at(95)) + 1s * rng.between(-8, 20)
        _ = station.outbox.advance(station.now)
      }
    }

    station.check_loads()
    station.check_connections()
  }
}

test "no contact is given more than it can carry, nor a message that it would make late" (
  seed: Int,
) {
  work_a_pass(seed)
}

test "nor in some fixed histories" {
  for seed in 0..1000 { work_a_pass(seed) }
}
