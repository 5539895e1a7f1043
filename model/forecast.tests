// Predicts what a revision does to the room that's taken, from the books alone.
import contacts { Contact, Hop, Notice, Route }
import ../core/tag { Tag }
import ./books { Books, notice_to, subject }
import ./reservations {
  Reservation, arrival_time, departure_time, first_free_grain, first_free_time, grains,
  sending_time,
}

pub data Forecast {
  // What the books' lists of these names come to hold.
  firm: List<Reservation>,
  overflow: List<Reservation>,
  // The parcels that are told that the plan has changed, in order.
  failed: List<Tag>,
  // The notices to those that give way to one that has left.
  displaced: List<Notice>,
  // The new hops of each waiting parcel that keeps its turn but not its times, in order.
  retimed: List<(Tag, List<Hop>)>,
  // If so, no booked message moves up.
  only_shrinks: Bool,
}

pub fn Forecast.unbooked(self) -> List<Tag> { @failed + @displaced.map(subject) }

// What becomes of the room on the revised contact.
data Layout {
  kept: List<Reservation> = [],
  overflow: List<Reservation> = [],
  displaced: List<Notice> = [],
}

// A contact that's revised to have no window is canceled.
pub fn forecast(books: Books, revised: Contact) -> Forecast {
  was = books.plan[revised.id]
  layout = if (revised.from, revised.to) != (was.from, was.to) or revised.end <= revised.start {
    Layout {}
  } else if was.from == "a" {
    books.lay_out_own(was, revised)
  } else {
    books.lay_out_later_hop(was, revised)
  }

  failed = books.failed(was.id, layout)
  room = books.firm.filter(one => one.contact != was.id) + layout.kept
  Forecast {
    firm: room.filter(one => one.is_firm and not failed.has(one.tag)),
    overflow: books.overflow.filter(one => one.contact != was.id) + layout.overflow,
    failed,
    displaced: layout.displaced,
    retimed: books.retimed(was, revised, layout.kept),
    only_shrinks: revised.start >= was.start
      and revised.end <= was.end
      and revised == Contact { ..was, start: revised.start, end: revised.end },
  }
}

// Those that lose their room on a contact, unless they're displaced, or are released and have it as
// a later hop.
fn Books.failed(self, contact: Str, layout: Layout) -> List<Tag> {
  others = layout.kept.map(one => one.tag) + layout.displaced.map(subject)
  lost = @reservations().filter(one => one.contact == contact and not others.has(one.tag))
  @statuses.keys().sorted().filter(tag => {
    is_lost = lost.any(one => one.tag == tag)
    :released(route) = @statuses[tag] else return is_lost
    route.hops[0].contact == contact and is_lost
  })
}

fn Books.retimed(
  self,
  was: Contact,
  revised: Contact,
  kept: [Reservation],
) -> List<(Tag, List<Hop>)> {
  kept.sorted_by(one => one.tag).filter_map(one => {
    before = try @booked.first_where(each => (each.tag, each.contact) == (one.tag, one.contact))
    arrives = arrival_time(one.end, revised)
    if arrives == arrival_time(before.end, was) { return none }
    :booked(route) = @statuses[one.tag] else panic("it was waiting")
    (
      one.tag,
      route.hops.map(hop => if hop.contact == was.id { Hop { ..hop, arrives } } else { hop }),
    )
  })
}

// Lays out a contact from another station, after a revision that leaves its stations as they were.
fn Books.lay_out_later_hop(self, was: Contact, revised: Contact) -> Layout {
  var layout = Layout {}, lost = List<Reservation>()
  for one in @reservations().filter(each => each.contact == was.id).sorted_by(each => each.start) {
    moved = carried_over(one, was, revised)
    is_late = revised.delay > was.delay
      and @statuses.get(one.tag) is some(:booked(route))
      and @is_late(moved, route, revised)
    if revised.rate >= was.rate and moved.is_inside(revised) and not is_late {
      layout.kept.push(moved)
    } else if one.is_firm {
      lost.push(one)
    }
  }

  for one in lost {
    notices = find_room_again(one, revised, edit layout.kept)
    layout.displaced.append(notices)
  }

  layout
}

// Gives a message that has left the earliest room on a later hop, from its old departure on. That
// may be a waiting message's of lower priority. Returns the notices that those should get.
fn find_room_again(
  lost: Reservation,
  link: Contact,
  edit taken: List<Reservation>,
) -> List<Notice> {
  in_the_way = taken.filter(one => one.is_firm or one.priority >= lost.priority)
  start = first_free_time(link, lost.size, departure_time(lost.start), in_the_way) else return []
  end = start + sending_time(lost.size, link)
  losers = taken.filter(one => one.contact == link.id and one.start < end and start < one.end)
  taken.retain(one => not losers.has(one))
  taken.push(Reservation { ..lost, start, end })
  losers.map(one => notice_to(one.tag, :unbooked(:displaced(lost.tag.id))))
}

// Lays out a contact from this station, after a revision that leaves its stations as they were.
fn Books.lay_out_own(self, was: Contact, revised: Contact) -> Layout {
  is_slower = revised.rate < was.rate
  on_it = @reservations().filter(one => one.contact == was.id).sorted_by(one => one.start)
  over = on_it.filter(one => one.is_firm and (one.is_spared or one.end <= grains(@now)))
  unfit = @overflow.filter(one => one.contact == was.id)
  in_turn =
    (on_it + unfit).sorted_by(one => one.turn_time()).map(one => carried_over(one, was, revised))
  sent = in_turn.filter(one => @is_sent(one))
  var line = if is_slower {
    copy in_turn
  } else {
    on_it.map(one => carried_over(one, was, revised))
  }

  // Unless they're short of time, the sent messages push nobody aside.
  is_narrower = revised.start > was.start or revised.end < was.end
  are_first = is_slower
    or (is_narrower and (not unfit.is_empty() or sent.any(one => not one.is_inside(revised))))
  var layout = Layout {}
  if are_first {
    for one in sent { layout.keep_sent(one, revised) }
    line.retain(one => not @is_sent(one))
  }

  for one in line {
    start = first_free_grain(revised, one.size, one.turn_time(), layout.kept) else continue
    if not (if is_slower { over.any(each => each.tag == one.tag) } else { start <= one.start }) {
      continue
    }

    placed = Reservation { ..one.starting(start, revised), is_spared: one.is_spared or is_slower }
    if @is_sent(one) or @may_keep(placed, was, revised, layout) { layout.kept.push(placed) }
  }

  if not are_first {
    for one in unfit { layout.keep_sent(carried_over(one, was, revised), revised) }
  }

  layout
}

// Gives a sent message the time that it needs from its turn, after those that came before it.
fn Layout.keep_sent(edit self, one: Reservation, link: Contact) {
  ready = max(one.turn_time(), @kept.map(other => other.end).max() else grains(link.start))
  placed = one.starting(ready, link)
  if placed.is_inside(link) and @overflow.is_empty() {
    @kept.push(placed)
  } else {
    @overflow.push(one)
  }
}

// Whether a message that hasn't been sent may have some time on a revised contact from here.
fn Books.may_keep(self, one: Reservation, was: Contact, revised: Contact, layout: Layout) -> Bool {
  (:booked(route) | :released(route)) = @statuses[one.tag] else panic("it has room")
  is_worse = revised.rate < was.rate or revised.delay > was.delay
  if is_worse and @is_late(one, route, revised) { return false }
  if one.turn_time() < grains(revised.start) { return false }
  load = (layout.overflow + layout.kept + [one]).sum(each => sending_time(each.size, revised))
  load <= grains(revised.end) - grains(revised.start)
    and layout.overflow.all(each => one.is_firm and one.end <= each.turn_time())
}

fn Books.is_sent(self, one: Reservation) -> Bool { not @parcels.has(one.tag) }

// Whether a message that takes a turn would miss its next hop, or if that's its last, its expiry.
fn Books.is_late(self, turn: Reservation, route: Route, link: Contact) -> Bool {
  arrives = arrival_time(turn.end, link)
  if arrives > @parcels[turn.tag].expires { return true }
  next = route.hops.first_where(hop => hop.from == link.to) else return false
  room = @firm.first_where(one => one.tag == turn.tag and one.contact == next.contact)
  arrives > (room.map(one => departure_time(one.start)) else next.departs)
}

fn carried_over(one: Reservation, was: Contact, revised: Contact) -> Reservation {
  turn = one.turn.map(time => carried_time(time, was, revised))
  Reservation { ..one.starting(carried_time(one.start, was, revised), revised), turn }
}

// It starts in the same microsecond, behind as much of other messages as it did, unless the rate is
// lower.
fn carried_time(time: Int, was: Contact, revised: Contact) -> Int {
  departs = grains(departure_time(time))
  if revised.rate < was.rate {
    departs
  } else {
    departs + (time - departs) * was.rate / revised.rate
  }
}
