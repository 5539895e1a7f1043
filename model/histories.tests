// Puts an outbox through random histories, and checks every rule after every step. A step is drawn
// (steps.tests), what can be is predicted (books.tests and forecast.tests), the call is made
// (here), and what it did is read back (world.tests) and checked (rules.tests).
//
// The model keeps a flat list of reserved times, and tries every chain. It shares none of the
// package's logic, but it isn't blind to the outbox. Since chains can tie, it takes each route from
// the outbox and checks it. It also reads the outbox's slots, unreported notices and next id,
// through contacts.tests, and queues pieces by hand in a copy of it.
import contacts { Contact, Message, Notice, Options, Outbox, Release, next_id, unreported_notices }
import random
import ../core/helpers { at }
import ../core/tag { Tag, whole }
import ./books { Books, arrival, cut_up, subject }
import ./forecast { Forecast, forecast }
import ./rules {
  check_nothing_is_due, check_raising, check_rebooking, check_revision, check_staying,
}
import ./steps { Dice, Step }
import ./world { World }

test "every rule holds after every step of a history" (seed: Int) { live_through(seed) }

test "and of some fixed histories" {
  set_time_limit(120s)
  for seed in 0..600 { live_through(seed) }

  // Here a message moves up by less than a microsecond, which makes room for another.
  live_through(2121)

  // Here a move leaves room for either of two equals that have just lost their bookings.
  live_through(1755)
}

test "they hold with split messages too" (seed: Int) { live_through(seed, has_pieces: true) }

test "and in some fixed histories with split messages" {
  set_time_limit(120s)
  for seed in 0..600 { live_through(seed, has_pieces: true) }
}

test "they hold as priorities change" (seed: Int, has_pieces: Bool) {
  live_through(seed, has_pieces, sets_priorities: true)
}

test "and in some fixed histories in which they do" {
  set_time_limit(120s)
  for seed in 0..500 {
    live_through(seed, has_pieces: seed % 4 > 0, sets_priorities: true)
  }
}

fn live_through(seed: Int, has_pieces: Bool = false, sets_priorities: Bool = false) {
  var rng = random.new(seed)
  beat = if rng.chance(0.5) { 1s } else { 2us }
  lead: Duration? = if rng.chance(0.5) { beat * rng.below(3) } else { none }
  options = Options { lead, grace: beat * rng.below(2) }
  var dice = Dice { rng, beat, has_pieces }
  var world = World { outbox: Outbox<Int>.new("a", at(0), options), books: Books { options } }
  for _ in 0..12 { world.perform(dice.new_contact(at(0))) }
  for _ in 0..80 {
    if sets_priorities
        and dice.rng.chance(0.4)
        and dice.change_of_priority(world.books) is some(step) {
      world.perform(step)
    }

    if dice.any_step(world.books) is some(step) { world.perform(step) }
  }
}

fn World.perform(edit self, step: Step) {
  match step {
    :add_contact(contact) => @add_contact(contact)
    :revise_contact(revised) => @revise_contact(revised)
    :cut_short(id, end) => @cut_short(id, end)
    :queue(message) if message.split is none => @queue_whole(message)
    :queue(message) => @queue_in_pieces(message)
    :set_priority(id, priority) => @set_priority(id, priority)
    :confirm(tag) => @confirm(tag)
    :retry(tag) => @retry(tag)
    :cancel(id) => @cancel(id)
    :advance(now) => @advance(now)
    :advance_when_due => @advance(@outbox.next_due() else @books.now)
  }
}

fn World.add_contact(edit self, contact: Contact) {
  @books.plan[contact.id] = contact
  @outbox.add_contacts([contact]) catch _ { panic("the contact is sound") }
  @observe_sharing(@new_notices())
}

fn World.revise_contact(edit self, revised: Contact) {
  expected = forecast(@books, revised)
  expect @outbox.revise_contact(revised) catch _ { false }
  @observe_revision(revised, expected)
}

fn World.cut_short(edit self, id: Str, end: Moment) {
  revised = Contact { ..@books.plan[id], end: min(end, @books.plan[id].end) }
  expected = forecast(@books, revised)
  expect @outbox.cut_short(id, end)
  @observe_revision(revised, expected)
}

fn World.observe_revision(edit self, revised: Contact, expected: Forecast) {
  notices = @new_notices()
  check_revision(expected, notices)
  @books.record_revision(revised, expected, notices)
  if expected.only_shrinks {
    @observe_rebooking(notices, expected.unbooked())
  } else {
    @observe_sharing(notices, expected.retimed.size)
  }

  @check_tries(notices)
}

// Brings the books to where they stand once a contact is revised, before anybody is rebooked.
fn Books.record_revision(edit self, revised: Contact, expected: Forecast, notices: [Notice]) {
  if revised.end <= revised.start {
    @plan.swap_remove(revised.id)
  } else {
    @plan[revised.id] = revised
  }

  @firm = expected.firm
  @overflow = expected.overflow
  for tag in expected.unbooked() { @statuses[tag] = :flagged }
  for notice in notices[..expected.retimed.size] {
    if notice.change is :booked(route) { @statuses[subject(notice)] = :booked(route) }
  }
}

fn World.queue_whole(edit self, message: Message) {
  id = @add_to_books(message)
  best = @books.best_arrival(whole(id))
  _ = @queue(id)
  expect arrival(@books.statuses[whole(id)]) == best
}

fn World.queue_in_pieces(edit self, message: Message) {
  id = @add_to_books(message)
  by_hand = @cut_by_hand(@books.unsent(id))
  notices = @queue(id)
  statuses = @books.unsent(id).map(tag => @books.statuses[tag])
  if statuses.has(:flagged) { expect notices == [Notice { id, change: :flagged }] }
  expected = by_hand else return
  if expected.has(:flagged) { expect statuses.has(:flagged) } else { expect statuses == expected }
}

// Returns the id that the outbox is going to give it.
fn World.add_to_books(edit self, message: Message) -> Int {
  id = next_id(@outbox)
  expect not @books.queued.has(id)
  @books.add(id, message)
  id
}

// Queues a message that's in the books, with its size as its body. Returns the notices.
fn World.queue(edit self, id: Int) -> List<Notice> {
  message = @books.queued[id]
  expect (@outbox.queue(message, message.size) catch _ { panic("the message is sound") }) == id
  notices = @new_notices()
  @observe_rebooking(notices)
  notices
}

fn World.set_priority(edit self, id: Int, priority: Int) {
  was = @books.queued[id].priority
  moves_up = priority > was and @books.without_room(id).is_empty()
  @books.set_priority(id, priority)
  expect @outbox.set_priority(id, priority) and @outbox.message(id) == @books.queued[id]
  effect = @observe(@new_notices())
  if moves_up { return check_raising(@books, effect, id) }
  check_rebooking(@books, effect)
  check_staying(effect.before, effect.notices)

  // Only a flagged message's booking can set anything off, and if it's raised, only its own.
  first = effect.notices.first() else return
  expect priority != was
    and first.change is :booked(_)
    and effect.before[subject(first)] is :flagged
  expect priority < was or first.id == id
}

fn World.confirm(edit self, tag: Tag) {
  Tag { id, piece } = tag
  expect (@outbox.confirm(id) is not none) == (piece == 0)
  if piece > 0 {
    is_last = @books.unsent(id).size == 1
    expect @outbox.confirm_piece(id, piece)
      == if is_last { :complete(@books.queued[id].size) } else { :more_to_send }
  }

  expect @outbox.confirm_piece(id, piece) == :unchanged and not @outbox.retry_piece(id, piece)
  @observe_removal(id, [tag], frees_room: @books.statuses[tag] is :booked(_))
}

fn World.retry(edit self, tag: Tag) {
  Tag { id, piece } = tag
  is_released = @books.statuses[tag] is :released(_)
  expect @outbox.retry(id) == (is_released and piece == 0)
  expect @outbox.retry_piece(id, piece) == (is_released and piece > 0)
  @observe_rebooking(@new_notices(), [tag])
}

fn World.cancel(edit self, id: Int) {
  expect @outbox.cancel(id) is not none
  gone = @books.unsent(id)
  @books.firm.retain(other => not gone.has(other.tag))
  @observe_removal(id, gone, frees_room: gone.any(each => @books.statuses[each] is not :flagged))
}

// Checks a step that has confirmed or canceled some parcels of a message.
fn World.observe_removal(edit self, id: Int, gone: [Tag], frees_room: Bool) {
  for each in gone { @books.parcels.swap_remove(each) }
  if @books.unsent(id).is_empty() { @books.queued.swap_remove(id) }
  if @books.without_room(id).is_empty() { @known_flagged.swap_remove(id) }
  notices = @new_notices()
  @observe_rebooking(notices)
  if frees_room {
    @check_tries(notices)
    @books.has_canceled_room = @books.statuses.any((_, status) => status is :booked(_))
  }
}

fn World.advance(edit self, now: Moment) {
  due = @outbox.next_due()
  if @books.has_canceled_room { expect due == @books.now }
  has_gone_back = now < @books.now
  pending = copy unreported_notices(@outbox)
  @books.now = now
  expired = @books.drop_expired()
  missed = @books.unbook_missed()
  @known_flagged.retain(id => not expired.any(one => one.0 == id))

  report = @outbox.advance(now)
  expect report.notices[..@notices_seen] == pending
  expect report.expired.map(one => (one.id, one.confirmed)) == expired
  is_quiet = report.released.is_empty() and report.expired.is_empty() and report.notices.is_empty()
  if not has_gone_back and not @books.has_canceled_room {
    expect is_quiet == (due is none or (due is some(time) and time > now))
  }

  @observe_releases(report.released, now)
  @books.forget_past()
  notices = report.notices[@notices_seen..]
  if @books.has_canceled_room {
    @observe_sharing(notices)
  } else {
    @observe_rebooking(notices, missed)
  }

  check_nothing_is_due(@books)
}

// Checks what an advance has released, and makes its room firm.
fn World.observe_releases(edit self, released: [Release], now: Moment) {
  turns = released.map(one => {
    (
      one.hop.departs,
      one.hop.arrives,
      -@books.queued[one.id].priority,
      (one.id, one.piece?.number else 0),
    )
  })

  expect turns.is_sorted()
  for release in released {
    tag = Tag { id: release.id, piece: release.piece?.number else 0 }
    expect release.piece == cut_up(@books.queued[tag.id]).get(tag.piece - 1)
    contact = @books.plan[release.hop.contact]
    expect contact.from == "a" and contact.start <= now < contact.end
    expect release.hop.departs >= now - @books.options.grace
      and @books.statuses[tag] is not :released(_)
    :released(route) = @status_of(tag) else panic("it was released")
    expect route.hops[0] == release.hop
    @books.firm.append(@reservations_of(tag, route, is_firm: true))
  }
}
