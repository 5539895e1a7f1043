// Puts an outbox through random histories, and checks every rule after every step. The model shares
// no code with the package. It keeps a flat list of reserved times, and tries every chain.
import random { Rng }
import ./core/helpers { at }

const stations: List<Text> = ["a", "b", "c", "d"]

// In bytes a beat. At 3 or 7, a message seldom takes a whole number of microseconds.
const rates = [1, 2, 3, 5, 7]

// Each rate divides this, so that every time in the model is a whole number of grains.
const grains_per_microsecond = 210

// Its start and end are in grains.
data Reservation {
  tag: Tag,
  size: Int,
  priority: Int,
  is_firm: Bool,
  contact: Text,
  start: Int,
  end: Int,
}

type World {
  rng: Rng,
  // The unit of the history's times. With a short one, rounding often decides what fits.
  beat: Duration,
  options: Options,
  outbox: Outbox<Int>,
  now: Moment = at(0),
  contacts_made: Int = 0,
  plan: Map<Text, Contact> = Map(),
  queued: Map<Int, Message> = Map(),
  // What's still to be sent. Each piece is a message of its own.
  messages: Map<Tag, Message> = Map(),
  // The statuses as they were after the last step.
  statuses: Map<Tag, Status> = Map(),
  // The room of the messages that were booked then.
  booked: List<Reservation> = [],
  // The room of the messages that were released, which stays booked once they've been sent.
  firm: List<Reservation> = [],
  // Each message's turn on its first hop when it was last released, even if that's now over.
  first_turns: Map<Tag, Reservation> = Map(),
  last_notices: Map<Tag, Change> = Map(),
  // How many of the notices that await the next report were given before this step.
  notices_seen: Int = 0,
  // Whether a cancellation has left room that the booked messages haven't been offered.
  has_canceled_room: Bool = false,
  // The latest end of a contact that closed in the last advance. No turn before it can be changed.
  last_closing: Moment = at(-9999),
}

fn grains(time: Moment) -> Int { time.micros() * grains_per_microsecond }

fn sending_time(size: Int, link: Contact) -> Int {
  size * 1_000_000 * grains_per_microsecond / link.rate
}

fn departure_time(start: Int) -> Moment { at(0) + 1us * start.floor_div(grains_per_microsecond) }

fn arrival_time(end: Int, link: Contact) -> Moment {
  at(0) + 1us * end.ceil_div(grains_per_microsecond) + link.delay
}

// All of the time that a hop spans, which is its room and whatever rounding adds.
fn World.span_of(self, tag: Tag, hop: Hop) -> Reservation {
  Message { size, priority, .. } = @messages[tag]
  (start, end) = (grains(hop.departs), grains(hop.arrives - @plan[hop.contact].delay))
  Reservation { tag, size, priority, is_firm: false, contact: hop.contact, start, end }
}

fn World.spans_of(self, tag: Tag, route: Route) -> List<Reservation> {
  route.hops.filter(hop => @plan.has(hop.contact)).map(hop => @span_of(tag, hop))
}

// A hop's times are rounded, so this looks in the outbox for where each slot starts.
fn World.reservations_of(self, tag: Tag, route: Route, is_firm: Bool) -> List<Reservation> {
  route.hops.filter_map(hop => {
    span = @span_of(tag, hop)
    if is_firm and span.end <= grains(@now) { return none }
    room = @outbox.schedule.plan.timeline(hop.contact) else panic("a booked contact is planned")
    slot = room.slots.first_where(one => one.message == tag) else panic("a hop has a slot")
    link = @plan[hop.contact]
    start = Int(slot.start * grains_per_microsecond / link.rate)
    end = start + sending_time(span.size, link)
    expect hop.departs == departure_time(start) and hop.arrives == arrival_time(end, link)
    Reservation { ..span, is_firm, start, end }
  })
}

// A turn can be over by the time that it's released, and then its slot is gone.
fn World.turn_of(self, tag: Tag, hop: Hop) -> Reservation {
  if @firm.first_where(one => one.tag == tag and one.contact == hop.contact) is some(turn) {
    return turn
  }

  (span, link) = (@span_of(tag, hop), @plan[hop.contact])
  start = span.start + @outbox.schedule.entries[tag].offset * grains_per_microsecond / link.rate
  end = start + sending_time(span.size, link)
  expect hop.departs == departure_time(start) and hop.arrives == arrival_time(end, link)
  Reservation { ..span, start, end }
}

fn World.reservations(self) -> List<Reservation> { @firm + @booked }

fn first_free_time(link: Contact, size: Int, ready: Moment, taken: [Reservation]) -> Int? {
  others = taken.filter(other => other.contact == link.id)
  length = sending_time(size, link)
  candidates = others.map(other => other.end) + [grains(ready), grains(link.start)]
  candidates.sorted().first_where(start => {
    start >= grains(ready)
      and start >= grains(link.start)
      and start + length <= grains(link.end)
      and others.all(other => other.end <= start or start + length <= other.start)
  })
}

fn World.best_from(
  self,
  path: [Text],
  ready: Moment,
  message: Message,
  taken: [Reservation],
) -> Moment? {
  here = path[path.size - 1]
  if here == message.destination {
    return if ready <= message.expires { ready } else { none }
  }

  var arrivals = List<Moment>()
  for _, contact in @plan {
    if contact.from != here or path.has(contact.to) { continue }
    start = first_free_time(contact, message.size, ready, taken) else continue
    next = arrival_time(start + sending_time(message.size, contact), contact)
    arrivals.push(@best_from(path + [contact.to], next, message, taken) else continue)
  }

  arrivals.min()
}

// The earliest that a message could arrive, with the room of every lower priority to use.
fn World.best_arrival(self, tag: Tag) -> Moment? { @best_among(tag, @reservations()) }

fn World.best_among(self, tag: Tag, reservations: [Reservation]) -> Moment? {
  message = @messages[tag]
  taken = reservations.filter(other => {
    other.tag != tag and (other.is_firm or other.priority >= message.priority)
  })

  @best_from(["a"], @now, message, taken)
}

fn arrival(status: Status) -> Moment? {
  if status is :booked(route) { route.arrives() } else { none }
}

fn World.check_route(self, tag: Tag, route: Route) {
  message = @messages[tag]
  var place: Text = "a", ready = @now
  for hop in route.hops {
    contact = @plan[hop.contact]
    expect hop.from == place and contact.from == place and hop.to == contact.to
    expect hop.departs >= ready
    place = hop.to
    ready = hop.arrives
  }

  expect place == message.destination and ready <= message.expires
}

// Whether a contact could send a whole message at a hop's turn, whether or not that's past.
fn World.could_send(self, tag: Tag, hop: Hop, link: Contact) -> Bool {
  (link.from, link.to) == (hop.from, hop.to)
    and link.start <= hop.departs
    and grains(hop.departs) + sending_time(@messages[tag].size, link) <= grains(link.end)
}

fn World.status_of(self, tag: Tag) -> Status {
  @outbox.status(tag.id) else panic("a held message has a status")
}

fn subject(notice: Notice) -> Tag { Tag { id: notice.id, piece: notice.piece else 0 } }

fn notice_to(tag: Tag, change: Change) -> Notice {
  Notice { id: tag.id, change, piece: if tag.piece > 0 { tag.piece } else { none } }
}

// Reads the statuses after a step, checks the rules that hold at all times, and returns the tags of
// the messages whose statuses have changed.
fn World.observe(edit self) -> List<Tag> {
  expect @outbox.ids() == @queued.keys().sorted()
  before = replace(edit @statuses, Map())
  @notices_seen = @outbox.schedule.notices.size
  @booked.clear()
  for tag, _ in @messages {
    expect @outbox.body(tag.id) == @queued[tag.id].size
    @statuses[tag] = @status_of(tag)
    if @statuses[tag] is :booked(route) {
      @booked.append(@reservations_of(tag, route, is_firm: false))
    }

    if before.get(tag) is some(:released(_)) and @statuses[tag] is not :released(_) {
      @firm.retain(other => other.tag != tag)
    }
  }

  all = @reservations()
  for i, one in all {
    expect grains(@plan[one.contact].start) <= one.start
    expect one.end <= grains(@plan[one.contact].end)
    expect all[..i].all(other => {
      other.contact != one.contact or other.end <= one.start or one.end <= other.start
    })
  }

  for id, _ in @plan {
    expect @outbox.booked_bytes(id) == all.filter(one => one.contact == id).sum(one => one.size)
  }

  for tag, status in @statuses {
    if status is :booked(route) { @check_route(tag, route) }
    if status is :released(route) {
      expect @could_send(tag, route.hops[0], @plan[route.hops[0].contact])
    }

    if status is :flagged { expect @best_arrival(tag) is none }
  }

  @statuses.keys().filter(tag => before.get(tag) != @statuses[tag])
}

// Checks a step in which some messages may lose their bookings for reasons of their own. Any other
// can only lose one to a higher priority, and whatever was booked has the earliest arrival.
fn World.observe_rebooking(edit self, may_lose: [Tag]) {
  before = copy @statuses
  changed = @observe()
  for tag in changed {
    if @statuses[tag] is :booked(route) { expect route.arrives() == @best_arrival(tag) }
    if may_lose.has(tag) or before.get(tag) is none | some(:flagged) { continue }
    if @statuses[tag] is :released(route) and before[tag] == :booked(route) { continue }
    expect before[tag] is :booked(_)
    expect changed.any(other => @messages[other].priority > @messages[tag].priority)
  }
}

// The notices that this step has given, if it wasn't an advance.
fn World.new_notices(self) -> List<Notice> { copy @outbox.schedule.notices[@notices_seen..] }

// Checks a step that offers room to every waiting message. Its first `retimed` notices are for
// messages that stay where they are, on a contact with a new rate or delay.
fn World.observe_gain(edit self, notices: [Notice], retimed: Int = 0) {
  before = copy @statuses
  var ever_taken = @reservations()
  for tag in @observe() {
    was = arrival(before[tag]) else continue
    if @statuses[tag] is :booked(route) | :released(route) and route.arrives() <= was { continue }
    expect @messages.any((_, other) => other.priority > @messages[tag].priority)
  }

  expect before.all((tag, status) => status is not :released(_) or @statuses[tag] == status)
  @check_moves(before, notices, retimed)
  @has_canceled_room = false

  // A slot can move by so little that its hop is the same, and then there's no notice.
  ever_taken.append(@reservations())
  for notice in notices {
    if notice.change is :booked(route) { ever_taken.append(@spans_of(subject(notice), route)) }
  }

  // They move up one at a time, so each does as well as the room that was there throughout allows.
  for tag, status in @statuses {
    (:booked(route) | :released(route)) = status else continue
    if before[tag] is :released(_) or route.departs() < @last_closing { continue }
    if @best_among(tag, ever_taken) is some(best) { expect route.arrives() <= best }
  }
}

// Replays a step's notices. No message moves up while there's a route for an equal that has just
// lost its booking, and the first of each priority waits for all of its flagged equals. Of those
// that have no booking, one that has just lost it goes first, and then the oldest.
fn World.check_moves(self, before: Map<Tag, Status>, notices: [Notice], retimed: Int) {
  var routes = Map<Tag, Route>(), losers = Set<Tag>(), priorities_moved = Set<Int>()
  for tag, status in before {
    if status is :booked(route) { routes[tag] = route }
  }

  firm = @firm.filter(one => before.get(one.tag) is none | some(:released(_)))
  for position, notice in notices {
    :booked(route) = notice.change else {
      routes.swap_remove(subject(notice))
      losers.add(subject(notice))
      continue
    }

    priority = @messages[subject(notice)].priority
    is_move = position >= retimed and routes.has(subject(notice))
    goes_before = @messages.keys().filter(tag => {
      @messages[tag].priority == priority
        and not routes.has(tag)
        and before[tag] is not :released(_)
        and if is_move {
          losers.has(tag) or not priorities_moved.has(priority)
        } else {
          not routes.has(subject(notice))
            and (not losers.has(tag), tag) < (not losers.has(subject(notice)), subject(notice))
        }
    })

    if not goes_before.is_empty() {
      var taken = copy firm
      for tag, held in routes { taken.append(@spans_of(tag, held)) }
      for tag in goes_before { expect @best_among(tag, taken) is none }
    }

    if is_move { priorities_moved.add(priority) }
    routes[subject(notice)] = route
  }
}

fn World.random_contact(edit self, id: Str, from: Str, to: Str) -> Contact {
  start = @now + @beat * @rng.between(-3, 25)
  end = start + @beat * @rng.between(1, 12)
  rate = rates[@rng.below(rates.size)] * 1_000_000 / @beat.micros()
  Contact { id, from, to, start, end, rate, delay: @beat * max(0, @rng.between(-4, 4)) }
}

fn World.add_contact(edit self) {
  from = max(0, @rng.between(-1, 3))
  to = (from + @rng.between(1, 3)) % 4
  @contacts_made += 1
  contact = @random_contact("c{@contacts_made}", stations[from], stations[to])
  @plan[contact.id] = contact
  @outbox.add_contacts([contact]) catch _ { panic("the contact is sound") }
  @observe_gain(@new_notices())
}

fn World.queue(edit self) {
  destination = stations[@rng.between(1, 3)]
  size = @rng.between(1, 12)
  priority = @rng.below(3)
  message = Message { destination, size, priority, expires: @now + @beat * @rng.between(1, 50) }
  id = @outbox.queue(message, size) catch _ { panic("the message is sound") }
  expect not @queued.has(id)
  @queued[id] = message
  tag = whole(id)
  @messages[tag] = message
  best = @best_arrival(tag)
  @observe_rebooking([])
  expect arrival(@statuses[tag]) == best
}

fn World.advance(edit self, now: Moment) {
  due = @outbox.next_due()
  if @has_canceled_room { expect due == @now }
  has_gone_back = now < @now
  @now = now
  report = @outbox.advance(now)
  is_quiet = report.released.is_empty() and report.expired.is_empty() and report.notices.is_empty()
  if not has_gone_back and not @has_canceled_room {
    expect is_quiet == (due is none or (due is some(time) and time > now))
  }

  expired_ids = @queued.keys().filter(id => @queued[id].expires <= now).sorted()
  expect report.expired.map(one => one.id) == expired_ids
  expired = @messages.keys().filter(tag => expired_ids.has(tag.id))
  @queued.retain((id, _) => not expired_ids.has(id))
  @messages.retain((tag, _) => not expired.has(tag))

  missed = @messages.keys().filter(tag => match @statuses[tag] {
    :booked(route) =>
      route.departs() + @options.grace < now or @plan[route.hops[0].contact].end <= now
    :released(route) => @plan[route.hops[0].contact].end <= now
    :flagged => false
  })

  for tag in missed + expired {
    @firm.retain(other => other.tag != tag)
    @statuses[tag] = :flagged
  }

  turns = report.released.map(one => {
    (
      one.hop.departs,
      one.hop.arrives,
      -@queued[one.id].priority,
      (one.id, one.piece?.number else 0),
    )
  })

  expect turns.is_sorted()
  for release in report.released {
    tag = Tag { id: release.id, piece: release.piece?.number else 0 }
    contact = @plan[release.hop.contact]
    expect contact.from == "a" and contact.start <= now < contact.end
    expect release.hop.departs >= now - @options.grace and @statuses[tag] is not :released(_)
    :released(route) = @status_of(tag) else panic("it was released")
    expect route.hops[0] == release.hop
    @firm.append(@reservations_of(tag, route, is_firm: true))
    @first_turns[tag] = @turn_of(tag, release.hop)
  }

  @firm.retain(other => other.end > grains(now))
  @last_closing =
    @plan.values().map(contact => contact.end).filter(end => end <= now).max() else at(-9999)
  @plan.retain((_, contact) => contact.end > now)
  if @has_canceled_room {
    @statuses.retain((tag, _) => @messages.has(tag))
    @observe_gain(report.notices[@notices_seen..])
  } else {
    @observe_rebooking(missed)
  }

  // A caller who reads only the notices knows how each message stands.
  for notice in report.notices { @last_notices[subject(notice)] = notice.change }
  for tag, status in @statuses {
    expect @last_notices[tag] == match status {
      :booked(route) | :released(route) => Change.booked(route)
      :flagged => Change.flagged
    }
  }

  // Nothing that's due is held back.
  for _, status in @statuses {
    :booked(route) = status else continue
    is_early = @options.lead is some(lead) and route.departs() > now + lead
    expect @plan[route.hops[0].contact].start > now or is_early
  }
}

// Confirms, retries or cancels a message.
fn World.settle_message(edit self) {
  released = @statuses.keys().filter(tag => @statuses[tag] is :released(_))
  tag = @rng.choice(if @rng.chance(0.7) { released } else { @messages.keys() }) else return
  is_released = released.has(tag)
  var frees_room = @statuses[tag] is not :flagged
  match @rng.below(4) {
    0 => {
      expect @outbox.retry(tag.id) == is_released
      return @observe_rebooking([tag])
    }
    1 => {
      expect @outbox.cancel(tag.id) is not none
      @firm.retain(other => other.tag != tag)
    }
    else => {
      expect @outbox.confirm(tag.id) is not none
      if is_released { frees_room = false }
    }
  }

  @messages.swap_remove(tag)
  @queued.swap_remove(tag.id)
  @observe_rebooking([])
  if frees_room {
    @has_canceled_room = @statuses.any((_, status) => status is :booked(_))
  }
}

// It starts in the same microsecond, behind as much of other messages as it did.
fn carried_over(one: Reservation, was: Contact, revised: Contact) -> Reservation {
  if one.contact != was.id { return one }
  departs = grains(departure_time(one.start))
  start = departs + (one.start - departs) * was.rate / revised.rate
  Reservation { ..one, start, end: start + sending_time(one.size, revised) }
}

fn World.random_revision(edit self, was: Contact) -> Contact {
  other = @random_contact(was.id, was.from, was.to)
  third = stations.filter(name => name != was.from and name != was.to)[@rng.below(2)]
  shift = @beat * @rng.between(-1, 4)
  longer = was.delay + if @rng.chance(0.3) { 1us } else { @beat * @rng.between(1, 6) }
  match @rng.below(15) {
    0..=3 => Contact { ..was, start: other.start, end: other.end }
    4 => if @rng.chance(0.5) {
      Contact { ..was, from: third }
    } else {
      Contact { ..was, to: third }
    }
    5..=7 => Contact { ..was, rate: other.rate, delay: other.delay }
    8..=9 => Contact { ..was, delay: longer }
    10 => Contact { ..was, rate: max(was.rate, other.rate), delay: longer }
    11 => Contact { ..was, start: was.start + shift, end: was.end + shift, delay: longer }
    else => Contact { ..was, start: was.start + shift, end: was.end + shift }
  }
}

// Whether a message that takes a turn would miss its next hop, or if that's its last, its expiry.
fn World.is_late(self, turn: Reservation, route: Route, link: Contact) -> Bool {
  arrives = arrival_time(turn.end, link)
  if arrives > @messages[turn.tag].expires { return true }
  next = route.hops.first_where(hop => hop.from == link.to) else return false
  room = @firm.first_where(one => one.tag == turn.tag and one.contact == next.contact)
  arrives > (room.map(one => departure_time(one.start)) else next.departs)
}

// Checks that a revision's first notices give the new arrivals of some turns that it has kept.
fn World.observe_retiming(edit self, turns: [Reservation], revised: Contact) {
  for position, turn in turns.sorted_by(one => one.tag) {
    :booked(was) = @statuses[turn.tag] else panic("it was waiting")
    hops = was.hops.map(hop => {
      if hop.contact == revised.id {
        Hop { ..hop, arrives: arrival_time(turn.end, revised) }
      } else {
        hop
      }
    })

    notice = @outbox.schedule.notices[@notices_seen + position]
    :booked(route) = notice.change else panic("it keeps its booking")
    expect subject(notice) == turn.tag and route.hops == hops
    @statuses[turn.tag] = :booked(route)
  }
}

// Gives a message that has left the earliest room from its old departure on. On a later hop, that
// may be a waiting message's of lower priority. Returns the notices that those should get.
fn find_room_again(
  lost: Reservation,
  link: Contact,
  edit taken: List<Reservation>,
) -> List<Notice> {
  in_the_way = taken.filter(one => link.from == "a" or one.is_firm or one.priority >= lost.priority)
  start = first_free_time(link, lost.size, departure_time(lost.start), in_the_way) else return []
  end = start + sending_time(lost.size, link)
  losers = taken.filter(one => one.contact == link.id and one.start < end and start < one.end)
  taken.retain(one => not losers.has(one))
  taken.push(Reservation { ..lost, start, end })
  losers.map(one => notice_to(one.tag, :unbooked(:displaced(lost.tag.id))))
}

// Cancels a contact, cuts it short or gives it new terms.
fn World.change_contact(edit self) {
  was = @rng.choice(@plan.values()) else return
  end = was.start + @beat * @rng.between(-2, 8)
  is_cut = @rng.chance(0.4)
  revised = if is_cut { Contact { ..was, end: min(end, was.end) } } else { @random_revision(was) }
  has_same_ends = revised.from == was.from and revised.to == was.to
  keeps_turns = has_same_ends and revised.rate >= was.rate
  all = @reservations().map(one => if keeps_turns { carried_over(one, was, revised) } else { one })
  for _, edit turn in @first_turns { turn = carried_over(turn, was, revised) }

  late = @statuses.keys().filter(tag => {
    turn = if @statuses[tag] is :released(_) {
      some(@first_turns[tag])
    } else {
      all.first_where(one => one.tag == tag and one.contact == was.id)
    }

    revised.delay > was.delay
      and turn is some(one)
      and one.contact == was.id
      and @statuses[tag] is :booked(route) | :released(route)
      and @is_late(one, route, revised)
  })

  lost = all.filter(one => {
    is_outside = one.start < grains(revised.start) or one.end > grains(revised.end)
    one.contact == was.id and (is_outside or not keeps_turns or late.has(one.tag))
  })

  var kept = all.filter(one => not lost.has(one)), displaced = List<Notice>()
  for one in lost.filter(one => one.is_firm and has_same_ends).sorted_by(one => one.start) {
    displaced.append(find_room_again(one, revised, edit kept))
  }

  retimed = kept.filter(one => {
    one.contact == was.id and @booked.any(before => {
      (before.tag, before.contact) == (one.tag, one.contact)
        and arrival_time(before.end, was) != arrival_time(one.end, revised)
    })
  })

  broken = @statuses.keys().sorted().filter(tag => {
    is_lost = lost.any(one => one.tag == tag) or late.has(tag)
    :released(route) = @statuses[tag] else return is_lost
    route.hops[0].contact == was.id and (is_lost or not @could_send(tag, route.hops[0], revised))
  })

  @firm = kept.filter(one => one.is_firm and not broken.has(one.tag))
  unbooked = broken + displaced.map(subject)
  for tag in unbooked { @statuses[tag] = :flagged }
  if revised.end <= revised.start { @plan.swap_remove(was.id) } else { @plan[was.id] = revised }
  if is_cut {
    expect @outbox.cut_short(was.id, end)
  } else {
    expect @outbox.revise_contact(revised) catch _ { false }
  }

  // It fails those messages and no others.
  notices = @new_notices()
  expect notices.filter(one => one.change is :unbooked(:plan_changed)).map(subject) == broken
  @observe_retiming(retimed, revised)

  // Those that give way to a message that has left are told which, and no others are.
  gave_way = notices.filter(one => {
    one.change is :unbooked(:displaced(winner)) and @firm.any(left => left.tag.id == winner)
  })

  expect gave_way.sorted_by(subject) == displaced.sorted_by(subject)

  only_shrinks = revised.start >= was.start
    and revised.end <= was.end
    and revised == Contact { ..was, start: revised.start, end: revised.end }
  if only_shrinks { @observe_rebooking(unbooked) } else { @observe_gain(notices, retimed.size) }
}

fn live_through(seed: Int) {
  var rng = random.new(seed)
  beat = if rng.chance(0.5) { 1s } else { 2us }
  lead: Duration? = if rng.chance(0.5) { beat * rng.below(3) } else { none }
  options = Options { lead, grace: beat * rng.below(2) }
  var world = World { rng, beat, options, outbox: Outbox<Int>.new("a", at(0), options) }
  for _ in 0..12 { world.add_contact() }
  for _ in 0..80 {
    match world.rng.below(20) {
      0..=7 => world.queue()
      8..=10 => world.add_contact()
      11..=12 => world.change_contact()
      13..=15 => world.settle_message()
      16..=17 => {
        now = world.outbox.next_due() else world.now
        world.advance(now)
      }
      else => {
        now = world.now + world.beat / 2 * world.rng.between(-2, 10)
        world.advance(now)
      }
    }
  }
}

test "every rule holds after every step of a history" (seed: Int) { live_through(seed) }

test "and of some fixed histories" {
  set_time_limit(120s)
  for seed in 0..600 { live_through(seed) }

  // Here a message moves up by less than a microsecond, which makes room for another.
  live_through(2121)

  // Here a move leaves room for either of two equals that have just lost their bookings.
  live_through(1755)
}
