// Puts an outbox through random histories, and checks every rule after every step. The model shares
// no code with the package. It keeps a flat list of reserved times, and tries every chain.
import random { Rng }
import ./core/helpers { at }

const stations: List<Text> = ["a", "b", "c", "d"]

// In bytes a beat. At 3 or 7, a message seldom takes a whole number of microseconds.
const rates = [1, 2, 3, 5, 7]

// Each rate divides this, so that every time in the model is a whole number of grains.
const grains_per_microsecond = 210

// Its start and end are in grains.
data Reservation {
  tag: Tag,
  size: Int,
  priority: Int,
  is_firm: Bool,
  contact: Text,
  start: Int,
  end: Int,
  // When it was to start, if it has left by this contact and a revision has put it off.
  turn: Int? = none,
  is_spared: Bool = false,
}

type World {
  rng: Rng,
  // The unit of the history's times. With a short one, rounding often decides what fits.
  beat: Duration,
  options: Options,
  has_pieces: Bool,
  outbox: Outbox<Int>,
  now: Moment = at(0),
  contacts_made: Int = 0,
  plan: Map<Text, Contact> = Map(),
  queued: Map<Int, Message> = Map(),
  // What's still to be sent. Each piece is a message of its own.
  messages: Map<Tag, Message> = Map(),
  // The statuses as they were after the last step.
  statuses: Map<Tag, Status> = Map(),
  // The room of the messages that were booked then.
  booked: List<Reservation> = [],
  // The room of the messages that were released, which stays booked once they've been sent. On
  // a first hop, it stays even when it's over.
  firm: List<Reservation> = [],
  // The sent messages that no longer fit on their first contacts.
  overflow: List<Reservation> = [],
  last_notices: Map<Tag, Change> = Map(),
  // The split messages that the notices say are flagged.
  known_flagged: Set<Int> = Set(),
  // How many of the notices that await the next report were given before this step.
  notices_seen: Int = 0,
  // Whether a cancellation has left room that the booked messages haven't been offered.
  has_canceled_room: Bool = false,
  // The latest end of a contact that closed in the last advance. No turn before it can be changed.
  last_closing: Moment = at(-9999),
}

fn grains(time: Moment) -> Int { time.micros() * grains_per_microsecond }

fn sending_time(size: Int, link: Contact) -> Int {
  size * 1_000_000 * grains_per_microsecond / link.rate
}

fn departure_time(start: Int) -> Moment { at(0) + 1us * start.floor_div(grains_per_microsecond) }

fn arrival_time(end: Int, link: Contact) -> Moment {
  at(0) + 1us * end.ceil_div(grains_per_microsecond) + link.delay
}

// All of the time that a hop spans, which is its room and whatever rounding adds.
fn World.span_of(self, tag: Tag, hop: Hop) -> Reservation {
  Message { size, priority, .. } = @messages[tag]
  (start, end) = (grains(hop.departs), grains(hop.arrives - @plan[hop.contact].delay))
  Reservation { tag, size, priority, is_firm: false, contact: hop.contact, start, end }
}

fn World.spans_of(self, tag: Tag, route: Route) -> List<Reservation> {
  route.hops.filter(hop => @plan.has(hop.contact)).map(hop => @span_of(tag, hop))
}

// A hop's times are rounded, so this looks in the outbox for where each slot starts.
fn World.reservations_of(self, tag: Tag, route: Route, is_firm: Bool) -> List<Reservation> {
  route.hops.filter_map(hop => {
    span = @span_of(tag, hop)
    if is_firm and hop.from != "a" and span.end <= grains(@now) { return none }
    room = @outbox.schedule.plan.timeline(hop.contact) else panic("a booked contact is planned")
    slot = room.slots.list().first_where(one => one.tag == tag) else panic("a hop has a slot")
    link = @plan[hop.contact]
    start = Int(slot.start * grains_per_microsecond / link.rate)
    end = start + sending_time(span.size, link)
    expect hop.departs == departure_time(start) and hop.arrives == arrival_time(end, link)
    Reservation { ..span, is_firm, start, end }
  })
}

fn World.reservations(self) -> List<Reservation> { @firm + @booked }

fn World.is_full(self, contact: Str) -> Bool { @overflow.any(one => one.contact == contact) }

fn first_free_time(link: Contact, size: Int, ready: Moment, taken: [Reservation]) -> Int? {
  first_free_grain(link, size, grains(ready), taken)
}

fn first_free_grain(link: Contact, size: Int, ready: Int, taken: [Reservation]) -> Int? {
  others = taken.filter(other => other.contact == link.id)
  length = sending_time(size, link)
  candidates = others.map(other => other.end) + [ready, grains(link.start)]
  candidates.sorted().first_where(start => {
    start >= ready
      and start >= grains(link.start)
      and start + length <= grains(link.end)
      and others.all(other => other.end <= start or start + length <= other.start)
  })
}

fn World.best_from(
  self,
  path: [Text],
  ready: Moment,
  message: Message,
  taken: [Reservation],
) -> Moment? {
  here = path[path.size - 1]
  if here == message.destination {
    return if ready <= message.expires { ready } else { none }
  }

  var arrivals = List<Moment>()
  for _, contact in @plan {
    if contact.from != here or path.has(contact.to) or @is_full(contact.id) { continue }
    start = first_free_time(contact, message.size, ready, taken) else continue
    next = arrival_time(start + sending_time(message.size, contact), contact)
    arrivals.push(@best_from(path + [contact.to], next, message, taken) else continue)
  }

  arrivals.min()
}

// The earliest that a message could arrive, with the room of every lower priority to use.
fn World.best_arrival(self, tag: Tag) -> Moment? { @best_among(tag, @reservations()) }

fn World.best_among(self, tag: Tag, reservations: [Reservation]) -> Moment? {
  message = @messages[tag]
  taken = reservations.filter(other => {
    other.tag != tag and (other.is_firm or other.priority >= message.priority)
  })

  @best_from(["a"], @now, message, taken)
}

fn arrival(status: Status) -> Moment? {
  if status is :booked(route) { route.arrives() } else { none }
}

fn World.check_route(self, tag: Tag, route: Route) {
  message = @messages[tag]
  var place: Text = "a", ready = @now
  for hop in route.hops {
    contact = @plan[hop.contact]
    expect hop.from == place and contact.from == place and hop.to == contact.to
    expect hop.departs >= ready
    place = hop.to
    ready = hop.arrives
  }

  expect place == message.destination and ready <= message.expires
}

// Whether a contact could send a whole message at a hop's turn, whether or not that's past.
fn World.could_send(self, tag: Tag, hop: Hop, link: Contact) -> Bool {
  (link.from, link.to) == (hop.from, hop.to)
    and link.start <= hop.departs
    and grains(hop.departs) + sending_time(@messages[tag].size, link) <= grains(link.end)
}

fn World.status_of(self, tag: Tag) -> Status {
  if tag.piece == 0 {
    return @outbox.status(tag.id) else panic("a held message has a status")
  }

  pieces = @outbox.pieces(tag.id) else panic("a held message has its pieces")
  match pieces[tag.piece - 1] {
    :booked(route) => :booked(route)
    :released(route) => :released(route)
    :without_room => :flagged
    :sent => panic("it hasn't been confirmed")
  }
}

// Deals out a body's bytes one at a time.
fn cut_up(message: Message) -> List<Piece> {
  cut = message.split else return []
  var pieces = List<Piece>()
  for offset in 0..message.size {
    if offset == 0 or pieces[pieces.size - 1].length == cut.piece_size {
      pieces.push(Piece { number: pieces.size + 1, offset, length: 0 })
    }

    pieces[pieces.size - 1].length += 1
  }

  pieces
}

fn World.unsent(self, id: Int) -> List<Tag> {
  @messages.keys().filter(tag => tag.id == id).sorted()
}

fn World.sent(self, id: Int) -> List<Int> {
  cut_up(@queued[id]).map(one => one.number).filter(piece => not @messages.has(Tag { id, piece }))
}

fn World.without_room(self, id: Int) -> List<Tag> {
  @unsent(id).filter(tag => @statuses[tag] is :flagged)
}

// Whether some of a message would fit, in this room or in any more. For several pieces, that's
// known only if direct contacts could take them all, since a piece's chain can get in a later one's
// way.
fn World.surely_fits(self, tags: [Tag], reservations: [Reservation]) -> Bool {
  if tags.size == 1 { return @best_among(tags[0], reservations) is not none }
  message = @messages[tags[0]]
  var taken = reservations.filter(one => {
    not tags.has(one.tag) and (one.is_firm or one.priority >= message.priority)
  })

  // To spare a lower priority, a piece may start later, if it still arrives in the same
  // microsecond.
  slack = if message.priority > 0 { grains_per_microsecond } else { 0 }
  var places = 0
  for id, link in @plan {
    if (link.from, link.to) != ("a", message.destination) or @is_full(id) { continue }
    while first_free_time(link, message.size, @now, taken) is some(start) {
      end = start + sending_time(message.size, link)
      if arrival_time(end, link) > message.expires { break }
      places += 1
      if places == tags.size { return true }
      Message { size, priority, .. } = message
      taken.push(Reservation {
        tag: tags[0],
        size,
        priority,
        is_firm: false,
        contact: id,
        start,
        end: end + slack,
      })
    }
  }

  false
}

// Queues a split message's pieces in a copy of an outbox, as messages of their own. Returns none if
// that displaces anybody, who would then be rebooked too soon for it to be the same.
fn World.cut_by_hand(self, tags: [Tag]) -> List<Status>? {
  var twin = copy @outbox
  ids = tags.map(tag => twin.queue(@messages[tag], 0) catch _ { panic("the piece is sound") })
  if twin.schedule.notices.size > @outbox.schedule.notices.size + tags.size { return none }
  ids.map(id => copy twin.status(id) else panic("it was queued"))
}

// Checks a step that has tried every flagged message, where nothing has changed since one's try.
fn World.check_tries(self, notices: [Notice]) {
  for id in @known_flagged {
    if notices.any(one => one.id != id and @queued[one.id].priority <= @queued[id].priority) {
      continue
    }

    statuses = @cut_by_hand(@without_room(id)) else continue
    expect statuses.has(:flagged)
  }
}

fn World.check_split(self, id: Int) {
  pieces = @outbox.pieces(id) else panic("a held message has its pieces")
  expect pieces.size == cut_up(@queued[id]).size
  expect @sent(id).all(number => pieces[number - 1] is :sent)
  statuses = @unsent(id).map(tag => @statuses[tag])
  is_flagged = statuses.has(:flagged)
  expect @known_flagged.has(id) == is_flagged
  expect (@outbox.status(id) is some(:flagged)) == is_flagged
  if is_flagged {
    expect statuses.all(status => status is not :booked(_)) and @outbox.arrival(id) is none
    expect not @surely_fits(@without_room(id), @reservations())
  } else {
    arrivals = statuses.filter_map(status => {
      if status is :booked(route) | :released(route) { route.arrives() } else { none }
    })

    expect @outbox.arrival(id) == arrivals.max()
  }
}

// A caller who reads only the notices knows how each message and each piece stands.
fn World.read_notices(edit self, notices: [Notice]) {
  for notice in notices {
    tag = subject(notice)
    if @queued[tag.id].split is none {
      @last_notices[tag] = notice.change
    } else if notice.change is :flagged {
      expect notice.piece is none and @known_flagged.add(tag.id)
      for each in @unsent(tag.id) {
        if @statuses[each] is not :released(_) { @last_notices[each] = :flagged }
      }
    } else {
      expect @messages.has(tag)
      if notice.change is :booked(_) { @known_flagged.swap_remove(tag.id) }
      @last_notices[tag] = if @known_flagged.has(tag.id) { :flagged } else { notice.change }
    }
  }

  for tag, status in @statuses {
    expect @last_notices[tag] == match status {
      :booked(route) | :released(route) => Change.booked(route)
      :flagged => Change.flagged
    }
  }
}

// Returns the split messages that a step has flagged, and checks that each had first lost room
// that it couldn't make up for.
fn World.check_giving_up(self, notices: [Notice], ever_taken: [Reservation]) -> List<Int> {
  var ids = List<Int>()
  for position, notice in notices {
    if notice.change is not :flagged or @queued[notice.id].split is none { continue }
    earlier = notices[..position].filter(one => one.id == notice.id)
    if earlier.is_empty() { continue }
    expect earlier.all(one => one.change is :unbooked(_))
    expect not @surely_fits(Set.of(earlier.map(subject)).keys().sorted(), ever_taken)
    ids.push(notice.id)
  }

  ids
}

// All the room that has been booked at any time during a step.
fn World.ever_taken(self, before: [Reservation], notices: [Notice]) -> List<Reservation> {
  // A slot can move by so little that its hop is the same, and then there's no notice.
  var taken = before + @reservations()
  for notice in notices {
    if notice.change is :booked(route) { taken.append(@spans_of(subject(notice), route)) }
  }

  taken
}

fn subject(notice: Notice) -> Tag { Tag { id: notice.id, piece: notice.piece else 0 } }

fn notice_to(tag: Tag, change: Change) -> Notice {
  Notice { id: tag.id, change, piece: if tag.piece > 0 { tag.piece } else { none } }
}

// Reads the statuses after a step, checks the rules that hold at all times, and returns the tags of
// the messages whose statuses have changed.
fn World.observe(edit self, notices: [Notice]) -> List<Tag> {
  expect @outbox.ids() == @queued.keys().sorted()
  before = replace(edit @statuses, Map())
  @notices_seen = @outbox.schedule.notices.size
  @booked.clear()
  for tag, _ in @messages {
    expect @outbox.body(tag.id) == @queued[tag.id].size
    @statuses[tag] = @status_of(tag)
    if @statuses[tag] is :booked(route) {
      @booked.append(@reservations_of(tag, route, is_firm: false))
    }

    if before.get(tag) is some(:released(_)) and @statuses[tag] is not :released(_) {
      @firm.retain(other => other.tag != tag)
    }
  }

  all = @reservations()
  for i, one in all {
    expect grains(@plan[one.contact].start) <= one.start
    expect one.end <= grains(@plan[one.contact].end)
    expect all[..i].all(other => {
      other.contact != one.contact or other.end <= one.start or one.end <= other.start
    })
  }

  for id, _ in @plan {
    ahead = all.filter(one => one.contact == id and one.end > grains(@now))
    expect @outbox.booked_bytes(id) == ahead.sum(one => one.size)
    if @is_full(id) { expect @booked.all(one => one.contact != id) }
  }

  for tag, status in @statuses {
    if status is :booked(route) { @check_route(tag, route) }
    if status is :released(route) {
      expect @could_send(tag, route.hops[0], @plan[route.hops[0].contact])
    }

    if status is :flagged and tag.piece == 0 { expect @best_arrival(tag) is none }
  }

  @read_notices(notices)
  for id, message in @queued {
    if message.split is not none { @check_split(id) }
  }

  @statuses.keys().filter(tag => before.get(tag) != @statuses[tag])
}

// Checks a step in which some messages may lose their bookings for reasons of their own. Any other
// can only lose one to a higher priority, and whatever was booked has the earliest arrival. But a
// split message may have to give up its room, and those that are already booked don't move to it.
fn World.observe_rebooking(edit self, notices: [Notice], may_lose: [Tag]) {
  before = copy @statuses
  taken_before = @reservations()
  changed = @observe(notices)
  ever_taken = @ever_taken(taken_before, notices)
  gave_up = @check_giving_up(notices, ever_taken)
  settled = notices.find_last_where(one => one.change is :flagged and gave_up.has(one.id)) else 0
  for tag in changed {
    if @statuses[tag] is :booked(route) {
      if notices[settled..].any(one => subject(one) == tag) {
        expect route.arrives() == @best_arrival(tag)
      } else if @best_among(tag, ever_taken) is some(best) {
        expect route.arrives() <= best
      }
    }

    if may_lose.has(tag) or before.get(tag) is none | some(:flagged) { continue }
    if @statuses[tag] is :released(route) and before[tag] == :booked(route) { continue }
    expect before[tag] is :booked(_)
    if gave_up.has(tag.id) { continue }
    expect changed.any(other => @messages[other].priority > @messages[tag].priority)
  }
}

// The notices that this step has given, if it wasn't an advance.
fn World.new_notices(self) -> List<Notice> { copy @outbox.schedule.notices[@notices_seen..] }

// Checks a step that offers room to every waiting message. Its first `retimed` notices are for
// messages that stay where they are, on a contact with a new rate or delay.
fn World.observe_gain(edit self, notices: [Notice], retimed: Int = 0) {
  before = copy @statuses
  taken_before = @reservations()
  changed = @observe(notices)
  ever_taken = @ever_taken(taken_before, notices)
  gave_up = @check_giving_up(notices[retimed..], ever_taken)
  for tag in changed.filter(one => not gave_up.has(one.id)) {
    was = arrival(before[tag]) else continue
    if @statuses[tag] is :booked(route) | :released(route) and route.arrives() <= was { continue }
    expect @messages.any((_, other) => other.priority > @messages[tag].priority)
  }

  expect before.all((tag, status) => status is not :released(_) or @statuses[tag] == status)
  @check_moves(before, notices, retimed)
  @has_canceled_room = false

  // They move up one at a time, so each does as well as the room that was there throughout allows.
  for tag, status in @statuses {
    (:booked(route) | :released(route)) = status else continue
    if before[tag] is :released(_) or route.departs() < @last_closing { continue }
    if @best_among(tag, ever_taken) is some(best) { expect route.arrives() <= best }
  }
}

// Replays a step's notices. No message moves up while there's a route for an equal that has just
// lost its booking, and the first of each priority waits for all of its flagged equals. Of those
// that have no booking, one that has just lost it goes first, and then the oldest.
fn World.check_moves(self, before: Map<Tag, Status>, notices: [Notice], retimed: Int) {
  var routes = Map<Tag, Route>(), losers = Set<Int>(), priorities_moved = Set<Int>()
  for tag, status in before {
    if status is :booked(route) { routes[tag] = route }
  }

  firm = @firm.filter(one => before.get(one.tag) is none | some(:released(_)))
  for position, notice in notices {
    :booked(route) = notice.change else {
      routes.retain((tag, _) => tag.id != notice.id or (notice.piece else tag.piece) != tag.piece)
      losers.add(notice.id)
      continue
    }

    priority = @messages[subject(notice)].priority
    is_move = position >= retimed and routes.has(subject(notice))
    goes_before = @messages.keys().filter(tag => {
      @messages[tag].priority == priority
        and tag.id != notice.id
        and not routes.has(tag)
        and before[tag] is not :released(_)
        and if is_move {
          losers.has(tag.id) or not priorities_moved.has(priority)
        } else {
          not routes.has(subject(notice))
            and (not losers.has(tag.id), tag.id) < (not losers.has(notice.id), notice.id)
        }
    })

    if not goes_before.is_empty() {
      var taken = copy firm
      for tag, held in routes { taken.append(@spans_of(tag, held)) }
      for _, tags in goes_before.sorted().group_by(tag => tag.id) {
        expect not @surely_fits(tags, taken)
      }
    }

    if is_move { priorities_moved.add(priority) }
    routes[subject(notice)] = route
  }
}

fn World.random_contact(edit self, id: Str, from: Str, to: Str) -> Contact {
  start = @now + @beat * @rng.between(-3, 25)
  end = start + @beat * @rng.between(1, 12)
  rate = rates[@rng.below(rates.size)] * 1_000_000 / @beat.micros()
  Contact { id, from, to, start, end, rate, delay: @beat * max(0, @rng.between(-4, 4)) }
}

fn World.add_contact(edit self) {
  from = max(0, @rng.between(-1, 3))
  to = (from + @rng.between(1, 3)) % 4
  @contacts_made += 1
  contact = @random_contact("c{@contacts_made}", stations[from], stations[to])
  @plan[contact.id] = contact
  @outbox.add_contacts([contact]) catch _ { panic("the contact is sound") }
  @observe_gain(@new_notices())
}

fn World.queue(edit self) {
  destination = stations[@rng.between(1, 3)]
  size = @rng.between(1, 12)
  priority = @rng.below(3)
  message = Message { destination, size, priority, expires: @now + @beat * @rng.between(1, 50) }
  if @has_pieces and @rng.chance(0.6) { return @queue_in_pieces(message) }
  id = @outbox.queue(message, size) catch _ { panic("the message is sound") }
  expect not @queued.has(id)
  @queued[id] = message
  tag = whole(id)
  @messages[tag] = message
  best = @best_arrival(tag)
  @observe_rebooking(@new_notices(), [])
  expect arrival(@statuses[tag]) == best
}

fn World.queue_in_pieces(edit self, uncut: Message) {
  cut = Split { piece_size: @rng.between(1, 6), header: max(0, @rng.between(-2, 2)) }
  id = @outbox.schedule.next_id
  @queued[id] = Message { ..uncut, split: cut }
  for one in cut_up(@queued[id]) {
    @messages[Tag { id, piece: one.number }] = Message { ..uncut, size: one.length + cut.header }
  }

  by_hand = @cut_by_hand(@unsent(id))
  expect (@outbox.queue(@queued[id], uncut.size) catch _ { panic("the message is sound") }) == id
  notices = @new_notices()
  @observe_rebooking(notices, [])
  statuses = @unsent(id).map(tag => @statuses[tag])
  if statuses.has(:flagged) { expect notices == [Notice { id, change: :flagged }] }
  expected = by_hand else return
  if expected.has(:flagged) { expect statuses.has(:flagged) } else { expect statuses == expected }
}

fn World.advance(edit self, now: Moment) {
  due = @outbox.next_due()
  if @has_canceled_room { expect due == @now }
  has_gone_back = now < @now
  @now = now
  pending = copy @outbox.schedule.notices
  report = @outbox.advance(now)
  expect report.notices[..@notices_seen] == pending
  is_quiet = report.released.is_empty() and report.expired.is_empty() and report.notices.is_empty()
  if not has_gone_back and not @has_canceled_room {
    expect is_quiet == (due is none or (due is some(time) and time > now))
  }

  expired_ids = @queued.keys().filter(id => @queued[id].expires <= now).sorted()
  expect report.expired.map(one => one.id) == expired_ids
  expect report.expired.all(one => one.confirmed == @sent(one.id))
  @known_flagged.retain(id => not expired_ids.has(id))
  expired = @messages.keys().filter(tag => expired_ids.has(tag.id))
  @queued.retain((id, _) => not expired_ids.has(id))
  @messages.retain((tag, _) => not expired.has(tag))

  missed = @messages.keys().filter(tag => match @statuses[tag] {
    :booked(route) =>
      route.departs() + @options.grace < now or @plan[route.hops[0].contact].end <= now
    :released(route) => @plan[route.hops[0].contact].end <= now
    :flagged => false
  })

  for tag in missed + expired {
    @firm.retain(other => other.tag != tag)
    @statuses[tag] = :flagged
  }

  turns = report.released.map(one => {
    (
      one.hop.departs,
      one.hop.arrives,
      -@queued[one.id].priority,
      (one.id, one.piece?.number else 0),
    )
  })

  expect turns.is_sorted()
  for release in report.released {
    tag = Tag { id: release.id, piece: release.piece?.number else 0 }
    expect release.piece == cut_up(@queued[tag.id]).get(tag.piece - 1)
    contact = @plan[release.hop.contact]
    expect contact.from == "a" and contact.start <= now < contact.end
    expect release.hop.departs >= now - @options.grace and @statuses[tag] is not :released(_)
    :released(route) = @status_of(tag) else panic("it was released")
    expect route.hops[0] == release.hop
    @firm.append(@reservations_of(tag, route, is_firm: true))
  }

  @firm.retain(other => {
    contact = @plan[other.contact]
    if contact.from == "a" { contact.end > now } else { other.end > grains(now) }
  })

  @last_closing =
    @plan.values().map(contact => contact.end).filter(end => end <= now).max() else at(-9999)
  @plan.retain((_, contact) => contact.end > now)
  if @has_canceled_room {
    @statuses.retain((tag, _) => @messages.has(tag))
    @observe_gain(report.notices[@notices_seen..])
  } else {
    @observe_rebooking(report.notices[@notices_seen..], missed)
  }

  // Nothing that's due is held back.
  for _, status in @statuses {
    :booked(route) = status else continue
    is_early = @options.lead is some(lead) and route.departs() > now + lead
    expect @plan[route.hops[0].contact].start > now or is_early
  }
}

// Confirms or retries a message or a piece, or cancels a message.
fn World.settle_message(edit self) {
  released = @statuses.keys().filter(tag => @statuses[tag] is :released(_))
  tag = @rng.choice(if @rng.chance(0.7) { released } else { @messages.keys() }) else return
  Tag { id, piece } = tag
  var gone: List<Tag> = [tag], frees_room = @statuses[tag] is :booked(_)
  match @rng.below(4) {
    0 => {
      expect @outbox.retry(id) == (released.has(tag) and piece == 0)
      expect @outbox.retry_piece(id, piece) == (released.has(tag) and piece > 0)
      return @observe_rebooking(@new_notices(), [tag])
    }
    1 => {
      expect @outbox.cancel(id) is not none
      gone = @unsent(id)
      frees_room = gone.any(each => @statuses[each] is not :flagged)
      @firm.retain(other => not gone.has(other.tag))
    }
    else => @confirm(tag)
  }

  for each in gone { @messages.swap_remove(each) }
  if @unsent(id).is_empty() { @queued.swap_remove(id) }
  if @without_room(id).is_empty() { @known_flagged.swap_remove(id) }
  notices = @new_notices()
  @observe_rebooking(notices, [])
  if frees_room {
    @check_tries(notices)
    @has_canceled_room = @statuses.any((_, status) => status is :booked(_))
  }
}

fn World.confirm(edit self, tag: Tag) {
  Tag { id, piece } = tag
  expect (@outbox.confirm(id) is not none) == (piece == 0)
  if piece > 0 {
    is_last = @unsent(id).size == 1
    expect @outbox.confirm_piece(id, piece)
      == if is_last { :complete(@queued[id].size) } else { :more_to_send }
  }

  expect @outbox.confirm_piece(id, piece) == :unchanged and not @outbox.retry_piece(id, piece)
}

// Raises or lowers a message, or gives it the priority that it has.
fn World.set_priority(edit self) {
  id = @rng.choice(@queued.keys()) else return
  (was, priority) = (@queued[id].priority, @rng.below(4))
  @queued[id].priority = priority
  tags = @unsent(id)
  for tag in tags { @messages[tag].priority = priority }
  for edit one in @firm {
    if one.tag.id == id { one.priority = priority }
  }

  for edit one in @booked {
    if one.tag.id == id { one.priority = priority }
  }

  before = copy @statuses
  expect @outbox.set_priority(id, priority) and @outbox.message(id) == @queued[id]
  notices = @new_notices()
  if priority > was and @without_room(id).is_empty() { return @observe_raising(id, notices) }
  @observe_rebooking(notices, [])
  check_staying(before, notices)

  // Only a flagged message's booking can set anything off, and if it's raised, only its own.
  first = notices.first() else return
  expect priority != was and first.change is :booked(_) and before[subject(first)] is :flagged
  expect priority < was or first.id == id
}

// Checks a step that raises a message that isn't flagged. Its pieces move up in order, before
// anybody is rebooked.
fn World.observe_raising(edit self, id: Int, notices: [Notice]) {
  before = copy @statuses
  var taken = @reservations()
  taken_before = copy taken
  _ = @observe(notices)
  var expected = List<Notice>()
  for tag in @unsent(id).filter(one => before[one] is :booked(_)) {
    :booked(route) = @statuses[tag] else panic("raising costs no booking")
    expect arrival(before[tag]) is some(earlier) and route.arrives() <= earlier
    expect route.arrives() == @best_among(tag, taken)
    room = @booked.filter(one => one.tag == tag)
    taken.retain(one => one.tag != tag)
    in_the_way = taken.filter(other => {
      room.any(
        one => one.contact == other.contact and one.start < other.end and other.start < one.end
      )
    })

    losers = Set.of(in_the_way.map(one => one.tag)).keys().sorted()
    taken = taken.filter(one => not losers.has(one.tag)) + room
    if @statuses[tag] != before[tag] { expected.push(notice_to(tag, :booked(route))) }
    expected.append(losers.map(loser => notice_to(loser, :unbooked(:displaced(id)))))
  }

  expect notices.first_items(expected.size) == expected
  expect notices[expected.size..].all(one => one.id != id)
  expect before.all((tag, status) => status is not :released(_) or @statuses[tag] == status)
  check_staying(before, notices.filter(one => one.id != id))
  _ = @check_giving_up(notices, @ever_taken(taken_before, notices))
}

// No booked message moves unless it has first lost its room.
fn check_staying(before: Map<Tag, Status>, notices: [Notice]) {
  for position, notice in notices {
    if notice.change is not :booked(_) or before[subject(notice)] is :flagged { continue }
    expect notices[..position].any(one => {
      one.id == notice.id and (one.change is :flagged or one.piece == notice.piece)
    })
  }
}

// It starts in the same microsecond, behind as much of other messages as it did, unless the rate is
// lower.
fn carried_time(time: Int, was: Contact, revised: Contact) -> Int {
  departs = grains(departure_time(time))
  if revised.rate < was.rate {
    departs
  } else {
    departs + (time - departs) * was.rate / revised.rate
  }
}

fn carried_over(one: Reservation, was: Contact, revised: Contact) -> Reservation {
  if one.contact != was.id { return one }
  turn = one.turn.map(time => carried_time(time, was, revised))
  Reservation { ..one.starting(carried_time(one.start, was, revised), revised), turn }
}

fn Reservation.starting(self, start: Int, link: Contact) -> Reservation {
  Reservation { ..self, start, end: start + sending_time(@size, link), turn: @turn_time() }
}

fn Reservation.turn_time(self) -> Int { @turn else @start }

fn Reservation.is_inside(self, link: Contact) -> Bool {
  grains(link.start) <= @start and @end <= grains(link.end)
}

fn World.is_sent(self, one: Reservation) -> Bool { not @messages.has(one.tag) }

// Gives a sent message the time that it needs from its turn, after those that came before it.
fn World.keep_sent(edit self, one: Reservation, link: Contact, edit kept: List<Reservation>) {
  ready = max(one.turn_time(), kept.map(other => other.end).max() else grains(link.start))
  placed = one.starting(ready, link)
  if placed.is_inside(link) and not @is_full(link.id) {
    kept.push(placed)
  } else {
    @overflow.push(one)
  }
}

// Returns the room that's kept on a contact from this station, after a revision that leaves its
// stations as they were.
fn World.share_own(edit self, was: Contact, revised: Contact) -> List<Reservation> {
  is_slower = revised.rate < was.rate
  on_it = @reservations().filter(one => one.contact == was.id).sorted_by(one => one.start)
  over = on_it.filter(one => one.is_firm and (one.is_spared or one.end <= grains(@now)))
  unfit = @overflow.filter(one => one.contact == was.id)
  @overflow.retain(one => one.contact != was.id)
  in_turn =
    (on_it + unfit).sorted_by(one => one.turn_time()).map(one => carried_over(one, was, revised))
  sent = in_turn.filter(one => @is_sent(one))
  var line = if is_slower {
    copy in_turn
  } else {
    on_it.map(one => carried_over(one, was, revised))
  }

  // Unless they're short of time, the sent messages push nobody aside.
  is_narrower = revised.start > was.start or revised.end < was.end
  are_first = is_slower
    or (is_narrower and (not unfit.is_empty() or sent.any(one => not one.is_inside(revised))))
  var kept = List<Reservation>()
  if are_first {
    for one in sent { @keep_sent(one, revised, edit kept) }
    line.retain(one => not @is_sent(one))
  }

  for one in line {
    start = first_free_grain(revised, one.size, one.turn_time(), kept) else continue
    if not (if is_slower { over.any(each => each.tag == one.tag) } else { start <= one.start }) {
      continue
    }

    placed = Reservation { ..one.starting(start, revised), is_spared: one.is_spared or is_slower }
    if @is_sent(one) or @may_keep(placed, was, revised, kept) { kept.push(placed) }
  }

  if not are_first {
    for one in unfit {
      @keep_sent(carried_over(one, was, revised), revised, edit kept)
    }
  }

  kept
}

// Whether a message that hasn't been sent may have some time on a revised contact from here.
fn World.may_keep(
  self,
  one: Reservation,
  was: Contact,
  revised: Contact,
  kept: [Reservation],
) -> Bool {
  (:booked(route) | :released(route)) = @statuses[one.tag] else panic("it has room")
  is_worse = revised.rate < was.rate or revised.delay > was.delay
  if is_worse and @is_late(one, route, revised) { return false }
  if one.turn_time() < grains(revised.start) { return false }
  unfit = @overflow.filter(each => each.contact == was.id)
  load = (unfit + kept + [one]).sum(each => sending_time(each.size, revised))
  load <= grains(revised.end) - grains(revised.start)
    and unfit.all(each => one.is_firm and one.end <= each.turn_time())
}

fn World.random_revision(edit self, was: Contact) -> Contact {
  other = @random_contact(was.id, was.from, was.to)
  third = stations.filter(name => name != was.from and name != was.to)[@rng.below(2)]
  shift = @beat * @rng.between(-1, 4)
  longer = was.delay + if @rng.chance(0.3) { 1us } else { @beat * @rng.between(1, 6) }
  match @rng.below(15) {
    0..=3 => Contact { ..was, start: other.start, end: other.end }
    4 => if @rng.chance(0.5) {
      Contact { ..was, from: third }
    } else {
      Contact { ..was, to: third }
    }
    5..=7 => Contact { ..was, rate: other.rate, delay: other.delay }
    8..=9 => Contact { ..was, delay: longer }
    10 => Contact { ..was, rate: max(was.rate, other.rate), delay: longer }
    11 => Contact { ..was, start: was.start + shift, end: was.end + shift, delay: longer }
    else => Contact { ..was, start: was.start + shift, end: was.end + shift }
  }
}

// Whether a message that takes a turn would miss its next hop, or if that's its last, its expiry.
fn World.is_late(self, turn: Reservation, route: Route, link: Contact) -> Bool {
  arrives = arrival_time(turn.end, link)
  if arrives > @messages[turn.tag].expires { return true }
  next = route.hops.first_where(hop => hop.from == link.to) else return false
  room = @firm.first_where(one => one.tag == turn.tag and one.contact == next.contact)
  arrives > (room.map(one => departure_time(one.start)) else next.departs)
}

// Checks that a revision's first notices give the new arrivals of some turns that it has kept.
fn World.observe_retiming(edit self, turns: [Reservation], revised: Contact) {
  for position, turn in turns.sorted_by(one => one.tag) {
    :booked(was) = @statuses[turn.tag] else panic("it was waiting")
    hops = was.hops.map(hop => {
      if hop.contact == revised.id {
        Hop { ..hop, arrives: arrival_time(turn.end, revised) }
      } else {
        hop
      }
    })

    notice = @outbox.schedule.notices[@notices_seen + position]
    :booked(route) = notice.change else panic("it keeps its booking")
    expect subject(notice) == turn.tag and route.hops == hops
    @statuses[turn.tag] = :booked(route)
  }
}

// Gives a message that has left the earliest room on a later hop, from its old departure on. That
// may be a waiting message's of lower priority. Returns the notices that those should get.
fn find_room_again(
  lost: Reservation,
  link: Contact,
  edit taken: List<Reservation>,
) -> List<Notice> {
  in_the_way = taken.filter(one => one.is_firm or one.priority >= lost.priority)
  start = first_free_time(link, lost.size, departure_time(lost.start), in_the_way) else return []
  end = start + sending_time(lost.size, link)
  losers = taken.filter(one => one.contact == link.id and one.start < end and start < one.end)
  taken.retain(one => not losers.has(one))
  taken.push(Reservation { ..lost, start, end })
  losers.map(one => notice_to(one.tag, :unbooked(:displaced(lost.tag.id))))
}

// Cancels a contact, cuts it short or gives it new terms.
fn World.change_contact(edit self) {
  was = @rng.choice(@plan.values()) else return
  end = was.start + @beat * @rng.between(-2, 8)
  is_cut = @rng.chance(0.4)
  revised = if is_cut { Contact { ..was, end: min(end, was.end) } } else { @random_revision(was) }
  has_same_ends = revised.from == was.from and revised.to == was.to
  keeps_turns = has_same_ends and revised.rate >= was.rate
  all = @reservations().map(one => if keeps_turns { carried_over(one, was, revised) } else { one })
  is_own = has_same_ends and was.from == "a" and revised.start < revised.end
  own = if is_own { @share_own(was, revised) } else { [] }
  if not is_own { @overflow.retain(one => one.contact != was.id) }

  lost = all.filter(one => {
    if one.contact != was.id { return false }
    if is_own { return not own.any(each => each.tag == one.tag) }
    is_late = revised.delay > was.delay
      and @statuses.get(one.tag) is some(:booked(route))
      and @is_late(one, route, revised)
    not one.is_inside(revised) or not keeps_turns or is_late
  })

  var kept = all.filter(one => not lost.has(one)), displaced = List<Notice>()
  if is_own {
    kept = kept.filter(one => one.contact != was.id) + own
  } else if has_same_ends {
    for one in lost.filter(one => one.is_firm).sorted_by(one => one.start) {
      displaced.append(find_room_again(one, revised, edit kept))
    }
  }

  retimed = kept.filter(one => {
    one.contact == was.id and @booked.any(before => {
      (before.tag, before.contact) == (one.tag, one.contact)
        and arrival_time(before.end, was) != arrival_time(one.end, revised)
    })
  })

  broken = @statuses.keys().sorted().filter(tag => {
    is_lost = lost.any(one => one.tag == tag)
    :released(route) = @statuses[tag] else return is_lost
    route.hops[0].contact == was.id and is_lost
  })

  @firm = kept.filter(one => one.is_firm and not broken.has(one.tag))
  unbooked = broken + displaced.map(subject)
  for tag in unbooked { @statuses[tag] = :flagged }
  if revised.end <= revised.start { @plan.swap_remove(was.id) } else { @plan[was.id] = revised }
  if is_cut {
    expect @outbox.cut_short(was.id, end)
  } else {
    expect @outbox.revise_contact(revised) catch _ { false }
  }

  // It fails those messages and no others.
  notices = @new_notices()
  expect notices.filter(one => one.change is :unbooked(:plan_changed)).map(subject) == broken
  @observe_retiming(retimed, revised)

  // Those that give way to a message that has left are told which, and no others are. A split one
  // may also displace by booking another of its pieces.
  var gave_way = List<Notice>(), booked_ids = Set<Int>()
  for one in notices[retimed.size..] {
    if one.change is :booked(_) and one.piece is not none { booked_ids.add(one.id) }
    :unbooked(:displaced(winner)) = one.change else continue
    if @firm.any(left => left.tag.id == winner) and not booked_ids.has(winner) {
      gave_way.push(one)
    }
  }

  expect gave_way.sorted_by(subject) == displaced.sorted_by(subject)

  only_shrinks = revised.start >= was.start
    and revised.end <= was.end
    and revised == Contact { ..was, start: revised.start, end: revised.end }
  if only_shrinks {
    @observe_rebooking(notices, unbooked)
  } else {
    @observe_gain(notices, retimed.size)
  }

  @check_tries(notices)
}

fn live_through(seed: Int, has_pieces: Bool = false, sets_priorities: Bool = false) {
  var rng = random.new(seed)
  beat = if rng.chance(0.5) { 1s } else { 2us }
  lead: Duration? = if rng.chance(0.5) { beat * rng.below(3) } else { none }
  options = Options { lead, grace: beat * rng.below(2) }
  var world = World { rng, beat, options, has_pieces, outbox: Outbox<Int>.new("a", at(0), options) }
  for _ in 0..12 { world.add_contact() }
  for _ in 0..80 {
    if sets_priorities and world.rng.chance(0.4) { world.set_priority() }
    match world.rng.below(20) {
      0..=7 => world.queue()
      8..=10 => world.add_contact()
      11..=12 => world.change_contact()
      13..=15 => world.settle_message()
      16..=17 => {
        now = world.outbox.next_due() else world.now
        world.advance(now)
      }
      else => {
        now = world.now + world.beat / 2 * world.rng.between(-2, 10)
        world.advance(now)
      }
    }
  }
}

test "every rule holds after every step of a history" (seed: Int) { live_through(seed) }

test "and of some fixed histories" {
  set_time_limit(120s)
  for seed in 0..600 { live_through(seed) }

  // Here a message moves up by less than a microsecond, which makes room for another.
  live_through(2121)

  // Here a move leaves room for either of two equals that have just lost their bookings.
  live_through(1755)
}

test "they hold with split messages too" (seed: Int) { live_through(seed, has_pieces: true) }

test "and in some fixed histories with split messages" {
  set_time_limit(120s)
  for seed in 0..600 { live_through(seed, has_pieces: true) }
}

test "they hold as priorities change" (seed: Int, has_pieces: Bool) {
  live_through(seed, has_pieces, sets_priorities: true)
}

test "and in some fixed histories in which they do" {
  set_time_limit(120s)
  for seed in 0..500 {
    live_through(seed, has_pieces: seed % 4 > 0, sets_priorities: true)
  }
}
