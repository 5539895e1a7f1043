// Decides when each message goes, and decides again as things change. It never sees their bodies.
import ./contact { Contact }
import ./message { Message, Parcel, has_part, is_part_of, parcel_of, piece_count, piece_of, uncut }
import ./network { Load }
import ./plan { Plan }
import ./room {
  carries, has_same_terms, holds, is_added, is_freed, is_replanned, keeps_obstacles, keeps_slots,
  offers, terms, overflow, is_time_for, keeps_time_for, keeps_firm,
}
import ./route { Route, first_hop_departs_first }
import ./split { Piece }
import ./tag { Tag, whole }
import ./timeline {
  Displacement, Hop, Request, Revision, Slot, can_send, ends_in_time, takes_longer,
  would_be_in_time, has_time_for, is_in_time,
}

part pieces, priority, rules, lemmas

pub data Options {
  // If it's set, a message is released only this long before its turn on an open contact, so that
  // urgent traffic can displace it until then. Otherwise all are released as the contact opens.
  lead: Duration? = none,
  // How long after a message's turn it can still be released, and not count as missed. A program on
  // a real clock needs some, since it never wakes at the very moment that a contact opens. It has
  // no default, because 0 suits only a simulated clock, and how much more is enough is the caller's
  // to know.
  grace: Duration,
} where (lead else 0s) >= 0s and grace >= 0s

pub type Status =
  | booked(Route)
  // It has been handed to the caller, who has yet to confirm that it was sent.
  | released(Route)
  // It has no timely route.
  | flagged

// A message to send to the station `hop.to`. Its turn on the open contact is at `hop.departs`.
// If the message is split, just one piece of it is to be sent.
pub data Release { id: Int, hop: Hop, piece: Piece? = none }

pub type Cause =
  // By the message with this id.
  | displaced(Int)
  | missed_window
  // A contact on its route was revised, cut short or canceled.
  | plan_changed

pub type Change = booked(Route) | unbooked(Cause) | flagged

// A change to the booking of the message with this id, or of the piece with this number. A message
// is flagged as a whole, so that notice names no piece.
pub data Notice { id: Int, change: Change, piece: Int? = none }

// A message that has run out of time, with the numbers of its pieces that were confirmed.
pub data Expiry { id: Int, message: Message, confirmed: List<Int> }

pub data Progress { released: List<Release>, expired: List<Expiry>, notices: List<Notice> }

// How a parcel stands. It holds the caller's Status, so that its route can be lent without a copy.
pub type Entry { parcel: Parcel, status: Status } where parcel.size > 0
  claim if @status is :booked(route) | :released(route) {
    route.hops[route.hops.size - 1].to == @parcel.destination and route.arrives() <= @parcel.expires
  }

// The status of a parcel that has no room. Within a call, that's also so of one that's new, or is
// waiting to be rebooked. Its message is flagged only once it has been tried, and `flag` has given
// notice. By the time that the caller can look, the two are the same.
const without_room = Status.flagged

fn Entry.is_without_room(self) -> Bool { @status is :flagged }

fn Entry.request(self, tag: Tag) -> Request {
  Request { tag, size: @parcel.size, priority: @parcel.priority, deadline: @parcel.expires }
}

// A message's place in the line for room.
type Turn { priority: Int, was_flagged: Bool, id: Int }

// A message that has just lost its booking, and is tried after each move. If it's split, its load
// saves going through its pieces every time.
type Loser { id: Int, load: Load? }

// What came of booking a parcel afresh.
type Move { has_new_route: Bool, displaced: List<Tag> }

pub type Schedule {
  pub readonly station: Text,
  pub readonly now: Moment,
  options: Options,
  pub readonly plan: Plan = Plan.new(),
  pub readonly messages: Map<Int, Message> = Map(),
  // The parcels of those messages that have yet to be confirmed.
  pub readonly entries: Map<Tag, Entry> = Map(),
  pub readonly next_id: Int = 1,
  pub readonly notices: List<Notice> = [],
  // The flagged messages that have had their notice, since one can be tried many times.
  known_flagged: Set<Int> = Set(),
  // Whether a cancellation has left room that the booked messages have yet to be offered.
  has_canceled_room: Bool = false,
}

pub fn Schedule.new(station: Str, now: Moment, options: Options) -> Schedule {
  Schedule { station, now, options }
}

pub fn Schedule.message(self, id: Int) -> read Message? { @messages.get(id) }

pub fn Schedule.status(self, tag: Tag) -> read Status? { (try @entries.get(tag)).status }

pub fn Schedule.add_contacts(edit self, contacts: [Contact]) {
  proved require every contact in contacts { terms(@plan.timelines, contact.id) is none }
  proved require @is_settled()
  claim @remembers_sent(old self)
  claim @is_settled()
  claim @follows_fairly(old self)
  claim is_added(old @plan.timelines, @plan.timelines, contacts)

  @plan.add(contacts)
  @share_room([])
}

// Returns false if the plan has no contact with that id.
pub fn Schedule.revise_contact(edit self, contact: Contact) -> Bool {
  proved require @is_settled()
  claim @remembers_sent(old self)
  claim @is_settled()
  claim has_same_parcels(old @entries, @entries)
  claim every tag: Tag {
    (old self).is_broken_by(tag, contact) or @is_fair_after(contact, tag, old self)
  }

  claim every tag: Tag { @is_in_time_after(contact, tag, old self) }
  claim result == (terms(old @plan.timelines, contact.id) is not none)
  claim is_replanned(
    old @plan.timelines,
    @plan.timelines,
    contact.id,
    if result { some(contact) } else { none },
  )

  planned = @plan.timeline(contact.id) else return false
  only_shrinks = contact.is_within(planned.contact)
  unbooked = @take_new_terms(contact, max(contact.delay - planned.contact.delay, 0s))
  spec revised = self
  if only_shrinks { @rebook(unbooked) } else { @share_room(unbooked) }
  proof stays_fair_after(contact, old self, revised, self)
  proof still_remembers_sent(old self, revised, self)
  prove every tag: Tag { @is_in_time_after(contact, tag, old self) } by {
    stays_in_time(contact, tag, old self, revised, self)
  }

  true
}

// Revises a contact in the plan, and returns the parcels that lose their bookings by it.
fn Schedule.take_new_terms(edit self, contact: Contact, added_delay: Duration) -> List<Tag> {
  proved require @is_sound() and @is_up_to_date() and added_delay == @added_delay(contact)
  claim @remembers_sent(old self)
  claim @is_sound() and @is_up_to_date() and @follows(old self)
  claim is_replanned(old @plan.timelines, @plan.timelines, contact.id, contact)
  claim every tag: Tag {
    (old self).is_broken_by(tag, contact) or @is_fair_after(contact, tag, old self)
  }

  claim every tag: Tag { @is_in_time_after(contact, tag, old self) }

  dependents = @dependents(contact.id)
  late = if added_delay > 0s { @made_late(dependents, contact) } else { Set<Tag>() }
  var displaced = List<Displacement>()
  broken = @replan(contact, dependents, late, edit displaced)
  spec replanned = self
  losers = displaced.map(each => each.loser)
  unbooked = Set.of(broken + losers)
  kept =
    Set.of(dependents.filter(tag => not unbooked.has(tag) and @entries[tag].status is :booked(_)))
  prove every tag: Tag { unbooked.has(tag) or kept.has(tag) or @has_its_room(tag) }

  @retime_all(kept, contact.id, added_delay)
  spec retimed = self
  @unbook_displaced(displaced)
  spec gave_way = self
  @unbook(broken, :plan_changed)
  prove every at, each in displaced { @gave_way(each.loser, contact, old self) } by {
    prove @notices[retimed.notices.size + at]
      == notice_of(each.loser, :unbooked(:displaced(each.winner.id)))
  }

  prove every tag: Tag { @is_in_time_after(contact, tag, old self) } by {
    if @status(tag) is some(:released(_)) {
      prove not broken.has(tag) and not losers.has(tag) and @status(tag) == replanned.status(tag)
      stays_in_time(contact, tag, old self, replanned, retimed)
      stays_in_time(contact, tag, old self, retimed, gave_way)
      stays_in_time(contact, tag, old self, gave_way, self)
    }
  }

  proof still_remembers_sent(old self, replanned, self)
  broken + losers
}

// Gives the plan a contact's new terms, and leaves every status as it was. Returns those of its
// dependents that it fails, and adds any slots that are taken from others to `displaced`.
fn Schedule.replan(
  edit self,
  contact: Contact,
  dependents: [Tag],
  late: Set<Tag>,
  edit displaced: List<Displacement>,
) -> List<Tag> {
  proved require @is_sound() and displaced.is_empty()
  proved require every tag: Tag { dependents.has(tag) == @depends_on(tag, contact.id) }
  proved require every tag in late { @is_broken_by(tag, contact) and @added_delay(contact) > 0s }
  claim @remembers_sent(old self)
  claim identical(self, Schedule { ..old self, plan: @plan }) and @accounts_for_slots()
  claim is_replanned(old @plan.timelines, @plan.timelines, contact.id, contact)
  claim every tag in result { (old self).is_broken_by(tag, contact) }
  claim every each in displaced {
    @status(each.loser) is some(:booked(route))
      and route.takes(contact.id)
      and (old self).must_give_way(each.loser, each.winner.id, contact)
  }

  claim every tag: Tag { @has_its_other_room(tag, contact.id) }
  claim every tag: Tag {
    result.has(tag)
      or (dependents.has(tag) and @status(tag) is some(:booked(_)))
      or (@has_its_room(tag) and @is_in_time_after(contact, tag, old self))
  }

  failed = late.union(Set.of(dependents.filter(tag => @entries[tag].is_let_down_by(contact))))
  prove every tag in failed { @is_broken_by(tag, contact) }
  was = @plan.timelines[contact.id].contact
  is_own = was.from == @station and (contact.from, contact.to) == (was.from, was.to)
  lost = Set.of(
    if is_own { @replan_own(contact, failed) } else { @plan.revise(contact, late, edit displaced) }
  )

  prove every tag: Tag { @has_its_other_room(tag, contact.id) } by {
    keeps_its_other_room(old self, self, tag, contact.id)
  }

  prove every tag: Tag { dependents.has(tag) or @has_its_room(tag) } by {
    if not dependents.has(tag) { keeps_its_room(old self, self, tag) }
  }

  prove every each in displaced {
    any slot: Slot {
      holds(old @plan.timelines, contact.id, slot) and slot.tag == each.loser and not slot.is_firm
    }
  }

  prove every each in displaced {
    @status(each.loser) is some(:booked(route))
      and route.takes(contact.id)
      and (old self).must_give_way(each.loser, each.winner.id, contact)
  } by {
    has_to_give_way(old self, each, contact, late)
  }

  dependents.filter(tag => lost.has(tag) or failed.has(tag))
}

// The same for a contact from this station, whose stations stay as they were.
fn Schedule.replan_own(edit self, contact: Contact, failed: Set<Tag>) -> List<Tag> {
  proved require @is_sound() and every tag in failed { @is_broken_by(tag, contact) }
  proved require terms(@plan.timelines, contact.id) is some(was)
    and was.from == @station
    and (contact.from, contact.to) == (was.from, was.to)
  claim @remembers_sent(old self)
  claim identical(self, Schedule { ..old self, plan: @plan }) and @accounts_for_slots()
  claim is_replanned(old @plan.timelines, @plan.timelines, contact.id, contact)
  claim every id: Text {
    id == contact.id or @plan.timelines.get(id) == (old @plan.timelines).get(id)
  }

  claim every tag in result {
    not @depends_on(tag, contact.id) or (old self).is_broken_by(tag, contact)
  }

  claim every tag: Tag { result.has(tag) or @keeps_its_time(tag, contact, old self) }

  was = @plan.timelines[contact.id].contact
  change = Revision { was, now: @now, failed, released: @deadlines(contact.id) }
  lost = @plan.revise_own(contact, change)
  proof accounts_for_revision(old self, self, contact, change, lost)
  proof revision_remembers_sent(old self, self, contact, change, lost)
  prove every tag in lost {
    not @depends_on(tag, contact.id) or (old self).is_broken_by(tag, contact)
  } by {
    loses_for_a_reason(old self, self, contact, change, lost, tag)
  }

  prove every tag: Tag { lost.has(tag) or @keeps_its_time(tag, contact, old self) } by {
    is_kept_in_time(old self, self, contact, change, lost, tag)
  }

  lost
}

// Those of a contact's dependents that are waiting, and that its longer delay would make late.
fn Schedule.made_late(self, tags: [Tag], revised: Contact) -> Set<Tag> {
  require revised.flaw() is none
  proved require @is_sound() and @added_delay(revised) > 0s
  proved require every tag in tags { @depends_on(tag, revised.id) }
  claim every tag in result { @is_broken_by(tag, revised) }

  var late = Set<Tag>()
  for tag in tags {
    if @would_be_late(tag, revised) { late.add(tag) }
  }

  late
}

// Whether a waiting message that kept its turn on a revised contact would miss its next hop or its
// expiry.
fn Schedule.would_be_late(self, tag: Tag, revised: Contact) -> Bool {
  proved require @is_sound() and @depends_on(tag, revised.id)
  proved require revised.rate > 0 and @added_delay(revised) > 0s
  claim if result { @is_broken_by(tag, revised) }

  entry = @entries[tag]
  Parcel { size, expires, .. } = entry.parcel
  :booked(route) = entry.status else return false
  at = route.hops.find_where(hop => hop.contact == revised.id) else return false
  offset = @plan.timelines[revised.id].offset(route.hops[at], tag)
  proof timeline.has_the_slack(
    @plan.timelines[revised.id].contact,
    revised,
    route.hops[at],
    offset,
    size,
    route.deadline_of(at, expires),
  )
  not is_in_time(revised, route.hops[at], offset, size, route.deadline_of(at, expires))
}

// By when each parcel that's released, and takes a contact, has to have crossed its first hop.
fn Schedule.deadlines(self, contact: Str) -> Map<Tag, Moment> {
  claim every tag: Tag { result.has(tag) == @is_released_over(tag, contact) }
  claim every tag, deadline in result { @is_its_deadline(deadline, tag) }

  var deadlines = Map<Tag, Moment>()
  for tag, entry in @entries {
    invariant every each: Tag {
      deadlines.has(each) == (not _rest.has(each) and @is_released_over(each, contact))
    }

    :released(route) = entry.status else continue
    if not route.hops.any(hop => hop.contact == contact) { continue }
    expires = entry.parcel.expires

    // Its route is as it was released, but its room on the next hop may have been put off since.
    connection = @next_departure(tag, route) else route.deadline_of(0, expires)
    deadlines[tag] = min(connection, expires)
  }

  deadlines
}

// When a released message is to leave the first relay, if it has room to.
fn Schedule.next_departure(self, tag: Tag, route: Route) -> Moment? {
  next = try route.hops.get(1)
  (try @plan.timeline(next.contact)).departure_of(next, tag)
}

// Whether a message has been released for a turn that its contact turns out not to have.
fn Entry.is_let_down_by(self, first_contact: Contact) -> Bool {
  @status is :released(route) and not can_send(first_contact, route.first_hop(), @parcel.size)
}

// Updates the routes of waiting messages that have kept their slots on a revised contact, since it
// may now bring them to its far end at another time.
fn Schedule.retime_all(edit self, tags: Set<Tag>, contact: Str, added_delay: Duration) {
  proved require @accounts_for_slots() and @is_up_to_date() and added_delay >= 0s
  proved require every tag in tags { @has_its_other_room(tag, contact) }
  claim @accounts_for_slots() and @is_up_to_date() and @follows(old self)
  claim every tag: Tag {
    if tags.has(tag) {
      @has_its_room(tag) and @is_put_off(tag, old self, added_delay)
    } else {
      @entries.get(tag) == (old @entries).get(tag)
    }
  }

  for tag in tags {
    invariant every each: Tag {
      if tags.has(each) and not _rest.has(each) {
        @has_its_room(each) and @is_put_off(each, old self, added_delay)
      } else {
        @entries.get(each) == (old @entries).get(each)
      }
    }

    @retime(tag, contact, added_delay)
  }
}

fn Schedule.retime(edit self, tag: Tag, contact: Str, added_delay: Duration) {
  proved require @accounts_for_slots() and @is_up_to_date() and @has_its_other_room(tag, contact)
  proved require added_delay >= 0s
  claim @accounts_for_slots() and @is_up_to_date() and @follows(old self)
  claim @is_put_off(tag, old self, added_delay)
  claim @has_its_room(tag)
  claim every other: Tag {
    other == tag or @entries.get(other) == (old @entries).get(other)
  }

  :booked(was) = @entries[tag].status else panic("only booked messages were chosen")
  deadline = min(was.arrives() + added_delay, @entries[tag].parcel.expires)
  route = @plan.retime(tag, was, contact, deadline)
  prove every at in 0..route.hops.size {
    carries(@plan.timelines, route.hops[at], @entries[tag].request(tag))
  }

  if route != was { @notify(tag, :booked(route)) }
  @entries[tag].status = :booked(route)
}

// Returns false if the plan has no contact with that id.
pub fn Schedule.cancel_contact(edit self, contact: Str) -> Bool {
  proved require @is_settled()
  claim @remembers_sent(old self)
  claim @is_settled()
  claim has_same_parcels(old @entries, @entries)
  claim every tag: Tag {
    (old self).depends_on(tag, contact) or @is_fair_to(tag, old self)
  }

  claim is_replanned(old @plan.timelines, @plan.timelines, contact, none)

  if @plan.timeline(contact) is none { return false }
  @plan.remove(contact)
  broken = @dependents(contact)
  @unbook(broken, :plan_changed)
  @rebook(broken)
  true
}

// The parcels to rebook if a contact fails them. A released one may be leaving at this moment, so
// it only comes back if its first hop fails. Trouble further on is for the next station to mend.
fn Schedule.dependents(self, contact: Str) -> List<Tag> {
  claim every tag: Tag { result.has(tag) == @depends_on(tag, contact) }

  @tags_where(entry => match entry.status {
    :booked(route) => route.hops.any(hop => hop.contact == contact)
    :released(route) => route.first_hop().contact == contact
    :flagged => false
  })
}

// Offers a plan that may have gained room to every waiting message, one priority at a time, from
// the highest down.
fn Schedule.share_room(edit self, unbooked: [Tag]) {
  proved require @is_sound()
  claim @is_sound() and @flags_rightly() and @only_rebooks(old self) and @follows_fairly(old self)
  claim has_same_terms(old @plan.timelines, @plan.timelines)

  line = @all_turns(Set.of(unbooked.map(tag => tag.id)))
  by_priority = line.group_by(turn => turn.priority)
  priorities = by_priority.keys().sorted()
  prove every _, entry in @entries {
    entry.status is :released(_) or priorities.has(entry.parcel.priority)
  }

  prove every turn in line { @message(turn.id)?.priority == turn.priority }

  for at, priority in reverse priorities {
    invariant has_same_terms(old @plan.timelines, @plan.timelines)
    invariant @is_sound() and @only_rebooks(old self) and @follows_fairly(old self)
    invariant every tag: Tag {
      priorities[..at].has(priority_of(@entries, tag)) or @is_rightly_flagged(tag)
    }

    spec before = self
    equals = by_priority[priority]
    prove every turn in equals { line.has(turn) and turn.priority == priority }
    prove every tag, entry in @entries {
      entry.status is :released(_)
        or entry.parcel.priority != priority
        or any turn in equals { turn.id == tag.id }
    }

    @share_among(equals, priority)
    prove every tag: Tag {
      if priority_of(@entries, tag) == priority { @is_rightly_flagged(tag) }
    }

    prove every tag: Tag {
      if priority_of(@entries, tag) < priority and @is_without_room(tag) {
        priorities[..at].has(priority_of(@entries, tag))
      }
    }

    proof stays_fair(old self, before, self)
  }

  @has_canceled_room = false
}

// A turn for each message that's waiting, or has a piece that is, in order.
fn Schedule.all_turns(self, just_unbooked: Set<Int>) -> List<Turn> {
  proved require @accounts_for_parcels()
  claim every turn in result { @is_waiting(turn) }
  claim every tag, entry in @entries {
    entry.status is :released(_)
      or any turn in result { turn.id == tag.id and turn.priority == entry.parcel.priority }
  }

  var line = List<Turn>()
  for tag, entry in @entries {
    invariant every turn in line { @is_waiting(turn) }
    invariant every each, held in @entries {
      _rest.has(each) or held.status is :released(_) or any turn in line { turn.id == each.id }
    }

    if entry.status is :released(_) { continue }
    was_flagged = entry.is_without_room() and not just_unbooked.has(tag.id)
    line.push(entry.turn(tag, was_flagged))
  }

  line.sort_with(goes_first)
  line.dedup()
  line
}

// Shares out the room that cancellations have left since the last advance. An advance that's late
// by no more than the grace costs nobody a turn, so this acts that much earlier, but never at a
// time when a contact that has since closed was open.
fn Schedule.share_canceled_room(edit self, unbooked: [Tag], last_advance: Moment) {
  proved require @is_sound() and every tag: Tag { not @is_stranded(tag) }
  claim @is_sound() and @flags_rightly() and @follows_fairly(old self) and @now == old @now
  claim has_same_terms(old @plan.timelines, @plan.timelines)
  claim every tag: Tag { not @is_stranded(tag) }
  claim every tag: Tag {
    @status(tag) == (old self).status(tag) or @status(tag) is not some(:released(_))
  }

  now = @now
  var earliest = max(min(last_advance, now), now - @options.grace)
  for _, timeline in @plan.timelines {
    invariant earliest <= now
    invariant every id, each in @plan.timelines {
      _rest.has(id) or each.contact.end <= earliest or each.contact.end > now
    }

    if timeline.contact.end <= now { earliest = max(earliest, timeline.contact.end) }
  }

  @now = earliest
  @share_room(unbooked)
  spec shared = self
  @now = now
  prove every tag: Tag { not @is_stranded(tag) } by { hops_are_in_window(shared, tag) }
}

// Gives their turns to all the messages of one priority. Being on time matters more than being
// early, so the flagged ones are booked before the others move up.
fn Schedule.share_among(edit self, equals: [Turn], priority: Int) {
  proved require @is_sound() and @all_have(equals, priority)
  claim @is_sound() and @only_rebooks(old self) and @follows_fairly(old self)
  claim has_same_terms(old @plan.timelines, @plan.timelines)
  claim @flags_as_rightly(old self, priority + 1)
  claim every turn in equals { @has_had_its_turn(turn.id) }

  @book_flagged(equals, priority)
  lost = equals.filter(turn => not turn.was_flagged and @needs_room(turn.id))
  var losers = lost.map(turn => Loser { id: turn.id, load: @load_of(turn.id) })
  tags = equals.sorted_by(turn => turn.id).flat_map(turn => @tags_of(turn.id))

  // Without this step, a program that imports the package can't prove the last invariant.
  prove every tag in tags { @message(tag.id)?.priority == priority }
  for tag in tags {
    invariant has_same_terms(old @plan.timelines, @plan.timelines)
    invariant @is_sound() and @only_rebooks(old self) and @follows_fairly(old self)
    invariant @flags_as_rightly(old self, priority + 1)
    invariant every loser in losers { @message(loser.id)?.priority == priority }

    // One whose turn has begun is about to be released, and couldn't take that turn again.
    if not (@entries[tag].status is :booked(route) and route.departs() >= @now) { continue }

    spec unmoved = self
    has_moved = @move_up(tag).has_new_route
    spec moved = self
    proof stays_fair(old self, unmoved, moved)

    // Trying every flagged message after every move would be too slow in a backlog.
    if has_moved { @book_losers(edit losers, priority) }
    proof stays_fair(old self, moved, self)
  }

  spec settled = self
  @book_flagged(equals, priority)
  proof stays_fair(old self, settled, self)
  spec booked = self
  for turn in lost {
    invariant (booked.notices).is_prefix_of(@notices)

    if @needs_room(turn.id) { @flag(turn.id) }
  }

  proof stays_fair(old self, booked, self)
}

// Books those of some equals that are flagged and have a route. Any that they displace are left
// flagged until their own priority's turn.
fn Schedule.book_flagged(edit self, equals: [Turn], priority: Int) {
  proved require @is_sound() and @all_have(equals, priority)
  claim @is_sound() and @only_rebooks(old self) and @follows_fairly(old self)
  claim has_same_terms(old @plan.timelines, @plan.timelines)
  claim @flags_as_rightly(old self, priority + 1)
  claim every turn in equals { @has_had_its_turn(turn.id) }

  var at = 0
  while at < equals.size {
    invariant has_same_terms(old @plan.timelines, @plan.timelines)
    invariant @is_sound() and @only_rebooks(old self) and @follows_fairly(old self)
    invariant @flags_as_rightly(old self, priority + 1)
    invariant every done in equals[..at] { @has_had_its_turn(done.id) }

    spec before = self

    // Room that one gives up is news to those that came before it.
    at = if @book_message(equals[at].id) is :gave_up { 0 } else { at + 1 }
    proof stays_fair(old self, before, self)
  }
}

// The same for some that have no room to give up. Those that it books leave the list.
fn Schedule.book_losers(edit self, edit losers: List<Loser>, priority: Int) {
  proved require @is_sound() and every loser in losers { @message(loser.id)?.priority == priority }
  claim @is_sound() and @only_rebooks(old self) and @follows_fairly(old self)
  claim has_same_terms(old @plan.timelines, @plan.timelines)
  claim @flags_as_rightly(old self, priority + 1)
  claim every loser in losers { @message(loser.id)?.priority == priority }

  var at = 0
  while at < losers.size {
    invariant has_same_terms(old @plan.timelines, @plan.timelines)
    invariant @is_sound() and @only_rebooks(old self) and @follows_fairly(old self)
    invariant @flags_as_rightly(old self, priority + 1)
    invariant every loser in losers { @message(loser.id)?.priority == priority }

    spec before = self
    if @may_fit(losers[at]) and @book_message(losers[at].id) is :booked(_) {
      _ = losers.remove(at)
    } else {
      at += 1
    }

    proof stays_fair(old self, before, self)
  }
}

fn Schedule.may_fit(edit self, loser: Loser) -> Bool {
  claim identical(self, Schedule { ..old self, plan: @plan })
    and identical(@plan.timelines, old @plan.timelines)

  load = loser.load else return true
  @plan.may_have_room(@station, @messages[loser.id].destination, load, @now)
}

// Books a parcel afresh. It can't end up later, as the room that it gives up is still there for it
// to take.
fn Schedule.move_up(edit self, tag: Tag) -> Move {
  proved require @is_sound() and @status(tag) is some(:booked(_)) and @is_ahead(tag)
  claim @is_sound() and @only_rebooks(old self) and @follows_fairly(old self)
  claim has_same_terms(old @plan.timelines, @plan.timelines)
  claim @flags_as_rightly(old self, priority_of(@entries, tag) + 1)
  claim @has_moved_up(old self, [tag], result.displaced, priority_of(@entries, tag))

  status_before = @free_room(tag)
  spec freed = self
  proof can_keep_its_route(old self, freed, tag)
  prove every other: Tag {
    if priority_of(@entries, other) > priority_of(@entries, tag)
        and (old self).has_no_route(other) {
      @has_no_route(other)
    }
  } by {
    gains_no_route(old self, self, other)
  }

  prove status_before is :booked(was) and @offers(was, tag, @entries[tag].parcel)
  displaced = @book(tag, status_before) else panic("a message can take its own room again")
  proof stays_fair(old self, freed, self)
  Move { has_new_route: @entries[tag].status != status_before, displaced }
}

// Returns the message's id.
pub fn Schedule.add(edit self, take message: Message) -> Int {
  proved require @is_settled()
  claim @leaves_sent(old self)
  claim has_same_terms(old @plan.timelines, @plan.timelines)
  claim every id: Int {
    @message(id) == if id == result { some(old message) } else { (old self).message(id) }
  }

  claim @is_settled()
  claim result == old @next_id and @next_id == result + 1
  claim every other, entry in old @entries {
    if entry.parcel.priority >= (old message).priority { @entries.get(other) == entry }
  }

  claim every route: Route {
    if (old message).split is none and (old self).offers(route, whole(result), uncut(old message)) {
      @arrives_by(whole(result), route.arrives())
    }
  }

  claim every other: Tag { @is_fair_to(other, old self) }
  claim every tag: Tag {
    if tag.id == result and has_part(old message, tag.piece) {
      @parcel(tag) is some(parcel) and is_part_of(parcel, old message, tag.piece)
    } else {
      @parcel(tag) == (old self).parcel(tag)
    }
  }

  claim if (old self).is_cut_rightly() { @is_cut_rightly() }
  claim if @lacks_room(result) {
    every tag, entry in old @entries { @entries.get(tag) == entry }
  }

  id = @next_id
  @next_id += 1

  // A message that isn't split is one parcel, whose number is 0.
  (first, last) = if message.split is none { (0, 0) } else { (1, piece_count(message)) }
  for piece in first..last + 1 {
    invariant every tag: Tag {
      if tag.id == id and first <= tag.piece < piece {
        @entries.get(tag) is some(entry)
          and entry.is_without_room()
          and is_part_of(entry.parcel, message, tag.piece)
          and (entry.parcel.priority, entry.parcel.expires) == (message.priority, message.expires)
      } else {
        @entries.get(tag) == (old @entries).get(tag)
      }
    }

    @entries[Tag { id, piece }] = Entry { parcel: parcel_of(message, piece), status: without_room }
  }

  @messages[id] = message
  prove every other: Tag {
    if other.id != id and (old self).has_no_route(other) { @has_no_route(other) }
  } by {
    gains_no_route(old self, self, other)
  }

  prove if last == 0 { @parcel(whole(id)) == uncut(old message) }
  if not @book_at_once(id) { @flag(id) }
  prove @parcel(Tag { id, piece: last }) is not none
  prove every other: Int {
    if other == id or (old self).has_unsent(other) { @has_unsent(other) }
  }

  id
}

// Books a message that has no room, and rebooks those that it displaces. Returns false, and changes
// nothing, if it has no timely route.
fn Schedule.book_at_once(edit self, id: Int) -> Bool {
  proved require @is_sound() and @is_up_to_date() and @messages.has(id) and @has_none_booked(id)
  proved require every tag: Tag { tag.id == id or @is_rightly_flagged(tag) }
  claim @is_settled() and @follows_fairly(old self)
  claim has_same_terms(old @plan.timelines, @plan.timelines)
  claim if result { not @lacks_room(id) } else { @is_unchanged(old self) }
  claim every tag, entry in old @entries {
    if tag.id != id and entry.parcel.priority >= @messages[id].priority {
      @entries.get(tag) == entry
    }
  }

  claim every route: Route {
    if (old @entries).get(whole(id)) is some(entry)
        and entry.is_without_room()
        and (old self).offers(route, whole(id), entry.parcel) {
      @arrives_by(whole(id), route.arrives())
    }
  }

  :booked(displaced) = @book_message(id) else return false
  if displaced.map(other => @entries[other].parcel.priority).max() is some(highest) {
    // The room that they leave is no news to a higher priority, which could have taken it anyway.
    @rebook(displaced, up_to: highest)
  }

  true
}

// Forgets a message, and frees the room of all of it that hasn't been sent.
pub fn Schedule.cancel(edit self, id: Int) {
  proved require @is_settled()
  claim @leaves_sent(old self)
  claim @is_settled()
  claim every other: Tag { other.id == id or @is_fair_to(other, old self) }
  claim has_same_terms(old @plan.timelines, @plan.timelines)
  claim every other: Int {
    @message(other) == if other == id { none } else { (old self).message(other) }
  }

  claim every tag: Tag {
    @parcel(tag) == if tag.id == id { none } else { (old self).parcel(tag) }
  }

  if @remove_message(id) { @offer_canceled_room() }
}

// The flagged messages are offered it at once. Moving the others up takes a search for each, so
// that's done once, in the next advance.
fn Schedule.offer_canceled_room(edit self) {
  proved require @is_sound() and @is_up_to_date()
  claim @is_settled() and @follows_fairly(old self)
  claim has_same_terms(old @plan.timelines, @plan.timelines)

  @rebook([])
  @has_canceled_room = @entries.any((_, entry) => entry.status is :booked(_))
}

// Forgets a parcel that has been sent, and its message too if that was the last. Returns false if
// there's no such parcel.
pub fn Schedule.confirm(edit self, tag: Tag) -> Bool {
  proved require @is_settled()
  claim keeps_firm(old @plan.timelines, @plan.timelines)
  claim @is_settled()
  claim every other: Tag { other == tag or @is_fair_to(other, old self) }
  claim has_same_terms(old @plan.timelines, @plan.timelines)
  claim result == (old @entries).has(tag)
  claim result or identical(self, old self)
  claim every other: Tag {
    @parcel(other) == if other == tag { none } else { (old self).parcel(other) }
  }

  claim every id: Int {
    @message(id)
      == if result and id == tag.id and not @has_unsent(id) { none } else { (old self).message(id) }
  }

  // Without this, a program that imports the package can't prove the Outbox's claim.
  claim if result and (old self).is_cut_rightly() { @is_cut_rightly() } by {
    stays_cut_rightly(old self, self, tag.id)
  }

  // A released one's room stays booked, since it's about to use it.
  entry = @entries.swap_remove(tag) else return false
  if entry.status is :booked(route) { @plan.free(tag, route) }
  if tag.is_whole() or @tags_of(tag.id).is_empty() { @messages.swap_remove(tag.id) }
  prove @is_sound()
  prove @messages.has(tag.id) == @has_unsent(tag.id)
  prove if entry.status is not :booked(_) { @flags_rightly() } by {
    still_flags_rightly(old self, self)
  }

  match entry.status {
    :booked(_) => @offer_canceled_room()
    :released(_) => {}
    // What's left of its message may fit without it.
    :flagged => if @needs_room(tag.id) {
      _ = @book_at_once(tag.id)
    } else {
      @known_flagged.swap_remove(tag.id)
    }
  }

  true
}

// Books a released parcel again. Returns false if it isn't one.
pub fn Schedule.retry(edit self, tag: Tag) -> Bool {
  proved require @is_settled()
  claim @leaves_sent(old self)
  claim @is_settled()
  claim has_same_parcels(old @entries, @entries)
  claim every other: Tag { other == tag or @is_fair_to(other, old self) }
  claim has_same_terms(old @plan.timelines, @plan.timelines)

  if @status(tag) is not some(:released(_)) { return false }
  @unbook([tag], :missed_window)
  @rebook([tag])
  true
}

pub fn Schedule.advance(edit self, now: Moment) -> Progress {
  proved require @is_settled()
  claim @remembers_sent(old self)
  claim @is_settled()
  claim is_expiry(old @messages, @messages, now, result.expired)
  claim every tag: Tag {
    @parcel(tag) == if @messages.has(tag.id) { (old self).parcel(tag) } else { none }
  }

  claim @now == now and @holds_nothing_back() and is_in_turn(result.released)
  claim every release in result.released { @may_send(release) }
  claim every tag: Tag {
    if @status(tag) is some(:released(_)) and @status(tag) != (old self).status(tag) {
      any release in result.released { tag_of(release) == tag }
    }
  }

  claim every tag: Tag {
    (old self).is_overdue(tag, now) or @is_fair_by(result.notices, tag, old self)
  }

  claim room.keeps_open_contacts(old @plan.timelines, @plan.timelines, now)

  // A message can have room beyond its expiry, where a revised contact has put it.
  may_gain_room = now < @now
    or @entries.any((_, entry) => not entry.is_without_room() and entry.parcel.expires <= now)
  last_advance = replace(edit @now, now)
  expired = @remove_expired()

  missed = @tags_where(entry => @has_missed_window(entry.status))

  // Without this step, the proof that the others are untouched needs a long search.
  prove every tag in missed { (old self).is_overdue(tag, now) }
  @unbook(missed, :missed_window)
  spec unbooked = self
  prove every tag: Tag { not @is_stranded(tag) }
  prove every tag: Tag {
    (old self).is_overdue(tag, now) or @status(tag) == (old self).status(tag)
  }

  if @has_canceled_room {
    @share_canceled_room(missed, last_advance)
  } else if may_gain_room or not missed.is_empty() {
    @rebook(missed)
  }

  prove if not unbooked.has_canceled_room and not may_gain_room and missed.is_empty() {
    @flags_rightly()
  } by {
    still_flags_rightly(old self, self)
  }

  prove every tag: Tag { not @is_stranded(tag) } by { hops_are_in_window(self, tag) }
  spec rebooked = self
  proof stays_fair(old self, unbooked, rebooked)
  released = @release_due()
  proof stays_fair(old self, rebooked, self)
  prove @leaves_sent(old self)
  @forget_past()
  Progress { released, expired, notices: @notices.take() }
}

fn Schedule.forget_past(edit self) {
  proved require @is_sound() and @flags_rightly() and @holds_nothing_back()
  proved require every tag: Tag { not @is_stranded(tag) }
  claim @is_settled()
  claim room.has_forgotten(old @plan.timelines, @plan.timelines, @station, @now)

  prove every tag: Tag { @is_ahead(tag) } by { hops_are_in_window(self, tag) }
  @plan.forget_past(@station, @now)
  prove every tag: Tag { @has_its_room(tag) } by { keeps_its_future(old self, self, tag) }
  prove every tag: Tag {
    if (old self).has_no_route(tag) { @has_no_route(tag) }
  } by {
    forgetting_makes_no_route(old self, self, tag)
  }
}

fn Schedule.remove_expired(edit self) -> List<Expiry> {
  proved require @is_sound()
  claim @leaves_sent(old self)
  claim @is_sound()
  claim is_expiry(old @messages, @messages, @now, result)
  claim every tag: Tag {
    @entries.get(tag) == if @messages.has(tag.id) { (old @entries).get(tag) } else { none }
  }

  claim has_same_terms(old @plan.timelines, @plan.timelines)
  claim identical(@plan, old @plan)
    or any _, entry in old @entries { not entry.is_without_room() and entry.parcel.expires <= @now }

  var expired = List<Expiry>()
  for id, message in @messages {
    invariant every each in expired {
      @message(each.id) == each.message and each.message.expires <= @now
    }

    invariant every each, held in @messages {
      _rest.has(each) or held.expires > @now or any gone in expired { gone.id == each }
    }

    if message.expires <= @now {
      expired.push(Expiry { id, message, confirmed: @confirmed(id) })
    }
  }

  expired.sort_by(gone => gone.id)
  prove every each in expired {
    @message(each.id) == each.message and each.message.expires <= @now
  }

  for at, gone in expired {
    invariant every each in expired[..at] { not @messages.has(each.id) }
    invariant identical(@plan, old @plan) or any _, entry in old @entries {
      not entry.is_without_room() and entry.parcel.expires <= @now
    }

    invariant @is_sound()
    invariant has_same_terms(old @plan.timelines, @plan.timelines)
    invariant every id, message in old @messages { @messages.has(id) or message.expires <= @now }
    invariant every id, message in @messages { (old @messages).get(id) == message }
    invariant every tag: Tag {
      @entries.get(tag) == if @messages.has(tag.id) { (old @entries).get(tag) } else { none }
    }

    _ = @remove_message(gone.id)
  }

  expired
}

// The next time at which `advance` will have something to do.
pub fn Schedule.next_due(self) -> Moment? {
  if @has_canceled_room or not @notices.is_empty() { return @now }
  max(@now, try @entries.map((_, entry) => @due_time(entry)).min())
}

fn Schedule.due_time(self, entry: Entry) -> Moment {
  match entry.status {
    :booked(route) => @release_time(route)
    :released(route) => min(@closing_time(route), entry.parcel.expires)
    :flagged => entry.parcel.expires
  }
}

fn Schedule.release_time(self, route: Route) -> Moment {
  timeline = @plan.timeline(route.first_hop().contact) else panic("a booked contact is planned")
  lead = @options.lead else return timeline.contact.start
  max(timeline.contact.start, route.departs() - lead)
}

fn Schedule.closing_time(self, route: Route) -> Moment {
  timeline = @plan.timeline(route.first_hop().contact) else panic("a booked contact is planned")
  timeline.contact.end
}

fn Schedule.has_missed_window(self, status: Status) -> Bool {
  match status {
    :booked(route) => @now - route.departs() > @options.grace or @closing_time(route) <= @now
    :released(route) => @closing_time(route) <= @now
    :flagged => false
  }
}

// Returns them in the order that they should be sent.
fn Schedule.release_due(edit self) -> List<Release> {
  proved require @is_sound() and @flags_rightly() and every tag: Tag { not @is_stranded(tag) }
  claim @is_sound() and @flags_rightly()
  claim has_same_terms(old @plan.timelines, @plan.timelines)
  claim @holds_nothing_back() and is_in_turn(result)
  claim every tag: Tag { not @is_stranded(tag) }
  claim every release in result { @may_send(release) }
  claim every tag: Tag { @is_same_or_released(old self, tag, result) }
  claim @follows_fairly(old self)

  due = @tags_where(entry => entry.status is :booked(route) and @release_time(route) <= @now)
  prove every tag: Tag {
    due.has(tag) == (@status(tag) is some(:booked(route)) and @is_due(route))
  }

  var released = List<Release>()
  for at, tag in due {
    invariant @is_sound() and @flags_rightly() and has_same_parcels(old @entries, @entries)
    invariant has_same_terms(old @plan.timelines, @plan.timelines)
    invariant every each in due[..at] { @status(each) is some(:released(_)) }
    invariant every release in released { @may_send(release) }
    invariant every each: Tag { @is_same_or_released(old self, each, released) }

    released.push(@release(tag))
  }

  // On a fast contact, several turns can fall in the same microsecond.
  released.sorted_by(release => {
    (release.hop.departs, release.hop.arrives, -i128(@entries[tag_of(release)].parcel.priority))
  })
}

fn Schedule.release(edit self, tag: Tag) -> Release {
  proved require @is_sound() and @flags_rightly()
  claim @is_sound() and @flags_rightly()
  claim has_same_parcels(old @entries, @entries)
  claim has_same_terms(old @plan.timelines, @plan.timelines)
  claim (old self).status(tag) is some(:booked(route))
    and @status(tag) is some(:released(same))
    and same == route
    and tag_of(result) == tag
    and result.hop == route.hops[0]
  claim every other: Tag {
    other == tag or @entries.get(other) == (old @entries).get(other)
  }

  claim keeps_firm(old @plan.timelines, @plan.timelines)

  :booked(route) = @entries[tag].status else panic("only booked messages were chosen")
  hop = copy route.first_hop()
  proof room.has_time_to_carry(@plan.timelines, hop, @entries[tag].request(tag))
  @plan.make_firm(tag, route)
  @entries[tag].status = :released(route)
  proof still_flags_rightly(old self, self)
  Release { id: tag.id, hop, piece: piece_of(@messages[tag.id], tag.piece) }
}

// Books a parcel that has no room, and gives notice if that changes what the caller last knew.
// Returns the parcels that it displaced, or none if it has no timely route.
fn Schedule.book(edit self, tag: Tag, last_known: Status = without_room) -> List<Tag>? {
  proved require @is_sound() and @is_without_room(tag)
  claim @is_sound() and @is_ahead(tag) and @follows_fairly(old self)
  claim has_same_terms(old @plan.timelines, @plan.timelines)
  claim if result is some(losers) {
    @status(tag) is some(:booked(_)) and is_increasing(losers)
  } else {
    @is_without_room(tag) and @has_no_route(tag)
  }

  // It takes the earliest route that there is.
  claim every route: Route {
    if (old self).offers(route, tag, old @entries[tag].parcel) { @arrives_by(tag, route.arrives()) }
  }

  // It displaces only messages that have a lower priority and haven't been released.
  claim every other: Tag {
    if result is some(losers) and losers.has(other) {
      priority_of(@entries, other) < priority_of(@entries, tag)
        and (old self).status(other) is some(:booked(_))
        and @is_without_room(other)
    } else {
      other == tag or @entries.get(other) == (old @entries).get(other)
    }
  }

  claim room.keeps_others(old @plan.timelines, @plan.timelines, result else [])

  // The room that it frees is no news to a message that outranks all of the losers.
  claim every other: Tag {
    if (old self).has_no_route(other) and outranks(@entries, other, result else []) {
      @has_no_route(other)
    }
  } by {
    gains_no_route(old self, self, other)
  }

  wanted = @entries[tag]
  request = wanted.request(tag)
  var displaced = List<Tag>()
  route = try @plan.book(@station, wanted.parcel.destination, request, @now, edit displaced)
  prove every other in displaced {
    @entries.get(other) is some(entry)
      and entry.status is :booked(_)
      and entry.parcel.priority < request.priority
  }

  if last_known != :booked(route) { @notify(tag, :booked(route)) }
  @entries[tag].status = :booked(route)

  prove every other: Tag {
    if other != tag and not displaced.has(other) { @has_its_room(other) }
  } by {
    keeps_its_room(old self, self, other)
  }

  spec losers = displaced
  displaced.sort()
  displaced.dedup()
  prove every other: Tag { displaced.has(other) == losers.has(other) }
  spec told = @notices.size
  @unbook(displaced, :displaced(tag.id))

  // Without this step, a program that imports the package can't prove the last claim above.
  prove every other: Tag {
    if outranks(@entries, other, displaced) {
      keeps_obstacles(old @plan.timelines, @plan.timelines, priority_of(@entries, other))
    }
  }

  prove every at, other in displaced { @was_displaced(other, @notices, old @notices.size) } by {
    prove @notices[told + at] == notice_of(other, :unbooked(:displaced(tag.id)))
  }

  displaced
}

// Frees all of some parcels' room. They have none until they're passed to `rebook`.
fn Schedule.unbook(edit self, tags: [Tag], cause: Cause) {
  proved require @accounts_for_slots()
  proved require every tag: Tag { tags.has(tag) or @has_its_room(tag) }
  claim @is_sound()
  claim has_same_parcels(old @entries, @entries)
  claim has_same_terms(old @plan.timelines, @plan.timelines)
  claim every tag: Tag {
    if tags.has(tag) { @is_without_room(tag) } else { @entries.get(tag) == (old @entries).get(tag) }
  }

  claim room.keeps_others(old @plan.timelines, @plan.timelines, tags)

  claim @notices == old @notices + tags.map(tag => notice_of(tag, :unbooked(cause)))

  for at, tag in tags {
    invariant @accounts_for_slots() and has_same_parcels(old @entries, @entries)
    invariant every each: Tag { tags.has(each) or @has_its_room(each) }
    invariant every each in tags[..at] { @is_without_room(each) }

    _ = @free_room(tag)
    @notify(tag, :unbooked(cause))
  }
}

// The same for parcels that have each lost a slot to one that's on its way.
fn Schedule.unbook_displaced(edit self, displaced: [Displacement]) {
  proved require @accounts_for_slots()
  claim @accounts_for_slots() and has_same_parcels(old @entries, @entries)
  claim has_same_terms(old @plan.timelines, @plan.timelines)
  claim every tag: Tag {
    if any each in displaced { each.loser == tag } {
      @is_without_room(tag)
    } else {
      @entries.get(tag) == (old @entries).get(tag)
        and (@has_its_room(tag) or not (old self).has_its_room(tag))
    }
  }

  claim room.keeps_others(old @plan.timelines, @plan.timelines, displaced.map(each => each.loser))
  claim @notices
    == old @notices
      + displaced.map(each => notice_of(each.loser, :unbooked(:displaced(each.winner.id))))

  for at, each in displaced {
    invariant every tag: Tag { @has_its_room(tag) or not (old self).has_its_room(tag) }
    invariant every done in displaced[..at] { @is_without_room(done.loser) }

    _ = @free_room(each.loser)
    @notify(each.loser, :unbooked(:displaced(each.winner.id)))
  }
}

// Returns whether that freed any room.
fn Schedule.remove_message(edit self, id: Int) -> Bool {
  proved require @is_sound()
  claim @leaves_sent(old self)
  claim @is_sound() and has_same_terms(old @plan.timelines, @plan.timelines)
  claim every other: Int {
    @message(other) == if other == id { none } else { (old self).message(other) }
  }

  claim every tag: Tag {
    @entries.get(tag) == if tag.id == id { none } else { (old @entries).get(tag) }
  }

  claim if result {
    any tag, entry in old @entries { tag.id == id and not entry.is_without_room() }
  } else {
    identical(@plan, old @plan)
  }

  tags = @tags_of(id)
  var had_room = false
  for at, tag in tags {
    invariant @is_sound() and has_same_terms(old @plan.timelines, @plan.timelines)
    invariant every each: Tag {
      @entries.get(each) == if tags[..at].has(each) { none } else { (old @entries).get(each) }
    }

    invariant if had_room {
      any each, entry in old @entries { each.id == id and not entry.is_without_room() }
    } else {
      identical(@plan, old @plan)
    }

    if not @remove(tag).is_without_room() { had_room = true }
  }

  @messages.swap_remove(id)
  @known_flagged.swap_remove(id)
  had_room
}

fn Schedule.remove(edit self, tag: Tag) -> Entry {
  proved require @is_sound()
  claim @is_sound()
  claim is_freed(old @plan.timelines, @plan.timelines, tag)
  claim (old @entries).get(tag) == result and not @entries.has(tag)
  claim every other: Tag {
    other == tag or @entries.get(other) == (old @entries).get(other)
  }

  claim if result.is_without_room() { identical(@plan, old @plan) }

  entry = @entries.swap_remove(tag) else panic("the message is held")
  if entry.status is :booked(route) | :released(route) { @plan.free(tag, route) }
  entry
}

// Leaves a parcel without room, and returns the status that it had.
fn Schedule.free_room(edit self, tag: Tag) -> Status {
  proved require @accounts_for_slots()
  claim is_freed(old @plan.timelines, @plan.timelines, tag)
  claim has_same_parcels(old @entries, @entries)
  claim (old self).status(tag) == result and @is_without_room(tag)
  claim every other: Tag {
    other == tag or @entries.get(other) == (old @entries).get(other)
  }

  claim @accounts_for_slots()
  claim every other: Tag { @has_its_room(other) or not (old self).has_its_room(other) }

  status = replace(edit @entries[tag].status, without_room)
  if status is :booked(route) | :released(route) { @plan.free(tag, route) }
  status
}

// Looks for routes for the messages that have just been unbooked, and for all the other flagged
// ones up to some priority, since there may now be room for them too.
fn Schedule.rebook(edit self, unbooked: [Tag], up_to: Int = Int.max_value()) {
  proved require @is_sound()
  proved require every tag, entry in @entries {
    if entry.parcel.priority > up_to { @is_rightly_flagged(tag) }
  }

  claim @is_sound() and @flags_rightly()
  claim has_same_terms(old @plan.timelines, @plan.timelines)
  claim every tag: Tag { @is_same_or_rebooked(old self, tag) }
  claim every tag, entry in old @entries {
    if entry.parcel.priority > up_to { @entries.get(tag) == entry }
  }

  claim @follows_fairly(old self)

  var just_unbooked = Set.of(unbooked.map(tag => tag.id))
  var line = @line_up(just_unbooked, up_to)

  // Those that a message displaces come after it in the line, so none has a second turn unless
  // an equal gives up its room.
  while next_turn(edit line) is some(turn) {
    invariant @overlooks_nobody(line.items())
    invariant @is_sound() and has_same_terms(old @plan.timelines, @plan.timelines)
    invariant @follows_fairly(old self) and @is_line(line.items(), up_to)
    invariant every tag: Tag { @is_same_or_rebooked(old self, tag) }
    invariant every tag, entry in old @entries {
      if entry.parcel.priority > up_to { @entries.get(tag) == entry }
    }

    spec before = self
    @take_turn(turn, edit line, edit just_unbooked)
    proof stays_fair(old self, before, self)
  }
}

// A line of the flagged messages, up to some priority.
fn Schedule.line_up(self, just_unbooked: Set<Int>, up_to: Int) -> Heap<Turn> {
  proved require @accounts_for_parcels()
  claim @is_line(result.items(), up_to)
  claim every tag, entry in @entries {
    if entry.is_without_room() and entry.parcel.priority <= up_to {
      any turn in result.items() { turn.id == tag.id }
    }
  }

  var line = Heap<Turn>()
  for tag, entry in @entries {
    invariant @is_line(line.items(), up_to)
    invariant every each, held in @entries {
      if not _rest.has(each) and held.status is :flagged and held.parcel.priority <= up_to {
        any turn in line.items() { turn.id == each.id }
      }
    }

    if entry.is_without_room() and entry.parcel.priority <= up_to {
      join(edit line, entry.turn(tag, was_flagged: not just_unbooked.has(tag.id)))
    }
  }

  line
}

// Books a message from the line, and puts those that it displaces in the line.
fn Schedule.take_turn(edit self, turn: Turn, edit line: Heap<Turn>, edit just_unbooked: Set<Int>) {
  proved require @is_sound() and @is_waiting(turn) and @is_line(line.items(), turn.priority)
  proved require @overlooks_nobody(line.items() + [turn])
  claim @overlooks_nobody(line.items())
  claim @is_sound() and has_same_terms(old @plan.timelines, @plan.timelines)
  claim @follows_fairly(old self) and @is_line(line.items(), turn.priority)
  claim every tag: Tag { @is_same_or_rebooked(old self, tag) }
  claim every tag, entry in old @entries {
    if entry.parcel.priority > turn.priority { @entries.get(tag) == entry }
  }

  displaced = match @book_message(turn.id) {
    :booked(losers) => losers
    :no_route => {
      if not turn.was_flagged { @flag(turn.id) }
      return
    }
    :gave_up => {
      // Its room is news to the equals that have had their turns, and to the message itself.
      line = @line_up(just_unbooked, turn.priority)
      return
    }
  }

  for at, tag in displaced {
    invariant every each in (old line).items() { line.items().has(each) }
    invariant every loser in displaced[..at] {
      any each in line.items() { each.id == loser.id }
    }

    invariant @is_line(line.items(), turn.priority)

    just_unbooked.add(tag.id)
    join(edit line, @entries[tag].turn(tag, was_flagged: false))
  }
}

fn join(edit line: Heap<Turn>, turn: Turn) {
  proved require is_orderly(line.items())
  claim is_orderly(line.items())
  claim every each: Turn {
    line.items().has(each) == ((old line).items().has(each) or each == turn)
  }

  line.push(turn, goes_first)
}

fn next_turn(edit line: Heap<Turn>) -> Turn? {
  proved require is_orderly(line.items())
  claim is_orderly(line.items())
  claim every each: Turn {
    (old line).items().has(each) == (line.items().has(each) or result == each)
  }

  claim every each in line.items() { result is some(first) and each.priority <= first.priority }

  first = try line.pop(goes_first)

  // A message joins the line once for each of its pieces, but has one turn for them all.
  while line.peek() == first { _ = line.pop(goes_first) }

  first
}

fn Entry.turn(self, tag: Tag, was_flagged: Bool) -> Turn {
  Turn { priority: @parcel.priority, was_flagged, id: tag.id }
}

// The most urgent goes first, then one that had a booking until now, and then the oldest.
fn goes_first(a: Turn, b: Turn) -> Bool {
  (b.priority, a.was_flagged, a.id) < (a.priority, b.was_flagged, b.id)
}

fn Schedule.tags_where(self, matches: fn(Entry) -> Bool) -> List<Tag> {
  @entries.filter_map((tag, entry) => if matches(entry) { tag } else { none }).sorted()
}

// Gives notice that a message is flagged, unless the caller knows.
fn Schedule.flag(edit self, id: Int) {
  if @known_flagged.add(id) { @notify(whole(id), :flagged) }
}

fn Schedule.notify(edit self, tag: Tag, take change: Change) {
  @notices.push(notice_of(tag, change))
}

fn notice_of(tag: Tag, take change: Change) -> Notice {
  Notice { id: tag.id, change, piece: if tag.is_whole() { none } else { tag.piece } }
}

pub fn tag_of(release: Release) -> Tag {
  Tag { id: release.id, piece: release.piece?.number else 0 }
}
