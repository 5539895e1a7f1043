// Holds messages for links that exist only at scheduled times. An Outbox books each message on the
// chain of contacts that arrives earliest, releases it when its local contact opens, and rebooks it
// if it's displaced or its window is missed. A large message can go in pieces.
//
// It sends nothing and reads no clock. The caller tells it the time, and sends what it releases.

pub module

import ./core/contact
import ./core/message { uncut }
import ./core/options
import ./core/report { tag_of }
import ./core/route
import ./core/schedule { Schedule }
import ./core/split
import ./core/tag { Tag, whole }
import ./core/timeline

pub type Contact = contact.Contact
pub type Flaw = contact.Flaw
pub type Message = message.Message
pub type Split = split.Split
pub type Piece = split.Piece
pub type BadSplit = split.BadSplit
pub type Options = options.Options
pub type Status = report.Status
pub type PieceStatus = report.PieceStatus
pub type Route = route.Route
pub type Hop = timeline.Hop
pub type Release = report.Release
pub type Notice = report.Notice
pub type Change = report.Change
pub type Cause = report.Cause

pub data Expired<Body: Owned> {
  id: Int,
  message: Message,
  body: Body,
  // If it was split, the numbers of the pieces that were confirmed, in order.
  confirmed: List<Int> = [],
}

// What came of confirming a piece.
pub type Confirmation<Body: Owned> =
  // There's no such piece, or it has been confirmed already.
  | unchanged
  // The message is kept for its other pieces.
  | more_to_send
  // That was the last, and the outbox no longer holds the message.
  | complete(Body)

// What has happened since the last call of `advance`.
pub data Report<Body: Owned> {
  // The messages and pieces to send, in order. Confirm each when it has gone.
  released: List<Release>,
  // The messages that ran out of time, which the outbox no longer holds.
  expired: List<Expired<Body>>,
  // Each change to a booking, in order.
  notices: List<Notice>,
}

pub data BadContact { id: Text, flaw: Flaw }

BadContact is Shown {
  fn text(self) -> Text {
    reason = match @flaw {
      :empty_window => "doesn't end after it starts"
      :rate_not_positive => "has a rate of less than 1 byte a second"
      :negative_delay => "has a negative delay"
      :same_ends => "goes from a station to itself"
      :id_in_use => "has the id of another contact"
    }

    "the contact {@id} {reason}"
  }
}

pub type BadMessage = size_not_positive | addressed_here | already_expired | bad_split(BadSplit)

BadMessage is Shown {
  fn text(self) -> Text {
    match self {
      :size_not_positive => "the message's size is less than 1 byte"
      :addressed_here => "the message is already at its destination"
      :already_expired => "the message has already expired"
      :bad_split(reason) => reason.text()
    }
  }
}

// The messages that wait at one station. A Body is whatever the caller needs in order to send one,
// such as its bytes or the name of its file.
pub type Outbox<Body: Owned> { schedule: Schedule, bodies: Map<Int, Body> }
  claim every id, _ in @bodies { id < @schedule.next_id }
  // No body is kept without a status, where it would never be sent or handed back.
  claim every id: Int { @bodies.has(id) == (@schedule.message(id) is not none) }
  // Each booked route has its slots, on its contacts' current terms, and no slot is left over.
  claim @schedule.is_sound() and @schedule.is_up_to_date()
  // Each parcel has its message's bytes, or a piece's and its header.
  claim @schedule.is_cut_rightly()
  // A whole message is flagged only while it has no timely route. A split one's waiting pieces all
  // have room, or none has.
  claim @schedule.flags_rightly()
  // A message is displaced only by one of higher priority. The methods that are left out claim the
  // same, of every message but those that they themselves take away or rebook.
  claim every pub method except [
    revise_contact,
    cut_short,
    cancel_contact,
    advance,
    confirm,
    confirm_piece,
    retry,
    retry_piece,
    cancel,
  ] {
    every tag: Tag { @schedule.is_fair_to(tag, old @schedule) }
  }
  // What has been sent on a contact from here counts against its room for as long as it's planned.
  claim every pub method { @schedule.remembers_sent(old @schedule) }
  // The station and the time that these rules go by are the caller's.
  claim every pub method { @schedule.station == old @schedule.station }
  claim every pub method except [advance] { @schedule.now == old @schedule.now }
  // No call makes a flag true, or a route the earliest, by dropping or changing a contact.
  claim every pub method except [add_contacts, revise_contact, cut_short, cancel_contact, advance] {
    every id: Text { @contact(id) == (old self).contact(id) }
  }
  // A message stays until it's confirmed or canceled, or `advance` hands it back.
  claim every pub method except [confirm, confirm_piece, cancel, advance] {
    every id, body in old @bodies { identical(@bodies.get(id), some(body)) }
  }
  // So does each of its pieces, and one that has been confirmed never comes back. `set_priority`
  // claims the same, of all but their priority.
  claim every pub method except [confirm_piece, set_priority] {
    every tag: Tag {
      if (old @bodies).has(tag.id) and @bodies.has(tag.id) {
        @schedule.parcel(tag) == (old @schedule).parcel(tag)
      }
    }
  }

pub fn Outbox.new(station: Str, now: Moment, options: Options) -> Outbox<Body> {
  claim result.schedule.station == station and result.schedule.now == now

  Outbox { schedule: Schedule(station, now, options), bodies: Map() }
}

// Adds to the plan, and moves messages to the new contacts wherever that brings them in earlier.
// If one of the contacts is refused, none is added.
pub fn Outbox.add_contacts(edit self, contacts: [Contact]) fails BadContact {
  claim if succeeds {
    every each in contacts { @contact(each.id) == each }
  } else {
    identical(self, old self) and any at in 0..contacts.size {
      contacts[at].flaw() is not none
        or @contact(contacts[at].id) is not none
        or any earlier in contacts[..at] { earlier.id == contacts[at].id }
    }
  }

  var ids = Set<Str>()
  for at, each in contacts {
    invariant every done in contacts[..at] { ids.has(done.id) and @contact(done.id) is none }
    invariant every id in ids {
      any done in contacts[..at] { done.id == id }
    }

    invariant every j in 0..at {
      every i in 0..j { contacts[i].id != contacts[j].id }
    }

    if each.flaw() is some(flaw) { fail BadContact { id: each.id, flaw } }
    if ids.has(each.id) or @contact(each.id) is not none {
      fail BadContact { id: each.id, flaw: :id_in_use }
    }

    ids.add(each.id)
  }

  @schedule.add_contacts(contacts)
}

// Replaces the contact that has the same id, as when it opens late or runs slowly, and rebooks the
// messages that it can no longer send at their turns, as quickly, and in time for their connections
// and expiries. It holds for the whole window, even the part that's past, and what has been sent
// comes first. Returns false if the plan has no such contact, which is also so once it has closed.
pub fn Outbox.revise_contact(edit self, revised: Contact) -> Bool fails BadContact {
  claim succeeds == (revised.flaw() is none)
  claim if succeeds and (old self).contact(revised.id) is not none {
    @contact(revised.id) == revised
  }

  claim every tag: Tag {
    (old @schedule).is_broken_by(tag, revised)
      or @schedule.is_fair_after(revised, tag, old @schedule)
  }

  // A message doesn't stay released on a contact that's now too late for it.
  claim every tag: Tag {
    fails or @schedule.is_in_time_after(revised, tag, old @schedule)
  }

  // Good news takes nobody's booking away, and calls nobody back.
  claim if (old self).contact(revised.id) is some(was) and timeline.is_no_worse(revised, was) {
    every tag: Tag { @schedule.is_fair_to(tag, old @schedule) }
  }

  if revised.flaw() is some(flaw) { fail BadContact { id: revised.id, flaw } }
  proof @schedule.good_news_breaks_nobody(revised)
  @schedule.revise_contact(revised)
}

// Says that a contact ends, or ended, earlier than planned. Returns false if it isn't in the plan.
pub fn Outbox.cut_short(edit self, contact_id: Str, end: Moment) -> Bool {
  claim if (old self).contact(contact_id) is some(was) and end > was.start {
    left = Contact { ..was, end: min(end, was.end) }
    @contact(contact_id) == left and every tag: Tag {
      (old @schedule).is_broken_by(tag, left) or @schedule.is_fair_after(left, tag, old @schedule)
    }
  } else {
    @contact(contact_id) is none
  }

  claim every tag: Tag {
    (old @schedule).depends_on(tag, contact_id) or @schedule.is_fair_to(tag, old @schedule)
  }

  planned = @contact(contact_id) else return false
  if end <= planned.start { return @cancel_contact(contact_id) }
  @schedule.revise_contact(Contact { ..planned, end: min(end, planned.end) })
}

// Says that a contact won't happen. Returns false if it isn't in the plan.
pub fn Outbox.cancel_contact(edit self, contact_id: Str) -> Bool {
  claim @contact(contact_id) is none
  claim every tag: Tag {
    (old @schedule).depends_on(tag, contact_id) or @schedule.is_fair_to(tag, old @schedule)
  }

  @schedule.cancel_contact(contact_id)
}

// Books a message, or flags it if it has no timely route. Returns its id, which is never reused.
pub fn Outbox.queue(edit self, take message: Message, take body: Body) -> Int fails BadMessage {
  claim if succeeds {
    (old self).body(result) is none and identical(@body(result), some(old body))
  }

  claim if succeeds { result == old @schedule.next_id } else { identical(self, old self) }
  claim if succeeds { @message(result) == old message }
  claim succeeds
    == (message.size > 0
      and message.destination != old @schedule.station
      and message.expires > old @schedule.now
      and if (old message).split is some(cut) { split.can_cut(cut, message.size) } else { true })

  // No route that has room for it, free or held by a lower priority, would bring it in earlier.
  claim every other: Route {
    if succeeds
        and (old message).split is none
        and (old @schedule).offers(other, whole(result), uncut(old message)) {
      @schedule.arrives_by(whole(result), other.arrives())
    }
  }

  // It leaves every booking alone, apart from those of lower priority.
  claim every other: Tag {
    if (old self).message(other.id) is some(held) and held.priority >= (old message).priority {
      @schedule.status(other) == (old @schedule).status(other)
    }
  }

  // If it's flagged, it has displaced nobody.
  claim if succeeds and @schedule.lacks_room(result) {
    every other: Tag {
      other.id == result or @schedule.status(other) == (old @schedule).status(other)
    }
  }

  if message.size <= 0 { fail :size_not_positive }
  if message.destination == @schedule.station { fail :addressed_here }
  if message.expires <= @schedule.now { fail :already_expired }
  if message.split is some(cut) and split.flaw(cut, message.size) is some(reason) {
    fail :bad_split(reason)
  }

  id = @schedule.add(message)
  @bodies[id] = body
  id
}

// Gives all of a message a new priority. If that's higher, a flagged one is tried at once, and a
// booked one moves up. If it's lower, a booked one keeps its room, unless a flagged message that
// now outranks it displaces it. Returns false, and does nothing, if the message isn't held.
pub fn Outbox.set_priority(edit self, id: Int, priority: Int) -> ignorable Bool {
  claim result == ((old self).message(id) is not none)
  claim if not result or (old self).message(id)?.priority == priority { identical(self, old self) }

  // Only its priority changes, so it keeps its id, its age, its expiry and its confirmed pieces.
  claim @schedule.is_reranked(old @schedule, id, priority) and identical(@bodies, old @bodies)

  // Raising it costs no piece its booking, and makes none later.
  claim every tag: Tag {
    if tag.id == id
        and (old self).message(id) is some(held)
        and held.priority < priority
        and (old @schedule).status(tag) is some(:booked(was) | :released(was)) {
      @schedule.arrives_by(tag, was.arrives())
    }
  }

  @schedule.set_priority(id, priority)
}

// Sets the time, at which every other call then acts. It drops the messages that have expired,
// rebooks those that have missed their window, moves others up after a cancellation, and releases
// those whose local contact is open.
pub fn Outbox.advance(edit self, now: Moment) -> Report<Body> {
  claim every id, body in old @bodies {
    identical(@body(id), some(body))
      or any gone in result.expired { gone.id == id and identical(gone.body, body) }
  }

  // A message is handed back when it has expired, and no sooner or later.
  claim every gone in result.expired {
    (old self).message(gone.id) == gone.message and gone.message.expires <= now
  }

  claim every id: Int {
    if @message(id) is some(held) { held.expires > now }
  }

  claim every tag: Tag {
    (old @schedule).is_overdue(tag, now) or @schedule.is_fair_by(result.notices, tag, old @schedule)
  }

  // A message is released only while its local contact is open, and in the order of departure.
  claim every release in result.released {
    @contact(release.hop.contact) is some(open)
      and open.from == @schedule.station
      and open.start <= now < open.end
      and @schedule.status(tag_of(release)) is some(:released(route))
      and route.hops[0] == release.hop
  }

  claim schedule.is_in_turn(result.released)

  // It forgets the contacts that have closed, and leaves the others as they were.
  claim every id: Text {
    @contact(id)
      == if (old self).contact(id) is some(was) and was.end > now { some(was) } else { none }
  }

  // Each one that's due is released, and none is released without being reported.
  claim @schedule.now == now and @schedule.holds_nothing_back()
  claim every tag: Tag {
    if @schedule.status(tag) is some(:released(_))
        and @schedule.status(tag) != (old @schedule).status(tag) {
      any release in result.released { tag_of(release) == tag }
    }
  }

  report.Progress { released, expired, notices } = @schedule.advance(now)
  var handed_back = List<Expired<Body>>()
  spec gone = expired
  for at, expiry in take expired {
    invariant handed_back.size == at
    invariant every i in 0..at {
      (handed_back[i].id, handed_back[i].message, handed_back[i].confirmed)
        == (gone[i].id, gone[i].message, gone[i].confirmed)
    }

    invariant every each in handed_back {
      identical((old @bodies).get(each.id), some(each.body)) and not @bodies.has(each.id)
    }

    invariant every other: Int {
      identical(@bodies.get(other), (old @bodies).get(other))
        or any each in handed_back { each.id == other }
    }

    report.Expiry { id, message, confirmed } = take expiry
    body = @bodies.swap_remove(id) else panic("each scheduled message has a body")
    handed_back.push(Expired { id, message, body, confirmed })
  }

  Report { released, expired: handed_back, notices }
}

// When to call `advance` next, or none if there's nothing to wait for. Any change can move it.
pub fn Outbox.next_due(self) -> Moment? { @schedule.next_due() }

// Says that a message has been sent. Until then it's kept, and if its contact closes first, it's
// rebooked. Returns its body. Returns none, and does nothing, if it isn't held or is split.
pub fn Outbox.confirm(edit self, id: Int) -> ignorable Body? {
  claim @schedule.keeps_firm(old @schedule)
  claim every other: Tag { other.id == id or @schedule.is_fair_to(other, old @schedule) }
  claim if (old self).message(id) is some(held) and held.split is none {
    identical(result, (old self).body(id)) and @body(id) is none
  } else {
    result is none and identical(self, old self)
  }

  claim every other: Int {
    other == id or identical(@body(other), (old self).body(other))
  }

  if not @schedule.confirm(whole(id)) { return none }
  @bodies.swap_remove(id)
}

// Says that a piece of a split message has been sent.
pub fn Outbox.confirm_piece(edit self, id: Int, piece: Int) -> ignorable Confirmation<Body> {
  spec sent = Tag { id, piece }

  claim @schedule.keeps_firm(old @schedule)
  claim every other: Tag { other == sent or @schedule.is_fair_to(other, old @schedule) }
  claim every other: Tag {
    other == sent or @schedule.parcel(other) == (old @schedule).parcel(other)
  }

  claim (result is :unchanged) == (piece < 1 or (old @schedule).parcel(sent) is none)
  claim if result is :unchanged {
    identical(self, old self)
  } else {
    @schedule.parcel(sent) is none
  }

  // The body is handed back when no piece is left, and no sooner.
  claim if result is :complete(body) {
    identical(some(body), (old self).body(id))
      and @body(id) is none
      and not @schedule.has_unsent(id)
  } else {
    identical(@body(id), (old self).body(id))
  }

  claim every other: Int {
    other == id or identical(@body(other), (old self).body(other))
  }

  if piece < 1 or not @schedule.confirm(Tag { id, piece }) { return :unchanged }
  if @schedule.message(id) is not none { return :more_to_send }
  :complete(@bodies.swap_remove(id) else panic("each scheduled message has a body"))
}

// Says that a released message wasn't sent, so that it's rebooked without waiting for its contact
// to close. Returns false, and does nothing, if the message isn't released or is split.
pub fn Outbox.retry(edit self, id: Int) -> ignorable Bool {
  claim every other: Tag {
    other == whole(id) or @schedule.is_fair_to(other, old @schedule)
  }

  @schedule.retry(whole(id))
}

// The same for a released piece of a split message.
pub fn Outbox.retry_piece(edit self, id: Int, piece: Int) -> ignorable Bool {
  claim every other: Tag {
    other == Tag { id, piece } or @schedule.is_fair_to(other, old @schedule)
  }

  piece >= 1 and @schedule.retry(Tag { id, piece })
}

// Withdraws a message, and frees its room, apart from that of pieces that have been sent. Others
// move up in the next `advance`, which is then due at once. Returns its body, or none if it isn't
// held.
pub fn Outbox.cancel(edit self, id: Int) -> ignorable Body? {
  claim every other: Tag { other.id == id or @schedule.is_fair_to(other, old @schedule) }
  claim identical(result, (old self).body(id)) and @body(id) is none
  claim every other: Int {
    other == id or identical(@body(other), (old self).body(other))
  }

  body = try @bodies.swap_remove(id)
  @schedule.cancel(id)
  proof schedule.stays_cut_rightly(old @schedule, @schedule, id)
  body
}

// The ids of all the messages that are held, oldest first.
pub fn Outbox.ids(self) -> List<Int> { @bodies.keys().sorted() }

// The ids of those that have no timely route, oldest first.
pub fn Outbox.flagged(self) -> List<Int> { @ids().filter(id => @status(id) is some(:flagged)) }

// A split message that isn't flagged has the status of its booked or released piece that arrives
// last.
pub fn Outbox.status(self, id: Int) -> read Status? {
  claim if @message(id) is some(held) and held.split is none {
    result == @schedule.status(whole(id))
  }

  claim (result is some(:flagged)) == @schedule.lacks_room(id)
  claim if result is some(:flagged) { @schedule.has_none_booked(id) }

  @schedule.message_status(id)
}

// When a message arrives, or the last of its booked and released pieces does. Returns none if it's
// flagged, or isn't held.
pub fn Outbox.arrival(self, id: Int) -> Moment? {
  match try @status(id) {
    :booked(route) | :released(route) => route.arrives()
    :flagged => none
  }
}

// How each of a message's pieces stands, from the first to the last. One that isn't split has none.
pub fn Outbox.pieces(self, id: Int) -> List<PieceStatus>? { @schedule.pieces(id) }

pub fn Outbox.message(self, id: Int) -> read Message? { @schedule.message(id) }

pub fn Outbox.body(self, id: Int) -> read Body? { @bodies.get(id) }

pub fn Outbox.contact(self, id: Str) -> read Contact? { (try @schedule.plan.timeline(id)).contact }

// The total size of the messages that are booked on a contact, in slots that aren't over yet.
pub fn Outbox.booked_bytes(self, contact_id: Str) -> i128? {
  @schedule.plan.timeline(contact_id)?.booked_bytes(@schedule.now)
}
