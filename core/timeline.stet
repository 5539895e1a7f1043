// The room on one contact. A contact sends one parcel at a time, so each booking is a slot of its
// window. A mere total of bytes would let a parcel use room that's gone before it gets there.
//
// Slots are measured in ticks. A tick is the time that the contact takes to send a millionth of a
// byte, so a byte and a microsecond are both whole numbers of ticks, and rounding wastes no room.
//
// What's booked is a parcel: a whole message, or one piece of one. A Tag names it.
import ./contact { Contact }
import ./tag { Tag }

part timeline/slots, timeline/revision, timeline/own_contact, timeline/later_hop
part rules/one_contact, rules/runs, rules/new_terms, rules/revised_slots

const ticks_per_byte = 1_000_000

type Tick = i128 where -(1 << 123) <= it <= 1 << 123

// What a parcel asks of each contact on its way.
pub data Request { tag: Tag, size: Int, priority: Int, deadline: Moment, may_displace: Bool = true }
  where size > 0

fn Request.length(self) -> i128 { i128(@size) * ticks_per_byte }

fn Request.can_displace(self, slot: Slot) -> Bool {
  @may_displace and not slot.is_firm and slot.priority < @priority
}

pub data Slot {
  tag: Tag,
  size: Int,
  priority: Int,
  // Its parcel has been released, so it can't be called back to make room.
  is_firm: Bool,
  start: Tick,
  end: Tick,
  // How long after its turn it starts. A revision can put off one that has left by this contact.
  lag: i128 = 0,
  // Its turn was over when the rate was lowered, though the time that it now needs may not be.
  is_spared: Bool = false,
} where size > 0 and end - start == size * ticks_per_byte and lag >= 0

// One contact's part in a message's journey. It arrives when its last byte does.
pub data Hop { contact: Text, from: Text, to: Text, departs: Moment, arrives: Moment }

// How many parcels of one size some room would hold, and a limit on the bytes that would still fit
// in any one gap.
pub data Places { count: i128 = 0, most_left: i128 = 0 }

pub fn Places.add(edit self, more: Places) {
  @count += more.count
  @most_left = max(@most_left, more.most_left)
}

pub type Timeline {
  pub readonly contact: Contact,
  pub readonly slots: Slots,
  // The parcels that were sent on it and no longer fit, each at its turn.
  pub readonly overflow: List<Slot> = [],
} where contact.rate > 0 and contact.start < contact.end and contact.delay >= 0s
  claim every slot in @slots.items() { is_in_window(@contact, slot.start, slot.end) }
  // Nothing waits on a contact that's full, or waits for longer than its turn.
  claim every slot in @slots.items() { slot.is_firm or (@overflow.is_empty() and slot.lag == 0) }
  claim every slot in @overflow { slot.is_firm }

pub fn Timeline.new(take contact: Contact) -> Timeline {
  require contact.flaw() is none

  Timeline { contact, slots: Slots() }
}

// Whether nothing more may be booked on it.
pub fn Timeline.is_full(self) -> Bool { not @overflow.is_empty() }

// The total size of the slots that aren't over.
pub fn Timeline.booked_bytes(self, now: Moment) -> i128 {
  claim result
    == @slots.items().filter(slot => not is_over(@contact, slot, now)).sum(slot => slot.size)

  // No contact is booked beyond its rate times its length.
  claim result * 1_000_000 <= @contact.rate * (@contact.end.micros() - @contact.start.micros())

  slots = @slots.list_after(tick_at(@contact, now))
  var total: i128 = 0
  for at, slot in slots {
    invariant total * ticks_per_byte + tick_at(@contact, @contact.start)
      <= if at == 0 { tick_at(@contact, @contact.start) } else { slots[at - 1].end }

    total += slot.size
  }

  total
}

// Returns when a parcel that's ready at this end would reach the other, if it can in time.
pub fn Timeline.earliest_arrival(self, request: Request, ready: Moment) -> Moment? {
  claim if result is some(arrives) { ready < arrives <= request.deadline }
  claim every hop: Hop {
    if @could_carry(hop, request) and ready <= hop.departs and hop.arrives <= request.deadline {
      result is some(arrives) and arrives <= hop.arrives
    }
  }

  slot = try @earliest_slot(request, ready)
  arrival(@contact, slot)
}

// The last time, from `ready` on, at which a parcel could get here and still be sent in time.
pub fn Timeline.last_chance(self, request: Request, ready: Moment) -> Moment? {
  _ = try @earliest_slot(request, ready)
  var in_time = max(ready, @contact.start), too_late = min(@contact.end, request.deadline)
  while too_late - in_time > 1us {
    middle = in_time + (too_late - in_time) / 2
    if @earliest_slot(request, middle) is none { too_late = middle } else { in_time = middle }
  }

  in_time
}

// How many parcels like one could be sent in time, in the room that it may take.
pub fn Timeline.places_for(self, request: Request, ready: Moment) -> Places {
  if @is_full() { return Places {} }
  @slots.places_for(
    request,
    tick_at(@contact, max(ready, @contact.start)),
    last_tick(@contact, request.deadline),
  )
}

// Books the earliest slot that brings a parcel in by its deadline, if there is one. The parcels
// whose slots it takes are added to `displaced`.
pub fn Timeline.book(
  edit self,
  request: Request,
  ready: Moment,
  edit displaced: List<Tag>,
) -> Hop? {
  claim @has_terms_of(old self)
  claim if result is none { @slots == old @slots and displaced == old displaced }
  claim if result is some(hop) { ready <= hop.departs < hop.arrives <= request.deadline }
  claim if result is some(hop) {
    (hop.contact, hop.from, hop.to) == (@contact.id, @contact.from, @contact.to)
  }

  // It leaves every slot alone, unless that has a lower priority and its parcel is still waiting.
  claim every other in (old @slots).items() { @slots.has(other) or gives_way(other, request) }
  claim every slot in @slots.items() { (old @slots).has(slot) or is_made_for(slot, request) }

  // Nobody loses a slot without being told, and only those that have to give way are told.
  claim every other in (old @slots).items() { @slots.has(other) or displaced.has(other.tag) }
  claim every tag in old displaced { displaced.has(tag) }
  claim every tag in displaced {
    (old displaced).has(tag)
      or any other in (old @slots).items() { other.tag == tag and gives_way(other, request) }
  }

  // The hop's times cover a slot that's booked for the whole parcel.
  claim if result is some(hop) {
    any slot in @slots.items() { is_made_for(slot, request) and covers(@contact, hop, slot) }
  }

  slot = try @earliest_slot(request, ready)
  displaced.append(@slots.put(slot).map(loser => loser.tag))
  hop_in(@contact, slot)
}

// Keeps a parcel's slot from being displaced.
pub fn Timeline.make_firm(edit self, tag: Tag) {
  claim @has_terms_of(old self)
  claim every slot in (old @slots).items() { @slots.has(firmed(slot, tag)) }
  claim every slot in @slots.items() {
    any was in (old @slots).items() { slot == firmed(was, tag) }
  }

  @slots.change(tag.id, slot => Slot { ..slot, is_firm: slot.is_firm or slot.tag == tag })
}

// Sets the priority of the slots of all of a message's pieces.
pub fn Timeline.set_priority(edit self, id: Int, priority: Int) {
  claim @has_terms_of(old self) and @is_reranked(old self, id, priority)

  @slots.change(id, slot => if slot.tag.id == id { Slot { ..slot, priority } } else { slot })
}

// Gives up a parcel's slot, if it has one here.
pub fn Timeline.free(edit self, tag: Tag) {
  claim @has_terms_of(old self)
  claim every slot: Slot {
    @slots.has(slot) == ((old @slots).has(slot) and slot.tag != tag)
  }

  @slots.free(tag)
}

// Drops the slots that are over, so that a contact that never closes doesn't keep them all. But one
// from this station has to, since a revision may need their time.
pub fn Timeline.forget_past(edit self, station: Str, now: Moment) {
  claim @has_terms_of(old self)
  claim every slot: Slot {
    @slots.has(slot)
      == ((old @slots).has(slot) and (@contact.from == station or not is_over(@contact, slot, now)))
  }

  if @contact.from == station { return }
  @slots.forget_past(tick_at(@contact, now))
}

fn Timeline.earliest_slot(self, request: Request, ready: Moment) -> Slot? {
  claim if result is some(slot) {
    is_made_for(slot, request) and @has_room(request, ready, slot.start)
  }

  claim every tick: Tick {
    if @has_room(request, ready, tick) { result is some(slot) and slot.start <= tick }
  }

  if @is_full() { return none }
  length = request.length()
  earliest = tick_at(@contact, max(ready, @contact.start))
  start = try @slots.first_room(request, earliest, last_tick(@contact, request.deadline) - length)
  Request { tag, size, priority, .. } = request
  Slot { tag, size, priority, is_firm: false, start, end: start + length }
}

fn fits(contact: Contact, slot: Slot) -> Bool {
  tick_at(contact, contact.start) <= slot.start and slot.end <= tick_at(contact, contact.end)
}

fn tick_at(contact: Contact, time: Moment) -> Tick { i128(time.micros()) * contact.rate }

// The tick by which a parcel has to have been sent, to be inside the window and on time.
fn last_tick(contact: Contact, deadline: Moment) -> i128 {
  last_micros = min(contact.end.micros(), deadline.micros() - contact.delay.micros())
  i128(last_micros) * contact.rate
}

fn hop_in(contact: Contact, slot: Slot) -> Hop {
  Hop {
    contact: contact.id,
    from: contact.from,
    to: contact.to,
    departs: departure(contact, slot),
    arrives: arrival(contact, slot),
  }
}

// Rounds down, as `arrival` rounds up, so that a hop's times cover all of its slot.
fn departure(contact: Contact, slot: Slot) -> Moment { moment(slot.start.floor_div(contact.rate)) }

fn arrival(contact: Contact, slot: Slot) -> Moment {
  moment(contact.delay.micros() - (-slot.end).floor_div(contact.rate))
}

fn moment(micros: i128) -> Moment {
  Moment.checked_from_micros(Int(micros)) else panic("a slot is in its window, and is on time")
}
