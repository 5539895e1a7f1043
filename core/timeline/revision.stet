// Gives a timeline new terms. One Revision says what has changed and whom that makes late, and the
// slots are then laid out afresh, by own_contact.stet or by later_hop.stet.
part of timeline

pub data Revision {
  was: Contact,
  revised: Contact,
  now: Moment,
  // It's a contact from this station, and its stations stay as they were.
  is_own: Bool,
  // One for each parcel that's waiting for the contact, or is released on it from this station.
  crossings: Map<Tag, Crossing>,
} where was.rate > 0 and revised.rate > 0

// When a parcel was booked to cross a contact, and by when it has to reach the far end.
pub data Crossing { departs: Moment, arrives: Moment, deadline: Moment }

// The parcels that a revision takes a turn from, and those whose room they then take.
pub data Losses { failed: List<Tag>, displaced: List<Displacement> = [] }

// A waiting parcel's loss of its slot to one that has left, and had lost its own.
pub data Displacement { loser: Tag, winner: Tag }

pub fn Timeline.revise(edit self, revision: Revision) -> Losses {
  require revision.revised.flaw() is none
  proved require @is_revised_by(revision)
  claim @contact == revision.revised and @is_revision_of(old self, revision, result)

  before = replace(edit self, Timeline(revision.revised))
  if revision.is_own {
    @lay_out_own(before, revision)
  } else {
    @lay_out_later_hop(before, revision)
  }
}

// Adds a slot that's in nobody's way.
fn Timeline.add_slot(edit self, added: Slot) {
  proved require is_in_window(@contact, added.start, added.end)
  proved require added.is_firm or (not @is_full() and added.lag == 0)
  proved require every slot in @slots.items() { not overlap(slot, added) }
  claim @has_terms_of(old self)
  claim every slot: Slot {
    @slots.has(slot) == (slot == added or (old @slots).has(slot))
  }

  claim @slots.has(added) and every slot in (old @slots).items() { @slots.has(slot) }

  _ = @slots.put(added)
}

fn Revision.is_slower(self) -> Bool { @revised.rate < @was.rate }

// The tick of the revised contact by which a slot has to end. This alone decides lateness, for
// waiting and released parcels alike. Only a lower rate or a longer delay can make one late.
fn Revision.latest_end(self, slot: Slot) -> i128 {
  claim result <= @revised.end.micros() * @revised.rate
  claim if takes_longer(@revised, @was) and @crossings.get(slot.tag) is some(crossing) {
    result <= (crossing.deadline.micros() - @revised.delay.micros()) * @revised.rate
  }

  claim if outlasts(slot, @was, @revised) {
    (revised_start(slot, @was, @revised) + slot.size * ticks_per_byte > result) == @makes_late(slot)
  }

  closing = tick_at(@revised, @revised.end)
  if not @is_slower() and @revised.delay <= @was.delay { return closing }
  Crossing { departs, arrives, deadline } = @crossings.get(slot.tag) else return closing
  if not slot.is_firm and (departure(@was, slot), arrival(@was, slot)) != (departs, arrives) {
    panic("a booked hop has its slot's times")
  }

  proof has_the_slack(slot, @was, @revised, arrives, deadline)
  last_tick(@revised, deadline)
}

// The slot in the ticks of a revised contact, if that can still send it at its turn, and as
// quickly.
fn carry_over(slot: Slot, was: Contact, revised: Contact) -> Slot? {
  require was.rate > 0
  claim (result is not none) == outlasts(slot, was, revised)
  claim if result is some(kept) { is_carried_over(kept, slot, was, revised) }

  if not revised.keeps_pace_with(was) { return none }
  start = revised_tick(slot.start, was, revised)
  moved = Slot { ..slot, start, end: start + (slot.end - slot.start) }
  if fits(revised, moved) { moved } else { none }
}

// A tick of a revised contact in the same microsecond. Unless the rate is lower, it's as many ticks
// into it, so slots that didn't overlap still don't.
fn revised_tick(tick: Tick, was: Contact, revised: Contact) -> Tick {
  require was.rate > 0
  claim result == revised_at(tick, was, revised)

  ticks_into_it = if revised.rate < was.rate { 0 } else { tick.floor_mod(was.rate) }
  tick.floor_div(was.rate) * revised.rate + ticks_into_it
}

// Brings a hop up to date, after a revision that has kept its parcel's slot.
pub fn Timeline.retime(self, hop: Hop, tag: Tag, deadline: Moment) -> Hop {
  claim @is_retimed(result, hop, tag) and result.arrives <= deadline

  retimed = hop_in(@contact, @slot_for(hop, tag) else panic("its slot was kept"))
  if retimed != Hop { ..hop, arrives: min(retimed.arrives, deadline) } {
    panic("a slot that's kept departs when it did, and arrives in time")
  }

  retimed
}

// When a parcel is now to depart on a hop, if it still has room here. A revision may put that off.
pub fn Timeline.departure_of(self, hop: Hop, tag: Tag) -> Moment? {
  claim if result is some(departs) {
    departs >= hop.departs and every time: Moment { time > departs or @has_room_from(time, tag) }
  }

  departure(@contact, try @slot_for(hop, tag))
}

fn Timeline.slot_for(self, hop: Hop, tag: Tag) -> Slot? {
  claim if result is some(slot) {
    @slots.has(slot) and slot.tag == tag and slot.start >= tick_at(@contact, hop.departs)
  }

  @slots.find(tag, tick_at(@contact, hop.departs))
}
