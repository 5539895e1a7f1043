// How a contact's revised terms compare with the old, and what becomes of a slot under them.
part of timeline

pub spec fn links_match(a: Contact, b: Contact) -> Bool {
  a.from == b.from and a.to == b.to and a.rate == b.rate and a.delay == b.delay
}

pub spec fn sends_as_fast(a: Contact, b: Contact) -> Bool {
  a.from == b.from and a.to == b.to and a.rate >= b.rate
}

pub spec fn is_no_worse(a: Contact, b: Contact) -> Bool {
  sends_as_fast(a, b) and a.delay <= b.delay and a.start <= b.start and a.end >= b.end
}

pub spec fn takes_longer(revised: Contact, was: Contact) -> Bool {
  revised.rate < was.rate or revised.delay > was.delay
}

spec fn revised_at(tick: Int, was: Contact, revised: Contact) -> Int {
  if was.rate <= 0 { return tick }
  tick.floor_div(was.rate) * revised.rate
    + if revised.rate < was.rate { 0 } else { tick.floor_mod(was.rate) }
}

spec fn revised_start(slot: Slot, was: Contact, revised: Contact) -> Int {
  revised_at(slot.start, was, revised)
}

// Whether a slot still holds under a contact's revised terms.
pub spec fn outlasts(slot: Slot, was: Contact, revised: Contact) -> Bool {
  start = revised_start(slot, was, revised)
  sends_as_fast(revised, was) and is_in_window(revised, start, start + slot.size * ticks_per_byte)
}

// Whether two slots differ at most in their times.
pub spec fn stands_for(slot: Slot, earlier: Slot) -> Bool {
  slot.tag == earlier.tag
    and slot.size == earlier.size
    and slot.priority == earlier.priority
    and slot.is_firm == earlier.is_firm
}

pub spec fn is_carried_over(kept: Slot, slot: Slot, was: Contact, revised: Contact) -> Bool {
  stands_for(kept, slot) and kept.start == revised_start(slot, was, revised)
}

// Whether a revised contact would bring a parcel in by a deadline, if it started when it did.
pub spec fn would_be_in_time(slot: Slot, was: Contact, revised: Contact, deadline: Moment) -> Bool {
  revised_start(slot, was, revised) + slot.size * ticks_per_byte
    <= (deadline.micros() - revised.delay.micros()) * revised.rate
}

pub spec fn ends_in_time(slot: Slot, contact: Contact, deadline: Moment) -> Bool {
  slot.end <= (deadline.micros() - contact.delay.micros()) * contact.rate
}

// Whether a hop is true to a parcel's slot here, and differs from what it was only in its arrival.
pub spec fn Timeline.is_retimed(self, hop: Hop, was: Hop, tag: Tag) -> Bool {
  hop == Hop { ..was, arrives: hop.arrives }
    and hop.departs < hop.arrives
    and (hop.from, hop.to) == (@contact.from, @contact.to)
    and any slot in @slots.items() { slot.tag == tag and covers(@contact, hop, slot) }
}

pub proof fn outlasts_good_news(slot: Slot, was: Contact, revised: Contact) {
  require was.rate > 0 and is_in_window(was, slot.start, slot.end)
  require sends_as_fast(revised, was) and revised.start <= was.start and was.end <= revised.end
  claim outlasts(slot, was, revised)
}

pub proof fn good_news_leaves_time(was: Contact, revised: Contact, hop: Hop, size: Int) {
  require was.rate > 0 and size > 0 and has_time_for(was, hop, size) and is_no_worse(revised, was)
  claim has_time_for(revised, hop, size)
}

// A parcel isn't made late by a delay that's longer by no more than its slack.
proof fn has_the_slack(slot: Slot, was: Contact, revised: Contact, arrives: Moment, by: Moment) {
  claim if 0 < was.rate <= revised.rate
      and ends_in_time(slot, was, arrives)
      and revised.delay.micros() - was.delay.micros() <= by.micros() - arrives.micros() {
    would_be_in_time(slot, was, revised, by)
  }
}

proof fn stays_in_order(first: Slot, second: Slot, was: Contact, revised: Contact) {
  require 0 < was.rate <= revised.rate and first.end <= second.start
  claim revised_start(first, was, revised) + first.size * ticks_per_byte
    <= revised_start(second, was, revised)
}

pub proof fn keeps_its_turn(tick: Int, time: Moment, was: Contact, revised: Contact) {
  require was.rate > 0 and revised.rate > 0 and time.micros() * was.rate <= tick
  claim time.micros() * revised.rate <= revised_at(tick, was, revised)
}
