// The room on one contact, and the slots that take it.
part of timeline

// Whether it's the same contact, and is as full of sent parcels.
pub spec fn Timeline.has_terms_of(self, other: Timeline) -> Bool {
  @contact == other.contact and @overflow == other.overflow
}

// Whether a parcel could be sent from `start` on: after it's ready, inside the window, in time for
// its deadline, and in the way of nobody that it may not displace.
spec fn Timeline.has_room(self, request: Request, ready: Moment, start: Int) -> Bool {
  end = start + request.size * ticks_per_byte

  not @is_full()
    and ready.micros() * @contact.rate <= start
    and is_in_window(@contact, start, end)
    and end <= (request.deadline.micros() - @contact.delay.micros()) * @contact.rate
    and @slots.is_clear(request, start)
}

// Whether there's room to send a parcel between a hop's times, whatever the request's deadline.
pub spec fn Timeline.could_carry(self, hop: Hop, request: Request) -> Bool {
  hop.from == @contact.from and hop.to == @contact.to and any start: Tick {
    @has_room(Request { ..request, deadline: hop.arrives }, hop.departs, start)
  }
}

// Whether all the room that's firm, or is held with at least some priority, still is.
pub spec fn blocks_as_much(before: Timeline, after: Timeline, priority: Int) -> Bool {
  after.has_terms_of(before) and every was in before.slots.items() {
    if was.is_firm or was.priority >= priority {
      any slot in after.slots.items() {
        (slot.start, slot.end) == (was.start, was.end)
          and (slot.is_firm or slot.priority >= priority)
      }
    }
  }
}

// Whether a hop's times are its slot's, rounded outward to whole microseconds.
pub spec fn covers(contact: Contact, hop: Hop, slot: Slot) -> Bool {
  first = hop.departs.micros() * contact.rate
  last = (hop.arrives.micros() - contact.delay.micros()) * contact.rate
  first <= slot.start < first + contact.rate and last - contact.rate < slot.end <= last
}

pub spec fn has_time_for(contact: Contact, hop: Hop, size: Int) -> Bool {
  (contact.from, contact.to) == (hop.from, hop.to)
    and contact.start <= hop.departs
    and size * 1_000_000 <= (contact.end.micros() - hop.departs.micros()) * contact.rate
}

pub spec fn gives_way(slot: Slot, request: Request) -> Bool {
  request.may_displace and slot.priority < request.priority and not slot.is_firm
}

// Whether a parcel has a slot that starts no sooner than some time.
pub spec fn Timeline.has_room_from(self, time: Moment, tag: Tag) -> Bool {
  any slot in @slots.items() {
    slot.tag == tag and slot.start >= time.micros() * @contact.rate
  }
}

spec fn Timeline.has_firm_slot(self, tag: Tag) -> Bool {
  any slot in @slots.items() { slot.tag == tag and slot.is_firm }
}

pub spec fn is_made_for(slot: Slot, request: Request) -> Bool {
  slot.tag == request.tag
    and slot.size == request.size
    and slot.priority == request.priority
    and not slot.is_firm
}

pub spec fn firmed(slot: Slot, tag: Tag) -> Slot {
  Slot { ..slot, is_firm: slot.is_firm or slot.tag == tag }
}

// A slot as it is once the message with some id has a new priority.
pub spec fn reranked(slot: Slot, id: Int, priority: Int) -> Slot {
  if slot.tag.id == id { Slot { ..slot, priority } } else { slot }
}

// Whether the only change is that a message's slots have a new priority.
pub spec fn Timeline.is_reranked(self, before: Timeline, id: Int, priority: Int) -> Bool {
  opaque
  @has_terms_of(before)
    and (every slot in before.slots.items() { @slots.has(reranked(slot, id, priority)) })
    and every slot in @slots.items() {
      any was in before.slots.items() { slot == reranked(was, id, priority) }
    }
}

pub spec fn is_over(contact: Contact, slot: Slot, now: Moment) -> Bool {
  slot.end <= now.micros() * contact.rate
}

pub spec fn is_in_window(contact: Contact, start: Int, end: Int) -> Bool {
  contact.start.micros() * contact.rate <= start and end <= contact.end.micros() * contact.rate
}

spec fn is_in_sequence(slots: [Slot]) -> Bool {
  every j in 0..slots.size {
    every i in 0..j { slots[i].end <= slots[j].start }
  }
}

pub spec fn Timeline.is_empty(self) -> Bool {
  @overflow.is_empty() and every slot: Slot { not @slots.has(slot) }
}

pub proof fn Timeline.sending_takes_time(self, hop: Hop, request: Request) {
  require @could_carry(hop, request)
  claim @contact.start < hop.arrives and hop.departs < hop.arrives
}

pub proof fn leaves_room(
  before: Timeline,
  after: Timeline,
  freed: Slot,
  hop: Hop,
  request: Request,
) {
  require before.slots.has(freed)
    and is_made_for(freed, request)
    and covers(before.contact, hop, freed)
  require after.has_terms_of(before)
    and hop.from == after.contact.from
    and hop.to == after.contact.to
  require every slot in after.slots.items() { before.slots.has(slot) and slot != freed }
  claim after.could_carry(hop, request)

  // The room is where the slot was.
  prove after.has_room(Request { ..request, deadline: hop.arrives }, hop.departs, freed.start)
}

pub proof fn had_the_room(before: Timeline, after: Timeline, hop: Hop, request: Request) {
  require blocks_as_much(before, after, request.priority)
  require request.may_displace and after.could_carry(hop, request)
  claim before.could_carry(hop, request)
}
