// The words in which claims describe the room on a whole plan. Nothing here runs.
import ../contact { Contact }
import ../route { Route, is_timely }
import ../tag { Tag }
import ../timeline {
  Hop, Request, Slot, Timeline, covers, is_made_for, is_over, links_match, reranked,
}

// By their contacts' ids.
pub type Timelines = Map<Text, Timeline>

// A contact as it's now planned.
pub spec fn terms(timelines: Timelines, id: Str) -> Contact? { timelines.get(id)?.contact }

// The parcels that were sent on a contact, and no longer fit. It's full while there are any.
pub spec fn overflow(timelines: Timelines, id: Str) -> [Slot] {
  if timelines.get(id) is some(timeline) { timeline.overflow } else { [] }
}

// Whether a slot is booked on a contact.
pub spec fn holds(timelines: Timelines, id: Str, slot: Slot) -> Bool {
  timelines.get(id) is some(timeline) and timeline.slots.has(slot)
}

// Whether a hop is true to its contact's current terms, and has a slot there for a whole parcel.
pub spec fn carries(timelines: Timelines, hop: Hop, request: Request) -> Bool {
  terms(timelines, hop.contact) is some(contact)
    and hop.from == contact.from
    and hop.to == contact.to
    and any slot: Slot {
      holds(timelines, hop.contact, slot)
        and is_made_for(slot, request)
        and covers(contact, hop, slot)
    }
}

// Whether a parcel that has left by a hop has a slot there, from its turn on.
pub spec fn keeps_time_for(timelines: Timelines, hop: Hop, tag: Tag) -> Bool {
  any slot: Slot { is_time_for(timelines, hop, tag, slot) }
}

pub spec fn is_time_for(timelines: Timelines, hop: Hop, tag: Tag, slot: Slot) -> Bool {
  holds(timelines, hop.contact, slot)
    and slot.tag == tag
    and slot.is_firm
    and terms(timelines, hop.contact) is some(contact)
    and hop.departs.micros() * contact.rate <= slot.start - slot.lag
}

// Whether a contact counts a parcel's bytes against its room: in a slot, or by being full.
pub spec fn counts(timelines: Timelines, id: Str, tag: Tag, size: Int) -> Bool {
  any slot: Slot {
    (holds(timelines, id, slot) or overflow(timelines, id).has(slot))
      and (slot.tag, slot.size) == (tag, size)
  }
}

pub spec fn could_carry(timelines: Timelines, hop: Hop, request: Request) -> Bool {
  timelines.get(hop.contact) is some(timeline) and timeline.could_carry(hop, request)
}

// Whether a route is timely, and each of its hops has room that's free or that the parcel may
// take.
pub spec fn offers(
  timelines: Timelines,
  route: Route,
  from: Str,
  to: Str,
  request: Request,
  now: Moment,
) -> Bool {
  is_timely(route, from, to, now, request.deadline)
    and every hop in route.hops { could_carry(timelines, hop, request) }
}

// Whether no parcel has gained room, if it may displace others and has at least some priority.
pub spec fn has_no_new_room(before: Timelines, after: Timelines, priority: Int) -> Bool {
  every request: Request {
    every hop: Hop {
      if request.may_displace
          and request.priority >= priority
          and could_carry(after, hop, request) {
        could_carry(before, hop, request)
      }
    }
  }
}

pub spec fn has_same_terms(before: Timelines, after: Timelines) -> Bool {
  every id: Text {
    terms(after, id) == terms(before, id) and overflow(after, id) == overflow(before, id)
  }
}

// Whether the plan has gained some contacts, and no others have changed.
pub spec fn is_added(before: Timelines, after: Timelines, contacts: [Contact]) -> Bool {
  every id: Text {
    if any added in contacts { added.id == id } {
      any added in contacts { added.id == id and terms(after, id) == added }
    } else {
      terms(after, id) == terms(before, id)
    }
  }
}

// Whether one contact has new terms, or is gone, and no others have changed.
pub spec fn is_replanned(before: Timelines, after: Timelines, id: Str, contact: Contact?) -> Bool {
  every each: Text {
    terms(after, each) == if each == id { contact } else { terms(before, each) }
  }
}

// Whether the only change is that a parcel's slots are gone.
pub spec fn is_freed(before: Timelines, after: Timelines, tag: Tag) -> Bool {
  has_same_terms(before, after) and every id: Text {
    every slot: Slot {
      holds(after, id, slot) == (holds(before, id, slot) and slot.tag != tag)
    }
  }
}

// Whether the only change is that a message's slots have a new priority.
pub spec fn is_reranked(
  before: Timelines,
  after: Timelines,
  message_id: Int,
  priority: Int,
) -> Bool {
  has_same_terms(before, after)
    and (every id: Text {
      every slot: Slot {
        if holds(before, id, slot) { holds(after, id, reranked(slot, message_id, priority)) }
      }
    })
    and every id: Text {
      every slot: Slot {
        if holds(after, id, slot) {
          any was: Slot {
            holds(before, id, was) and slot == reranked(was, message_id, priority)
          }
        }
      }
    }
}

pub proof fn reranks_each(before: Timelines, after: Timelines, message_id: Int, priority: Int) {
  require every id, each in after {
    before.get(id) is some(was) and each.is_reranked(was, message_id, priority)
  }

  require every id, _ in before { after.has(id) }
  claim is_reranked(before, after, message_id, priority)

  prove every id: Text {
    every slot: Slot {
      if holds(after, id, slot) {
        any was: Slot {
          holds(before, id, was) and slot == reranked(was, message_id, priority)
        }
      }
    }
  } by {
    prove after[id].is_reranked(before[id], message_id, priority)
    if before[id].slots.items().first_where(was => slot == reranked(was, message_id, priority))
        is some(was) {
      prove holds(before, id, was)
    }
  }
}

// Whether every slot is still there, apart from those of some parcels.
pub spec fn keeps_others(before: Timelines, after: Timelines, tags: [Tag]) -> Bool {
  every id: Text {
    every slot: Slot {
      if holds(before, id, slot) { holds(after, id, slot) or tags.has(slot.tag) }
    }
  }
}

// Whether a contact is still the same link, and still has all of a parcel's slots.
pub spec fn keeps_slots(before: Timelines, after: Timelines, id: Str, tag: Tag) -> Bool {
  every slot: Slot {
    if holds(before, id, slot) and slot.tag == tag {
      holds(after, id, slot)
        and terms(before, id) is some(was)
        and terms(after, id) is some(contact)
        and links_match(contact, was)
    }
  }
}

pub proof fn departs_in_window(timelines: Timelines, hop: Hop, request: Request) {
  require carries(timelines, hop, request)
  claim terms(timelines, hop.contact) is some(contact)
    and contact.start <= hop.departs < contact.end
}

pub proof fn has_time_to_carry(timelines: Timelines, hop: Hop, request: Request) {
  require carries(timelines, hop, request)
  claim terms(timelines, hop.contact) is some(contact)
    and timeline.has_time_for(contact, hop, request.size)
}

// Whether the only change is that the contacts that are over are gone, and so are the slots that
// are, unless they're on a contact from some station.
pub spec fn has_forgotten(before: Timelines, after: Timelines, station: Str, now: Moment) -> Bool {
  every id: Text {
    if terms(before, id) is some(contact) and contact.end > now {
      terms(after, id) == contact
        and overflow(after, id) == overflow(before, id)
        and every slot: Slot {
          holds(after, id, slot)
            == (holds(before, id, slot)
              and (contact.from == station or not is_over(contact, slot, now)))
        }
    } else {
      terms(after, id) is none
    }
  }
}

// Whether the contacts that have closed are gone, and the others have the terms that they had.
pub spec fn keeps_open_contacts(before: Timelines, after: Timelines, now: Moment) -> Bool {
  every id: Text {
    terms(after, id)
      == if terms(before, id) is some(was) and was.end > now { some(was) } else { none }
  }
}

pub proof fn is_not_forgotten(
  before: Timelines,
  after: Timelines,
  station: Str,
  now: Moment,
  hop: Hop,
  request: Request,
) {
  require has_forgotten(before, after, station, now)
    and carries(before, hop, request)
    and now <= hop.departs
  claim carries(after, hop, request)
}

// Whether no contact is new or revised, and every slot that's firm or has at least some priority is
// still in its place.
pub spec fn keeps_obstacles(before: Timelines, after: Timelines, priority: Int) -> Bool {
  has_same_terms(before, after) and every id: Text {
    every slot: Slot {
      if holds(before, id, slot) and (slot.is_firm or slot.priority >= priority) {
        holds(after, id, slot) or holds(after, id, Slot { ..slot, is_firm: true })
      }
    }
  }
}

pub proof fn makes_no_room(before: Timelines, after: Timelines, priority: Int) {
  require keeps_obstacles(before, after, priority)
  claim has_no_new_room(before, after, priority)
}

// The same as `keeps_obstacles`, where a slot may have changed its priority.
pub spec fn blocks_as_much(before: Timelines, after: Timelines, priority: Int) -> Bool {
  every id, each in after {
    before.get(id) is some(was) and timeline.blocks_as_much(was, each, priority)
  }
}

pub proof fn stays_blocked(
  before: Timelines,
  after: Timelines,
  message_id: Int,
  given: Int,
  priority: Int,
) {
  require has_same_terms(before, after)
  require every id: Text {
    every slot: Slot {
      if holds(before, id, slot) and (slot.is_firm or slot.priority >= priority) {
        holds(after, id, reranked(slot, message_id, given))
          and (slot.is_firm or slot.tag.id != message_id)
      }
    }
  }

  claim blocks_as_much(before, after, priority)
}

pub proof fn had_the_room(before: Timelines, after: Timelines, request: Request) {
  require request.may_displace and blocks_as_much(before, after, request.priority)
  claim every hop: Hop {
    if could_carry(after, hop, request) { could_carry(before, hop, request) }
  } by {
    if could_carry(after, hop, request) {
      timeline.had_the_room(before[hop.contact], after[hop.contact], hop, request)
    }
  }
}

pub proof fn can_take_again(before: Timelines, after: Timelines, hop: Hop, request: Request) {
  require carries(before, hop, request) and is_freed(before, after, request.tag)
  claim could_carry(after, hop, request)

  prove every slot: Slot {
    if holds(before, hop.contact, slot)
        and is_made_for(slot, request)
        and covers(before[hop.contact].contact, hop, slot) {
      after[hop.contact].could_carry(hop, request)
    }
  } by {
    timeline.leaves_room(before[hop.contact], after[hop.contact], slot, hop, request)
  }
}

pub proof fn forgetting_makes_no_room(
  before: Timelines,
  after: Timelines,
  station: Str,
  now: Moment,
  hop: Hop,
  request: Request,
) {
  require has_forgotten(before, after, station, now)
    and could_carry(after, hop, request)
    and now <= hop.departs
  claim could_carry(before, hop, request)
}
