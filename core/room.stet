// The words in which claims describe the room on a whole plan. Nothing here runs.
import ./contact { Contact }
import ./timeline { Hop, Request, Slot, Timeline, covers, is_made_for, is_over, links_match }

// By their contacts' ids.
pub type Timelines = Map<Text, Timeline>

// A contact as it's now planned.
pub spec fn terms(timelines: Timelines, id: Str) -> Contact? { timelines.get(id)?.contact }

// Whether a slot is booked on a contact.
pub spec fn holds(timelines: Timelines, id: Str, slot: Slot) -> Bool {
  timelines.get(id) is some(timeline) and timeline.slots.has(slot)
}

// Whether a hop is true to its contact's current terms, and has a slot there for a whole message.
pub spec fn carries(timelines: Timelines, hop: Hop, request: Request) -> Bool {
  terms(timelines, hop.contact) is some(contact)
    and hop.from == contact.from
    and hop.to == contact.to
    and any slot: Slot {
      holds(timelines, hop.contact, slot)
        and is_made_for(slot, request)
        and covers(contact, hop, slot)
    }
}

pub spec fn has_same_terms(before: Timelines, after: Timelines) -> Bool {
  every id: Text { terms(after, id) == terms(before, id) }
}

// Whether the only change is that a message's slots are gone.
pub spec fn is_freed(before: Timelines, after: Timelines, message: Int) -> Bool {
  has_same_terms(before, after) and every id: Text {
    every slot: Slot {
      holds(after, id, slot) == (holds(before, id, slot) and slot.message != message)
    }
  }
}

// Whether a contact is still the same link, and still has all of a message's slots.
pub spec fn keeps_slots(before: Timelines, after: Timelines, id: Str, message: Int) -> Bool {
  every slot: Slot {
    if holds(before, id, slot) and slot.message == message {
      holds(after, id, slot)
        and terms(before, id) is some(was)
        and terms(after, id) is some(contact)
        and links_match(contact, was)
    }
  }
}

pub proof fn still_carries(before: Timelines, after: Timelines, hop: Hop, request: Request) {
  require carries(before, hop, request) and keeps_slots(before, after, hop.contact, request.message)
  claim carries(after, hop, request)
}

pub proof fn departs_in_window(timelines: Timelines, hop: Hop, request: Request) {
  require carries(timelines, hop, request)
  claim terms(timelines, hop.contact) is some(contact)
    and contact.start <= hop.departs < contact.end
}

// Whether the only change is that the contacts and slots that are over are gone.
pub spec fn has_forgotten(before: Timelines, after: Timelines, now: Moment) -> Bool {
  every id: Text {
    if terms(before, id) is some(contact) and contact.end > now {
      terms(after, id) == contact and every slot: Slot {
        holds(after, id, slot) == (holds(before, id, slot) and not is_over(contact, slot, now))
      }
    } else {
      terms(after, id) is none
    }
  }
}

pub proof fn is_not_forgotten(
  before: Timelines,
  after: Timelines,
  now: Moment,
  hop: Hop,
  request: Request,
) {
  require has_forgotten(before, after, now) and carries(before, hop, request) and now <= hop.departs
  claim carries(after, hop, request)
}
