// The words in which claims describe the room on a whole plan. Nothing here runs.
import ./contact { Contact }
import ./timeline { Hop, Request, Slot, Timeline, covers, is_made_for }

// By their contacts' ids.
pub type Timelines = Map<Text, Timeline>

// A contact as it's now planned.
pub spec fn terms(timelines: Timelines, id: Str) -> Contact? { timelines.get(id)?.contact }

// Whether a slot is booked on a contact.
pub spec fn holds(timelines: Timelines, id: Str, slot: Slot) -> Bool {
  timelines.get(id) is some(timeline) and timeline.slots.has(slot)
}

// Whether a hop is true to its contact's current terms, and has a slot there for a whole message.
pub spec fn carries(timelines: Timelines, hop: Hop, request: Request) -> Bool {
  terms(timelines, hop.contact) is some(contact)
    and hop.from == contact.from
    and hop.to == contact.to
    and contact.start <= hop.departs
    and any slot: Slot {
      holds(timelines, hop.contact, slot)
        and is_made_for(slot, request)
        and covers(contact, hop, slot)
    }
}

pub spec fn has_same_terms(before: Timelines, after: Timelines) -> Bool {
  every id: Text { terms(after, id) == terms(before, id) }
}
