// A contact from this station never forgets what has been sent on it. Three terms say so, and each
// implies the next, as `each_implies_the_next` proves.
// - `keeps_firm`: no released or sent parcel's slot has changed. Booking, releasing and confirming
//   keep to this.
// - `leaves_sent`: no sent parcel's has. A released one's may be freed, as when it's retried,
//   canceled or expired.
// - `remembers_sent`: each sent parcel is still counted, though a revision may have moved its slot,
//   or a new priority changed it. Every call keeps to this, so it's what an Outbox claims.
part of schedule

// Whether every slot of a released or sent parcel is still there.
pub spec fn Schedule.keeps_firm(self, before: Schedule) -> Bool {
  every id: Text {
    every slot: Slot {
      if holds(before.plan.timelines, id, slot) and slot.is_firm {
        holds(@plan.timelines, id, slot)
      }
    }
  }
}

// Whether the slots of the messages that had been sent are all as they were.
spec fn Schedule.leaves_sent(self, before: Schedule) -> Bool {
  has_same_terms(before.plan.timelines, @plan.timelines) and every id: Text {
    every slot: Slot {
      if holds(before.plan.timelines, id, slot) and not before.entries.has(slot.tag) {
        holds(@plan.timelines, id, slot)
      }
    }
  }
}

// Whether each contact from here still counts all that had been sent on it, unless it's gone or has
// other stations.
pub spec fn Schedule.remembers_sent(self, before: Schedule) -> Bool {
  every id: Text {
    every slot: Slot {
      if before.has_sent(id, slot)
          and terms(before.plan.timelines, id) is some(was)
          and terms(@plan.timelines, id) is some(contact)
          and (was.from, contact.from, contact.to) == (@station, @station, was.to) {
        room.counts(@plan.timelines, id, slot.tag, slot.size)
      }
    }
  }
}

// A slot outlives its parcel only if that was confirmed once it was released.
spec fn Schedule.has_sent(self, contact: Str, slot: Slot) -> Bool {
  (holds(@plan.timelines, contact, slot) or overflow(@plan.timelines, contact).has(slot))
    and not @entries.has(slot.tag)
}

pub proof fn each_implies_the_next(before: Schedule, after: Schedule) {
  require before.is_sound() and has_same_terms(before.plan.timelines, after.plan.timelines)
  claim if after.keeps_firm(before) { after.leaves_sent(before) }
  claim if after.leaves_sent(before) { after.remembers_sent(before) }
}

proof fn still_remembers_sent(first: Schedule, second: Schedule, third: Schedule) {
  require second.remembers_sent(first)
    and third.leaves_sent(second)
    and third.station == second.station
  require every tag: Tag { first.entries.has(tag) or not second.entries.has(tag) }
  claim third.remembers_sent(first)
}
