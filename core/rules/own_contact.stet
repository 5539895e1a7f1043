// What a revision of a contact from this station keeps, and why it loses the rest.
part of timeline

// Whether a revision is of this contact as it stands, and knows which parcels have been sent.
pub spec fn Timeline.is_revised_by(self, revised: Contact, change: Revision) -> Bool {
  change.was == @contact
    and (revised.from, revised.to) == (@contact.from, @contact.to)
    and (every slot in @overflow { change.has_sent(slot) })
    and every slot in @slots.items() { not (change.has_sent(slot) and change.failed.has(slot.tag)) }
}

// Whether every sent parcel is still here, and every other has a place or is among those lost,
// for a reason.
pub spec fn Timeline.is_revision_of(self, before: Timeline, change: Revision, lost: [Tag]) -> Bool {
  @is_made_from(before.slots.items() + before.overflow, change)
    and (every slot in before.overflow { @has_kept(slot, change) })
    and (every slot in before.slots.items() {
      if change.has_sent(slot) {
        @has_kept(slot, change)
      } else {
        lost.has(slot.tag) or @has_refitted(slot, change)
      }
    })
    and every tag in lost {
      any slot in before.slots.items() {
        slot.tag == tag
          and (is_failed(slot, @contact, change) or before.is_squeezed(@contact, change))
      }
    }
}

// Whether the rate is lower, or the window is narrower and the sent parcels don't keep their time.
pub spec fn Timeline.is_squeezed(self, revised: Contact, change: Revision) -> Bool {
  revised.rate < @contact.rate
    or (@is_full() and (revised.start > @contact.start or revised.end < @contact.end))
    or any slot in @slots.items() {
      change.has_sent(slot) and not outlasts(slot, @contact, revised)
    }
}

// Whether a parcel couldn't keep the time that it had, even with nobody in its way.
pub spec fn is_failed(slot: Slot, revised: Contact, change: Revision) -> Bool {
  change.failed.has(slot.tag)
    or not outlasts(slot, change.was, revised)
    or (revised.delay > change.was.delay
      and change.released.get(slot.tag) is some(deadline)
      and not would_be_in_time(slot, change.was, revised, deadline))
}

// Whether a slot is for the same parcel and turn as another, and is in time if that's released.
pub spec fn is_refitted(refitted: Slot, slot: Slot, revised: Contact, change: Revision) -> Bool {
  stands_for(refitted, slot)
    and refitted.start - refitted.lag == revised_at(slot.start - slot.lag, change.was, revised)
    and if takes_longer(revised, change.was) and change.released.get(slot.tag) is some(deadline) {
      ends_in_time(refitted, revised, deadline)
    } else {
      true
    }
}

pub spec fn Timeline.has_refitted(self, slot: Slot, change: Revision) -> Bool {
  opaque
  any refitted in @slots.items() { is_refitted(refitted, slot, @contact, change) }
}

pub spec fn Timeline.has_kept(self, sent: Slot, change: Revision) -> Bool {
  @has_refitted(sent, change) or any each in @overflow { stands_for(each, sent) }
}

// Whether it has no parcels but some, and only sent ones don't fit.
spec fn Timeline.is_made_from(self, slots: [Slot], change: Revision) -> Bool {
  (every refitted in @slots.items() {
    any slot in slots { stands_for(refitted, slot) }
  })
    and every each in @overflow {
      any slot in slots { stands_for(each, slot) and change.has_sent(slot) }
    }
}

spec fn Timeline.adds_only(self, before: Timeline, sent: [Slot]) -> Bool {
  (every slot in before.slots.items() { @slots.has(slot) })
    and (every refitted in @slots.items() {
      before.slots.has(refitted) or any slot in sent { stands_for(refitted, slot) }
    })
    and every each in @overflow {
      before.overflow.has(each) or any slot in sent { stands_for(each, slot) }
    }
}

proof fn keeps_refitted(before: Timeline, after: Timeline, change: Revision) {
  require after.has_terms_of(before)
    and every slot in before.slots.items() { after.slots.has(slot) }
  claim every slot: Slot {
    if before.has_refitted(slot, change) { after.has_refitted(slot, change) }
  }

  claim every slot: Slot {
    if before.has_kept(slot, change) { after.has_kept(slot, change) }
  }
}
