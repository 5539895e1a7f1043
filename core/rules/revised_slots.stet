// What a revision keeps of a contact's slots, and why it loses the rest.
part of timeline

// Whether a revision is of this contact as it stands, and knows which parcels have been sent.
pub spec fn Timeline.is_revised_by(self, revision: Revision) -> Bool {
  revision.was == @contact
    and if revision.is_own {
      (revision.revised.from, revision.revised.to) == (@contact.from, @contact.to)
        and every slot in @overflow { revision.has_sent(slot) }
    } else {
      true
    }
}

// Whether every sent parcel is still here, and each other that has lost its turn is among the
// losses, for a reason.
pub spec fn Timeline.is_revision_of(
  self,
  before: Timeline,
  revision: Revision,
  losses: Losses,
) -> Bool {
  @is_made_from(before.slots.items() + before.overflow, revision)
    and (every slot in before.overflow { not revision.is_own or @has_kept(slot, revision) })
    and (every slot in before.slots.items() {
      if revision.has_sent(slot) {
        @has_kept(slot, revision)
      } else {
        losses.failed.has(slot.tag)
          or if revision.is_own { @has_refitted(slot, revision) } else { revision.keeps(slot) }
      }
    })
    and (every tag in losses.failed {
      any slot in before.slots.items() {
        slot.tag == tag
          and (revision.rules_out(slot) or (revision.is_own and before.is_squeezed(revision)))
      }
    })
    and every each in losses.displaced { is_allowed(each, before, revision) }
}

// Whether the loser was waiting, and the winner had left, has a higher priority and lost its slot.
pub spec fn is_allowed(displacement: Displacement, before: Timeline, revision: Revision) -> Bool {
  any loser in before.slots.items() {
    any winner in before.slots.items() {
      is_between(displacement, loser, winner) and not revision.keeps(winner)
    }
  }
}

spec fn is_between(displacement: Displacement, loser: Slot, winner: Slot) -> Bool {
  (loser.tag, winner.tag) == (displacement.loser, displacement.winner)
    and not loser.is_firm
    and winner.is_firm
    and loser.priority < winner.priority
}

// Whether the only change is that some failed slots have room again, at the expense of `displaced`.
spec fn Timeline.has_made_way(
  self,
  before: Timeline,
  failed: [Slot],
  displaced: [Displacement],
) -> Bool {
  (every slot in before.slots.items() {
    @slots.has(slot) or any each in displaced { each.loser == slot.tag }
  })
    and (every slot in @slots.items() {
      before.slots.has(slot) or (slot.is_firm and any each in failed { stands_for(slot, each) })
    })
    and every each in displaced {
      @has_firm_slot(each.winner) and any loser in before.slots.items() {
        any winner in failed { is_between(each, loser, winner) }
      }
    }
}

// Whether the rate is lower, or the window is narrower and the sent parcels don't keep their time.
pub spec fn Timeline.is_squeezed(self, revision: Revision) -> Bool {
  Revision { was, revised, .. } = revision
  revised.rate < was.rate
    or (@is_full() and (revised.start > was.start or revised.end < was.end))
    or any slot in @slots.items() { revision.has_sent(slot) and not outlasts(slot, was, revised) }
}

// Whether a parcel couldn't keep the time that it had, even with nobody in its way.
pub spec fn Revision.rules_out(self, slot: Slot) -> Bool {
  not @keeps(slot) or @opens_too_late_for(slot)
}

// Whether the revised contact could send a slot when it was to, and in time.
pub spec fn Revision.keeps(self, slot: Slot) -> Bool {
  outlasts(slot, @was, @revised) and not @makes_late(slot)
}

// Whether a longer delay has a slot miss its deadline. For a waiting parcel, whose route is true to
// its slot, that takes more than the slack on its route.
pub spec fn Revision.makes_late(self, slot: Slot) -> Bool {
  crossing = @crossings.get(slot.tag) else return false
  added = @revised.delay.micros() - @was.delay.micros()
  added > 0
    and not would_be_in_time(slot, @was, @revised, crossing.deadline)
    and (slot.is_firm or crossing.deadline.micros() - crossing.arrives.micros() < added)
}

// Whether a slot is for the same parcel and turn as another, and is in time unless that's sent.
pub spec fn is_refitted(refitted: Slot, slot: Slot, revision: Revision) -> Bool {
  Revision { was, revised, .. } = revision
  stands_for(refitted, slot)
    and refitted.start - refitted.lag == revised_at(slot.start - slot.lag, was, revised)
    and not revision.opens_too_late_for(slot)
    and if takes_longer(revised, was) and revision.crossings.get(slot.tag) is some(crossing) {
      ends_in_time(refitted, revised, crossing.deadline)
    } else {
      true
    }
}

pub spec fn Timeline.has_refitted(self, slot: Slot, revision: Revision) -> Bool {
  opaque
  any refitted in @slots.items() { is_refitted(refitted, slot, revision) }
}

pub spec fn Timeline.has_kept(self, sent: Slot, revision: Revision) -> Bool {
  @has_refitted(sent, revision) or any each in @overflow { stands_for(each, sent) }
}

// Whether it has no parcels but some, and only sent ones don't fit.
spec fn Timeline.is_made_from(self, slots: [Slot], revision: Revision) -> Bool {
  (every refitted in @slots.items() {
    any slot in slots { stands_for(refitted, slot) }
  })
    and every each in @overflow {
      any slot in slots { stands_for(each, slot) and revision.has_sent(slot) }
    }
}

spec fn Timeline.adds_only(self, before: Timeline, sent: [Slot]) -> Bool {
  (every slot in before.slots.items() { @slots.has(slot) })
    and (every refitted in @slots.items() {
      before.slots.has(refitted) or any slot in sent { stands_for(refitted, slot) }
    })
    and every each in @overflow {
      before.overflow.has(each) or any slot in sent { stands_for(each, slot) }
    }
}

proof fn keeps_refitted(before: Timeline, after: Timeline, revision: Revision) {
  require after.has_terms_of(before)
    and every slot in before.slots.items() { after.slots.has(slot) }
  claim every slot: Slot {
    if before.has_refitted(slot, revision) { after.has_refitted(slot, revision) }
  }

  claim every slot: Slot {
    if before.has_kept(slot, revision) { after.has_kept(slot, revision) }
  }
}
