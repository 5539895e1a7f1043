// Why a revision keeps to the terms in revising.stet.
part of schedule

// Whether a message has its room, leaving aside one contact.
spec fn Schedule.has_its_other_room(self, tag: Tag, contact: Str) -> Bool {
  if @entries.get(tag) is some(entry) and entry.status is :booked(route) {
    route.hops[0].from == @station and every hop in route.hops {
      hop.contact == contact or carries(@plan.timelines, hop, entry.request(tag))
    }
  } else {
    true
  }
}

// Whether a released message has to cross its first hop by some time, and needn't any sooner.
spec fn Schedule.is_its_deadline(self, time: Moment, tag: Tag) -> Bool {
  @is_deadline(time, tag)
    and @entries.get(tag) is some(entry)
    and entry.status is :released(route)
    and time >= first_deadline(route, entry.parcel.expires)
}

spec fn Schedule.is_released_over(self, tag: Tag, contact: Str) -> Bool {
  @status(tag) is some(:released(route)) and route.takes(contact)
}

// Whether a message, if it's released on a revised contact, has its time there, and that's in time.
spec fn Schedule.keeps_its_time(self, tag: Tag, revised: Contact, before: Schedule) -> Bool {
  if @status(tag) is some(:released(route)) and route.hops[0].contact == revised.id {
    keeps_time_for(@plan.timelines, route.hops[0], tag) and @is_in_time_after(revised, tag, before)
  } else {
    true
  }
}

// Whether the only change is a revision of a contact from this station, which was told the truth.
spec fn Schedule.is_own_revision(
  self,
  before: Schedule,
  revised: Contact,
  change: Revision,
  lost: [Tag],
) -> Bool {
  before.is_sound()
    and identical(self, Schedule { ..before, plan: @plan })
    and (every id: Text {
      id == revised.id or @plan.timelines.get(id) == before.plan.timelines.get(id)
    })
    and (every tag: Tag {
      change.released.has(tag) == before.is_released_over(tag, revised.id)
    })
    and (every tag, deadline in change.released { before.is_its_deadline(deadline, tag) })
    and before.plan.timelines.get(revised.id) is some(was)
    and @plan.timelines.get(revised.id) is some(after)
    and (was.contact, after.contact, was.contact.from) == (change.was, revised, @station)
    and after.is_revision_of(was, change, lost)
}

pub proof fn Schedule.good_news_breaks_nobody(self, revised: Contact) {
  require @is_sound()
  claim if terms(@plan.timelines, revised.id) is some(was) and timeline.is_no_worse(revised, was) {
    @added_delay(revised) == 0s and every tag: Tag {
      not @is_broken_by(tag, revised)
        and every winner: Int { not @must_give_way(tag, winner, revised) }
    }
  }

  if @plan.timelines.get(revised.id) is some(was) and timeline.is_no_worse(revised, was.contact) {
    prove every slot in was.slots.items() { timeline.outlasts(slot, was.contact, revised) } by {
      timeline.outlasts_good_news(slot, was.contact, revised)
    }

    prove every tag: Tag { not @is_broken_by(tag, revised) } by {
      if @entries.get(tag) is some(entry)
          and entry.status is :released(route)
          and route.hops[0].contact == revised.id {
        timeline.good_news_leaves_time(was.contact, revised, route.hops[0], entry.parcel.size)
      }
    }
  }
}

proof fn keeps_its_other_room(before: Schedule, after: Schedule, tag: Tag, contact: Str) {
  require before.has_its_room(tag) and after.station == before.station
  require after.entries.get(tag) == before.entries.get(tag)
  require every other: Text {
    other == contact or keeps_slots(before.plan.timelines, after.plan.timelines, other, tag)
  }

  claim after.has_its_other_room(tag, contact)

  if after.entries.get(tag) is some(entry) and entry.status is :booked(route) {
    prove every hop in route.hops {
      hop.contact == contact or carries(after.plan.timelines, hop, entry.request(tag))
    }
  }
}

proof fn has_to_give_way(before: Schedule, loss: Displacement, revised: Contact, late: Set<Tag>) {
  require before.accounts_for_slots() and every _ in late { before.added_delay(revised) > 0s }
  require before.plan.timelines.get(revised.id) is some(was)
    and timeline.is_allowed(loss, was, revised, late)
  claim before.must_give_way(loss.loser, loss.winner.id, revised)
}

proof fn stays_fair_after(revised: Contact, first: Schedule, second: Schedule, third: Schedule) {
  require second.follows(first) and third.follows_fairly(second)
  claim every tag: Tag {
    if second.is_fair_after(revised, tag, first) { third.is_fair_after(revised, tag, first) }
  }
}

proof fn stays_in_time(
  revised: Contact,
  tag: Tag,
  first: Schedule,
  second: Schedule,
  third: Schedule,
) {
  require second.is_in_time_after(revised, tag, first)
  require has_same_terms(second.plan.timelines, third.plan.timelines)
  require if third.status(tag) is some(:released(_)) {
    third.status(tag) == second.status(tag) and every slot: Slot {
      if holds(second.plan.timelines, revised.id, slot) and slot.tag == tag and slot.is_firm {
        holds(third.plan.timelines, revised.id, slot)
      }
    }
  }

  claim third.is_in_time_after(revised, tag, first)
}

proof fn accounts_for_revision(
  before: Schedule,
  after: Schedule,
  revised: Contact,
  change: Revision,
  lost: [Tag],
) {
  require after.is_own_revision(before, revised, change, lost)
  claim after.accounts_for_slots()

  was = before.plan.timelines[revised.id]
  prove every slot in was.slots.items() + was.overflow {
    slot.tag.id < before.next_id and is_owned(slot, revised.id, before.entries.get(slot.tag))
  } by {
    prove was.overflow == overflow(before.plan.timelines, revised.id)
    prove was.overflow.has(slot) or holds(before.plan.timelines, revised.id, slot)
  }

  prove after.overflows_only_when_sent()
}

proof fn revision_remembers_sent(
  before: Schedule,
  after: Schedule,
  revised: Contact,
  change: Revision,
  lost: [Tag],
) {
  require after.is_own_revision(before, revised, change, lost)
  claim after.remembers_sent(before)

  kept = after.plan.timelines[revised.id]
  prove every slot: Slot {
    if before.has_sent(revised.id, slot) {
      room.counts(after.plan.timelines, revised.id, slot.tag, slot.size)
    }
  } by {
    prove change.has_sent(slot) and kept.has_kept(slot, change)
    if (kept.slots.items() + kept.overflow).first_where(each => timeline.stands_for(each, slot))
        is some(each) {
      prove holds(after.plan.timelines, revised.id, each)
        or overflow(after.plan.timelines, revised.id).has(each)
    }
  }
}

proof fn loses_for_a_reason(
  before: Schedule,
  after: Schedule,
  revised: Contact,
  change: Revision,
  lost: [Tag],
  tag: Tag,
) {
  require after.is_own_revision(before, revised, change, lost)
  require lost.has(tag)
  claim not before.depends_on(tag, revised.id)
    or change.failed.has(tag)
    or before.is_broken_by(tag, revised)

  was = before.plan.timelines[revised.id]
  prove every slot in was.slots.items() { holds(before.plan.timelines, revised.id, slot) }
  prove every slot in was.slots.items() {
    if slot.tag == tag and timeline.is_failed(slot, revised, change) {
      not before.depends_on(tag, revised.id)
        or change.failed.has(tag)
        or before.is_broken_by(tag, revised)
    }
  }

  prove if was.is_squeezed(revised, change) and revised.rate >= was.contact.rate {
    before.squeezes_sent(revised)
  }
}

proof fn is_kept_in_time(
  before: Schedule,
  after: Schedule,
  revised: Contact,
  change: Revision,
  lost: [Tag],
  tag: Tag,
) {
  require after.is_own_revision(before, revised, change, lost)
  claim lost.has(tag) or after.keeps_its_time(tag, revised, before)

  if not lost.has(tag)
      and after.status(tag) is some(:released(route))
      and route.hops[0].contact == revised.id {
    hop = route.hops[0]
    prove before.has_its_room(tag)
    prove every slot: Slot {
      if is_time_for(before.plan.timelines, hop, tag, slot) {
        keeps_time_for(after.plan.timelines, hop, tag)
          and after.is_in_time_after(revised, tag, before)
      }
    } by {
      timeline.keeps_its_turn(slot.start - slot.lag, hop.departs, change.was, revised)
      prove after.plan.timelines[revised.id].has_refitted(slot, change)
      prove every place in after.plan.timelines[revised.id].slots.items() {
        if timeline.is_refitted(place, slot, revised, change) {
          is_time_for(after.plan.timelines, hop, tag, place)
            and after.is_in_time_after(revised, tag, before)
        }
      } by {
        prove before.is_deadline(change.released[tag], tag)
      }
    }
  }
}
