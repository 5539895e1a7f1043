// Why a revision keeps to the terms in revising.stet.
part of schedule

// Whether a message has its room, leaving aside one contact.
spec fn Schedule.has_its_other_room(self, tag: Tag, contact: Str) -> Bool {
  if @entries.get(tag) is some(entry) and entry.status is :booked(route) {
    route.hops[0].from == @station and every hop in route.hops {
      hop.contact == contact or carries(@plan.timelines, hop, entry.request(tag))
    }
  } else {
    true
  }
}

// Whether a released message has to cross its first hop by some time, and needn't any sooner.
spec fn Schedule.is_its_deadline(self, time: Moment, tag: Tag) -> Bool {
  @is_deadline(time, tag)
    and @entries.get(tag) is some(entry)
    and entry.status is :released(route)
    and time >= first_deadline(route, entry.parcel.expires)
}

// Whether a parcel is waiting for a contact, or is released and takes it from this station.
spec fn Schedule.crosses(self, tag: Tag, contact: Contact) -> Bool {
  match @status(tag) {
    some(:booked(route)) => route.takes(contact.id)
    some(:released(route)) => contact.from == @station and route.takes(contact.id)
    else => false
  }
}

spec fn Schedule.is_its_crossing(self, crossing: Crossing, tag: Tag, contact: Str) -> Bool {
  entry = @entries.get(tag) else return false
  match entry.status {
    :booked(route) => any at in 0..route.hops.size {
      route.hops[at].contact == contact
        and slack(route, at, entry.parcel.expires)
          == crossing.deadline.micros() - crossing.arrives.micros()
    }
    :released(route) =>
      crossing.departs == route.departs() and @is_its_deadline(crossing.deadline, tag)
    :flagged => false
  }
}

// Whether a revision tells the truth about its contact, and the parcels on it.
spec fn Schedule.is_described_by(self, revision: Revision) -> Bool {
  Revision { was, revised, .. } = revision
  terms(@plan.timelines, revised.id) == was
    and was.id == revised.id
    and revision.is_own
      == (was.from == @station and (revised.from, revised.to) == (was.from, was.to))
    and (every tag: Tag { revision.crossings.has(tag) == @crosses(tag, was) })
    and every tag, crossing in revision.crossings { @is_its_crossing(crossing, tag, was.id) }
}

// Whether a message, if it's released on a revised contact, has its time there, and that's in time.
spec fn Schedule.keeps_its_time(self, tag: Tag, revised: Contact, before: Schedule) -> Bool {
  if @status(tag) is some(:released(route)) and route.hops[0].contact == revised.id {
    @has_its_room(tag) and @is_in_time_after(revised, tag, before)
  } else {
    true
  }
}

// Whether the only change is a revision of the plan, which was told the truth.
spec fn Schedule.is_revision_of(
  self,
  before: Schedule,
  revision: Revision,
  losses: Losses,
) -> Bool {
  revised = revision.revised
  before.is_sound()
    and before.is_described_by(revision)
    and identical(self, Schedule { ..before, plan: @plan })
    and (every id: Text {
      id == revised.id or @plan.timelines.get(id) == before.plan.timelines.get(id)
    })
    and before.plan.timelines.get(revised.id) is some(was)
    and @plan.timelines.get(revised.id) is some(after)
    and after.contact == revised
    and after.is_revision_of(was, revision, losses)
}

pub proof fn Schedule.good_news_breaks_nobody(self, revised: Contact) {
  require @is_sound()
  claim if terms(@plan.timelines, revised.id) is some(was) and timeline.is_no_worse(revised, was) {
    @added_delay(revised) == 0s and every tag: Tag {
      not @is_broken_by(tag, revised)
        and every winner: Int { not @must_give_way(tag, winner, revised) }
    }
  }

  if @plan.timelines.get(revised.id) is some(was) and timeline.is_no_worse(revised, was.contact) {
    prove every slot in was.slots.items() { timeline.outlasts(slot, was.contact, revised) } by {
      timeline.outlasts_good_news(slot, was.contact, revised)
    }

    prove every tag: Tag { not @is_broken_by(tag, revised) } by {
      if @entries.get(tag) is some(entry)
          and entry.status is :released(route)
          and route.hops[0].contact == revised.id {
        timeline.good_news_leaves_time(was.contact, revised, route.hops[0], entry.parcel.size)
      }
    }
  }
}

proof fn keeps_its_other_room(before: Schedule, after: Schedule, tag: Tag, contact: Str) {
  require before.has_its_room(tag) and after.station == before.station
  require after.entries.get(tag) == before.entries.get(tag)
  require every other: Text {
    other == contact or keeps_slots(before.plan.timelines, after.plan.timelines, other, tag)
  }

  claim after.has_its_other_room(tag, contact)

  if after.entries.get(tag) is some(entry) and entry.status is :booked(route) {
    prove every hop in route.hops {
      hop.contact == contact or carries(after.plan.timelines, hop, entry.request(tag))
    }
  }
}

proof fn has_to_give_way(before: Schedule, loss: Displacement, revision: Revision) {
  spec revised = revision.revised

  require before.accounts_for_slots() and before.is_described_by(revision)
  require before.plan.timelines.get(revised.id) is some(was)
    and timeline.is_allowed(loss, was, revision)

  claim before.status(loss.loser) is some(:booked(route)) and route.takes(revised.id)
  claim before.must_give_way(loss.loser, loss.winner.id, revised)

  prove any slot: Slot {
    holds(before.plan.timelines, revised.id, slot) and slot.tag == loss.loser and not slot.is_firm
  }
}

proof fn stays_fair_after(revised: Contact, first: Schedule, second: Schedule, third: Schedule) {
  require second.follows(first) and third.follows_fairly(second)
  claim every tag: Tag {
    if second.is_fair_after(revised, tag, first) { third.is_fair_after(revised, tag, first) }
  }
}

proof fn stays_in_time(
  revised: Contact,
  tag: Tag,
  first: Schedule,
  second: Schedule,
  third: Schedule,
) {
  require second.is_in_time_after(revised, tag, first)
  require has_same_terms(second.plan.timelines, third.plan.timelines)
  require if third.status(tag) is some(:released(_)) {
    third.status(tag) == second.status(tag) and every slot: Slot {
      if holds(second.plan.timelines, revised.id, slot) and slot.tag == tag and slot.is_firm {
        holds(third.plan.timelines, revised.id, slot)
      }
    }
  }

  claim third.is_in_time_after(revised, tag, first)
}

proof fn accounts_for_revision(
  before: Schedule,
  after: Schedule,
  revision: Revision,
  losses: Losses,
) {
  spec revised = revision.revised

  require after.is_revision_of(before, revision, losses)

  claim after.accounts_for_slots()

  was = before.plan.timelines[revised.id]
  prove every slot in was.slots.items() + was.overflow {
    slot.tag.id < before.next_id and is_owned(slot, revised.id, before.entries.get(slot.tag))
  } by {
    prove was.overflow == overflow(before.plan.timelines, revised.id)
    prove was.overflow.has(slot) or holds(before.plan.timelines, revised.id, slot)
  }

  prove after.overflows_only_when_sent()
}

proof fn revision_remembers_sent(
  before: Schedule,
  after: Schedule,
  revision: Revision,
  losses: Losses,
) {
  spec revised = revision.revised

  require after.is_revision_of(before, revision, losses)

  claim after.remembers_sent(before)

  kept = after.plan.timelines[revised.id]
  prove every slot: Slot {
    if revision.is_own and before.has_sent(revised.id, slot) {
      room.counts(after.plan.timelines, revised.id, slot.tag, slot.size)
    }
  } by {
    prove revision.has_sent(slot) and kept.has_kept(slot, revision)
    if (kept.slots.items() + kept.overflow).first_where(each => timeline.stands_for(each, slot))
        is some(each) {
      prove holds(after.plan.timelines, revised.id, each)
        or overflow(after.plan.timelines, revised.id).has(each)
    }
  }
}

proof fn fails_for_a_reason(
  before: Schedule,
  after: Schedule,
  revision: Revision,
  losses: Losses,
  tag: Tag,
) {
  spec revised = revision.revised

  require after.is_revision_of(before, revision, losses)
  require losses.failed.has(tag)

  claim not before.depends_on(tag, revised.id) or before.is_broken_by(tag, revised)

  was = before.plan.timelines[revised.id]
  prove every slot in was.slots.items() { holds(before.plan.timelines, revised.id, slot) }
  prove every slot in was.slots.items() {
    if slot.tag == tag and revision.rules_out(slot) and before.depends_on(tag, revised.id) {
      before.is_broken_by(tag, revised)
    }
  } by {
    is_ruled_out_for_a_reason(before, revision, slot)
  }

  prove every slot in was.slots.items() {
    if revision.has_sent(slot) { not before.entries.has(slot.tag) }
  }

  prove if revision.is_own and was.is_squeezed(revision) and revised.rate >= was.contact.rate {
    before.squeezes_sent(revised)
  }
}

proof fn is_ruled_out_for_a_reason(schedule: Schedule, revision: Revision, slot: Slot) {
  spec revised = revision.revised

  require schedule.is_described_by(revision) and schedule.depends_on(slot.tag, revised.id)
  require holds(schedule.plan.timelines, revised.id, slot) and revision.rules_out(slot)
  require is_owned(slot, revised.id, schedule.entries.get(slot.tag))

  claim schedule.is_broken_by(slot.tag, revised)

  prove if revision.makes_late(slot) { schedule.is_made_late_by(slot.tag, revised) } by {
    prove schedule.is_its_crossing(revision.crossings[slot.tag], slot.tag, revised.id)
  }
}

proof fn is_kept_in_time(
  before: Schedule,
  after: Schedule,
  revision: Revision,
  losses: Losses,
  tag: Tag,
) {
  spec revised = revision.revised

  require after.is_revision_of(before, revision, losses)

  claim losses.failed.has(tag) or after.keeps_its_time(tag, revised, before)

  if not losses.failed.has(tag)
      and after.status(tag) is some(:released(route))
      and route.hops[0].contact == revised.id {
    hop = route.hops[0]
    prove before.has_its_room(tag)
    prove every slot: Slot {
      if is_time_for(before.plan.timelines, hop, tag, slot) {
        keeps_time_for(after.plan.timelines, hop, tag)
          and has_time_for(revised, hop, slot.size)
          and after.is_in_time_after(revised, tag, before)
      }
    } by {
      timeline.keeps_its_turn(slot.start - slot.lag, hop.departs, revision.was, revised)
      prove after.plan.timelines[revised.id].has_refitted(slot, revision)
      prove every refitted in after.plan.timelines[revised.id].slots.items() {
        if timeline.is_refitted(refitted, slot, revision) {
          is_time_for(after.plan.timelines, hop, tag, refitted)
            and has_time_for(revised, hop, slot.size)
            and after.is_in_time_after(revised, tag, before)
        }
      } by {
        prove before.is_deadline(revision.crossings[tag].deadline, tag)
      }
    }
  }
}
