// The terms and facts that only the proofs inside schedule.stet need. Nothing here runs.
part of schedule

// What holds between calls.
pub spec fn Schedule.is_settled(self) -> Bool {
  @is_sound() and @is_up_to_date() and @flags_rightly()
}

// Whether each flagged message is still to have its turn, or is rightly flagged and outranks or
// equals all who are. Those can only free room that it could have taken anyway.
spec fn Schedule.overlooks_nobody(self, turns: [Turn]) -> Bool {
  every tag: Tag {
    if @is_without_room(tag) and not any turn in turns { turn.id == tag.id } {
      @is_rightly_flagged(tag)
        and every turn in turns { turn.priority <= priority_of(@entries, tag) }
    }
  }
}

// Whether no message of at least some priority has come to be flagged while it has a route.
spec fn Schedule.flags_as_rightly(self, before: Schedule, priority: Int) -> Bool {
  every tag: Tag {
    if priority_of(@entries, tag) >= priority and before.is_rightly_flagged(tag) {
      @is_rightly_flagged(tag)
    }
  }
}

spec fn Schedule.all_have(self, turns: [Turn], priority: Int) -> Bool {
  every turn in turns { @message(turn.id)?.priority == priority }
}

// Whether a release is its message's first hop, on a contact from here that's open now.
pub spec fn Schedule.may_send(self, release: Release) -> Bool {
  @status(tag_of(release)) is some(:released(route))
    and route.hops[0] == release.hop
    and terms(@plan.timelines, release.hop.contact) is some(contact)
    and contact.from == @station
    and contact.start <= @now < contact.end
}

// Whether a message has its room, leaving aside one contact.
spec fn Schedule.has_its_other_room(self, tag: Tag, contact: Str) -> Bool {
  if @entries.get(tag) is some(entry) and entry.status is :booked(route) {
    route.hops[0].from == @station and every hop in route.hops {
      hop.contact == contact or carries(@plan.timelines, hop, entry.request(tag))
    }
  } else {
    true
  }
}

// Whether a message depends on a first contact that has closed.
spec fn Schedule.is_stranded(self, tag: Tag) -> Bool {
  @status(tag) is some(:booked(route) | :released(route))
    and terms(@plan.timelines, route.hops[0].contact) is some(contact)
    and contact.end <= @now
}

// Whether it has the same messages, and has lost no notice.
spec fn Schedule.follows(self, before: Schedule) -> Bool {
  identical(@messages, before.messages)
    and has_same_parcels(before.entries, @entries)
    and before.notices.is_prefix_of(@notices)
}

spec fn Schedule.follows_fairly(self, before: Schedule) -> Bool {
  @follows(before)
    and keeps_firm(before.plan.timelines, @plan.timelines)
    and every tag: Tag { @is_fair_to(tag, before) }
}

spec fn Schedule.is_same_or_released(
  self,
  before: Schedule,
  tag: Tag,
  released: [Release],
) -> Bool {
  @status(tag) == before.status(tag)
    or (before.status(tag) is some(:booked(route))
      and @status(tag) is some(:released(same))
      and same == route
      and any release in released { tag_of(release) == tag })
}

spec fn Schedule.is_same_or_rebooked(self, before: Schedule, tag: Tag) -> Bool {
  @status(tag) == before.status(tag) or (@status(tag) is not some(:released(_)) and @is_ahead(tag))
}

// Whether a message is still booked, and arrives at most some time later than it did.
spec fn Schedule.is_put_off(self, tag: Tag, before: Schedule, by: Duration) -> Bool {
  before.status(tag) is some(:booked(was))
    and @status(tag) is some(:booked(route))
    and route.arrives() <= was.arrives() + by
}

spec fn Schedule.only_rebooks(self, before: Schedule) -> Bool {
  every tag: Tag { @is_same_or_rebooked(before, tag) }
}

// Whether a line has only messages that are held, up to some priority.
spec fn Schedule.is_line(self, turns: [Turn], up_to: Int) -> Bool {
  is_orderly(turns) and every turn in turns { @is_waiting(turn) and turn.priority <= up_to }
}

spec fn Schedule.is_waiting(self, turn: Turn) -> Bool {
  @message(turn.id)?.priority == turn.priority
}

spec fn Schedule.has_had_its_turn(self, id: Int) -> Bool {
  every tag: Tag { tag.id != id or @is_rightly_flagged(tag) }
}

// Whether a message's booking has changed nobody else, but for waiting parcels of lower priority.
spec fn Schedule.displaces_only(self, before: Schedule, id: Int, losers: [Tag]) -> Bool {
  every other: Tag {
    if losers.has(other) {
      @message(id) is some(winner)
        and priority_of(@entries, other) < winner.priority
        and before.status(other) is some(:booked(_))
        and @is_without_room(other)
    } else {
      other.id == id or @entries.get(other) == before.entries.get(other)
    }
  }
}

// Whether some parcels are booked no later, and nobody else has changed or lost a slot, but for
// some losers below a priority.
spec fn Schedule.has_moved_up(
  self,
  before: Schedule,
  tags: [Tag],
  losers: [Tag],
  priority: Int,
) -> Bool {
  room.keeps_others(before.plan.timelines, @plan.timelines, tags + losers)
    and (every loser in losers { priority_of(@entries, loser) < priority })
    and every tag: Tag {
      if tags.has(tag) {
        @is_put_off(tag, before, 0s)
      } else if losers.has(tag) {
        before.status(tag) is some(:booked(_)) and @is_without_room(tag)
      } else {
        @entries.get(tag) == before.entries.get(tag)
      }
    }
}

spec fn Schedule.is_unchanged(self, before: Schedule) -> Bool {
  identical(@entries, before.entries)
    and plan.differ_only_in(before.plan.timelines, @plan.timelines, [])
    and @notices == before.notices
}

spec fn is_orderly(turns: [Turn]) -> Bool {
  opaque
  is_heap(turns, goes_first)
}

spec fn has_same_parcels(before: Map<Tag, Entry>, after: Map<Tag, Entry>) -> Bool {
  every tag: Tag { before.get(tag)?.parcel == after.get(tag)?.parcel }
}

// Whether the messages that have expired, and no others, have been moved to a list.
spec fn is_expiry(
  before: Map<Int, Message>,
  after: Map<Int, Message>,
  now: Moment,
  expired: [Expiry],
) -> Bool {
  (every each in expired {
    before.get(each.id) == each.message and each.message.expires <= now
  })
    and every id: Int {
      if before.get(id) is some(message) and message.expires <= now {
        not after.has(id) and any gone in expired { gone.id == id }
      } else {
        after.get(id) == before.get(id)
      }
    }
}

spec fn outranks(entries: Map<Tag, Entry>, tag: Tag, others: [Tag]) -> Bool {
  every other in others { priority_of(entries, other) < priority_of(entries, tag) }
}

spec fn is_increasing(tags: [Tag]) -> Bool {
  every j in 0..tags.size {
    every i in 0..j { tags[i] < tags[j] }
  }
}

proof fn keeps_its_room(before: Schedule, after: Schedule, tag: Tag) {
  require before.has_its_room(tag) and after.station == before.station
  require after.entries.get(tag) == before.entries.get(tag)
  require if after.status(tag) is some(:booked(route)) {
    every hop in route.hops {
      keeps_slots(before.plan.timelines, after.plan.timelines, hop.contact, tag)
    }
  }

  require if after.status(tag) is some(:released(route)) {
    terms(after.plan.timelines, route.hops[0].contact)
        == terms(before.plan.timelines, route.hops[0].contact)
      and keeps_slots(before.plan.timelines, after.plan.timelines, route.hops[0].contact, tag)
  }

  claim after.has_its_room(tag)

  if after.entries.get(tag) is some(entry) and entry.status is :booked(route) {
    prove every hop in route.hops { carries(after.plan.timelines, hop, entry.request(tag)) }
  }
}

proof fn keeps_its_other_room(before: Schedule, after: Schedule, tag: Tag, contact: Str) {
  require before.has_its_room(tag) and after.station == before.station
  require after.entries.get(tag) == before.entries.get(tag)
  require every other: Text {
    other == contact or keeps_slots(before.plan.timelines, after.plan.timelines, other, tag)
  }

  claim after.has_its_other_room(tag, contact)

  if after.entries.get(tag) is some(entry) and entry.status is :booked(route) {
    prove every hop in route.hops {
      hop.contact == contact or carries(after.plan.timelines, hop, entry.request(tag))
    }
  }
}

pub proof fn Schedule.good_news_breaks_nobody(self, revised: Contact) {
  require @is_sound()
  claim if terms(@plan.timelines, revised.id) is some(was) and timeline.is_no_worse(revised, was) {
    @added_delay(revised) == 0s and every tag: Tag {
      not @is_broken_by(tag, revised)
        and every winner: Int { not @must_give_way(tag, winner, revised) }
    }
  }

  if @plan.timelines.get(revised.id) is some(was) and timeline.is_no_worse(revised, was.contact) {
    prove every slot in was.slots.items() { timeline.outlasts(slot, was.contact, revised) } by {
      timeline.outlasts_good_news(slot, was.contact, revised)
    }

    prove every tag: Tag { not @is_broken_by(tag, revised) } by {
      if @entries.get(tag) is some(entry)
          and entry.status is :released(route)
          and route.hops[0].contact == revised.id {
        timeline.good_news_leaves_time(was.contact, revised, route.hops[0], entry.parcel.size)
      }
    }
  }
}

proof fn has_to_give_way(before: Schedule, loss: Displacement, revised: Contact, late: Set<Tag>) {
  require before.accounts_for_slots() and every _ in late { before.added_delay(revised) > 0s }
  require before.plan.timelines.get(revised.id) is some(was)
    and timeline.is_allowed(loss, was, revised, late)
  claim before.must_give_way(loss.loser, loss.winner.id, revised)
}

proof fn hops_are_in_window(schedule: Schedule, tag: Tag) {
  require schedule.has_its_room(tag)
  claim if schedule.entries.get(tag) is some(entry) and entry.status is :booked(route) {
    every hop in route.hops {
      terms(schedule.plan.timelines, hop.contact) is some(contact)
        and contact.start <= hop.departs < contact.end
    }
  }

  if schedule.entries.get(tag) is some(entry) and entry.status is :booked(route) {
    prove every hop in route.hops {
      terms(schedule.plan.timelines, hop.contact) is some(contact)
        and contact.start <= hop.departs < contact.end
    } by {
      room.departs_in_window(schedule.plan.timelines, hop, entry.request(tag))
    }
  }
}

proof fn keeps_its_future(before: Schedule, after: Schedule, tag: Tag) {
  require before.has_its_room(tag) and before.is_ahead(tag) and after.station == before.station
  require after.entries.get(tag) == before.entries.get(tag)
  require room.has_forgotten(
    before.plan.timelines, after.plan.timelines, before.station, before.now,
  )
  require not before.is_stranded(tag)
  claim after.has_its_room(tag)

  if after.entries.get(tag) is some(entry) and entry.status is :booked(route) {
    // No hop is in the past, since the first isn't.
    first_hop_departs_first(route)
    prove every hop in route.hops { carries(after.plan.timelines, hop, entry.request(tag)) } by {
      room.is_not_forgotten(
        before.plan.timelines,
        after.plan.timelines,
        before.station,
        before.now,
        hop,
        entry.request(tag),
      )
    }
  }
}

pub proof fn stays_cut_rightly(before: Schedule, after: Schedule, id: Int) {
  require before.is_cut_rightly()
  require every other: Int {
    after.message(other) == before.message(other) or (other == id and after.message(id) is none)
  }

  require every tag: Tag {
    after.parcel(tag) == before.parcel(tag) or (tag.id == id and after.parcel(tag) is none)
  }

  require after.messages.has(id) == after.has_unsent(id)
  claim after.is_cut_rightly()

  // Without these steps, a program that imports the package can't prove this.
  prove every tag: Tag {
    if after.parcel(tag) is not none {
      after.has_unsent(tag.id) and after.message(tag.id) == before.message(tag.id)
    }
  }

  // The other messages keep the parcels that they had.
  prove every other: Int {
    if other != id and after.message(other) is not none {
      before.has_unsent(other) and after.has_unsent(other)
    }
  }
}

proof fn stays_fair(first: Schedule, second: Schedule, third: Schedule) {
  require first.notices.is_prefix_of(second.notices) and third.follows(second)
  claim first.notices.is_prefix_of(third.notices)
  claim every tag: Tag {
    if second.is_fair_to(tag, first) and third.is_fair_to(tag, second) {
      third.is_fair_to(tag, first)
    }
  }
}

proof fn stays_fair_after(revised: Contact, first: Schedule, second: Schedule, third: Schedule) {
  require second.follows(first) and third.follows_fairly(second)
  claim every tag: Tag {
    if second.is_fair_after(revised, tag, first) { third.is_fair_after(revised, tag, first) }
  }
}

proof fn stays_in_time(
  revised: Contact,
  tag: Tag,
  first: Schedule,
  second: Schedule,
  third: Schedule,
) {
  require second.is_in_time_after(revised, tag, first)
  require has_same_terms(second.plan.timelines, third.plan.timelines)
  require if third.status(tag) is some(:released(_)) {
    third.status(tag) == second.status(tag) and every slot: Slot {
      if holds(second.plan.timelines, revised.id, slot) and slot.tag == tag and slot.is_firm {
        holds(third.plan.timelines, revised.id, slot)
      }
    }
  }

  claim third.is_in_time_after(revised, tag, first)
}

// Whether a released message has to cross its first hop by some time, and needn't any sooner.
spec fn Schedule.is_its_deadline(self, time: Moment, tag: Tag) -> Bool {
  @is_deadline(time, tag)
    and @entries.get(tag) is some(entry)
    and entry.status is :released(route)
    and time >= first_deadline(route, entry.parcel.expires)
}

spec fn Schedule.is_released_over(self, tag: Tag, contact: Str) -> Bool {
  @status(tag) is some(:released(route)) and route.takes(contact)
}

// Whether a message, if it's released on a revised contact, has its time there, and that's in time.
spec fn Schedule.keeps_its_time(self, tag: Tag, revised: Contact, before: Schedule) -> Bool {
  if @status(tag) is some(:released(route)) and route.hops[0].contact == revised.id {
    keeps_time_for(@plan.timelines, route.hops[0], tag) and @is_in_time_after(revised, tag, before)
  } else {
    true
  }
}

// Whether the only change is a revision of a contact from this station, which was told the truth.
spec fn Schedule.is_own_revision(
  self,
  before: Schedule,
  revised: Contact,
  change: Revision,
  lost: [Tag],
) -> Bool {
  before.is_sound()
    and identical(self, Schedule { ..before, plan: @plan })
    and (every id: Text {
      id == revised.id or @plan.timelines.get(id) == before.plan.timelines.get(id)
    })
    and (every tag: Tag {
      change.released.has(tag) == before.is_released_over(tag, revised.id)
    })
    and (every tag, deadline in change.released { before.is_its_deadline(deadline, tag) })
    and before.plan.timelines.get(revised.id) is some(was)
    and @plan.timelines.get(revised.id) is some(after)
    and (was.contact, after.contact, was.contact.from) == (change.was, revised, @station)
    and after.is_revision_of(was, change, lost)
}

proof fn accounts_for_revision(
  before: Schedule,
  after: Schedule,
  revised: Contact,
  change: Revision,
  lost: [Tag],
) {
  require after.is_own_revision(before, revised, change, lost)
  claim after.accounts_for_slots()

  was = before.plan.timelines[revised.id]
  prove every slot in was.slots.items() + was.overflow {
    slot.tag.id < before.next_id and is_owned(slot, revised.id, before.entries.get(slot.tag))
  } by {
    prove was.overflow == overflow(before.plan.timelines, revised.id)
    prove was.overflow.has(slot) or holds(before.plan.timelines, revised.id, slot)
  }

  prove after.overflows_only_when_sent()
}

proof fn revision_remembers_sent(
  before: Schedule,
  after: Schedule,
  revised: Contact,
  change: Revision,
  lost: [Tag],
) {
  require after.is_own_revision(before, revised, change, lost)
  claim after.remembers_sent(before)

  kept = after.plan.timelines[revised.id]
  prove every slot: Slot {
    if before.has_sent(revised.id, slot) {
      room.counts(after.plan.timelines, revised.id, slot.tag, slot.size)
    }
  } by {
    prove change.has_sent(slot) and kept.has_kept(slot, change)
    if (kept.slots.items() + kept.overflow).first_where(each => timeline.stands_for(each, slot))
        is some(each) {
      prove holds(after.plan.timelines, revised.id, each)
        or overflow(after.plan.timelines, revised.id).has(each)
    }
  }
}

proof fn loses_for_a_reason(
  before: Schedule,
  after: Schedule,
  revised: Contact,
  change: Revision,
  lost: [Tag],
  tag: Tag,
) {
  require after.is_own_revision(before, revised, change, lost)
  require lost.has(tag)
  claim not before.depends_on(tag, revised.id)
    or change.failed.has(tag)
    or before.is_broken_by(tag, revised)

  was = before.plan.timelines[revised.id]
  prove every slot in was.slots.items() { holds(before.plan.timelines, revised.id, slot) }
  prove every slot in was.slots.items() {
    if slot.tag == tag and timeline.is_failed(slot, revised, change) {
      not before.depends_on(tag, revised.id)
        or change.failed.has(tag)
        or before.is_broken_by(tag, revised)
    }
  }

  prove if was.is_squeezed(revised, change) and revised.rate >= was.contact.rate {
    before.squeezes_sent(revised)
  }
}

proof fn is_kept_in_time(
  before: Schedule,
  after: Schedule,
  revised: Contact,
  change: Revision,
  lost: [Tag],
  tag: Tag,
) {
  require after.is_own_revision(before, revised, change, lost)
  claim lost.has(tag) or after.keeps_its_time(tag, revised, before)

  if not lost.has(tag)
      and after.status(tag) is some(:released(route))
      and route.hops[0].contact == revised.id {
    hop = route.hops[0]
    prove before.has_its_room(tag)
    prove every slot: Slot {
      if is_time_for(before.plan.timelines, hop, tag, slot) {
        keeps_time_for(after.plan.timelines, hop, tag)
          and after.is_in_time_after(revised, tag, before)
      }
    } by {
      timeline.keeps_its_turn(slot.start - slot.lag, hop.departs, change.was, revised)
      prove after.plan.timelines[revised.id].has_refitted(slot, change)
      prove every place in after.plan.timelines[revised.id].slots.items() {
        if timeline.is_refitted(place, slot, revised, change) {
          is_time_for(after.plan.timelines, hop, tag, place)
            and after.is_in_time_after(revised, tag, before)
        }
      } by {
        prove before.is_deadline(change.released[tag], tag)
      }
    }
  }
}

// Whether the slots of the messages that had been sent are all as they were.
spec fn Schedule.leaves_sent(self, before: Schedule) -> Bool {
  has_same_terms(before.plan.timelines, @plan.timelines) and every id: Text {
    every slot: Slot {
      if holds(before.plan.timelines, id, slot) and not before.entries.has(slot.tag) {
        holds(@plan.timelines, id, slot)
      }
    }
  }
}

proof fn still_remembers_sent(first: Schedule, second: Schedule, third: Schedule) {
  require second.remembers_sent(first)
    and third.leaves_sent(second)
    and third.station == second.station
  require every tag: Tag { first.entries.has(tag) or not second.entries.has(tag) }
  claim third.remembers_sent(first)
}

proof fn can_keep_its_route(before: Schedule, after: Schedule, tag: Tag) {
  require before.has_its_room(tag) and is_freed(before.plan.timelines, after.plan.timelines, tag)
  claim if before.entries.get(tag) is some(entry)
      and entry.status is :booked(route)
      and before.is_ahead(tag) {
    offers(
      after.plan.timelines,
      route,
      before.station,
      entry.parcel.destination,
      entry.request(tag),
      before.now,
    )
  }

  if before.entries.get(tag) is some(entry) and entry.status is :booked(route) {
    prove every hop in route.hops {
      room.could_carry(after.plan.timelines, hop, entry.request(tag))
    } by {
      room.can_take_again(before.plan.timelines, after.plan.timelines, hop, entry.request(tag))
    }
  }
}

proof fn gains_no_route(before: Schedule, after: Schedule, tag: Tag) {
  require after.station == before.station and after.now >= before.now
  require after.parcel(tag) is none or after.parcel(tag) == before.parcel(tag)
  require keeps_obstacles(
    before.plan.timelines,
    after.plan.timelines,
    priority_of(after.entries, tag),
  )
  claim if before.has_no_route(tag) { after.has_no_route(tag) }

  room.makes_no_room(before.plan.timelines, after.plan.timelines, priority_of(after.entries, tag))
}

proof fn reranking_makes_no_route(before: Schedule, after: Schedule, tag: Tag) {
  require after.station == before.station and after.now == before.now
  require before.parcel(tag) is some(was)
    and after.parcel(tag) is some(parcel)
    and parcel == Parcel { ..was, priority: parcel.priority }
    and parcel.priority <= was.priority
  require room.blocks_as_much(
    before.plan.timelines,
    after.plan.timelines,
    priority_of(before.entries, tag),
  )
  claim if before.has_no_route(tag) { after.has_no_route(tag) }

  room.had_the_room(before.plan.timelines, after.plan.timelines, before.entries[tag].request(tag))
  prove every route: Route {
    if after.offers(route, tag, after.entries[tag].parcel) {
      after.offers(route, tag, before.entries[tag].parcel)
    }
  }
}

proof fn still_flags_rightly(before: Schedule, after: Schedule) {
  require before.flags_rightly() and after.station == before.station and after.now >= before.now
  require keeps_obstacles(before.plan.timelines, after.plan.timelines, Int.min_value())
  require every tag, entry in after.entries {
    entry.status is :released(_) or before.entries.get(tag) == entry
  }

  claim after.flags_rightly()

  prove every tag: Tag {
    if tag.is_whole() and after.is_without_room(tag) { after.has_no_route(tag) }
  } by {
    gains_no_route(before, after, tag)
  }
}

proof fn forgetting_makes_no_route(before: Schedule, after: Schedule, tag: Tag) {
  require after.station == before.station and after.now == before.now
  require after.entries.get(tag) == before.entries.get(tag)
  require room.has_forgotten(
    before.plan.timelines, after.plan.timelines, before.station, before.now,
  )
  claim if before.has_no_route(tag) { after.has_no_route(tag) }

  if after.entries.get(tag) is some(entry) {
    prove every route: Route {
      if after.offers(route, tag, entry.parcel) { before.offers(route, tag, entry.parcel) }
    } by {
      // No hop is in the past, since the first isn't.
      first_hop_departs_first(route)
      prove every hop in route.hops {
        room.could_carry(before.plan.timelines, hop, entry.request(tag))
      } by {
        room.forgetting_makes_no_room(
          before.plan.timelines,
          after.plan.timelines,
          before.station,
          before.now,
          hop,
          entry.request(tag),
        )
      }
    }
  }
}

// A change of priority, and any moves that follow it, give no route to a flagged message that
// hasn't been raised, if it outranks all who had the room.
proof fn is_no_news(
  before: Schedule,
  recorded: Schedule,
  after: Schedule,
  id: Int,
  priority: Int,
  moved: [Tag],
  losers: [Tag],
) {
  require before.accounts_for_slots() and before.flags_rightly()
  require after.station == before.station and after.now == before.now
  require after.is_reranked(before, id, priority) and after.accounts_for_parcels()
  require every tag: Tag { recorded.status(tag) == before.status(tag) }
  require room.is_reranked(before.plan.timelines, recorded.plan.timelines, id, priority)
  require has_same_terms(recorded.plan.timelines, after.plan.timelines)
  require after.has_moved_up(recorded, moved, losers, priority)
  require every tag in moved { tag.id == id and before.status(tag) is some(:booked(_)) }
  claim every tag: Tag {
    if before.has_nothing_to_gain(after, tag, id, losers) { after.is_rightly_flagged(tag) }
  }

  prove every tag: Tag {
    if before.has_nothing_to_gain(after, tag, id, losers)
        and before.entries.has(tag)
        and before.has_no_route(tag) {
      after.has_no_route(tag)
    }
  } by {
    prove every contact: Text {
      every slot: Slot {
        if holds(before.plan.timelines, contact, slot)
            and (slot.is_firm or slot.priority >= priority_of(before.entries, tag)) {
          holds(after.plan.timelines, contact, timeline.reranked(slot, id, priority))
            and (slot.is_firm or slot.tag.id != id)
        }
      }
    }

    room.stays_blocked(
      before.plan.timelines,
      after.plan.timelines,
      id,
      priority,
      priority_of(before.entries, tag),
    )
    reranking_makes_no_route(before, after, tag)
  }
}

// Whether a parcel hasn't been raised, and outranked some losers and any room that a message had
// booked.
spec fn Schedule.has_nothing_to_gain(
  self,
  after: Schedule,
  tag: Tag,
  id: Int,
  losers: [Tag],
) -> Bool {
  priority = priority_of(@entries, tag)
  priority_of(after.entries, tag) <= priority
    and outranks(@entries, tag, losers)
    and (@has_none_booked(id) or (@message(id) is some(message) and message.priority < priority))
}
