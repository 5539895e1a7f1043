// What a change of priority leaves alone, and whom it gives no new route.
part of schedule

// Whether it has the same messages and parcels as before, but for one message's priority.
pub spec fn Schedule.is_reranked(self, before: Schedule, id: Int, priority: Int) -> Bool {
  (every each: Int {
    if each == id and before.message(id) is some(was) {
      @message(each) == Message { ..was, priority }
    } else {
      @message(each) == before.message(each)
    }
  })
    and every tag: Tag {
      if tag.id == id and before.parcel(tag) is some(was) {
        @parcel(tag) == Parcel { ..was, priority }
      } else {
        @parcel(tag) == before.parcel(tag)
      }
    }
}

// Whether a parcel hasn't been raised, and outranked some losers and any room that a message had
// booked.
spec fn Schedule.has_nothing_to_gain(
  self,
  after: Schedule,
  tag: Tag,
  id: Int,
  losers: [Tag],
) -> Bool {
  priority = priority_of(@entries, tag)
  priority_of(after.entries, tag) <= priority
    and outranks(@entries, tag, losers)
    and (@has_none_booked(id) or (@message(id) is some(message) and message.priority < priority))
}

proof fn reranking_makes_no_route(before: Schedule, after: Schedule, tag: Tag) {
  require after.station == before.station and after.now == before.now
  require before.parcel(tag) is some(was)
    and after.parcel(tag) is some(parcel)
    and parcel == Parcel { ..was, priority: parcel.priority }
    and parcel.priority <= was.priority
  require room.blocks_as_much(
    before.plan.timelines,
    after.plan.timelines,
    priority_of(before.entries, tag),
  )
  claim if before.has_no_route(tag) { after.has_no_route(tag) }

  room.had_the_room(before.plan.timelines, after.plan.timelines, before.entries[tag].request(tag))
  prove every route: Route {
    if after.offers(route, tag, after.entries[tag].parcel) {
      after.offers(route, tag, before.entries[tag].parcel)
    }
  }
}

// A change of priority, and any moves that follow it, give no route to a flagged message that
// hasn't been raised, if it outranks all who had the room.
proof fn is_no_news(
  before: Schedule,
  recorded: Schedule,
  after: Schedule,
  id: Int,
  priority: Int,
  moved: [Tag],
  losers: [Tag],
) {
  require before.accounts_for_slots() and before.flags_rightly()
  require after.station == before.station and after.now == before.now
  require after.is_reranked(before, id, priority) and after.accounts_for_parcels()
  require every tag: Tag { recorded.status(tag) == before.status(tag) }
  require room.is_reranked(before.plan.timelines, recorded.plan.timelines, id, priority)
  require has_same_terms(recorded.plan.timelines, after.plan.timelines)
  require after.has_moved_up(recorded, moved, losers, priority)
  require every tag in moved { tag.id == id and before.status(tag) is some(:booked(_)) }
  claim every tag: Tag {
    if before.has_nothing_to_gain(after, tag, id, losers) { after.is_rightly_flagged(tag) }
  }

  prove every tag: Tag {
    if before.has_nothing_to_gain(after, tag, id, losers)
        and before.entries.has(tag)
        and before.has_no_route(tag) {
      after.has_no_route(tag)
    }
  } by {
    prove every contact: Text {
      every slot: Slot {
        if holds(before.plan.timelines, contact, slot)
            and (slot.is_firm or slot.priority >= priority_of(before.entries, tag)) {
          holds(after.plan.timelines, contact, timeline.reranked(slot, id, priority))
            and (slot.is_firm or slot.tag.id != id)
        }
      }
    }

    room.stays_blocked(
      before.plan.timelines,
      after.plan.timelines,
      id,
      priority,
      priority_of(before.entries, tag),
    )
    reranking_makes_no_route(before, after, tag)
  }
}
