// The terms and facts that only the proofs inside schedule.stet need. Nothing here runs.
part of schedule

// What holds between calls.
pub spec fn Schedule.is_settled(self) -> Bool {
  @is_sound() and @is_up_to_date() and @flags_rightly()
}

// Whether each flagged message is still to have its turn, or has no route and outranks or equals
// all who are. Those can only free room that it could have taken anyway.
spec fn Schedule.overlooks_nobody(self, turns: [Turn]) -> Bool {
  every id: Int {
    if @status(id) is some(:flagged) and not any turn in turns { turn.id == id } {
      @has_no_route(id) and every turn in turns { turn.priority <= priority_of(@entries, id) }
    }
  }
}

// Whether no message of at least some priority has come to be flagged while it has a route.
spec fn Schedule.flags_as_rightly(self, before: Schedule, priority: Int) -> Bool {
  every id: Int {
    if priority_of(@entries, id) >= priority and before.is_rightly_flagged(id) {
      @is_rightly_flagged(id)
    }
  }
}

spec fn Schedule.all_have(self, turns: [Turn], priority: Int) -> Bool {
  every turn in turns {
    @entries.has(turn.id) and priority_of(@entries, turn.id) == priority
  }
}

// Whether a release is its message's first hop, on a contact from here that's open now.
pub spec fn Schedule.may_send(self, release: Release) -> Bool {
  @status(release.id) is some(:released(route))
    and route.hops[0] == release.hop
    and terms(@plan.timelines, release.hop.contact) is some(contact)
    and contact.from == @station
    and contact.start <= @now < contact.end
}

// Whether a message has its room, leaving aside one contact.
spec fn Schedule.has_its_other_room(self, id: Int, contact: Str) -> Bool {
  if @entries.get(id) is some(entry) and entry.status is :booked(route) {
    route.hops[0].from == @station and every hop in route.hops {
      hop.contact == contact or carries(@plan.timelines, hop, entry.request(id))
    }
  } else {
    true
  }
}

// Whether a message depends on a first contact that has closed.
spec fn Schedule.is_stranded(self, id: Int) -> Bool {
  @status(id) is some(:booked(route) | :released(route))
    and terms(@plan.timelines, route.hops[0].contact) is some(contact)
    and contact.end <= @now
}

// Whether it has the same messages, and has lost no notice.
spec fn Schedule.follows(self, before: Schedule) -> Bool {
  has_same_messages(before.entries, @entries) and before.notices.is_prefix_of(@notices)
}

spec fn Schedule.follows_fairly(self, before: Schedule) -> Bool {
  @follows(before) and every id: Int { @is_fair_to(id, before) }
}

spec fn Schedule.is_same_or_released(self, before: Schedule, id: Int, released: [Release]) -> Bool {
  @status(id) == before.status(id)
    or (before.status(id) is some(:booked(route))
      and @status(id) is some(:released(same))
      and same == route
      and any release in released { release.id == id })
}

spec fn Schedule.is_same_or_rebooked(self, before: Schedule, id: Int) -> Bool {
  @status(id) == before.status(id) or (@status(id) is not some(:released(_)) and @is_ahead(id))
}

// Whether a message is still booked, and arrives at most some time later than it did.
spec fn Schedule.is_put_off(self, id: Int, before: Schedule, by: Duration) -> Bool {
  before.status(id) is some(:booked(was))
    and @status(id) is some(:booked(route))
    and route.arrives() <= was.arrives() + by
}

spec fn Schedule.only_rebooks(self, before: Schedule) -> Bool {
  every id: Int { @is_same_or_rebooked(before, id) }
}

// Whether a line has only flagged messages, up to some priority.
spec fn Schedule.is_line(self, turns: [Turn], up_to: Int) -> Bool {
  is_orderly(turns) and every turn in turns { @is_waiting(turn) and turn.priority <= up_to }
}

spec fn Schedule.is_waiting(self, turn: Turn) -> Bool {
  @status(turn.id) is some(:flagged) and turn.priority == priority_of(@entries, turn.id)
}

spec fn is_orderly(turns: [Turn]) -> Bool {
  opaque
  is_heap(turns, goes_first) and every id: Int { turns.count(turn => turn.id == id) <= 1 }
}

spec fn has_same_messages(before: Map<Int, Entry>, after: Map<Int, Entry>) -> Bool {
  every id: Int { before.get(id)?.message == after.get(id)?.message }
}

// Whether the messages that have expired, and no others, have been moved to a list.
spec fn is_expiry(
  before: Map<Int, Entry>,
  after: Map<Int, Entry>,
  now: Moment,
  expired: [(Int, Message)],
) -> Bool {
  (every each in expired {
    before.get(each.0)?.message == each.1 and each.1.expires <= now
  })
    and every id: Int {
      if before.get(id) is some(entry) and entry.message.expires <= now {
        not after.has(id) and expired.has((id, entry.message))
      } else {
        after.get(id)?.message == before.get(id)?.message
      }
    }
}

spec fn outranks(entries: Map<Int, Entry>, id: Int, others: [Int]) -> Bool {
  every other in others { priority_of(entries, other) < priority_of(entries, id) }
}

spec fn is_increasing(ids: [Int]) -> Bool {
  every j in 0..ids.size {
    every i in 0..j { ids[i] < ids[j] }
  }
}

proof fn keeps_its_room(before: Schedule, after: Schedule, id: Int) {
  require before.has_its_room(id) and after.station == before.station
  require after.entries.get(id) == before.entries.get(id)
  require if after.status(id) is some(:booked(route)) {
    every hop in route.hops {
      keeps_slots(before.plan.timelines, after.plan.timelines, hop.contact, id)
    }
  }

  require if after.status(id) is some(:released(route)) {
    terms(after.plan.timelines, route.hops[0].contact)
      == terms(before.plan.timelines, route.hops[0].contact)
  }

  claim after.has_its_room(id)

  if after.entries.get(id) is some(entry) and entry.status is :booked(route) {
    prove every hop in route.hops { carries(after.plan.timelines, hop, entry.request(id)) }
  }
}

proof fn keeps_its_other_room(before: Schedule, after: Schedule, id: Int, contact: Str) {
  require before.has_its_room(id) and after.station == before.station
  require after.entries.get(id) == before.entries.get(id)
  require every other: Text {
    other == contact or keeps_slots(before.plan.timelines, after.plan.timelines, other, id)
  }

  claim after.has_its_other_room(id, contact)

  if after.entries.get(id) is some(entry) and entry.status is :booked(route) {
    prove every hop in route.hops {
      hop.contact == contact or carries(after.plan.timelines, hop, entry.request(id))
    }
  }
}

pub proof fn Schedule.good_news_breaks_nobody(self, revised: Contact) {
  require @is_sound()
  claim if terms(@plan.timelines, revised.id) is some(was) and timeline.is_no_worse(revised, was) {
    @added_delay(revised) == 0s and every id: Int {
      not @is_broken_by(id, revised)
        and every winner: Int { not @must_give_way(id, winner, revised) }
    }
  }

  if @plan.timelines.get(revised.id) is some(was) and timeline.is_no_worse(revised, was.contact) {
    prove every slot in was.slots { timeline.outlasts(slot, was.contact, revised) } by {
      timeline.outlasts_good_news(slot, was.contact, revised)
    }

    prove every id: Int { not @is_broken_by(id, revised) } by {
      if @entries.get(id) is some(entry)
          and entry.status is :released(route)
          and route.hops[0].contact == revised.id {
        timeline.good_news_leaves_time(was.contact, revised, route.hops[0], entry.message.size)
      }
    }
  }
}

proof fn hops_are_in_window(schedule: Schedule, id: Int) {
  require schedule.has_its_room(id)
  claim if schedule.entries.get(id) is some(entry) and entry.status is :booked(route) {
    every hop in route.hops {
      terms(schedule.plan.timelines, hop.contact) is some(contact)
        and contact.start <= hop.departs < contact.end
    }
  }

  if schedule.entries.get(id) is some(entry) and entry.status is :booked(route) {
    prove every hop in route.hops {
      terms(schedule.plan.timelines, hop.contact) is some(contact)
        and contact.start <= hop.departs < contact.end
    } by {
      room.departs_in_window(schedule.plan.timelines, hop, entry.request(id))
    }
  }
}

proof fn keeps_its_future(before: Schedule, after: Schedule, id: Int) {
  require before.has_its_room(id) and before.is_ahead(id) and after.station == before.station
  require after.entries.get(id) == before.entries.get(id)
  require room.has_forgotten(before.plan.timelines, after.plan.timelines, before.now)
  require not before.is_stranded(id)
  claim after.has_its_room(id)

  if after.entries.get(id) is some(entry) and entry.status is :booked(route) {
    // No hop is in the past, since the first isn't.
    first_hop_departs_first(route)
    prove every hop in route.hops { carries(after.plan.timelines, hop, entry.request(id)) } by {
      room.is_not_forgotten(
        before.plan.timelines,
        after.plan.timelines,
        before.now,
        hop,
        entry.request(id),
      )
    }
  }
}

proof fn stays_fair(first: Schedule, second: Schedule, third: Schedule) {
  require first.notices.is_prefix_of(second.notices) and third.follows(second)
  claim first.notices.is_prefix_of(third.notices)
  claim every id: Int {
    if second.is_fair_to(id, first) and third.is_fair_to(id, second) { third.is_fair_to(id, first) }
  }
}

proof fn stays_fair_after(revised: Contact, first: Schedule, second: Schedule, third: Schedule) {
  require second.follows(first) and third.follows_fairly(second)
  claim every id: Int {
    if second.is_fair_after(revised, id, first) { third.is_fair_after(revised, id, first) }
  }
}

proof fn can_keep_its_route(before: Schedule, after: Schedule, id: Int) {
  require before.has_its_room(id) and is_freed(before.plan.timelines, after.plan.timelines, id)
  claim if before.entries.get(id) is some(entry)
      and entry.status is :booked(route)
      and before.is_ahead(id) {
    offers(
      after.plan.timelines,
      route,
      before.station,
      entry.message.destination,
      entry.request(id),
      before.now,
    )
  }

  if before.entries.get(id) is some(entry) and entry.status is :booked(route) {
    prove every hop in route.hops {
      room.could_carry(after.plan.timelines, hop, entry.request(id))
    } by {
      room.can_take_again(before.plan.timelines, after.plan.timelines, hop, entry.request(id))
    }
  }
}

proof fn gains_no_route(before: Schedule, after: Schedule, id: Int) {
  require after.station == before.station and after.now >= before.now
  require after.message(id) is none or after.message(id) == before.message(id)
  require keeps_obstacles(
    before.plan.timelines,
    after.plan.timelines,
    priority_of(after.entries, id),
  )
  claim if before.has_no_route(id) { after.has_no_route(id) }

  room.makes_no_room(before.plan.timelines, after.plan.timelines, priority_of(after.entries, id))
}

proof fn still_flags_rightly(before: Schedule, after: Schedule) {
  require before.flags_rightly() and after.station == before.station and after.now >= before.now
  require keeps_obstacles(before.plan.timelines, after.plan.timelines, Int.min_value())
  require every id, entry in after.entries {
    entry.status is not :flagged or before.entries.get(id) == entry
  }

  claim after.flags_rightly()

  prove every id: Int {
    if after.status(id) is some(:flagged) { after.has_no_route(id) }
  } by {
    gains_no_route(before, after, id)
  }
}

proof fn forgetting_makes_no_route(before: Schedule, after: Schedule, id: Int) {
  require after.station == before.station and after.now == before.now
  require after.entries.get(id) == before.entries.get(id)
  require room.has_forgotten(before.plan.timelines, after.plan.timelines, before.now)
  claim if before.has_no_route(id) { after.has_no_route(id) }

  if after.entries.get(id) is some(entry) {
    prove every route: Route {
      if after.offers(route, id, entry.message) { before.offers(route, id, entry.message) }
    } by {
      // No hop is in the past, since the first isn't.
      first_hop_departs_first(route)
      prove every hop in route.hops {
        room.could_carry(before.plan.timelines, hop, entry.request(id))
      } by {
        room.forgetting_makes_no_room(
          before.plan.timelines,
          after.plan.timelines,
          before.now,
          hop,
          entry.request(id),
        )
      }
    }
  }
}
