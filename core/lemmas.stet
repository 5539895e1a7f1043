// Facts that the proofs about a schedule use.
part of schedule

proof fn keeps_its_room(before: Schedule, after: Schedule, id: Int) {
  require before.has_its_room(id) and after.station == before.station
  require after.entries.get(id) == before.entries.get(id)
  require if after.status(id) is some(:booked(route)) {
    every hop in route.hops {
      keeps_slots(before.plan.timelines, after.plan.timelines, hop.contact, id)
    }
  }

  claim after.has_its_room(id)

  if after.entries.get(id) is some(entry) and entry.status is :booked(route) {
    prove every hop in route.hops { carries(after.plan.timelines, hop, entry.request(id)) }
  }
}

proof fn hops_are_in_window(schedule: Schedule, id: Int) {
  require schedule.has_its_room(id)
  claim if schedule.status(id) is some(:booked(route)) {
    every hop in route.hops {
      terms(schedule.plan.timelines, hop.contact) is some(contact)
        and contact.start <= hop.departs < contact.end
    }
  }

  if schedule.entries.get(id) is some(entry) and entry.status is :booked(route) {
    prove every hop in route.hops {
      terms(schedule.plan.timelines, hop.contact) is some(contact)
        and contact.start <= hop.departs < contact.end
    } by {
      room.departs_in_window(schedule.plan.timelines, hop, entry.request(id))
    }
  }
}

proof fn keeps_its_future(before: Schedule, after: Schedule, id: Int) {
  require before.has_its_room(id) and before.is_ahead(id) and after.station == before.station
  require after.entries.get(id) == before.entries.get(id)
  require room.has_forgotten(before.plan.timelines, after.plan.timelines, before.now)
  claim after.has_its_room(id)

  if after.entries.get(id) is some(entry) and entry.status is :booked(route) {
    prove every hop in route.hops { carries(after.plan.timelines, hop, entry.request(id)) } by {
      room.is_not_forgotten(
        before.plan.timelines,
        after.plan.timelines,
        before.now,
        hop,
        entry.request(id),
      )
    }
  }
}

proof fn stays_fair(first: Schedule, second: Schedule, third: Schedule) {
  require first.notices.is_prefix_of(second.notices) and third.follows_fairly(second)
  claim first.notices.is_prefix_of(third.notices)
  claim every id: Int {
    if second.is_fair_to(id, first) { third.is_fair_to(id, first) }
  }
}

proof fn can_keep_its_route(before: Schedule, after: Schedule, id: Int) {
  require before.has_its_room(id) and is_freed(before.plan.timelines, after.plan.timelines, id)
  claim if before.entries.get(id) is some(entry)
      and entry.status is :booked(route)
      and before.is_ahead(id) {
    offers(
      after.plan.timelines,
      route,
      before.station,
      entry.message.destination,
      entry.request(id),
      before.now,
    )
  }

  if before.entries.get(id) is some(entry) and entry.status is :booked(route) {
    prove every hop in route.hops {
      room.could_carry(after.plan.timelines, hop, entry.request(id))
    } by {
      room.can_take_again(before.plan.timelines, after.plan.timelines, hop, entry.request(id))
    }
  }
}

proof fn gains_no_route(before: Schedule, after: Schedule, id: Int) {
  require after.station == before.station and after.now >= before.now
  require after.message(id) is none or after.message(id) == before.message(id)
  require keeps_obstacles(
    before.plan.timelines,
    after.plan.timelines,
    priority_of(after.entries, id),
  )
  claim if before.has_no_route(id) { after.has_no_route(id) }

  room.makes_no_room(before.plan.timelines, after.plan.timelines, priority_of(after.entries, id))
}

proof fn still_flags_rightly(before: Schedule, after: Schedule) {
  require before.flags_rightly() and after.station == before.station and after.now >= before.now
  require keeps_obstacles(before.plan.timelines, after.plan.timelines, Int.min_value())
  require every id, entry in after.entries {
    entry.status is not :flagged or before.entries.get(id) == entry
  }

  claim after.flags_rightly()

  prove every id: Int {
    if after.status(id) is some(:flagged) { after.has_no_route(id) }
  } by {
    gains_no_route(before, after, id)
  }
}

proof fn forgetting_makes_no_route(before: Schedule, after: Schedule, id: Int) {
  require after.station == before.station and after.now == before.now
  require after.entries.get(id) == before.entries.get(id)
  require room.has_forgotten(before.plan.timelines, after.plan.timelines, before.now)
  claim if before.has_no_route(id) { after.has_no_route(id) }

  if after.entries.get(id) is some(entry) {
    prove every route: Route {
      if after.offers(route, id, entry.message) { before.offers(route, id, entry.message) }
    } by {
      prove every hop in route.hops {
        room.could_carry(before.plan.timelines, hop, entry.request(id))
      } by {
        room.forgetting_makes_no_room(
          before.plan.timelines,
          after.plan.timelines,
          before.now,
          hop,
          entry.request(id),
        )
      }
    }
  }
}
