// A message is flagged only while it has no timely route.
part of schedule

// Whether a whole message is flagged only while it has no timely route, and a split one's waiting
// pieces all have room, or none has.
pub spec fn Schedule.flags_rightly(self) -> Bool {
  every tag: Tag { @is_rightly_flagged(tag) }
}

spec fn Schedule.is_rightly_flagged(self, tag: Tag) -> Bool {
  not @is_without_room(tag)
    or if tag.is_whole() { @has_no_route(tag) } else { @has_none_booked(tag.id) }
}

spec fn Schedule.is_without_room(self, tag: Tag) -> Bool { @status(tag) is some(:flagged) }

pub spec fn Schedule.lacks_room(self, id: Int) -> Bool {
  any tag: Tag { tag.id == id and @is_without_room(tag) }
}

pub spec fn Schedule.has_none_booked(self, id: Int) -> Bool {
  every tag: Tag { tag.id != id or @status(tag) is not some(:booked(_)) }
}

spec fn Schedule.has_no_route(self, tag: Tag) -> Bool {
  entry = @entries.get(tag) else return true
  every route: Route { not @offers(route, tag, entry.parcel) }
}

// Whether a route would bring a message in on time, in room that's free or that it may take.
pub spec fn Schedule.offers(self, route: Route, tag: Tag, parcel: Parcel) -> Bool {
  Parcel { destination, size, priority, expires } = parcel
  if size <= 0 { return false }
  request = Request { tag, size, priority, deadline: expires }
  offers(@plan.timelines, route, @station, destination, request, @now)
}

proof fn gains_no_route(before: Schedule, after: Schedule, tag: Tag) {
  require after.station == before.station and after.now >= before.now
  require after.parcel(tag) is none or after.parcel(tag) == before.parcel(tag)
  require keeps_obstacles(
    before.plan.timelines,
    after.plan.timelines,
    priority_of(after.entries, tag),
  )
  claim if before.has_no_route(tag) { after.has_no_route(tag) }

  room.makes_no_room(before.plan.timelines, after.plan.timelines, priority_of(after.entries, tag))
}

proof fn still_flags_rightly(before: Schedule, after: Schedule) {
  require before.flags_rightly() and after.station == before.station and after.now >= before.now
  require keeps_obstacles(before.plan.timelines, after.plan.timelines, Int.min_value())
  require every tag, entry in after.entries {
    entry.status is :released(_) or before.entries.get(tag) == entry
  }

  claim after.flags_rightly()

  prove every tag: Tag {
    if tag.is_whole() and after.is_without_room(tag) { after.has_no_route(tag) }
  } by {
    gains_no_route(before, after, tag)
  }
}

proof fn forgetting_makes_no_route(before: Schedule, after: Schedule, tag: Tag) {
  require after.station == before.station and after.now == before.now
  require after.entries.get(tag) == before.entries.get(tag)
  require room.has_forgotten(
    before.plan.timelines, after.plan.timelines, before.station, before.now,
  )
  claim if before.has_no_route(tag) { after.has_no_route(tag) }

  if after.entries.get(tag) is some(entry) {
    prove every route: Route {
      if after.offers(route, tag, entry.parcel) { before.offers(route, tag, entry.parcel) }
    } by {
      // No hop is in the past, since the first isn't.
      first_hop_departs_first(route)
      prove every hop in route.hops {
        room.could_carry(before.plan.timelines, hop, entry.request(tag))
      } by {
        room.forgetting_makes_no_room(
          before.plan.timelines,
          after.plan.timelines,
          before.station,
          before.now,
          hop,
          entry.request(tag),
        )
      }
    }
  }
}
