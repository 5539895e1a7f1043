// Why the search misses nothing. When it stops, no hop from a station that it has reached would get
// anywhere sooner than it already has. So, hop by hop, no route would. Nothing here runs.
part of network

spec fn Network.number(self, station: Str) -> Int {
  if @stations.get(station) is some(number) { number } else { nowhere }
}

// Whether it has a link for each contact, in order of opening.
pub spec fn Network.indexes(self, timelines: Timelines) -> Bool {
  (every position in 0..timelines.size { @has_link(timelines, position) })
    and every links in @links_from { is_by_opening(links) }
}

spec fn Network.has_link(self, timelines: Timelines, position: Int) -> Bool {
  entry = timelines.entry_list().get(position) else return false
  contact = entry.value.contact
  @stations.has(contact.to)
    and @links_from.get(@number(contact.from)) is some(links)
    and any link in links {
      link.timeline == position and link.to == @number(contact.to) and link.opens == contact.start
    }
}

spec fn is_by_opening(links: [Link]) -> Bool {
  every j in 0..links.size {
    every i in 0..j { links[i].opens <= links[j].opens }
  }
}

// Whether each failed search that it remembers could still get nowhere sooner than it did.
pub spec fn Network.has_true_dead_ends(self, timelines: Timelines) -> Bool {
  every dead_end in @dead_ends {
    dead_end.request.may_displace
      and is_reached(dead_end.best, dead_end.origin.station, dead_end.origin.arrives)
      and dead_end.request.deadline == end_of_time
      and @is_complete(timelines, dead_end.request, dead_end.best, nowhere)
  }
}

spec fn is_reached(best: [Visit?], station: Int, time: Moment) -> Bool {
  0 <= station < best.size and best[station] is some(visit) and visit.arrives <= time
}

// Whether there's nothing to gain by getting to a station at some time.
spec fn is_matched(best: [Visit?], destination: Int, station: Int, time: Moment) -> Bool {
  is_reached(best, station, time) or is_reached(best, destination, time)
}

spec fn Network.is_complete(
  self,
  timelines: Timelines,
  request: Request,
  best: [Visit?],
  destination: Int,
) -> Bool {
  every station in 0..best.size {
    if best[station] is some(visit) {
      visit.station == station and @has_explored(timelines, request, best, destination, visit)
    }
  }
}

spec fn Network.has_explored(
  self,
  timelines: Timelines,
  request: Request,
  best: [Visit?],
  destination: Int,
  visit: Visit,
) -> Bool {
  every hop: Hop {
    if @can_follow(timelines, request, visit, hop) {
      is_matched(best, destination, @number(hop.to), hop.arrives)
    }
  }
}

spec fn Network.can_follow(
  self,
  timelines: Timelines,
  request: Request,
  visit: Visit,
  hop: Hop,
) -> Bool {
  could_carry(timelines, hop, request)
    and @number(hop.from) == visit.station
    and visit.arrives <= hop.departs
    and hop.arrives <= request.deadline
}

spec fn has_tried(
  timelines: Timelines,
  request: Request,
  best: [Visit?],
  destination: Int,
  visit: Visit,
  link: Link,
) -> Bool {
  every hop: Hop {
    if is_on_link(timelines, request, hop, link)
        and visit.arrives <= hop.departs
        and hop.arrives <= request.deadline {
      is_matched(best, destination, link.to, hop.arrives)
    }
  }
}

spec fn is_on_link(timelines: Timelines, request: Request, hop: Hop, link: Link) -> Bool {
  timelines.entry_list().get(link.timeline) is some(entry)
    and entry.value.could_carry(hop, request)
    and max(link.opens, hop.departs) < hop.arrives
}

// Whether the only changes to a search are better visits, which are waiting to be explored.
spec fn is_progress(
  best_before: [Visit?],
  frontier_before: [Visit],
  best: [Visit?],
  frontier: [Visit],
  request: Request,
) -> Bool {
  best.size == best_before.size
    and (every visit in frontier_before { frontier.has(visit) })
    and every station in 0..best.size {
      best[station] == best_before[station]
        or (best[station] is some(visit)
          and visit.station == station
          and visit.arrives <= (best_before[station]?.arrives else request.deadline)
          and frontier.has(visit))
    }
}

proof fn Network.links_hop(self, timelines: Timelines, hop: Hop, request: Request) {
  require @indexes(timelines) and could_carry(timelines, hop, request)
  claim @stations.has(hop.from) and @stations.has(hop.to)
  claim @links_from.get(@number(hop.from)) is some(links) and any link in links {
    link.to == @number(hop.to) and is_on_link(timelines, request, hop, link)
  }
}

// A complete search keeps up with a route, as far as the hop at `last`.
proof fn Network.follow(
  self,
  timelines: Timelines,
  request: Request,
  best: [Visit?],
  destination: Int,
  route: Route,
  last: Int,
) {
  require @is_complete(timelines, request, best, destination) and 0 <= last < route.hops.size
  require is_reached(best, @number(route.hops[0].from), route.departs())
  require route.arrives() <= request.deadline
  require every hop in route.hops { could_carry(timelines, hop, request) }
  claim is_matched(best, destination, @number(route.hops[last].to), route.hops[last].arrives)

  last_hop_arrives_last(route, last)
  if last > 0 {
    @follow(timelines, request, best, destination, route, last - 1)
  }
}

pub proof fn Network.keeps_dead_ends(self, before: Timelines, after: Timelines) {
  require @has_true_dead_ends(before) and room.keeps_obstacles(before, after, Int.min_value())
  claim @has_true_dead_ends(after)

  room.makes_no_room(before, after, Int.min_value())
}
