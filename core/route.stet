import ./timeline { Hop }

// A message's journey. Each hop starts from where the previous one ends, after it has arrived.
pub type Route { pub readonly hops: List<Hop> } where hops.size > 0
  claim is_a_journey(@hops)

pub Route is Equal

pub fn route_of(take hops: List<Hop>) -> Route {
  proved require is_a_journey(hops)

  Route { hops }
}

pub fn Route.first_hop(self) -> read Hop { @hops[0] }

pub fn Route.departs(self) -> Moment { @hops[0].departs }

pub fn Route.arrives(self) -> Moment { @hops[@hops.size - 1].arrives }

// When a message has to be at the far end of a hop: by the next one's departure, or if it's the
// last, by its expiry.
pub fn Route.deadline_of(self, at: Int, expires: Moment) -> Moment {
  @hops.get(at + 1)?.departs else expires
}

pub spec fn Route.takes(self, contact: Str) -> Bool {
  any hop in @hops { hop.contact == contact }
}

pub spec fn is_a_journey(hops: [Hop]) -> Bool {
  (every hop in hops { hop.departs < hop.arrives }) and every i in 1..hops.size {
    hops[i].from == hops[i - 1].to and hops[i].departs >= hops[i - 1].arrives
  }
}

pub spec fn is_timely(route: Route, from: Str, to: Str, now: Moment, deadline: Moment) -> Bool {
  route.hops[0].from == from
    and route.hops[route.hops.size - 1].to == to
    and now <= route.departs()
    and route.arrives() <= deadline
}

pub proof fn first_hop_departs_first(route: Route) {
  claim every i in 0..route.hops.size { route.departs() <= route.hops[i].departs }
}

pub proof fn last_hop_arrives_last(route: Route, at: Int) {
  require 0 <= at < route.hops.size
  decreases route.hops.size - at
  claim route.hops[at].arrives <= route.arrives()

  if at + 1 < route.hops.size { last_hop_arrives_last(route, at + 1) }
}
