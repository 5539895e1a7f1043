// The contacts that a station knows of, and the room that's booked on them.
import ./contact { Contact }
import ./network { Network }
import ./timeline { Hop, Request, Timeline }

// A message's journey. Each hop starts from where the previous one ends, after it has arrived.
pub type Route { pub readonly hops: List<Hop> } where hops.size > 0
  claim is_a_journey(@hops)

pub Route is Equal

pub fn Route.first_hop(self) -> read Hop { @hops[0] }

pub fn Route.departs(self) -> Moment { @hops[0].departs }

pub fn Route.arrives(self) -> Moment { @hops[@hops.size - 1].arrives }

spec fn is_a_journey(hops: [Hop]) -> Bool {
  (every hop in hops { hop.departs < hop.arrives }) and every i in 1..hops.size {
    hops[i].from == hops[i - 1].to and hops[i].departs >= hops[i - 1].arrives
  }
}

pub type Plan { timelines: Map<Text, Timeline>, network: Network }

pub fn Plan.new() -> Plan { Plan { timelines: Map(), network: Network(Map()) } }

pub fn Plan.timeline(self, contact: Str) -> read Timeline? { @timelines.get(contact) }

pub fn Plan.add(edit self, contacts: [Contact]) {
  for contact in contacts { @timelines[contact.id] = Timeline(contact) }
  @network = Network(@timelines)
}

// Returns the messages that lose their slots on the contact.
pub fn Plan.revise(edit self, contact: Contact) -> List<Int> {
  lost = @timelines[contact.id].revise(contact)
  @network = Network(@timelines)
  lost
}

pub fn Plan.remove(edit self, contact: Str) {
  @timelines.swap_remove(contact)
  @network = Network(@timelines)
}

// Books the chain that arrives earliest, or returns none if none arrives by the deadline. The
// messages that lose a slot to it are added to `displaced`, once for each slot.
pub fn Plan.book(
  edit self,
  from: Str,
  to: Str,
  urgent: Request,
  now: Moment,
  edit displaced: List<Int>,
) -> Route? {
  require from != to
  claim if result is some(route) { is_timely(route, from, to, now, urgent.deadline) }

  earliest = try @network.earliest_chain(@timelines, from, to, urgent, now)

  // Nobody is displaced if free room gets it there just as early. The `min` changes nothing, but
  // keeps the proof of the deadline from resting on the search.
  polite = Request {
    ..urgent,
    deadline: min(earliest.arrives, urgent.deadline),
    may_displace: false,
  }

  (chain, request) = match @network.earliest_chain(@timelines, from, to, polite, now) {
    some(free_chain) => (free_chain, polite)
    none => (earliest, urgent)
  }

  var hops = List<Hop>()
  for contact in chain.contacts {
    invariant is_a_journey(hops)
    invariant hops.size == 0 or (hops[0].from == from and hops[0].departs >= now)
    invariant hops.size == 0 or hops[hops.size - 1].arrives <= request.deadline

    ready = hops.last()?.arrives else now
    hop = @timelines[contact].book(request, ready, edit displaced)
      else panic("the search found room here")
    if hop.from != (hops.last()?.to else from) { panic("a chain has no gaps") }
    hops.push(hop)
  }

  if hops.last()?.to != to { panic("a chain ends at the destination") }
  if request.may_displace { @network.forget_dead_ends() }
  Route { hops }
}

// Gives up whatever room a message still has on its route.
pub fn Plan.free(edit self, message: Int, route: Route) {
  @network.forget_dead_ends()
  for hop in route.hops {
    if edit @timelines.get(hop.contact) is some(timeline) { timeline.free(message) }
  }
}

pub fn Plan.make_firm(edit self, message: Int, route: Route) {
  for hop in route.hops { @timelines[hop.contact].make_firm(message) }
}

pub fn Plan.forget_past(edit self, now: Moment) {
  @network.forget_dead_ends()
  size_before = @timelines.size
  @timelines.retain((_, timeline) => timeline.contact.end > now)
  if @timelines.size < size_before { @network = Network(@timelines) }
  for _, edit timeline in @timelines { timeline.forget_past(now) }
}

pub spec fn is_timely(route: Route, from: Str, to: Str, now: Moment, deadline: Moment) -> Bool {
  route.hops[0].from == from
    and route.hops[route.hops.size - 1].to == to
    and now <= route.departs()
    and route.arrives() <= deadline
}
