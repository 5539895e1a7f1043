// Finds the chain of contacts that arrives earliest. Being ready sooner never makes a message later
// on a contact, so Dijkstra's search over the stations is exact.
import ./route { Route, last_hop_arrives_last }
import ./rules/room { Timelines, could_carry, offers }
import ./timeline { Hop, Places, Request }

part bottlenecks, rules/search

// An index of which contacts leave each station. It refers to timelines by their positions, so it
// has to be built again whenever a contact is added, removed or revised.
pub type Network {
  stations: Map<Text, Size>,
  links_from: List<List<Link>>,
  dead_ends: Deque<DeadEnd> = Deque(),
  // Where the last trial between two stations ran out of room.
  bottlenecks: Map<(Int, Int), Cutoffs> = Map(),
}

type Link { timeline: Int, to: Int, opens: Moment }

// The ids of some contacts, in the order that a message would take them.
pub data Chain { contacts: List<Text>, arrives: Moment }

// One way of reaching a station.
type Visit { station: Int, arrives: Moment, hops: Int, last_step: Step? }
type Step { from: Int, timeline: Int }

// How early a message that found no route could get to each station. Until some room is freed, no
// message that's as large and no more urgent can do better. In a backlog, that rules out most of
// the flagged messages without a search of their own.
type DeadEnd { origin: Visit, request: Request, best: List<Visit?> }

// Forgetting one costs only a search.
const dead_ends_kept = 64

// The number of no station. A search for it reaches all that it can.
const nowhere = -1

// A sum of times stops at the last Moment.
const end_of_time = Moment.epoch() + Duration.from_ms(Int.max_value())

pub fn Network.new(timelines: Timelines) -> Network {
  claim result.indexes(timelines) and result.has_true_dead_ends(timelines)

  var network = Network { stations: Map(), links_from: [] }
  for position in 0..timelines.size {
    invariant every done in 0..position { network.has_link(timelines, done) }

    network.add_link(timelines, position)
  }

  for edit links in network.links_from { links.sort_by(link => link.opens) }

  network
}

fn Network.add_link(edit self, timelines: Timelines, position: Int) {
  claim @has_link(timelines, position)
  claim every other in 0..timelines.size {
    if (old self).has_link(timelines, other) { @has_link(timelines, other) }
  }

  contact = timelines.value_at(position).contact
  from = @number_station(contact.from)
  to = @number_station(contact.to)
  @links_from[from].push(Link { timeline: position, to, opens: contact.start })
}

fn Network.number_station(edit self, name: Str) -> Int {
  number = @stations.get_or_insert(name, @links_from.size)
  if number == @links_from.size { @links_from.push([]) }
  number
}

// Returns none if no chain has room to bring the message in by its deadline.
pub fn Network.earliest_chain(
  edit self,
  timelines: Timelines,
  from: Str,
  to: Str,
  request: Request,
  now: Moment,
) -> Chain? {
  proved require @indexes(timelines) and @has_true_dead_ends(timelines)
  claim @indexes(timelines) and @has_true_dead_ends(timelines)
  claim every route: Route {
    if offers(timelines, route, from, to, request, now) {
      result is some(chain) and chain.arrives <= route.arrives()
    }
  }

  prove every route: Route {
    if offers(timelines, route, from, to, request, now) {
      @stations.has(from) and @stations.has(to)
    }
  } by {
    @links_hop(timelines, route.hops[0], request)
    @links_hop(timelines, route.hops[route.hops.size - 1], request)
  }

  origin = Visit { station: try @stations.get(from), arrives: now, hops: 0, last_step: none }
  destination = try @stations.get(to)
  for dead_end in @dead_ends {
    if dead_end.rules_out(origin, destination, request) {
      prove every route: Route { not offers(timelines, route, from, to, request, now) } by {
        if offers(timelines, route, from, to, request, now) {
          prove offers(timelines, route, from, to, dead_end.request, now)
          @follow(timelines, dead_end.request, dead_end.best, nowhere, route, route.hops.size - 1)
        }
      }

      return none
    }
  }

  best = @search(timelines, request, origin, destination)
  prove every route: Route {
    if offers(timelines, route, from, to, request, now) {
      is_reached(best, destination, route.arrives())
    }
  } by {
    if offers(timelines, route, from, to, request, now) {
      @follow(timelines, request, best, destination, route, route.hops.size - 1)
    }
  }

  if best[destination] is some(goal) { return chain_to(goal, best, timelines) }
  if not request.may_displace { return none }
  if @smaller_size_to_try(origin, destination, request) is some(size) {
    @remember_dead_end(timelines, Request { ..request, size }, origin)
    if @dead_ends[0].rules_out(origin, destination, request) { return none }
  }

  @remember_dead_end(timelines, request, origin)
  none
}

// If a request has failed as a larger one did, then smaller ones may follow, and its own dead end
// would rule out none of them. This is halfway down to the largest size that's known to get
// through, so a few failures find the least that doesn't.
fn Network.smaller_size_to_try(self, origin: Visit, destination: Int, failed: Request) -> Int? {
  var gets_through = 0, has_larger_failed = false
  for each in @dead_ends {
    if each.request.size > failed.size {
      as_large = Request { ..failed, size: each.request.size }
      if each.rules_out(origin, destination, as_large) { has_larger_failed = true }
    } else if each.origin == origin and each.request.priority == failed.priority {
      gets_through = max(gets_through, each.request.size)
    }
  }

  size = gets_through + (failed.size - gets_through) / 2
  if has_larger_failed and size > gets_through { size } else { none }
}

// Searches again with no deadline. In a backlog, each message tends to expire later than the one
// before, so what was found within one's deadline wouldn't rule out the next.
fn Network.remember_dead_end(edit self, timelines: Timelines, failed: Request, origin: Visit) {
  proved require @indexes(timelines) and @has_true_dead_ends(timelines) and failed.may_displace
  claim @indexes(timelines) and @has_true_dead_ends(timelines)

  request = Request { ..failed, deadline: end_of_time }
  best = @search(timelines, request, origin, nowhere)
  @dead_ends.push_front(DeadEnd { origin, request, best })
  if @dead_ends.size > dead_ends_kept { @dead_ends.pop_back() }
}

// Returns the best visit to each station that it had found by the time it got to the destination.
fn Network.search(
  self,
  timelines: Timelines,
  request: Request,
  origin: Visit,
  destination: Int,
) -> List<Visit?> {
  proved require @indexes(timelines)
  claim is_reached(result, origin.station, origin.arrives)
  claim @is_complete(timelines, request, result, destination)

  var best = List<Visit?>.filled(@links_from.size, none), frontier = Heap<Visit>()
  best[origin.station] = origin
  frontier.push(origin, is_better)

  while frontier.pop(is_better) is some(visit) {
    invariant every station in 0..best.size {
      if best[station] is some(each) {
        each.station == station
          and (frontier.items().has(each)
            or (station != destination
              and @has_explored(timelines, request, best, destination, each)))
      }
    }

    if best[visit.station] != visit { continue }
    if visit.station == destination {
      // The visits that are left are no earlier than this one.
      prove every each in frontier.items() { is_reached(best, destination, each.arrives) }

      // And every hop takes time.
      prove every hop: Hop {
        if could_carry(timelines, hop, request) { hop.departs < hop.arrives }
      } by {
        // Its slot has at least a byte in it.
        timelines[hop.contact].sending_takes_time(hop, request)
      }

      return best
    }

    @explore(timelines, request, destination, visit, edit best, edit frontier)
  }

  best
}

// Tries each contact that leaves a visit's station.
fn Network.explore(
  self,
  timelines: Timelines,
  request: Request,
  destination: Int,
  visit: Visit,
  edit best: List<Visit?>,
  edit frontier: Heap<Visit>,
) {
  proved require @indexes(timelines) and is_heap(frontier.items(), is_better)
  claim is_heap(frontier.items(), is_better)
  claim is_progress(old best, (old frontier).items(), best, frontier.items(), request)
  claim @has_explored(timelines, request, best, destination, visit)
  claim every other: Visit {
    if @has_explored(timelines, request, old best, destination, other) {
      @has_explored(timelines, request, best, destination, other)
    }
  }

  links = @links_from[visit.station]
  for at, link in links {
    invariant every i in 0..at {
      has_tried(timelines, request, best, destination, visit, links[i])
    }

    // The links are in order of opening, so none of the rest could be any use.
    goal = if destination == nowhere { none } else { best[destination] }
    if link.opens >= (goal?.arrives else request.deadline) { break }

    // Only an arrival as early as the best so far is worth looking for.
    deadline = best[link.to]?.arrives else request.deadline
    if max(link.opens, visit.arrives) >= deadline { continue }
    timeline = timelines.value_at(link.timeline)
    arrives =
      timeline.earliest_arrival(Request { ..request, deadline }, visit.arrives) else continue

    last_step = Step { from: visit.station, timeline: link.timeline }
    next = Visit { station: link.to, arrives, hops: visit.hops + 1, last_step }
    if best[link.to] is some(rival) and not is_better(next, rival) { continue }
    best[link.to] = next
    frontier.push(next, is_better)
  }

  prove every hop: Hop {
    if @can_follow(timelines, request, visit, hop) {
      is_matched(best, destination, @number(hop.to), hop.arrives)
    }
  } by {
    @links_hop(timelines, hop, request)
  }
}

// This has to be called whenever a slot is freed, or its priority is lowered.
pub fn Network.forget_dead_ends(edit self) { @dead_ends.clear() }

fn DeadEnd.rules_out(self, origin: Visit, destination: Int, request: Request) -> Bool {
  if request.size < @request.size or request.priority > @request.priority { return false }
  if origin != @origin { return false }
  visit = @best[destination] else return true
  request.deadline < visit.arrives
}

// In a tie, fewer hops use up less room.
fn is_better(a: Visit, b: Visit) -> Bool { (a.arrives, a.hops) < (b.arrives, b.hops) }

fn chain_to(goal: Visit, best: [Visit?], timelines: Timelines) -> Chain {
  var contacts = List<Text>(), visit = goal
  for _ in 0..goal.hops {
    step = visit.last_step else panic("only the origin has no step that leads to it")
    contacts.push(timelines.key_at(step.timeline))
    visit = best[step.from] else panic("a step starts from a station that was reached")
  }

  contacts.reverse()
  Chain { contacts, arrives: goal.arrives }
}
