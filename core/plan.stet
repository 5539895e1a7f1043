// The contacts that a station knows of, and the room that's booked on them.
import ./contact { Contact }
import ./network { Chain, Load, Network }
import ./route { Route, is_a_journey, is_timely, route_of }
import ./rules/room {
  Timelines, carries, has_forgotten, has_same_terms, holds, is_added, is_replanned, offers,
  overflow, terms,
}
import ./tag { Tag }
import ./timeline {
  Hop, Losses, Request, Revision, Slot, Timeline, firmed, gives_way, is_in_window, is_made_for,
  is_over, links_match, stands_for,
}

part rules/plan_changes

pub type Plan { pub readonly timelines: Timelines, network: Network }
  claim every id, timeline in @timelines { timeline.contact.id == id }
  claim @network.indexes(@timelines)
  claim @network.has_true_dead_ends(@timelines)

pub fn Plan.new() -> Plan { Plan { timelines: Map(), network: Network(Map()) } }

pub fn Plan.timeline(self, contact: Str) -> read Timeline? { @timelines.get(contact) }

pub fn Plan.add(edit self, contacts: [Contact]) {
  proved require every contact in contacts { terms(@timelines, contact.id) is none }
  claim is_added(old @timelines, @timelines, contacts)
  claim every id: Text { overflow(@timelines, id) == overflow(old @timelines, id) }
  claim every id: Text {
    every slot: Slot {
      holds(@timelines, id, slot) == holds(old @timelines, id, slot)
    }
  }

  for at, contact in contacts {
    invariant is_added(old @timelines, @timelines, contacts[..at])
    invariant every id, timeline in old @timelines { @timelines.get(id) == timeline }
    invariant every id, timeline in @timelines { (old @timelines).has(id) or timeline.is_empty() }

    @timelines[contact.id] = Timeline(contact)
  }

  @network = Network(@timelines)
}

// Gives one contact new terms, and leaves the others as they were.
pub fn Plan.revise(edit self, revision: Revision) -> Losses {
  spec revised = revision.revised

  proved require @timelines.get(revised.id) is some(was) and was.is_revised_by(revision)
  claim is_replanned(old @timelines, @timelines, revised.id, revised)
  claim every id: Text {
    id == revised.id or @timelines.get(id) == (old @timelines).get(id)
  }

  claim @timelines[revised.id].is_revision_of(old @timelines[revised.id], revision, result)

  losses = @timelines[revision.revised.id].revise(revision)
  @network = Network(@timelines)
  losses
}

// Brings a route up to date, after a revision of a contact that has kept its parcel's slot, and
// leaves it time to arrive by a deadline.
pub fn Plan.retime(self, tag: Tag, route: Route, contact: Str, deadline: Moment) -> Route {
  proved require route.arrives() <= deadline
  claim result.hops.size == route.hops.size and result.arrives() <= deadline
  claim every at in 0..route.hops.size {
    if route.hops[at].contact == contact {
      @timelines.get(contact) is some(timeline)
        and timeline.is_retimed(result.hops[at], route.hops[at], tag)
    } else {
      result.hops[at] == route.hops[at]
    }
  }

  route_of(List.filled_by(route.hops.size, at => if route.hops[at].contact == contact {
    @timelines[contact].retime(route.hops[at], tag, route.deadline_of(at, deadline))
  } else {
    route.hops[at]
  }))
}

pub fn Plan.remove(edit self, contact: Str) {
  claim is_replanned(old @timelines, @timelines, contact, none)
  claim every id: Text {
    id == contact or overflow(@timelines, id) == overflow(old @timelines, id)
  }

  claim every id: Text {
    every slot: Slot {
      holds(@timelines, id, slot) == (holds(old @timelines, id, slot) and id != contact)
    }
  }

  @timelines.swap_remove(contact)
  @network = Network(@timelines)
}

// Books the chain that arrives earliest, or returns none if none arrives by the deadline. The
// parcels that lose a slot to it are added to `displaced`, once for each slot.
pub fn Plan.book(
  edit self,
  from: Str,
  to: Str,
  urgent: Request,
  now: Moment,
  edit displaced: List<Tag>,
) -> Route? {
  require from != to
  proved require displaced.is_empty()
  claim if result is some(route) { is_timely(route, from, to, now, urgent.deadline) }

  // No route arrives earlier, and if there's any, one is booked.
  claim every other: Route {
    if offers(old @timelines, other, from, to, urgent, now) {
      result is some(route) and route.arrives() <= other.arrives()
    }
  }

  claim if result is some(route) {
    is_booking(old @timelines, @timelines, urgent, route.hops, displaced)
  } else {
    identical(@timelines, old @timelines)
  }

  (chain, request) = try @choose_chain(from, to, urgent, now)
  @book_chain(from, to, chain, request, now, edit displaced)
}

// Returns the chain that arrives earliest, and what to ask of its contacts.
fn Plan.choose_chain(
  edit self,
  from: Str,
  to: Str,
  urgent: Request,
  now: Moment,
) -> (Chain, Request)? {
  earliest = try @network.earliest_chain(@timelines, from, to, urgent, now)

  // The chain is held to the time that the search gave. The `min` changes nothing, but keeps the
  // proof of the deadline from resting on the search.
  prompt = Request { ..urgent, deadline: min(earliest.arrives, urgent.deadline) }

  // Nobody is displaced if free room gets it there just as early.
  polite = Request { ..prompt, may_displace: false }
  match @network.earliest_chain(@timelines, from, to, polite, now) {
    some(free_chain) => (free_chain, polite)
    none => (earliest, prompt)
  }
}

fn Plan.book_chain(
  edit self,
  from: Str,
  to: Str,
  chain: Chain,
  request: Request,
  now: Moment,
  edit displaced: List<Tag>,
) -> Route {
  proved require displaced.is_empty()
  claim is_timely(result, from, to, now, request.deadline)
  claim is_booking(old @timelines, @timelines, request, result.hops, displaced)
  claim differ_only_in(old @timelines, @timelines, chain.contacts)

  var hops = List<Hop>()
  for contact in chain.contacts {
    invariant @network.indexes(@timelines)
    invariant is_booking(old @timelines, @timelines, request, hops, displaced)
    invariant every id, timeline in @timelines { timeline.contact.id == id }
    invariant hops.size == 0 or (hops[0].from == from and hops[0].departs >= now)
    invariant hops.size == 0 or hops[hops.size - 1].arrives <= request.deadline

    spec before = @timelines
    ready = hops.last()?.arrives else now
    hop = @timelines[contact].book(request, ready, edit displaced)
      else panic("the search found room here")
    if hop.from != (hops.last()?.to else from) { panic("a chain has no gaps") }
    prove has_same_terms(before, @timelines)
    prove carries(@timelines, hop, request)

    prove every earlier in hops { carries(@timelines, earlier, request) }
    hops.push(hop)
  }

  if hops.last()?.to != to { panic("a chain ends at the destination") }
  if request.may_displace { @network.forget_dead_ends() }
  prove if not request.may_displace { @network.has_true_dead_ends(@timelines) } by {
    @network.keeps_dead_ends(old @timelines, @timelines)
  }

  route_of(hops)
}

// Whether `book` would find a route for each of a message's pieces in turn, if each message that
// one displaced gave up the rest of its route. It finds out by doing so, and then puts everything
// back.
pub fn Plan.could_book_all(
  edit self,
  from: Str,
  to: Str,
  requests: [Request],
  now: Moment,
  booked_route: pure fn(Tag) -> Route,
) -> Bool {
  require from != to
  claim differ_only_in(old @timelines, @timelines, [])
  claim result or not requests.is_empty()

  if requests.is_empty() { return true }
  if not @may_have_room(from, to, Load(requests), now) { return false }

  var network = copy @network
  var saved = Timelines(), has_room = true
  for urgent in requests {
    // Each timeline is saved before it's first changed.
    invariant is_saved(old @timelines, @timelines, saved)

    (chain, request) = @choose_chain(from, to, urgent, now) else {
      network.remember_bottleneck(@timelines, from, to, urgent, now)
      has_room = false
      break
    }

    var displaced = List<Tag>()
    @save(chain.contacts, edit saved)
    _ = @book_chain(from, to, chain, request, now, edit displaced)
    for loser in displaced {
      route = booked_route(loser)
      @save(route.hops.map(hop => hop.contact), edit saved)
      @free(loser, route)
    }
  }

  for contact, timeline in saved {
    invariant is_saved(old @timelines, @timelines, saved)
    invariant every id, was in saved { _rest.has(id) or @timelines.get(id) == was }

    @timelines[contact] = timeline
  }

  proof have_same_entries(old @timelines, @timelines)
  @network = network
  proof @network.keeps_dead_ends(old @timelines, @timelines)
  has_room
}

// Returns false if it's clear without a trial that a message's pieces can't all be booked. A dead
// end that this finds is kept, as one that a trial finds can't be.
pub fn Plan.may_have_room(edit self, from: Str, to: Str, load: Load, now: Moment) -> Bool {
  claim identical(@timelines, old @timelines)

  @network.earliest_chain(@timelines, from, to, load.piece, now) is not none
    and @network.has_places_for(@timelines, from, to, load, now)
}

// Keeps a copy of some contacts' timelines, unless there's one already.
fn Plan.save(self, contacts: [Text], edit saved: Timelines) {
  claim every id: Text {
    saved.get(id)
      == if contacts.has(id) {
        (old saved).get(id) else @timelines.get(id)
      } else {
        (old saved).get(id)
      }
  }

  for at, contact in contacts {
    invariant every id: Text {
      saved.get(id)
        == if contacts[..at].has(id) {
          (old saved).get(id) else @timelines.get(id)
        } else {
          (old saved).get(id)
        }
    }

    if not saved.has(contact) { saved[contact] = @timelines[contact] }
  }
}

// Gives up whatever room a parcel still has on its route.
pub fn Plan.free(edit self, tag: Tag, route: Route) {
  claim has_same_terms(old @timelines, @timelines)
  claim differ_only_in(old @timelines, @timelines, route.hops.map(hop => hop.contact))
  claim every id: Text {
    every slot: Slot {
      holds(@timelines, id, slot)
        == (holds(old @timelines, id, slot) and not (slot.tag == tag and route.takes(id)))
    }
  }

  @network.forget_dead_ends()
  for at, hop in route.hops {
    invariant differ_only_in(old @timelines, @timelines, route.hops.map(each => each.contact))
    invariant has_same_terms(old @timelines, @timelines) and @network.indexes(@timelines)
    invariant every id: Text {
      every slot: Slot {
        holds(@timelines, id, slot)
          == (holds(old @timelines, id, slot)
            and not (slot.tag == tag and any i in 0..at { route.hops[i].contact == id }))
      }
    }

    if edit @timelines.get(hop.contact) is some(timeline) { timeline.free(tag) }
  }
}

pub fn Plan.make_firm(edit self, tag: Tag, route: Route) {
  claim has_same_terms(old @timelines, @timelines)
  claim is_made_firm(old @timelines, @timelines, tag, route.hops)

  for at, hop in route.hops {
    invariant has_same_terms(old @timelines, @timelines) and @network.indexes(@timelines)
    invariant is_made_firm(old @timelines, @timelines, tag, route.hops[..at])

    @timelines[hop.contact].make_firm(tag)
  }

  proof @network.keeps_dead_ends(old @timelines, @timelines)
}

// Sets the priority of all the room that a message has. This looks on every contact, since the
// route of a piece that has been sent is forgotten.
pub fn Plan.set_priority(edit self, id: Int, priority: Int) {
  claim room.is_reranked(old @timelines, @timelines, id, priority)

  @network.forget_dead_ends()
  for _, edit timeline in @timelines { timeline.set_priority(id, priority) }

  proof room.reranks_each(old @timelines, @timelines, id, priority)
}

pub fn Plan.forget_past(edit self, station: Str, now: Moment) {
  claim has_forgotten(old @timelines, @timelines, station, now)

  size_before = @timelines.size
  @timelines.retain((_, timeline) => timeline.contact.end > now)
  if @timelines.size < size_before { @network = Network(@timelines) }
  for _, edit timeline in @timelines { timeline.forget_past(station, now) }
  @network.forget_dead_ends()
}
