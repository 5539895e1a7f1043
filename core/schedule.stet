// Decides when each message goes, and decides again as things change. It never sees their bodies.
import ./contact { Contact }
import ./plan { Plan, Route }
import ./timeline { Request }

pub data Message {
  destination: Text,
  // The bytes that it takes up on a link, with any framing.
  size: Int,
  // Higher is more urgent.
  priority: Int = 0,
  // The latest that it may arrive.
  expires: Moment,
}

pub type Status = booked(Route) | flagged

type Entry { message: Message, status: Status } where message.size > 0

// A message's place in the line for room. Urgent ones go first, and then old ones.
type Turn { priority: Int, id: Int }

pub type Schedule {
  pub readonly station: Text,
  pub readonly now: Moment,
  pub readonly plan: Plan = Plan.new(),
  entries: Map<Int, Entry> = Map(),
}

pub fn Schedule.new(station: Str, now: Moment) -> Schedule { Schedule { station, now } }

pub fn Schedule.message(self, id: Int) -> read Message? { (try @entries.get(id)).message }

pub fn Schedule.status(self, id: Int) -> read Status? { (try @entries.get(id)).status }

pub fn Schedule.add_contacts(edit self, contacts: [Contact]) {
  @plan.add(contacts)
  @rebook()
}

pub fn Schedule.add(edit self, id: Int, take message: Message) {
  @entries[id] = Entry { message, status: :flagged }
  _ = @book(id)
}

// Forgets a message, and offers its room to others.
pub fn Schedule.cancel(edit self, id: Int) {
  if @entries.swap_remove(id)?.status is some(:booked(route)) {
    @plan.free(id, route)
    @rebook()
  }
}

// Returns false if the message has no timely route.
fn Schedule.book(edit self, id: Int) -> Bool {
  message = @entries[id].message
  request = Request { message: id, size: message.size, deadline: message.expires }
  route = @plan.book(@station, message.destination, request, @now) else return false
  @entries[id].status = :booked(route)
  true
}

// Looks again for a route for each flagged message.
fn Schedule.rebook(edit self) {
  var line = List<Turn>()
  for id, entry in @entries {
    if entry.status is :flagged { line.push(Turn { priority: entry.message.priority, id }) }
  }

  line.sort_with(goes_first)
  for turn in line { _ = @book(turn.id) }
}

fn goes_first(a: Turn, b: Turn) -> Bool { (b.priority, a.id) < (a.priority, b.id) }
