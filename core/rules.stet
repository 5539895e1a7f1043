// What the claims about a schedule mean. Nothing here runs.
part of schedule

// Whether the statuses and the slots agree.
pub spec fn Schedule.is_sound(self) -> Bool {
  @accounts_for_slots() and every id: Int { @has_its_room(id) }
}

// A booked message starts from here, and has a slot for each hop on that contact's current terms.
pub spec fn Schedule.has_its_room(self, id: Int) -> Bool {
  if @entries.get(id) is some(entry) and entry.status is :booked(route) {
    route.hops[0].from == @station
      and every hop in route.hops { carries(@plan.timelines, hop, entry.request(id)) }
  } else {
    true
  }
}

spec fn Schedule.accounts_for_slots(self) -> Bool {
  (every id, _ in @entries { id < @next_id }) and every contact: Text {
    every slot: Slot {
      if holds(@plan.timelines, contact, slot) {
        slot.message < @next_id and is_owned(slot, contact, @entries.get(slot.message))
      }
    }
  }
}

// A slot is on its message's route, has that message's priority, and is firm once that's released.
// Only a message that has been sent leaves any behind.
spec fn is_owned(slot: Slot, contact: Str, owner: Entry?) -> Bool {
  entry = owner else return slot.is_firm
  slot.priority == entry.message.priority and match entry.status {
    :booked(route) => route.takes(contact) and not slot.is_firm
    :released(route) => route.takes(contact) and slot.is_firm
    :flagged => false
  }
}

// Whether a message, if it's booked, has yet to depart.
spec fn Schedule.is_ahead(self, id: Int) -> Bool {
  if @status(id) is some(:booked(route)) { @now <= route.departs() } else { true }
}

pub spec fn Schedule.holds_nothing_back(self) -> Bool {
  every id: Int { not (@status(id) is some(:booked(route)) and @is_due(route)) }
}

// Whether a release is its message's first hop, on a contact from here that's open now.
pub spec fn Schedule.may_send(self, release: Release) -> Bool {
  @status(release.id) is some(:released(route))
    and route.hops[0] == release.hop
    and terms(@plan.timelines, release.hop.contact) is some(contact)
    and contact.from == @station
    and contact.start <= @now < contact.end
}

// Whether a message is waiting for a first contact that has closed.
spec fn Schedule.is_stranded(self, id: Int) -> Bool {
  @status(id) is some(:booked(route))
    and terms(@plan.timelines, route.hops[0].contact) is some(contact)
    and contact.end <= @now
}

pub spec fn is_in_turn(released: [Release]) -> Bool {
  every j in 0..released.size {
    every i in 0..j { released[i].hop.departs <= released[j].hop.departs }
  }
}

// Whether a route's first contact has opened, and its turn is within any lead.
spec fn Schedule.is_due(self, route: Route) -> Bool {
  terms(@plan.timelines, route.hops[0].contact) is some(contact)
    and contact.start <= @now
    and if @options.lead is some(lead) { route.departs() - lead <= @now } else { true }
}

spec fn Entry.request(self, id: Int) -> Request {
  Request {
    message: id,
    size: @message.size,
    priority: @message.priority,
    deadline: @message.expires,
  }
}

spec fn Schedule.is_same_or_released(self, before: Schedule, id: Int, released: [Release]) -> Bool {
  @status(id) == before.status(id)
    or (before.status(id) is some(:booked(route))
      and @status(id) is some(:released(same))
      and same == route
      and any release in released { release.id == id })
}

spec fn Schedule.is_same_or_rebooked(self, before: Schedule, id: Int) -> Bool {
  @status(id) == before.status(id) or (@status(id) is not some(:released(_)) and @is_ahead(id))
}

spec fn has_same_messages(before: Map<Int, Entry>, after: Map<Int, Entry>) -> Bool {
  every id: Int { before.get(id)?.message == after.get(id)?.message }
}

spec fn priority_of(entries: Map<Int, Entry>, id: Int) -> Int {
  entries.get(id)?.message.priority else 0
}
