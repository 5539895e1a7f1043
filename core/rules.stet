// What an outbox's claims about its schedule mean. Nothing here runs.
part of schedule

// Whether the statuses and the slots agree.
pub spec fn Schedule.is_sound(self) -> Bool {
  @accounts_for_slots() and every id: Int { @has_its_room(id) }
}

// A booked message starts from here, and has a slot for each hop on that contact's current terms. A
// released one has a first contact that can send it at its turn.
pub spec fn Schedule.has_its_room(self, id: Int) -> Bool {
  entry = @entries.get(id) else return true
  match entry.status {
    :booked(route) => route.hops[0].from == @station
      and every hop in route.hops { carries(@plan.timelines, hop, entry.request(id)) }
    :released(route) => terms(@plan.timelines, route.hops[0].contact) is some(contact)
      and has_time_for(contact, route.hops[0], entry.message.size)
    :flagged => true
  }
}

spec fn Entry.request(self, id: Int) -> Request {
  Request {
    message: id,
    size: @message.size,
    priority: @message.priority,
    deadline: @message.expires,
  }
}

spec fn Schedule.accounts_for_slots(self) -> Bool {
  (every id, _ in @entries { id < @next_id }) and every contact: Text {
    every slot: Slot {
      if holds(@plan.timelines, contact, slot) {
        slot.message < @next_id and is_owned(slot, contact, @entries.get(slot.message))
      }
    }
  }
}

// A slot is on its message's route, has that message's size and priority, and is firm once that's
// released. Only a message that has been sent leaves any behind.
spec fn is_owned(slot: Slot, contact: Str, owner: Entry?) -> Bool {
  entry = owner else return slot.is_firm
  (slot.size, slot.priority) == (entry.message.size, entry.message.priority)
    and match entry.status {
      :booked(route) => route.takes(contact) and not slot.is_firm
      :released(route) => route.takes(contact) and slot.is_firm
      :flagged => false
    }
}

pub spec fn Schedule.is_up_to_date(self) -> Bool {
  every id: Int { @is_ahead(id) }
}

// Whether a message, if it's booked, has yet to depart.
spec fn Schedule.is_ahead(self, id: Int) -> Bool {
  if @status(id) is some(:booked(route)) { @now <= route.departs() } else { true }
}

// Whether a message is flagged only while it has no timely route.
pub spec fn Schedule.flags_rightly(self) -> Bool {
  every id: Int { @is_rightly_flagged(id) }
}

spec fn Schedule.is_rightly_flagged(self, id: Int) -> Bool {
  @status(id) is not some(:flagged) or @has_no_route(id)
}

spec fn Schedule.has_no_route(self, id: Int) -> Bool {
  entry = @entries.get(id) else return true
  every route: Route { not @offers(route, id, entry.message) }
}

// Whether a route would bring a message in on time, in room that's free or that it may take.
pub spec fn Schedule.offers(self, route: Route, id: Int, message: Message) -> Bool {
  Message { destination, size, priority, expires } = message
  if size <= 0 { return false }
  request = Request { message: id, size, priority, deadline: expires }
  offers(@plan.timelines, route, @station, destination, request, @now)
}

// Whether a message is no worse off than it was, unless it was still waiting, and a new notice says
// that one of higher priority displaced it.
pub spec fn Schedule.is_fair_to(self, id: Int, before: Schedule) -> Bool {
  @is_fair_by(@notices, id, before)
}

// The same after a revision, which may put a waiting message's arrival off by the delay that it
// adds.
pub spec fn Schedule.is_fair_after(self, revised: Contact, id: Int, before: Schedule) -> Bool {
  @is_fair_to(id, before)
    or (before.status(id) is some(:booked(was))
      and was.takes(revised.id)
      and (@arrives_by(id, was.arrives() + before.added_delay(revised))
        or @gave_way(id, revised, before)))
}

// Whether a new notice says that a message was displaced by one on its way, that it had to give way
// to.
spec fn Schedule.gave_way(self, id: Int, revised: Contact, before: Schedule) -> Bool {
  any at in 0..@notices.size {
    at >= before.notices.size
      and @notices[at].id == id
      and @notices[at].change is :unbooked(:displaced(winner))
      and before.must_give_way(id, winner, revised)
  }
}

// Whether the winner has left, has a higher priority, and has a slot that a revision makes worse.
spec fn Schedule.must_give_way(self, id: Int, winner: Int, revised: Contact) -> Bool {
  any slot: Slot {
    holds(@plan.timelines, revised.id, slot)
      and slot.message == winner
      and slot.is_firm
      and slot.priority > priority_of(@entries, id)
      and (@added_delay(revised) > 0s or not plan.outlasts(@plan.timelines, slot, revised))
  }
}

spec fn Schedule.added_delay(self, revised: Contact) -> Duration {
  was = terms(@plan.timelines, revised.id) else return 0s
  max(revised.delay - was.delay, 0s)
}

pub spec fn Schedule.is_fair_by(self, notices: [Notice], id: Int, before: Schedule) -> Bool {
  match before.status(id) {
    some(:released(_)) => @status(id) == before.status(id)
    some(:booked(was)) =>
      @arrives_by(id, was.arrives()) or @was_displaced(id, notices, before.notices.size)
    else => true
  }
}

pub spec fn Schedule.arrives_by(self, id: Int, time: Moment) -> Bool {
  @status(id) is some(:booked(route) | :released(route)) and route.arrives() <= time
}

spec fn Schedule.was_displaced(self, id: Int, notices: [Notice], since: Int) -> Bool {
  any at in 0..notices.size {
    at >= since
      and notices[at].id == id
      and notices[at].change is :unbooked(:displaced(winner))
      and @entries.has(winner)
      and priority_of(@entries, winner) > priority_of(@entries, id)
  }
}

spec fn priority_of(entries: Map<Int, Entry>, id: Int) -> Int {
  entries.get(id)?.message.priority else 0
}

// Whether a message would come back if a contact were canceled.
pub spec fn Schedule.depends_on(self, id: Int, contact: Str) -> Bool {
  match @status(id) {
    some(:booked(route)) => route.takes(contact)
    some(:released(route)) => route.hops[0].contact == contact
    else => false
  }
}

// Whether a message depends on a slot or a turn that a contact's revised terms have no place for,
// or on a connection or an expiry that their longer delay would have it miss.
pub spec fn Schedule.is_broken_by(self, id: Int, revised: Contact) -> Bool {
  entry = @entries.get(id) else return false
  loses_its_turn = entry.status is :released(route)
    and not has_time_for(revised, route.hops[0], entry.message.size)
  @depends_on(id, revised.id)
    and (loses_its_turn or @is_made_late_by(id, revised) or any slot: Slot {
      holds(@plan.timelines, revised.id, slot)
        and slot.message == id
        and not plan.outlasts(@plan.timelines, slot, revised)
    })
}

spec fn Schedule.is_made_late_by(self, id: Int, revised: Contact) -> Bool {
  entry = @entries.get(id) else return false
  Message { size, expires, .. } = entry.message
  @added_delay(revised) > 0s and match entry.status {
    :booked(route) => any at in 0..route.hops.size {
      route.hops[at].contact == revised.id
        and time_to_spare(route, at, expires) < @added_delay(revised).micros()
    }
    :released(route) => not brings_in(revised, route.hops[0], entry.offset, size, expires)
      or (route.hops.size > 1
        and not brings_in(revised, route.hops[0], entry.offset, size, route.hops[1].departs))
    :flagged => false
  }
}

// Whether a longer delay on a released message's first hop has it arrive after its expiry, or after
// its next hop's departure, unless its room there has been put off.
pub spec fn Schedule.is_called_back_by(self, id: Int, revised: Contact) -> Bool {
  entry = @entries.get(id) else return false
  :released(route) = entry.status else return false
  Message { size, expires, .. } = entry.message
  route.hops[0].contact == revised.id
    and @added_delay(revised) > 0s
    and (not brings_in(revised, route.hops[0], entry.offset, size, expires)
      or (route.hops.size > 1
        and not brings_in(revised, route.hops[0], entry.offset, size, route.hops[1].departs)
        and not (@plan.timelines.get(route.hops[1].contact) is some(next)
          and next.has_put_off(route.hops[1], id))))
}

// The microseconds from a hop's arrival to the next one's departure, or from the last to an expiry.
spec fn time_to_spare(route: Route, at: Int, expires: Moment) -> Int {
  hop = route.hops.get(at) else return 0
  (route.hops.get(at + 1)?.departs else expires).micros() - hop.arrives.micros()
}

// Whether a message has expired by some time, or has missed its turn or its window.
pub spec fn Schedule.is_overdue(self, id: Int, now: Moment) -> Bool {
  entry = @entries.get(id) else return false
  entry.message.expires <= now
    or (entry.status is :booked(waiting) and now - waiting.departs() > @options.grace)
    or (entry.status is :booked(route) | :released(route)
      and terms(@plan.timelines, route.hops[0].contact) is some(contact)
      and contact.end <= now)
}

pub spec fn Schedule.holds_nothing_back(self) -> Bool {
  every id: Int { not (@status(id) is some(:booked(route)) and @is_due(route)) }
}

// Whether a route's first contact has opened, and its turn is within any lead.
spec fn Schedule.is_due(self, route: Route) -> Bool {
  terms(@plan.timelines, route.hops[0].contact) is some(contact)
    and contact.start <= @now
    and if @options.lead is some(lead) { route.departs() - lead <= @now } else { true }
}

pub spec fn is_in_turn(released: [Release]) -> Bool {
  every j in 0..released.size {
    every i in 0..j { released[i].hop.departs <= released[j].hop.departs }
  }
}
