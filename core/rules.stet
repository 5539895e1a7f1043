// What an outbox's claims about its schedule mean. Nothing here runs. Where a term takes a tag,
// what it says of a message goes for one piece too.
part of schedule

pub spec fn Schedule.parcel(self, tag: Tag) -> Parcel? { @entries.get(tag)?.parcel }

spec fn is_about(notice: Notice, tag: Tag) -> Bool {
  notice.id == tag.id and (notice.piece else 0) == tag.piece
}

// Whether the statuses and the slots agree.
pub spec fn Schedule.is_sound(self) -> Bool {
  @accounts_for_slots() and every tag: Tag { @has_its_room(tag) }
}

// A booked message starts from here, and has a slot for each hop on that contact's current terms. A
// released one has a slot on its first contact, which could send it at its turn.
pub spec fn Schedule.has_its_room(self, tag: Tag) -> Bool {
  entry = @entries.get(tag) else return true
  match entry.status {
    :booked(route) => route.hops[0].from == @station
      and every hop in route.hops { carries(@plan.timelines, hop, entry.request(tag)) }
    :released(route) => route.hops[0].from == @station
      and keeps_time_for(@plan.timelines, route.hops[0], tag)
      and terms(@plan.timelines, route.hops[0].contact) is some(contact)
      and has_time_for(contact, route.hops[0], entry.parcel.size)
    :flagged => true
  }
}

// Each parcel is a part of a message that's held, and has its priority and expiry.
spec fn Schedule.accounts_for_parcels(self) -> Bool {
  (every id, _ in @messages { id < @next_id }) and every tag: Tag {
    if @parcel(tag) is some(parcel) {
      @messages.get(tag.id) is some(message)
        and has_part(message, tag.piece)
        and (parcel.priority, parcel.expires) == (message.priority, message.expires)
    }
  }
}

// Each parcel has its share of a message's bytes, and each message has a parcel left to send.
pub spec fn Schedule.is_cut_rightly(self) -> Bool {
  (every tag: Tag {
    if @parcel(tag) is some(parcel) {
      @messages.get(tag.id) is some(message) and is_part_of(parcel, message, tag.piece)
    }
  }) and every id: Int { @message(id) is none or @has_unsent(id) }
}

pub spec fn Schedule.has_unsent(self, id: Int) -> Bool {
  any tag: Tag { tag.id == id and @parcel(tag) is not none }
}

// Whether it has the same messages and parcels as before, but for one message's priority.
pub spec fn Schedule.is_reranked(self, before: Schedule, id: Int, priority: Int) -> Bool {
  (every each: Int {
    if each == id and before.message(id) is some(was) {
      @message(each) == Message { ..was, priority }
    } else {
      @message(each) == before.message(each)
    }
  })
    and every tag: Tag {
      if tag.id == id and before.parcel(tag) is some(was) {
        @parcel(tag) == Parcel { ..was, priority }
      } else {
        @parcel(tag) == before.parcel(tag)
      }
    }
}

spec fn Schedule.accounts_for_slots(self) -> Bool {
  @accounts_for_parcels() and @overflows_only_when_sent() and every contact: Text {
    every slot: Slot {
      if holds(@plan.timelines, contact, slot) {
        slot.tag.id < @next_id and is_owned(slot, contact, @entries.get(slot.tag))
      }
    }
  }
}

spec fn Schedule.overflows_only_when_sent(self) -> Bool {
  every contact: Text {
    every slot in overflow(@plan.timelines, contact) {
      slot.tag.id < @next_id and not @entries.has(slot.tag)
    }
  }
}

// A slot is on its message's route, has that message's size and priority, and is firm once that's
// released. Only a message that has been sent leaves any behind.
spec fn is_owned(slot: Slot, contact: Str, owner: Entry?) -> Bool {
  entry = owner else return slot.is_firm
  (slot.size, slot.priority) == (entry.parcel.size, entry.parcel.priority) and match entry.status {
    :booked(route) => route.takes(contact) and not slot.is_firm
    :released(route) => route.takes(contact) and slot.is_firm
    :flagged => false
  }
}

// Whether each contact from here still counts all that had been sent on it, unless it's gone or has
// other stations.
pub spec fn Schedule.remembers_sent(self, before: Schedule) -> Bool {
  every id: Text {
    every slot: Slot {
      if before.has_sent(id, slot)
          and terms(before.plan.timelines, id) is some(was)
          and terms(@plan.timelines, id) is some(contact)
          and (was.from, contact.from, contact.to) == (@station, @station, was.to) {
        room.counts(@plan.timelines, id, slot.tag, slot.size)
      }
    }
  }
}

// A slot outlives its parcel only if that was confirmed once it was released.
spec fn Schedule.has_sent(self, contact: Str, slot: Slot) -> Bool {
  (holds(@plan.timelines, contact, slot) or overflow(@plan.timelines, contact).has(slot))
    and not @entries.has(slot.tag)
}

pub spec fn Schedule.is_up_to_date(self) -> Bool {
  every tag: Tag { @is_ahead(tag) }
}

// Whether a message, if it's booked, has yet to depart.
spec fn Schedule.is_ahead(self, tag: Tag) -> Bool {
  if @status(tag) is some(:booked(route)) { @now <= route.departs() } else { true }
}

// Whether a whole message is flagged only while it has no timely route, and a split one's waiting
// pieces all have room, or none has.
pub spec fn Schedule.flags_rightly(self) -> Bool {
  every tag: Tag { @is_rightly_flagged(tag) }
}

spec fn Schedule.is_rightly_flagged(self, tag: Tag) -> Bool {
  not @is_without_room(tag)
    or if tag.is_whole() { @has_no_route(tag) } else { @has_none_booked(tag.id) }
}

spec fn Schedule.is_without_room(self, tag: Tag) -> Bool { @status(tag) is some(:flagged) }

pub spec fn Schedule.lacks_room(self, id: Int) -> Bool {
  any tag: Tag { tag.id == id and @is_without_room(tag) }
}

pub spec fn Schedule.has_none_booked(self, id: Int) -> Bool {
  every tag: Tag { tag.id != id or @status(tag) is not some(:booked(_)) }
}

spec fn Schedule.has_no_route(self, tag: Tag) -> Bool {
  entry = @entries.get(tag) else return true
  every route: Route { not @offers(route, tag, entry.parcel) }
}

// Whether a route would bring a message in on time, in room that's free or that it may take.
pub spec fn Schedule.offers(self, route: Route, tag: Tag, parcel: Parcel) -> Bool {
  Parcel { destination, size, priority, expires } = parcel
  if size <= 0 { return false }
  request = Request { tag, size, priority, deadline: expires }
  offers(@plan.timelines, route, @station, destination, request, @now)
}

// Whether a message is no worse off than it was, unless it was still waiting, and a new notice says
// that one of higher priority displaced it, or that it's a piece of a message that's been flagged.
pub spec fn Schedule.is_fair_to(self, tag: Tag, before: Schedule) -> Bool {
  @is_fair_by(@notices, tag, before)
}

// The same after a revision, which may put a waiting message's arrival off by the delay that it
// adds.
pub spec fn Schedule.is_fair_after(self, revised: Contact, tag: Tag, before: Schedule) -> Bool {
  @is_fair_to(tag, before)
    or (before.status(tag) is some(:booked(was))
      and was.takes(revised.id)
      and (@arrives_by(tag, was.arrives() + before.added_delay(revised))
        or @gave_way(tag, revised, before)))
}

// Whether a new notice says that a message was displaced by one on its way, that it had to give way
// to.
spec fn Schedule.gave_way(self, tag: Tag, revised: Contact, before: Schedule) -> Bool {
  any at in 0..@notices.size {
    at >= before.notices.size
      and is_about(@notices[at], tag)
      and @notices[at].change is :unbooked(:displaced(winner))
      and before.must_give_way(tag, winner, revised)
  }
}

// Whether the winner has left, has a higher priority, and has a slot that a revision makes worse.
spec fn Schedule.must_give_way(self, tag: Tag, winner: Int, revised: Contact) -> Bool {
  any slot: Slot {
    holds(@plan.timelines, revised.id, slot)
      and slot.tag.id == winner
      and slot.is_firm
      and slot.priority > priority_of(@entries, tag)
      and (@added_delay(revised) > 0s or not plan.outlasts(@plan.timelines, slot, revised))
  }
}

spec fn Schedule.added_delay(self, revised: Contact) -> Duration {
  was = terms(@plan.timelines, revised.id) else return 0s
  max(revised.delay - was.delay, 0s)
}

pub spec fn Schedule.is_fair_by(self, notices: [Notice], tag: Tag, before: Schedule) -> Bool {
  match before.status(tag) {
    some(:released(_)) => @status(tag) == before.status(tag)
    some(:booked(was)) => @arrives_by(tag, was.arrives())
      or @was_displaced(tag, notices, before.notices.size)
      or has_given_up(tag, notices, before.notices.size)
    else => true
  }
}

pub spec fn Schedule.arrives_by(self, tag: Tag, time: Moment) -> Bool {
  @status(tag) is some(:booked(route) | :released(route)) and route.arrives() <= time
}

spec fn Schedule.was_displaced(self, tag: Tag, notices: [Notice], since: Int) -> Bool {
  any at in 0..notices.size {
    at >= since
      and is_about(notices[at], tag)
      and notices[at].change is :unbooked(:displaced(winner))
      and @message(winner) is some(urgent)
      and urgent.priority > priority_of(@entries, tag)
  }
}

spec fn has_given_up(tag: Tag, notices: [Notice], since: Int) -> Bool {
  not tag.is_whole() and any at in 0..notices.size {
    at >= since and notices[at].id == tag.id and notices[at].change is :flagged
  }
}

spec fn priority_of(entries: Map<Tag, Entry>, tag: Tag) -> Int {
  entries.get(tag)?.parcel.priority else 0
}

// Whether a message would come back if a contact were canceled.
pub spec fn Schedule.depends_on(self, tag: Tag, contact: Str) -> Bool {
  match @status(tag) {
    some(:booked(route)) => route.takes(contact)
    some(:released(route)) => route.hops[0].contact == contact
    else => false
  }
}

// Whether a message depends on a slot or a turn that a contact's revised terms have no place for,
// or on a connection or an expiry that their longer delay would have it miss, or on a contact whose
// sent messages they leave short of time.
pub spec fn Schedule.is_broken_by(self, tag: Tag, revised: Contact) -> Bool {
  entry = @entries.get(tag) else return false
  loses_its_turn =
    entry.status is :released(route) and not has_time_for(revised, route.hops[0], entry.parcel.size)
  @depends_on(tag, revised.id)
    and (loses_its_turn
      or @is_made_late_by(tag, revised)
      or @squeezes_sent(revised)
      or any slot: Slot {
        holds(@plan.timelines, revised.id, slot)
          and slot.tag == tag
          and not plan.outlasts(@plan.timelines, slot, revised)
      })
}

// Whether a contact from here gets a narrower window when it's full, or new terms that have no
// place for a sent message's slot.
spec fn Schedule.squeezes_sent(self, revised: Contact) -> Bool {
  was = terms(@plan.timelines, revised.id) else return false
  was.from == @station
    and ((not overflow(@plan.timelines, revised.id).is_empty()
        and (revised.start > was.start or revised.end < was.end))
      or any slot: Slot {
        holds(@plan.timelines, revised.id, slot)
          and not @entries.has(slot.tag)
          and not plan.outlasts(@plan.timelines, slot, revised)
      })
}

spec fn Schedule.is_made_late_by(self, tag: Tag, revised: Contact) -> Bool {
  entry = @entries.get(tag) else return false
  expires = entry.parcel.expires
  @added_delay(revised) > 0s and match entry.status {
    :booked(route) => any at in 0..route.hops.size {
      route.hops[at].contact == revised.id
        and slack(route, at, expires) < @added_delay(revised).micros()
    }
    :released(route) => terms(@plan.timelines, revised.id) is some(was) and any slot: Slot {
      holds(@plan.timelines, revised.id, slot)
        and slot.tag == tag
        and not would_be_in_time(slot, was, revised, first_deadline(route, expires))
    }
    :flagged => false
  }
}

// Whether a message, if it's still released on a contact whose rate has been lowered or whose delay
// has been made longer, has a slot there that brings it in for its connection and its expiry.
pub spec fn Schedule.is_in_time_after(self, revised: Contact, tag: Tag, before: Schedule) -> Bool {
  entry = @entries.get(tag) else return true
  :released(route) = entry.status else return true
  was = terms(before.plan.timelines, revised.id) else return true
  if route.hops[0].contact != revised.id or not takes_longer(revised, was) { return true }
  any slot: Slot {
    is_time_for(@plan.timelines, route.hops[0], tag, slot) and any deadline: Moment {
      before.is_deadline(deadline, tag) and ends_in_time(slot, revised, deadline)
    }
  }
}

// Whether a released message that crosses its first hop by some time makes its expiry, and its next
// hop's departure. That's the one on its route, or that of room that has been put off since.
spec fn Schedule.is_deadline(self, time: Moment, tag: Tag) -> Bool {
  entry = @entries.get(tag) else return false
  :released(route) = entry.status else return false
  time <= entry.parcel.expires
    and (time <= first_deadline(route, entry.parcel.expires)
      or (route.hops.size > 1
        and @plan.timelines.get(route.hops[1].contact) is some(next)
        and next.has_room_from(time, tag)))
}

// By when a message was booked to have crossed its first hop.
spec fn first_deadline(route: Route, expires: Moment) -> Moment {
  min(route.hops.get(1)?.departs else expires, expires)
}

// The microseconds from a hop's arrival to the next one's departure, or from the last to an expiry.
spec fn slack(route: Route, at: Int, expires: Moment) -> Int {
  hop = route.hops.get(at) else return 0
  (route.hops.get(at + 1)?.departs else expires).micros() - hop.arrives.micros()
}

// Whether a message has expired by some time, or has missed its turn or its window.
pub spec fn Schedule.is_overdue(self, tag: Tag, now: Moment) -> Bool {
  entry = @entries.get(tag) else return false
  entry.parcel.expires <= now
    or (entry.status is :booked(waiting) and now - waiting.departs() > @options.grace)
    or (entry.status is :booked(route) | :released(route)
      and terms(@plan.timelines, route.hops[0].contact) is some(contact)
      and contact.end <= now)
}

pub spec fn Schedule.holds_nothing_back(self) -> Bool {
  every tag: Tag {
    not (@status(tag) is some(:booked(route)) and @is_due(route))
  }
}

// Whether a route's first contact has opened, and its turn is within any lead.
spec fn Schedule.is_due(self, route: Route) -> Bool {
  terms(@plan.timelines, route.hops[0].contact) is some(contact)
    and contact.start <= @now
    and if @options.lead is some(lead) { route.departs() - lead <= @now } else { true }
}

pub spec fn is_in_turn(released: [Release]) -> Bool {
  every j in 0..released.size {
    every i in 0..j { released[i].hop.departs <= released[j].hop.departs }
  }
}
