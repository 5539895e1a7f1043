// Whose bookings a change of plan may break, and what the others keep.
part of schedule

// Whether a message would come back if a contact were canceled.
pub spec fn Schedule.depends_on(self, tag: Tag, contact: Str) -> Bool {
  match @status(tag) {
    some(:booked(route)) => route.takes(contact)
    some(:released(route)) => route.hops[0].contact == contact
    else => false
  }
}

// Whether a message depends on a slot or a turn that a contact's revised terms have no place for,
// or on a connection or an expiry that their longer delay would have it miss, or on a contact whose
// sent messages they leave short of time.
pub spec fn Schedule.is_broken_by(self, tag: Tag, revised: Contact) -> Bool {
  entry = @entries.get(tag) else return false
  loses_its_turn =
    entry.status is :released(route) and not has_time_for(revised, route.hops[0], entry.parcel.size)
  @depends_on(tag, revised.id)
    and (loses_its_turn
      or @is_made_late_by(tag, revised)
      or @squeezes_sent(revised)
      or any slot: Slot {
        holds(@plan.timelines, revised.id, slot)
          and slot.tag == tag
          and not plan.outlasts(@plan.timelines, slot, revised)
      })
}

// Whether a contact from here gets a narrower window when it's full, or new terms that have no
// place for a sent message's slot.
spec fn Schedule.squeezes_sent(self, revised: Contact) -> Bool {
  was = terms(@plan.timelines, revised.id) else return false
  was.from == @station
    and ((not overflow(@plan.timelines, revised.id).is_empty()
        and (revised.start > was.start or revised.end < was.end))
      or any slot: Slot {
        holds(@plan.timelines, revised.id, slot)
          and not @entries.has(slot.tag)
          and not plan.outlasts(@plan.timelines, slot, revised)
      })
}

spec fn Schedule.is_made_late_by(self, tag: Tag, revised: Contact) -> Bool {
  entry = @entries.get(tag) else return false
  expires = entry.parcel.expires
  @added_delay(revised) > 0s and match entry.status {
    :booked(route) => any at in 0..route.hops.size {
      route.hops[at].contact == revised.id
        and slack(route, at, expires) < @added_delay(revised).micros()
    }
    :released(route) => terms(@plan.timelines, revised.id) is some(was) and any slot: Slot {
      holds(@plan.timelines, revised.id, slot)
        and slot.tag == tag
        and not would_be_in_time(slot, was, revised, first_deadline(route, expires))
    }
    :flagged => false
  }
}

// The microseconds from a hop's arrival to the next one's departure, or from the last to an expiry.
spec fn slack(route: Route, at: Int, expires: Moment) -> Int {
  hop = route.hops.get(at) else return 0
  (route.hops.get(at + 1)?.departs else expires).micros() - hop.arrives.micros()
}

spec fn Schedule.added_delay(self, revised: Contact) -> Duration {
  was = terms(@plan.timelines, revised.id) else return 0s
  max(revised.delay - was.delay, 0s)
}

// The same after a revision, which may put a waiting message's arrival off by the delay that it
// adds.
pub spec fn Schedule.is_fair_after(self, revised: Contact, tag: Tag, before: Schedule) -> Bool {
  @is_fair_to(tag, before)
    or (before.status(tag) is some(:booked(was))
      and was.takes(revised.id)
      and (@arrives_by(tag, was.arrives() + before.added_delay(revised))
        or @gave_way(tag, revised, before)))
}

// Whether a new notice says that a message was displaced by one on its way, that it had to give way
// to.
spec fn Schedule.gave_way(self, tag: Tag, revised: Contact, before: Schedule) -> Bool {
  any at in 0..@notices.size {
    at >= before.notices.size
      and is_about(@notices[at], tag)
      and @notices[at].change is :unbooked(:displaced(winner))
      and before.must_give_way(tag, winner, revised)
  }
}

// Whether the winner has left, has a higher priority, and has a slot that a revision makes worse.
spec fn Schedule.must_give_way(self, tag: Tag, winner: Int, revised: Contact) -> Bool {
  any slot: Slot {
    holds(@plan.timelines, revised.id, slot)
      and slot.tag.id == winner
      and slot.is_firm
      and slot.priority > priority_of(@entries, tag)
      and (@added_delay(revised) > 0s or not plan.outlasts(@plan.timelines, slot, revised))
  }
}

// Whether a message, if it's still released on a contact whose rate has been lowered or whose delay
// has been made longer, has a slot there that brings it in for its connection and its expiry.
pub spec fn Schedule.is_in_time_after(self, revised: Contact, tag: Tag, before: Schedule) -> Bool {
  entry = @entries.get(tag) else return true
  :released(route) = entry.status else return true
  was = terms(before.plan.timelines, revised.id) else return true
  if route.hops[0].contact != revised.id or not takes_longer(revised, was) { return true }
  any slot: Slot {
    is_time_for(@plan.timelines, route.hops[0], tag, slot) and any deadline: Moment {
      before.is_deadline(deadline, tag) and ends_in_time(slot, revised, deadline)
    }
  }
}

// Whether a released message that crosses its first hop by some time makes its expiry, and its next
// hop's departure. That's the one on its route, or that of room that has been put off since.
spec fn Schedule.is_deadline(self, time: Moment, tag: Tag) -> Bool {
  entry = @entries.get(tag) else return false
  :released(route) = entry.status else return false
  time <= entry.parcel.expires
    and (time <= first_deadline(route, entry.parcel.expires)
      or (route.hops.size > 1
        and @plan.timelines.get(route.hops[1].contact) is some(next)
        and next.has_room_from(time, tag)))
}

// By when a message was booked to have crossed its first hop.
spec fn first_deadline(route: Route, expires: Moment) -> Moment {
  min(route.hops.get(1)?.departs else expires, expires)
}
