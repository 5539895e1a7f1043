// Each booked or released parcel has its room, and no other room is taken.
part of schedule

// What holds between calls.
pub spec fn Schedule.is_settled(self) -> Bool {
  @is_sound() and @is_up_to_date() and @flags_rightly()
}

// Whether the statuses and the slots agree.
pub spec fn Schedule.is_sound(self) -> Bool {
  @accounts_for_slots() and every tag: Tag { @has_its_room(tag) }
}

// A booked message starts from here, and has a slot for each hop on that contact's current terms. A
// released one has a slot on its first contact, which could send it at its turn.
pub spec fn Schedule.has_its_room(self, tag: Tag) -> Bool {
  entry = @entries.get(tag) else return true
  match entry.status {
    :booked(route) => route.hops[0].from == @station
      and every hop in route.hops { carries(@plan.timelines, hop, entry.request(tag)) }
    :released(route) => route.hops[0].from == @station
      and keeps_time_for(@plan.timelines, route.hops[0], tag)
      and terms(@plan.timelines, route.hops[0].contact) is some(contact)
      and has_time_for(contact, route.hops[0], entry.parcel.size)
    :flagged => true
  }
}

spec fn Schedule.accounts_for_slots(self) -> Bool {
  @accounts_for_parcels() and @overflows_only_when_sent() and every contact: Text {
    every slot: Slot {
      if holds(@plan.timelines, contact, slot) {
        slot.tag.id < @next_id and is_owned(slot, contact, @entries.get(slot.tag))
      }
    }
  }
}

spec fn Schedule.overflows_only_when_sent(self) -> Bool {
  every contact: Text {
    every slot in overflow(@plan.timelines, contact) {
      slot.tag.id < @next_id and not @entries.has(slot.tag)
    }
  }
}

// A slot is on its message's route, has that message's size and priority, and is firm once that's
// released. Only a message that has been sent leaves any behind.
spec fn is_owned(slot: Slot, contact: Str, owner: Entry?) -> Bool {
  entry = owner else return slot.is_firm
  (slot.size, slot.priority) == (entry.parcel.size, entry.parcel.priority) and match entry.status {
    :booked(route) => route.takes(contact) and not slot.is_firm
    :released(route) => route.takes(contact) and slot.is_firm
    :flagged => false
  }
}

pub spec fn Schedule.is_up_to_date(self) -> Bool {
  every tag: Tag { @is_ahead(tag) }
}

// Whether a message, if it's booked, has yet to depart.
spec fn Schedule.is_ahead(self, tag: Tag) -> Bool {
  if @status(tag) is some(:booked(route)) { @now <= route.departs() } else { true }
}

proof fn keeps_its_room(before: Schedule, after: Schedule, tag: Tag) {
  require before.has_its_room(tag) and after.station == before.station
  require after.entries.get(tag) == before.entries.get(tag)
  require if after.status(tag) is some(:booked(route)) {
    every hop in route.hops {
      keeps_slots(before.plan.timelines, after.plan.timelines, hop.contact, tag)
    }
  }

  require if after.status(tag) is some(:released(route)) {
    terms(after.plan.timelines, route.hops[0].contact)
        == terms(before.plan.timelines, route.hops[0].contact)
      and keeps_slots(before.plan.timelines, after.plan.timelines, route.hops[0].contact, tag)
  }

  claim after.has_its_room(tag)

  if after.entries.get(tag) is some(entry) and entry.status is :booked(route) {
    prove every hop in route.hops { carries(after.plan.timelines, hop, entry.request(tag)) }
  }
}

proof fn hops_are_in_window(schedule: Schedule, tag: Tag) {
  require schedule.has_its_room(tag)
  claim if schedule.entries.get(tag) is some(entry) and entry.status is :booked(route) {
    every hop in route.hops {
      terms(schedule.plan.timelines, hop.contact) is some(contact)
        and contact.start <= hop.departs < contact.end
    }
  }

  if schedule.entries.get(tag) is some(entry) and entry.status is :booked(route) {
    prove every hop in route.hops {
      terms(schedule.plan.timelines, hop.contact) is some(contact)
        and contact.start <= hop.departs < contact.end
    } by {
      room.departs_in_window(schedule.plan.timelines, hop, entry.request(tag))
    }
  }
}

proof fn keeps_its_future(before: Schedule, after: Schedule, tag: Tag) {
  require before.has_its_room(tag) and before.is_ahead(tag) and after.station == before.station
  require after.entries.get(tag) == before.entries.get(tag)
  require room.has_forgotten(
    before.plan.timelines, after.plan.timelines, before.station, before.now,
  )
  require not before.is_stranded(tag)
  claim after.has_its_room(tag)

  if after.entries.get(tag) is some(entry) and entry.status is :booked(route) {
    // No hop is in the past, since the first isn't.
    first_hop_departs_first(route)
    prove every hop in route.hops { carries(after.plan.timelines, hop, entry.request(tag)) } by {
      room.is_not_forgotten(
        before.plan.timelines,
        after.plan.timelines,
        before.station,
        before.now,
        hop,
        entry.request(tag),
      )
    }
  }
}

proof fn can_keep_its_route(before: Schedule, after: Schedule, tag: Tag) {
  require before.has_its_room(tag) and is_freed(before.plan.timelines, after.plan.timelines, tag)
  claim if before.entries.get(tag) is some(entry)
      and entry.status is :booked(route)
      and before.is_ahead(tag) {
    offers(
      after.plan.timelines,
      route,
      before.station,
      entry.parcel.destination,
      entry.request(tag),
      before.now,
    )
  }

  if before.entries.get(tag) is some(entry) and entry.status is :booked(route) {
    prove every hop in route.hops {
      room.could_carry(after.plan.timelines, hop, entry.request(tag))
    } by {
      room.can_take_again(before.plan.timelines, after.plan.timelines, hop, entry.request(tag))
    }
  }
}
