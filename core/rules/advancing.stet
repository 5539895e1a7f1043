// `advance` releases what's due, and hands back what has expired.
part of schedule

// Whether a message has expired by some time, or has missed its turn or its window.
pub spec fn Schedule.is_overdue(self, tag: Tag, now: Moment) -> Bool {
  entry = @entries.get(tag) else return false
  entry.parcel.expires <= now
    or (entry.status is :booked(waiting) and now - waiting.departs() > @options.grace)
    or (entry.status is :booked(route) | :released(route)
      and terms(@plan.timelines, route.hops[0].contact) is some(contact)
      and contact.end <= now)
}

// Whether a message depends on a first contact that has closed.
spec fn Schedule.is_stranded(self, tag: Tag) -> Bool {
  @status(tag) is some(:booked(route) | :released(route))
    and terms(@plan.timelines, route.hops[0].contact) is some(contact)
    and contact.end <= @now
}

// Whether the messages that have expired, and no others, have been moved to a list.
spec fn is_expiry(
  before: Map<Int, Message>,
  after: Map<Int, Message>,
  now: Moment,
  expired: [Expiry],
) -> Bool {
  (every each in expired {
    before.get(each.id) == each.message and each.message.expires <= now
  })
    and every id: Int {
      if before.get(id) is some(message) and message.expires <= now {
        not after.has(id) and any gone in expired { gone.id == id }
      } else {
        after.get(id) == before.get(id)
      }
    }
}

pub spec fn Schedule.holds_nothing_back(self) -> Bool {
  every tag: Tag {
    not (@status(tag) is some(:booked(route)) and @is_due(route))
  }
}

// Whether a route's first contact has opened, and its turn is within any lead.
spec fn Schedule.is_due(self, route: Route) -> Bool {
  terms(@plan.timelines, route.hops[0].contact) is some(contact)
    and contact.start <= @now
    and if @options.lead is some(lead) { route.departs() - lead <= @now } else { true }
}

// Whether a release is its message's first hop, on a contact from here that's open now.
pub spec fn Schedule.may_send(self, release: Release) -> Bool {
  @status(tag_of(release)) is some(:released(route))
    and route.hops[0] == release.hop
    and terms(@plan.timelines, release.hop.contact) is some(contact)
    and contact.from == @station
    and contact.start <= @now < contact.end
}

pub spec fn is_in_turn(released: [Release]) -> Bool {
  every j in 0..released.size {
    every i in 0..j { released[i].hop.departs <= released[j].hop.departs }
  }
}

spec fn Schedule.is_same_or_released(
  self,
  before: Schedule,
  tag: Tag,
  released: [Release],
) -> Bool {
  @status(tag) == before.status(tag)
    or (before.status(tag) is some(:booked(route))
      and @status(tag) is some(:released(same))
      and same == route
      and any release in released { tag_of(release) == tag })
}
