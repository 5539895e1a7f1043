// What each step of booking and sharing out room may change.
part of schedule

spec fn Schedule.only_rebooks(self, before: Schedule) -> Bool {
  every tag: Tag { @is_same_or_rebooked(before, tag) }
}

spec fn Schedule.is_same_or_rebooked(self, before: Schedule, tag: Tag) -> Bool {
  @status(tag) == before.status(tag) or (@status(tag) is not some(:released(_)) and @is_ahead(tag))
}

spec fn Schedule.is_unchanged(self, before: Schedule) -> Bool {
  identical(@entries, before.entries)
    and plan.differ_only_in(before.plan.timelines, @plan.timelines, [])
    and @notices == before.notices
}

// Whether a message's booking has changed nobody else, but for waiting parcels of lower priority.
spec fn Schedule.displaces_only(self, before: Schedule, id: Int, losers: [Tag]) -> Bool {
  every other: Tag {
    if losers.has(other) {
      @message(id) is some(winner)
        and priority_of(@entries, other) < winner.priority
        and before.status(other) is some(:booked(_))
        and @is_without_room(other)
    } else {
      other.id == id or @entries.get(other) == before.entries.get(other)
    }
  }
}

// Whether nobody has changed, but for some equals and some losers below their priority.
spec fn Schedule.changes_only(
  self,
  before: Schedule,
  equals: [Candidate],
  losers: [Tag],
  priority: Int,
) -> Bool {
  (every loser in losers { priority_of(@entries, loser) < priority }) and every tag: Tag {
    @entries.get(tag) == before.entries.get(tag)
      or losers.has(tag)
      or any each in equals { each.id == tag.id }
  }
}

// Whether some parcels are booked no later, and nobody else has changed or lost a slot, but for
// some losers below a priority.
spec fn Schedule.has_moved_up(
  self,
  before: Schedule,
  tags: [Tag],
  losers: [Tag],
  priority: Int,
) -> Bool {
  room.keeps_others(before.plan.timelines, @plan.timelines, tags + losers)
    and (every loser in losers { priority_of(@entries, loser) < priority })
    and every tag: Tag {
      if tags.has(tag) {
        @is_put_off(tag, before, 0s)
      } else if losers.has(tag) {
        before.status(tag) is some(:booked(_)) and @is_without_room(tag)
      } else {
        @entries.get(tag) == before.entries.get(tag)
      }
    }
}

// Whether a message is still booked, and arrives at most some time later than it did.
spec fn Schedule.is_put_off(self, tag: Tag, before: Schedule, by: Duration) -> Bool {
  before.status(tag) is some(:booked(was))
    and @status(tag) is some(:booked(route))
    and route.arrives() <= was.arrives() + by
}

// Whether no message of at least some priority has come to be flagged while it has a route.
spec fn Schedule.flags_as_rightly(self, before: Schedule, priority: Int) -> Bool {
  every tag: Tag {
    if priority_of(@entries, tag) >= priority and before.is_rightly_flagged(tag) {
      @is_rightly_flagged(tag)
    }
  }
}

spec fn Schedule.has_been_tried(self, id: Int) -> Bool {
  every tag: Tag { tag.id != id or @is_rightly_flagged(tag) }
}

// Whether a parcel's message is still to be tried, if it has at most some priority, and otherwise
// is rightly flagged. Those in the line can only free room that it could have taken anyway.
spec fn Schedule.is_seen_to(self, tag: Tag, line: Line, up_to: Int) -> Bool {
  if priority_of(@entries, tag) <= up_to { is_in_line(tag, line) } else { @is_rightly_flagged(tag) }
}

// Whether a line has only messages that are held, up to some priority.
spec fn Schedule.is_line(self, line: Line, up_to: Int) -> Bool {
  every each in line.items() {
    @has_priority(each.id, each.priority) and each.priority <= up_to
  }
}

spec fn is_in_line(tag: Tag, line: Line) -> Bool {
  any each in line.items() { each.id == tag.id }
}

// A parcel that was in a line is among the next equals, or is still in it, as its priority says.
proof fn splits_by_priority(
  schedule: Schedule,
  whole_line: Line,
  rest: Line,
  equals: [Candidate],
  priority: Int,
  up_to: Int,
) {
  require schedule.accounts_for_parcels() and schedule.is_line(whole_line, up_to)
  require rest.is_rest_of(whole_line, equals, priority)
  claim priority <= up_to and schedule.is_line(rest, priority - 1)
  claim every each in equals { schedule.has_priority(each.id, priority) }
  claim every tag, entry in schedule.entries {
    if is_in_line(tag, whole_line) {
      if entry.parcel.priority == priority {
        any each in equals { each.id == tag.id }
      } else {
        entry.parcel.priority < priority and is_in_line(tag, rest)
      }
    }
  }
}
