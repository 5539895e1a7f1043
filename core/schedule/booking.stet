// Gives a parcel its room, and takes it away.
part of schedule

// Books a parcel that has no room, and gives notice if that changes what the caller last knew.
// Returns the parcels that it displaced, or none if it has no timely route.
fn Schedule.book(edit self, tag: Tag, last_known: Status = :flagged) -> List<Tag>? {
  proved require @is_sound() and @is_without_room(tag)
  claim @is_sound() and @is_ahead(tag) and @follows_fairly(old self)
  claim has_same_terms(old @plan.timelines, @plan.timelines)
  claim if result is some(losers) {
    @status(tag) is some(:booked(_)) and is_increasing(losers)
  } else {
    @is_without_room(tag) and @has_no_route(tag)
  }

  // It takes the earliest route that there is.
  claim every route: Route {
    if (old self).offers(route, tag, old @entries[tag].parcel) { @arrives_by(tag, route.arrives()) }
  }

  // It displaces only messages that have a lower priority and haven't been released.
  claim every other: Tag {
    if result is some(losers) and losers.has(other) {
      priority_of(@entries, other) < priority_of(@entries, tag)
        and (old self).status(other) is some(:booked(_))
        and @is_without_room(other)
    } else {
      other == tag or @entries.get(other) == (old @entries).get(other)
    }
  }

  claim room.keeps_others(old @plan.timelines, @plan.timelines, result else [])

  // The room that it frees is no news to a message that outranks all of the losers.
  claim every other: Tag {
    if (old self).has_no_route(other) and outranks(@entries, other, result else []) {
      @has_no_route(other)
    }
  } by {
    gains_no_route(old self, self, other)
  }

  wanted = @entries[tag]
  request = wanted.request(tag)
  var displaced = List<Tag>()
  route = try @plan.book(@station, wanted.parcel.destination, request, @now, edit displaced)
  prove every other in displaced {
    @entries.get(other) is some(entry)
      and entry.status is :booked(_)
      and entry.parcel.priority < request.priority
  }

  if last_known != :booked(route) { @notify(tag, :booked(route)) }
  @entries[tag].status = :booked(route)

  prove every other: Tag {
    if other != tag and not displaced.has(other) { @has_its_room(other) }
  } by {
    keeps_its_room(old self, self, other)
  }

  spec losers = displaced
  displaced.sort()
  displaced.dedup()
  prove every other: Tag { displaced.has(other) == losers.has(other) }
  spec told = @notices.size
  @unbook(displaced, _ => :displaced(tag.id))

  // Without this step, a program that imports the package can't prove the last claim above.
  prove every other: Tag {
    if outranks(@entries, other, displaced) {
      keeps_obstacles(old @plan.timelines, @plan.timelines, priority_of(@entries, other))
    }
  }

  prove every at, other in displaced { @was_displaced(other, @notices, old @notices.size) } by {
    prove @notices[told + at] == notice_of(other, :unbooked(:displaced(tag.id)))
  }

  displaced
}

// What came of booking a parcel afresh.
type Move { has_new_route: Bool, displaced: List<Tag> }

// Books a parcel afresh. It can't end up later, as the room that it gives up is still there for it
// to take.
fn Schedule.move_up(edit self, tag: Tag) -> Move {
  proved require @is_sound() and @status(tag) is some(:booked(_)) and @is_ahead(tag)
  claim @is_sound() and @only_rebooks(old self) and @follows_fairly(old self)
  claim has_same_terms(old @plan.timelines, @plan.timelines)
  claim @flags_as_rightly(old self, priority_of(@entries, tag) + 1)
  claim @has_moved_up(old self, [tag], result.displaced, priority_of(@entries, tag))

  status_before = @free_room(tag)
  spec freed = self
  proof can_keep_its_route(old self, freed, tag)
  prove every other: Tag {
    if priority_of(@entries, other) > priority_of(@entries, tag)
        and (old self).has_no_route(other) {
      @has_no_route(other)
    }
  } by {
    gains_no_route(old self, self, other)
  }

  prove status_before is :booked(was) and @offers(was, tag, @entries[tag].parcel)
  displaced = @book(tag, status_before) else panic("a message can take its own room again")
  proof stays_fair(old self, freed, self)
  Move { has_new_route: @entries[tag].status != status_before, displaced }
}

// Frees all of some parcels' room, and tells each the cause for its position among them. They have
// none until they're passed to `rebook` or `share_room`.
fn Schedule.unbook(edit self, tags: [Tag], cause_at: pure fn(Int) -> Cause) {
  spec told = old @notices.size

  proved require @accounts_for_slots()
  proved require every tag: Tag { tags.has(tag) or @has_its_room(tag) }
  claim @is_sound()
  claim has_same_parcels(old @entries, @entries)
  claim has_same_terms(old @plan.timelines, @plan.timelines)
  claim every tag: Tag {
    if tags.has(tag) { @is_without_room(tag) } else { @entries.get(tag) == (old @entries).get(tag) }
  }

  claim room.keeps_others(old @plan.timelines, @plan.timelines, tags)

  claim (old @notices).is_prefix_of(@notices) and @notices.size == told + tags.size
  claim every at, tag in tags {
    @notices[told + at] == notice_of(tag, :unbooked(cause_at(at)))
  }

  for at, tag in tags {
    invariant @accounts_for_slots() and has_same_parcels(old @entries, @entries)
    invariant every each: Tag { tags.has(each) or @has_its_room(each) }
    invariant every each in tags[..at] { @is_without_room(each) }
    invariant (old @notices).is_prefix_of(@notices) and @notices.size == told + at
    invariant every i in 0..at {
      @notices[told + i] == notice_of(tags[i], :unbooked(cause_at(i)))
    }

    _ = @free_room(tag)
    @notify(tag, :unbooked(cause_at(at)))
  }
}

// Leaves a parcel without room, and returns the status that it had.
fn Schedule.free_room(edit self, tag: Tag) -> Status {
  proved require @accounts_for_slots()
  claim is_freed(old @plan.timelines, @plan.timelines, tag)
  claim has_same_parcels(old @entries, @entries)
  claim (old self).status(tag) == result and @is_without_room(tag)
  claim every other: Tag {
    other == tag or @entries.get(other) == (old @entries).get(other)
  }

  claim @accounts_for_slots()
  claim every other: Tag { @has_its_room(other) or not (old self).has_its_room(other) }

  status = replace(edit @entries[tag].status, without_room)
  if status is :booked(route) | :released(route) { @plan.free(tag, route) }
  status
}
