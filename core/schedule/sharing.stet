// Decides who is offered room, and in what order. There are three kinds of offer.
// - `book_at_once` is for one message, which is new or has changed.
// - `rebook` is for every message that has no room, once some has been lost or freed.
// - `share_room` also moves the booked messages up. That takes a search for each of them, so it's
//   kept for a plan that may have gained room, and for the advance after a cancellation.
//
// The last two go down a Line a priority at a time. A message displaces only lower priorities, so
// whoever it displaces is still to come.
part of schedule

// Books a message that has no room, and rebooks those that it displaces. Returns false, and changes
// nothing, if it has no timely route.
fn Schedule.book_at_once(edit self, id: Int) -> Bool {
  proved require @is_sound() and @is_up_to_date() and @messages.has(id) and @has_none_booked(id)
  proved require every tag: Tag { tag.id == id or @is_rightly_flagged(tag) }
  claim @is_settled() and @follows_fairly(old self)
  claim has_same_terms(old @plan.timelines, @plan.timelines)
  claim if result { not @lacks_room(id) } else { @is_unchanged(old self) }
  claim every tag, entry in old @entries {
    if tag.id != id and entry.parcel.priority >= @messages[id].priority {
      @entries.get(tag) == entry
    }
  }

  claim every route: Route {
    if (old @entries).get(whole(id)) is some(entry)
        and entry.is_without_room()
        and (old self).offers(route, whole(id), entry.parcel) {
      @arrives_by(whole(id), route.arrives())
    }
  }

  :booked(displaced) = @book_message(id) else return false
  if displaced.map(other => @entries[other].parcel.priority).max() is some(highest) {
    // The room that they leave is no news to a higher priority, which could have taken it anyway.
    @rebook(displaced, up_to: highest)
  }

  true
}

// Looks for routes for the messages that have just been unbooked, and for all the other flagged
// ones up to some priority, since there may now be room for them too.
fn Schedule.rebook(edit self, unbooked: [Tag], up_to: Int = Int.max_value()) {
  proved require @is_sound()
  proved require every tag, entry in @entries {
    if entry.parcel.priority > up_to { @is_rightly_flagged(tag) }
  }

  claim @is_sound() and @flags_rightly()
  claim has_same_terms(old @plan.timelines, @plan.timelines)
  claim every tag: Tag { @is_same_or_rebooked(old self, tag) }
  claim every tag, entry in old @entries {
    if entry.parcel.priority > up_to { @entries.get(tag) == entry }
  }

  claim @follows_fairly(old self)

  var line = @line_up(unbooked, up_to, with_booked: false)
  var equals = List<Candidate>()
  spec var highest = up_to, whole_line = line
  while line.next_equals(edit equals) is some(priority) {
    invariant every tag: Tag { not @is_without_room(tag) or @is_seen_to(tag, line, highest) }
    invariant identical(whole_line, line) and @is_line(line, highest) and highest <= up_to
    invariant @is_sound() and @only_rebooks(old self) and @follows_fairly(old self)
    invariant has_same_terms(old @plan.timelines, @plan.timelines)
    invariant every tag, entry in old @entries {
      if entry.parcel.priority > up_to { @entries.get(tag) == entry }
    }

    proof splits_by_priority(self, whole_line, line, equals, priority, highest)
    spec before = self
    displaced = @try_in_order(edit equals, priority, gives_notice: true)
    proof stays_fair(old self, before, self)
    prove every tag: Tag {
      not @is_without_room(tag) or displaced.has(tag) or @is_seen_to(tag, line, priority - 1)
    } by {
      cases priority_of(@entries, tag) == priority
    }

    @add_to_line(displaced, edit line)
    spec highest = priority - 1
    spec whole_line = line
  }
}

// Offers a plan that may have gained room to every waiting message.
fn Schedule.share_room(edit self, unbooked: [Tag]) {
  proved require @is_sound()
  claim @is_sound() and @flags_rightly() and @only_rebooks(old self) and @follows_fairly(old self)
  claim has_same_terms(old @plan.timelines, @plan.timelines)

  // The booked messages are in this line from the start, so they needn't join if they're displaced.
  var line = @line_up(unbooked, up_to: Int.max_value(), with_booked: true)
  var equals = List<Candidate>()
  spec var highest = Int.max_value(), whole_line = line
  while line.next_equals(edit equals) is some(priority) {
    invariant every tag, entry in @entries {
      entry.status is :released(_) or @is_seen_to(tag, line, highest)
    }

    invariant identical(whole_line, line) and @is_line(line, highest)
    invariant @is_sound() and @only_rebooks(old self) and @follows_fairly(old self)
    invariant has_same_terms(old @plan.timelines, @plan.timelines)

    proof splits_by_priority(self, whole_line, line, equals, priority, highest)
    spec before = self
    @share_among(equals, priority)
    prove every tag, entry in @entries {
      entry.status is :released(_) or @is_seen_to(tag, line, priority - 1)
    } by {
      prove entry.status is :released(_) or before.is_seen_to(tag, whole_line, highest)
      cases entry.parcel.priority == priority
    }

    proof stays_fair(old self, before, self)
    spec highest = priority - 1
    spec whole_line = line
  }

  @has_canceled_room = false
}

// A line of the messages up to some priority that need room, or also of those that are booked.
fn Schedule.line_up(self, unbooked: [Tag], up_to: Int, with_booked: Bool) -> Line {
  proved require @accounts_for_parcels()
  claim @is_line(result, up_to)
  claim every tag, entry in @entries {
    not entry.joins(up_to, with_booked) or is_in_line(tag, result)
  }

  just_unbooked = Set.of(unbooked.map(tag => tag.id))
  var candidates = List<Candidate>()
  for tag, entry in @entries {
    // Without these steps, a program that imports the package may not prove the claims.
    invariant every each in candidates {
      @has_priority(each.id, each.priority) and each.priority <= up_to
    }

    // Nobody so far has been left out.
    invariant every other, held in @entries {
      _rest.has(other)
        or not held.joins(up_to, with_booked)
        or any each in candidates { each.id == other.id }
    }

    if not entry.joins(up_to, with_booked) { continue }
    was_flagged = entry.is_without_room() and not just_unbooked.has(tag.id)
    candidates.push(Candidate { priority: entry.parcel.priority, was_flagged, id: tag.id })
  }

  Line(candidates)
}

fn Entry.joins(self, up_to: Int, with_booked: Bool) -> Bool {
  (@is_without_room() or (with_booked and @status is :booked(_))) and @parcel.priority <= up_to
}

fn Schedule.add_to_line(self, displaced: [Tag], edit line: Line) {
  claim every each in (old line).items() { line.items().has(each) }
  claim every tag in displaced { is_in_line(tag, line) }
  claim every each in line.items() {
    (old line).items().has(each) or any tag in displaced {
      tag.id == each.id and @parcel(tag)?.priority == each.priority
    }
  }

  for tag in displaced {
    line.join(Candidate { priority: @entries[tag].parcel.priority, was_flagged: false, id: tag.id })
  }
}

// Books each of some equals that needs room, and leaves in the list just those that have no route.
// With `gives_notice`, those are flagged as they fail. Returns the parcels that it displaces.
fn Schedule.try_in_order(
  edit self,
  edit equals: List<Candidate>,
  priority: Int,
  gives_notice: Bool,
) -> List<Tag> {
  proved require @is_sound() and every each in equals { @has_priority(each.id, priority) }
  claim @is_sound() and @only_rebooks(old self) and @follows_fairly(old self)
  claim has_same_terms(old @plan.timelines, @plan.timelines)
  claim @flags_as_rightly(old self, priority + 1)
  claim @changes_only(old self, old equals, result, priority)
  claim every each in old equals { @has_been_tried(each.id) }
  claim every each in equals { @has_priority(each.id, priority) }

  // Those that have failed are gathered at the front.
  var failures = 0, at = 0, displaced = List<Tag>()
  while at < equals.size {
    invariant @is_sound() and @only_rebooks(old self) and @follows_fairly(old self)
    invariant has_same_terms(old @plan.timelines, @plan.timelines)
    invariant @flags_as_rightly(old self, priority + 1)
    invariant @changes_only(old self, old equals, displaced, priority)
    invariant every each in equals { (old equals).has(each) }
    invariant failures <= at <= equals.size
      and every each in equals[..failures] { @has_been_tried(each.id) }
    invariant every each in old equals {
      not @lacks_room(each.id) or equals[..failures].has(each) or equals[at..].has(each)
    }

    spec before = self
    candidate = equals[at]
    match @book_message(candidate.id) {
      :booked(losers) => {
        displaced.append(losers)
        at += 1
      }
      :no_route => {
        if gives_notice and not candidate.was_flagged { @flag(candidate.id) }
        equals[failures] = candidate
        failures += 1
        at += 1
      }
      :gave_up => {
        // Its room is news to those that have failed, and to the message itself.
        equals.remove_range(failures, at)
        (failures, at) = (0, 0)
      }
    }

    proof stays_fair(old self, before, self)
  }

  equals.truncate(failures)
  displaced
}

// Offers room to all the messages of one priority. Being on time matters more than being early, so
// those that have none are tried before the others move up. A move may leave room for them, so
// they're tried afterward too, and only then are any flagged.
fn Schedule.share_among(edit self, equals: [Candidate], priority: Int) {
  proved require @is_sound() and every each in equals { @has_priority(each.id, priority) }
  claim @is_sound() and @only_rebooks(old self) and @follows_fairly(old self)
  claim has_same_terms(old @plan.timelines, @plan.timelines)
  claim @flags_as_rightly(old self, priority + 1)
  claim every each in equals { @has_been_tried(each.id) }

  var left_over = copy equals
  _ = @try_in_order(edit left_over, priority, gives_notice: false)
  var losers = left_over
    .filter(each => not each.was_flagged)
    .map(each => Loser { id: each.id, load: @load_of(each.id) })
  tags = equals.sorted_by(each => each.id).flat_map(each => @tags_of(each.id))

  // Without this step, a program that imports the package can't prove the last invariant.
  prove every tag in tags { @has_priority(tag.id, priority) }
  for tag in tags {
    invariant has_same_terms(old @plan.timelines, @plan.timelines)
    invariant @is_sound() and @only_rebooks(old self) and @follows_fairly(old self)
    invariant @flags_as_rightly(old self, priority + 1)
    invariant every loser in losers { @has_priority(loser.id, priority) }

    // One whose turn has begun is about to be released, and couldn't take that turn again.
    if not (@entries[tag].status is :booked(route) and route.departs() >= @now) { continue }

    spec unmoved = self
    has_moved = @move_up(tag).has_new_route
    spec moved = self
    proof stays_fair(old self, unmoved, moved)

    // Trying every flagged message after every move would be too slow in a backlog.
    if has_moved { @try_losers(edit losers, priority) }
    proof stays_fair(old self, moved, self)
  }

  spec settled = self
  left_over = copy equals
  _ = @try_in_order(edit left_over, priority, gives_notice: false)
  proof stays_fair(old self, settled, self)
  spec booked = self
  for each in left_over {
    invariant (booked.notices).is_prefix_of(@notices)

    if not each.was_flagged { @flag(each.id) }
  }

  proof stays_fair(old self, booked, self)
}

// A message that has just lost its booking, and is tried after each move. If it's split, its load
// saves going through its pieces every time.
type Loser { id: Int, load: Load? }

// Does what `try_in_order` would, but cheaply enough to follow every move: those that it books
// leave the list, and a split one is first tested by its load. They've all failed once, so none has
// room to give up.
fn Schedule.try_losers(edit self, edit losers: List<Loser>, priority: Int) {
  proved require @is_sound() and every loser in losers { @has_priority(loser.id, priority) }
  claim @is_sound() and @only_rebooks(old self) and @follows_fairly(old self)
  claim has_same_terms(old @plan.timelines, @plan.timelines)
  claim @flags_as_rightly(old self, priority + 1)
  claim every loser in losers { @has_priority(loser.id, priority) }

  var at = 0
  while at < losers.size {
    invariant has_same_terms(old @plan.timelines, @plan.timelines)
    invariant @is_sound() and @only_rebooks(old self) and @follows_fairly(old self)
    invariant @flags_as_rightly(old self, priority + 1)
    invariant every loser in losers { @has_priority(loser.id, priority) }

    spec before = self
    if @may_fit(losers[at]) and @book_message(losers[at].id) is :booked(_) {
      _ = losers.remove(at)
    } else {
      at += 1
    }

    proof stays_fair(old self, before, self)
  }
}

fn Schedule.may_fit(edit self, loser: Loser) -> Bool {
  claim identical(self, Schedule { ..old self, plan: @plan })
    and identical(@plan.timelines, old @plan.timelines)

  load = loser.load else return true
  @plan.may_have_room(@station, @messages[loser.id].destination, load, @now)
}

// The flagged messages are offered it at once. The others move up in the next advance, so that
// many cancellations cost only one round of that.
fn Schedule.offer_canceled_room(edit self) {
  proved require @is_sound() and @is_up_to_date()
  claim @is_settled() and @follows_fairly(old self)
  claim has_same_terms(old @plan.timelines, @plan.timelines)

  @rebook([])
  @has_canceled_room = @entries.any((_, entry) => entry.status is :booked(_))
}

// Shares out the room that cancellations have left since the last advance. An advance that's late
// by no more than the grace costs nobody a turn, so this acts that much earlier, but never at a
// time when a contact that has since closed was open.
fn Schedule.share_canceled_room(edit self, unbooked: [Tag], last_advance: Moment) {
  proved require @is_sound() and every tag: Tag { not @is_stranded(tag) }
  claim @is_sound() and @flags_rightly() and @follows_fairly(old self) and @now == old @now
  claim has_same_terms(old @plan.timelines, @plan.timelines)
  claim every tag: Tag { not @is_stranded(tag) }
  claim every tag: Tag {
    @status(tag) == (old self).status(tag) or @status(tag) is not some(:released(_))
  }

  now = @now
  var earliest = max(min(last_advance, now), now - @options.grace)
  for _, timeline in @plan.timelines {
    invariant earliest <= now
    invariant every id, each in @plan.timelines {
      _rest.has(id) or each.contact.end <= earliest or each.contact.end > now
    }

    if timeline.contact.end <= now { earliest = max(earliest, timeline.contact.end) }
  }

  @now = earliest
  @share_room(unbooked)
  spec shared = self
  @now = now
  prove every tag: Tag { not @is_stranded(tag) } by { hops_are_in_window(shared, tag) }
}
