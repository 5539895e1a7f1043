// Decides who is offered room, and in what order.
part of schedule

// A message's place in the line for room.
type Turn { priority: Int, was_flagged: Bool, id: Int }

// A message that has just lost its booking, and is tried after each move. If it's split, its load
// saves going through its pieces every time.
type Loser { id: Int, load: Load? }

// Books a message that has no room, and rebooks those that it displaces. Returns false, and changes
// nothing, if it has no timely route.
fn Schedule.book_at_once(edit self, id: Int) -> Bool {
  proved require @is_sound() and @is_up_to_date() and @messages.has(id) and @has_none_booked(id)
  proved require every tag: Tag { tag.id == id or @is_rightly_flagged(tag) }
  claim @is_settled() and @follows_fairly(old self)
  claim has_same_terms(old @plan.timelines, @plan.timelines)
  claim if result { not @lacks_room(id) } else { @is_unchanged(old self) }
  claim every tag, entry in old @entries {
    if tag.id != id and entry.parcel.priority >= @messages[id].priority {
      @entries.get(tag) == entry
    }
  }

  claim every route: Route {
    if (old @entries).get(whole(id)) is some(entry)
        and entry.is_without_room()
        and (old self).offers(route, whole(id), entry.parcel) {
      @arrives_by(whole(id), route.arrives())
    }
  }

  :booked(displaced) = @book_message(id) else return false
  if displaced.map(other => @entries[other].parcel.priority).max() is some(highest) {
    // The room that they leave is no news to a higher priority, which could have taken it anyway.
    @rebook(displaced, up_to: highest)
  }

  true
}

// Looks for routes for the messages that have just been unbooked, and for all the other flagged
// ones up to some priority, since there may now be room for them too.
fn Schedule.rebook(edit self, unbooked: [Tag], up_to: Int = Int.max_value()) {
  proved require @is_sound()
  proved require every tag, entry in @entries {
    if entry.parcel.priority > up_to { @is_rightly_flagged(tag) }
  }

  claim @is_sound() and @flags_rightly()
  claim has_same_terms(old @plan.timelines, @plan.timelines)
  claim every tag: Tag { @is_same_or_rebooked(old self, tag) }
  claim every tag, entry in old @entries {
    if entry.parcel.priority > up_to { @entries.get(tag) == entry }
  }

  claim @follows_fairly(old self)

  var just_unbooked = Set.of(unbooked.map(tag => tag.id))
  var line = @line_up(just_unbooked, up_to)

  // Those that a message displaces come after it in the line, so none has a second turn unless
  // an equal gives up its room.
  while next_turn(edit line) is some(turn) {
    invariant @overlooks_nobody(line.items())
    invariant @is_sound() and has_same_terms(old @plan.timelines, @plan.timelines)
    invariant @follows_fairly(old self) and @is_line(line.items(), up_to)
    invariant every tag: Tag { @is_same_or_rebooked(old self, tag) }
    invariant every tag, entry in old @entries {
      if entry.parcel.priority > up_to { @entries.get(tag) == entry }
    }

    spec before = self
    @take_turn(turn, edit line, edit just_unbooked)
    proof stays_fair(old self, before, self)
  }
}

// A line of the flagged messages, up to some priority.
fn Schedule.line_up(self, just_unbooked: Set<Int>, up_to: Int) -> Heap<Turn> {
  proved require @accounts_for_parcels()
  claim @is_line(result.items(), up_to)
  claim every tag, entry in @entries {
    if entry.is_without_room() and entry.parcel.priority <= up_to {
      any turn in result.items() { turn.id == tag.id }
    }
  }

  var line = Heap<Turn>()
  for tag, entry in @entries {
    invariant @is_line(line.items(), up_to)
    invariant every each, held in @entries {
      if not _rest.has(each) and held.status is :flagged and held.parcel.priority <= up_to {
        any turn in line.items() { turn.id == each.id }
      }
    }

    if entry.is_without_room() and entry.parcel.priority <= up_to {
      join(edit line, entry.turn(tag, was_flagged: not just_unbooked.has(tag.id)))
    }
  }

  line
}

// Books a message from the line, and puts those that it displaces in the line.
fn Schedule.take_turn(edit self, turn: Turn, edit line: Heap<Turn>, edit just_unbooked: Set<Int>) {
  proved require @is_sound() and @is_waiting(turn) and @is_line(line.items(), turn.priority)
  proved require @overlooks_nobody(line.items() + [turn])
  claim @overlooks_nobody(line.items())
  claim @is_sound() and has_same_terms(old @plan.timelines, @plan.timelines)
  claim @follows_fairly(old self) and @is_line(line.items(), turn.priority)
  claim every tag: Tag { @is_same_or_rebooked(old self, tag) }
  claim every tag, entry in old @entries {
    if entry.parcel.priority > turn.priority { @entries.get(tag) == entry }
  }

  displaced = match @book_message(turn.id) {
    :booked(losers) => losers
    :no_route => {
      if not turn.was_flagged { @flag(turn.id) }
      return
    }
    :gave_up => {
      // Its room is news to the equals that have had their turns, and to the message itself.
      line = @line_up(just_unbooked, turn.priority)
      return
    }
  }

  for at, tag in displaced {
    invariant every each in (old line).items() { line.items().has(each) }
    invariant every loser in displaced[..at] {
      any each in line.items() { each.id == loser.id }
    }

    invariant @is_line(line.items(), turn.priority)

    just_unbooked.add(tag.id)
    join(edit line, @entries[tag].turn(tag, was_flagged: false))
  }
}

fn join(edit line: Heap<Turn>, turn: Turn) {
  proved require is_orderly(line.items())
  claim is_orderly(line.items())
  claim every each: Turn {
    line.items().has(each) == ((old line).items().has(each) or each == turn)
  }

  line.push(turn, goes_first)
}

fn next_turn(edit line: Heap<Turn>) -> Turn? {
  proved require is_orderly(line.items())
  claim is_orderly(line.items())
  claim every each: Turn {
    (old line).items().has(each) == (line.items().has(each) or result == each)
  }

  claim every each in line.items() { result is some(first) and each.priority <= first.priority }

  first = try line.pop(goes_first)

  // A message joins the line once for each of its pieces, but has one turn for them all.
  while line.peek() == first { _ = line.pop(goes_first) }

  first
}

fn Entry.turn(self, tag: Tag, was_flagged: Bool) -> Turn {
  Turn { priority: @parcel.priority, was_flagged, id: tag.id }
}

// The most urgent goes first, then one that had a booking until now, and then the oldest.
fn goes_first(a: Turn, b: Turn) -> Bool {
  (b.priority, a.was_flagged, a.id) < (a.priority, b.was_flagged, b.id)
}

// Offers a plan that may have gained room to every waiting message, one priority at a time, from
// the highest down.
fn Schedule.share_room(edit self, unbooked: [Tag]) {
  proved require @is_sound()
  claim @is_sound() and @flags_rightly() and @only_rebooks(old self) and @follows_fairly(old self)
  claim has_same_terms(old @plan.timelines, @plan.timelines)

  line = @all_turns(Set.of(unbooked.map(tag => tag.id)))
  by_priority = line.group_by(turn => turn.priority)
  priorities = by_priority.keys().sorted()
  prove every _, entry in @entries {
    entry.status is :released(_) or priorities.has(entry.parcel.priority)
  }

  prove every turn in line { @message(turn.id)?.priority == turn.priority }

  for at, priority in reverse priorities {
    invariant has_same_terms(old @plan.timelines, @plan.timelines)
    invariant @is_sound() and @only_rebooks(old self) and @follows_fairly(old self)
    invariant every tag: Tag {
      priorities[..at].has(priority_of(@entries, tag)) or @is_rightly_flagged(tag)
    }

    spec before = self
    equals = by_priority[priority]
    prove every turn in equals { line.has(turn) and turn.priority == priority }
    prove every tag, entry in @entries {
      entry.status is :released(_)
        or entry.parcel.priority != priority
        or any turn in equals { turn.id == tag.id }
    }

    @share_among(equals, priority)
    prove every tag: Tag {
      if priority_of(@entries, tag) == priority { @is_rightly_flagged(tag) }
    }

    prove every tag: Tag {
      if priority_of(@entries, tag) < priority and @is_without_room(tag) {
        priorities[..at].has(priority_of(@entries, tag))
      }
    }

    proof stays_fair(old self, before, self)
  }

  @has_canceled_room = false
}

// A turn for each message that's waiting, or has a piece that is, in order.
fn Schedule.all_turns(self, just_unbooked: Set<Int>) -> List<Turn> {
  proved require @accounts_for_parcels()
  claim every turn in result { @is_waiting(turn) }
  claim every tag, entry in @entries {
    entry.status is :released(_)
      or any turn in result { turn.id == tag.id and turn.priority == entry.parcel.priority }
  }

  var line = List<Turn>()
  for tag, entry in @entries {
    invariant every turn in line { @is_waiting(turn) }
    invariant every each, held in @entries {
      _rest.has(each) or held.status is :released(_) or any turn in line { turn.id == each.id }
    }

    if entry.status is :released(_) { continue }
    was_flagged = entry.is_without_room() and not just_unbooked.has(tag.id)
    line.push(entry.turn(tag, was_flagged))
  }

  line.sort_with(goes_first)
  line.dedup()
  line
}

// Gives their turns to all the messages of one priority. Being on time matters more than being
// early, so the flagged ones are booked before the others move up.
fn Schedule.share_among(edit self, equals: [Turn], priority: Int) {
  proved require @is_sound() and @all_have(equals, priority)
  claim @is_sound() and @only_rebooks(old self) and @follows_fairly(old self)
  claim has_same_terms(old @plan.timelines, @plan.timelines)
  claim @flags_as_rightly(old self, priority + 1)
  claim every turn in equals { @has_had_its_turn(turn.id) }

  @book_flagged(equals, priority)
  lost = equals.filter(turn => not turn.was_flagged and @needs_room(turn.id))
  var losers = lost.map(turn => Loser { id: turn.id, load: @load_of(turn.id) })
  tags = equals.sorted_by(turn => turn.id).flat_map(turn => @tags_of(turn.id))

  // Without this step, a program that imports the package can't prove the last invariant.
  prove every tag in tags { @message(tag.id)?.priority == priority }
  for tag in tags {
    invariant has_same_terms(old @plan.timelines, @plan.timelines)
    invariant @is_sound() and @only_rebooks(old self) and @follows_fairly(old self)
    invariant @flags_as_rightly(old self, priority + 1)
    invariant every loser in losers { @message(loser.id)?.priority == priority }

    // One whose turn has begun is about to be released, and couldn't take that turn again.
    if not (@entries[tag].status is :booked(route) and route.departs() >= @now) { continue }

    spec unmoved = self
    has_moved = @move_up(tag).has_new_route
    spec moved = self
    proof stays_fair(old self, unmoved, moved)

    // Trying every flagged message after every move would be too slow in a backlog.
    if has_moved { @book_losers(edit losers, priority) }
    proof stays_fair(old self, moved, self)
  }

  spec settled = self
  @book_flagged(equals, priority)
  proof stays_fair(old self, settled, self)
  spec booked = self
  for turn in lost {
    invariant (booked.notices).is_prefix_of(@notices)

    if @needs_room(turn.id) { @flag(turn.id) }
  }

  proof stays_fair(old self, booked, self)
}

// Books those of some equals that are flagged and have a route. Any that they displace are left
// flagged until their own priority's turn.
fn Schedule.book_flagged(edit self, equals: [Turn], priority: Int) {
  proved require @is_sound() and @all_have(equals, priority)
  claim @is_sound() and @only_rebooks(old self) and @follows_fairly(old self)
  claim has_same_terms(old @plan.timelines, @plan.timelines)
  claim @flags_as_rightly(old self, priority + 1)
  claim every turn in equals { @has_had_its_turn(turn.id) }

  var at = 0
  while at < equals.size {
    invariant has_same_terms(old @plan.timelines, @plan.timelines)
    invariant @is_sound() and @only_rebooks(old self) and @follows_fairly(old self)
    invariant @flags_as_rightly(old self, priority + 1)
    invariant every done in equals[..at] { @has_had_its_turn(done.id) }

    spec before = self

    // Room that one gives up is news to those that came before it.
    at = if @book_message(equals[at].id) is :gave_up { 0 } else { at + 1 }
    proof stays_fair(old self, before, self)
  }
}

// The same for some that have no room to give up. Those that it books leave the list.
fn Schedule.book_losers(edit self, edit losers: List<Loser>, priority: Int) {
  proved require @is_sound() and every loser in losers { @message(loser.id)?.priority == priority }
  claim @is_sound() and @only_rebooks(old self) and @follows_fairly(old self)
  claim has_same_terms(old @plan.timelines, @plan.timelines)
  claim @flags_as_rightly(old self, priority + 1)
  claim every loser in losers { @message(loser.id)?.priority == priority }

  var at = 0
  while at < losers.size {
    invariant has_same_terms(old @plan.timelines, @plan.timelines)
    invariant @is_sound() and @only_rebooks(old self) and @follows_fairly(old self)
    invariant @flags_as_rightly(old self, priority + 1)
    invariant every loser in losers { @message(loser.id)?.priority == priority }

    spec before = self
    if @may_fit(losers[at]) and @book_message(losers[at].id) is :booked(_) {
      _ = losers.remove(at)
    } else {
      at += 1
    }

    proof stays_fair(old self, before, self)
  }
}

fn Schedule.may_fit(edit self, loser: Loser) -> Bool {
  claim identical(self, Schedule { ..old self, plan: @plan })
    and identical(@plan.timelines, old @plan.timelines)

  load = loser.load else return true
  @plan.may_have_room(@station, @messages[loser.id].destination, load, @now)
}

// The flagged messages are offered it at once. Moving the others up takes a search for each, so
// that's done once, in the next advance.
fn Schedule.offer_canceled_room(edit self) {
  proved require @is_sound() and @is_up_to_date()
  claim @is_settled() and @follows_fairly(old self)
  claim has_same_terms(old @plan.timelines, @plan.timelines)

  @rebook([])
  @has_canceled_room = @entries.any((_, entry) => entry.status is :booked(_))
}

// Shares out the room that cancellations have left since the last advance. An advance that's late
// by no more than the grace costs nobody a turn, so this acts that much earlier, but never at a
// time when a contact that has since closed was open.
fn Schedule.share_canceled_room(edit self, unbooked: [Tag], last_advance: Moment) {
  proved require @is_sound() and every tag: Tag { not @is_stranded(tag) }
  claim @is_sound() and @flags_rightly() and @follows_fairly(old self) and @now == old @now
  claim has_same_terms(old @plan.timelines, @plan.timelines)
  claim every tag: Tag { not @is_stranded(tag) }
  claim every tag: Tag {
    @status(tag) == (old self).status(tag) or @status(tag) is not some(:released(_))
  }

  now = @now
  var earliest = max(min(last_advance, now), now - @options.grace)
  for _, timeline in @plan.timelines {
    invariant earliest <= now
    invariant every id, each in @plan.timelines {
      _rest.has(id) or each.contact.end <= earliest or each.contact.end > now
    }

    if timeline.contact.end <= now { earliest = max(earliest, timeline.contact.end) }
  }

  @now = earliest
  @share_room(unbooked)
  spec shared = self
  @now = now
  prove every tag: Tag { not @is_stranded(tag) } by { hops_are_in_window(shared, tag) }
}
