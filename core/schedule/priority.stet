// Changes the priority of a message that's held.
part of schedule

// Returns false if the message isn't held.
pub fn Schedule.set_priority(edit self, id: Int, priority: Int) -> Bool {
  proved require @is_settled()
  claim @remembers_sent(old self)
  claim @is_settled() and @is_reranked(old self, id, priority)
  claim has_same_terms(old @plan.timelines, @plan.timelines)
  claim result == (old @messages).has(id)
  claim if not result or (old self).message(id)?.priority == priority { identical(self, old self) }
  claim every tag: Tag { @is_fair_to(tag, old self) }
  claim every tag: Tag {
    if tag.id == id
        and priority_of(old @entries, tag) < priority
        and (old self).status(tag) is some(:booked(route)) {
      @arrives_by(tag, route.arrives())
    }
  }

  was = @message(id)?.priority else return false
  if priority == was { return true }
  booked = @tags_of(id).filter(tag => @entries[tag].status is :booked(_))
  prove every tag: Tag {
    booked.has(tag) == (tag.id == id and @status(tag) is some(:booked(_)))
  }

  @record_priority(id, priority)
  spec recorded = self
  prove @remembers_sent(old self)
  proof is_no_news(old self, recorded, self, id, priority, [], [])
  if priority < was {
    // Its room is news to the flagged messages that now outrank it.
    if not booked.is_empty() { @rebook([], up_to: was) }
  } else if @needs_room(id) {
    _ = @book_at_once(id)
  } else if not booked.is_empty() {
    displaced = @move_all_up(booked)
    spec moved = self
    proof is_no_news(old self, recorded, moved, id, priority, booked, displaced)

    // The room that's been left is no news to a message that outranks all who had it.
    highest = displaced.map(tag => @entries[tag].parcel.priority).max() else was
    @rebook(displaced, up_to: max(was, highest))
    proof stays_fair(recorded, moved, self)
  }

  proof still_remembers_sent(old self, recorded, self)
  true
}

// Gives a message, its parcels and their slots a priority, and leaves every booking as it is.
fn Schedule.record_priority(edit self, id: Int, priority: Int) {
  proved require @is_sound()
  claim @is_sound() and @is_reranked(old self, id, priority)
  claim room.is_reranked(old @plan.timelines, @plan.timelines, id, priority)
  claim every tag: Tag { @status(tag) == (old self).status(tag) }

  tags = @tags_of(id)
  for at, tag in tags {
    invariant every each: Tag {
      @status(each) == (old self).status(each)
        and if tags[..at].has(each) and (old self).parcel(each) is some(was) {
          @parcel(each) == Parcel { ..was, priority }
        } else {
          @parcel(each) == (old self).parcel(each)
        }
    }

    @entries[tag].parcel.priority = priority
  }

  @messages[id].priority = priority
  @plan.set_priority(id, priority)
}

// Moves some parcels of one priority up, one by one. Returns those that they displace, which are
// left without room.
fn Schedule.move_all_up(edit self, tags: [Tag]) -> List<Tag> {
  spec priority = if tags.first() is some(first) { priority_of(old @entries, first) } else { 0 }

  proved require @is_sound() and @is_up_to_date()
  proved require every tag in tags {
    @status(tag) is some(:booked(_)) and priority_of(@entries, tag) == priority
  }

  claim @is_sound() and @is_up_to_date() and @follows_fairly(old self)
  claim has_same_terms(old @plan.timelines, @plan.timelines)
  claim @has_moved_up(old self, tags, result, priority)

  var displaced = List<Tag>()
  for at, tag in tags {
    invariant @is_sound() and @is_up_to_date() and @follows_fairly(old self)
    invariant has_same_terms(old @plan.timelines, @plan.timelines)
    invariant @has_moved_up(old self, tags[..at], displaced, priority)

    spec before = self
    displaced.append(@move_up(tag).displaced)
    proof stays_fair(old self, before, self)
  }

  displaced
}
