// Changes the priority of a message that's held.
part of schedule

// Returns false if the message isn't held.
pub fn Schedule.set_priority(edit self, id: Int, priority: Int) -> Bool {
  was = @message(id)?.priority else return false
  if priority == was { return true }
  booked = @tags_of(id).filter(tag => @entries[tag].status is :booked(_))
  @record_priority(id, priority)
  if priority < was {
    // Its room is news to the flagged messages that now outrank it.
    if not booked.is_empty() { @rebook([], up_to: was) }
  } else if @is_flagged(id) {
    _ = @place(id)
  } else if not booked.is_empty() {
    displaced = @move_all_up(booked)

    // The room that's been left is no news to a message that outranks all who had it.
    highest = displaced.map(tag => @entries[tag].parcel.priority).max() else was
    @rebook(displaced, up_to: max(was, highest))
  }

  true
}

// Gives a message, its parcels and their slots a priority, and leaves every booking as it is.
fn Schedule.record_priority(edit self, id: Int, priority: Int) {
  for tag in @tags_of(id) { @entries[tag].parcel.priority = priority }
  @messages[id].priority = priority
  @plan.set_priority(id, priority)
}

// Moves some parcels up, one by one. Returns those that they displace, which are left flagged.
fn Schedule.move_all_up(edit self, tags: [Tag]) -> List<Tag> {
  var displaced = List<Tag>()
  for tag in tags { displaced.append(@move_up(tag).displaced) }
  displaced
}
