// Takes messages in, and lets them go when they're confirmed or canceled.
part of schedule

// Returns the message's id.
pub fn Schedule.add(edit self, take message: Message) -> Int {
  proved require @is_settled()
  claim @leaves_sent(old self)
  claim has_same_terms(old @plan.timelines, @plan.timelines)
  claim every id: Int {
    @message(id) == if id == result { some(old message) } else { (old self).message(id) }
  }

  claim @is_settled()
  claim result == old @next_id and @next_id == result + 1
  claim every other, entry in old @entries {
    if entry.parcel.priority >= (old message).priority { @entries.get(other) == entry }
  }

  claim every route: Route {
    if (old message).split is none and (old self).offers(route, whole(result), uncut(old message)) {
      @arrives_by(whole(result), route.arrives())
    }
  }

  claim every other: Tag { @is_fair_to(other, old self) }
  claim every tag: Tag {
    if tag.id == result and has_part(old message, tag.piece) {
      @parcel(tag) is some(parcel) and is_part_of(parcel, old message, tag.piece)
    } else {
      @parcel(tag) == (old self).parcel(tag)
    }
  }

  claim if (old self).is_cut_rightly() { @is_cut_rightly() }
  claim if @lacks_room(result) {
    every tag, entry in old @entries { @entries.get(tag) == entry }
  }

  id = @next_id
  @next_id += 1

  // A message that isn't split is one parcel, whose number is 0.
  (first, last) = if message.split is none { (0, 0) } else { (1, piece_count(message)) }
  for piece in first..last + 1 {
    invariant every tag: Tag {
      if tag.id == id and first <= tag.piece < piece {
        @entries.get(tag) is some(entry)
          and entry.is_without_room()
          and is_part_of(entry.parcel, message, tag.piece)
          and (entry.parcel.priority, entry.parcel.expires) == (message.priority, message.expires)
      } else {
        @entries.get(tag) == (old @entries).get(tag)
      }
    }

    @entries[Tag { id, piece }] = Entry { parcel: parcel_of(message, piece), status: without_room }
  }

  @messages[id] = message
  prove every other: Tag {
    if other.id != id and (old self).has_no_route(other) { @has_no_route(other) }
  } by {
    gains_no_route(old self, self, other)
  }

  prove if last == 0 { @parcel(whole(id)) == uncut(old message) }
  if not @book_at_once(id) { @flag(id) }
  prove @parcel(Tag { id, piece: last }) is not none
  prove every other: Int {
    if other == id or (old self).has_unsent(other) { @has_unsent(other) }
  }

  id
}

// Forgets a message, and frees the room of all of it that hasn't been sent.
pub fn Schedule.cancel(edit self, id: Int) {
  proved require @is_settled()
  claim @leaves_sent(old self)
  claim @is_settled()
  claim every other: Tag { other.id == id or @is_fair_to(other, old self) }
  claim has_same_terms(old @plan.timelines, @plan.timelines)
  claim every other: Int {
    @message(other) == if other == id { none } else { (old self).message(other) }
  }

  claim every tag: Tag {
    @parcel(tag) == if tag.id == id { none } else { (old self).parcel(tag) }
  }

  if @remove_message(id) { @offer_canceled_room() }
}

// Forgets a parcel that has been sent, and its message too if that was the last. Returns false if
// there's no such parcel.
pub fn Schedule.confirm(edit self, tag: Tag) -> Bool {
  proved require @is_settled()
  claim @keeps_firm(old self)
  claim @is_settled()
  claim every other: Tag { other == tag or @is_fair_to(other, old self) }
  claim has_same_terms(old @plan.timelines, @plan.timelines)
  claim result == (old @entries).has(tag)
  claim result or identical(self, old self)
  claim every other: Tag {
    @parcel(other) == if other == tag { none } else { (old self).parcel(other) }
  }

  claim every id: Int {
    @message(id)
      == if result and id == tag.id and not @has_unsent(id) { none } else { (old self).message(id) }
  }

  // Without this, a program that imports the package can't prove the Outbox's claim.
  claim if result and (old self).is_cut_rightly() { @is_cut_rightly() } by {
    stays_cut_rightly(old self, self, tag.id)
  }

  // A released one's room stays booked, since it's about to use it.
  entry = @entries.swap_remove(tag) else return false
  if entry.status is :booked(route) { @plan.free(tag, route) }
  if tag.is_whole() or @tags_of(tag.id).is_empty() { @messages.swap_remove(tag.id) }
  prove @is_sound()
  prove @messages.has(tag.id) == @has_unsent(tag.id)
  prove if entry.status is not :booked(_) { @flags_rightly() } by {
    still_flags_rightly(old self, self)
  }

  match entry.status {
    :booked(_) => @offer_canceled_room()
    :released(_) => {}
    // What's left of its message may fit without it.
    :flagged => if @needs_room(tag.id) {
      _ = @book_at_once(tag.id)
    } else {
      @known_flagged.swap_remove(tag.id)
    }
  }

  true
}

// Books a released parcel again. Returns false if it isn't one.
pub fn Schedule.retry(edit self, tag: Tag) -> Bool {
  proved require @is_settled()
  claim @leaves_sent(old self)
  claim @is_settled()
  claim has_same_parcels(old @entries, @entries)
  claim every other: Tag { other == tag or @is_fair_to(other, old self) }
  claim has_same_terms(old @plan.timelines, @plan.timelines)

  if @status(tag) is not some(:released(_)) { return false }
  @unbook([tag], _ => :missed_window)
  @rebook([tag])
  true
}

// Returns whether that freed any room.
fn Schedule.remove_message(edit self, id: Int) -> Bool {
  proved require @is_sound()
  claim @leaves_sent(old self)
  claim @is_sound() and has_same_terms(old @plan.timelines, @plan.timelines)
  claim every other: Int {
    @message(other) == if other == id { none } else { (old self).message(other) }
  }

  claim every tag: Tag {
    @entries.get(tag) == if tag.id == id { none } else { (old @entries).get(tag) }
  }

  claim if result {
    any tag, entry in old @entries { tag.id == id and not entry.is_without_room() }
  } else {
    identical(@plan, old @plan)
  }

  tags = @tags_of(id)
  var had_room = false
  for at, tag in tags {
    invariant @is_sound() and has_same_terms(old @plan.timelines, @plan.timelines)
    invariant every each: Tag {
      @entries.get(each) == if tags[..at].has(each) { none } else { (old @entries).get(each) }
    }

    invariant if had_room {
      any each, entry in old @entries { each.id == id and not entry.is_without_room() }
    } else {
      identical(@plan, old @plan)
    }

    if not @remove(tag).is_without_room() { had_room = true }
  }

  @messages.swap_remove(id)
  @known_flagged.swap_remove(id)
  had_room
}

fn Schedule.remove(edit self, tag: Tag) -> Entry {
  proved require @is_sound()
  claim @is_sound()
  claim is_freed(old @plan.timelines, @plan.timelines, tag)
  claim (old @entries).get(tag) == result and not @entries.has(tag)
  claim every other: Tag {
    other == tag or @entries.get(other) == (old @entries).get(other)
  }

  claim if result.is_without_room() { identical(@plan, old @plan) }

  entry = @entries.swap_remove(tag) else panic("the message is held")
  if entry.status is :booked(route) | :released(route) { @plan.free(tag, route) }
  entry
}
