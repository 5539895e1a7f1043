// Ties a message's pieces together. The rest of the schedule treats each as a message of its own.
part of schedule

// What came of trying to book a message.
type Outcome =
  // These parcels were displaced.
  | booked(List<Tag>)
  | no_route
  // One piece had no route, so the others have freed their room.
  | gave_up

// How each of a message's pieces stands, in order. One that isn't split has none.
pub fn Schedule.pieces(self, id: Int) -> List<PieceStatus>? {
  List.filled_by(piece_count(try @message(id)), at => match @status(Tag { id, piece: at + 1 }) {
    some(:booked(route)) => PieceStatus.booked(route)
    some(:released(route)) => PieceStatus.released(route)
    some(:flagged) => PieceStatus.without_room
    none => PieceStatus.sent
  })
}

// A message stands as its last parcel to arrive does, unless one is without room.
pub fn Schedule.message_status(self, id: Int) -> read Status? {
  claim if @entries.has(whole(id)) { result == @status(whole(id)) }
  claim if @accounts_for_parcels() { (result is some(:flagged)) == @lacks_room(id) }

  if @entries.has(whole(id)) { return @status(whole(id)) }
  tags = @tags_of(id)
  last = try tags.max_by(tag => match @entries[tag].status {
    :booked(route) | :released(route) => (false, route.arrives())
    :flagged => (true, @now)
  })

  @status(last)
}

// Whether any parcel of a message is without room.
fn Schedule.needs_room(self, id: Int) -> Bool { @message_status(id) is some(:flagged) }

// The parcels of a message that have yet to be confirmed, in order.
fn Schedule.tags_of(self, id: Int) -> List<Tag> {
  claim is_increasing(result) and every tag in result { tag.id == id and @entries.has(tag) }
  claim every tag: Tag {
    if tag.id == id and @entries.has(tag) and @accounts_for_parcels() { result.has(tag) }
  }

  message = @message(id) else return []
  tags = List.filled_by(piece_count(message) + 1, piece => Tag { id, piece })
  prove every tag: Tag {
    if tag.id == id and has_part(message, tag.piece) { tags[tag.piece] == tag }
  }

  tags.filter(tag => @entries.has(tag))
}

// What a message needs room for, if it's split.
fn Schedule.load_of(self, id: Int) -> Load? {
  tags = @tags_of(id).filter(tag => not tag.is_whole() and @entries[tag].is_without_room())
  if tags.is_empty() { none } else { Load(tags.map(tag => @entries[tag].request(tag))) }
}

// The numbers of a message's pieces that have been confirmed.
fn Schedule.confirmed(self, id: Int) -> List<Int> {
  numbers = List.filled_by(piece_count(@messages[id]), at => at + 1)
  numbers.filter(piece => not @entries.has(Tag { id, piece }))
}

// Books all of a message's parcels that are without room, or none of them.
fn Schedule.book_message(edit self, id: Int) -> Outcome {
  proved require @is_sound() and @messages.has(id)
  claim @is_sound() and @only_rebooks(old self) and @follows_fairly(old self)
  claim has_same_terms(old @plan.timelines, @plan.timelines)
  claim @has_been_tried(id)
  claim every route: Route {
    if (old @entries).get(whole(id)) is some(entry)
        and entry.is_without_room()
        and (old self).offers(route, whole(id), entry.parcel) {
      @arrives_by(whole(id), route.arrives())
    }
  }

  // Nobody is displaced by a try that fails.
  claim match result {
    :booked(losers) => @displaces_only(old self, id, losers) and not @lacks_room(id)
    :no_route => @is_unchanged(old self)
    :gave_up => @displaces_only(old self, id, []) and not (old self).has_none_booked(id)
  }

  // The room that it frees is no news to a message that outranks all who had it.
  claim every other: Tag {
    if (old self).is_rightly_flagged(other) {
      @is_rightly_flagged(other) or match result {
        :booked(losers) => not outranks(@entries, other, losers)
        :no_route => false
        :gave_up => priority_of(@entries, other) <= @messages[id].priority
      }
    }
  }

  displaced = match @status(whole(id)) {
    some(:flagged) => @book(whole(id)) else return :no_route
    some(_) => return :booked([])
    none => @book_pieces(id) else return @give_up(id)
  }

  @known_flagged.swap_remove(id)
  :booked(displaced)
}

fn Schedule.book_pieces(edit self, id: Int) -> List<Tag>? {
  proved require @is_sound()
  claim @is_sound() and @only_rebooks(old self) and @follows_fairly(old self)
  claim has_same_terms(old @plan.timelines, @plan.timelines)
  claim if result is some(losers) {
    @displaces_only(old self, id, losers) and not @lacks_room(id)
  } else {
    @is_unchanged(old self) and @lacks_room(id)
  }

  claim every other: Tag {
    if (old self).has_no_route(other) and outranks(@entries, other, result else []) {
      @has_no_route(other)
    }
  } by {
    if result is none { gains_no_route(old self, self, other) }
  }

  tags = @tags_of(id).filter(tag => @entries[tag].is_without_room())
  requests = tags.map(tag => @entries[tag].request(tag))
  destination = @messages[id].destination
  if not @plan.could_book_all(@station, destination, requests, @now, tag => @entries[tag].route()) {
    return none
  }

  var displaced = List<Tag>()
  for at, tag in tags {
    invariant @is_sound() and @only_rebooks(old self) and @follows_fairly(old self)
    invariant has_same_terms(old @plan.timelines, @plan.timelines)
    invariant @displaces_only(old self, id, displaced)
    invariant every each in tags[at..] { @is_without_room(each) }
    invariant every each: Tag {
      if each.id == id and @is_without_room(each) { tags[at..].has(each) }
    }

    invariant every other: Tag {
      if (old self).has_no_route(other) and outranks(old @entries, other, displaced) {
        @has_no_route(other)
      }
    }

    spec before = self
    displaced.append(@book(tag) else panic("the trial found room for each piece"))
    proof stays_fair(old self, before, self)
  }

  displaced
}

// Frees the room of any pieces that a message has booked, since another has found none.
fn Schedule.give_up(edit self, id: Int) -> Outcome {
  proved require @is_sound() and @lacks_room(id) and not @entries.has(whole(id))
  claim @is_sound() and @only_rebooks(old self) and @follows_fairly(old self)
  claim has_same_terms(old @plan.timelines, @plan.timelines)
  claim @has_none_booked(id) and @displaces_only(old self, id, [])
  claim if (old self).has_none_booked(id) {
    result is :no_route and @is_unchanged(old self)
  } else {
    result is :gave_up
  }

  claim every other: Tag {
    if (old self).has_no_route(other) and priority_of(@entries, other) > @messages[id].priority {
      @has_no_route(other)
    }
  } by {
    gains_no_route(old self, self, other)
  }

  booked = @tags_of(id).filter(tag => @entries[tag].status is :booked(_))
  if booked.is_empty() { return :no_route }
  for at, tag in booked {
    invariant @is_sound() and has_same_parcels(old @entries, @entries)
    invariant has_same_terms(old @plan.timelines, @plan.timelines)
    invariant every each: Tag {
      if booked[..at].has(each) {
        @is_without_room(each)
      } else {
        @entries.get(each) == (old @entries).get(each)
      }
    }

    _ = @free_room(tag)
  }

  prove every priority: Int {
    if priority > @messages[id].priority {
      keeps_obstacles(old @plan.timelines, @plan.timelines, priority)
    }
  }

  @known_flagged.add(id)
  @notify(whole(id), :flagged)
  prove every tag in booked { has_given_up(tag, @notices, old @notices.size) }

  :gave_up
}

fn Entry.route(self) -> Route {
  :booked(route) = @status else panic("only a booked parcel can be displaced")
  route
}
