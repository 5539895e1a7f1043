// Ties a message's pieces together. The rest of the schedule treats each as a message of its own.
part of schedule

pub type PieceStatus = booked(Route) | released(Route) | sent | without_room

// What came of trying to book a message.
type Outcome =
  // These parcels were displaced.
  | booked(List<Tag>)
  | no_route
  // One piece had no route, so the others have freed their room.
  | gave_up

// How each of a message's pieces stands, in order. One that isn't split has none.
pub fn Schedule.pieces(self, id: Int) -> List<PieceStatus>? {
  List.filled_by(piece_count(try @message(id)), at => match @status(Tag { id, piece: at + 1 }) {
    some(:booked(route)) => PieceStatus.booked(route)
    some(:released(route)) => PieceStatus.released(route)
    some(:flagged) => PieceStatus.without_room
    none => PieceStatus.sent
  })
}

// A message stands as its last parcel to arrive does, unless one is without room.
pub fn Schedule.message_status(self, id: Int) -> read Status? {
  if @entries.has(whole(id)) { return @status(whole(id)) }
  tags = @tags_of(id)
  last = try tags.max_by(tag => match @entries[tag].status {
    :booked(route) | :released(route) => (false, route.arrives())
    :flagged => (true, @now)
  })

  @status(last)
}

fn Schedule.is_flagged(self, id: Int) -> Bool { @message_status(id) is some(:flagged) }

// The parcels of a message that have yet to be confirmed, in order.
fn Schedule.tags_of(self, id: Int) -> List<Tag> {
  message = @message(id) else return []
  tags = List.filled_by(piece_count(message) + 1, piece => Tag { id, piece })
  tags.filter(tag => @entries.has(tag))
}

// The numbers of a message's pieces that have been confirmed.
fn Schedule.confirmed(self, id: Int) -> List<Int> {
  numbers = List.filled_by(piece_count(@messages[id]), at => at + 1)
  numbers.filter(piece => not @entries.has(Tag { id, piece }))
}

// Books all of a message's parcels that are without room, or none of them.
fn Schedule.book_message(edit self, id: Int) -> Outcome {
  displaced = match @status(whole(id)) {
    some(:flagged) => @book(whole(id)) else return :no_route
    some(_) => return :booked([])
    none => @book_pieces(id) else return @give_up(id)
  }

  @known_flagged.swap_remove(id)
  :booked(displaced)
}

fn Schedule.book_pieces(edit self, id: Int) -> List<Tag>? {
  tags = @tags_of(id).filter(tag => @entries[tag].status is :flagged)
  requests = tags.map(tag => @entries[tag].request(tag))
  destination = @messages[id].destination
  if not @plan.could_book_all(@station, destination, requests, @now, tag => @entries[tag].route()) {
    return none
  }

  var displaced = List<Tag>()
  for tag in tags {
    displaced.append(@book(tag) else panic("the trial found room for each piece"))
  }

  displaced
}

// Frees the room of any pieces that a message has booked, since another has found none.
fn Schedule.give_up(edit self, id: Int) -> Outcome {
  booked = @tags_of(id).filter(tag => @entries[tag].status is :booked(_))
  if booked.is_empty() { return :no_route }
  for tag in booked { _ = @free_room(tag) }
  @known_flagged.add(id)
  @notify(whole(id), :flagged)
  :gave_up
}

fn Entry.route(self) -> Route {
  :booked(route) = @status else panic("only a booked parcel can be displaced")
  route
}
