// What the model knows of an outbox, and what it can work out from that by trying every chain.
// Nothing here calls the outbox.
import contacts { Change, Contact, Message, Notice, Options, Piece, Hop, Route, Status }
import ../core/helpers { at }
import ../core/tag { Tag, whole }
import ./reservations {
  Reservation, arrival_time, first_free_time, grains, grains_per_microsecond, sending_time,
}

pub data Books {
  options: Options,
  now: Moment = at(0),
  plan: Map<Text, Contact> = Map(),
  queued: Map<Int, Message> = Map(),
  // What's still to be sent. Each piece is a message of its own.
  parcels: Map<Tag, Message> = Map(),
  // The statuses as they were after the last step.
  statuses: Map<Tag, Status> = Map(),
  // The room of the messages that were booked then.
  booked: List<Reservation> = [],
  // The room of the messages that were released, which stays booked once they've been sent. On
  // a first hop, it stays even when it's over.
  firm: List<Reservation> = [],
  // The sent messages that no longer fit on their first contacts.
  overflow: List<Reservation> = [],
  // Whether a cancellation has left room that the booked messages haven't been offered.
  has_canceled_room: Bool = false,
  // The latest end of a contact that closed in the last advance. No turn before it can be changed.
  last_closing: Moment = at(-9999),
}

pub fn Books.add(edit self, id: Int, message: Message) {
  @queued[id] = message
  cut = message.split else {
    @parcels[whole(id)] = message
    return
  }

  for one in cut_up(message) {
    size = one.length + cut.header
    @parcels[Tag { id, piece: one.number }] = Message { ..message, size, split: none }
  }
}

pub fn Books.set_priority(edit self, id: Int, priority: Int) {
  @queued[id].priority = priority
  for tag in @unsent(id) { @parcels[tag].priority = priority }
  for edit one in @firm {
    if one.tag.id == id { one.priority = priority }
  }

  for edit one in @booked {
    if one.tag.id == id { one.priority = priority }
  }
}

// Forgets the messages that have expired. Returns each one's id and confirmed pieces, in order.
pub fn Books.drop_expired(edit self) -> List<(Int, List<Int>)> {
  ids = @queued.keys().filter(id => @queued[id].expires <= @now).sorted()
  expired = ids.map(id => (id, @sent(id)))
  unsent = ids.flat_map(id => @unsent(id))
  @queued.retain((id, _) => not ids.has(id))
  @parcels.retain((tag, _) => not unsent.has(tag))
  @statuses.retain((tag, _) => not unsent.has(tag))
  @firm.retain(one => not unsent.has(one.tag))
  expired
}

// Takes the room of the parcels that have missed their turns or their windows, and returns them.
pub fn Books.unbook_missed(edit self) -> List<Tag> {
  missed = @parcels.keys().filter(tag => match @statuses[tag] {
    :booked(route) =>
      route.departs() + @options.grace < @now or @plan[route.hops[0].contact].end <= @now
    :released(route) => @plan[route.hops[0].contact].end <= @now
    :flagged => false
  })

  @firm.retain(one => not missed.has(one.tag))
  for tag in missed { @statuses[tag] = :flagged }

  missed
}

// Forgets the contacts that have closed, and the room on later hops that's over.
pub fn Books.forget_past(edit self) {
  now = @now
  @firm.retain(other => {
    contact = @plan[other.contact]
    if contact.from == "a" { contact.end > now } else { other.end > grains(now) }
  })

  @last_closing =
    @plan.values().map(contact => contact.end).filter(end => end <= now).max() else at(-9999)
  @plan.retain((_, contact) => contact.end > now)
}

// Deals out a body's bytes one at a time.
pub fn cut_up(message: Message) -> List<Piece> {
  cut = message.split else return []
  var pieces = List<Piece>()
  for offset in 0..message.size {
    if offset == 0 or pieces[pieces.size - 1].length == cut.piece_size {
      pieces.push(Piece { number: pieces.size + 1, offset, length: 0 })
    }

    pieces[pieces.size - 1].length += 1
  }

  pieces
}

pub fn Books.unsent(self, id: Int) -> List<Tag> {
  @parcels.keys().filter(tag => tag.id == id).sorted()
}

pub fn Books.sent(self, id: Int) -> List<Int> {
  cut_up(@queued[id]).map(one => one.number).filter(piece => not @parcels.has(Tag { id, piece }))
}

pub fn Books.without_room(self, id: Int) -> List<Tag> {
  @unsent(id).filter(tag => @statuses[tag] is :flagged)
}

pub fn Books.reservations(self) -> List<Reservation> { @firm + @booked }

pub fn Books.is_full(self, contact: Str) -> Bool { @overflow.any(one => one.contact == contact) }

// All of the time that a hop spans, which is its room and whatever rounding adds.
pub fn Books.span_of(self, tag: Tag, hop: Hop) -> Reservation {
  Message { size, priority, .. } = @parcels[tag]
  (start, end) = (grains(hop.departs), grains(hop.arrives - @plan[hop.contact].delay))
  Reservation { tag, size, priority, is_firm: false, contact: hop.contact, start, end }
}

pub fn Books.spans_of(self, tag: Tag, route: Route) -> List<Reservation> {
  route.hops.filter(hop => @plan.has(hop.contact)).map(hop => @span_of(tag, hop))
}

// All the room that has been booked at any time during a step.
pub fn Books.ever_taken(self, before: [Reservation], notices: [Notice]) -> List<Reservation> {
  // A slot can move by so little that its hop is the same, and then there's no notice.
  var taken = before + @reservations()
  for notice in notices {
    if notice.change is :booked(route) { taken.append(@spans_of(subject(notice), route)) }
  }

  taken
}

// The earliest that a message could arrive, with the room of every lower priority to use.
pub fn Books.best_arrival(self, tag: Tag) -> Moment? { @best_among(tag, @reservations()) }

pub fn Books.best_among(self, tag: Tag, reservations: [Reservation]) -> Moment? {
  message = @parcels[tag]
  taken = reservations.filter(other => {
    other.tag != tag and (other.is_firm or other.priority >= message.priority)
  })

  @best_from(["a"], @now, message, taken)
}

fn Books.best_from(
  self,
  path: [Text],
  ready: Moment,
  message: Message,
  taken: [Reservation],
) -> Moment? {
  here = path[path.size - 1]
  if here == message.destination {
    return if ready <= message.expires { ready } else { none }
  }

  var arrivals = List<Moment>()
  for _, contact in @plan {
    if contact.from != here or path.has(contact.to) or @is_full(contact.id) { continue }
    start = first_free_time(contact, message.size, ready, taken) else continue
    next = arrival_time(start + sending_time(message.size, contact), contact)
    arrivals.push(@best_from(path + [contact.to], next, message, taken) else continue)
  }

  arrivals.min()
}

// Whether some of a message would fit, in this room or in any more. For several pieces, that's
// known only if direct contacts could take them all, since a piece's chain can get in a later one's
// way.
pub fn Books.surely_fits(self, tags: [Tag], reservations: [Reservation]) -> Bool {
  if tags.size == 1 { return @best_among(tags[0], reservations) is not none }
  message = @parcels[tags[0]]
  var taken = reservations.filter(one => {
    not tags.has(one.tag) and (one.is_firm or one.priority >= message.priority)
  })

  // To spare a lower priority, a piece may start later, if it still arrives in the same
  // microsecond.
  slack = if message.priority > 0 { grains_per_microsecond } else { 0 }
  var places = 0
  for id, link in @plan {
    if (link.from, link.to) != ("a", message.destination) or @is_full(id) { continue }
    while first_free_time(link, message.size, @now, taken) is some(start) {
      end = start + sending_time(message.size, link)
      if arrival_time(end, link) > message.expires { break }
      places += 1
      if places == tags.size { return true }
      Message { size, priority, .. } = message
      taken.push(Reservation {
        tag: tags[0],
        size,
        priority,
        is_firm: false,
        contact: id,
        start,
        end: end + slack,
      })
    }
  }

  false
}

pub fn arrival(status: Status) -> Moment? {
  if status is :booked(route) { route.arrives() } else { none }
}

pub fn subject(notice: Notice) -> Tag { Tag { id: notice.id, piece: notice.piece else 0 } }

pub fn notice_to(tag: Tag, change: Change) -> Notice {
  Notice { id: tag.id, change, piece: if tag.piece > 0 { tag.piece } else { none } }
}
