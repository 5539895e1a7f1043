// The rules that the books and a step's notices have to meet. Nothing here calls the outbox.
import contacts { Contact, Hop, Notice, Route, Status }
import ../core/tag { Tag }
import ./books { Books, arrival, notice_to, subject }
import ./forecast { Forecast }
import ./reservations { Reservation, grains, sending_time }

// A step's notices, and what the books said before its bookings were read into them.
pub data Effect { before: Map<Tag, Status>, taken_before: List<Reservation>, notices: List<Notice> }

fn Effect.changed(self, books: Books) -> List<Tag> {
  books.statuses.keys().filter(tag => @before.get(tag) != books.statuses[tag])
}

// Checks what has to hold after every step.
pub fn check_always(books: Books) {
  all = books.reservations()
  for i, one in all {
    expect grains(books.plan[one.contact].start) <= one.start
    expect one.end <= grains(books.plan[one.contact].end)
    expect all[..i].all(other => {
      other.contact != one.contact or other.end <= one.start or one.end <= other.start
    })
  }

  expect books.booked.all(one => not books.is_full(one.contact))
  for tag, status in books.statuses {
    if status is :booked(route) { check_route(books, tag, route) }
    if status is :released(route) {
      expect could_send(books, tag, route.hops[0], books.plan[route.hops[0].contact])
    }

    if status is :flagged and tag.piece == 0 { expect books.best_arrival(tag) is none }
  }
}

fn check_route(books: Books, tag: Tag, route: Route) {
  message = books.parcels[tag]
  var place: Text = "a", ready = books.now
  for hop in route.hops {
    contact = books.plan[hop.contact]
    expect hop.from == place and contact.from == place and hop.to == contact.to
    expect hop.departs >= ready
    place = hop.to
    ready = hop.arrives
  }

  expect place == message.destination and ready <= message.expires
}

// Whether a contact could send a whole message at a hop's turn, whether or not that's past.
fn could_send(books: Books, tag: Tag, hop: Hop, link: Contact) -> Bool {
  (link.from, link.to) == (hop.from, hop.to)
    and link.start <= hop.departs
    and grains(hop.departs) + sending_time(books.parcels[tag].size, link) <= grains(link.end)
}

// Checks a step in which some messages may lose their bookings for reasons of their own. Any other
// can only lose one to a higher priority, and whatever was booked has the earliest arrival. But a
// split message may have to give up its room, and those that are already booked don't move to it.
pub fn check_rebooking(books: Books, effect: Effect, may_lose: [Tag] = []) {
  Effect { before, taken_before, notices } = effect
  changed = effect.changed(books)
  ever_taken = books.ever_taken(taken_before, notices)
  gave_up = check_giving_up(books, notices, ever_taken)
  settled = notices.find_last_where(one => one.change is :flagged and gave_up.has(one.id)) else 0
  for tag in changed {
    if books.statuses[tag] is :booked(route) {
      if notices[settled..].any(one => subject(one) == tag) {
        expect route.arrives() == books.best_arrival(tag)
      } else if books.best_among(tag, ever_taken) is some(best) {
        expect route.arrives() <= best
      }
    }

    if may_lose.has(tag) or before.get(tag) is none | some(:flagged) { continue }
    if books.statuses[tag] is :released(route) and before[tag] == :booked(route) { continue }
    expect before[tag] is :booked(_)
    if gave_up.has(tag.id) { continue }
    expect changed.any(other => books.parcels[other].priority > books.parcels[tag].priority)
  }
}

// Checks a step that offers room to every waiting message. Its first `retimed` notices are for
// messages that stay where they are, on a contact with a new rate or delay.
pub fn check_sharing(books: Books, effect: Effect, retimed: Int) {
  Effect { before, taken_before, notices } = effect
  ever_taken = books.ever_taken(taken_before, notices)
  gave_up = check_giving_up(books, notices[retimed..], ever_taken)
  for tag in effect.changed(books).filter(one => not gave_up.has(one.id)) {
    was = arrival(before[tag]) else continue
    if books.statuses[tag] is :booked(route) | :released(route) and route.arrives() <= was {
      continue
    }

    expect books.parcels.any((_, other) => other.priority > books.parcels[tag].priority)
  }

  expect before.all((tag, status) => status is not :released(_) or books.statuses[tag] == status)
  check_moves(books, before, notices, retimed)

  // They move up one at a time, so each does as well as the room that was there throughout allows.
  for tag, status in books.statuses {
    (:booked(route) | :released(route)) = status else continue
    if before[tag] is :released(_) or route.departs() < books.last_closing { continue }
    if books.best_among(tag, ever_taken) is some(best) { expect route.arrives() <= best }
  }
}

// Replays a step's notices. No message moves up while there's a route for an equal that has just
// lost its booking, and the first of each priority waits for all of its flagged equals. Of those
// that have no booking, one that has just lost it goes first, and then the oldest.
fn check_moves(books: Books, before: Map<Tag, Status>, notices: [Notice], retimed: Int) {
  var routes = Map<Tag, Route>(), losers = Set<Int>(), priorities_moved = Set<Int>()
  for tag, status in before {
    if status is :booked(route) { routes[tag] = route }
  }

  firm = books.firm.filter(one => before.get(one.tag) is none | some(:released(_)))
  for position, notice in notices {
    :booked(route) = notice.change else {
      routes.retain((tag, _) => tag.id != notice.id or (notice.piece else tag.piece) != tag.piece)
      losers.add(notice.id)
      continue
    }

    priority = books.parcels[subject(notice)].priority
    is_move = position >= retimed and routes.has(subject(notice))
    goes_before = books.parcels.keys().filter(tag => {
      books.parcels[tag].priority == priority
        and tag.id != notice.id
        and not routes.has(tag)
        and before[tag] is not :released(_)
        and if is_move {
          losers.has(tag.id) or not priorities_moved.has(priority)
        } else {
          not routes.has(subject(notice))
            and (not losers.has(tag.id), tag.id) < (not losers.has(notice.id), notice.id)
        }
    })

    if not goes_before.is_empty() {
      var taken = copy firm
      for tag, held in routes { taken.append(books.spans_of(tag, held)) }
      for _, tags in goes_before.sorted().group_by(tag => tag.id) {
        expect not books.surely_fits(tags, taken)
      }
    }

    if is_move { priorities_moved.add(priority) }
    routes[subject(notice)] = route
  }
}

// Checks a step that raises a message that isn't flagged. Its pieces move up in order, before
// anybody is rebooked.
pub fn check_raising(books: Books, effect: Effect, id: Int) {
  Effect { before, taken_before, notices } = effect
  var taken = copy taken_before
  var expected = List<Notice>()
  for tag in books.unsent(id).filter(one => before[one] is :booked(_)) {
    :booked(route) = books.statuses[tag] else panic("raising costs no booking")
    expect arrival(before[tag]) is some(earlier) and route.arrives() <= earlier
    expect route.arrives() == books.best_among(tag, taken)
    room = books.booked.filter(one => one.tag == tag)
    taken.retain(one => one.tag != tag)
    in_the_way = taken.filter(other => {
      room.any(
        one => one.contact == other.contact and one.start < other.end and other.start < one.end
      )
    })

    losers = Set.of(in_the_way.map(one => one.tag)).keys().sorted()
    taken = taken.filter(one => not losers.has(one.tag)) + room
    if books.statuses[tag] != before[tag] { expected.push(notice_to(tag, :booked(route))) }
    expected.append(losers.map(loser => notice_to(loser, :unbooked(:displaced(id)))))
  }

  expect notices.first_items(expected.size) == expected
  expect notices[expected.size..].all(one => one.id != id)
  expect before.all((tag, status) => status is not :released(_) or books.statuses[tag] == status)
  check_staying(before, notices.filter(one => one.id != id))
  _ = check_giving_up(books, notices, books.ever_taken(taken_before, notices))
}

// No booked message moves unless it has first lost its room.
pub fn check_staying(before: Map<Tag, Status>, notices: [Notice]) {
  for position, notice in notices {
    if notice.change is not :booked(_) or before[subject(notice)] is :flagged { continue }
    expect notices[..position].any(one => {
      one.id == notice.id and (one.change is :flagged or one.piece == notice.piece)
    })
  }
}

// Returns the split messages that a step has flagged, and checks that each had first lost room
// that it couldn't make up for.
fn check_giving_up(books: Books, notices: [Notice], ever_taken: [Reservation]) -> List<Int> {
  var ids = List<Int>()
  for position, notice in notices {
    if notice.change is not :flagged or books.queued[notice.id].split is none { continue }
    earlier = notices[..position].filter(one => one.id == notice.id)
    if earlier.is_empty() { continue }
    expect earlier.all(one => one.change is :unbooked(_))
    expect not books.surely_fits(Set.of(earlier.map(subject)).keys().sorted(), ever_taken)
    ids.push(notice.id)
  }

  ids
}

// Checks a revision's notices against what was forecast.
pub fn check_revision(expected: Forecast, notices: [Notice]) {
  // It fails those messages and no others.
  expect notices.filter(one => one.change is :unbooked(:plan_changed)).map(subject)
    == expected.failed

  // Its first notices give the new times of the turns that it has kept.
  for position, (tag, hops) in expected.retimed {
    notice = notices[position]
    expect subject(notice) == tag and notice.change is :booked(route) and route.hops == hops
  }

  // Those that give way to a message that has left are told which, and no others are. A split one
  // may also displace by booking another of its pieces.
  var gave_way = List<Notice>(), booked_ids = Set<Int>()
  for one in notices[expected.retimed.size..] {
    if one.change is :booked(_) and one.piece is not none { booked_ids.add(one.id) }
    :unbooked(:displaced(winner)) = one.change else continue
    if expected.firm.any(left => left.tag.id == winner) and not booked_ids.has(winner) {
      gave_way.push(one)
    }
  }

  expect gave_way.sorted_by(subject) == expected.displaced.sorted_by(subject)
}

// Checks that an advance has held back nothing that it should have released.
pub fn check_nothing_is_due(books: Books) {
  for _, status in books.statuses {
    :booked(route) = status else continue
    is_early = books.options.lead is some(lead) and route.departs() > books.now + lead
    expect books.plan[route.hops[0].contact].start > books.now or is_early
  }
}
