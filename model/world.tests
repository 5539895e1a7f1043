// An outbox beside the model's books. It reads what a step has done into them, and checks that the
// outbox's answers and notices agree with one another.
import contacts { Change, Notice, Outbox, Route, Status, slot_start, unreported_notices }
import ../core/tag { Tag }
import ./books { Books, cut_up, subject }
import ./reservations {
  Reservation, arrival_time, departure_time, grains, grains_per_microsecond, sending_time,
}
import ./rules { Effect, check_always, check_rebooking, check_sharing }

pub data World {
  outbox: Outbox<Int>,
  books: Books,
  last_notices: Map<Tag, Change> = Map(),
  // The split messages that the notices say are flagged.
  known_flagged: Set<Int> = Set(),
  // How many of the notices that await the next report were given before this step.
  notices_seen: Int = 0,
}

// The notices that this step has given, if it wasn't an advance.
pub fn World.new_notices(self) -> List<Notice> { copy unreported_notices(@outbox)[@notices_seen..] }

// Reads the statuses after a step, and checks the rules that hold at all times.
pub fn World.observe(edit self, notices: [Notice]) -> Effect {
  expect @outbox.ids() == @books.queued.keys().sorted()
  taken_before = @books.reservations()
  before = replace(edit @books.statuses, Map())
  @notices_seen = unreported_notices(@outbox).size
  @books.booked.clear()
  for tag, _ in @books.parcels {
    expect @outbox.body(tag.id) == @books.queued[tag.id].size
    @books.statuses[tag] = @status_of(tag)
    if @books.statuses[tag] is :booked(route) {
      @books.booked.append(@reservations_of(tag, route, is_firm: false))
    }

    if before.get(tag) is some(:released(_)) and @books.statuses[tag] is not :released(_) {
      @books.firm.retain(other => other.tag != tag)
    }
  }

  check_always(@books)
  @check_booked_bytes()
  @read_notices(notices)
  for id, message in @books.queued {
    if message.split is not none { @check_split(id) }
  }

  Effect { before, taken_before, notices }
}

// The same, for a step that looks for room only for the messages that have none.
pub fn World.observe_rebooking(edit self, notices: [Notice], may_lose: [Tag] = []) {
  effect = @observe(notices)
  check_rebooking(@books, effect, may_lose)
}

// The same, for a step that offers room to every waiting message.
pub fn World.observe_sharing(edit self, notices: [Notice], retimed: Int = 0) {
  effect = @observe(notices)
  check_sharing(@books, effect, retimed)
  @books.has_canceled_room = false
}

pub fn World.status_of(self, tag: Tag) -> Status {
  if tag.piece == 0 {
    return @outbox.status(tag.id) else panic("a held message has a status")
  }

  pieces = @outbox.pieces(tag.id) else panic("a held message has its pieces")
  match pieces[tag.piece - 1] {
    :booked(route) => :booked(route)
    :released(route) => :released(route)
    :without_room => :flagged
    :sent => panic("it hasn't been confirmed")
  }
}

// A hop's times are rounded, so this looks in the outbox for where each slot starts.
pub fn World.reservations_of(self, tag: Tag, route: Route, is_firm: Bool) -> List<Reservation> {
  route.hops.filter_map(hop => {
    span = @books.span_of(tag, hop)
    if is_firm and hop.from != "a" and span.end <= grains(@books.now) { return none }
    link = @books.plan[hop.contact]
    start = Int(slot_start(@outbox, hop.contact, tag) * grains_per_microsecond / link.rate)
    end = start + sending_time(span.size, link)
    expect hop.departs == departure_time(start) and hop.arrives == arrival_time(end, link)
    Reservation { ..span, is_firm, start, end }
  })
}

fn World.check_booked_bytes(self) {
  ahead = @books.reservations().filter(one => one.end > grains(@books.now))
  for id, _ in @books.plan {
    expect @outbox.booked_bytes(id)
      == ahead.sum(one => if one.contact == id { one.size } else { 0 })
  }
}

// A caller who reads only the notices knows how each message and each piece stands.
fn World.read_notices(edit self, notices: [Notice]) {
  for notice in notices {
    tag = subject(notice)
    if @books.queued[tag.id].split is none {
      @last_notices[tag] = notice.change
    } else if notice.change is :flagged {
      expect notice.piece is none and @known_flagged.add(tag.id)
      for each in @books.unsent(tag.id) {
        if @books.statuses[each] is not :released(_) { @last_notices[each] = :flagged }
      }
    } else {
      expect @books.parcels.has(tag)
      if notice.change is :booked(_) { @known_flagged.swap_remove(tag.id) }
      @last_notices[tag] = if @known_flagged.has(tag.id) { :flagged } else { notice.change }
    }
  }

  for tag, status in @books.statuses {
    expect @last_notices[tag] == match status {
      :booked(route) | :released(route) => Change.booked(route)
      :flagged => Change.flagged
    }
  }
}

fn World.check_split(self, id: Int) {
  pieces = @outbox.pieces(id) else panic("a held message has its pieces")
  expect pieces.size == cut_up(@books.queued[id]).size
  expect @books.sent(id).all(number => pieces[number - 1] is :sent)
  statuses = @books.unsent(id).map(tag => @books.statuses[tag])
  is_flagged = statuses.has(:flagged)
  expect @known_flagged.has(id) == is_flagged
  expect (@outbox.status(id) is some(:flagged)) == is_flagged
  if is_flagged {
    expect statuses.all(status => status is not :booked(_)) and @outbox.arrival(id) is none
    expect not @books.surely_fits(@books.without_room(id), @books.reservations())
  } else {
    arrivals = statuses.filter_map(status => {
      if status is :booked(route) | :released(route) { route.arrives() } else { none }
    })

    expect @outbox.arrival(id) == arrivals.max()
  }
}

// Queues a split message's pieces in a copy of an outbox, as messages of their own. Returns none if
// that displaces anybody, who would then be rebooked too soon for it to be the same.
pub fn World.cut_by_hand(self, tags: [Tag]) -> List<Status>? {
  var twin = copy @outbox
  ids = tags.map(tag => twin.queue(@books.parcels[tag], 0) catch _ { panic("the piece is sound") })
  if unreported_notices(twin).size > unreported_notices(@outbox).size + tags.size { return none }
  ids.map(id => copy twin.status(id) else panic("it was queued"))
}

// Checks a step that has tried every flagged message, where nothing has changed since one's try.
pub fn World.check_tries(self, notices: [Notice]) {
  for id in @known_flagged {
    if notices.any(
      one => one.id != id and @books.queued[one.id].priority <= @books.queued[id].priority
    ) {
      continue
    }

    statuses = @cut_by_hand(@books.without_room(id)) else continue
    expect statuses.has(:flagged)
  }
}
