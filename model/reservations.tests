// The model's arithmetic. It counts time in grains, and keeps room as a flat list of reservations.
import contacts { Contact }
import ../core/helpers { at }
import ../core/tag { Tag }

// Each rate in steps.tests divides this, so that every time is a whole number of grains.
pub const grains_per_microsecond = 210

// Its start and end are in grains.
pub data Reservation {
  tag: Tag,
  size: Int,
  priority: Int,
  is_firm: Bool,
  contact: Text,
  start: Int,
  end: Int,
  // When it was to start, if it has left by this contact and a revision has put it off.
  turn: Int? = none,
  is_spared: Bool = false,
}

pub fn grains(time: Moment) -> Int { time.micros() * grains_per_microsecond }

pub fn sending_time(size: Int, link: Contact) -> Int {
  size * 1_000_000 * grains_per_microsecond / link.rate
}

pub fn departure_time(start: Int) -> Moment {
  at(0) + 1us * start.floor_div(grains_per_microsecond)
}

pub fn arrival_time(end: Int, link: Contact) -> Moment {
  at(0) + 1us * end.ceil_div(grains_per_microsecond) + link.delay
}

pub fn Reservation.starting(self, start: Int, link: Contact) -> Reservation {
  Reservation { ..self, start, end: start + sending_time(@size, link), turn: @turn_time() }
}

pub fn Reservation.turn_time(self) -> Int { @turn else @start }

pub fn Reservation.is_inside(self, link: Contact) -> Bool {
  grains(link.start) <= @start and @end <= grains(link.end)
}

pub fn first_free_time(link: Contact, size: Int, ready: Moment, taken: [Reservation]) -> Int? {
  first_free_grain(link, size, grains(ready), taken)
}

pub fn first_free_grain(link: Contact, size: Int, ready: Int, taken: [Reservation]) -> Int? {
  others = taken.filter(other => other.contact == link.id)
  length = sending_time(size, link)
  candidates = others.map(other => other.end) + [ready, grains(link.start)]
  candidates.sorted().first_where(start => {
    start >= ready
      and start >= grains(link.start)
      and start + length <= grains(link.end)
      and others.all(other => other.end <= start or start + length <= other.start)
  })
}
