import ./helpers { at }
import ./tag { whole }

// A contact that's open from 10 s to 20 s.
fn window(rate: Int, delay: Duration = 0s) -> Timeline {
  Timeline(Contact { id: "pass", from: "a", to: "b", start: at(10), end: at(20), rate, delay })
}

fn request(id: Int, size: Int) -> Request {
  Request { tag: whole(id), size, priority: 0, deadline: at(100) }
}

// Books a message that shouldn't displace another.
fn Timeline.book_freely(edit self, wanted: Request, ready: Moment) -> Hop? {
  var displaced = List<Tag>()
  hop = @book(wanted, ready, edit displaced)
  expect displaced.is_empty()
  hop
}

test "a message waits for the window, and arrives when its last byte does" {
  var timeline = window(100, delay: 5s)
  hop = try timeline.book_freely(request(1, 300), at(0))
  expect hop == Hop { contact: "pass", from: "a", to: "b", departs: at(10), arrives: at(18) }
}

test "a contact can be filled to the byte, though no message takes a whole number of microseconds" {
  var timeline = window(1200)
  for id in 0..12 {
    expect timeline.book_freely(request(id, 1000), at(0)) is not none
  }

  expect timeline.booked_bytes(at(0)) == 12_000
  expect timeline.book_freely(request(12, 1), at(0)) is none
}

test "room that's gone before a message is ready is of no use to it" {
  expect window(100).earliest_arrival(request(1, 200), at(18)) == at(20)
  expect window(100).earliest_arrival(request(1, 201), at(18)) is none
}

test "a message takes the first gap that's large enough" {
  var timeline = window(100)
  _ = timeline.book_freely(request(1, 200), at(13))
  expect timeline.earliest_arrival(request(2, 300), at(0)) == at(13)
  expect timeline.earliest_arrival(request(2, 400), at(0)) == at(19)
  timeline.free(whole(1))
  expect timeline.earliest_arrival(request(2, 400), at(0)) == at(14)
}

test "a contact has as many places as could be booked on it" {
  var timeline = window(100, delay: 1s)
  _ = timeline.book_freely(request(1, 200), at(13))
  wanted = Request {
    ..request(2, each(100, 150, 400)),
    priority: each(0, 1),
    deadline: at(each(9..23)),
  }

  ready = at(each(0, 12, 14, 16))
  places = timeline.places_for(wanted, ready)
  var booked = 0, displaced = List<Tag>()
  while timeline.book(wanted, ready, edit displaced) is not none { booked += 1 }
  expect places.count == booked
}

test "a message's last chance is the start of the last room that it could use" {
  var timeline = window(100)
  _ = timeline.book_freely(request(1, 200), at(17))
  expect [100, 101, 700, 701].map(size => timeline.last_chance(request(2, size), at(0)))
    == [at(19), at(16) - 10ms, at(10), none]
  expect timeline.last_chance(request(2, 100), at(19) + 1us) is none
}

test "a message may arrive at its deadline, and no later" {
  expect window(100, delay: 89s).earliest_arrival(request(1, 100), at(0)) == at(100)
  expect window(100, delay: 89s).earliest_arrival(request(1, 101), at(0)) is none
}

test "the largest sizes, rates and times don't overflow" {
  first = try Moment.checked_from_micros(-(1 << 59))
  last = try Moment.checked_from_micros(1 << 59)
  most = Int.max_value()
  var timeline =
    Timeline(Contact { id: "c", from: "a", to: "b", start: first, end: last, rate: most })
  for id in 1..=2 {
    hop = try timeline.book_freely(
      Request { tag: whole(id), size: most, priority: 0, deadline: last },
      first,
    )
    expect hop.arrives == first + 1s * id
  }

  expect timeline.booked_bytes(first) == 2 * i128(most)
}
