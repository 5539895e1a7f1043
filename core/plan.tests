import random { Rng }
import ./helpers { at, link }
import ./tag { whole }

fn plan_of(contacts: [Contact]) -> Plan {
  var plan = Plan.new()
  plan.add(contacts)
  plan
}

// Books a message from "a" to "d".
fn Plan.send(edit self, id: Int, size: Int, deadline: Int = 1000) -> Route? {
  request = Request { tag: whole(id), size, priority: 0, deadline: at(deadline) }
  var displaced = List<Tag>()
  @book("a", "d", request, at(0), edit displaced)
}

fn Route.path(self) -> Text { @hops.map(hop => hop.contact).join(" ") }

test "a longer chain is taken if it arrives earlier" {
  var plan = plan_of([link("ad", 50, 60), link("ab", 0, 10), link("bc", 5, 30), link("cd", 20, 30)])
  route = try plan.send(1, 600)
  expect route.path() == "ab bc cd"
  expect route.hops.map(hop => hop.departs) == [at(0), at(6), at(20)]
  expect route.arrives() == at(26)
}

test "a contact that opens later is taken if it arrives earlier" {
  var plan = plan_of([link("ad1", 0, 10, delay: 60s), link("ad2", 30, 40)])
  expect plan.send(1, 100)?.path() == "ad2"
}

test "of two chains that arrive together, the shorter is taken" {
  var plan = plan_of([
    link("ab", 0, 9),
    link("bc", 0, 9),
    link("cd", 20, 30),
    link("ae", 5, 9),
    link("ed", 20, 30),
  ])
  expect plan.send(1, 100)?.path() == "ae ed"
}

test "a contact that closes before the message gets there is no use" {
  var plan = plan_of([link("ab", 0, 10, delay: 10s), link("bd", 0, 11)])
  expect plan.send(1, 100) is none
}

test "a contact only works one way" {
  var plan = plan_of([link("da", 0, 10)])
  expect plan.send(1, 100) is none
}

test "a full contact sends the next message another way, until its room is freed" {
  var plan = plan_of([link("ab", 0, 30), link("bd", 30, 40), link("ad", 50, 60)])
  first = try plan.send(1, 1000)
  expect plan.send(2, 1000)?.path() == "ad"
  expect plan.send(3, 1000) is none
  expect plan.timeline("ab")?.booked_bytes(at(0)) == 1000
  plan.free(whole(1), first)
  expect plan.send(3, 1000) == first
}

test "no chain is booked that would arrive late" {
  var plan = plan_of([link("ab", 0, 10), link("bd", 30, 40)])
  expect plan.send(1, 200, deadline: 31) is none
  expect plan.send(1, 200, deadline: 32) is not none
}

test "a slot whose priority is lowered can be taken by one that it had turned away" {
  var plan = plan_of([link("ab", 0, 10), link("bd", 30, 40)])
  route = try plan.send(1, 1000)
  plan.set_priority(3, -1)
  expect plan.send(2, 1000) is none
  plan.set_priority(1, -1)
  expect plan.send(2, 1000) == route
}

fn pieces(sizes: [Int], priority: Int = 0) -> List<Request> {
  List.filled_by(sizes.size, index => {
    Request {
      tag: Tag { id: 9, piece: index + 1 },
      size: sizes[index],
      priority,
      deadline: at(1000),
    }
  })
}

test "a trial says whether requests fit one after another, and leaves the plan as it was" {
  var plan = plan_of([link("ab", 0, 30), link("bd", 30, 40), link("ad", 50, 60)])
  route = try plan.send(1, 500)
  before = copy plan.timelines
  (requests, fits) = each(
    (pieces([500, 500, 500]), true),
    (pieces([500, 500, 500, 1]), false),
    (pieces([500, 500, 500, 500], priority: 1), true),
    (pieces([500, 500, 500, 500, 1], priority: 1), false),
  )

  expect plan.could_book_all("a", "d", requests, at(0), _ => route) == fits
  expect plan.timelines == before

  // The dead end that a trial meets is no dead end afterward.
  expect plan.send(2, 500)?.path() == "ab bd"
}

test "in a trial, a displaced message gives up the rest of its route" {
  var plan = plan_of([link("ab2", 10, 20), link("bd1", 40, 50)])
  route = try plan.send(1, 1000)
  plan.add([link("ab1", 0, 10), link("bd2", 50, 60)])
  plan.add([link("ac", 10, 20), link("cb", 20, 30), link("cd", 70, 80)])
  before = copy plan.timelines

  // If ab2 seemed to be taken, the second would go around it by ac, which the third needs.
  expect plan.could_book_all("a", "d", pieces([1000; 3], priority: 1), at(0), _ => route)
  expect plan.timelines == before
}

fn random_plan(edit rng: Rng) -> Plan {
  plan_of(List.filled_by(14, number => {
    ends = ["ab", "bc", "cd", "ab", "bc", "cd", "ac", "bd", "cb", "ad"][rng.below(10)]
    start = rng.below(40)
    link("{ends}{number}", start, start + rng.between(1, 30), delay: 1s * rng.below(3))
  }))
}

test "whatever earlier trials found, pieces are turned away only if they don't fit" (seed: Int) {
  var rng = random.new(seed), plan = random_plan(edit rng), booked = Map<Int, Route>()
  for number in 10..60 {
    size = rng.between(1, 5) * 50
    sizes = List.filled(rng.between(1, 12), size) + [rng.between(1, size)]
    (now, deadline) = (at(rng.below(10)), at(rng.between(30, 80)))
    requests = pieces(sizes).map(each => Request { ..each, deadline })
    var twin = copy plan, displaced = List<Tag>(), fits = true
    for each in requests {
      if twin.book("a", "d", each, now, edit displaced) is none { fits = false }
    }

    expect plan.could_book_all("a", "d", requests, now, tag => booked[tag.id]) == fits
    if plan.send(number, size) is some(route) { booked[number] = route }
    if rng.chance(0.8) and rng.choice(booked.keys()) is some(id) {
      plan.free(whole(id), booked.swap_remove(id) else panic("it was booked"))
    }
  }
}
