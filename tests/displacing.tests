import ../core/helpers { at, link }
import ./support { booking, outbox_with, summary, to }

test "an urgent message takes just the room that it needs, and the loser is rebooked" {
  var outbox = outbox_with([link("ab1", 10, 20), link("ab2", 50, 60)])
  ids = [0, 0, 1].map(priority => outbox.queue(to("b", 500, priority), ""))
  expect ids.map(id => booking(outbox, id)) == ["ab2@50", "ab1@15", "ab1@10"]
  expect summary(outbox.advance(at(0)).notices)
    == "1 booked, 2 booked, 3 booked, 1 displaced by 3, 1 booked"
}

test "a message doesn't displace its equal or its better, even to arrive in time" {
  var outbox = outbox_with([link("ab1", 10, 20), link("ab2", 50, 60)])
  first = outbox.queue(to("b", 1000, priority: each(5, 6, Int.max_value())), "")
  second = outbox.queue(to("b", 1, priority: 5, expires: 30), "")
  expect booking(outbox, first) == "ab1@10" and booking(outbox, second) == "flagged"
}

test "a displaced message displaces in its turn, and the last is flagged" {
  var outbox = outbox_with([link("ab1", 10, 20), link("ab2", 50, 60)])
  ids = [1, Int.min_value(), 2].map(priority => outbox.queue(to("b", 1000, priority), ""))
  expect ids.map(id => booking(outbox, id)) == ["ab2@50", "flagged", "ab1@10"]
  expect summary(outbox.advance(at(0)).notices[2..])
    == "3 booked, 1 displaced by 3, 1 booked, 2 displaced by 1, 2 flagged"
}

test "nobody is displaced if another chain arrives just as early" {
  var outbox = outbox_with([link("ab1", 0, 10), link("ab2", 20, 30), link("bc", 50, 60)])
  routine = outbox.queue(to("b", 1000), "")
  urgent = outbox.queue(to("c", 100, priority: 1), "")
  expect booking(outbox, routine) == "ab1@0" and booking(outbox, urgent) == "ab2@20 bc@50"
}

test "nobody is displaced by a message that would be late anyway" {
  var outbox = outbox_with([link("ab", 0, 10), link("bc", 50, 60)])
  routine = outbox.queue(to("b", 1000), "")
  urgent = outbox.queue(to("c", 100, priority: 1, expires: 50), "")
  expect booking(outbox, routine) == "ab@0" and booking(outbox, urgent) == "flagged"
}

test "a message that's displaced frees all of its room, and a flagged one may get it" {
  var outbox = outbox_with([link("ab", 0, 10), link("bc", 20, 30)])
  loser = outbox.queue(to("c", 1000), "")
  small = outbox.queue(to("b", 500), "")
  expect booking(outbox, loser) == "ab@0 bc@20" and booking(outbox, small) == "flagged"
  _ = outbox.queue(to("b", 100, priority: 1), "")
  expect booking(outbox, loser) == "flagged" and booking(outbox, small) == "ab@1"
  expect outbox.booked_bytes("bc") == 0
}

test "a released message isn't displaced on any hop, before or after it's confirmed" {
  var outbox = outbox_with([link("ab", 0, 30), link("bc", 40, 50)])
  routine = outbox.queue(to("c", 1000), "")
  _ = outbox.advance(at(0))
  if each(true, false) { outbox.confirm(routine) }
  near = outbox.queue(to("b", 100, priority: 1), "")
  far = outbox.queue(to("c", 100, priority: 1), "")
  expect booking(outbox, near) == "ab@10" and booking(outbox, far) == "flagged"
}
