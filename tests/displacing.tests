import contacts { Contact, Outbox }
import ../core/helpers { at, link }
import ./support { booking, outbox_with, summary, to }

test "an urgent message takes just the room that it needs, and the loser is rebooked" {
  var outbox = outbox_with([link("ab1", 10, 20), link("ab2", 50, 60)])
  ids = [0, 0, 1].map(priority => outbox.queue(to("b", 500, priority), ""))
  expect ids.map(id => booking(outbox, id)) == ["ab2@50", "ab1@15", "ab1@10"]
  expect summary(outbox.advance(at(0)).notices)
    == "1 booked, 2 booked, 3 booked, 1 displaced by 3, 1 booked"
}

test "a message doesn't displace its equal or its better, even to arrive in time" {
  var outbox = outbox_with([link("ab1", 10, 20), link("ab2", 50, 60)])
  first = outbox.queue(to("b", 1000, priority: each(5, 6, Int.max_value())), "")
  second = outbox.queue(to("b", 1, priority: 5, expires: 30), "")
  expect booking(outbox, first) == "ab1@10" and booking(outbox, second) == "flagged"
}

test "a displaced message displaces in its turn, and the last is flagged" {
  var outbox = outbox_with([link("ab1", 10, 20), link("ab2", 50, 60)])
  ids = [1, Int.min_value(), 2].map(priority => outbox.queue(to("b", 1000, priority), ""))
  expect ids.map(id => booking(outbox, id)) == ["ab2@50", "flagged", "ab1@10"]
  expect summary(outbox.advance(at(0)).notices[2..])
    == "3 booked, 1 displaced by 3, 1 booked, 2 displaced by 1, 2 flagged"
}

test "nobody is displaced if another chain arrives just as early" {
  var outbox = outbox_with([link("ab1", 0, 10), link("ab2", 20, 30), link("bc", 50, 60)])
  routine = outbox.queue(to("b", 1000), "")
  urgent = outbox.queue(to("c", 100, priority: 1), "")
  expect booking(outbox, routine) == "ab1@0" and booking(outbox, urgent) == "ab2@20 bc@50"
}

test "nobody is displaced by a message that would be late anyway" {
  var outbox = outbox_with([link("ab", 0, 10), link("bc", 50, 60)])
  routine = outbox.queue(to("b", 1000), "")
  urgent = outbox.queue(to("c", 100, priority: 1, expires: 50), "")
  expect booking(outbox, routine) == "ab@0" and booking(outbox, urgent) == "flagged"
}

test "a message that's displaced frees all of its room, and a flagged one may get it" {
  var outbox = outbox_with([link("ab", 0, 10), link("bc", 20, 30)])
  loser = outbox.queue(to("c", 1000), "")
  small = outbox.queue(to("b", 500), "")
  expect booking(outbox, loser) == "ab@0 bc@20" and booking(outbox, small) == "flagged"
  _ = outbox.queue(to("b", 100, priority: 1), "")
  expect booking(outbox, loser) == "flagged" and booking(outbox, small) == "ab@1"
  expect outbox.booked_bytes("bc") == 0
}

test "a released message isn't displaced on any hop, before or after it's confirmed" {
  var outbox = outbox_with([link("ab", 0, 30), link("bc", 40, 50)])
  routine = outbox.queue(to("c", 1000), "")
  _ = outbox.advance(at(0))
  if each(true, false) { outbox.confirm(routine) }
  near = outbox.queue(to("b", 100, priority: 1), "")
  far = outbox.queue(to("c", 100, priority: 1), "")
  expect booking(outbox, near) == "ab@10" and booking(outbox, far) == "flagged"
}

type Setback = retried | missed | canceled | cut_short | revised

// Takes "ab1", which is open from 10 s to 20 s, from a message that's been released on it.
fn set_back(edit outbox: Outbox<Text>, id: Int, setback: Setback) {
  _ = outbox.advance(at(11))
  match setback {
    :retried => { expect outbox.retry(id) }
    :missed => {}
    :canceled => { expect outbox.cancel_contact("ab1") }
    :cut_short => { expect outbox.cut_short("ab1", at(11)) }
    :revised => {
      expect outbox.revise_contact(Contact { ..link("ab1", 10, 20), rate: 1 })
    }
  }
}

test "a rebooked message displaces a lower priority and no other, whatever set it back" {
  var outbox = outbox_with([link("ab1", 10, 20), link("ab2", 50, 60)])
  priority = each(0, 1, 2)
  setback = each(Setback.all)
  unlucky = outbox.queue(to("b", 1000, priority: 1), "")
  _ = outbox.advance(at(10))
  _ = outbox.queue(to("b", 1000, priority), "")
  set_back(edit outbox, unlucky, setback)

  cause = if setback is :retried | :missed { "missed" } else { "cut" }
  outcome = if priority == 0 { "1 booked, 2 displaced by 1, 2 flagged" } else { "1 flagged" }
  expect summary(outbox.advance(at(20)).notices) == "1 {cause}, {outcome}"
}

test "a message that has just lost its booking gets room before an older one that's flagged" {
  var outbox = outbox_with([link("ab1", 10, 20), link("ab2", 30, 40), link("bc", 50, 60)])
  blocker = outbox.queue(to("c", 1), "")
  older = outbox.queue(to("c", 1000), "")
  unlucky = outbox.queue(to("c", 999), "")
  outbox.cancel(blocker)
  _ = outbox.advance(at(10))
  set_back(edit outbox, unlucky, each(Setback.all))
  _ = outbox.advance(at(20))
  expect booking(outbox, unlucky) == "ab2@30 bc@50" and booking(outbox, older) == "flagged"
}
