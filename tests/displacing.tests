import contacts { Contact, Outbox }
import ../core/helpers { at }
import ./camp { camp_with, ferry, island_mail, mail, radio, standing, summary }

test "an urgent message takes just the room that it needs, and the loser is rebooked" {
  var outbox = camp_with([radio("R1", 10, 20), radio("R2", 50, 60)])
  ids = [0, 0, 1].map(priority => outbox.queue(island_mail(50, priority), ""))
  expect ids.map(id => standing(outbox, id)) == ["R2 50-55", "R1 15-20", "R1 10-15"]
  expect summary(outbox.advance(at(0)).notices)
    == "1 booked, 2 booked, 3 booked, 1 displaced by 3, 1 booked"
}

test "a message doesn't displace its equal or its better, even to arrive in time" {
  var outbox = camp_with([radio("R1", 10, 20), radio("R2", 50, 60)])
  first = outbox.queue(island_mail(100, priority: each(5, 6, Int.max_value())), "")
  second = outbox.queue(island_mail(1, priority: 5, expires: 30), "")
  expect standing(outbox, first) == "R1 10-20" and standing(outbox, second) == "flagged"
}

test "a displaced message displaces in its turn, and the last is flagged" {
  var outbox = camp_with([radio("R1", 10, 20), radio("R2", 50, 60)])
  ids = [1, Int.min_value(), 2].map(priority => outbox.queue(island_mail(100, priority), ""))
  expect ids.map(id => standing(outbox, id)) == ["R2 50-60", "flagged", "R1 10-20"]
  expect summary(outbox.advance(at(0)).notices[2..])
    == "3 booked, 1 displaced by 3, 1 booked, 2 displaced by 1, 2 flagged"
}

test "nobody is displaced if another chain arrives just as early" {
  var outbox = camp_with([radio("R1", 0, 10), radio("R2", 20, 30), ferry("F", 50, 60)])
  routine = outbox.queue(island_mail(100), "")
  urgent = outbox.queue(mail(10, priority: 1), "")
  expect standing(outbox, routine) == "R1 0-10" and standing(outbox, urgent) == "R2 20-21, F 50-51"
}

test "nobody is displaced by a message that would be late anyway" {
  var outbox = camp_with([radio("R", 0, 10), ferry("F", 50, 60)])
  routine = outbox.queue(island_mail(100), "")
  urgent = outbox.queue(mail(10, priority: 1, expires: 50), "")
  expect standing(outbox, routine) == "R 0-10" and standing(outbox, urgent) == "flagged"
}

test "a message that's displaced frees all of its room, and a flagged one may get it" {
  var outbox = camp_with([radio("R", 0, 10), ferry("F", 20, 30)])
  loser = outbox.queue(mail(100), "")
  small = outbox.queue(island_mail(50), "")
  expect standing(outbox, loser) == "R 0-10, F 20-30" and standing(outbox, small) == "flagged"
  _ = outbox.queue(island_mail(10, priority: 1), "")
  expect standing(outbox, loser) == "flagged" and standing(outbox, small) == "R 1-6"
  expect outbox.booked_bytes("F") == 0
}

test "a released message isn't displaced on any hop, before or after it's confirmed" {
  var outbox = camp_with([radio("R", 0, 30), ferry("F", 40, 50)])
  routine = outbox.queue(mail(100), "")
  _ = outbox.advance(at(0))
  if each(true, false) { outbox.confirm(routine) }
  near = outbox.queue(island_mail(10, priority: 1), "")
  far = outbox.queue(mail(10, priority: 1), "")
  expect standing(outbox, near) == "R 10-11" and standing(outbox, far) == "flagged"
}

type Setback = retried | missed | canceled | cut_short | revised

// Takes "R1", which is open from 10 s to 20 s, from a message that's been released on it.
fn set_back(edit outbox: Outbox<Text>, id: Int, setback: Setback) {
  _ = outbox.advance(at(11))
  match setback {
    :retried => { expect outbox.retry(id) }
    :missed => {}
    :canceled => { expect outbox.cancel_contact("R1") }
    :cut_short => { expect outbox.cut_short("R1", at(11)) }
    :revised => {
      expect outbox.revise_contact(Contact { ..radio("R1", 10, 20), rate: 1 })
    }
  }
}

test "a rebooked message displaces a lower priority and no other, whatever set it back" {
  var outbox = camp_with([radio("R1", 10, 20), radio("R2", 50, 60)])
  priority = each(0, 1, 2)
  setback = each(Setback.all)
  unlucky = outbox.queue(island_mail(100, priority: 1), "")
  _ = outbox.advance(at(10))
  _ = outbox.queue(island_mail(100, priority), "")
  set_back(edit outbox, unlucky, setback)

  cause = if setback is :retried | :missed { "missed" } else { "plan changed" }
  outcome = if priority == 0 { "1 booked, 2 displaced by 1, 2 flagged" } else { "1 flagged" }
  expect summary(outbox.advance(at(20)).notices) == "1 {cause}, {outcome}"
}

test "a message that has just lost its booking gets room before an older one that's flagged" {
  var outbox = camp_with([radio("R1", 10, 20), radio("R2", 30, 40), ferry("F", 50, 60)])
  blocker = outbox.queue(mail(1), "")
  older = outbox.queue(mail(100), "")
  unlucky = outbox.queue(mail(99), "")
  outbox.cancel(blocker)
  _ = outbox.advance(at(10))
  set_back(edit outbox, unlucky, each(Setback.all))
  _ = outbox.advance(at(20))
  expect standing(outbox, unlucky) == "R2 30-39.9, F 50-59.9"
    and standing(outbox, older) == "flagged"
}
