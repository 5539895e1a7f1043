import contacts { Options, Outbox }
import ../core/helpers { at }
import ./camp { camp_with, direct, ferry, mail, radio, standing, summary }

// Message 1 has priority 9 and has left, to take F at 200 s. Message 2 is waiting to follow it.
fn one_on_its_way(waiting_priority: Int = 0) -> Outbox<Text> {
  plan = [radio("R", 10, 100), ferry("F", 200, 220), direct("S", 500, 600)]
  var outbox = camp_with(plan, Options { lead: 0s, grace: 0s })
  ids = [9, waiting_priority].map(priority => outbox.queue(mail(priority: priority), ""))
  expect ids.map(id => standing(outbox, id)) == ["R 10-20, F 200-210", "R 20-30, F 210-220"]
  expect outbox.advance(at(10)).released.map(release => release.id) == [1]
  if each(true, false) { outbox.confirm(1) }
  outbox
}

test "a message on its way takes a lower priority's room when it loses its own" {
  var outbox = one_on_its_way()
  expect outbox.revise_contact(ferry("F", 210, 220))
  expect standing(outbox, 2) == "S 500-510" and outbox.booked_bytes("F") == 100
  expect summary(outbox.advance(at(10)).notices) == "2 displaced by 1, 2 booked"

  // Nothing can take that room in its turn.
  more_urgent = outbox.queue(mail(priority: 10), "")
  expect standing(outbox, more_urgent) == "S 500-510"
}

test "it doesn't take an equal's room" {
  var outbox = one_on_its_way(waiting_priority: 9)
  expect outbox.revise_contact(ferry("F", 210, 220))
  expect standing(outbox, 2) == "R 20-30, F 210-220" and outbox.advance(at(10)).notices.is_empty()
}

test "it doesn't take the room of a lower priority that has left too" {
  var outbox = one_on_its_way()
  _ = outbox.advance(at(20))
  expect outbox.revise_contact(ferry("F", 210, 220))
  expect standing(outbox, 2) == "released on R 20-30, F 210-220"
  expect outbox.advance(at(20)).notices.is_empty()
}

test "it takes the earliest room, even if there's free room later" {
  var outbox = one_on_its_way()
  expect outbox.revise_contact(ferry("F", 205, 300))
  expect standing(outbox, 2) == "R 20-30, F 215-225" and outbox.booked_bytes("F") == 200
}

test "it displaces nobody unless it gets room" {
  plan = [radio("R", 10, 100), ferry("F", 200, 220)]
  var outbox = camp_with(plan, Options { lead: 0s, grace: 0s })
  _ = outbox.queue(mail(150, priority: 9), "")
  small = outbox.queue(mail(50), "")
  _ = outbox.advance(at(10))
  outbox.confirm(1)
  expect outbox.revise_contact(ferry("F", 210, 220))
  expect standing(outbox, small) == "R 25-30, F 215-220" and outbox.booked_bytes("F") == 50
  expect outbox.advance(at(10)).notices.is_empty()
}

test "it gets the room of an equal that the same revision makes late" {
  plan = [radio("R", 10, 100), ferry("F", 200, 220)]
  var outbox = camp_with(plan, Options { lead: 0s, grace: 0s })
  _ = [86_400, 220].map(expires => outbox.queue(mail(expires: expires), ""))
  _ = outbox.advance(at(10))
  outbox.confirm(1)
  expect outbox.revise_contact(ferry("F", 210, 220, delay: 1s))
  expect summary(outbox.advance(at(10)).notices) == "2 plan changed, 2 flagged"
  expect outbox.booked_bytes("F") == 100
}

test "on its first hop, a released message loses its turn, but a sent one takes the next's" {
  var outbox = one_on_its_way()
  is_sent = outbox.status(1) is none
  expect outbox.revise_contact(radio("R", 15, 100))
  expect summary(outbox.advance(at(10)).notices)
    == if is_sent { "2 plan changed, 2 booked" } else { "1 plan changed, 1 booked" }
}
