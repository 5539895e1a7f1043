import contacts { Contact, Options, Outbox }
import ../core/helpers { at }
import ./camp { camp_with, direct, ferry, mail, radio, standing, summary }

// Each contact has room for one message, and messages 1 and 2 have them.
fn two_passes(priority: Int = 9, options: Options = Options { grace: 0s }) -> Outbox<Text> {
  var outbox = camp_with([direct("P", 100, 110), direct("Q", 30_000, 30_010)], options)
  ids = [1, 2].map(_ => outbox.queue(mail(priority: priority), ""))
  expect ids.map(id => standing(outbox, id)) == ["P 100-110", "Q 30000-30010"]
  outbox
}

test "a canceled message's room goes to an urgent one that's booked, before a routine one" {
  var outbox = two_passes()
  expect outbox.queue(mail(), "") == 3 and outbox.flagged() == [3]
  outbox.cancel(1)
  _ = outbox.advance(at(0))
  expect [2, 3].map(id => standing(outbox, id)) == ["P 100-110", "Q 30000-30010"]
}

test "it isn't left empty, and the advance that fills it is due at once" {
  var outbox = two_passes()
  _ = outbox.advance(at(0))
  if each(true, false) { outbox.cancel(1) } else { outbox.confirm(1) }
  expect outbox.next_due() == at(0)
  expect summary(outbox.advance(at(0)).notices) == "2 booked"
  expect standing(outbox, 2) == "P 100-110" and outbox.next_due() == at(100)
}

test "it goes to a flagged message before an equal moves up" {
  var outbox = two_passes()
  _ = outbox.queue(mail(priority: 9), "")
  outbox.cancel(1)
  _ = outbox.advance(at(0))
  expect [2, 3].map(id => standing(outbox, id)) == ["Q 30000-30010", "P 100-110"]
}

test "messages move up before any is released, even if the advance is a little late" {
  var outbox = two_passes(options: Options { grace: 1s })
  _ = outbox.queue(mail(), "")
  if each(true, false) { _ = outbox.advance(at(100)) }
  outbox.cancel(1)
  report = outbox.advance(at(100) + each(0s, 1ms, 1s))
  expect report.released.map(release => release.id) == [2]
  expect [2, 3].map(id => standing(outbox, id)) == ["released on P 100-110", "Q 30000-30010"]
}

test "nobody moves up to a turn that the advance is too late for" {
  (grace, now) = each((0s, 101), (1s, 102), (1s, 500), (1h, 110))
  var outbox = two_passes(options: Options { grace })
  _ = outbox.advance(at(0))
  outbox.cancel(1)
  expect outbox.advance(at(now)).notices.is_empty() and standing(outbox, 2) == "Q 30000-30010"
}

test "a message that's late by no more than the grace keeps its turn" {
  // X closes between that turn and the advance.
  plan = [direct("P", 100, 120), Contact { ..ferry("X", 0, 101), to: "reef" }]
  var outbox = camp_with(plan, Options { grace: 5s })
  ids = [1, 2].map(_ => outbox.queue(mail(), ""))
  outbox.cancel(ids[1])
  _ = outbox.advance(at(102))
  expect standing(outbox, ids[0]) == "released on P 100-110"
}

test "room that's freed in another way moves nobody, nor does canceling a flagged message" {
  var outbox =
    camp_with([radio("R", 10, 20), radio("S", 30, 40), ferry("F", 50, 60), ferry("G", 70, 80)])
  ids = [1, 2].map(_ => outbox.queue(mail(), ""))
  expect outbox.cancel_contact("R") and outbox.flagged() == [ids[0]]
  outbox.cancel(ids[0])
  _ = outbox.advance(at(0))
  expect standing(outbox, ids[1]) == "S 30-40, G 70-80"
}

test "nothing is due after the last message is canceled" {
  var outbox = two_passes()
  _ = outbox.advance(at(0))
  outbox.cancel(2)
  outbox.cancel(1)
  expect outbox.next_due() is none
}

test "confirming a message that has come back cancels it, and frees its room on every hop" {
  var outbox = camp_with([radio("R", 10, 20), radio("S", 30, 50), ferry("F", 200, 210)])
  for body in ["first", "second"] { _ = outbox.queue(mail(), body) }
  _ = outbox.advance(at(10))
  _ = outbox.advance(at(20))
  expect standing(outbox, 1) == "S 30-40, F 200-210" and outbox.flagged() == [2]
  expect outbox.confirm(1) == "first" and standing(outbox, 2) == "S 30-40, F 200-210"
}
