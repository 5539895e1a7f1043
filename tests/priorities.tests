import contacts { Contact, Expired, Message, Options, Outbox }
import ../core/helpers { at }
import ./camp {
  camp_with, direct, ferry, file, island_mail, mail, pieces, radio, standing, summary,
}

const p = direct("P", 100, 110)
const q = direct("Q", 200, 210)

// Queues some messages, and drops their notices.
fn queue_all(edit outbox: Outbox<Text>, messages: [Message]) {
  for index, message in messages { _ = outbox.queue(message, "body {index + 1}") }
  _ = outbox.advance(at(0))
}

fn news(edit outbox: Outbox<Text>, now: Int = 0) -> Text {
  summary(outbox.advance(at(now)).notices)
}

test "a flagged message that's raised is tried at once, and isn't flagged a second time" {
  var outbox = camp_with([p])
  queue_all(edit outbox, [mail(priority: 3), mail()])
  expect outbox.set_priority(2, 3)
  expect outbox.flagged() == [2] and news(edit outbox) == ""
  expect outbox.set_priority(2, 4)
  expect standing(outbox, 2) == "P 100-110" and outbox.flagged() == [1]
  expect news(edit outbox) == "2 booked, 1 displaced by 2, 1 flagged"
}

test "a lowered message keeps its booking until a higher priority displaces it" {
  var outbox = camp_with([p, q])
  queue_all(edit outbox, [mail(priority: 5)])
  expect outbox.set_priority(1, 0)
  expect standing(outbox, 1) == "P 100-110" and news(edit outbox) == ""
  _ = outbox.queue(mail(priority: 1), "")
  expect [1, 2].map(id => standing(outbox, id)) == ["Q 200-210", "P 100-110"]
  expect news(edit outbox) == "2 booked, 1 displaced by 2, 1 booked"
}

test "a flagged message takes the room of one that's lowered beneath it" {
  var outbox = camp_with([p, q])
  priority = each(3, 5)
  queue_all(edit outbox, [mail(priority: 5), mail(priority: priority, expires: 150)])
  outbox.set_priority(1, priority)
  expect outbox.flagged() == [2] and news(edit outbox) == ""
  outbox.set_priority(1, priority - 1)
  expect [1, 2].map(id => standing(outbox, id)) == ["Q 200-210", "P 100-110"]
  expect news(edit outbox) == "2 booked, 1 displaced by 2, 1 booked"
}

test "a booked message doesn't move up because another is lowered beneath it" {
  var outbox = camp_with([p, q])
  queue_all(edit outbox, [mail(priority: 5), mail(priority: 3)])
  outbox.set_priority(1, 0)
  expect news(edit outbox) == ""
  expect [1, 2].map(id => standing(outbox, id)) == ["P 100-110", "Q 200-210"]
}

test "a released message stays released, and the call says whether a message is held" {
  var outbox = camp_with([p, q])
  queue_all(edit outbox, [mail(), mail()])
  _ = outbox.advance(at(100))
  expect outbox.set_priority(1, -1) and outbox.set_priority(2, 9) and outbox.set_priority(2, 9)
  expect [1, 2].map(id => standing(outbox, id)) == ["released on P 100-110", "Q 200-210"]
  expect news(edit outbox, 100) == ""
  outbox.confirm(1)
  expect not outbox.set_priority(1, 5) and not outbox.set_priority(99, 5)
}

test "a raised message keeps its age" {
  var outbox = camp_with([p])
  queue_all(edit outbox, [mail(priority: 9), mail(), mail(priority: 5)])
  outbox.set_priority(2, 5)
  outbox.add_contacts([q])
  expect standing(outbox, 2) == "Q 200-210" and outbox.flagged() == [3]
}

test "a half-sent file that's raised keeps its confirmed pieces, its body and its expiry" {
  var outbox = camp_with([p, q, direct("R", 300, 310)])
  queue_all(edit outbox, [file(300)])
  _ = outbox.advance(at(100))
  outbox.confirm_piece(1, 1)
  _ = outbox.queue(mail(priority: 5), "")
  expect standing(outbox, 2) == "Q 200-210" and outbox.flagged() == [1]
  _ = outbox.advance(at(100))
  outbox.set_priority(1, 9)
  expect pieces(outbox, 1) == "sent | Q 200-210 | R 300-310" and outbox.flagged() == [2]
  expect news(edit outbox, 100) == "1.2 booked, 2 displaced by 1, 1.3 booked, 2 flagged"
  expect outbox.advance(at(86_400)).expired.first()
    == Expired<Text> { id: 1, message: file(300, priority: 9), body: "body 1", confirmed: [1] }
}

test "a piece that has left looks for room on a later hop at its message's new priority" {
  plan = [radio("R", 10, 100), ferry("F", 200, 220), direct("S", 150, 155)]
  var outbox = camp_with(plan, Options { lead: 0s, grace: 0s })
  (from, to, expected) = each((3, 9, "2 displaced by 1, 2 flagged"), (9, 3, ""))
  queue_all(edit outbox, [file(150, priority: from), mail(priority: 3)])
  expect pieces(outbox, 1) == "R 10-20, F 200-210 | S 150-155"
  expect standing(outbox, 2) == "R 20-30, F 210-220"
  _ = outbox.advance(at(10))
  if each(true, false) { outbox.confirm_piece(1, 1) }
  outbox.set_priority(1, to)
  expect outbox.revise_contact(ferry("F", 210, 220))
  expect news(edit outbox, 10) == expected
}

test "a booked message that's raised moves up, and displaces a lower priority" {
  var outbox = camp_with([p, q])
  queue_all(edit outbox, [mail(), mail()])
  expect outbox.set_priority(2, 5)
  expect [1, 2].map(id => standing(outbox, id)) == ["Q 200-210", "P 100-110"]
  expect news(edit outbox) == "2 booked, 1 displaced by 2, 1 booked"
  expect outbox.message(2) == mail(priority: 5) and outbox.body(2) == "body 2"
}

test "whoever its pieces displace is rebooked after the last has moved" {
  var outbox = camp_with([direct("P", 100, 120), direct("Q", 200, 220)])
  queue_all(edit outbox, [mail(200), file(200)])
  expect pieces(outbox, 2) == "Q 200-210 | Q 210-220"
  outbox.set_priority(2, 1)
  expect pieces(outbox, 2) == "P 100-110 | P 110-120" and standing(outbox, 1) == "Q 200-220"
  expect news(edit outbox) == "2.1 booked, 1 displaced by 2, 2.2 booked, 1 booked"
}

test "the waiting pieces move up, and a released one stays as it is" {
  var outbox = camp_with([p, q, direct("R", 300, 310)])
  queue_all(edit outbox, [file(200)])
  _ = outbox.advance(at(100))
  _ = outbox.queue(mail(priority: 5), "")
  expect pieces(outbox, 1) == "released on P 100-110 | R 300-310"
  outbox.set_priority(1, 6)
  expect pieces(outbox, 1) == "released on P 100-110 | Q 200-210"
  expect standing(outbox, 2) == "R 300-310"
}

test "the room that it leaves goes to a flagged message, and booked ones don't move up to it" {
  var outbox = camp_with([p, q, direct("R", 300, 310)])
  queue_all(edit outbox, [mail(expires: 150), mail(), mail()])
  has_backlog = each(false, true)
  if has_backlog { queue_all(edit outbox, [mail(priority: -1)]) }
  outbox.set_priority(2, 1)
  expect [1, 2, 3].map(id => standing(outbox, id)) == ["flagged", "P 100-110", "R 300-310"]
  expect standing(outbox, 4) == if has_backlog { "Q 200-210" } else { "gone" }
}

test "a raised message takes canceled room at once, and the others move up in the next advance" {
  var outbox = camp_with([p, q, direct("R", 300, 310)])
  queue_all(edit outbox, [mail(), mail(), mail()])
  outbox.cancel(1)
  expect outbox.set_priority(2, 0) and standing(outbox, 2) == "Q 200-210"
  outbox.set_priority(2, 1)
  expect [2, 3].map(id => standing(outbox, id)) == ["P 100-110", "R 300-310"]
  expect news(edit outbox) == "2 booked, 3 booked" and standing(outbox, 3) == "Q 200-210"
}

test "raising doesn't give another try to a flagged file that could already take the room" {
  plan = [radio("R", 10, 20), radio("S", 30, 40), ferry("F", 20, 25), ferry("G", 50, 60)]
  var outbox = camp_with(plan + [Contact { ..direct("T", 500, 510), to: "farm" }])

  // Message 2 keeps the long piece off R, so the file would now fit, at the cost of 3 and 4.
  to_island = island_mail(50, priority: 9)
  to_farm = Message { ..mail(), destination: "farm" }
  queue_all(edit outbox, [file(150, priority: 9), to_island, mail(), mail(50), to_farm])
  expect outbox.flagged() == [1] and standing(outbox, 5) == "T 500-510"
  outbox.set_priority(3, 1)
  outbox.set_priority(5, 10)
  expect news(edit outbox) == ""
  outbox.cancel(5)
  expect outbox.flagged() == [3, 4]
}
