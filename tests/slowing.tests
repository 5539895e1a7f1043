// What becomes of the messages that have left by a contact, when it turns out to carry less.
import contacts { Contact, Message, Outbox }
import ../core/helpers { at }
import ./camp { camp_with, direct, ferry, mail, radio, standing }
import ./support { summary }

fn standings(outbox: Outbox<Text>, ids: [Int]) -> Text {
  ids.map(id => standing(outbox, id)).join(" | ")
}

// Ten messages were released on P at 100 s, and it's now halfway through.
fn halfway(confirmed: [Int] = []) -> Outbox<Text> {
  var outbox = camp_with([direct("P", 100, 200), direct("Q", 300, 400)])
  for _ in 0..10 { _ = outbox.queue(mail(), "") }
  expect outbox.advance(at(100)).released.size == 10
  for id in confirmed { outbox.confirm(id) }
  _ = outbox.advance(at(150))
  outbox
}

test "a contact that's slowed while it's open keeps only what it can carry" {
  are_confirmed = each(false, true)
  var outbox = halfway(if are_confirmed { [1, 2, 3, 4, 5] } else { [] })
  before = standings(outbox, [1, 2, 3, 4, 5])
  expect outbox.revise_contact(Contact { ..direct("P", 100, 200), rate: 5 })
  expect standings(outbox, [1, 2, 3, 4, 5]) == before
  expect standings(outbox, [6, 7, 8, 9, 10])
    == "Q 300-310 | Q 310-320 | Q 320-330 | Q 330-340 | Q 340-350"
  report = outbox.advance(at(150))
  expect report.released.is_empty() and report.notices.all(notice => notice.id > 5)
}

test "a message whose turn is over comes back if those before it leave it no time" {
  var outbox = halfway()
  expect outbox.revise_contact(Contact { ..direct("P", 100, 200), rate: 4 })
  expect standing(outbox, 4) == "released on P 130-140"
  expect standings(outbox, [5, 6, 7, 8, 9, 10])
    == "Q 300-310 | Q 310-320 | Q 320-330 | Q 330-340 | Q 340-350 | Q 350-360"
  report = outbox.advance(at(150))
  expect report.released.is_empty() and report.notices.all(notice => notice.id > 4)
}

test "it comes back if the lower rate has it miss its connection" {
  var outbox = camp_with([radio("R", 100, 300), ferry("F", 120, 130), direct("S", 400, 500)])
  id = outbox.queue(mail(), "")
  _ = outbox.advance(at(100))
  _ = outbox.advance(at(110))
  expect outbox.revise_contact(Contact { ..radio("R", 100, 300), rate: 1 })
  expect standing(outbox, id) == "S 400-410"
  expect summary(outbox.advance(at(110)).notices) == "1 cut, 1 booked"
}

test "a message that's spared has the time that it now needs" {
  var outbox = camp_with([radio("R", 100, 300)])
  local = Message { ..mail(), destination: "island" }
  _ = outbox.queue(local, "")
  _ = outbox.advance(at(100))
  _ = outbox.advance(at(110))
  expect outbox.revise_contact(Contact { ..radio("R", 100, 300), rate: 1 })
  for size in [101, 100] { _ = outbox.queue(Message { ..local, size }, "") }
  expect standings(outbox, [1, 2, 3]) == "released on R 100-110 | flagged | R 200-300"
}

test "a sent message has its time before one that's only released" {
  var outbox = camp_with([direct("P", 100, 130), direct("Q", 200, 220)])
  for _ in 0..2 { _ = outbox.queue(mail(), "") }
  _ = outbox.advance(at(100))
  outbox.confirm(2)
  expect outbox.revise_contact(Contact { ..direct("P", 100, 130), rate: 5 })
  expect standing(outbox, 1) == "Q 200-210" and outbox.advance(at(100)).released.is_empty()
}

test "a contact is full while a sent message doesn't fit" {
  var outbox = camp_with([direct("P", 100, 200)])
  for size in [1000, 900] { _ = outbox.queue(mail(size), "") }
  _ = outbox.advance(at(100))
  outbox.confirm(1)
  expect outbox.cut_short("P", at(199))
  _ = outbox.queue(mail(1), "")
  expect outbox.flagged() == [2, 3] and outbox.advance(at(100)).released.is_empty()
}
