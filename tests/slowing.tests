// What becomes of the messages that have left by a contact, when it turns out to carry less.
import contacts { Contact, Options, Outbox }
import ../core/helpers { at }
import ./camp {
  camp_with, direct, ferry, file, island_mail, mail, pieces, radio, standing, standings, summary,
}

// Ten messages were released on P at 100 s, and it's now halfway through.
fn halfway(confirmed: [Int] = []) -> Outbox<Text> {
  var outbox = camp_with([direct("P", 100, 200), direct("Q", 300, 400)])
  for _ in 0..10 { _ = outbox.queue(mail(), "") }
  expect outbox.advance(at(100)).released.size == 10
  for id in confirmed { outbox.confirm(id) }
  _ = outbox.advance(at(150))
  outbox
}

test "a contact that's slowed while it's open keeps only what it can carry" {
  are_confirmed = each(false, true)
  var outbox = halfway(if are_confirmed { [1, 2, 3, 4, 5] } else { [] })
  before = standings(outbox, [1, 2, 3, 4, 5])
  expect outbox.revise_contact(Contact { ..direct("P", 100, 200), rate: 5 })
  expect standings(outbox, [1, 2, 3, 4, 5]) == before
  expect standings(outbox, [6, 7, 8, 9, 10])
    == "Q 300-310 | Q 310-320 | Q 320-330 | Q 330-340 | Q 340-350"
  report = outbox.advance(at(150))
  expect report.released.is_empty() and report.notices.all(notice => notice.id > 5)
}

test "a message whose turn is over comes back if those before it leave it no time" {
  var outbox = halfway()
  expect outbox.revise_contact(Contact { ..direct("P", 100, 200), rate: 4 })
  expect standing(outbox, 4) == "released on P 130-140"
  expect standings(outbox, [5, 6, 7, 8, 9, 10])
    == "Q 300-310 | Q 310-320 | Q 320-330 | Q 330-340 | Q 340-350 | Q 350-360"
  report = outbox.advance(at(150))
  expect report.released.is_empty() and report.notices.all(notice => notice.id > 4)
}

test "it comes back if the lower rate has it miss its connection" {
  var outbox = camp_with([radio("R", 100, 300), ferry("F", 120, 130), direct("S", 400, 500)])
  id = outbox.queue(mail(), "")
  _ = outbox.advance(at(100))
  _ = outbox.advance(at(110))
  expect outbox.revise_contact(Contact { ..radio("R", 100, 300), rate: 1 })
  expect standing(outbox, id) == "S 400-410"
  expect summary(outbox.advance(at(110)).notices) == "1 plan changed, 1 booked"
}

test "a message that's spared has the time that it now needs" {
  var outbox = camp_with([radio("R", 100, 300)])
  _ = outbox.queue(island_mail(), "")
  _ = outbox.advance(at(100))
  _ = outbox.advance(at(110))
  expect outbox.revise_contact(Contact { ..radio("R", 100, 300), rate: 1 })
  for size in [101, 100] { _ = outbox.queue(island_mail(size), "") }
  expect standings(outbox, [1, 2, 3]) == "released on R 100-110 | flagged | R 200-300"
}

test "a sent message has its time before one that's only released" {
  var outbox = camp_with([direct("P", 100, 130), direct("Q", 200, 220)])
  for _ in 0..2 { _ = outbox.queue(mail(), "") }
  _ = outbox.advance(at(100))
  outbox.confirm(2)
  expect outbox.revise_contact(Contact { ..direct("P", 100, 130), rate: 5 })
  expect standing(outbox, 1) == "Q 200-210" and outbox.advance(at(100)).released.is_empty()
}

test "a contact is full while a sent message doesn't fit" {
  var outbox = camp_with([direct("P", 100, 200)])
  for size in [1000, 900] { _ = outbox.queue(mail(size), "") }
  _ = outbox.advance(at(100))
  outbox.confirm(1)
  expect outbox.cut_short("P", at(199))
  _ = outbox.queue(mail(1), "")
  expect outbox.flagged() == [2, 3] and outbox.advance(at(100)).released.is_empty()
}

test "it has room again once they all fit" {
  var outbox = halfway([1, 2, 3, 4, 5, 6])
  expect outbox.revise_contact(Contact { ..direct("P", 100, 200), rate: 5 })
  expect standing(outbox, 7) == "Q 300-310"
  expect outbox.revise_contact(Contact { ..direct("P", 100, 240), rate: 5 })
  expect standings(outbox, [7, 8]) == "P 220-240 | Q 300-310"
}

test "a full contact keeps the released messages that are in nobody's way, as far as it can carry them" {
  var outbox = halfway([10])
  expect outbox.cut_short("P", at(199))
  expect standings(outbox, [8, 9]) == "released on P 170-180 | Q 300-310"
  expect outbox.retry(8) and standing(outbox, 8) == "Q 310-320"
}

test "undoing a lower rate gives back the time, whichever messages were confirmed meanwhile" {
  var outbox = halfway()
  expect outbox.revise_contact(Contact { ..direct("P", 100, 200), rate: 5 })
  for id in each<List<Int>>([], [5], [1, 2, 3, 4, 5]) { outbox.confirm(id) }
  _ = outbox.advance(at(150))
  expect outbox.revise_contact(direct("P", 100, 200))
  report = outbox.advance(at(150))
  expect report.released.map(release => release.id) == [6, 7, 8, 9, 10]
  expect report.notices.all(notice => notice.id > 5)
}

test "a message that's been spared is judged afresh by the next revision" {
  var outbox = halfway()
  slowed = Contact { ..direct("P", 100, 200), rate: 5 }
  expect outbox.revise_contact(slowed)
  expect outbox.revise_contact(
    each(Contact { ..slowed, rate: 4 }, Contact { ..slowed, end: at(199) })
  )
  expect standings(outbox, [4, 5]).starts_with("released on P 130-140 | Q ")
}

test "a longer delay goes by the time that a spared message now needs" {
  var outbox = camp_with([radio("R", 100, 300), ferry("F", 125, 135), direct("S", 400, 500)])
  id = outbox.queue(mail(), "")
  _ = outbox.advance(at(100))
  _ = outbox.advance(at(110))
  expect outbox.revise_contact(Contact { ..radio("R", 100, 300), rate: 5 })
  expect outbox.revise_contact(Contact { ..radio("R", 100, 300, delay: 5s), rate: 5 })
  expect standing(outbox, id) == "released on R 100-110, F 125-135"
  expect outbox.revise_contact(Contact { ..radio("R", 100, 300, delay: 5s + 1us), rate: 5 })
  expect standing(outbox, id) == "S 400-410"
}

test "it's held to the microsecond, however far the rate has dropped" {
  fast = Contact { ..radio("R", 10, 1000), rate: 10_000_000 }
  var outbox = camp_with([fast, ferry("F", 500, 600)])
  first = outbox.queue(island_mail(109), "")
  second = outbox.queue(mail(), "")
  _ = outbox.advance(at(10))
  outbox.confirm(first)
  _ = outbox.advance(at(11))

  // The first now needs R until 20.9 s, and the second until 30.9 s.
  expect outbox.revise_contact(radio("R", 10, 1000))
  expect outbox.revise_contact(radio("R", 10, 1000, delay: 469_100ms))
  expect outbox.advance(at(11)).notices.is_empty()
  expect outbox.revise_contact(radio("R", 10, 1000, delay: 469_100ms + 1us))
  expect outbox.status(second) is not some(:released(_))
}

test "a message that comes back takes no time from those after it" {
  var outbox = camp_with([direct("P", 100, 160)])
  ids = [121, 150].map(expires => outbox.queue(mail(expires: expires), ""))
  _ = outbox.advance(at(100))
  _ = outbox.advance(at(120))
  expect outbox.revise_contact(Contact { ..direct("P", 100, 160), rate: 3 })
  expect standings(outbox, ids) == "flagged | released on P 110-120"
}

test "a lower rate doesn't spare a message that was released before the contact opened" {
  var outbox = halfway()
  expect outbox.revise_contact(Contact { ..direct("P", 101, 200), rate: 5 })
  expect standings(outbox, [1, 2]) == "Q 300-310 | released on P 110-120"
}

test "a waiting message that's in a sent one's way is rebooked, whatever its priority" {
  var outbox = camp_with([direct("P", 100, 200)], Options { lead: 0s, grace: 0s })
  sent = outbox.queue(mail(), "")
  _ = outbox.advance(at(100))
  outbox.confirm(sent)
  ids = [9, 9].map(priority => outbox.queue(mail(priority: priority), ""))
  _ = outbox.advance(at(100))
  expect outbox.revise_contact(direct("P", 105, 200))
  expect standings(outbox, ids) == "P 130-140 | P 120-130"
  expect summary(outbox.advance(at(100)).notices) == "2 plan changed, 2 booked"
}

test "sent and released pieces have their time as whole messages do" {
  var outbox = camp_with([direct("P", 100, 150), direct("Q", 300, 400)])
  id = outbox.queue(file(400), "")
  _ = outbox.advance(at(100))
  outbox.confirm_piece(id, 1)
  _ = outbox.advance(at(140))
  expect outbox.revise_contact(Contact { ..direct("P", 100, 150), rate: 5 })
  expect pieces(outbox, id) == "sent | released on P 110-120 | Q 300-310 | Q 310-320"
}

test "putting the clock back doesn't give a turn away twice" {
  var outbox = camp_with([direct("P", 100, 120)])
  for _ in 0..3 { _ = outbox.queue(mail(), "") }
  _ = outbox.advance(at(100))
  if each(true, false) { outbox.confirm(1) }
  _ = outbox.advance(at(110))
  expect outbox.advance(at(100)).released.is_empty() and outbox.flagged() == [3]
}

test "a contact is slowed from now on by cutting it short and adding another" {
  var outbox = halfway([1, 2, 3, 4, 5])
  expect outbox.cut_short("P", at(150))
  outbox.add_contacts([Contact { ..direct("P2", 150, 200), rate: 5 }])
  expect outbox.advance(at(150)).released.map(release => release.id) == [6, 7]
  expect standings(outbox, [6, 7]) == "released on P2 150-170 | released on P2 170-190"
  expect standings(outbox, [8, 9, 10]) == "Q 300-310 | Q 310-320 | Q 320-330"
}

test "a sent message stops counting once its contact has other stations, even if that's undone" {
  var outbox = camp_with([direct("P", 100, 110)])
  for _ in 0..2 { _ = outbox.queue(mail(), "") }
  _ = outbox.advance(at(100))
  outbox.confirm(1)
  expect outbox.revise_contact(radio("P", 100, 110)) and outbox.flagged() == [2]
  expect outbox.revise_contact(direct("P", 100, 110)) and standing(outbox, 2) == "P 100-110"
}

test "canceling a spared message frees all the time that it had come to need" {
  var outbox = camp_with([direct("P", 100, 300)])
  _ = outbox.queue(mail(), "")
  _ = outbox.advance(at(100))
  _ = outbox.advance(at(110))
  expect outbox.revise_contact(Contact { ..direct("P", 100, 300), rate: 1 })
  _ = outbox.queue(mail(190), "")
  expect standings(outbox, [1, 2]) == "released on P 100-110 | flagged"
  outbox.cancel(1)
  expect standing(outbox, 2) == "P 110-300"
}
