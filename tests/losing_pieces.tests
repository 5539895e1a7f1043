import contacts { Contact, Expired, Message, Options }
import ../core/helpers { at }
import ./camp { camp_with, direct, ferry, file, mail, pieces, radio, standing, summary }

test "a displaced piece is rebooked, and the others stay where they were" {
  var outbox = camp_with([direct("P", 100, 120), direct("Q", 200, 220)])
  id = outbox.queue(file(300), "")
  expect pieces(outbox, id) == "P 100-110 | P 110-120 | Q 200-210"
  _ = outbox.advance(at(0))
  urgent = outbox.queue(mail(20, priority: 9), "")
  expect standing(outbox, urgent) == "P 100-102"
  expect pieces(outbox, id) == "Q 210-220 | P 110-120 | Q 200-210" and outbox.arrival(id) == at(220)
  expect summary(outbox.advance(at(0)).notices) == "2 booked, 1.1 displaced by 2, 1.1 booked"
}

test "if it finds no room, the others give up theirs, and a flagged message gets it at once" {
  var outbox = camp_with([direct("P", 100, 120), direct("Q", 200, 210)])
  _ = outbox.queue(file(300), "")
  _ = outbox.queue(mail(), "")
  expect outbox.flagged() == [2]
  _ = outbox.advance(at(0))
  _ = outbox.queue(mail(20, priority: 9), "")
  expect [1, 2, 3].map(id => standing(outbox, id)) == ["flagged", "P 102-112", "P 100-102"]
  expect outbox.booked_bytes("P") == 120 and outbox.booked_bytes("Q") == 0
  expect summary(outbox.advance(at(0)).notices)
    == "3 booked, 1.1 displaced by 3, 1 flagged, 2 booked"
}

test "released pieces come back from a contact that's cut short, and a confirmed one never does" {
  var outbox = camp_with([direct("P", 100, 130), direct("Q", 200, 210)])
  id = outbox.queue(file(300), "body")
  expect outbox.advance(at(100)).released.size == 3
  outbox.confirm_piece(id, 1)
  _ = outbox.advance(at(115))
  expect outbox.cut_short("P", at(115))
  expect pieces(outbox, id) == "sent | no room | no room" and outbox.booked_bytes("Q") == 0
  expect summary(outbox.advance(at(115)).notices) == "1.2 plan changed, 1.3 plan changed, 1 flagged"
  if each(true, false) {
    outbox.add_contacts([direct("S", 300, 310)])
    expect pieces(outbox, id) == "sent | Q 200-210 | S 300-310"
    for (now, piece) in [(200, 2), (300, 3)] {
      expect outbox.advance(at(now)).released.filter_map(one => one.piece?.number) == [piece]
      outbox.confirm_piece(id, piece)
    }
  } else {
    expect outbox.next_due() == at(86_400)
    expect outbox.advance(at(86_400)).expired
      == [Expired<Text> { id, message: file(300), body: "body", confirmed: [1] }]
  }

  expect outbox.next_due() is none
}

test "room that's given up goes to an older equal that has already had its turn" {
  var outbox = camp_with([direct("P", 100, 130), direct("Q", 200, 210)])
  for message in [mail(), file(300), mail()] { _ = outbox.queue(message, "") }
  _ = outbox.advance(at(0))
  if each(true, false) {
    expect outbox.cancel_contact("P")
  } else {
    expect outbox.revise_contact(Contact { ..direct("P", 100, 130), rate: 1 })
  }

  expect standing(outbox, 1) == "Q 200-210" and outbox.flagged() == [2, 3]
  expect summary(outbox.advance(at(0)).notices.filter(one => one.id == 2))
    == "2.1 plan changed, 2.2 plan changed, 2 flagged"
}

test "a message doesn't stay flagged if its pieces fit when they're booked afresh" {
  var outbox = camp_with([direct("P", 100, 110), direct("Q", 200, 210)])
  id = outbox.queue(file(150), "")
  _ = outbox.advance(at(0))
  _ = outbox.queue(mail(20, priority: 9), "")
  expect pieces(outbox, id) == "Q 200-210 | P 102-107"
  expect summary(outbox.advance(at(0)).notices)
    == "2 booked, 1.1 displaced by 2, 1 flagged, 1.1 booked, 1.2 booked"
}

test "a message has one notice of flagging for each time that it comes to be flagged" {
  var outbox = camp_with([direct("P", 100, 130)])
  id = outbox.queue(file(300), "")
  _ = outbox.advance(at(100))
  _ = outbox.advance(at(125))
  for piece in [1, 2] { outbox.retry_piece(id, piece) }
  expect summary(outbox.advance(at(125)).notices) == "1.1 missed, 1 flagged, 1.2 missed"
  for piece in [1, 2] { outbox.confirm_piece(id, piece) }
  expect standing(outbox, id) == "released on P 120-130"
  expect summary(outbox.advance(at(130)).notices) == "1.3 missed, 1 flagged"
}

test "a piece that misses its turn costs the waiting ones their room, but not a released one" {
  var outbox = camp_with([direct("P", 100, 130)], Options { lead: 0s, grace: 0s })
  id = outbox.queue(file(300), "")
  _ = outbox.advance(at(100))
  expect summary(outbox.advance(at(111)).notices) == "1.2 missed, 1 flagged"
  expect pieces(outbox, id) == "released on P 100-110 | no room | no room"
}

test "a longer delay fails only the piece that would miss its connection" {
  var outbox = camp_with([radio("R", 10, 100), ferry("F", 20, 30), ferry("G", 200, 220)])
  id = outbox.queue(file(200), "")
  expect outbox.revise_contact(radio("R", 10, 100, delay: 1s))
  expect pieces(outbox, id) == "R 10-21, G 210-220 | R 20-31, G 200-210"
}

test "a sent piece displaces in its message's name, even after that's canceled" {
  var outbox = camp_with([radio("R", 10, 20), radio("S", 30, 40), ferry("F", 50, 70)])
  id = outbox.queue(file(150, priority: 5), "")
  _ = outbox.advance(at(10))
  outbox.confirm_piece(id, 1)
  outbox.cancel(id)
  _ = outbox.queue(mail(), "")
  _ = outbox.advance(at(10))
  expect outbox.revise_contact(ferry("F", 60, 70))
  expect summary(outbox.advance(at(10)).notices) == "2 displaced by 1, 2 flagged"
}
