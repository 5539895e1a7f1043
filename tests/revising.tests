import contacts { BadContact, Contact, Message }
import ../core/helpers { at }
import ./camp { camp_with, direct, ferry, island_mail, mail, radio, standing, standings, summary }

test "a contact that's cut short keeps the messages that still fit" {
  var outbox = camp_with([radio("R", 0, 30), ferry("F1", 40, 50), ferry("F2", 60, 70)])
  ids = [50, 50].map(size => outbox.queue(mail(size), ""))
  expect outbox.cut_short("F1", at(each(45, 49)))
  expect ids.map(id => standing(outbox, id)) == ["R 0-5, F1 40-45", "R 5-10, F2 60-65"]
  expect summary(outbox.advance(at(0)).notices[2..]) == "2 plan changed, 2 booked"
}

test "cutting a contact short never makes it longer, and cancels it if nothing is left" {
  var outbox = camp_with([radio("R", 10, 20)])
  id = outbox.queue(island_mail(10), "")
  expect outbox.cut_short("R", at(99)) and outbox.contact("R")?.end == at(20)
  expect outbox.cut_short("R", at(10)) and outbox.contact("R") is none
  expect outbox.flagged() == [id]
}

test "a link that drops while it's open gives back what it didn't send" {
  var outbox = camp_with([radio("R1", 10, 20), radio("R2", 50, 60)])
  ids = [30, 30, 30].map(size => outbox.queue(island_mail(size), ""))
  _ = outbox.advance(at(10))
  outbox.confirm(ids[0])
  _ = outbox.advance(at(14))
  expect if each(true, false) {
    outbox.cut_short("R1", at(14))
  } else {
    outbox.cancel_contact("R1")
  }

  expect ids.map(id => standing(outbox, id)) == ["gone", "R2 50-53", "R2 53-56"]
}

test "a slower contact keeps the most urgent messages" {
  var outbox = camp_with([radio("R", 10, 20)])
  ids = [0, 1].map(priority => outbox.queue(island_mail(40, priority), ""))
  expect outbox.revise_contact(Contact { ..radio("R", 10, 20), rate: 5 })
  expect ids.map(id => standing(outbox, id)) == ["flagged", "R 10-18"]
}

test "a contact that opens late leaves the later slots as they were" {
  var outbox = camp_with([radio("R", 10, 30)])
  ids = [50, 50].map(size => outbox.queue(island_mail(size), ""))
  expect outbox.revise_contact(radio("R", 12, 30))
  expect ids.map(id => standing(outbox, id)) == ["R 20-25", "R 15-20"]
  expect outbox.advance(at(11)).released.is_empty()
}

test "a longer delay doesn't leave a message booked on a connection that it would miss" {
  var outbox = camp_with([radio("R", 0, 10), ferry("F", 0, 30)])
  id = outbox.queue(mail(10), "")
  expect outbox.revise_contact(radio("R", 0, 10, delay: 20s))
  expect standing(outbox, id) == "R 0-21, F 21-22"
}

test "a released message stays released if a later hop fails" {
  var outbox = camp_with([radio("R", 0, 10), ferry("F", 20, 30), direct("P", 50, 60)])
  id = outbox.queue(mail(10), "")
  _ = outbox.advance(at(0))
  expect outbox.cancel_contact("F") and standing(outbox, id) == "released on R 0-1, F 20-21"
  expect outbox.retry(id) and standing(outbox, id) == "P 50-51"
}

test "a sent message still has room on a later contact that slows down" {
  var outbox = camp_with([radio("R", 0, 30), ferry("F", 40, 50)])
  sent = outbox.queue(mail(40), "")
  _ = outbox.advance(at(0))
  outbox.confirm(sent)
  expect outbox.revise_contact(Contact { ..ferry("F", 40, 50), rate: 5 })
  ids = [11, 10].map(size => outbox.queue(mail(size, priority: 1), ""))
  expect ids.map(id => standing(outbox, id)) == ["flagged", "R 4-5, F 48-50"]
}

test "a new contact goes first to a flagged message, and then brings booked ones forward" {
  var outbox = camp_with([radio("R2", 50, 60)])
  ids = [1000, 1000, 30].map(expires => outbox.queue(island_mail(50, expires: expires), ""))
  _ = outbox.advance(at(0))
  outbox.add_contacts([radio("R1", 10, 20)])
  expect ids.map(id => standing(outbox, id)) == ["R1 15-20", "R2 50-55", "R1 10-15"]
  expect summary(outbox.advance(at(0)).notices) == "3 booked, 1 booked, 2 booked"
}

test "a contact that's no use moves nobody" {
  var outbox = camp_with([radio("R1", 10, 20)])
  _ = outbox.queue(island_mail(50), "")
  _ = outbox.advance(at(0))
  outbox.add_contacts([radio("R2", 50, 60)])
  expect outbox.advance(at(0)).notices.is_empty()
}

test "a change to an unknown contact, or a bad one, does nothing" {
  var outbox = camp_with([radio("R", 10, 20)])
  expect not outbox.revise_contact(direct("P", 0, 9))
  expect not outbox.cut_short("P", at(5)) and not outbox.cancel_contact("P")
  expect outbox.revise_contact(radio("R", 20, 10)) fails BadContact { id: "R", flaw: :empty_window }

  expect outbox.contact("R") == radio("R", 10, 20) and outbox.contact("P") is none
}

test "a released message that expires frees room that had been put off until later" {
  var outbox = camp_with([radio("R", 0, 100), ferry("F", 10, 20)])
  _ = outbox.queue(mail(10, expires: 12), "")
  _ = outbox.advance(at(0))
  expect outbox.revise_contact(ferry("F", 30, 40))
  large = outbox.queue(mail(100), "")
  expect outbox.flagged() == [large]
  expect outbox.advance(at(12)).released.map(release => release.id) == [large]
}

test "a revised contact brings a booked message forward, whichever of its terms got better" {
  better = radio("R1", 10, 20)
  was = each(
    Contact { ..better, start: at(19) },
    Contact { ..better, end: at(11) },
    Contact { ..better, rate: 1 },
    Contact { ..better, delay: 100s },
    Contact { ..better, from: "city" },
    Contact { ..better, to: "city" },
  )

  var outbox = camp_with([was, radio("R2", 50, 60)])
  id = outbox.queue(island_mail(50), "")
  expect standing(outbox, id) == "R2 50-55"
  expect outbox.revise_contact(better) and standing(outbox, id) == "R1 10-15"
  expect outbox.booked_bytes("R1") == 50 and outbox.booked_bytes("R2") == 0
}

test "a contact that only shrinks moves nobody, even into room that was freed" {
  var outbox = camp_with([radio("R", 10, 30)])
  ids = [50, 50].map(size => outbox.queue(island_mail(size), ""))
  outbox.cancel(ids[0])
  expect outbox.revise_contact(radio("R", each(10, 11), each(29, 30)))
  expect standing(outbox, ids[1]) == "R 15-20"
}

test "room that's left by a move goes to the message that it displaced, before others move up" {
  var outbox =
    camp_with([radio("R1", 10, 20), radio("R2", 30, 40), radio("R3", 50, 60), direct("P", 70, 80)])

  loser = outbox.queue(island_mail(100, priority: 1, expires: 40), "")
  withdrawn = outbox.queue(island_mail(100, priority: 1), "")
  other = outbox.queue(island_mail(100, priority: each(0, 1)), "")
  urgent = outbox.queue(mail(100, priority: 2), "")
  outbox.cancel(withdrawn)
  outbox.add_contacts([ferry("F", 20, 30)])
  expect [urgent, loser, other].map(id => standing(outbox, id))
    == ["R1 10-20, F 20-30", "R2 30-40", "R3 50-60"]
}

test "a contact that only gets quicker takes nobody's booking away" {
  planned = radio("R", 10, 20, delay: 2s)
  var outbox = camp_with([planned])
  withdrawn = outbox.queue(island_mail(50), "")
  older = outbox.queue(island_mail(50), "")
  outbox.cancel(withdrawn)
  pressed = outbox.queue(island_mail(50, expires: 17), "")
  expect standing(outbox, pressed) == "R 10-17" and standing(outbox, older) == "R 15-22"

  (quicker, expected) = each(
    (Contact { ..planned, delay: 1s }, "R 10-16 | R 15-21"),
    (Contact { ..planned, rate: 20 }, "R 10-14.5 | R 12.5-17"),
  )

  expect outbox.revise_contact(quicker) and standings(outbox, [pressed, older]) == expected
}

test "a contact that only gets quicker doesn't release a message again" {
  planned = radio("R", 10, 20, delay: 2s)
  var outbox = camp_with([planned])
  _ = outbox.queue(island_mail(40), "")
  _ = outbox.advance(at(10))
  _ = outbox.advance(at(11))
  expect outbox.revise_contact(
    each(Contact { ..planned, delay: 1s }, Contact { ..planned, rate: 20 })
  )

  report = outbox.advance(at(11))
  expect report.released.is_empty() and report.notices.is_empty()
  expect outbox.booked_bytes("R") == 40
}

test "a released message comes back from a contact that never sent it, however late that's known" {
  var outbox = camp_with([radio("R", 10, 30)])
  id = outbox.queue(island_mail(10), "")
  _ = outbox.advance(at(10))

  // Its turn is from 10 s to 11 s.
  _ = outbox.advance(at(each(10, 11, 14)))
  expect outbox.revise_contact(radio("R", 15, 30)) and standing(outbox, id) == "R 15-16"
}

test "a message that loses its booking to a new contact gets room before an equal moves up" {
  // The mover leaves "R1" for the new "P". Only there can the loser still be on time.
  var outbox =
    camp_with([radio("R0", 10, 20), radio("R1", 30, 40), radio("R2", 50, 60), ferry("F", 40, 50)])
  loser = outbox.queue(island_mail(100, expires: 40), "")
  mover = outbox.queue(mail(100), "")
  other = outbox.queue(island_mail(100), "")
  urgent = outbox.queue(Message { ..mail(100, priority: 1), destination: "reef" }, "")
  outbox.add_contacts([direct("P", 0, 10), Contact { ..ferry("G", 20, 30), to: "reef" }])
  expect [urgent, mover, loser, other].map(id => standing(outbox, id))
    == ["R0 10-20, G 20-30", "P 0-10", "R1 30-40", "R2 50-60"]
}

test "of equals that have just lost their bookings, the oldest gets the room that a move leaves" {
  var outbox = camp_with([direct("P", 100, 110), direct("Q", 200, 220)])
  ids = [50, 100, 100].map(size => outbox.queue(mail(size), ""))
  expect ids.map(id => standing(outbox, id)) == ["P 100-105", "Q 200-210", "Q 210-220"]
  expect outbox.revise_contact(direct("Q", 50, 55))
  expect ids.map(id => standing(outbox, id)) == ["Q 50-55", "P 100-110", "flagged"]
}

test "room that a higher priority leaves goes to a flagged message before an equal moves up" {
  var outbox = camp_with([radio("R1", 30, 40), radio("R2", 50, 60), ferry("F", 40, 50)])
  urgent = outbox.queue(mail(100, priority: 1), "")
  flagged = outbox.queue(island_mail(100, expires: 40), "")
  other = outbox.queue(island_mail(100), "")
  outbox.add_contacts([direct("P", 10, 20)])
  expect [urgent, flagged, other].map(id => standing(outbox, id))
    == ["P 10-20", "R1 30-40", "R2 50-60"]
}
