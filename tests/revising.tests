import contacts { BadContact, Contact }
import ../core/helpers { at, link }
import ./camp { camp_with, direct, mail, standing }
import ./support { booking, outbox_with, summary, to }

test "a contact that's cut short keeps the messages that still fit" {
  var outbox = outbox_with([link("ab", 0, 30), link("bc1", 40, 50), link("bc2", 60, 70)])
  ids = [500, 500].map(size => outbox.queue(to("c", size), ""))
  expect outbox.cut_short("bc1", at(each(45, 49)))
  expect ids.map(id => booking(outbox, id)) == ["ab@0 bc1@40", "ab@5 bc2@60"]
  expect summary(outbox.advance(at(0)).notices[2..]) == "2 cut, 2 booked"
}

test "cutting a contact short never makes it longer, and cancels it if nothing is left" {
  var outbox = outbox_with([link("ab", 10, 20)])
  id = outbox.queue(to("b", 100), "")
  expect outbox.cut_short("ab", at(99)) and outbox.contact("ab")?.end == at(20)
  expect outbox.cut_short("ab", at(10)) and outbox.contact("ab") is none
  expect outbox.flagged() == [id]
}

test "a link that drops while it's open gives back what it didn't send" {
  var outbox = outbox_with([link("ab1", 10, 20), link("ab2", 50, 60)])
  ids = [300, 300, 300].map(size => outbox.queue(to("b", size), ""))
  _ = outbox.advance(at(10))
  outbox.confirm(ids[0])
  _ = outbox.advance(at(14))
  expect if each(true, false) {
    outbox.cut_short("ab1", at(14))
  } else {
    outbox.cancel_contact("ab1")
  }

  expect ids.map(id => booking(outbox, id)) == ["gone", "ab2@50", "ab2@53"]
}

test "a slower contact keeps the most urgent messages" {
  var outbox = outbox_with([link("ab", 10, 20)])
  ids = [0, 1].map(priority => outbox.queue(to("b", 400, priority), ""))
  expect outbox.revise_contact(Contact { ..link("ab", 10, 20), rate: 50 })
  expect ids.map(id => booking(outbox, id)) == ["flagged", "ab@10"]
}

test "a contact that opens late leaves the later slots as they were" {
  var outbox = outbox_with([link("ab", 10, 30)])
  ids = [500, 500].map(size => outbox.queue(to("b", size), ""))
  expect outbox.revise_contact(link("ab", 12, 30))
  expect ids.map(id => booking(outbox, id)) == ["ab@20", "ab@15"]
  expect outbox.advance(at(11)).released.is_empty()
}

test "a longer delay doesn't leave a message booked on a connection that it would miss" {
  var outbox = outbox_with([link("ab", 0, 10), link("bc", 0, 30)])
  id = outbox.queue(to("c", 100), "")
  expect outbox.revise_contact(link("ab", 0, 10, delay: 20s))
  expect booking(outbox, id) == "ab@0 bc@21"
}

test "a released message stays released if a later hop fails" {
  var outbox = outbox_with([link("ab", 0, 10), link("bc", 20, 30), link("ac", 50, 60)])
  id = outbox.queue(to("c", 100), "")
  _ = outbox.advance(at(0))
  expect outbox.cancel_contact("bc") and booking(outbox, id) == "released on ab"
  expect outbox.retry(id) and booking(outbox, id) == "ac@50"
}

test "a sent message still has room on a later contact that slows down" {
  var outbox = outbox_with([link("ab", 0, 30), link("bc", 40, 50)])
  sent = outbox.queue(to("c", 400), "")
  _ = outbox.advance(at(0))
  outbox.confirm(sent)
  expect outbox.revise_contact(Contact { ..link("bc", 40, 50), rate: 50 })
  ids = [101, 100].map(size => outbox.queue(to("c", size, priority: 1), ""))
  expect ids.map(id => booking(outbox, id)) == ["flagged", "ab@4 bc@48"]
}

test "a new contact goes first to a flagged message, and then brings booked ones forward" {
  var outbox = outbox_with([link("ab2", 50, 60)])
  ids = [1000, 1000, 30].map(expires => outbox.queue(to("b", 500, expires: expires), ""))
  _ = outbox.advance(at(0))
  outbox.add_contacts([link("ab1", 10, 20)])
  expect ids.map(id => booking(outbox, id)) == ["ab1@15", "ab2@50", "ab1@10"]
  expect summary(outbox.advance(at(0)).notices) == "3 booked, 1 booked, 2 booked"
}

test "a contact that's no use moves nobody" {
  var outbox = outbox_with([link("ab1", 10, 20)])
  _ = outbox.queue(to("b", 500), "")
  _ = outbox.advance(at(0))
  outbox.add_contacts([link("ab2", 50, 60)])
  expect outbox.advance(at(0)).notices.is_empty()
}

test "a change to an unknown contact, or a bad one, does nothing" {
  var outbox = outbox_with([link("ab", 10, 20)])
  expect not outbox.revise_contact(link("ac", 0, 9))
  expect not outbox.cut_short("ac", at(5)) and not outbox.cancel_contact("ac")
  expect outbox.revise_contact(link("ab", 20, 10)) fails BadContact {
    id: "ab",
    flaw: :empty_window,
  }

  expect outbox.contact("ab") == link("ab", 10, 20) and outbox.contact("ac") is none
}

test "a released message that expires frees room that had been put off until later" {
  var outbox = outbox_with([link("ab", 0, 100), link("bc", 10, 20)])
  _ = outbox.queue(to("c", 100, expires: 12), "")
  _ = outbox.advance(at(0))
  expect outbox.revise_contact(link("bc", 30, 40))
  large = outbox.queue(to("c", 1000), "")
  expect outbox.flagged() == [large]
  expect outbox.advance(at(12)).released.map(release => release.id) == [large]
}

test "a revised contact brings a booked message forward, whichever of its terms got better" {
  better = link("ab1", 10, 20)
  was = each(
    Contact { ..better, start: at(19) },
    Contact { ..better, end: at(11) },
    Contact { ..better, rate: 1 },
    Contact { ..better, delay: 100s },
    Contact { ..better, from: "c" },
    Contact { ..better, to: "c" },
  )

  var outbox = outbox_with([was, link("ab2", 50, 60)])
  id = outbox.queue(to("b", 500), "")
  expect booking(outbox, id) == "ab2@50"
  expect outbox.revise_contact(better) and booking(outbox, id) == "ab1@10"
  expect outbox.booked_bytes("ab1") == 500 and outbox.booked_bytes("ab2") == 0
}

test "a contact that only shrinks moves nobody, even into room that was freed" {
  var outbox = outbox_with([link("ab", 10, 30)])
  ids = [500, 500].map(size => outbox.queue(to("b", size), ""))
  outbox.cancel(ids[0])
  expect outbox.revise_contact(link("ab", each(10, 11), each(29, 30)))
  expect booking(outbox, ids[1]) == "ab@15"
}

test "room that's left by a move goes to the message that it displaced, before others move up" {
  var outbox =
    outbox_with([link("ab1", 10, 20), link("ab2", 30, 40), link("ab3", 50, 60), link("ac", 70, 80)])

  loser = outbox.queue(to("b", 1000, priority: 1, expires: 40), "")
  withdrawn = outbox.queue(to("b", 1000, priority: 1), "")
  other = outbox.queue(to("b", 1000, priority: each(0, 1)), "")
  urgent = outbox.queue(to("c", 1000, priority: 2), "")
  outbox.cancel(withdrawn)
  outbox.add_contacts([link("bc", 20, 30)])
  expect [urgent, loser, other].map(id => booking(outbox, id))
    == ["ab1@10 bc@20", "ab2@30", "ab3@50"]
}

test "a contact that only gets quicker takes nobody's booking away" {
  planned = link("ab", 10, 20, delay: 2s)
  var outbox = outbox_with([planned])
  withdrawn = outbox.queue(to("b", 500), "")
  older = outbox.queue(to("b", 500), "")
  outbox.cancel(withdrawn)
  pressed = outbox.queue(to("b", 500, expires: 17), "")
  expect booking(outbox, pressed) == "ab@10" and booking(outbox, older) == "ab@15"

  quicker = each(Contact { ..planned, delay: 1s }, Contact { ..planned, rate: 125 })
  expect outbox.revise_contact(quicker) and booking(outbox, pressed) == "ab@10"
  expect booking(outbox, older) == if quicker.rate == 125 { "ab@14" } else { "ab@15" }
}

test "a contact that only gets quicker doesn't release a message again" {
  planned = link("ab", 10, 20, delay: 2s)
  var outbox = outbox_with([planned])
  _ = outbox.queue(to("b", 400), "")
  _ = outbox.advance(at(10))
  _ = outbox.advance(at(11))
  expect outbox.revise_contact(
    each(Contact { ..planned, delay: 1s }, Contact { ..planned, rate: 200 })
  )

  report = outbox.advance(at(11))
  expect report.released.is_empty() and report.notices.is_empty()
  expect outbox.booked_bytes("ab") == 400
}

test "a released message comes back from a contact that never sent it, however late that's known" {
  var outbox = outbox_with([link("ab", 10, 30)])
  id = outbox.queue(to("b", 100), "")
  _ = outbox.advance(at(10))

  // Its turn is from 10 s to 11 s.
  _ = outbox.advance(at(each(10, 11, 14)))
  expect outbox.revise_contact(link("ab", 15, 30)) and booking(outbox, id) == "ab@15"
}

test "a message that loses its booking to a new contact gets room before an equal moves up" {
  // The mover leaves "ab1" for the new "ac". Only there can the loser still be on time.
  var outbox =
    outbox_with([link("ab0", 10, 20), link("ab1", 30, 40), link("ab2", 50, 60), link("bc", 40, 50)])
  loser = outbox.queue(to("b", 1000, expires: 40), "")
  mover = outbox.queue(to("c", 1000), "")
  other = outbox.queue(to("b", 1000), "")
  urgent = outbox.queue(to("d", 1000, priority: 1), "")
  outbox.add_contacts([link("ac", 0, 10), link("bd", 20, 30)])
  expect [urgent, mover, loser, other].map(id => booking(outbox, id))
    == ["ab0@10 bd@20", "ac@0", "ab1@30", "ab2@50"]
}

test "of equals that have just lost their bookings, the oldest gets the room that a move leaves" {
  var outbox = camp_with([direct("P", 100, 110), direct("Q", 200, 220)])
  ids = [50, 100, 100].map(size => outbox.queue(mail(size), ""))
  expect ids.map(id => standing(outbox, id)) == ["P 100-105", "Q 200-210", "Q 210-220"]
  expect outbox.revise_contact(direct("Q", 50, 55))
  expect ids.map(id => standing(outbox, id)) == ["Q 50-55", "P 100-110", "flagged"]
}

test "room that a higher priority leaves goes to a flagged message before an equal moves up" {
  var outbox = outbox_with([link("ab1", 30, 40), link("ab2", 50, 60), link("bc", 40, 50)])
  urgent = outbox.queue(to("c", 1000, priority: 1), "")
  flagged = outbox.queue(to("b", 1000, expires: 40), "")
  other = outbox.queue(to("b", 1000), "")
  outbox.add_contacts([link("ac", 10, 20)])
  expect [urgent, flagged, other].map(id => booking(outbox, id)) == ["ac@10", "ab1@30", "ab2@50"]
}
