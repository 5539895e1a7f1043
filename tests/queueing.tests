import contacts { BadContact, Contact, Flaw, Message }
import ../core/helpers { at }
import ./camp { camp_with, direct, ferry, island_mail, mail, radio, standing }

test "messages are booked one after another" {
  var outbox = camp_with([radio("R", 10, 20), ferry("F", 12, 30)])
  first = outbox.queue(mail(30), "first")
  second = outbox.queue(mail(10), "second")
  expect standing(outbox, first) == "R 10-13, F 13-16"
    and standing(outbox, second) == "R 13-14, F 16-17"
  expect outbox.body(second) == "second" and outbox.message(second) == mail(10)
  expect outbox.booked_bytes("F") == 40
}

test "a message with no timely route is kept and flagged" {
  var outbox = camp_with([radio("R", 10, 20)])
  too_large = outbox.queue(island_mail(101), "")
  too_late = outbox.queue(island_mail(20, expires: 11), "")
  fits = outbox.queue(island_mail(100), "")
  unknown = outbox.queue(Message { ..mail(1), destination: "reef" }, "")
  expect outbox.flagged() == [too_large, too_late, unknown]
  expect outbox.ids() == [too_large, too_late, fits, unknown]
}

test "a new contact goes to the most urgent flagged message, and then the oldest" {
  var outbox = camp_with([])
  ids = [0, 0, 1].map(priority => outbox.queue(island_mail(50, priority), ""))
  outbox.add_contacts([radio("R", 10, 20)])
  expect ids.map(id => standing(outbox, id)) == ["R 15-20", "flagged", "R 10-15"]
}

test "a canceled message's room goes to a flagged one" {
  var outbox = camp_with([radio("R", 10, 20)])
  first = outbox.queue(island_mail(100), "first")
  second = outbox.queue(island_mail(100), "second")
  expect outbox.cancel(first) == "first" and outbox.cancel(first) is none
  expect standing(outbox, first) == "gone" and standing(outbox, second) == "R 10-20"
}

test "a message that makes no sense is refused" {
  var outbox = camp_with([radio("R", 10, 20)])
  expect outbox.queue(island_mail(each(0, -1)), "") fails :size_not_positive
  expect outbox.queue(Message { ..mail(1), destination: "camp" }, "") fails :addressed_here
  expect outbox.queue(island_mail(1, expires: 0), "") fails :already_expired
  expect outbox.ids().is_empty()
}

test "one bad contact keeps the whole batch out" {
  var outbox = camp_with([radio("R", 10, 20)])
  (bad, flaw) = each<(Contact, Flaw)>(
    (ferry("F", 5, 5), :empty_window),
    (Contact { ..ferry("F", 0, 9), rate: 0 }, :rate_not_positive),
    (ferry("F", 0, 9, delay: -1us), :negative_delay),
    (Contact { ..ferry("F", 0, 9), to: "island" }, :same_ends),
    (radio("R", 0, 9), :id_in_use),
    (direct("P", 0, 9), :id_in_use),
  )

  expect outbox.add_contacts([direct("P", 30, 40), bad]) fails BadContact(e) and e.flaw == flaw
  expect outbox.contact("P") is none
}

test "a contact's id can be used again from the moment that it closes" {
  var outbox = camp_with([direct("P", 100, 110)])
  expect outbox.queue(mail(200), "") == 1 and outbox.flagged() == [1]
  _ = outbox.advance(at(109))
  expect outbox.add_contacts([direct("P", 200, 220)]) fails BadContact { id: "P", flaw: :id_in_use }
  _ = outbox.advance(at(110))
  outbox.add_contacts([direct("P", 200, 220)])
  expect standing(outbox, 1) == "P 200-220"
}
