import contacts { BadContact, Contact, Flaw }
import ../core/helpers { link }
import ./support { booking, outbox_with, to }

test "messages are booked one after another" {
  var outbox = outbox_with([link("ab", 10, 20), link("bc", 12, 30)])
  first = outbox.queue(to("c", 300), "first")
  second = outbox.queue(to("c", 100), "second")
  expect booking(outbox, first) == "ab@10 bc@13" and booking(outbox, second) == "ab@13 bc@16"
  expect outbox.body(second) == "second" and outbox.message(second) == to("c", 100)
  expect outbox.booked_bytes("bc") == 400
}

test "a message with no timely route is kept and flagged" {
  var outbox = outbox_with([link("ab", 10, 20)])
  too_large = outbox.queue(to("b", 1001), "")
  too_late = outbox.queue(to("b", 200, expires: 11), "")
  fits = outbox.queue(to("b", 1000), "")
  unknown = outbox.queue(to("z", 1), "")
  expect outbox.flagged() == [too_large, too_late, unknown]
  expect outbox.ids() == [too_large, too_late, fits, unknown]
}

test "a new contact goes to the most urgent flagged message, and then the oldest" {
  var outbox = outbox_with([])
  ids = [0, 0, 1].map(priority => outbox.queue(to("b", 500, priority), ""))
  outbox.add_contacts([link("ab", 10, 20)])
  expect ids.map(id => booking(outbox, id)) == ["ab@15", "flagged", "ab@10"]
}

test "a canceled message's room goes to a flagged one" {
  var outbox = outbox_with([link("ab", 10, 20)])
  first = outbox.queue(to("b", 1000), "first")
  second = outbox.queue(to("b", 1000), "second")
  expect outbox.cancel(first) == "first" and outbox.cancel(first) is none
  expect booking(outbox, first) == "gone" and booking(outbox, second) == "ab@10"
}

test "a message that makes no sense is refused" {
  var outbox = outbox_with([link("ab", 10, 20)])
  expect outbox.queue(to("b", each(0, -1)), "") fails :size_not_positive
  expect outbox.queue(to("a", 1), "") fails :addressed_here
  expect outbox.queue(to("b", 1, expires: 0), "") fails :already_expired
  expect outbox.ids().is_empty()
}

test "one bad contact keeps the whole batch out" {
  var outbox = outbox_with([link("ab", 10, 20)])
  (bad, flaw) = each<(Contact, Flaw)>(
    (link("bc", 5, 5), :empty_window),
    (Contact { ..link("bc", 0, 9), rate: 0 }, :rate_not_positive),
    (link("bc", 0, 9, delay: -1us), :negative_delay),
    (link("bb", 0, 9), :same_ends),
    (link("ab", 0, 9), :id_in_use),
    (link("ac", 0, 9), :id_in_use),
  )

  expect outbox.add_contacts([link("ac", 30, 40), bad]) fails BadContact(e) and e.flaw == flaw
  expect outbox.contact("ac") is none
}
