import contacts { BadSplit, Contact, Message }
import ../core/helpers { at }
import ./camp { camp_with, direct, ferry, file, mail, pieces, radio, standing, summary }

test "pieces are booked in order, each with its header" {
  var outbox = camp_with([direct("P", 100, 112), direct("Q", 200, 220)])
  id = outbox.queue(file(250, header: 10), "")
  expect pieces(outbox, id) == "P 100-111 | Q 200-211 | Q 211-217" and outbox.arrival(id) == at(217)
  expect outbox.booked_bytes("P") == 110 and outbox.booked_bytes("Q") == 170
  expect summary(outbox.advance(at(0)).notices) == "1.1 booked, 1.2 booked, 1.3 booked"
  expect outbox.ids() == [id] and outbox.message(id) == file(250, header: 10)
}

test "pieces may arrive out of order" {
  var outbox = camp_with([direct("P", 100, 117), direct("Q", 200, 220)])
  id = outbox.queue(file(250, header: 10), "")
  expect pieces(outbox, id) == "P 100-111 | Q 200-211 | P 111-117"
  expect outbox.arrival(id) == at(211) and standing(outbox, id) == "Q 200-211"
}

test "a message without a piece size is never split, and an only piece has its header" {
  var outbox = camp_with([direct("P", 100, 112), direct("Q", 200, 220)])
  (whole, small) = (outbox.queue(mail(250), ""), outbox.queue(file(30, header: 10), ""))
  expect outbox.flagged() == [whole] and outbox.arrival(whole) is none
  expect pieces(outbox, whole) == "" and pieces(outbox, small) == "P 100-104"
}

test "a try that fails displaces nobody, and one that succeeds later does" {
  var outbox = camp_with([direct("P", 100, 120)])
  _ = outbox.queue(mail(), "")
  _ = outbox.queue(file(300, priority: 5), "")
  expect summary(outbox.advance(at(0)).notices) == "1 booked, 2 flagged"
  expect standing(outbox, 1) == "P 100-110" and outbox.booked_bytes("P") == 100
  expect pieces(outbox, 2) == "no room | no room | no room" and outbox.arrival(2) is none

  outbox.add_contacts([direct("Q", 200, 210)])
  expect pieces(outbox, 2) == "P 100-110 | P 110-120 | Q 200-210" and outbox.flagged() == [1]
  expect summary(outbox.advance(at(0)).notices)
    == "2.1 booked, 1 displaced by 2, 2.2 booked, 2.3 booked, 1 flagged"
}

test "whoever is displaced is rebooked after the last piece has room" {
  var outbox = camp_with([direct("P", 100, 130)])
  _ = outbox.queue(mail(), "")
  _ = outbox.queue(file(200, priority: 5), "")
  expect summary(outbox.advance(at(0)).notices)
    == "1 booked, 2.1 booked, 1 displaced by 2, 2.2 booked, 1 booked"
  expect standing(outbox, 1) == "P 120-130"
}

test "booked pieces move up one by one, after a new contact or a cancellation" {
  var outbox = camp_with([direct("P", 100, 110), direct("Q", 200, 230)])
  (first, id) = (outbox.queue(mail(), ""), outbox.queue(file(300), ""))
  outbox.add_contacts([direct("S", 150, 160)])
  expect pieces(outbox, id) == "S 150-160 | Q 200-210 | Q 210-220"
  outbox.cancel(first)
  _ = outbox.advance(at(0))
  expect pieces(outbox, id) == "P 100-110 | S 150-160 | Q 200-210"
}

test "a way of cutting that makes no sense is refused" {
  var outbox = camp_with([direct("P", 100, 200)])
  (bad, reason) = each<(Message, BadSplit)>(
    (file(100, piece_size: 0), :piece_size_not_positive),
    (file(100, header: -1), :negative_header),
    (file(1001, piece_size: 1), :too_many_pieces),
    (file(100, header: Int.max_value()), :piece_too_large),
  )

  expect outbox.queue(bad, "") fails :bad_split(given) and given == reason
  expect outbox.ids().is_empty() and outbox.next_due() is none
  expect outbox.queue(file(1000, piece_size: 1), "") == 1 and outbox.arrival(1) == at(200)
}

test "a large file goes over three satellite passes" {
  var outbox = camp_with(List.filled_by(20, index => {
    start = 3600 * (index + 1)
    Contact { ..direct("{index + 1}", start, start + 500), rate: 1200 }
  }))

  id = outbox.queue(file(1_500_000, piece_size: 16_000, header: 40), "")
  statuses = try outbox.pieces(id)
  counts = ["1", "2", "3"].map(pass => {
    statuses.count(status => status is :booked(route) and route.first_hop().contact == pass)
  })

  expect statuses.size == 94 and counts == [37, 37, 20] and outbox.arrival(id) == at(11_064)
}

test "booking in order may miss a cleverer fit" {
  // The short piece could catch F if it went first, and leave G to the long one.
  var outbox = camp_with([radio("R", 10, 25), ferry("F", 15, 20), ferry("G", 50, 60)])
  expect outbox.queue(file(150), "") == 1 and outbox.flagged() == [1]
  ids = [50, 100].map(size => outbox.queue(mail(size), ""))
  expect ids.map(id => standing(outbox, id)) == ["R 10-15, F 15-20", "R 15-25, G 50-60"]
}
