import contacts { Expired, Message, Options, Piece }
import ../core/helpers { at }
import ./camp { camp_with, direct, ferry, file, mail, pieces, radio, standing, summary }

test "each piece is released on its own, and confirming the last hands back the body" {
  var outbox = camp_with([direct("P", 100, 112), direct("Q", 200, 220)])
  id = outbox.queue(file(250, header: 10), "body")
  expect outbox.advance(at(100)).released.map(one => (one.id, one.piece))
    == [(id, some(Piece { number: 1, offset: 0, length: 100 }))]
  expect outbox.confirm_piece(id, 1) == :more_to_send
  expect outbox.advance(at(200)).released.filter_map(one => one.piece)
    == [Piece { number: 2, offset: 100, length: 100 }, Piece { number: 3, offset: 200, length: 50 }]
  expect outbox.confirm_piece(id, 3) == :more_to_send and outbox.body(id) == "body"
  expect outbox.confirm_piece(id, 3) == :unchanged and not outbox.retry_piece(id, 3)
  expect pieces(outbox, id) == "sent | released on Q 200-211 | sent"
  expect outbox.arrival(id) == at(211)
  expect outbox.confirm_piece(id, 2) == :complete("body") and outbox.ids().is_empty()
  expect outbox.confirm_piece(id, 2) == :unchanged and outbox.booked_bytes("Q") == 170
}

test "with a lead, each piece waits for its own turn" {
  var outbox = camp_with([direct("P", 100, 120)], Options { lead: 1s, grace: 0s })
  id = outbox.queue(file(200), "")
  _ = outbox.advance(at(100))
  expect pieces(outbox, id) == "released on P 100-110 | P 110-120" and outbox.next_due() == at(109)
}

test "a retried piece can still be confirmed, and naming no real piece changes nothing" {
  var outbox = camp_with([direct("P", 100, 120)])
  id = outbox.queue(file(200), "body")
  _ = outbox.advance(at(100))
  expect outbox.confirm(id) is none and not outbox.retry(id)
  for unknown in [0, 3, -1, Int.max_value()] {
    expect outbox.confirm_piece(id, unknown) == :unchanged and not outbox.retry_piece(id, unknown)
  }

  expect pieces(outbox, id) == "released on P 100-110 | released on P 110-120"
  expect outbox.advance(at(105)).notices.is_empty()
  expect outbox.retry_piece(id, 1) and outbox.flagged() == [id]
  expect pieces(outbox, id) == "no room | released on P 110-120" and not outbox.retry_piece(id, 1)
  expect outbox.confirm_piece(id, 2) == :more_to_send and outbox.flagged() == [id]
  expect outbox.confirm_piece(id, 1) == :complete("body")
}

test "a message that isn't split has no piece to name" {
  var outbox = camp_with([direct("P", 100, 120)])
  id = outbox.queue(mail(), "")
  _ = outbox.advance(at(100))
  piece = each(0, 1)
  expect outbox.confirm_piece(id, piece) == :unchanged and not outbox.retry_piece(id, piece)
  expect standing(outbox, id) == "released on P 100-110"
}

test "confirming a booked piece frees its room as a cancellation does" {
  var outbox = camp_with([direct("P", 100, 120)])
  (id, small) = (outbox.queue(file(150), ""), outbox.queue(mail(50, expires: 110), ""))
  _ = outbox.advance(at(0))
  expect outbox.confirm_piece(id, 1) == :more_to_send
  expect standing(outbox, small) == "P 100-105" and pieces(outbox, id) == "sent | P 110-115"
  _ = outbox.advance(at(0))
  expect pieces(outbox, id) == "sent | P 105-110"
}

test "confirming a piece without room books the rest, if they now fit" {
  var outbox = camp_with([direct("P", 100, 120)])
  id = outbox.queue(file(400), "")
  expect outbox.confirm_piece(id, 2) == :more_to_send and outbox.flagged() == [id]
  expect outbox.confirm_piece(id, 3) == :more_to_send
  expect pieces(outbox, id) == "P 100-110 | sent | sent | P 110-120"
  expect summary(outbox.advance(at(0)).notices) == "1 flagged, 1.1 booked, 1.4 booked"
}

test "canceling frees the room of waiting and released pieces, but not of sent ones" {
  var outbox = camp_with([radio("R", 10, 100), ferry("F", 20, 40), direct("S", 500, 510)])
  id = outbox.queue(file(300), "body")
  expect pieces(outbox, id) == "R 10-20, F 20-30 | R 20-30, F 30-40 | S 500-510"
  expect outbox.advance(at(10)).released.filter_map(one => one.piece?.number) == [1, 2]
  outbox.confirm_piece(id, 1)
  expect outbox.cancel(id) == "body" and pieces(outbox, id) == "gone"
  expect ["R", "F", "S"].filter_map(contact => outbox.booked_bytes(contact)) == [100, 100, 0]
}

test "an expired message is handed back once, with the pieces that were confirmed" {
  var outbox = camp_with([direct("P", 100, 200)])
  message = Message { ..file(400), expires: at(150) }
  id = outbox.queue(message, "body")
  _ = outbox.advance(at(100))
  for piece in [4, 2] { outbox.confirm_piece(id, piece) }
  expect outbox.next_due() == at(150)
  expect outbox.advance(at(150)).expired
    == [Expired<Text> { id, message, body: "body", confirmed: [2, 4] }]
  expect outbox.next_due() is none and outbox.confirm_piece(id, 1) == :unchanged
}

test "a message's arrival goes by its booked and released pieces alone" {
  var outbox = camp_with([direct("P", 100, 110, delay: 5000s), direct("Q", 200, 210)])
  id = outbox.queue(file(200), "")
  expect outbox.arrival(id) == at(5110)
  expect outbox.advance(at(100)).released.filter_map(one => one.piece?.number) == [2]
  outbox.confirm_piece(id, 2)
  expect outbox.arrival(id) == at(210)
}
