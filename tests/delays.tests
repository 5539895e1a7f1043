import contacts { Contact, Message, Outbox }
import ../core/helpers { at }
import ./camp { camp_with, direct, ferry, mail, radio, standing, summary, times }

// Message 1 is booked on R at 10 s, and has a second to spare for F.
fn tight_connection() -> Outbox<Text> {
  var outbox = camp_with([radio("R", 10, 100, delay: 1s), ferry("F", 22, 32), ferry("G", 200, 210)])
  _ = outbox.queue(mail(), "")
  _ = outbox.advance(at(0))
  expect standing(outbox, 1) == "R 10-21, F 22-32"
  outbox
}

test "a slightly longer delay calls nobody back" {
  var outbox = camp_with([direct("P", 10, 110, delay: 1s)])
  ids = [600, 300].map(size => outbox.queue(mail(size), ""))
  _ = outbox.advance(at(10))
  _ = outbox.advance(at(60))
  expect outbox.revise_contact(direct("P", 10, 110, delay: 1001ms))
  expect ids.map(id => standing(outbox, id)) == ["released on P 10-71", "released on P 70-101"]
  report = outbox.advance(at(60))
  expect report.released.is_empty() and report.notices.is_empty()
}

test "a waiting message keeps its booking for as long as it makes its connection" {
  var outbox = tight_connection()
  expect outbox.revise_contact(radio("R", 10, 100, delay: 2s))
  notices = outbox.advance(at(0)).notices
  expect summary(notices) == "1 booked"
  expect notices[0].change is :booked(route) and times(route) == "R 10-22, F 22-32"

  expect outbox.revise_contact(radio("R", 10, 100, delay: 2001ms))
  expect summary(outbox.advance(at(0)).notices) == "1 plan changed, 1 booked"
  expect standing(outbox, 1) == "R 10-22.001, G 200-210"
}

test "a released message stays released for as long as it makes its connection" {
  var outbox = tight_connection()
  _ = outbox.advance(at(10))
  _ = outbox.advance(at(15))
  expect outbox.revise_contact(radio("R", 10, 100, delay: 2s))
  expect standing(outbox, 1) == "released on R 10-21, F 22-32"
  expect outbox.advance(at(15)).notices.is_empty()

  expect outbox.revise_contact(radio("R", 10, 100, delay: 2001ms))
  expect standing(outbox, 1) == "R 15-27.001, G 200-210"
  report = outbox.advance(at(15))
  expect summary(report.notices) == "1 plan changed, 1 booked"
  expect report.released.map(release => release.id) == [1]
}

test "a message keeps its last hop for as long as it arrives by its expiry" {
  var outbox = camp_with([direct("P", 10, 110, delay: 1s)])
  id = outbox.queue(mail(expires: 22), "")
  expect standing(outbox, id) == "P 10-21"
  expect outbox.revise_contact(direct("P", 10, 110, delay: 2s))
  expect standing(outbox, id) == "P 10-22"
  expect summary(outbox.advance(at(0)).notices) == "1 booked, 1 booked"
  expect outbox.revise_contact(direct("P", 10, 110, delay: 2001ms)) and outbox.flagged() == [id]
}

test "a message whose turn is over, but isn't confirmed, is held to its connection too" {
  var outbox = tight_connection()
  _ = outbox.advance(at(10))
  _ = outbox.advance(at(25))
  expect outbox.revise_contact(radio("R", 10, 100, delay: 2s))
  expect standing(outbox, 1) == "released on R 10-21, F 22-32"
  expect outbox.revise_contact(radio("R", 10, 100, delay: 2s + 1us))
  expect standing(outbox, 1) == "R 25-37.000001, G 200-210"
}

test "the part of a microsecond that a message waits for its turn counts against it" {
  // The second message's turn starts two thirds of the way through a second.
  planned = Contact { ..direct("P", 10, 110), rate: 3_000_000 }
  var outbox = camp_with([planned])
  _ = outbox.queue(mail(2_000_000), "")
  expires = at(21) + 666_667us
  id = outbox.queue(Message { ..mail(3_000_000), expires }, "")
  _ = outbox.advance(at(10))
  _ = outbox.advance(at(each(10, 20)))
  expect outbox.revise_contact(Contact { ..planned, delay: 10s })
  expect standing(outbox, id) == "released on P 10.666666-11.666667"
  expect outbox.revise_contact(Contact { ..planned, delay: 10s + 1us })
  expect outbox.flagged() == [id]
}

test "a released message's connection is where a revision has moved its room to" {
  var outbox = tight_connection()
  _ = outbox.advance(at(10))
  expect outbox.revise_contact(ferry("F", 30, 40))
  expect outbox.revise_contact(radio("R", 10, 100, delay: 10s))
  expect standing(outbox, 1) == "released on R 10-21, F 22-32"
  expect outbox.revise_contact(radio("R", 10, 100, delay: 10_001ms))
  expect standing(outbox, 1) == "R 10-30.001, G 200-210"
}

test "a higher rate can make up for a longer delay" {
  var outbox = tight_connection()
  if each(true, false) { _ = outbox.advance(at(10)) }
  expect outbox.revise_contact(Contact { ..radio("R", 10, 100, delay: 7s), rate: 20 })
  expect not summary(outbox.advance(at(10)).notices).contains("plan changed")
  expect outbox.booked_bytes("F") == 100
}

test "a delay that never ends fails a message, and doesn't overflow" {
  var outbox = tight_connection()
  if each(true, false) { _ = outbox.advance(at(10)) }
  forever = Duration.from_ms(Int.max_value())
  expect outbox.revise_contact(Contact { ..radio("R", 10, 100, forever), rate: Int.max_value() })
  expect outbox.flagged() == [1]
}
