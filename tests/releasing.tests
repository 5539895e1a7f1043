import contacts { Contact, Expired, Hop, Options, Release }
import ../core/helpers { at }
import ./camp { camp_with, direct, ferry, island_mail, mail, radio, standing, summary }

test "messages are released once, in order, when their contact opens" {
  var outbox = camp_with([radio("R", 10, 20), ferry("F", 30, 40)])
  first = outbox.queue(mail(30), "first")
  second = outbox.queue(island_mail(10), "second")
  expect outbox.advance(at(10) - 1us).released.is_empty()
  expect outbox.next_due() == at(10)

  hop = Hop { contact: "R", from: "camp", to: "island", departs: at(10), arrives: at(13) }
  expect outbox.advance(at(10)).released == [
    Release { id: first, hop },
    Release { id: second, hop: Hop { ..hop, departs: at(13), arrives: at(14) } },
  ]

  expect outbox.advance(at(11)).released.is_empty()
  expect outbox.confirm(first) == "first" and outbox.confirm(second) == "second"
  expect outbox.ids().is_empty() and outbox.next_due() is none
}

test "a message that's queued while a contact is open gets only what's left of it" {
  var outbox = camp_with([radio("R", 10, 20)])
  _ = outbox.advance(at(15))
  too_large = outbox.queue(island_mail(51), "")
  fits = outbox.queue(island_mail(50), "")
  expect outbox.next_due() == at(15)
  expect outbox.advance(at(15)).released.map(release => release.id) == [fits]
  expect outbox.flagged() == [too_large]
}

test "a sent message keeps its room further on" {
  var outbox = camp_with([radio("R", 0, 30), ferry("F", 40, 50)])
  sent = outbox.queue(mail(100), "")
  _ = outbox.advance(at(0))
  outbox.confirm(sent)
  next = outbox.queue(mail(1), "")
  expect outbox.flagged() == [next]
}

test "a window that passes unseen is missed, and its messages take the next" {
  var outbox = camp_with([radio("R1", 10, 20), radio("R2", 50, 60)])
  id = outbox.queue(island_mail(10), "")
  report = outbox.advance(at(30))
  expect report.released.is_empty() and summary(report.notices) == "1 booked, 1 missed, 1 booked"
  expect standing(outbox, id) == "R2 50-51" and outbox.contact("R1") is none
}

test "a message that misses its turn doesn't take an equal's" {
  var outbox = camp_with([radio("R", 10, 20)])
  first = outbox.queue(island_mail(50), "")
  second = outbox.queue(island_mail(50), "")
  expect outbox.advance(at(12)).released.map(release => release.id) == [second]
  expect outbox.flagged() == [first]
}

test "a released message that's never confirmed is rebooked when its contact closes" {
  var outbox = camp_with([radio("R1", 10, 20), radio("R2", 50, 60)])
  id = outbox.queue(island_mail(10), "body")
  _ = outbox.advance(at(10))
  expect outbox.next_due() == at(20)
  expect summary(outbox.advance(at(20)).notices) == "1 missed, 1 booked"
  expect standing(outbox, id) == "R2 50-51"

  // A late confirmation still keeps it from going twice.
  expect outbox.confirm(id) == "body" and outbox.booked_bytes("R2") == 0
}

test "a failed send can be retried in the same window" {
  var outbox = camp_with([radio("R", 10, 20)])
  id = outbox.queue(island_mail(10), "")
  expect not outbox.retry(id) and not outbox.retry(99)
  _ = outbox.advance(at(10))
  _ = outbox.advance(at(14))
  expect outbox.retry(id)
  expect outbox.advance(at(14)).released.map(release => release.hop.departs) == [at(14)]
}

test "a flagged message is kept until it expires, and is then handed back" {
  var outbox = camp_with([])
  message = island_mail(10, expires: 50)
  id = outbox.queue(message, "body")
  expect outbox.advance(at(50) - 1us).expired.is_empty() and outbox.flagged() == [id]
  expect outbox.next_due() == at(50)
  expect outbox.advance(at(50)).expired == [Expired<Text> { id, message, body: "body" }]
  expect outbox.ids().is_empty() and outbox.confirm(id) is none
}

test "if the clock is put back, there's room again" {
  var outbox = camp_with([radio("R", 10, 20)])
  _ = outbox.advance(at(19))
  id = outbox.queue(island_mail(50), "")
  expect outbox.advance(at(5)).released.is_empty() and standing(outbox, id) == "R 10-15"
}

test "a contact that never closes doesn't count the slots that are over" {
  var outbox = camp_with([radio("R", 0, 1_000_000)])
  for second in 0..100 {
    id = outbox.queue(island_mail(10), "")
    _ = outbox.advance(at(second))
    outbox.confirm(id)
    _ = outbox.advance(at(second + 1))
  }

  expect outbox.booked_bytes("R") == 0
}

test "with a lead, an urgent message gets ahead on a contact that's already open" {
  var outbox = camp_with([radio("R", 10, 100)], Options { lead: 1s, grace: 0s })
  ids = [50, 50].map(size => outbox.queue(island_mail(size), ""))
  expect outbox.advance(at(9)).released.is_empty()
  expect outbox.advance(at(10)).released.map(release => release.id) == [ids[0]]
  expect outbox.next_due() == at(14)
  urgent = outbox.queue(island_mail(10, priority: 1), "")
  expect outbox.advance(at(14)).released.map(release => release.id) == [urgent]
  expect standing(outbox, ids[1]) == "R 16-21"
}

test "a call that's late by no more than the grace costs nobody their turn" {
  var outbox = camp_with([radio("R", 10, 20)], Options { grace: 1s })
  ids = [50, 50].map(size => outbox.queue(island_mail(size), ""))
  lateness = each(1us, 1s, 1s + 1us)
  released = outbox.advance(at(10) + lateness).released.map(release => release.id)
  expect released == if lateness <= 1s { ids.list() } else { [ids[1]].list() }
}

test "with some grace, a full pass is all sent though every call is late" {
  options = Options { lead: each<Duration?>(none, 0s), grace: 1s }
  var outbox = camp_with([direct("P", 10, 110)], options), sent = List<Int>()
  ids = List.filled_by(10, _ => outbox.queue(mail(), ""))
  while outbox.next_due() is some(due) {
    for release in outbox.advance(due + 1ms).released {
      outbox.confirm(release.id)
      sent.push(release.id)
    }
  }

  expect sent == ids
}

test "no grace releases a message on a contact that has closed" {
  var outbox = camp_with([radio("R", 10, 20)], Options { grace: 1h })
  id = outbox.queue(island_mail(10), "")
  expect outbox.advance(at(20)).released.is_empty() and outbox.flagged() == [id]
}

test "an urgent message is released ahead of the routine one that it displaced" {
  // At the higher rate, both are sent within the same microsecond.
  var outbox = camp_with([Contact { ..radio("R", 10, 20), rate: each(10, 100_000_000) }])
  routine = outbox.queue(island_mail(10), "")
  urgent = outbox.queue(island_mail(10, priority: 1), "")
  expect outbox.advance(at(10)).released.map(release => release.id) == [urgent, routine]
}

test "messages on several contacts are released by their turns, whatever their ages or priorities" {
  var outbox = camp_with([radio("R", 10, 20), direct("P", 10, 20, delay: 60s)])
  near = [30, 10].map(size => outbox.queue(island_mail(size, priority: 1), ""))
  far = [10, 10].map(size => outbox.queue(mail(size), ""))
  expect outbox.advance(at(10)).released.map(release => release.id)
    == [near[0], far[0], far[1], near[1]]
}
