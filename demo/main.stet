// A morning at a field camp. Data goes to the mainland by radio to an island and then by ferry, or
// later by satellite. An alarm takes some of the room, and then a ferry is canceled.
import contacts { Contact, Message, Notice, Options, Outbox }

fn at(hour: Int, minute: Int) -> Moment { Moment.epoch() + 1h * hour + 1m * minute }

fn clock(time: Moment) -> Text {
  minutes = time.seconds() / 60
  "{(minutes / 60).zero_pad(2)}:{(minutes % 60).zero_pad(2)}"
}

fn timetable() -> List<Contact> {
  radio = Contact {
    id: "radio",
    from: "camp",
    to: "island",
    start: at(8, 0),
    end: at(8, 10),
    rate: 1000,
  }

  ferry = Contact {
    id: "ferry",
    from: "island",
    to: "city",
    start: at(9, 0),
    end: at(9, 10),
    rate: 100_000,
    delay: 1h,
  }

  [
    radio,
    ferry,
    Contact { ..radio, id: "late radio", start: at(11, 0), end: at(11, 10) },
    Contact { ..ferry, id: "late ferry", start: at(12, 0), end: at(12, 10) },
    Contact {
      id: "satellite",
      from: "camp",
      to: "city",
      start: at(15, 0),
      end: at(15, 5),
      rate: 2000,
    },
  ]
}

fn describe(notice: Notice) -> Text {
  match notice.change {
    :booked(route) => {
      "booked on {route.hops.map(hop => hop.contact).join(" + ")}, due {clock(route.arrives())}"
    }
    :unbooked(:displaced(by)) => "displaced by #{by}"
    :unbooked(:missed_window) => "missed its window"
    :unbooked(:plan_changed) => "lost a contact"
    :flagged => "flagged: no timely route"
  }
}

// A real program would sleep until each time that's due. This one skips ahead to it.
fn run_until(edit outbox: Outbox<Text>, end: Moment) {
  while outbox.next_due() is some(now) and now <= end {
    report = outbox.advance(now)
    for notice in report.notices {
      Console.print("{clock(now)} #{notice.id} {describe(notice)}")
    }

    for gone in report.expired {
      Console.print("{clock(now)} #{gone.id} expired: {gone.body}")
    }

    for release in report.released {
      // This is where it would be sent. It's confirmed only once that has worked.
      body = outbox.confirm(release.id) else panic("a released message is held")
      Console.print("{clock(now)} #{release.id} sent to {release.hop.to}: {body}")
    }
  }

  _ = outbox.advance(end)  // Nothing is due before then, so there's nothing to report.
}

fn main() {
  // This clock is never late. A real one needs some grace.
  var outbox = Outbox<Text>.new("camp", at(7, 0), Options { grace: 0s })
  outbox.add_contacts(timetable())
  routine = Message { destination: "city", size: 600_000, expires: at(18, 0) }
  _ = outbox.queue(routine, "tide readings")
  _ = outbox.queue(Message { ..routine, size: 5_000_000 }, "video of the colony")
  run_until(edit outbox, at(7, 30))

  _ = outbox.queue(Message { ..routine, size: 2000, priority: 9 }, "generator alarm")
  run_until(edit outbox, at(10, 0))

  _ = outbox.cancel_contact("late ferry")
  run_until(edit outbox, at(23, 0))
}
