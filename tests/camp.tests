// The world of every example test: a camp whose messages go to the city, directly or by way of an
// island, at 10 bytes a second.
import contacts { Contact, Message, Notice, Options, Outbox, Route, Split }
import ../core/helpers { at }

pub fn camp_with(plan: [Contact], options: Options = Options { grace: 0s }) -> Outbox<Text> {
  var outbox = Outbox<Text>.new("camp", at(0), options)
  outbox.add_contacts(plan)
  outbox
}

pub fn direct(id: Str, start: Int, end: Int, delay: Duration = 0s) -> Contact {
  Contact { id, from: "camp", to: "city", start: at(start), end: at(end), rate: 10, delay }
}

pub fn radio(id: Str, start: Int, end: Int, delay: Duration = 0s) -> Contact {
  Contact { ..direct(id, start, end, delay), to: "island" }
}

pub fn ferry(id: Str, start: Int, end: Int, delay: Duration = 0s) -> Contact {
  Contact { ..direct(id, start, end, delay), from: "island" }
}

pub fn mail(size: Int = 100, priority: Int = 0, expires: Int = 86_400) -> Message {
  Message { destination: "city", size, priority, expires: at(expires) }
}

pub fn island_mail(size: Int = 100, priority: Int = 0, expires: Int = 86_400) -> Message {
  Message { ..mail(size, priority, expires), destination: "island" }
}

pub fn file(size: Int, priority: Int = 0, piece_size: Int = 100, header: Int = 0) -> Message {
  Message { ..mail(size, priority), split: Split { piece_size, header } }
}

// Each hop's contact, departure and arrival in seconds, as in "R 10-22.001, G 200-210".
pub fn times(route: Route) -> Text {
  route.hops.map(hop => "{hop.contact} {seconds(hop.departs)}-{seconds(hop.arrives)}").join(", ")
}

pub fn standing(outbox: Outbox<Text>, id: Int) -> Text {
  match outbox.status(id) else { return "gone" } {
    :booked(route) => times(route)
    :released(route) => "released on {times(route)}"
    :flagged => "flagged"
  }
}

pub fn standings(outbox: Outbox<Text>, ids: [Int]) -> Text {
  ids.map(id => standing(outbox, id)).join(" | ")
}

// How each piece stands, as in "sent | released on P 110-120 | no room".
pub fn pieces(outbox: Outbox<Text>, id: Int) -> Text {
  statuses = outbox.pieces(id) else return "gone"
  words = statuses.map(status => match status {
    :booked(route) => times(route)
    :released(route) => "released on {times(route)}"
    :sent => "sent"
    :without_room => "no room"
  })

  words.join(" | ")
}

fn seconds(time: Moment) -> F64 { (time - at(0)).float_seconds() }

// Each notice in a few words, as in "2 missed, 2 booked", where "3.1" is message 3's first piece.
pub fn summary(notices: [Notice]) -> Text {
  words = notices.map(notice => match notice.change {
    :booked(_) => "{subject(notice)} booked"
    :unbooked(:displaced(by)) => "{subject(notice)} displaced by {by}"
    :unbooked(:plan_changed) => "{subject(notice)} plan changed"
    :unbooked(:missed_window) => "{subject(notice)} missed"
    :flagged => "{subject(notice)} flagged"
  })

  words.join(", ")
}

fn subject(notice: Notice) -> Text {
  if notice.piece is some(number) { "{notice.id}.{number}" } else { "{notice.id}" }
}
