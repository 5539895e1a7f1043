import contacts { Contact, Message, Notice, Options, Outbox }
import ../core/helpers { at }

// An outbox at the station "a", at time 0.
pub fn outbox_with(plan: [Contact], options: Options = Options { grace: 0s }) -> Outbox<Text> {
  var outbox = Outbox<Text>.new("a", at(0), options)
  outbox.add_contacts(plan)
  outbox
}

pub fn to(destination: Str, size: Int, priority: Int = 0, expires: Int = 1000) -> Message {
  Message { destination, size, priority, expires: at(expires) }
}

// Each hop's contact and the second at which it departs, as in "ab@0 bc@20".
pub fn booking(outbox: Outbox<Text>, id: Int) -> Text {
  match outbox.status(id) else { return "gone" } {
    :booked(route) => route.hops.map(hop => "{hop.contact}@{hop.departs.seconds()}").join(" ")
    :released(route) => "released on {route.first_hop().contact}"
    :flagged => "flagged"
  }
}

// Each notice in a few words, as in "2 missed, 2 booked", where "3.1" is message 3's first piece.
pub fn summary(notices: [Notice]) -> Text {
  words = notices.map(notice => match notice.change {
    :booked(_) => "{subject(notice)} booked"
    :unbooked(:displaced(by)) => "{subject(notice)} displaced by {by}"
    :unbooked(:plan_changed) => "{subject(notice)} cut"
    :unbooked(:missed_window) => "{subject(notice)} missed"
    :flagged => "{subject(notice)} flagged"
  })

  words.join(", ")
}

fn subject(notice: Notice) -> Text {
  if notice.piece is some(number) { "{notice.id}.{number}" } else { "{notice.id}" }
}
