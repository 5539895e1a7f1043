import contacts { Contact, Message, Notice, Options, Outbox }
import ../core/helpers { at }

// An outbox at the station "a", at time 0.
pub fn outbox_with(plan: [Contact], options: Options = Options { grace: 0s }) -> Outbox<Text> {
  var outbox = Outbox<Text>.new("a", at(0), options)
  outbox.add_contacts(plan)
  outbox
}

pub fn to(destination: Str, size: Int, priority: Int = 0, expires: Int = 1000) -> Message {
  Message { destination, size, priority, expires: at(expires) }
}

// Each hop's contact and the second at which it departs, as in "ab@0 bc@20".
pub fn booking(outbox: Outbox<Text>, id: Int) -> Text {
  match outbox.status(id) else { return "gone" } {
    :booked(route) => route.hops.map(hop => "{hop.contact}@{hop.departs.seconds()}").join(" ")
    :released(route) => "released on {route.first_hop().contact}"
    :flagged => "flagged"
  }
}

// Each notice in a few words, as in "2 missed, 2 booked".
pub fn summary(notices: [Notice]) -> Text {
  words = notices.map(notice => match notice.change {
    :booked(_) => "{notice.id} booked"
    :unbooked(:displaced(by)) => "{notice.id} displaced by {by}"
    :unbooked(:plan_changed) => "{notice.id} cut"
    :unbooked(:missed_window) => "{notice.id} missed"
    :flagged => "{notice.id} flagged"
  })

  words.join(", ")
}
