// Times a large plan: 50 stations and 5,000 contacts over a week. The argument is the number of
// messages. A quarter of the default 10,000 find no room.
import contacts { Contact, Message, Options, Outbox }
import random { Rng }

const station_count = 50
const contact_count = 5000
const week_seconds = 7 * 24 * 3600

fn random_contact(edit rng: Rng, number: Int) -> Contact {
  from = if number % 10 == 0 { 0 } else { rng.below(station_count) }
  to = (from + rng.between(1, station_count - 1)) % station_count
  start = Moment.from_seconds(rng.below(week_seconds))
  end = start + 1s * rng.between(60, 600)
  Contact { id: "c{number}", from: "s{from}", to: "s{to}", start, end, rate: 1200, delay: 2s }
}

fn random_message(edit rng: Rng) -> Message {
  Message {
    destination: "s{rng.between(1, station_count - 1)}",
    size: rng.between(100, 30_000),
    priority: rng.below(3),
    expires: Moment.from_seconds(rng.between(3600, week_seconds)),
  }
}

// Times a copy, so that what follows has the same work to do.
fn time_priority(outbox: Outbox<Int>, priority: Int) {
  var trial = copy outbox
  ids = trial.ids().filter(id => id % 100 == 0)
  started = Clock.monotonic()
  for id in ids { trial.set_priority(id, priority) }
  Console.print("gave {ids.size} the priority {priority} in {Clock.monotonic() - started}")
}

fn main() -> u8 {
  count = Env.args().first()?.to_int() else 10_000
  var rng = random.new(1), outbox = Outbox<Int>.new("s0", Moment.epoch(), Options { grace: 0s })
  outbox.add_contacts(List.filled_by(contact_count, number => random_contact(edit rng, number)))

  var started = Clock.monotonic()
  for number in 0..count { _ = outbox.queue(random_message(edit rng), number) }
  Console.print("queued {count} in {Clock.monotonic() - started}, {outbox.flagged().size} flagged")
  for priority in [3, -1] { time_priority(outbox, priority) }

  started = Clock.monotonic()
  outbox.add_contacts([random_contact(edit rng, contact_count)])
  Console.print("added a contact in {Clock.monotonic() - started}")

  started = Clock.monotonic()
  canceled =
    outbox.ids().filter(id => outbox.status(id) is some(:booked(_))).first_items(100).list()
  for id in canceled { outbox.cancel(id) }
  _ = outbox.advance(Moment.epoch())
  Console.print("canceled {canceled.size} and advanced in {Clock.monotonic() - started}")

  // One local contact in ten fails to carry what's released on it.
  started = Clock.monotonic()
  var sent = 0, expired = 0
  while outbox.next_due() is some(now) {
    report = outbox.advance(now)
    expired += report.expired.size
    for release in report.released {
      if release.hop.contact.ends_with("00") { continue }
      outbox.confirm(release.id)
      sent += 1
    }
  }

  Console.print("sent {sent} and saw {expired} expire in {Clock.monotonic() - started}")
  if canceled.size + sent + expired == count { 0 } else { 1 }
}
