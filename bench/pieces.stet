// Times 200 files of 100 pieces, over a fortnight of satellite passes that have room for half of
// them. What's left is nearly enough for another, which makes a try as slow as it can be. The
// argument is the number of priorities.
import contacts { Contact, Message, Options, Outbox, Split }

const file_count = 200
const pass_count = 348

// It has room for 29 pieces.
fn pass(number: Int) -> Contact {
  start = Moment.epoch() + 1h * (number + 2)
  Contact { id: "p{number}", from: "camp", to: "city", start, end: start + 400s, rate: 1200 }
}

fn file(priority: Int) -> Message {
  split = Split { piece_size: 16_000, header: 40 }
  Message { destination: "city", size: 1_600_000, priority, expires: Moment.epoch() + 400h, split }
}

fn main() -> u8 {
  priorities = Env.args().first()?.to_int() else 1
  var outbox = Outbox<Int>.new("camp", Moment.epoch(), Options { grace: 0s })
  outbox.add_contacts(List.filled_by(pass_count, pass))

  var started = Clock.monotonic()
  for number in 0..file_count { _ = outbox.queue(file(number % priorities), number) }
  flagged = outbox.flagged().size
  Console.print("queued {file_count} in {Clock.monotonic() - started}, {flagged} flagged")

  started = Clock.monotonic()
  outbox.add_contacts([Contact { ..pass(-1), rate: 100 }])
  Console.print("added a contact in {Clock.monotonic() - started}")

  // A file gives up its room, and all of its equals move up.
  started = Clock.monotonic()
  for number in 0..4 {
    _ = outbox.revise_contact(Contact { ..pass(number), rate: 1 })
  }

  Console.print("slowed four passes in {Clock.monotonic() - started}")

  started = Clock.monotonic()
  outbox.cancel(2 * priorities)
  _ = outbox.advance(Moment.epoch())
  Console.print("canceled one and advanced in {Clock.monotonic() - started}")

  // One pass in ten fails to carry what's released on it.
  started = Clock.monotonic()
  var sent = 0, expired = 0
  while outbox.next_due() is some(now) {
    report = outbox.advance(now)
    expired += report.expired.size
    for release in report.released {
      if release.hop.contact.ends_with("0") { continue }
      piece = release.piece else panic("every file is split")
      if outbox.confirm_piece(release.id, piece.number) is :complete(_) { sent += 1 }
    }
  }

  Console.print("sent {sent} and saw {expired} expire in {Clock.monotonic() - started}")
  if 1 + sent + expired == file_count { 0 } else { 1 }
}
