// Cancels a hundred booked messages, and then advances. The others move up once, as they do for a
// new contact, and not once for each cancellation.
import contacts { Contact, Message, Options, Outbox }

const count = 4000

// It has room for ten messages.
fn pass(number: Int) -> Contact {
  start = Moment.epoch() + 1m * (number + 1)
  Contact { id: "p{number}", from: "a", to: "b", start, end: start + 10s, rate: 100 }
}

fn main() -> u8 {
  now = Moment.epoch()
  var outbox = Outbox<Int>.new("a", now, Options { grace: 0s })
  outbox.add_contacts(List.filled_by(count / 10, pass))
  message = Message { destination: "b", size: 100, expires: now + 24h }
  ids = List.filled_by(count, number => outbox.queue(message, number))

  var started = Clock.monotonic()
  outbox.add_contacts([pass(count / 10)])
  adding = Clock.monotonic() - started
  _ = outbox.advance(now)

  started = Clock.monotonic()
  for id in ids[..100] { outbox.cancel(id) }
  moved = outbox.advance(now).notices.size
  canceling = Clock.monotonic() - started

  if moved != count - 100 { panic("each of the others moves up once") }
  Console.print("{adding} to add a contact, and {canceling} for 100 cancellations")
  if canceling < adding * 10 { 0 } else { 1 }
}
