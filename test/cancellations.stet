// Cancels a hundred booked messages, and then advances. The others move up once, as they do for a
// new contact, and not once for each cancellation.
import contacts { Contact }
import ./support { at, camp_with, direct, mail, time }

const count = 4000

// It has room for ten messages.
fn short_pass(number: Int) -> Contact {
  start = 60 * (number + 1)
  direct("p{number}", start, start + 10, rate: 100)
}

fn main() -> u8 {
  var outbox = camp_with(List.filled_by(count / 10, short_pass))
  ids = List.filled_by(count, number => outbox.queue(mail(100), number))
  adding = time(() => outbox.add_contacts([short_pass(count / 10)]))
  _ = outbox.advance(at(0))
  canceling = time(() => {
    for id in ids[..100] { outbox.cancel(id) }
    moved = outbox.advance(at(0)).notices.size
    if moved != count - 100 { panic("each of the others moves up once") }
  })

  Console.print("{adding} to add a contact, and {canceling} for 100 cancellations")
  if canceling < adding * 10 { 0 } else { 1 }
}
