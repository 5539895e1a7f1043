// A contact from this station remembers all that it has sent. That shouldn't slow the messages that
// follow, whether they're whole or split, nor make a revision take long.
import contacts { Outbox }
import ./support { at, camp_with, direct, file, mail, promptly, time }

const batch = 20_000

// Sends a message every second.
fn send_batch(edit outbox: Outbox<Int>, number: Int) {
  for second in number * batch..(number + 1) * batch {
    _ = outbox.advance(at(second))
    id = outbox.queue(if second % 2 == 0 { mail(100) } else { file(20_000) }, second)
    for release in outbox.advance(at(second)).released {
      outbox.confirm(id)
      outbox.confirm_piece(id, release.piece?.number else 0)
    }
  }
}

fn main() -> u8 {
  var outbox = camp_with([direct("P", 0, 1_000_000, rate: 100_000)])
  taken = List.filled_by(10, number => time(() => send_batch(edit outbox, number)))
  if not outbox.ids().is_empty() { panic("they've all been sent") }
  Console.print("{taken[0]} for the first {batch} messages, and {taken[9]} for the last")
  promptly("cutting it short", () => { _ = outbox.cut_short("P", at(900_000)) })
  promptly("slowing it", () => {
    _ = outbox.revise_contact(direct("P", 0, 900_000, rate: 5000))
  })

  if taken[9] < taken[0] * 5 + 500ms { 0 } else { 1 }
}
