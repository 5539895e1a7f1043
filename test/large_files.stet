// Sends a hundred files, of a thousand pieces each, over one contact that has room for them all.
import ./support { at, camp_with, direct, file, promptly }

fn main() {
  var outbox = camp_with([direct("P", 3600, 7200, rate: 1_000_000)])
  promptly("queueing", () => {
    for number in 0..100 { _ = outbox.queue(file(16_000_000), number) }
  })

  if outbox.advance(at(0)).notices.size != 100_000 { panic("each piece is booked once") }
  promptly("adding a contact", () => {
    outbox.add_contacts([direct("Q", 36_000, 39_600, rate: 1_000_000)])
  })

  promptly("releasing", () => {
    report = outbox.advance(at(3600))
    if not report.notices.is_empty() { panic("the new contact changes no booking") }
    if report.released.size != 100_000 { panic("each piece is released") }
  })
}
