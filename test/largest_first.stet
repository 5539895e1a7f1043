// Halves a contact that 10,000 messages fill, after they've been queued largest first.
import ./support { camp_with, direct, mail, promptly }

fn main() {
  var outbox = camp_with([direct("P", 3600, 73_606, rate: 1000)])
  promptly("queueing", () => {
    for size in reverse 2001..=12_000 { _ = outbox.queue(mail(size), size) }
  })

  if not outbox.flagged().is_empty() { panic("they all fit at first") }
  promptly("revising", () => {
    _ = outbox.revise_contact(direct("P", 3599, 38_603, rate: 1000))
  })

  if outbox.flagged().size != 6602 { panic("6,602 no longer fit") }
}
