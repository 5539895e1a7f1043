// Overfills one contact with messages of three priorities. Most callers give each message the same
// time to live, so each expires later than the last. That should cost no more than one expiry for
// all.
import contacts { Contact, Message, Options, Outbox }

const count = 8000

fn time_to_queue(between_expiries: Duration) -> Duration {
  start = Moment.epoch()
  var outbox = Outbox<Int>.new("a", start, Options { grace: 0s })
  end = start + 1s * (count / 2)
  outbox.add_contacts([Contact { id: "ab", from: "a", to: "b", start, end, rate: 100 }])

  started = Clock.monotonic()
  for number in 0..count {
    expires = start + 24h + between_expiries * number
    _ = outbox.queue(Message { destination: "b", size: 100, priority: number % 3, expires }, number)
  }

  if outbox.flagged().size != count / 2 { panic("the contact has room for half of them") }
  Clock.monotonic() - started
}

fn main() -> u8 {
  (together, one_by_one) = (time_to_queue(0s), time_to_queue(1s))
  Console.print("{together} if they expire together, and {one_by_one} if one by one")
  if one_by_one < together * 4 { 0 } else { 1 }
}
