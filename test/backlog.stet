// Overfills one contact with messages of three priorities. Most callers give each message the same
// time to live, so each expires later than the last. That should cost no more than one expiry for
// all.
import ./support { camp_with, direct, mail, time }

const count = 8000

fn time_to_queue(between_expiries: Duration) -> Duration {
  var outbox = camp_with([direct("P", 0, count / 2, rate: 100)])
  taken = time(() => {
    for number in 0..count {
      var message = mail(100, priority: number % 3)
      message.expires += between_expiries * number
      _ = outbox.queue(message, number)
    }
  })

  if outbox.flagged().size != count / 2 { panic("the contact has room for half of them") }
  taken
}

fn main() -> u8 {
  (together, one_by_one) = (time_to_queue(0s), time_to_queue(1s))
  Console.print("{together} if they expire together, and {one_by_one} if one by one")
  if one_by_one < together * 4 { 0 } else { 1 }
}
