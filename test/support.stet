// What the scripts that time large inputs share.
import contacts { Contact, Message, Options, Outbox, Split }

// Each call takes about a second alone, but the scripts run side by side, and a busy machine can be
// many times slower. The faults that this is for took minutes there.
const a_few_seconds = 20s

pub fn at(seconds: Int) -> Moment { Moment.from_seconds(seconds) }

pub fn camp_with(plan: [Contact]) -> Outbox<Int> {
  var outbox = Outbox<Int>.new("camp", at(0), Options { grace: 0s })
  outbox.add_contacts(plan)
  outbox
}

pub fn direct(id: Str, start: Int, end: Int, rate: Int) -> Contact {
  Contact { id, from: "camp", to: "city", start: at(start), end: at(end), rate }
}

pub fn mail(size: Int, priority: Int = 0) -> Message {
  Message { destination: "city", size, priority, expires: at(1_440_000) }
}

pub fn file(size: Int, priority: Int = 0) -> Message {
  Message { ..mail(size, priority), split: Split { piece_size: 16_000, header: 40 } }
}

pub fn time<E>(work: fn() fails E) -> Duration fails E {
  started = Clock.monotonic()
  work()
  Clock.monotonic() - started
}

// Panics if some work takes more than a few seconds.
pub fn promptly<E>(name: Str, work: fn() fails E) fails E {
  taken = time(work)
  Console.print("{name}: {taken}")
  if taken > a_few_seconds { panic("that took more than a few seconds") }
}

// The exit code for a comparison of times. Other scripts can slow one side of it and not the other,
// so it gets three tries.
pub fn verdict<E>(passes: fn() -> Bool fails E) -> u8 fails E {
  for _ in 0..3 {
    if passes() { return 0 }
  }

  1
}

// One of a fortnight's hourly passes. It has room for 29 pieces of a file.
pub fn pass(number: Int, from: Str, to: Str) -> Contact {
  start = 3600 * (number + 2)
  Contact { ..direct("p{number}", start, start + 400, rate: 1200), from, to }
}

// A link that's always open, and has room for everything.
pub fn cable(from: Str, to: Str) -> Contact {
  Contact { ..direct("{from}-{to}", 60, 1_440_000, rate: 1_000_000), from, to }
}
