// A backlog should cost about as much whatever the order of its sizes. So this times the calls that
// try it again, with the same messages smallest first, largest first and shuffled.
import contacts { Contact, Message }
import random
import ./support { at, camp_with, direct, file, mail, time, verdict }

const count = 3000
const stations: List<Text> = ["city", "port", "mill"]

// It has room for about eight messages, which go on from its far end to several stations.
fn pass(number: Int) -> Contact {
  Contact { ..direct("p{number}", 3600 + 60 * number, 3650 + 60 * number, rate: 1000), to: "hill" }
}

// The passes have room for half of the bytes.
fn costs(sizes: [Int], is_split: Bool) -> Map<Text, Duration> {
  onward = stations.map(to => Contact { ..direct(to, 0, 1_000_000, rate: 9000), from: "hill", to })
  var outbox = camp_with(onward + List.filled_by(sizes.sum() / 100_000, pass))
  var taken = Map<Text, Duration>()
  message = if is_split { file(1) } else { mail(1) }
  taken["queueing"] = time(() => {
    for number, size in sizes {
      _ = outbox.queue(Message { ..message, size, destination: stations[number % 3] }, number)
    }
  })

  taken["displacing"] = time(() => {
    for number in 0..500 { _ = outbox.queue(mail(5000, priority: 1), number) }
  })

  taken["canceling"] = time(() => {
    for id in 1..=500 { outbox.cancel(id) }
    _ = outbox.advance(at(0))
  })

  // Some messages lose their room, and then all of the others move up.
  taken["revising"] = time(() => { _ = outbox.revise_contact(Contact { ..pass(0), rate: 1 }) })
  taken
}

fn none_is_too_slow() -> Bool {
  rising = List.filled_by(count, number => 2001 + 3 * number)
  var shuffled = copy rising, rng = random.new(1), too_slow = 0
  rng.shuffle(edit shuffled)
  for is_split in [false, true] {
    usual = costs(rising, is_split)
    for (order, sizes) in [("largest first", rising.reversed()), ("shuffled", copy shuffled)] {
      for call, taken in costs(sizes, is_split) {
        if taken < usual[call] * 5 + 500ms { continue }
        Console.print("{call}: {usual[call]} smallest first, but {taken} {order}")
        too_slow += 1
      }
    }
  }

  too_slow == 0
}

fn main() -> u8 { verdict(() => none_is_too_slow()) }
