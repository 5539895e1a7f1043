// A file that doesn't fit is tried again whenever others move up. That should be as cheap wherever
// the plan is short of room as it is when that's the only hop.
import contacts { Contact, Message }
import ./support { at, cable, camp_with, file, pass, time, verdict }

const pass_count = 60

fn passes(from: Str, to: Str, first: Int = 0, count: Int = pass_count) -> List<Contact> {
  List.filled_by(count, number => pass(first + number, from, to))
}

// In each, the passes p0 to p59 have all the room that can be used.
fn plans() -> Map<Text, List<Contact>> {
  (up, down) = (cable("camp", "hill"), cable("port", "city"))
  middle = passes("hill", "port")
  noon = at(3600 * 32 - 1000)
  Map.of_pairs([
    ("the only hop", passes("camp", "city")),
    ("the first of two hops", passes("camp", "port") + [down, cable("camp", "hut")]),
    ("the last of two hops", passes("hill", "city") + [up, cable("hut", "city")]),
    ("the middle hop", middle + [up, down]),
    (
      "two hops side by side",
      passes("hill", "port", count: 30) + passes("camp", "city", 30, 30) + [up, down],
    ),
    (
      "a hop with passes that are too early or too late",
      middle
        + passes("hill", "port", -30, 27)
        + passes("hill", "port", 70, 30)
        + [up, Contact { ..down, end: at(3600 * 65) }],
    ),
    (
      "one hop at first, and then another",
      passes("camp", "hill", count: 30)
        + passes("port", "city", 30, 30)
        + [Contact { ..up, start: noon }, cable("hill", "port"), Contact { ..down, end: noon }],
    ),
  ])
}

// Slows the first two passes, which leaves no room for the first of some files.
fn cost(plan: [Contact], files: [Message]) -> Duration {
  var outbox = camp_with(plan)
  for number, message in files { _ = outbox.queue(message, number) }
  if not outbox.flagged().is_empty() { panic("they all fit at first") }
  taken = time(() => {
    for planned in plan[..2] { _ = outbox.revise_contact(Contact { ..planned, rate: 1 }) }
  })

  if outbox.flagged().size != 1 { panic("one no longer fits") }
  taken
}

fn none_is_too_slow() -> Bool {
  // There's room for 1,682 whole pieces in the end, and beside them for none of 15,000 bytes.
  one_too_many: List<Message> = [file(16_000 * 683), file(16_000_000)]
  short_last_piece: List<Message> = [file(16_000 * 682 + 15_000), file(16_000_000)]
  usual = cost(passes("camp", "city"), one_too_many)
  var too_slow = 0
  for name, plan in plans() {
    for files in [one_too_many[..], short_last_piece[..]] {
      taken = cost(plan, files)
      if taken < usual * 10 + 500ms { continue }
      Console.print("{usual} for one hop, but {taken} for {files[0].size} bytes over {name}")
      too_slow += 1
    }
  }

  too_slow == 0
}

fn main() -> u8 { verdict(() => none_is_too_slow()) }
