// Slows four passes between two fast links, until there's no room for one of the files.
import contacts { Contact }
import ./support { cable, camp_with, file, pass, promptly }

fn slow_four_passes(files: Int, size: Int, flagged_at_first: Int) {
  passes = List.filled_by(348, number => pass(number, "hill", "port"))
  var outbox = camp_with(passes + [cable("camp", "hill"), cable("port", "city")])
  promptly("queueing {files} files", () => {
    for number in 0..files { _ = outbox.queue(file(size), number) }
  })

  for planned in passes[..4] {
    if outbox.flagged().size != flagged_at_first { panic("only the fourth revision flags one") }
    promptly("slowing {planned.id}", () => {
      _ = outbox.revise_contact(Contact { ..planned, rate: 1 })
    })
  }

  if outbox.flagged().size != flagged_at_first + 1 { panic("the fourth revision flags one") }
}

fn main() {
  slow_four_passes(200, 1_600_000, flagged_at_first: 100)
  slow_four_passes(10, 16_000_000, flagged_at_first: 0)
}
