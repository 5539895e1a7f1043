// A call should cost about as much for each piece, however many share its contact. So this makes
// each kind of call on a small load and a large one, for contacts on the first hop and the second.
import contacts { Contact, Outbox }
import ./support { at, camp_with, direct, file, mail, time, verdict }

const few_files = 3
const growth = 8

// The time that each kind of call takes, with some files of 1,000 pieces.
fn costs(files: Int, plan: [Contact], priorities: Int) -> Map<Text, Duration> {
  var outbox = camp_with(plan), taken = Map<Text, Duration>()
  last = plan[plan.size - 1]
  taken["queueing files"] = time(() => {
    for number in 0..files {
      _ = outbox.queue(file(16_000_000, priority: number * priorities / files), number)
    }
  })

  // The files that no longer fit are tried again after each of the others' pieces moves up.
  var halved = copy outbox
  taken["leaving room for half"] = time(() => {
    _ = halved.revise_contact(Contact { ..plan[0], start: at(3599), end: at(3599 + files * 8) })
  })

  taken["queueing small messages"] = time(() => {
    for number in 0..files * 200 {
      _ = outbox.queue(if number % 2 == 0 { mail(500) } else { file(20_000) }, number)
    }
  })

  taken["adding a contact that's no use"] =
    time(() => outbox.add_contacts([Contact { ..last, id: "late", start: at(7199) }]))
  taken["canceling"] = time(() => cancel_and_move_up(edit outbox, files))
  taken["raising"] = time(() => { _ = outbox.set_priority(2, priorities) })
  for planned in plan {
    taken["slowing {planned.id}"] = time(() => {
      _ = outbox.revise_contact(Contact { ..planned, rate: 900_000 })
    })

    taken["opening {planned.id} early"] = time(() => {
      _ = outbox.revise_contact(Contact { ..planned, start: at(3000) })
    })
  }

  taken["releasing"] = time(() => { _ = outbox.advance(at(3000)) })
  taken["withdrawing what's released"] = time(() => {
    for id in 1..=files { outbox.cancel(id) }
  })

  taken
}

fn cancel_and_move_up(edit outbox: Outbox<Int>, id: Int) {
  outbox.cancel(id)
  _ = outbox.advance(at(0))
}

fn none_is_too_slow() -> Bool {
  link = direct("P", 3600, 7200, rate: 1_000_000)
  relayed: List<Contact> = [
    Contact { ..link, to: "hill" },
    Contact { ..link, id: "Q", from: "hill" },
  ]
  var too_slow = 0
  for (plan, priorities) in [([link].list(), 1), (relayed, 2)] {
    small = costs(few_files, plan, priorities)
    for call, large in costs(few_files * growth, plan, priorities) {
      // This leaves room for noise, but not for a cost that goes by the square of the load.
      if large < small[call] * growth * 3 + 500ms { continue }
      Console.print(
        "{call} over {plan.size} hops: {small[call]}, but {large} for {growth} times as many"
      )
      too_slow += 1
    }
  }

  too_slow == 0
}

fn main() -> u8 { verdict(() => none_is_too_slow()) }
