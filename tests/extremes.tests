// The model uses small numbers. These histories use awkward and enormous ones.
import contacts { BadContact, Contact, Message, Options, Outbox, Split }
import random { Rng }

const stations: List<Text> = ["a", "b", "c"]
const amounts = [1, 3, 7, 1200, 999_983, 1 << 40, Int.max_value()]
const spans = [1, 2, 333_333, 1_000_001, 7_000_000, 1 << 59, 1 << 60]

fn amount(edit rng: Rng) -> Int { amounts[rng.below(amounts.size)] }

fn span(edit rng: Rng) -> Duration { 1us * spans[rng.below(spans.size)] }

fn random_contact(edit rng: Rng, now: Moment) -> Contact {
  from = rng.below(2)
  start = now + span(edit rng) * rng.between(-1, 1)
  Contact {
    id: "c{rng.below(8)}",
    from: stations[from],
    to: stations[(from + rng.between(1, 2)) % 3],
    start,
    end: start + span(edit rng),
    rate: amount(edit rng),
    delay: span(edit rng) * rng.below(2),
  }
}

// It makes from one to a few pieces, and the first may be as large as can be counted.
fn random_split(edit rng: Rng, size: Int) -> Split {
  piece_size = max(amount(edit rng), size / 7)
  Split { piece_size, header: min(amount(edit rng) - 1, Int.max_value() - min(piece_size, size)) }
}

test "every message is sent, canceled or handed back exactly once" (seed: Int) {
  (has_pieces, sets_priorities) = each((false, false), (true, false), (true, true))
  var rng = random.new(seed)
  var now = Moment.epoch() + span(edit rng) * rng.between(-1, 0)
  options = Options { lead: span(edit rng), grace: span(edit rng) * rng.below(2) }
  var outbox = Outbox<Int>.new("a", now, options), queued = List<Int>(), gone = List<Int>()
  for step in 0..100 {
    contact = random_contact(edit rng, now)
    if contact.start == contact.end {
      // It starts at the last Moment there is, so it has no window.
      expect outbox.add_contacts([contact]) fails BadContact { flaw: :empty_window, .. }
    } else if outbox.contact(contact.id) is none {
      outbox.add_contacts([contact])
    } else if rng.chance(0.3) {
      expect outbox.revise_contact(contact)
    }

    var message = Message {
      destination: stations[rng.between(1, 2)],
      size: amount(edit rng),
      priority: amount(edit rng) * rng.between(-1, 1),
      expires: now + span(edit rng),
    }

    if has_pieces and rng.chance(0.7) { message.split = random_split(edit rng, message.size) }
    queued.push(outbox.queue(message, step))
    if sets_priorities {
      id = queued[rng.below(queued.size)]
      priority = if rng.chance(0.5) { amount(edit rng) } else { -amount(edit rng) - 1 }
      expect outbox.set_priority(id, priority) == not gone.has(id)
    }

    withdrawn = queued[rng.below(queued.size)]
    if rng.chance(0.2) and outbox.cancel(withdrawn) is not none { gone.push(withdrawn) }
    if rng.chance(0.7) { continue }
    now += 1us * spans[rng.below(5)]
    report = outbox.advance(now)
    gone.append(report.expired.map(expired => expired.id))
    for release in report.released {
      expect outbox.contact(release.hop.contact) is some(open) and open.start <= now < open.end
      if not rng.chance(0.5) { continue }
      is_complete = match release.piece {
        some(piece) => outbox.confirm_piece(release.id, piece.number) is :complete(_)
        none => outbox.confirm(release.id) is not none
      }

      if is_complete { gone.push(release.id) }
    }
  }

  while outbox.next_due() is some(due) {
    gone.append(outbox.advance(due).expired.map(expired => expired.id))
  }

  expect gone.sorted() == queued
}
