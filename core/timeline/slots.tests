// Other tests seldom fill even one run. This compares several of them with a plain list.
import random { Rng }

fn random_tick(edit rng: Rng) -> Tick { rng.below(3000) * ticks_per_byte }

fn random_request(edit rng: Rng, number: Int) -> Request {
  Request {
    tag: Tag { id: number / 50, piece: number % 50 },
    size: if rng.chance(0.002) { rng.between(1, 900) } else { rng.between(1, 3) },
    priority: if rng.chance(0.98) { 1 } else { rng.below(3) },
    deadline: Moment.epoch(),
    may_displace: rng.chance(0.5),
  }
}

// The start and end of each stretch, between two ticks, that has room for a request.
fn gaps_in(plain: [Slot], request: Request, earliest: Tick, end: Tick) -> List<(Tick, Tick)> {
  var gaps = List<(Tick, Tick)>(), start = earliest
  for slot in plain {
    if request.may_displace and not slot.is_firm and slot.priority < request.priority { continue }
    if min(slot.start, end) - start >= request.length() { gaps.push((start, min(slot.start, end))) }
    start = max(start, slot.end)
  }

  if end - start >= request.length() { gaps.push((start, end)) }
  gaps
}

fn put_in_both(edit slots: Slots, edit plain: List<Slot>, request: Request, start: Tick) {
  Request { tag, size, priority, .. } = request
  slot = Slot { tag, size, priority, is_firm: false, start, end: start + request.length() }
  losers = plain.filter(each => each.start < slot.end and slot.start < each.end)
  expect slots.put(slot) == losers
  plain.retain(each => not losers.has(each))
  plain.insert(plain.count(each => each.start < start), slot)
}

// Changes one slot, or those of its message, or those before it.
fn change_both(edit slots: Slots, edit plain: List<Slot>, edit rng: Rng) {
  chosen = rng.choice(plain) else return
  tag = chosen.tag
  expect slots.find(tag, chosen.start) == chosen and slots.find(tag, chosen.end) is none
  match rng.below(100) {
    0 => {
      slots.forget_past(chosen.start + rng.below(2))
      plain.retain(slot => slot.start >= chosen.start)
    }
    1..=9 => {
      priority = rng.below(3)
      slots.change(tag.id, slot => if slot.tag.id == tag.id {
        Slot { ..slot, priority }
      } else {
        slot
      })

      for edit slot in plain {
        if slot.tag.id == tag.id { slot.priority = priority }
      }
    }
    10..=49 => {
      slots.change(tag.id, slot => if slot.tag == tag {
        Slot { ..slot, is_firm: true }
      } else {
        slot
      })

      for edit slot in plain {
        if slot.tag == tag { slot.is_firm = true }
      }
    }
    else => {
      slots.free(tag)
      plain.retain(slot => slot.tag != tag)
    }
  }
}

test "slots in runs behave as one list" {
  var rng = random.new(each(0..12)), slots = Slots(), plain = List<Slot>(), most_runs = 0
  for number in 0..1500 {
    request = random_request(edit rng, number)
    earliest = if rng.chance(0.7) { 0 } else { random_tick(edit rng) }
    end = random_tick(edit rng) + random_tick(edit rng)
    gaps = gaps_in(plain, request, earliest, end)
    start = slots.first_room(request, earliest, end - request.length())
    expect start == gaps.first().map(gap => gap.0)
    expect slots.places_for(request, earliest, end).count
      == gaps.sum(gap => (gap.1 - gap.0) / request.length())

    if start is some(tick) { put_in_both(edit slots, edit plain, request, tick) }
    if rng.chance(0.1) { change_both(edit slots, edit plain, edit rng) }
    expect slots.list() == plain
    most_runs = max(most_runs, slots.runs.size)
  }

  expect most_runs >= 3
}
