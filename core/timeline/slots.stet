// Keeps a timeline's slots in runs, so that a crowded contact needn't be read or moved as a whole
// to find, add or remove one.
part of timeline

// Longer runs are slower to change, and shorter ones are slower to pass over.
const longest_run = 256

// Some slots that follow one another, and enough about them to tell when a search can pass them by.
type Run {
  // A trial copies each timeline that it books on, and the copy shares these.
  slots: Frozen<List<Slot>>,
  start: Tick,
  end: Tick,
  widest_gap: i128,
  // Of the slots that aren't firm.
  lowest_priority: Int,
  lowest_id: Int,
  highest_id: Int,
}
  claim @slots.size > 0 and is_in_sequence(@slots.value)
  claim @slots.size > 0 and @start == @slots[0].start and @end == @slots[@slots.size - 1].end
  claim every i in 1..@slots.size { @slots[i].start - @slots[i - 1].end <= @widest_gap }
  claim every slot in @slots.value {
    @start <= slot.start
      and slot.end <= @end
      and @lowest_id <= slot.tag.id <= @highest_id
      and (slot.is_firm or slot.priority >= @lowest_priority)
  }

fn Run.new(take slots: List<Slot>) -> Run {
  proved require slots.size > 0 and is_in_sequence(slots)
  claim result.slots.value == old slots

  Slot { start, tag, .. } = slots[0]
  var end = start, widest_gap: i128 = 0, lowest_priority = Int.max_value()
  var lowest_id = tag.id, highest_id = tag.id
  for slot in slots {
    widest_gap = max(widest_gap, i128(slot.start) - end)
    end = slot.end
    if not slot.is_firm { lowest_priority = min(lowest_priority, slot.priority) }
    lowest_id = min(lowest_id, slot.tag.id)
    highest_id = max(highest_id, slot.tag.id)
  }

  Run { slots: Frozen.of(slots), start, end, widest_gap, lowest_priority, lowest_id, highest_id }
}

fn Run.push(edit self, slot: Slot) {
  proved require @end <= slot.start
  claim @slots.value == (old @slots).value + [slot] and @start == old @start and @end == slot.end

  @widest_gap = max(@widest_gap, i128(slot.start) - @end)
  @end = slot.end
  if not slot.is_firm { @lowest_priority = min(@lowest_priority, slot.priority) }
  @lowest_id = min(@lowest_id, slot.tag.id)
  @highest_id = max(@highest_id, slot.tag.id)
  @slots.edit_value(slots => slots.push(slot))
}

fn Run.may_have(self, id: Int) -> Bool { @lowest_id <= id <= @highest_id }

// Whether it's as good as one long slot to a request, which can neither displace any of it nor fit
// between.
fn Run.is_solid(self, request: Request) -> Bool {
  @widest_gap < request.length()
    and (not request.may_displace or @lowest_priority >= request.priority)
}

// No two overlap.
pub type Slots { runs: List<Run> = [] }
  claim is_in_order(@runs)

fn Slots.new() -> Slots {
  claim every slot: Slot { not result.has(slot) }

  Slots {}
}

// Those that end after some tick, in order.
fn Slots.list_after(self, tick: Tick) -> List<Slot> {
  claim is_in_sequence(result) and result == @items().filter(slot => slot.end > tick)

  first = @first_to_end_after(tick)
  proof splits_at(@runs, first)
  prove slots_in(@runs[..first]).filter(slot => slot.end > tick).is_empty()
  Slots { runs: copy @runs[first..] }.list().filter(slot => slot.end > tick)
}

// All of them, in order.
pub fn Slots.list(self) -> List<Slot> {
  claim is_in_sequence(result) and result == @items()

  var slots = List<Slot>()
  for run in @runs { slots.extend(run.slots.value) }

  slots
}

// When the last of them ends.
fn Slots.end(self) -> Tick? {
  claim every run in @runs { result is some(end) and run.end <= end }
  claim every slot in @items() { result is some(end) and slot.end <= end }

  @runs.last()?.end
}

// The first slot that a parcel has from some tick on.
fn Slots.find(self, tag: Tag, from: Tick) -> Slot? {
  claim if result is some(slot) { @has(slot) and slot.tag == tag and slot.start >= from }

  for run in @runs[@first_to_end_after(from)..] {
    if not run.may_have(tag.id) { continue }
    later = run.slots[run.slots.partition_point(slot => slot.start < from)..]
    if later.first_where(slot => slot.tag == tag) is some(slot) { return slot }
  }

  none
}

// The first tick between two others at which a request could start, in room that it may take.
fn Slots.first_room(self, request: Request, earliest: Tick, latest: i128) -> Tick? {
  claim if result is some(start) { earliest <= start <= latest and @is_clear(request, start) }
  claim every tick: Tick {
    if earliest <= tick <= latest and @is_clear(request, tick) {
      result is some(start) and start <= tick
    }
  }

  if earliest > latest { return none }
  length = request.length()
  var start = earliest
  for at in @first_to_end_after(earliest)..@runs.size {
    invariant every i in 0..at { is_behind(@runs[i].slots.value, request, start) }
    invariant every tick: Tick {
      if earliest <= tick and @is_clear(request, tick) { start <= tick }
    }

    run = @runs[at]
    if run.start >= start + length { break }
    start = run.first_room(request, start)
    if start > latest { return none }
    if start + length <= run.end { break }
  }

  start
}

// The same, as if there were no other runs.
fn Run.first_room(self, request: Request, earliest: Tick) -> Tick {
  proved require @start < earliest + request.length()
  claim earliest <= result and is_clear_of(@slots.value, request, result)
  claim result + request.length() <= @end or is_behind(@slots.value, request, result)
  claim every tick: Tick {
    if earliest <= tick and is_clear_of(@slots.value, request, tick) { result <= tick }
  }

  if @is_solid(request) {
    prove every tick: Tick {
      if earliest <= tick < @end { not is_clear_of(@slots.value, request, tick) }
    } by {
      @leaves_no_room(request, tick)
    }

    return max(earliest, @end)
  }

  length = request.length()
  var start = earliest
  for at in @slots.partition_point(slot => slot.end <= earliest)..@slots.size {
    slot = @slots[at]
    if slot.start >= start + length { break }
    if not request.can_displace(slot) { start = max(start, slot.end) }
  }

  start
}

// How many requests like one would fit between two ticks, in the room that it may take.
fn Slots.places_for(self, request: Request, earliest: Tick, end: i128) -> Places {
  var start = earliest, places = Places {}
  for run in @runs[@first_to_end_after(earliest)..] {
    if run.start >= end { break }
    if run.is_solid(request) {
      places.add_gap(run.start - start, request)
      places.add_gap(run.widest_gap, request)
      start = run.end
      continue
    }

    for slot in run.slots.value {
      if slot.start >= end { break }
      if request.can_displace(slot) { continue }
      places.add_gap(slot.start - start, request)
      start = max(start, slot.end)
    }
  }

  places.add_gap(end - start, request)
  places
}

fn Places.add_gap(edit self, ticks: i128, request: Request) {
  if ticks < ticks_per_byte { return }
  bytes = ticks / ticks_per_byte
  @add(Places { count: bytes / request.size, most_left: bytes % request.size })
}

// Adds a slot, and returns those that were in its way, in order.
fn Slots.put(edit self, slot: Slot) -> List<Slot> {
  claim every each: Slot {
    result.has(each) == ((old self).has(each) and overlap(each, slot))
  }

  claim every each: Slot {
    @has(each) == (each == slot or ((old self).has(each) and not overlap(each, slot)))
  }

  if (@end() else slot.start) <= slot.start {
    @push(slot)
    return []
  }

  // These are the runs that it overlaps. If there are none, it joins the one before it, or the
  // first.
  after = max(@runs.partition_point(run => run.start < slot.end), 1)
  first = min(@first_to_end_after(slot.start), after - 1)
  var slots = Slots { runs: copy @runs[first..after] }.list()
  low = slots.partition_point(each => each.end <= slot.start)
  high = slots.partition_point(each => each.start < slot.end)
  losers = copy slots[low..high]
  slots.replace_range(low, high, [slot])
  @replace_runs(first, after, slots)
  losers
}

// Adds a slot after all the others, which is where most go.
fn Slots.push(edit self, slot: Slot) {
  proved require every run in @runs { run.end <= slot.start }
  claim every each: Slot { @has(each) == (each == slot or (old self).has(each)) }

  if not @runs.is_empty() and @runs[@runs.size - 1].slots.size < longest_run {
    @runs[@runs.size - 1].push(slot)
  } else {
    @runs.push(Run([slot]))
  }
}

// Removes any slot that a parcel has.
fn Slots.free(edit self, tag: Tag) {
  claim every slot: Slot { @has(slot) == ((old self).has(slot) and slot.tag != tag) }

  for at in reverse 0..@runs.size {
    invariant (old @runs)[..at].is_prefix_of(@runs)
    invariant every slot: Slot {
      @has(slot)
        == ((old self).has(slot) and (slot.tag != tag or is_among(slot, (old @runs)[..at])))
    }

    if not @runs[at].may_have(tag.id) { continue }
    if not @runs[at].slots.any(slot => slot.tag == tag) { continue }
    @replace_runs(at, at + 1, @runs[at].slots.filter(slot => slot.tag != tag))
  }
}

// Removes the slots that have ended by some tick.
fn Slots.forget_past(edit self, tick: Tick) {
  claim every slot: Slot { @has(slot) == ((old self).has(slot) and slot.end > tick) }

  after = @runs.partition_point(run => run.start < tick)
  if after == 0 { return }
  @replace_runs(0, after, @runs[after - 1].slots.filter(slot => slot.end > tick))
}

// Changes some of the slots of the message with an id, but not their times.
fn Slots.change(edit self, id: Int, changed: pure fn(Slot) -> Slot) {
  proved require every slot: Slot {
    (changed(slot).start, changed(slot).end) == (slot.start, slot.end)
      and (slot.tag.id == id or changed(slot) == slot)
  }

  claim every slot in (old self).items() { @has(changed(slot)) }
  claim every slot in @items() {
    any was in (old self).items() { slot == changed(was) }
  }

  for at in 0..@runs.size {
    invariant every i in 0..@runs.size {
      (@runs[i].start, @runs[i].end) == ((old @runs)[i].start, (old @runs)[i].end)
        and @runs[i].slots.value
          == if i < at { (old @runs)[i].slots.map(changed) } else { (old @runs)[i].slots.value }
    }

    if @runs[at].may_have(id) and @runs[at].slots.any(slot => changed(slot) != slot) {
      @runs[at] = Run(@runs[at].slots.map(changed))
    }
  }

  prove every i in 0..@runs.size {
    every j in 0..@runs[i].slots.size {
      (old self).has((old @runs)[i].slots[j])
        and @runs[i].slots[j] == changed((old @runs)[i].slots[j])
    }
  }
}

fn Slots.first_to_end_after(self, tick: Tick) -> Int {
  @runs.partition_point(run => run.end <= tick)
}

// Puts some slots in the place of a range of the runs.
fn Slots.replace_runs(edit self, first: Int, after: Int, take slots: List<Slot>) {
  proved require 0 <= first <= after <= @runs.size and is_in_sequence(slots)
  proved require every slot in slots {
    (first == 0 or @runs[first - 1].end <= slot.start)
      and (after == @runs.size or slot.end <= @runs[after].start)
  }

  claim (old @runs)[..first].is_prefix_of(@runs)
  claim every slot: Slot {
    @has(slot)
      == ((old slots).has(slot)
        or ((old self).has(slot) and not is_among(slot, (old @runs)[first..after])))
  }

  var runs = List<Run>()
  if slots.size > longest_run {
    later = slots.split_off(slots.size / 2)
    runs = [Run(slots), Run(later)]
  } else if not slots.is_empty() {
    runs = [Run(slots)]
  }

  @runs.replace_range(first, after, runs)
}
