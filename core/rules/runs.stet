// What the runs of a timeline's slots stand for, and why a search may pass one by.
part of timeline

pub spec fn Slots.items(self) -> [Slot] { slots_in(@runs) }

pub spec fn Slots.has(self, slot: Slot) -> Bool { @items().has(slot) }

spec fn slots_in(runs: [Run]) -> [Slot] {
  opaque

  claim every slot: Slot { result.has(slot) == is_among(slot, runs) }

  last = runs.last() else return []
  slots_in(runs[..runs.size - 1]) + last.slots.value
}

spec fn is_among(slot: Slot, runs: [Run]) -> Bool {
  any run in runs { run.slots.value.has(slot) }
}

spec fn is_in_order(runs: [Run]) -> Bool {
  every j in 0..runs.size {
    every i in 0..j { runs[i].end <= runs[j].start }
  }
}

spec fn overlap(a: Slot, b: Slot) -> Bool { a.start < b.end and b.start < a.end }

spec fn Slots.is_clear(self, request: Request, start: Int) -> Bool {
  is_clear_of(@items(), request, start)
}

// Whether a request that started at some tick would be in the way of none that it may not displace.
spec fn is_clear_of(slots: [Slot], request: Request, start: Int) -> Bool {
  every slot in slots {
    slot.end <= start
      or start + request.size * ticks_per_byte <= slot.start
      or gives_way(slot, request)
  }
}

spec fn is_behind(slots: [Slot], request: Request, start: Int) -> Bool {
  every slot in slots { slot.end <= start or gives_way(slot, request) }
}

proof fn Run.leaves_no_room(self, request: Request, tick: Int) {
  require @is_solid(request) and @start < tick + request.size * ticks_per_byte and tick < @end
  claim not is_clear_of(@slots.value, request, tick)

  // The first slot that ends after the tick is in the way.
  if @slots.value.find_where(slot => slot.end > tick) is some(at) {
    prove @slots[at].start < tick + request.size * ticks_per_byte
  }
}

proof fn splits_at(runs: [Run], at: Int) {
  require 0 <= at <= runs.size
  claim slots_in(runs) == slots_in(runs[..at]) + slots_in(runs[at..])

  if at < runs.size { splits_at(runs[..runs.size - 1], at) }
}
