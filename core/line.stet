// The order in which messages are offered room.

// A message in the line. One that `was_flagged` had no booking before this call either.
pub data Candidate { priority: Int, was_flagged: Bool, id: Int }

// The most urgent goes first, then one that had a booking until now, and then the oldest.
fn goes_first(a: Candidate, b: Candidate) -> Bool {
  (b.priority, a.was_flagged, a.id) < (a.priority, b.was_flagged, b.id)
}

pub type Line {
  // Those that it began with, from last to first. Sorting them once is quicker than a heap.
  backlog: List<Candidate>,
  latecomers: Heap<Candidate> = Heap(),
}
  claim every j in 0..@backlog.size {
    every i in 0..j { not goes_first(@backlog[i], @backlog[j]) }
  }
  claim is_orderly(@latecomers.items())

pub fn Line.new(take candidates: List<Candidate>) -> Line {
  claim every each: Candidate { result.items().has(each) == (old candidates).has(each) }

  candidates.sort_with(goes_first)
  candidates.reverse()
  Line { backlog: candidates }
}

pub fn Line.join(edit self, candidate: Candidate) {
  claim every each: Candidate {
    @items().has(each) == ((old self).items().has(each) or each == candidate)
  }

  @latecomers.push(candidate, goes_first)
}

// Takes all who have the highest priority out of the line, and returns that priority. They replace
// what's in `equals`, in order, since a new list each time would be slow if priorities are many. A
// message comes out once, though it may have joined for each of its pieces.
pub fn Line.next_equals(edit self, edit equals: List<Candidate>) -> Int? {
  claim if result is some(priority) {
    @is_rest_of(old self, equals, priority)
  } else {
    (old self).items().is_empty() and @items().is_empty()
  }

  first = try @next()
  equals.clear()
  equals.push(first)
  while @backlog.last()?.priority == first.priority
      or @latecomers.peek()?.priority == first.priority {
    invariant every each in @items() { each.priority <= first.priority }
    invariant not equals.is_empty() and every each in equals { each.priority == first.priority }
    invariant every each: Candidate {
      (old self).items().has(each) == (@items().has(each) or equals.has(each))
    }

    next = @next() else panic("one was there to peek at")
    if equals.last() != next { equals.push(next) }
  }

  first.priority
}

fn Line.next(edit self) -> Candidate? {
  claim every each: Candidate {
    (old self).items().has(each) == (@items().has(each) or result == each)
  }

  claim every each in @items() { result is some(first) and each.priority <= first.priority }

  late = @latecomers.peek() else return @backlog.pop()
  if @backlog.last() is some(early) and goes_first(early, late) { return @backlog.pop() }
  @latecomers.pop(goes_first)
}

pub spec fn Line.items(self) -> [Candidate] { @backlog + @latecomers.items() }

// Whether it's what is left of a line, once all who have its highest priority are taken out.
pub spec fn Line.is_rest_of(self, before: Line, equals: [Candidate], priority: Int) -> Bool {
  (any each in before.items() { each.priority == priority })
    and (every each in equals { before.items().has(each) and each.priority == priority })
    and (every each in @items() { before.items().has(each) and each.priority < priority })
    and every each in before.items() {
      if each.priority == priority { equals.has(each) } else { @items().has(each) }
    }
}

spec fn is_orderly(candidates: [Candidate]) -> Bool {
  opaque
  is_heap(candidates, goes_first)
}
