// The order in which messages are offered room.

// A message in the line. One that `was_flagged` had no booking before this call either.
pub data Candidate { priority: Int, was_flagged: Bool, id: Int }

// The most urgent goes first, then one that had a booking until now, and then the oldest.
fn goes_first(a: Candidate, b: Candidate) -> Bool {
  (b.priority, a.was_flagged, a.id) < (a.priority, b.was_flagged, b.id)
}

pub type Line { heap: Heap<Candidate> }
  claim is_orderly(@heap.items())

pub fn Line.new() -> Line {
  claim result.items().is_empty()

  Line { heap: Heap() }
}

pub fn Line.join(edit self, candidate: Candidate) {
  claim every each: Candidate {
    @items().has(each) == ((old self).items().has(each) or each == candidate)
  }

  @heap.push(candidate, goes_first)
}

// Takes all who have the highest priority out of the line. Returns that priority, and them in
// order. A message comes out once, though it may have joined for each of its pieces.
pub fn Line.next_equals(edit self) -> (Int, List<Candidate>)? {
  claim if result is some((priority, equals)) {
    @is_rest_of(old self, equals, priority)
  } else {
    (old self).items().is_empty() and @items().is_empty()
  }

  first = try @heap.pop(goes_first)
  var equals: List<Candidate> = [first]
  while @heap.peek()?.priority == first.priority {
    invariant is_orderly(@items()) and every each in @items() { each.priority <= first.priority }
    invariant not equals.is_empty() and every each in equals { each.priority == first.priority }
    invariant every each: Candidate {
      (old self).items().has(each) == (@items().has(each) or equals.has(each))
    }

    next = @heap.pop(goes_first) else panic("one was there to peek at")
    if equals.last() != next { equals.push(next) }
  }

  (first.priority, equals)
}

pub spec fn Line.items(self) -> [Candidate] { @heap.items() }

// Whether it's what is left of a line, once all who have its highest priority are taken out.
pub spec fn Line.is_rest_of(self, before: Line, equals: [Candidate], priority: Int) -> Bool {
  (any each in before.items() { each.priority == priority })
    and (every each in equals { before.items().has(each) and each.priority == priority })
    and (every each in @items() { before.items().has(each) and each.priority < priority })
    and every each in before.items() {
      if each.priority == priority { equals.has(each) } else { @items().has(each) }
    }
}

spec fn is_orderly(candidates: [Candidate]) -> Bool {
  opaque
  is_heap(candidates, goes_first)
}
