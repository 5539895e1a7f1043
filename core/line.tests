test "a line gives up a priority at a time, in order, and each message once" {
  var line = Line(), rounds = List<(Int, List<Int>)>()
  for (priority, was_flagged, id) in [(0, true, 1), (5, true, 4), (0, false, 3), (0, true, 2)] {
    for _ in 0..2 { line.join(Candidate { priority, was_flagged, id }) }
  }

  while line.next_equals() is some((priority, equals)) {
    rounds.push((priority, equals.map(each => each.id)))
  }

  expect rounds == [(5, [4]), (0, [3, 1, 2])]
}
