test "a line gives up a priority at a time, in order, and each message once, whenever it joined" {
  all = [(0, true, 1), (5, true, 4), (0, false, 3), (0, true, 2), (0, false, 3)].map(
    ((priority, was_flagged, id)) => Candidate { priority, was_flagged, id }
  )
  early = each(0..=all.size)
  var line = Line(all[..early]), equals = List<Candidate>(), rounds = List<(Int, List<Int>)>()
  for candidate in all[early..] { line.join(candidate) }
  while line.next_equals(edit equals) is some(priority) {
    rounds.push((priority, equals.map(one => one.id)))
  }

  expect rounds == [(5, [4]), (0, [3, 1, 2])]
}
