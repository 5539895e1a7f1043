import random { Rng }
import ./helpers { at, link }
import ./tag { whole }
import ./timeline { Timeline }

const stations = "abcde"

fn station(number: Int) -> Text { stations[number..number + 1] }

fn random_timelines(edit rng: Rng) -> Timelines {
  var timelines = Timelines()
  for number in 0..12 {
    from = if number == 0 { 0 } else { rng.below(stations.size) }
    to = (from + rng.between(1, stations.size - 1)) % stations.size
    start = rng.below(50)
    id = "{station(from)}{station(to)}{number}"
    timelines[id] = Timeline(link(id, start, start + rng.between(1, 10)))
  }

  timelines
}

test "one failed search answers for all of a size, whatever their expiries and destinations" (
  seed: Int,
) {
  var rng = random.new(seed)
  timelines = random_timelines(edit rng)
  var network = Network(timelines)
  size = rng.between(1, 600)
  for message in 0..30 {
    request = Request { tag: whole(message), size, priority: -message, deadline: at(rng.below(70)) }

    to = station(rng.between(1, stations.size - 1))
    var fresh = Network(timelines)
    expect network.earliest_chain(timelines, "a", to, request, at(0))
      == fresh.earliest_chain(timelines, "a", to, request, at(0))
  }

  expect network.dead_ends.size <= 1
}

test "a few failed searches answer for all sizes, even if each is smaller than the last" (
  seed: Int,
) {
  var rng = random.new(seed)
  timelines = random_timelines(edit rng)
  var network = Network(timelines)
  to = station(rng.between(1, stations.size - 1))
  deadline = at(rng.below(70))
  for size in reverse 1..1024 {
    request = Request { tag: whole(size), size, priority: 0, deadline }
    var fresh = Network(timelines)
    expect network.earliest_chain(timelines, "a", to, request, at(0))
      == fresh.earliest_chain(timelines, "a", to, request, at(0))
  }

  // Each of ten halvings leaves at most two.
  expect network.dead_ends.size <= 21
}
