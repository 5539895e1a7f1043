// Turns away a split message that can't fit, without a search for each piece.
//
// Give each station a cutoff, but none to the origin, and no end to the destination's. Every route
// then has a hop that leaves one station after its cutoff and reaches another by its own. So no
// more pieces can get through than those hops have places for, whatever the cutoffs are.
part of network

// By station. One that has none is never reached in time.
type Cutoffs = List<Moment?>

// Some pieces that are alike, and the size of any last one that differs.
pub type Load { pub readonly piece: Request, count: Int, last_size: Int? }

pub fn Load.new(pieces: [Request]) -> Load {
  (piece, last) = (pieces[0], pieces[pieces.size - 1])
  count = pieces.count(each => each.size == piece.size)
  Load { piece, count, last_size: if last.size != piece.size { last.size } else { none } }
}

// The last piece takes a place too, unless it fits in what the others leave.
fn Load.could_fit(self, places: Places) -> Bool {
  needs_a_place = @last_size is some(size) and size > places.most_left
  places.count >= @count + Int(needs_a_place)
}

// Returns false if the pieces of a message surely can't all be booked.
pub fn Network.has_places_for(
  self,
  timelines: Timelines,
  from: Str,
  to: Str,
  load: Load,
  now: Moment,
) -> Bool {
  (origin, destination) = (@stations[from], @stations[to])

  // In a backlog, the contacts at one end or the other are usually too full.
  if not @has_places(timelines, load, now, at => if at != origin { end_of_time } else { none }) {
    return false
  }

  if not @has_places(timelines, load, now, at => if at == destination {
    end_of_time
  } else {
    none
  }) {
    return false
  }

  cutoffs = @bottlenecks.get((origin, destination)) else return true
  @has_places(timelines, load, now, at => cutoffs[at])
}

// Whether the hops that make up for a missed cutoff, between them, have room for a load.
fn Network.has_places(
  self,
  timelines: Timelines,
  load: Load,
  now: Moment,
  cutoff: fn(Int) -> Moment?,
) -> Bool {
  var places = Places {}
  for station, links in @links_from {
    ready = just_after(cutoff(station), now)
    if ready >= load.piece.deadline { continue }
    for link in links {
      deadline = min(cutoff(link.to) else continue, load.piece.deadline)
      if max(link.opens, ready) >= deadline { continue }
      places.add(
        timelines.value_at(link.timeline).places_for(Request { ..load.piece, deadline }, ready)
      )
      if load.could_fit(places) { return true }
    }
  }

  false
}

// Notes where a trial has run out of room, for the next try. Each station's cutoff is the last time
// from which the piece that failed could still have arrived, so the hops that count are full.
pub fn Network.remember_bottleneck(
  edit self,
  timelines: Timelines,
  from: Str,
  to: Str,
  failed: Request,
  now: Moment,
) {
  (origin, destination) = (@stations[from], @stations[to])
  var cutoffs = Cutoffs.filled(@links_from.size, none), has_changed = true
  cutoffs[destination] = end_of_time
  while replace(edit has_changed, false) {
    for station, links in reverse @links_from {
      if station == origin { continue }
      for link in reverse links {
        deadline = min(cutoffs[link.to] else continue, failed.deadline)
        ready = just_after(cutoffs[station], now)
        if max(link.opens, ready) >= deadline { continue }
        timeline = timelines.value_at(link.timeline)
        cutoffs[station] = timeline.last_chance(Request { ..failed, deadline }, ready) else continue
        has_changed = true
      }
    }
  }

  @bottlenecks[(origin, destination)] = cutoffs
}

fn just_after(cutoff: Moment?, now: Moment) -> Moment { max((cutoff else return now) + 1us, now) }
