// Decides when each message goes, and decides again as things change. It never sees their bodies.
// This file has its state. Each of its jobs has a part in schedule/.
import ./contact { Contact }
import ./line { Candidate, Line }
import ./message { Message, Parcel, has_part, is_part_of, parcel_of, piece_count, piece_of, uncut }
import ./network { Load }
import ./options { Options }
import ./plan { Plan }
import ./report {
  Cause, Change, Expiry, Notice, PieceStatus, Progress, Release, Status, notice_of, tag_of,
}
import ./route { Route, first_hop_departs_first }
import ./rules/room {
  carries, has_same_terms, holds, is_added, is_freed, is_replanned, keeps_obstacles, keeps_slots,
  offers, terms, overflow, is_time_for, keeps_time_for,
}
import ./tag { Tag, whole }
import ./timeline {
  Crossing, Displacement, Hop, Losses, Request, Revision, Slot, ends_in_time, takes_longer,
  would_be_in_time, has_time_for,
}

part schedule/queueing, schedule/priority, schedule/revising, schedule/advancing
part schedule/releasing, schedule/sharing, schedule/pieces, schedule/booking

// The terms that the claims use, by subject. Where one takes a tag, what it says of a message goes
// for one piece too.
part rules/soundness, rules/parcels, rules/flagging, rules/fairness, rules/sent, rules/sharing
part rules/priority, rules/revising, rules/revising_proof, rules/advancing

// How a parcel stands. It holds the caller's Status, so that its route can be lent without a copy.
pub type Entry { parcel: Parcel, status: Status } where parcel.size > 0
  claim if @status is :booked(route) | :released(route) {
    route.hops[route.hops.size - 1].to == @parcel.destination and route.arrives() <= @parcel.expires
  }

// The status of a parcel that has no room. Within a call, that's also so of one that's new, or is
// waiting to be rebooked. Its message is flagged only once it has been tried, and `flag` has given
// notice. By the time that the caller can look, the two are the same.
const without_room = Status.flagged

fn Entry.is_without_room(self) -> Bool { @status is :flagged }

fn Entry.request(self, tag: Tag) -> Request {
  Request { tag, size: @parcel.size, priority: @parcel.priority, deadline: @parcel.expires }
}

pub type Schedule {
  pub readonly station: Text,
  pub readonly now: Moment,
  options: Options,
  pub readonly plan: Plan = Plan.new(),
  pub readonly messages: Map<Int, Message> = Map(),
  // The parcels of those messages that have yet to be confirmed.
  pub readonly entries: Map<Tag, Entry> = Map(),
  pub readonly next_id: Int = 1,
  pub readonly notices: List<Notice> = [],
  // The flagged messages that have had their notice, since one can be tried many times.
  known_flagged: Set<Int> = Set(),
  // Whether a cancellation has left room that the booked messages have yet to be offered.
  has_canceled_room: Bool = false,
}

pub fn Schedule.new(station: Str, now: Moment, options: Options) -> Schedule {
  Schedule { station, now, options }
}

pub fn Schedule.message(self, id: Int) -> read Message? { @messages.get(id) }

pub fn Schedule.status(self, tag: Tag) -> read Status? { (try @entries.get(tag)).status }

fn Schedule.tags_where(self, matches: fn(Entry) -> Bool) -> List<Tag> {
  @entries.filter_map((tag, entry) => if matches(entry) { tag } else { none }).sorted()
}

// Gives notice that a message is flagged, unless the caller knows.
fn Schedule.flag(edit self, id: Int) {
  if @known_flagged.add(id) { @notify(whole(id), :flagged) }
}

fn Schedule.notify(edit self, tag: Tag, take change: Change) {
  @notices.push(notice_of(tag, change))
}
