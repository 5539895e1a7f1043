// What the schedule tells its caller: how a message stands, and what has happened to it.
import ./message { Message }
import ./route { Route }
import ./split { Piece }
import ./tag { Tag }
import ./timeline { Hop }

pub type Status =
  | booked(Route)
  // It has been handed to the caller, who has yet to confirm that it was sent.
  | released(Route)
  // It has no timely route.
  | flagged

pub type PieceStatus = booked(Route) | released(Route) | sent | without_room

// A message to send to the station `hop.to`. Its turn on the open contact is at `hop.departs`.
// If the message is split, just one piece of it is to be sent.
pub data Release { id: Int, hop: Hop, piece: Piece? = none }

pub type Cause =
  // By the message with this id.
  | displaced(Int)
  | missed_window
  // A contact on its route was revised, cut short or canceled.
  | plan_changed

pub type Change = booked(Route) | unbooked(Cause) | flagged

// A change to the booking of the message with this id, or of the piece with this number. A message
// is flagged as a whole, so that notice names no piece.
pub data Notice { id: Int, change: Change, piece: Int? = none }

// A message that has run out of time, with the numbers of its pieces that were confirmed.
pub data Expiry { id: Int, message: Message, confirmed: List<Int> }

pub data Progress { released: List<Release>, expired: List<Expiry>, notices: List<Notice> }

pub fn notice_of(tag: Tag, take change: Change) -> Notice {
  Notice { id: tag.id, change, piece: if tag.is_whole() { none } else { tag.piece } }
}

pub fn tag_of(release: Release) -> Tag {
  Tag { id: release.id, piece: release.piece?.number else 0 }
}
