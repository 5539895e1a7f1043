import ./split { Piece, Split, can_cut }

pub data Message {
  destination: Text,
  // The bytes that it takes up on a link, with any framing. If it's split, those of its body.
  size: Int,
  // Higher is more urgent.
  priority: Int = 0,
  // The latest that it may arrive.
  expires: Moment,
  // How to cut it into pieces. Without this, it's never split.
  split: Split? = none,
}

// What gets booked and released: a whole message, or one of its pieces. Its size is what it takes
// up on a link.
pub data Parcel { destination: Text, size: Int, priority: Int, expires: Moment }

// A message that isn't split has none.
pub fn piece_count(message: Message) -> Int {
  split.piece_count(message.split else return 0, message.size)
}

pub fn piece_of(message: Message, number: Int) -> Piece? {
  split.piece(try message.split, message.size, number)
}

// The parcel for the piece with some number, or for the whole of a message that isn't split.
pub fn parcel_of(message: Message, number: Int) -> Parcel {
  Message { destination, size, priority, expires, .. } = message
  cut = message.split else return Parcel { destination, size, priority, expires }
  Parcel {
    destination,
    size: split.piece(cut, size, number).length + cut.header,
    priority,
    expires,
  }
}
