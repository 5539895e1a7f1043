import ./split { Piece, Split }

pub data Message {
  destination: Text,
  // The bytes that it takes up on a link, with any framing. If it's split, those of its body.
  size: Int,
  // Higher is more urgent.
  priority: Int = 0,
  // The latest that it may arrive.
  expires: Moment,
  // How to cut it into pieces. Without this, it's never split.
  split: Split? = none,
}

// What gets booked and released: a whole message, or one of its pieces. Its size is what it takes
// up on a link.
pub data Parcel { destination: Text, size: Int, priority: Int, expires: Moment }

// A message that isn't split has none.
pub fn piece_count(message: Message) -> Int {
  claim result == pieces_in(message)

  split.piece_count(message.split else return 0, message.size)
}

pub fn piece_of(message: Message, number: Int) -> Piece? {
  split.piece(try message.split, message.size, number)
}

// The parcel for the piece with some number, or for the whole of a message that isn't split.
pub fn parcel_of(message: Message, number: Int) -> Parcel {
  claim is_part_of(result, message, number)
  claim (result.priority, result.expires) == (message.priority, message.expires)

  Message { destination, size, priority, expires, .. } = message
  cut = message.split else return Parcel { destination, size, priority, expires }
  Parcel {
    destination,
    size: split.piece(cut, size, number).length + cut.header,
    priority,
    expires,
  }
}

pub spec fn uncut(message: Message) -> Parcel {
  Message { destination, size, priority, expires, .. } = message
  Parcel { destination, size, priority, expires }
}

pub spec fn pieces_in(message: Message) -> Int {
  opaque

  claim if message.split is none { result == 0 } else { result >= 1 }

  cut = message.split else return 0
  if cut.piece_size < 1 or message.size < 1 { return 1 }
  (message.size - 1) / cut.piece_size + 1
}

// Whether a number is one of a message's pieces, or is 0 and it isn't split.
pub spec fn has_part(message: Message, number: Int) -> Bool {
  if message.split is none { number == 0 } else { 1 <= number <= pieces_in(message) }
}

// Whether a parcel goes where a message does, with all of its bytes, or a piece's and its header.
pub spec fn is_part_of(parcel: Parcel, message: Message, number: Int) -> Bool {
  opaque
  parcel.destination == message.destination
    and parcel.size == match message.split {
      some(cut) => min(cut.piece_size, message.size - (number - 1) * cut.piece_size) + cut.header
      none => message.size
    }
}
