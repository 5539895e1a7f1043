pub data Message {
  destination: Text,
  // The bytes that it takes up on a link, with any framing.
  size: Int,
  // Higher is more urgent.
  priority: Int = 0,
  // The latest that it may arrive.
  expires: Moment,
}

// What gets booked and released. Its size is what it takes up on a link.
pub data Parcel { destination: Text, size: Int, priority: Int, expires: Moment }

pub fn parcel_of(message: Message) -> Parcel {
  Message { destination, size, priority, expires } = message
  Parcel { destination, size, priority, expires }
}
