// Names a parcel, which is what gets booked and released: a whole message, or one of its pieces.
// Pieces are numbered from 1, and 0 is a message that isn't split.
pub data Tag { id: Int, piece: Int }

pub Tag is Ordered

pub fn whole(id: Int) -> Tag { Tag { id, piece: 0 } }

pub fn Tag.is_whole(self) -> Bool { @piece == 0 }
