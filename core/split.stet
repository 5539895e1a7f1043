// Cuts a message's body into pieces.

pub const max_pieces = 1000

pub data Split {
  // The bytes of the body in each piece but the last, which holds what's left.
  piece_size: Int,
  // The bytes that each piece takes up on a link, beside those of the body.
  header: Int = 0,
}

// A part of a body. Its number counts from 1, and its offset from 0.
pub data Piece { number: Int, offset: Int, length: Int }

pub type BadSplit = piece_size_not_positive | negative_header | too_many_pieces | piece_too_large

pub BadSplit is Shown {
  fn text(self) -> Text {
    match self {
      :piece_size_not_positive => "the message's piece size is less than 1 byte"
      :negative_header => "the message's header size is negative"
      :too_many_pieces => "the message would have more than {max_pieces.with_commas()} pieces"
      :piece_too_large => "a piece of the message, with its header, is too large to count"
    }
  }
}

// Says why a body of some size can't be cut this way, or returns none if it can.
pub fn flaw(split: Split, size: Int) -> BadSplit? {
  require size > 0
  claim (result is none) == can_cut(split, size)

  if split.piece_size < 1 { return :piece_size_not_positive }
  if split.header < 0 { return :negative_header }
  if piece_count(split, size) > max_pieces { return :too_many_pieces }
  if min(split.piece_size, size).checked_add(split.header) is none { return :piece_too_large }
  none
}

pub spec fn can_cut(split: Split, size: Int) -> Bool {
  split.piece_size >= 1
    and split.header >= 0
    and size <= 1000 * split.piece_size
    and min(split.piece_size, size) + split.header <= Int.max_value()
}

pub fn piece_count(split: Split, size: Int) -> Int {
  require size > 0 and split.piece_size > 0
  claim result >= 1 and (result - 1) * split.piece_size < size <= result * split.piece_size

  (size - 1) / split.piece_size + 1
}

pub fn piece(split: Split, size: Int, number: Int) -> Piece {
  require size > 0 and split.piece_size > 0 and 1 <= number <= piece_count(split, size)

  offset = (number - 1) * split.piece_size
  Piece { number, offset, length: min(split.piece_size, size - offset) }
}

// Every byte is in exactly one piece, and no piece is empty or goes beyond the body.
pub proof fn pieces_cover_the_body(split: Split, size: Int, byte: Int) {
  require 0 <= byte < size and can_cut(split, size)

  spec home = byte / split.piece_size + 1

  claim 1 <= home <= piece_count(split, size)
  claim every number in 1..=piece_count(split, size) {
    Piece { offset, length, .. } = piece(split, size, number)
    0 <= offset < offset + length <= size and (offset <= byte < offset + length) == (number == home)
  }
}
