const most = Int.max_value()

fn spans(size: Int, piece_size: Int) -> List<(Int, Int)> {
  split = Split { piece_size }
  pieces = List.filled_by(piece_count(split, size), at => piece(split, size, at + 1))
  pieces.map(one => (one.offset, one.length))
}

test "the last piece holds what's left" {
  expect spans(250, 100) == [(0, 100), (100, 100), (200, 50)]
  expect spans(200, 100) == [(0, 100), (100, 100)]
  expect spans(1, most) == [(0, 1)]
  expect spans(most, most - 1) == [(0, most - 1), (most - 1, 1)]
}

test "a body can have 1,000 pieces, and no more" {
  expect flaw(Split { piece_size: 3 }, 3000) is none
  expect flaw(Split { piece_size: 3 }, each(3001, most)) == :too_many_pieces
}

test "a piece is too large only if its own bytes and its header can't be counted" {
  expect flaw(Split { piece_size: most, header: most - 10 }, 10) is none
  expect flaw(Split { piece_size: most, header: most - 10 }, 11) == :piece_too_large
  expect flaw(Split { piece_size: 10, header: most - 10 }, 500) is none
}
