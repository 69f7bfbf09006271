// How a book is cut into pieces.

pub const max_pieces = 1_000
const max_bytes = 1 << 44  // 16 TiB, which is well past any memory card.

pub type ByteCount = Int where 1 <= it <= max_bytes

// Pieces are numbered from 0. Each has `piece_bytes` bytes, except that the last has what's left.
pub data Book { bytes: ByteCount, piece_bytes: ByteCount } where bytes <= max_pieces * piece_bytes

// Returns none if the book would have too many pieces.
pub fn cut(bytes: ByteCount, piece_bytes: ByteCount) -> Book? {
  if bytes > max_pieces * piece_bytes { none } else { Book { bytes, piece_bytes } }
}

pub fn Book.piece_count(self) -> Size {
  // The pieces cover the book, and none is empty.
  claim (result - 1) * @piece_bytes < @bytes <= result * @piece_bytes

  (@bytes + @piece_bytes - 1) / @piece_bytes
}

expect cut(250, 100)?.piece_count() == 3
expect cut(1, 100)?.piece_count() == 1
expect cut(100_000, 100)?.piece_count() == 1_000
expect cut(100_001, 100) is none
