// How a book is cut into pieces.
import bitset { BitSet }

pub const max_pieces = 1_000
const max_bytes = 1 << 44  // 16 TiB, which is well past any memory card.

pub type ByteCount = Int where 1 <= it <= max_bytes

// Pieces are numbered from 0. Each has `piece_bytes` bytes, except that the last has what's left.
pub data Book { bytes: ByteCount, piece_bytes: ByteCount } where bytes <= max_pieces * piece_bytes

// Returns none if the book would have too many pieces.
pub fn cut(bytes: ByteCount, piece_bytes: ByteCount) -> Book? {
  if bytes > max_pieces * piece_bytes { none } else { Book { bytes, piece_bytes } }
}

pub fn Book.piece_count(self) -> Size {
  // The pieces cover the book, and none is empty.
  claim (result - 1) * @piece_bytes < @bytes <= result * @piece_bytes

  (@bytes + @piece_bytes - 1) / @piece_bytes
}

pub fn Book.piece_size(self, piece: Size) -> Size {
  require piece < @piece_count()

  claim result == @bytes_in_piece(piece)

  min(@piece_bytes, @bytes - piece * @piece_bytes)
}

// The space that some of this book's pieces take.
pub fn Book.size_of(self, pieces: BitSet) -> Int {
  last = @piece_count() - 1
  shortfall = if pieces.has(last) { @piece_bytes - @piece_size(last) } else { 0 }
  pieces.count() * @piece_bytes - shortfall
}

// How many of the book's bytes lie between the start of this piece and the start of the next.
pub spec fn Book.bytes_in_piece(self, piece: Int) -> Int {
  min((piece + 1) * @piece_bytes, @bytes) - min(piece * @piece_bytes, @bytes)
}

// The space that these pieces take, with each counted once.
pub spec fn Book.bytes_in(self, pieces: BitSet) -> Int {
  range_list(0, max_pieces).sum(piece => if pieces.has(piece) { @bytes_in_piece(piece) } else { 0 })
}

pub proof fn one_more_piece(book: Book, before: BitSet, after: BitSet, piece: Size) {
  require piece < max_pieces, not before.has(piece)
  require every n: Int { after.has(n) == (n == piece or before.has(n)) }

  claim book.bytes_in(after) == book.bytes_in(before) + book.bytes_in_piece(piece)

  sum_differs_at(
    range_list(0, max_pieces),
    piece,
    n => if before.has(n) { book.bytes_in_piece(n) } else { 0 },
    n => if after.has(n) { book.bytes_in_piece(n) } else { 0 },
  )
}

expect cut(250, 100)?.piece_size(1) == 100
expect cut(250, 100)?.piece_size(2) == 50
expect cut(250, 100)?.piece_count() == 3
expect cut(250, 100)?.size_of(BitSet.of([0, 1])) == 200
expect cut(250, 100)?.size_of(BitSet.of([0, 2])) == 150
expect cut(1, 100)?.piece_count() == 1
expect cut(100_000, 100)?.piece_count() == 1_000
expect cut(100_001, 100) is none
