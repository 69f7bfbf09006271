// The memory card. `Card.add` is the only way onto it, so no planner can overfill it.
import bitset { BitSet }
import ./books { Book, ByteCount }
import ./names { Name }

// The part of one book that's on the card.
pub data Cargo { book: Book, pieces: BitSet = BitSet(), bytes: Size = 0 }

pub type Card {
  pub readonly capacity: ByteCount,
  pub readonly used: Size = 0,
  pub readonly cargo: Map<Name, Cargo> = Map(),
}
  // **A piece takes space once,** whoever it's for.
  claim every _, part in @cargo { part.bytes == part.book.bytes_in(part.pieces) }
  claim @used == @cargo.values().sum(part => part.bytes)
  // **The load never exceeds the card.**
  claim @used <= @capacity

pub fn Card.new(capacity: ByteCount) -> Card { Card { capacity } }

pub fn Card.room(self) -> Size { @capacity - @used }

pub fn Card.has(self, title: Name, piece: Int) -> Bool {
  @cargo.get(title) is some(part) and part.pieces.has(piece)
}

pub fn Card.pieces_of(self, title: Name) -> BitSet { @cargo.get(title)?.pieces else BitSet() }

pub spec fn Card.has_all(self, other: Card) -> Bool {
  every title: Name, piece: Int { @has(title, piece) or not other.has(title, piece) }
}

pub spec fn Card.can_add(self, title: Name, book: Book, piece: Int) -> Bool {
  not @has(title, piece) and @used + book.bytes_in_piece(piece) <= @capacity
}

pub spec fn Card.is_full_for(self, title: Name, book: Book, pieces: BitSet) -> Bool {
  every piece: Int {
    if pieces.has(piece) { not @can_add(title, book, piece) }
  }
}

// Puts a piece on the card, if there's room for it.
pub fn Card.add(edit self, title: Name, book: Book, piece: Size) {
  require piece < book.piece_count()
  require if @cargo.get(title) is some(part) { part.book == book }

  spec is_added = (old self).can_add(title, book, piece)

  claim if is_added {
    @has(title, piece) and @used == old @used + book.bytes_in_piece(piece)
  }

  claim if not is_added { identical(self, old self) }

  // No other piece comes or goes, and the card stays the same size.
  claim every other_title: Name, other_piece: Int {
    if other_title != title or other_piece != piece {
      @has(other_title, other_piece) == (old self).has(other_title, other_piece)
    }
  }

  claim @capacity == old @capacity

  // Each title is measured as the book that it was added with.
  claim every name, part in @cargo {
    if name == title { part.book == book } else { (old @cargo).get(name)?.book == part.book }
  }

  size = book.piece_size(piece)
  if size > @room() or @has(title, piece) { return }
  edit part = @cargo.get_or_insert(title, Cargo { book })
  spec before = part.pieces
  part.pieces.add(piece)
  part.bytes += size
  proof books.one_more_piece(book, before, part.pieces, piece)
  @used += size
}

// Adds each of the pieces that fits, lowest first.
pub fn Card.add_pieces(edit self, title: Name, book: Book, pieces: BitSet) {
  claim @capacity == old @capacity and @used >= old @used
  claim @has_all(old self)
  claim every name, part in @cargo {
    (old @cargo).get(name)?.book == part.book or (name == title and part.book == book)
  }

  claim every name: Name, piece: Int {
    if @has(name, piece) {
      (old self).has(name, piece) or (name == title and pieces.has(piece))
    }
  }

  claim @is_full_for(title, book, pieces)

  for piece in pieces.iter() {
    invariant every n: Int {
      if pieces.has(n) and not _rest.has(n) { not @can_add(title, book, n) }
    }

    @add(title, book, piece)
  }
}
