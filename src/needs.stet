// One village's request for one book, with what's known of its pieces.
import bitset { BitSet }
import ./books { Book }
import ./names { Name }

pub data Need {
  title: Name,
  book: Book,
  confirmed: BitSet,  // on the village's newest receipt
}

// The pieces that the village still has to be sent.
pub fn Need.missing(self) -> BitSet { @confirmed.complement(@book.piece_count()) }
