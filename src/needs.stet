// One village's request for one book, with what's known of its pieces.
import bitset { BitSet }
import ./books { Book }
import ./card { Card }
import ./names { Name }

pub data Need {
  title: Name,
  book: Book,
  confirmed: BitSet,  // on the village's newest receipt
}

// The pieces that the village still has to be sent.
pub fn Need.missing(self) -> BitSet { @confirmed.complement(@book.piece_count()) }

// Whether a village will have the whole book once the card has been there.
pub type Outlook = finishes | unfinished

// The pieces of one book to copy from the card at one stop.
pub data Drop { pieces: BitSet, outlook: Outlook }

pub fn Need.drop_from(self, load: Card) -> Drop {
  spec count = @book.piece_count()

  // A stop gets all that it hasn't confirmed of what's on the card, whoever that was loaded for.
  claim every piece: Int {
    result.pieces.has(piece)
      == (0 <= piece < count and load.has(@title, piece) and not @confirmed.has(piece))
  }

  // **A book is promised** exactly when each piece is on the village's receipt or on the card.
  claim (result.outlook is :finishes)
    == every piece in 0..count { @confirmed.has(piece) or load.has(@title, piece) }

  loaded = load.pieces_of(@title)
  var pieces = @confirmed.complement(@book.piece_count())
  outlook: Outlook = if loaded.has_all(pieces) { :finishes } else { :unfinished }
  pieces.retain_all(loaded)
  Drop { pieces, outlook }
}
