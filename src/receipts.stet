// What each village has confirmed that it holds. Only `Receipts.record` changes that.
import bitset { BitSet }
import server/store
import ./names { Name }

// When a receipt was written: the latest trip whose card the village had seen, and the village's
// own count of its receipts. No clock is involved, as a school's can't be trusted. The trip counts
// first, so a school whose count starts again, or jumps far ahead, is heard after the next visit.
pub data Stamp { trip: Size, serial: Size }

fn Stamp.is_after(self, other: Stamp) -> Bool {
  claim result == (@trip > other.trip or (@trip == other.trip and @serial > other.serial))

  (@trip, @serial) > (other.trip, other.serial)
}

// What one receipt says about one book: these are all the pieces of it that the village holds.
pub data Holding { stamp: Stamp, pieces: BitSet }

pub spec fn Holding.is_newer_than(self, known: Holding?) -> Bool {
  if known is some(earlier) { @stamp.is_after(earlier.stamp) } else { true }
}

pub spec fn Holding.contradicts(self, known: Holding?) -> Bool {
  known is some(earlier)
    and earlier.stamp == @stamp
    and not every piece: Int { @pieces.has(piece) == earlier.pieces.has(piece) }
}

// A receipt from that trip or a later one settles a delivery: what isn't listed was lost.
pub fn is_settled_by(newest: Holding?, trip: Int) -> Bool {
  newest is some(holding) and holding.stamp.trip >= trip
}

pub type Verdict =
  | recorded     // It's the newest word on this book.
  | stale        // A newer receipt has already come.
  | repeated     // It has already come.
  | conflicting  // One with the same stamp has come, and listed other pieces.

pub type Receipts { newest: store.Table<(Name, Name), Holding> = store.Table() }

pub Receipts is store.Tables

pub fn Receipts.new() -> Receipts { Receipts {} }

pub spec fn Receipts.known(self, village: Name, title: Name) -> Holding? {
  @newest.row((village, title))
}

pub fn Receipts.holding(self, village: Name, title: Name) -> Holding? {
  claim identical(result, @known(village, title))

  @newest.get((village, title))
}

pub fn Receipts.record(edit self, village: Name, title: Name, holding: Holding) -> Verdict {
  // A receipt is believed exactly when it's newer than what's known.
  claim (result is :recorded) == holding.is_newer_than((old self).known(village, title))
  claim (result is :conflicting) == holding.contradicts((old self).known(village, title))
  claim if result is :recorded { identical(@known(village, title), some(holding)) }

  // **An old receipt never undoes newer knowledge.**
  claim if result is not :recorded { identical(self, old self) }

  // **A receipt speaks only for its own village,** and for the book that it names.
  claim every other_village: Name, other_title: Name {
    if other_village != village or other_title != title {
      identical(@known(other_village, other_title), (old self).known(other_village, other_title))
    }
  }

  if @holding(village, title) is some(earlier) and not holding.stamp.is_after(earlier.stamp) {
    if holding.stamp != earlier.stamp { return :stale }
    is_same = holding.pieces.has_all(earlier.pieces) and earlier.pieces.has_all(holding.pieces)
    return if is_same { :repeated } else { :conflicting }
  }

  @newest.put((village, title), holding)
  :recorded
}

// ## For the store's rules

// Whether each receipt that has changed since `before` has given way to a newer one.
pub fn Receipts.only_moved_forward(self, before: Receipts) -> Bool {
  @newest.all_changes(before.newest, (_, was, now) => {
    earlier = was else return true
    now is some(later) and later.stamp.is_after(earlier.stamp)
  })
}

pub fn Receipts.added_none_after(self, before: Receipts, last_trip: Size) -> Bool {
  @newest.all_new_values(before.newest, holding => holding.stamp.trip, trip => trip <= last_trip)
}
