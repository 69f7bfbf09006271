// One village's request for one book, with what's known of its pieces.
import bitset { BitSet }
import ./books { Book }
import ./dates { Due, DueDate }
import ./drops { Drop }
import ./far { FarMark }
import ./names { Name }
import ./past { Past }
import ./receipts { Holding, is_settled_by }
import ./tally { is_wait, lost_trip_of }
import ./visits { is_open, Timing, Visit }
import ./waste { Waste }

pub data Need {
  title: Name,
  book: Book,
  confirmed: BitSet,           // on the village's newest receipt
  awaited: BitSet = BitSet(),  // sent since that receipt, and probably there
  overdue: BitSet = BitSet(),  // sent since that receipt, but too long ago to count on
  trips_waited: Size = 0,      // visits since it was last finished, or had its turn
  due: DueDate? = none,
  is_far: Bool = false,  // Its village is marked.

  // A date or a mark that's held stays on record, but the request is planned as if it had none.
  is_date_held: Bool = false,
  is_mark_held: Bool = false,
}

pub data DatedNeed { date: DueDate, village: Name, need: Need }

// `past` sums up the visits that came before those in `visits`. `waste` covers them all.
pub fn Need.new(
  title: Name,
  book: Book,
  due: Due?,
  far_mark: FarMark?,
  newest: Holding?,
  past: Past,
  visits: [Visit],
  waste: Waste,
  timing: Timing,
) -> Need {
  claim result.title == title and result.book == book
  claim every piece: Int {
    result.confirmed.has(piece) == (newest is some(holding) and holding.pieces.has(piece))
  }

  claim every piece: Int {
    result.awaited.has(piece)
      == (not result.confirmed.has(piece) and any visit in visits {
        visit.brought(title, piece) and is_open(visit.trip, visit.loaded_at, newest, timing)
      })
  }

  // **The wait counts the latest visits in a row** that left the book unfinished, left no overdue
  // piece and weren't all lost.
  claim is_wait(result.trips_waited, past.trips_waited, visits, title, newest)

  claim result.due == due?.date and result.is_far == (far_mark is not none)

  // **A date or a mark is held** exactly when the book's deciding visit was all lost, or its
  // village's latest two were wasted, and those were loaded after it was set.
  spec lost = lost_trip_of(past.lost_trip, visits, title, newest)
  claim result.is_date_held
    == (due is some(dated)
      and ((lost is some(trip) and trip > dated.last_trip) or waste.holds(dated.last_trip)))
  claim result.is_mark_held
    == (far_mark is some(mark)
      and ((lost is some(trip) and trip > mark.last_trip) or waste.holds(mark.last_trip)))

  confirmed = newest?.pieces else BitSet()
  var need = Need { title, book, confirmed, due: due?.date, is_far: far_mark is not none }
  var tally = past.tally()
  need.overdue = past.last_sent.after(newest?.stamp.trip else 0)

  for at, visit in visits {
    invariant every piece: Int {
      need.awaited.has(piece) == any earlier in visits[..at] {
        earlier.brought(title, piece) and is_open(earlier.trip, earlier.loaded_at, newest, timing)
      }
    }

    invariant is_wait(tally.trips_waited, past.trips_waited, visits[..at], title, newest)
    invariant tally.lost_trip == lost_trip_of(past.lost_trip, visits[..at], title, newest)

    drop: read Drop? = visit.drops.get(title)  // Without `read`, every drop would be copied.
    tally = tally.after_visit(visit.trip, drop, newest)

    sent = drop else continue
    if is_settled_by(newest, visit.trip) { continue }
    if visit.is_overdue(timing) {
      need.overdue.add_all(sent.pieces)
    } else {
      need.awaited.add_all(sent.pieces)
    }
  }

  need.trips_waited = tally.trips_waited
  need.is_date_held = due is some(dated) and tally.holds(dated.last_trip, waste)
  need.is_mark_held = far_mark is some(mark) and tally.holds(mark.last_trip, waste)
  need.awaited.remove_all(need.confirmed)
  need.overdue.retain_all(need.missing())
  need
}

pub fn Need.planned_date(self) -> DueDate? {
  if @is_date_held { none } else { @due }
}

pub fn Need.is_planned_as_far(self) -> Bool { @is_far and not @is_mark_held }

pub spec fn Need.lacks(self, piece: Int) -> Bool {
  0 <= piece < @book.piece_count() and not @confirmed.has(piece)
}

pub spec fn Need.misses(self, piece: Int) -> Bool { @lacks(piece) and not @awaited.has(piece) }

pub spec fn Need.surely_misses(self, piece: Int) -> Bool {
  @misses(piece) and not @overdue.has(piece)
}

pub spec fn Need.is_due_by(self, date: DueDate) -> Bool {
  not @is_date_held and @due is some(own) and own <= date
}

pub spec fn Need.lacks_any(self) -> Bool {
  any piece in 0..@book.piece_count() { not @confirmed.has(piece) }
}

pub fn Need.unconfirmed(self) -> BitSet { @confirmed.complement(@book.piece_count()) }

// The pieces that the village still has to be sent, including the overdue ones.
pub fn Need.missing(self) -> BitSet { without(@unconfirmed(), @awaited) }

// The pieces that can't be there, since they were never sent or a receipt has left them out.
pub fn Need.surely_missing(self) -> BitSet { without(@missing(), @overdue) }

// The rest of the missing pieces, which are the overdue ones.
pub fn Need.perhaps_missing(self) -> BitSet { without(@missing(), @surely_missing()) }

fn without(take pieces: BitSet, others: BitSet) -> BitSet {
  pieces.remove_all(others)
  pieces
}
