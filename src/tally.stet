// The rules for a request's wait and its holds. Kept trips and dropped ones both follow them.
import ./drops { Drop }
import ./receipts { Holding }
import ./waste { Waste }

// What a request's visits add up to. `lost_trip` is the latest that left it a piece and has been
// answered, if that visit was all lost.
pub data Tally { trips_waited: Size = 0, lost_trip: Int? = none }

// Visits have to be counted oldest first. `newest` is the village's newest receipt for the book.
pub fn Tally.after_visit(self, trip: Int, drop: read Drop?, newest: Holding?) -> Tally {
  // There's no drop for a book that's complete or isn't wanted, and it then starts afresh.
  sent = drop else return Tally {}
  fate = sent.fate(trip, newest)

  // A school that got an overdue piece, or lost all that it got, has had its turn. Otherwise a
  // silent school or a full disk would stay at the head of the line.
  ends_wait = sent.outlook is not :unfinished or sent.has_overdue or fate is :all_lost

  Tally {
    trips_waited: if ends_wait { 0 } else { @trips_waited + 1 },
    lost_trip: match fate {
      :undecided => @lost_trip
      :some_kept => none
      :all_lost => trip
    },
  }
}

// Whether a date or a mark is held, by its book's own loss or by its village's wasted visits. It
// was set when `last_trip` was the last to be loaded, and only later trips count against it.
pub fn Tally.holds(self, last_trip: Size, waste: Waste) -> Bool {
  (@lost_trip is some(trip) and trip > last_trip) or waste.holds(last_trip)
}
