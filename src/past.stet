// What's remembered of one village's request from the trips that are too old to keep.
import bitset { BitSet }
import ./needs { Drop }
import ./receipts { Holding }

// The pieces that were last sent on this trip.
pub data Delivery { trip: Int, pieces: BitSet }

// A piece is in one delivery at most, so this stays small however often it's sent. `lost_trip` is
// the latest visit that left a piece and was answered in time, if it was all lost.
pub data Past { trips_waited: Size = 0, deliveries: List<Delivery> = [], lost_trip: Int? = none }

// Visits have to be added oldest first. `drop` is none if the village didn't lack the book then.
// The visit is judged for the last time here, by the village's newest receipt for the book.
pub fn Past.add_visit(edit self, trip: Int, drop: Drop?, newest: Holding?) {
  @trips_waited = needs.wait_after(@trips_waited, drop)
  sent = drop else return
  fate = sent.fate(trip, newest)
  if fate is :all_lost { @trips_waited = 0 }
  @lost_trip = needs.lost_trip_after(@lost_trip, trip, fate)

  for edit delivery in @deliveries { delivery.pieces.remove_all(sent.pieces) }
  @deliveries.push(Delivery { trip, pieces: sent.pieces })
  @deliveries.retain(delivery => not delivery.pieces.is_empty())
}
