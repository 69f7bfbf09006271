// What's remembered of one village's request from the trips that are too old to keep.
import bitset { BitSet }
import ./needs { Drop }

// The pieces that were last sent on this trip.
pub data Delivery { trip: Int, pieces: BitSet }

// A piece is in one delivery at most, so this stays small however often it's sent.
pub data Past { trips_waited: Size = 0, deliveries: List<Delivery> = [] }

// Visits have to be added oldest first. `drop` is none if the village didn't lack the book then.
// Only kept trips are judged by their receipts, so here a visit counts even if it was all lost.
pub fn Past.add_visit(edit self, trip: Int, drop: Drop?) {
  @trips_waited = needs.wait_after(@trips_waited, drop?.outlook)
  sent = drop?.pieces else return
  for edit delivery in @deliveries { delivery.pieces.remove_all(sent) }
  @deliveries.push(Delivery { trip, pieces: sent })
  @deliveries.retain(delivery => not delivery.pieces.is_empty())
}
