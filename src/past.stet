// What's remembered of one village's request from the trips that are too old to keep.
import bitset { BitSet }
import bytes { Bytes }
import ./drops { Drop }
import ./last_sent { LastSent }
import ./receipts { Holding, is_settled_by }
import ./tally { Tally }

// One LOAD can rewrite tens of thousands of these, so each has to stay small. `trips_waited` and
// `lost_trip` are the Tally of those trips' visits.
pub data Past { trips_waited: Size = 0, last_sent: LastSent = LastSent {}, lost_trip: Int? = none }

pub fn Past.tally(self) -> Tally { Tally { trips_waited: @trips_waited, lost_trip: @lost_trip } }

// Visits have to be added oldest first. `drop` is none if the village didn't lack the book then.
// The visit is judged for the last time here, by the village's newest receipt for the book.
pub fn Past.add_visit(edit self, trip: Int, drop: Drop?, newest: Holding?) {
  Tally { trips_waited, lost_trip } = @tally().after_visit(trip, drop, newest)
  @trips_waited = trips_waited
  @lost_trip = lost_trip

  sent = drop else return

  // A receipt that settles this visit has settled those before it too, and for good.
  if is_settled_by(newest, trip) {
    @last_sent = LastSent {}
  } else {
    @last_sent.record(sent.pieces, trip)
  }
}

// ## Rows that earlier releases saved

pub Past is Bytes {
  is_saved = true
  version = 2
  fn upgrade(take old: PastV1) -> Past {
    var last_sent = LastSent {}
    for delivery in old.deliveries { last_sent.record(delivery.pieces, delivery.trip) }
    Past { trips_waited: old.trips_waited, last_sent, lost_trip: old.lost_trip }
  }
}

// The pieces that were last sent on this trip.
data Delivery { trip: Int, pieces: BitSet }
data PastV1 { trips_waited: Size = 0, deliveries: List<Delivery> = [], lost_trip: Int? = none }

pub PastV1 is Bytes
