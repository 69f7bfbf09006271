// One trip's stop at one village, and how long its receipt is waited for.
import ./drops { Drop }
import ./names { Name }
import ./receipts { Holding }

// What a trip set out to leave at one village, for each book that the village lacked.
pub data Visit { trip: Int, loaded_at: Moment, drops: Map<Name, Drop> }

// `patience` is how long a delivery may go without a receipt.
pub data Timing { now: Moment, patience: Duration }

// A date far ahead came from a wrong clock, and mustn't keep a village waiting until then.
pub fn Visit.is_overdue(self, timing: Timing) -> Bool {
  timing.now - @loaded_at >= timing.patience or @loaded_at - timing.now >= timing.patience
}

// ## Terms for the claims

// Whether a trip is still waited for: there's no receipt from it or a later one, and its date is
// nearer to now than the patience.
pub spec fn is_open(trip: Int, loaded_at: Moment, newest: Holding?, timing: Timing) -> Bool {
  is_settled = newest is some(holding) and trip <= holding.stamp.trip
  not is_settled
    and timing.now - loaded_at < timing.patience
    and loaded_at - timing.now < timing.patience
}

pub spec fn Visit.brought(self, title: Name, piece: Int) -> Bool {
  @drops.get(title) is some(drop) and drop.pieces.has(piece)
}

// Whether the visit left a piece of the book, and a receipt from then or later lists none of them.
pub spec fn Visit.was_all_lost(self, title: Name, newest: Holding?) -> Bool {
  holding = newest else return false
  left_any = any piece: Int { @brought(title, piece) }
  kept_any = any piece: Int { @brought(title, piece) and holding.pieces.has(piece) }
  left_any and @trip <= holding.stamp.trip and not kept_any
}

// Whether the visit left a piece of the book, and a receipt has answered it.
pub spec fn Visit.can_decide_hold(self, title: Name, newest: Holding?) -> Bool {
  left_any = any piece: Int { @brought(title, piece) }
  left_any and newest is some(holding) and @trip <= holding.stamp.trip
}

pub spec fn Visit.ends_wait(self, title: Name, newest: Holding?) -> Bool {
  drop = @drops.get(title) else return true
  drop.outlook != :unfinished or drop.has_overdue or @was_all_lost(title, newest)
}
