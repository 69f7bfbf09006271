// One village's request for one book, with what's known of its pieces.
import bitset { BitSet }
import ./books { Book }
import ./card { Card }
import ./dates { Due, DueDate }
import ./far { FarMark }
import ./names { Name }
import ./past { Past }
import ./receipts { Holding }
import ./waste { Waste }

// What a trip set out to leave at one village, for each book that the village lacked.
pub data Visit { trip: Int, loaded_at: Moment, drops: Map<Name, Drop> }

// `patience` is how long a delivery may go without a receipt.
pub data Timing { now: Moment, patience: Duration }

// A date far ahead came from a wrong clock, and mustn't keep a village waiting until then.
fn Visit.is_overdue(self, timing: Timing) -> Bool {
  timing.now - @loaded_at >= timing.patience or @loaded_at - timing.now >= timing.patience
}

pub data Need {
  title: Name,
  book: Book,
  confirmed: BitSet,           // on the village's newest receipt
  awaited: BitSet = BitSet(),  // sent since that receipt, and probably there
  overdue: BitSet = BitSet(),  // sent since that receipt, but too long ago to count on
  trips_waited: Size = 0,      // visits since it was last finished, or had its turn
  due: DueDate? = none,
  is_held: Bool = false,  // It has a date, but that's held by this book's loss or its village's.
  is_far: Bool = false,   // Its village is marked, and the mark isn't held for this book.
}

pub data DatedNeed { date: DueDate, village: Name, need: Need }

// Whether a trip is still waited for: there's no receipt from it or a later one, and its date is
// nearer to now than the patience.
pub spec fn is_open(trip: Int, loaded_at: Moment, newest: Holding?, timing: Timing) -> Bool {
  is_settled = newest is some(holding) and trip <= holding.stamp.trip
  not is_settled
    and timing.now - loaded_at < timing.patience
    and loaded_at - timing.now < timing.patience
}

pub spec fn Visit.brought(self, title: Name, piece: Int) -> Bool {
  @drops.get(title) is some(drop) and drop.pieces.has(piece)
}

// Whether the visit left a piece of the book, and a receipt from then or later lists none of them.
spec fn Visit.was_all_lost(self, title: Name, newest: Holding?) -> Bool {
  holding = newest else return false
  left_any = any piece: Int { @brought(title, piece) }
  kept_any = any piece: Int { @brought(title, piece) and holding.pieces.has(piece) }
  left_any and @trip <= holding.stamp.trip and not kept_any
}

// Whether the visit left a piece of the book, and a receipt has answered it.
spec fn Visit.can_decide_hold(self, title: Name, newest: Holding?) -> Bool {
  left_any = any piece: Int { @brought(title, piece) }
  left_any and newest is some(holding) and @trip <= holding.stamp.trip
}

// The trip of the latest visit that can decide a hold, if it was all lost. If none of these visits
// can, the verdict on those before them stands. Nothing counts from before a visit with no drop.
spec fn lost_trip_of(before: Int?, visits: [Visit], title: Name, newest: Holding?) -> Int? {
  latest = visits.last() else return before
  if not latest.drops.has(title) { return none }
  if latest.can_decide_hold(title, newest) {
    if latest.was_all_lost(title, newest) { latest.trip } else { none }
  } else {
    lost_trip_of(before, visits[..visits.size - 1], title, newest)
  }
}

spec fn Visit.ends_wait(self, title: Name, newest: Holding?) -> Bool {
  drop = @drops.get(title) else return true
  drop.outlook != :unfinished or drop.has_overdue or @was_all_lost(title, newest)
}

// Whether `wait` counts the visits since the last that ended it, or else adds them all to `before`.
spec fn is_wait(wait: Int, before: Int, visits: [Visit], title: Name, newest: Holding?) -> Bool {
  start = visits.size - wait
  is_unbroken = every at, visit in visits { at < start or not visit.ends_wait(title, newest) }
  follows_end = visits.get(start - 1) is some(visit) and visit.ends_wait(title, newest)
  is_unbroken and (follows_end or wait == before + visits.size)
}

// A receipt from that trip or a later one settles a delivery: what isn't listed was lost.
pub fn is_settled_by(newest: Holding?, trip: Int) -> Bool {
  newest is some(holding) and holding.stamp.trip >= trip
}

// What a village's newest receipt says of the pieces that one visit left.
pub type Fate =
  | undecided  // The visit left no piece, or the receipt is from before it.
  | some_kept
  | all_lost

pub fn Drop.fate(self, trip: Int, newest: Holding?) -> Fate {
  spec is_answered = newest is some(answer) and trip <= answer.stamp.trip

  claim (result is not :undecided) == (is_answered and any piece: Int { @pieces.has(piece) })
  claim (result is :some_kept)
    == (is_answered
      and newest is some(answer)
      and any piece: Int { @pieces.has(piece) and answer.pieces.has(piece) })

  holding = newest else return :undecided
  if not is_settled_by(newest, trip) or @pieces.is_empty() { return :undecided }
  if @pieces.has_any(holding.pieces) { :some_kept } else { :all_lost }
}

// The latest visit with a known fate decides a hold. This returns its trip, if it was all lost.
pub fn lost_trip_after(lost_trip: Int?, trip: Int, fate: Fate) -> Int? {
  match fate {
    :undecided => lost_trip
    :some_kept => none
    :all_lost => trip
  }
}

// A date or a mark is held only by trips that were loaded after it was set.
fn is_held_since(last_trip: Size, lost_trip: Int?, waste: Waste) -> Bool {
  (lost_trip is some(trip) and trip > last_trip) or waste.holds(last_trip)
}

// A visit ends a wait unless it leaves the book unfinished. Leaving an overdue piece ends it too,
// or a silent school would stay at the head of the line.
pub fn wait_after(trips_waited: Size, drop: Drop) -> Size {
  if drop.outlook is :unfinished and not drop.has_overdue { trips_waited + 1 } else { 0 }
}

// `past` sums up the visits that came before those in `visits`. `waste` covers them all.
pub fn Need.new(
  title: Name,
  book: Book,
  due: Due?,
  far_mark: FarMark?,
  newest: Holding?,
  past: Past,
  visits: [Visit],
  waste: Waste,
  timing: Timing,
) -> Need {
  claim result.title == title and result.book == book
  claim every piece: Int {
    result.confirmed.has(piece) == (newest is some(holding) and holding.pieces.has(piece))
  }

  claim every piece: Int {
    result.awaited.has(piece)
      == (not result.confirmed.has(piece) and any visit in visits {
        visit.brought(title, piece) and is_open(visit.trip, visit.loaded_at, newest, timing)
      })
  }

  // **A visit whose pieces were all lost ends the wait,** since the school has had its turn.
  claim is_wait(result.trips_waited, past.trips_waited, visits, title, newest)

  // **A request is held** exactly when its deciding visit was all lost, or its village's latest two
  // were wasted, and it had its date then.
  claim result.due == due?.date
  spec lost = lost_trip_of(past.lost_trip, visits, title, newest)
  claim result.is_held
    == (due is some(dated)
      and ((lost is some(trip) and trip > dated.last_trip) or waste.holds(dated.last_trip)))

  // A far village's request keeps its place, unless such visits were loaded after the mark.
  claim result.is_far
    == (far_mark is some(mark)
      and not (lost is some(trip) and trip > mark.last_trip)
      and not waste.holds(mark.last_trip))

  confirmed = newest?.pieces else BitSet()
  var need = Need { title, book, confirmed, trips_waited: past.trips_waited, due: due?.date }
  var lost_trip = past.lost_trip
  need.overdue = past.last_sent.after(newest?.stamp.trip else 0)

  for at, visit in visits {
    invariant every piece: Int {
      need.awaited.has(piece) == any earlier in visits[..at] {
        earlier.brought(title, piece) and is_open(earlier.trip, earlier.loaded_at, newest, timing)
      }
    }

    invariant is_wait(need.trips_waited, past.trips_waited, visits[..at], title, newest)
    invariant lost_trip == lost_trip_of(past.lost_trip, visits[..at], title, newest)

    // There's no drop for a book that's complete or isn't wanted, and it then starts afresh.
    drop = visit.drops.get(title) else {
      need.trips_waited = 0
      lost_trip = none
      continue
    }

    need.trips_waited = wait_after(need.trips_waited, drop)
    if is_settled_by(newest, visit.trip) {
      fate = drop.fate(visit.trip, newest)
      if fate is :all_lost { need.trips_waited = 0 }
      lost_trip = lost_trip_after(lost_trip, visit.trip, fate)
    } else if visit.is_overdue(timing) {
      need.overdue.add_all(drop.pieces)
    } else {
      need.awaited.add_all(drop.pieces)
    }
  }

  need.is_held = due is some(dated) and is_held_since(dated.last_trip, lost_trip, waste)
  need.is_far = far_mark is some(mark) and not is_held_since(mark.last_trip, lost_trip, waste)
  need.awaited.remove_all(need.confirmed)
  need.overdue.retain_all(need.missing())
  need
}

// The date to plan by. A held request keeps its date, but is planned as if it had none.
pub fn Need.planned_date(self) -> DueDate? {
  if @is_held { none } else { @due }
}

pub spec fn Need.lacks(self, piece: Int) -> Bool {
  0 <= piece < @book.piece_count() and not @confirmed.has(piece)
}

pub spec fn Need.misses(self, piece: Int) -> Bool { @lacks(piece) and not @awaited.has(piece) }

pub spec fn Need.surely_misses(self, piece: Int) -> Bool {
  @misses(piece) and not @overdue.has(piece)
}

pub spec fn Need.is_due_by(self, date: DueDate) -> Bool {
  not @is_held and @due is some(own) and own <= date
}

pub spec fn Need.lacks_any(self) -> Bool {
  any piece in 0..@book.piece_count() { not @confirmed.has(piece) }
}

pub fn Need.unconfirmed(self) -> BitSet { @confirmed.complement(@book.piece_count()) }

// The pieces that the village still has to be sent, including the overdue ones.
pub fn Need.missing(self) -> BitSet { without(@unconfirmed(), @awaited) }

// The pieces that can't be there, since they were never sent or a receipt has left them out.
pub fn Need.surely_missing(self) -> BitSet { without(@missing(), @overdue) }

// The rest of the missing pieces, which are the overdue ones.
pub fn Need.perhaps_missing(self) -> BitSet { without(@missing(), @surely_missing()) }

fn without(take pieces: BitSet, others: BitSet) -> BitSet {
  pieces.remove_all(others)
  pieces
}

// Whether a village will have the whole book once the card has been there.
pub type Outlook =
  | finishes
  | likely  // It will, if the awaited pieces did arrive.
  | unfinished

// The pieces of one book to copy from the card at one stop, and whether any was overdue at loading.
pub data Drop { pieces: BitSet, outlook: Outlook, has_overdue: Bool = false }

pub fn Need.drop_from(self, load: Card) -> Drop {
  spec count = @book.piece_count()

  // A stop gets all that it hasn't confirmed of what's on the card, whoever that was loaded for.
  claim every piece: Int {
    result.pieces.has(piece)
      == (0 <= piece < count and load.has(@title, piece) and not @confirmed.has(piece))
  }

  // **A book is promised** exactly when each piece is on the village's receipt or on the card.
  claim (result.outlook is :finishes)
    == every piece in 0..count { @confirmed.has(piece) or load.has(@title, piece) }
  claim (result.outlook is not :unfinished) == every piece in 0..count {
    @confirmed.has(piece) or load.has(@title, piece) or @awaited.has(piece)
  }

  claim result.has_overdue == any piece: Int { result.pieces.has(piece) and @overdue.has(piece) }

  loaded = load.pieces_of(@title)
  var pieces = @unconfirmed()
  outlook: Outlook = if loaded.has_all(pieces) {
    :finishes
  } else if loaded.has_all(@missing()) {
    :likely
  } else {
    :unfinished
  }

  pieces.retain_all(loaded)
  has_overdue = pieces.has_any(@overdue)
  Drop { pieces, outlook, has_overdue }
}
