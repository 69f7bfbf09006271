// One village's request for one book, with what's known of its pieces.
import bitset { BitSet }
import ./books { Book }
import ./dates { Due, DueDate }
import ./drops { Drop }
import ./far { FarMark }
import ./names { Name }
import ./past { Past }
import ./receipts { Holding, is_settled_by }
import ./visits { is_open, Timing, Visit }
import ./waste { Waste }

pub data Need {
  title: Name,
  book: Book,
  confirmed: BitSet,           // on the village's newest receipt
  awaited: BitSet = BitSet(),  // sent since that receipt, and probably there
  overdue: BitSet = BitSet(),  // sent since that receipt, but too long ago to count on
  trips_waited: Size = 0,      // visits since it was last finished, or had its turn
  due: DueDate? = none,
  is_far: Bool = false,  // Its village is marked.

  // A date or a mark that's held stays on record, but the request is planned as if it had none.
  is_date_held: Bool = false,
  is_mark_held: Bool = false,
}

pub data DatedNeed { date: DueDate, village: Name, need: Need }

// What's saved about one request. `newest` is its village's newest receipt for the book.
pub data SavedRequest {
  title: Name,
  book: Book,
  due: Due? = none,
  far_mark: FarMark? = none,
  newest: Holding?,
  past: Past,
}

// What all of one village's requests share. `visits` has just the kept trips, oldest first, while
// `waste` covers the dropped ones too.
pub data VillageHistory { visits: List<Visit> = [], waste: Waste = Waste {} }

pub fn Need.new(request: SavedRequest, history: VillageHistory, timing: Timing) -> Need {
  claim result.title == request.title and result.book == request.book
  claim result.due == request.due?.date and result.is_far == (request.far_mark is not none)
  claim every piece: Int {
    result.confirmed.has(piece) == (request.newest is some(holding) and holding.pieces.has(piece))
  }

  claim every piece: Int {
    result.awaited.has(piece)
      == (not result.confirmed.has(piece) and request.is_on_its_way(piece, history.visits, timing))
  }

  // **The wait counts the latest visits in a row** that left the book unfinished, left no overdue
  // piece and weren't all lost.
  claim request.has_wait(result.trips_waited, history.visits)

  // **A date or a mark is held** exactly when the book's deciding visit was all lost, or its
  // village's latest two were wasted, and those were loaded after it was set.
  claim result.is_date_held
    == (request.due is some(due) and request.is_held(due.last_trip, history))
  claim result.is_mark_held
    == (request.far_mark is some(mark) and request.is_held(mark.last_trip, history))

  SavedRequest { title, book, due, far_mark, newest, past } = request
  var need = Need {
    title,
    book,
    confirmed: newest?.pieces else BitSet(),
    overdue: past.last_sent.after(newest?.stamp.trip else 0),
    due: due?.date,
    is_far: far_mark is not none,
  }

  var tally = past.tally()
  for at, visit in history.visits {
    invariant every piece: Int {
      need.awaited.has(piece) == request.is_on_its_way(piece, history.visits[..at], timing)
    }

    invariant request.has_wait(tally.trips_waited, history.visits[..at])
    invariant tally.lost_trip == request.lost_trip(history.visits[..at])

    drop: read Drop? = visit.drops.get(title)  // Without `read`, every drop would be copied.
    tally = tally.after_visit(visit.trip, drop, newest)

    sent = drop else continue
    if is_settled_by(newest, visit.trip) { continue }
    if visit.is_overdue(timing) {
      need.overdue.add_all(sent.pieces)
    } else {
      need.awaited.add_all(sent.pieces)
    }
  }

  need.trips_waited = tally.trips_waited
  need.is_date_held = due is some(dated) and tally.holds(dated.last_trip, history.waste)
  need.is_mark_held = far_mark is some(mark) and tally.holds(mark.last_trip, history.waste)
  need.awaited.remove_all(need.confirmed)
  need.overdue.retain_all(need.missing())
  need
}

pub fn Need.planned_date(self) -> DueDate? {
  if @is_date_held { none } else { @due }
}

pub fn Need.is_planned_as_far(self) -> Bool { @is_far and not @is_mark_held }

pub fn Need.unconfirmed(self) -> BitSet { @confirmed.complement(@book.piece_count()) }

// The pieces that the village still has to be sent, including the overdue ones.
pub fn Need.missing(self) -> BitSet { without(@unconfirmed(), @awaited) }

// The pieces that can't be there, since they were never sent or a receipt has left them out.
pub fn Need.surely_missing(self) -> BitSet { without(@missing(), @overdue) }

// The rest of the missing pieces, which are the overdue ones.
pub fn Need.perhaps_missing(self) -> BitSet { without(@missing(), @surely_missing()) }

fn without(take pieces: BitSet, others: BitSet) -> BitSet {
  pieces.remove_all(others)
  pieces
}

// ## Terms for the claims

pub spec fn Need.lacks(self, piece: Int) -> Bool {
  0 <= piece < @book.piece_count() and not @confirmed.has(piece)
}

pub spec fn Need.misses(self, piece: Int) -> Bool { @lacks(piece) and not @awaited.has(piece) }

pub spec fn Need.surely_misses(self, piece: Int) -> Bool {
  @misses(piece) and not @overdue.has(piece)
}

pub spec fn Need.is_due_by(self, date: DueDate) -> Bool {
  not @is_date_held and @due is some(own) and own <= date
}

pub spec fn Need.lacks_any(self) -> Bool {
  any piece in 0..@book.piece_count() { not @confirmed.has(piece) }
}

spec fn SavedRequest.is_on_its_way(self, piece: Int, visits: [Visit], timing: Timing) -> Bool {
  any visit in visits {
    visit.brought(@title, piece) and is_open(visit.trip, visit.loaded_at, @newest, timing)
  }
}

// Whether `wait` counts the visits since the last that ended it, or else adds them all to the
// past's.
spec fn SavedRequest.has_wait(self, wait: Int, visits: [Visit]) -> Bool {
  start = visits.size - wait
  is_unbroken = every at, visit in visits { at < start or not visit.ends_wait(@title, @newest) }
  follows_end = visits.get(start - 1) is some(visit) and visit.ends_wait(@title, @newest)
  is_unbroken and (follows_end or wait == @past.trips_waited + visits.size)
}

// The trip of the latest visit that can decide a hold, if it was all lost. If none of these visits
// can, the verdict on those before them stands. Nothing counts from before a visit with no drop.
spec fn SavedRequest.lost_trip(self, visits: [Visit]) -> Int? {
  latest = visits.last() else return @past.lost_trip
  if not latest.drops.has(@title) { return none }
  if latest.can_decide_hold(@title, @newest) {
    if latest.was_all_lost(@title, @newest) { latest.trip } else { none }
  } else {
    @lost_trip(visits[..visits.size - 1])
  }
}

spec fn SavedRequest.is_held(self, last_trip: Size, history: VillageHistory) -> Bool {
  (@lost_trip(history.visits) is some(trip) and trip > last_trip) or history.waste.holds(last_trip)
}
