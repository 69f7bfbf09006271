// Judges each visit as a whole, so that a school that keeps nothing can't escape its holds by
// asking for new books.
import ./drops { Fate }
import ./names { Name }
import ./receipts { Holding, Receipts }
import ./visits { Visit }

const visits_to_hold = 2

type VisitVerdict =
  | kept     // The school kept a piece of some book.
  | wasted   // It lost all of one book's pieces, and each other book's are lost or unanswered.
  | skipped  // No receipt has answered a piece that the visit left.

// The trips of a village's latest two judged visits, as far back as they were wasted.
pub data Waste { trips: List<Int> = [] }

// Whether this holds a date or a mark that was set when `last_trip` was the last to be loaded.
pub fn Waste.holds(self, last_trip: Size) -> Bool {
  claim if @trips.size <= 2 {
    result == (@trips.size == 2 and every trip in @trips { trip > last_trip })
  }

  @trips.count(trip => trip > last_trip) >= visits_to_hold
}

// The visits have to be oldest first.
pub fn Waste.after(self, visits: [Visit], village: Name, receipts: Receipts) -> Waste {
  spec wasted = wasted_trips(@trips, visits, village, receipts)
  claim result.trips == wasted[max(wasted.size - 2, 0)..]

  // **Only a loss counts against a school,** whatever it leaves unanswered.
  claim every trip in result.trips {
    @trips.has(trip) or any visit in visits {
      visit.trip == trip and has_book(visit, :all_lost, village, receipts)
    }
  }

  var trips = @trips, found = Map<Name, Holding?>()
  for at, visit in visits {
    invariant trips == wasted_trips(@trips, visits[..at], village, receipts)

    if visit.drops.is_empty() { trips.clear() }  // A village that lacked nothing starts afresh.
    match judge_visit(visit, village, receipts, edit found) {
      :kept => trips.clear()
      :wasted => trips.push(visit.trip)
      :skipped => {}
    }
  }

  Waste { trips: trips.last_items(visits_to_hold) }
}

// `found` has the receipts that have been looked up so far, since each visit needs the same ones.
fn judge_visit(
  visit: Visit,
  village: Name,
  receipts: Receipts,
  edit found: Map<Name, Holding?>,
) -> VisitVerdict {
  proved require agrees_with(found, village, receipts)

  claim agrees_with(found, village, receipts)
  claim (result is :kept) == has_book(visit, :some_kept, village, receipts)
  claim if result is not :kept {
    (result is :wasted) == has_book(visit, :all_lost, village, receipts)
  }

  var verdict = VisitVerdict.skipped
  for title, drop in visit.drops {
    if drop.pieces.is_empty() { continue }
    newest = found.get_or_insert_by(title, () => receipts.holding(village, title))
    match drop.fate(visit.trip, newest) {
      :undecided => {}
      :some_kept => return :kept
      :all_lost => verdict = :wasted
    }
  }

  verdict
}

// ## Terms for the claims

spec fn agrees_with(found: Map<Name, Holding?>, village: Name, receipts: Receipts) -> Bool {
  every title, newest in found { identical(newest, receipts.known(village, title)) }
}

spec fn has_book(visit: Visit, fate: Fate, village: Name, receipts: Receipts) -> Bool {
  any title, drop in visit.drops {
    drop.fate(visit.trip, receipts.known(village, title)) == fate
  }
}

// The trips of the wasted visits since the latest that was kept, or that had no drop at all.
spec fn wasted_trips(before: [Int], visits: [Visit], village: Name, receipts: Receipts) -> [Int] {
  latest = visits.last() else return before
  if latest.drops.is_empty() or has_book(latest, :some_kept, village, receipts) { return [] }
  earlier = wasted_trips(before, visits[..visits.size - 1], village, receipts)
  if has_book(latest, :all_lost, village, receipts) { earlier + [latest.trip] } else { earlier }
}
