// Judges each visit as a whole, so that a school that keeps nothing can't escape its holds by
// asking for new books.
import ./names { Name }
import ./needs { Fate, Visit }
import ./receipts { Holding, Receipts }

const visits_to_hold = 2

// The trips of a village's latest two judged visits, as far back as they were wasted.
pub data Waste { trips: List<Int> = [] }

// Whether this holds a date or a mark that was set when `last_trip` was the last to be loaded.
pub fn Waste.holds(self, last_trip: Size) -> Bool {
  @trips.count(trip => trip > last_trip) >= visits_to_hold
}

// The visits have to be oldest first.
pub fn Waste.after(self, visits: [Visit], village: Name, receipts: Receipts) -> Waste {
  var trips = @trips, found = Map<Name, Holding?>()
  for visit in visits {
    if visit.drops.is_empty() { trips.clear() }  // A village that lacked nothing starts afresh.
    match fate_of(visit, village, receipts, edit found) {
      :undecided => {}
      :some_kept => trips.clear()
      :all_lost => trips.push(visit.trip)
    }
  }

  Waste { trips: trips.last_items(visits_to_hold) }
}

// `found` has the receipts that have been looked up so far, since each visit needs the same ones.
fn fate_of(
  visit: Visit,
  village: Name,
  receipts: Receipts,
  edit found: Map<Name, Holding?>,
) -> Fate {
  var fate = Fate.undecided
  for title, drop in visit.drops {
    if drop.pieces.is_empty() { continue }
    newest = found.get_or_insert_by(title, () => receipts.holding(village, title))
    match drop.fate(visit.trip, newest) {
      :undecided => {}
      :some_kept => return :some_kept
      :all_lost => fate = :all_lost
    }
  }

  fate
}
