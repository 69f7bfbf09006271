// Chooses the pieces for a card. The best choice is a knapsack problem, so this is a greedy one.
import ./books { ByteCount }
import ./card { Card }
import ./demands { are_missing_from, Demand, demands_for }
import ./fair_loads {
  adds_only_lacked, agree_on_books, has_only_dated_or_far, has_only_missing, has_only_wanted_books,
  is_far_turn, is_full_of_missing, serves_dates_first, serves_far_early, serves_missing_first,
}
import ./loose_pieces { add_most_wanted }
import ./names { Name }
import ./needs { Need }
import ./turns { take_turns }
import ./whole_books { finish_books }

const long_wait = 2  // in visits to the village

pub fn fill_card(capacity: ByteCount, wanted: [Need]) -> Card {
  proved require agree_on_books(wanted)

  claim result.used <= capacity and result.capacity == capacity

  // No piece is measured as if it were another book's.
  claim has_only_wanted_books(wanted, result)

  // No room is wasted. Someone lacks each piece that goes, and none that's left behind would fit.
  claim every title: Name, piece: Int {
    if result.has(title, piece) {
      any need in wanted { need.title == title and need.lacks(piece) }
    }
  }

  claim every need in wanted {
    every piece: Int {
      if need.lacks(piece) { not result.can_add(need.title, need.book, piece) }
    }
  }

  // **An awaited piece never takes the room of a missing one,** as those are all chosen first.
  claim serves_missing_first(wanted, result)

  // **A date that isn't held never loses room to a later date, or to a request with none.**
  claim serves_dates_first(wanted, result)

  // **A far request loses room only to dates and to other far requests.**
  claim serves_far_early(wanted, result)

  // These are the six steps that README.md gives.
  var load = Card(capacity)
  missing = demands_for(wanted, need => need.missing())
  serve_dates(edit load, wanted)
  serve_far(edit load, wanted)
  serve_longest_waits(edit load, wanted)
  finish_books(edit load, missing)
  add_other_missing(edit load, wanted, missing)
  repeat_awaited(edit load, wanted)
  load
}

fn serve_dates(edit load: Card, wanted: [Need]) {
  proved require load.cargo.is_empty()

  claim load.capacity == old load.capacity
  claim has_only_wanted_books(wanted, load) and has_only_missing(wanted, load)
  claim serves_dates_first(wanted, load)
  claim has_only_dated_or_far(wanted, load)

  take_turns(edit load, wanted, :dates)
}

fn serve_far(edit load: Card, wanted: [Need]) {
  proved require has_only_wanted_books(wanted, load) and has_only_dated_or_far(wanted, load)

  claim is_far_turn(wanted, load)
  claim load.has_all(old load) and load.capacity == old load.capacity

  take_turns(edit load, wanted, :far_villages)
}

// Small books would always beat a large one, so the longest waits get half of the room that's left.
// The last piece may go past the middle, or one that's larger than half would never get its turn.
fn serve_longest_waits(edit load: Card, wanted: [Need]) {
  proved require has_only_wanted_books(wanted, load) and has_only_missing(wanted, load)

  claim has_only_wanted_books(wanted, load)
  claim has_only_missing(wanted, load)
  claim load.has_all(old load) and load.capacity == old load.capacity

  used_before = load.used
  waiting = wanted.filter(need => need.trips_waited >= long_wait)
  for need in waiting.sorted_by(each => -each.trips_waited) {
    for pieces in [need.surely_missing(), need.perhaps_missing()] {
      for piece in pieces.iter() {
        prove need.misses(piece)
        if load.used - used_before >= load.room() { return }
        load.add(need.title, need.book, piece)
      }
    }
  }
}

fn add_other_missing(edit load: Card, wanted: [Need], missing: [Demand]) {
  proved require agree_on_books(wanted) and are_missing_from(missing, wanted)
  proved require has_only_wanted_books(wanted, load) and has_only_missing(wanted, load)

  claim is_full_of_missing(wanted, load)
  claim load.has_all(old load) and load.capacity == old load.capacity

  // Overdue pieces come second, or a silent village would get the start of a long book forever.
  add_most_wanted(edit load, demands_for(wanted, need => need.surely_missing()))
  add_most_wanted(edit load, missing)
}

// Spare room costs nothing, so it carries awaited pieces again, in case they were lost.
fn repeat_awaited(edit load: Card, wanted: [Need]) {
  proved require agree_on_books(wanted) and is_full_of_missing(wanted, load)

  claim has_only_wanted_books(wanted, load) and adds_only_lacked(wanted, old load, load)
  claim every need in wanted {
    every piece: Int {
      if need.lacks(piece) { not load.can_add(need.title, need.book, piece) }
    }
  }

  take_turns(edit load, wanted, :spare_room)
  unconfirmed = demands_for(wanted, need => need.unconfirmed())
  finish_books(edit load, unconfirmed)
  add_most_wanted(edit load, unconfirmed)
}
