// Chooses the pieces for a card. The best choice is a knapsack problem, so this is a greedy one.
import ./books { ByteCount }
import ./card { Card }
import ./dates { DueDate }
import ./demands { demands_for }
import ./fair_loads {
  adds_only_lacked, agree_on_books, has_had_turn, has_no_room_for, has_only_dated_or_far,
  has_only_due_by, has_only_missing, has_only_wanted_books, is_far_turn, is_turn_of,
  serves_dates_first, serves_far_early,
}
import ./loose_pieces { add_most_wanted }
import ./names { Name }
import ./needs { Need }
import ./whole_books { finish_books }

const long_wait = 2  // in visits to the village

pub fn fill_card(capacity: ByteCount, wanted: [Need]) -> Card {
  proved require agree_on_books(wanted)

  claim result.used <= capacity and result.capacity == capacity

  // No piece is measured as if it were another book's.
  claim has_only_wanted_books(wanted, result)

  // No room is wasted. Someone lacks each piece that goes, and none that's left behind would fit.
  claim every title: Name, piece: Int {
    if result.has(title, piece) {
      any need in wanted { need.title == title and need.lacks(piece) }
    }
  }

  claim every need in wanted {
    every piece: Int {
      if need.lacks(piece) { not result.can_add(need.title, need.book, piece) }
    }
  }

  // **An awaited piece never takes the room of a missing one,** as those are all chosen first.
  claim result.has_all(load_missing(capacity, wanted))

  // **A date that isn't held never loses room to a later date, or to a request with none.**
  claim serves_dates_first(wanted, result)

  // **A far request loses room only to dates and to other far requests.**
  claim serves_far_early(wanted, result)

  var load = load_missing(capacity, wanted)

  // Spare room costs nothing, so it carries awaited pieces again, in case they were lost.
  repeat_dated(edit load, wanted)
  unconfirmed = demands_for(wanted, need => need.unconfirmed())
  finish_books(edit load, unconfirmed)
  add_most_wanted(edit load, unconfirmed)
  load
}

// Fills the card as if every awaited piece had arrived.
fn load_missing(capacity: ByteCount, wanted: [Need]) -> Card {
  proved require agree_on_books(wanted)

  claim result.capacity == capacity and has_only_wanted_books(wanted, result)

  // It has only missing pieces, and has no room for any other missing piece.
  claim has_only_missing(wanted, result)
  claim every need in wanted {
    every piece: Int {
      if need.misses(piece) { not result.can_add(need.title, need.book, piece) }
    }
  }

  claim result.has_all(load_dated(capacity, wanted))
  claim serves_far_early(wanted, result)

  var load = load_dated(capacity, wanted)
  serve_far(edit load, wanted)
  serve_longest_waits(edit load, wanted)

  missing = demands_for(wanted, need => need.missing())
  finish_books(edit load, missing)
  prove has_only_wanted_books(wanted, load)
  prove has_only_missing(wanted, load)

  // Overdue pieces come second, or a silent village would get the start of a long book forever.
  add_most_wanted(edit load, demands_for(wanted, need => need.surely_missing()))
  prove has_only_missing(wanted, load)
  add_most_wanted(edit load, missing)
  load
}

// ## Dates

// A dated request's place in line, with the bytes that it has to send and its index in `wanted`.
data Turn { date: DueDate, bytes: Int, need_index: Size }

// Each dated request in turn takes those of its surely missing pieces that fit.
fn load_dated(capacity: ByteCount, wanted: [Need]) -> Card {
  claim result.capacity == capacity
  claim has_only_wanted_books(wanted, result) and has_only_missing(wanted, result)
  claim serves_dates_first(wanted, result)
  claim has_only_dated_or_far(wanted, result)

  var load = Card(capacity)
  turns = earliest_first(wanted, favors_far: true)
  for at, turn in turns {
    invariant has_only_wanted_books(wanted, load) and has_only_missing(wanted, load)
    invariant every later in turns[at..] { has_only_due_by(later.date, wanted, load) }
    invariant every done in turns[..at] {
      has_had_turn(wanted[done.need_index], done.date, wanted, load)
    }

    need = wanted[turn.need_index]
    load.add_pieces(need.title, need.book, need.surely_missing())
    prove has_only_due_by(turn.date, wanted, load)
    prove is_turn_of(need, turn.date, wanted, load)
  }

  load
}

// No missing piece fits by now, so this adds only awaited ones.
fn repeat_dated(edit load: Card, wanted: [Need]) {
  claim adds_only_lacked(wanted, old load, load)

  for turn in earliest_first(wanted, favors_far: false) {
    invariant adds_only_lacked(wanted, old load, load)

    need = wanted[turn.need_index]
    load.add_pieces(need.title, need.book, need.unconfirmed())
  }
}

// On equal dates, far requests go first if they're favored, and then the one with less to send. In
// a tie, the earlier request wins.
fn earliest_first(wanted: [Need], favors_far: Bool) -> List<Turn> {
  claim every turn in result { wanted.get(turn.need_index)?.planned_date() == turn.date }
  claim every index, need in wanted {
    if need.planned_date() is not none {
      any turn in result { turn.need_index == index }
    }
  }

  claim every later in 0..result.size {
    every earlier in 0..later { result[earlier].date <= result[later].date }
  }

  var turns = List<Turn>()
  for index, need in wanted {
    date = need.planned_date() else continue
    turns.push(Turn { date, bytes: need.book.size_of(need.surely_missing()), need_index: index })
  }

  turns.sort_by(
    turn => (turn.date, favors_far and not wanted[turn.need_index].is_planned_as_far(), turn.bytes)
  )
  turns
}

// ## Far villages

// A far request's place in line, with the bytes that it has to send and its index in `wanted`.
data FarTurn { bytes: Int, need_index: Size }

// Each far request in turn takes those of its surely missing pieces that fit.
fn serve_far(edit load: Card, wanted: [Need]) {
  proved require has_only_wanted_books(wanted, load) and has_only_dated_or_far(wanted, load)

  claim is_far_turn(wanted, load)
  claim load.has_all(old load) and load.capacity == old load.capacity

  turns = smallest_far_first(wanted)
  for at, turn in turns {
    invariant has_only_wanted_books(wanted, load) and has_only_dated_or_far(wanted, load)
    invariant every done in turns[..at] { has_no_room_for(wanted[done.need_index], load) }

    need = wanted[turn.need_index]
    load.add_pieces(need.title, need.book, need.surely_missing())
  }
}

// In a tie, the earlier request wins.
fn smallest_far_first(wanted: [Need]) -> List<FarTurn> {
  claim every turn in result { wanted.get(turn.need_index)?.is_planned_as_far() == true }
  claim every index, need in wanted {
    if need.is_planned_as_far() {
      any turn in result { turn.need_index == index }
    }
  }

  var turns = List<FarTurn>()
  for index, need in wanted {
    if need.is_planned_as_far() {
      turns.push(FarTurn { bytes: need.book.size_of(need.surely_missing()), need_index: index })
    }
  }

  turns.sort_by(turn => turn.bytes)
  turns
}

// ## Long waits

// Small books would always beat a large one, so the longest waits get half of the room that's left.
// The last piece may go past the middle, or one that's larger than half would never get its turn.
fn serve_longest_waits(edit load: Card, wanted: [Need]) {
  proved require has_only_wanted_books(wanted, load) and has_only_missing(wanted, load)

  claim has_only_wanted_books(wanted, load)
  claim has_only_missing(wanted, load)
  claim load.has_all(old load) and load.capacity == old load.capacity

  used_before = load.used
  waiting = wanted.filter(need => need.trips_waited >= long_wait)
  for need in waiting.sorted_by(each => -each.trips_waited) {
    for pieces in [need.surely_missing(), need.perhaps_missing()] {
      for piece in pieces.iter() {
        prove need.misses(piece)
        if load.used - used_before >= load.room() { return }
        load.add(need.title, need.book, piece)
      }
    }
  }
}
