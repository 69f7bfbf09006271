// What the planner's claims ask of a load, given the requests on its route. None of it runs.
import ./books { Book }
import ./card { Card }
import ./dates { DueDate }
import ./names { Name }
import ./needs { Need }

pub spec fn is_asked_for(title: Name, book: Book, wanted: [Need]) -> Bool {
  any need in wanted { need.title == title and need.book == book }
}

pub spec fn has_only_wanted_books(wanted: [Need], load: Card) -> Bool {
  every title, part in load.cargo { is_asked_for(title, part.book, wanted) }
}

// The catalog has one book for each title.
pub spec fn agree_on_books(wanted: [Need]) -> Bool {
  every a in wanted {
    every b in wanted { a.title != b.title or a.book == b.book }
  }
}

pub spec fn has_only_missing(wanted: [Need], load: Card) -> Bool {
  every title: Name, piece: Int {
    if load.has(title, piece) {
      any need in wanted { need.title == title and need.misses(piece) }
    }
  }
}

// Whether `part` has only missing pieces, and has no room for any other missing piece.
pub spec fn is_full_of_missing(wanted: [Need], part: Card) -> Bool {
  has_only_wanted_books(wanted, part) and has_only_missing(wanted, part) and every need in wanted {
    every piece: Int {
      if need.misses(piece) { not part.can_add(need.title, need.book, piece) }
    }
  }
}

pub spec fn serves_missing_first(wanted: [Need], load: Card) -> Bool {
  any part: Card {
    is_full_of_missing(wanted, part) and part.capacity == load.capacity and load.has_all(part)
  }
}

pub spec fn has_only_due_by(date: DueDate, wanted: [Need], load: Card) -> Bool {
  every title: Name, piece: Int {
    if load.has(title, piece) {
      any need in wanted {
        need.title == title and need.is_due_by(date) and need.surely_misses(piece)
      }
    }
  }
}

// Whether `part` has only what this date or earlier ones surely miss, and even so has no room for
// another of the pieces that this request surely misses.
pub spec fn is_turn_of(need: Need, date: DueDate, wanted: [Need], part: Card) -> Bool {
  has_only_wanted_books(wanted, part) and has_only_due_by(date, wanted, part) and every piece: Int {
    if need.surely_misses(piece) { not part.can_add(need.title, need.book, piece) }
  }
}

pub spec fn has_had_turn(need: Need, date: DueDate, wanted: [Need], load: Card) -> Bool {
  any part: Card {
    is_turn_of(need, date, wanted, part) and part.capacity == load.capacity and load.has_all(part)
  }
}

pub spec fn serves_dates_first(wanted: [Need], load: Card) -> Bool {
  every need in wanted {
    if not need.is_date_held and need.due is some(date) { has_had_turn(need, date, wanted, load) }
  }
}

pub spec fn has_only_dated_or_far(wanted: [Need], load: Card) -> Bool {
  every title: Name, piece: Int {
    if load.has(title, piece) {
      any need in wanted {
        need.title == title
          and ((need.is_far and not need.is_mark_held)
            or (need.due is not none and not need.is_date_held))
          and need.surely_misses(piece)
      }
    }
  }
}

spec fn has_no_room_for(need: Need, load: Card) -> Bool {
  every piece: Int {
    if need.surely_misses(piece) { not load.can_add(need.title, need.book, piece) }
  }
}

// Whether `part` has only what dated or far requests surely miss, and even so has no room for
// another of the pieces that a far request surely misses.
pub spec fn is_far_turn(wanted: [Need], part: Card) -> Bool {
  has_only_wanted_books(wanted, part)
    and has_only_dated_or_far(wanted, part)
    and every need in wanted {
      if need.is_far and not need.is_mark_held { has_no_room_for(need, part) }
    }
}

pub spec fn serves_far_early(wanted: [Need], load: Card) -> Bool {
  any part: Card {
    is_far_turn(wanted, part) and part.capacity == load.capacity and load.has_all(part)
  }
}

// Whether the card has lost nothing, and gained only books and pieces that someone lacks.
pub spec fn adds_only_lacked(wanted: [Need], before: Card, after: Card) -> Bool {
  has_right_books = every title, part in after.cargo {
    before.cargo.get(title)?.book == part.book or is_asked_for(title, part.book, wanted)
  }

  has_right_pieces = every title: Name, piece: Int {
    if after.has(title, piece) and not before.has(title, piece) {
      any need in wanted { need.title == title and need.lacks(piece) }
    }
  }

  after.capacity == before.capacity
    and after.has_all(before)
    and has_right_books
    and has_right_pieces
}
