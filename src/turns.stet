// Serves dated or far requests one at a time, each in its turn.
import bitset { BitSet }
import ./card { Card }
import ./dates { DueDate }
import ./fair_loads {
  has_had_turn, has_only_due_by, has_only_wanted_books, is_turn_of, serves_dates_first,
}
import ./names { Name }
import ./needs { Need }

// The steps of the planner in which requests take turns.
pub type Round = dates | far_villages | spare_room

fn Round.includes(self, need: Need) -> Bool {
  match self {
    :dates | :spare_room => need.planned_date() is not none
    :far_villages => need.is_planned_as_far()
  }
}

fn Round.pieces_for(self, need: Need) -> BitSet {
  match self {
    :dates | :far_villages => need.surely_missing()
    :spare_room => need.unconfirmed()  // No missing piece fits by now, so only awaited ones go.
  }
}

// Each request in turn takes those of its pieces that fit.
pub fn take_turns(edit load: Card, wanted: [Need], round: Round) {
  proved require has_only_wanted_books(wanted, load)

  claim has_only_wanted_books(wanted, load)
  claim load.has_all(old load) and load.capacity == old load.capacity

  // Only this round's pieces are added, and none of them is left behind if it fits.
  claim round.adds_only_its_own(wanted, old load, load)
  claim every need in wanted {
    if round.includes(need) { round.has_served(need, load) }
  }

  spec dates_go_first = round is :dates and (old load).cargo.is_empty()
  claim if dates_go_first { serves_dates_first(wanted, load) }

  turns = line_up(wanted, round)
  for at, turn in turns {
    invariant has_only_wanted_books(wanted, load)
      and round.adds_only_its_own(wanted, old load, load)
    invariant every done in turns[..at] { round.has_served(wanted[done.need_index], load) }
    invariant if dates_go_first {
      every later in turns[at..] { has_only_due_by(later.date, wanted, load) }
    }

    invariant if dates_go_first {
      every done in turns[..at] {
        has_had_turn(wanted[done.need_index], done.date, wanted, load)
      }
    }

    need = wanted[turn.need_index]
    load.add_pieces(need.title, need.book, round.pieces_for(need))
    prove if dates_go_first { has_only_due_by(turn.date, wanted, load) }
    prove if dates_go_first { is_turn_of(need, turn.date, wanted, load) }
  }
}

// What decides a request's place in line. A date or a mark that's held doesn't count, and `bytes`
// is the size of its surely missing pieces, even if some are on the card already.
data Turn { need_index: Size, date: DueDate, has_open_mark: Bool, bytes: Int }

// Only the far villages' round has requests with no date, and it pays no heed to dates.
const undated: DueDate = dates.parse("2099-12-31") else panic("that's a real day")

// In a tie, the earlier request wins.
fn line_up(wanted: [Need], round: Round) -> List<Turn> {
  claim every turn in result {
    wanted.get(turn.need_index) is some(need)
      and round.includes(need)
      and turn.date == (need.planned_date() else undated)
  }

  claim every index, need in wanted {
    if round.includes(need) {
      any turn in result { turn.need_index == index }
    }
  }

  claim if round is not :far_villages {
    every later in 0..result.size {
      every earlier in 0..later { result[earlier].date <= result[later].date }
    }
  }

  var turns = List<Turn>()
  for need_index, need in wanted {
    if not round.includes(need) { continue }
    turns.push(Turn {
      need_index,
      date: need.planned_date() else undated,
      has_open_mark: need.is_planned_as_far(),
      bytes: need.book.size_of(need.surely_missing()),
    })
  }

  match round {
    :dates => turns.sort_by(turn => (turn.date, not turn.has_open_mark, turn.bytes))
    :far_villages => turns.sort_by(turn => turn.bytes)
    // A mark only hurries pieces that a village surely lacks, and awaited ones are probably there.
    :spare_room => turns.sort_by(turn => (turn.date, turn.bytes))
  }

  turns
}

// ## Terms for the claims

spec fn Round.adds_only_its_own(self, wanted: [Need], before: Card, after: Card) -> Bool {
  every title: Name, piece: Int {
    if after.has(title, piece) and not before.has(title, piece) {
      any need in wanted {
        need.title == title and @includes(need) and @pieces_for(need).has(piece)
      }
    }
  }
}

spec fn Round.has_served(self, need: Need, load: Card) -> Bool {
  load.is_full_for(need.title, need.book, @pieces_for(need))
}
