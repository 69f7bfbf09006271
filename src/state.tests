// These tests break the store's rules on purpose. No command can, so nothing else would notice if a
// rule were weakened. receipts.tests and trips.tests do the same for their own tables.
import bitset { BitSet }
import ./helpers { Library }
import ./receipts { Stamp }

fn is_allowed(change: fn(edit State)) -> Bool {
  var library = Library {}
  library.tell(["BOOK atlas 450 100", "VILLAGE gloria", "LOAD 1 300 gloria"])
  var after = copy library.state, tx = saved_state.fake_tx("", library.now)
  change(edit after)
  saved_state.run_rules(library.state, after, edit tx)
  tx.broken_rule is none
}

test "a book is never cut again or removed" {
  book = Book { bytes: 450, piece_bytes: 50 }
  expect is_allowed(state => state.books.put("poems", book))
  expect not is_allowed(state => state.books.put("atlas", book))
  expect not is_allowed(state => state.books.remove("atlas"))
}

test "a village is never removed" {
  expect is_allowed(state => state.villages.put("gloria", Village { wants: ["atlas"] }))
  expect not is_allowed(state => state.villages.remove("gloria"))
}

test "no receipt is from a trip that's still to come" {
  trip = each(0, 1, 2)
  holding = Holding { stamp: Stamp { trip, serial: 1 }, pieces: BitSet() }
  expect is_allowed(state => { _ = state.receipts.record("gloria", "atlas", holding) })
    == (trip <= 1)
}

test "the trips never start again from 1" { expect not is_allowed(state => state.trips = Trips()) }
