// The requests on a route, gathered by book so that villages can share pieces.
import bitset { BitSet }
import ./books { Book }
import ./card { Card }
import ./fair_loads { is_asked_for }
import ./names { Name }
import ./needs { Need }

// A book, with a gap for each village that wants it. A gap is the pieces that one village lacks.
pub data Demand { title: Name, book: Book, gaps: List<BitSet> = [] }

pub fn demands_for(wanted: [Need], gap_of: fn(Need) -> BitSet) -> List<Demand> {
  claim every demand in result { is_asked_for(demand.title, demand.book, wanted) }
  claim every need in wanted {
    any demand in result { demand.title == need.title }
  }

  claim every demand in result {
    every piece: Int {
      demand.wants(piece)
        == any need in wanted { need.title == demand.title and gap_of(need).has(piece) }
    }
  }

  var demands = Map<Name, Demand>()
  for at, need in wanted {
    invariant every done in wanted[..at] { demands.has(done.title) }
    invariant every title, each in demands {
      each.title == title and is_asked_for(title, each.book, wanted)
    }

    invariant every title, each in demands {
      every piece: Int {
        each.wants(piece)
          == any done in wanted[..at] { done.title == title and gap_of(done).has(piece) }
      }
    }

    edit demand = demands.get_or_insert(need.title, Demand { title: need.title, book: need.book })
    demand.gaps.push(gap_of(need))
  }

  demands.values()
}

// Groups the wanted pieces by how many villages want them.
pub fn Demand.pieces_by_popularity(self) -> Map<Int, BitSet> {
  claim every _, group in result {
    every piece: Int {
      if group.has(piece) { @wants(piece) }
    }
  }

  claim every piece: Int {
    if @wants(piece) {
      any _, group in result { group.has(piece) }
    }
  }

  var counts = List.filled(@book.piece_count(), 0), groups = Map<Int, BitSet>()
  for at, gap in @gaps {
    invariant every n: Int {
      (counts.get(n) else 0) >= 0
        and ((counts.get(n) else 0) > 0) == any done in @gaps[..at] { done.has(n) }
    }

    spec before = counts
    for piece in gap.iter() {
      invariant every n: Int {
        (counts.get(n) else 0)
          == (before.get(n) else 0) + if gap.has(n) and not _rest.has(n) { 1 } else { 0 }
      }

      counts[piece] += 1
    }
  }

  for piece, count in counts {
    invariant every n in 0..piece {
      if counts[n] > 0 { groups.get(counts[n]) is some(group) and group.has(n) }
    }

    if count > 0 { groups.get_or_insert(count, BitSet()).add(piece) }
  }

  groups
}

// ## Terms for the claims

pub spec fn Demand.wants(self, piece: Int) -> Bool {
  any gap in @gaps { gap.has(piece) }
}

// Whether the demands are for just the pieces that these requests miss.
pub spec fn are_missing_from(demands: [Demand], wanted: [Need]) -> Bool {
  has_every_book = every need in wanted {
    any demand in demands { demand.title == need.title }
  }

  has_every_book and every demand in demands {
    is_asked_for(demand.title, demand.book, wanted) and every piece: Int {
      demand.wants(piece)
        == any need in wanted { need.title == demand.title and need.misses(piece) }
    }
  }
}

// Whether the card has lost nothing, and gained only books and pieces that are in demand.
pub spec fn adds_only(demands: [Demand], before: Card, after: Card) -> Bool {
  has_right_books = every title, part in after.cargo {
    before.cargo.get(title)?.book == part.book
      or any demand in demands { demand.title == title and demand.book == part.book }
  }

  has_right_pieces = every title: Name, piece: Int {
    if after.has(title, piece) and not before.has(title, piece) {
      any demand in demands { demand.title == title and demand.wants(piece) }
    }
  }

  after.capacity == before.capacity
    and after.has_all(before)
    and has_right_books
    and has_right_pieces
}
