// Chooses single pieces, for the room in which no book can be finished.
import bitset { BitSet }
import ./card { Card }
import ./demands { adds_only, Demand }

// The pieces of one book that the same number of villages want.
data Batch { demand_index: Size, villages: Int, pieces: BitSet }

// Adds every piece that still fits, starting with those that the most villages want.
pub fn add_most_wanted(edit load: Card, demands: [Demand]) {
  claim adds_only(demands, old load, load)
  claim every demand in demands {
    every piece: Int {
      if demand.wants(piece) { not load.can_add(demand.title, demand.book, piece) }
    }
  }

  batches = most_wanted_first(demands)
  for at, batch in batches {
    invariant every done in batches[..at] {
      served = demands[done.demand_index]
      load.is_full_for(served.title, served.book, done.pieces)
    }

    demand = demands[batch.demand_index]
    load.add_pieces(demand.title, demand.book, batch.pieces)
  }
}

fn most_wanted_first(demands: [Demand]) -> List<Batch> {
  claim every batch in result { batch.is_part_of(demands) }
  claim every index, demand in demands { covers(result, index, demand) }

  var batches = List<Batch>()
  for index, demand in demands {
    invariant every done in 0..index { covers(batches, done, demands[done]) }

    more = demand.pieces_by_popularity()
      .map((villages, pieces) => Batch { demand_index: index, villages, pieces })
    batches += more
  }

  batches.sort_by(batch => -batch.villages)
  batches
}

// ## Terms for the claims

spec fn Batch.is_part_of(self, demands: [Demand]) -> Bool {
  @demand_index < demands.size and every piece: Int {
    if @pieces.has(piece) { demands[@demand_index].wants(piece) }
  }
}

spec fn covers(batches: [Batch], index: Int, demand: Demand) -> Bool {
  every piece: Int {
    if demand.wants(piece) {
      any batch in batches { batch.demand_index == index and batch.pieces.has(piece) }
    }
  }
}
