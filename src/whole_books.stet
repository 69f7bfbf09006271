// Chooses the books that a card can finish.
import ./card { Card }
import ./demands { adds_only, Demand }

// Filling one gap takes this many more bytes, and finishes the book at this many stops.
data Offer { demand_index: Size, gap_index: Size, bytes: Int, finished: Int }

// Fewer bytes for each finished book is better. In a tie, the earlier request wins.
fn Offer.beats(self, other: Offer) -> Bool {
  (@bytes * other.finished, @demand_index) < (other.bytes * @finished, other.demand_index)
}

// Half a book can't be read, so this fills whole gaps, cheapest first, until none fits.
pub fn finish_books(edit load: Card, demands: [Demand]) {
  claim adds_only(demands, old load, load)

  // The heap has one offer at most for each book, since taking one changes that book's others.
  var offers = Heap<Offer>()
  for index in 0..demands.size {
    if best_offer(load, demands, index) is some(offer) { offers.push(offer, Offer.beats) }
  }

  while offers.pop(Offer.beats) is some(offer) {
    demand = demands[offer.demand_index]
    if offer.bytes <= load.room() {
      load.add_pieces(demand.title, demand.book, demand.gaps[offer.gap_index])
    }

    if best_offer(load, demands, offer.demand_index) is some(next) {
      offers.push(next, Offer.beats)
    }
  }
}

fn best_offer(load: Card, demands: [Demand], index: Size) -> Offer? {
  demand = demands[index]
  loaded = load.pieces_of(demand.title)
  var gaps = copy demand.gaps, best: Offer? = none
  for edit gap in gaps { gap.remove_all(loaded) }

  already_finished = gaps.count(gap => gap.is_empty())
  for at, gap in gaps {
    bytes = demand.book.size_of(gap)
    if gap.is_empty() or bytes > load.room() { continue }
    finished = gaps.count(other => gap.has_all(other)) - already_finished
    offer = Offer { demand_index: index, gap_index: at, bytes, finished }
    if best is some(leader) and not offer.beats(leader) { continue }
    best = offer
  }

  best
}
