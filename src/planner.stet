// Chooses the pieces for a card. The best choice is a knapsack problem, so this is a greedy one.
import bitset { BitSet }
import ./books { Book, ByteCount }
import ./card { Card }
import ./names { Name }
import ./needs { Need }

const long_wait = 2  // in visits to the village

pub spec fn is_asked_for(title: Name, book: Book, wanted: [Need]) -> Bool {
  any need in wanted { need.title == title and need.book == book }
}

spec fn has_only(wanted: [Need], load: Card) -> Bool {
  every title, part in load.cargo { is_asked_for(title, part.book, wanted) }
}

pub fn fill_card(capacity: ByteCount, wanted: [Need]) -> Card {
  claim result.used <= capacity

  // No piece is measured as if it were another book's.
  claim has_only(wanted, result)

  var load = Card(capacity)
  serve_longest_waits(edit load, wanted)
  prove has_only(wanted, load)

  missing = demands_for(wanted, need => need.missing())
  finish_books(edit load, missing)
  prove has_only(wanted, load)

  // Overdue pieces come second, or a silent village would get the start of a long book forever.
  add_most_wanted(edit load, demands_for(wanted, need => need.surely_missing()))
  prove has_only(wanted, load)
  add_most_wanted(edit load, missing)
  prove has_only(wanted, load)

  // Spare room costs nothing, so it carries awaited pieces again, in case they were lost.
  unconfirmed = demands_for(wanted, need => need.unconfirmed())
  finish_books(edit load, unconfirmed)
  prove has_only(wanted, load)
  add_most_wanted(edit load, unconfirmed)
  load
}

// A book, with a gap for each village that wants it. A gap is the pieces that one village lacks.
data Demand { title: Name, book: Book, gaps: List<BitSet> = [] }

// Whether each book that's new on the card is one of the demands'.
spec fn adds_only(demands: [Demand], before: Card, after: Card) -> Bool {
  every title, part in after.cargo {
    before.cargo.get(title)?.book == part.book
      or any demand in demands { demand.title == title and demand.book == part.book }
  }
}

fn demands_for(wanted: [Need], gap_of: fn(Need) -> BitSet) -> List<Demand> {
  claim every demand in result { is_asked_for(demand.title, demand.book, wanted) }

  var demands = Map<Name, Demand>()
  for need in wanted {
    edit demand = demands.get_or_insert(need.title, Demand { title: need.title, book: need.book })
    demand.gaps.push(gap_of(need))
  }

  demands.values()
}

// ## Long waits

// Small books would always beat a large one, so the longest waits get the first half of the card.
// The last piece may go past the middle, or one that's larger than half would never get its turn.
fn serve_longest_waits(edit load: Card, wanted: [Need]) {
  claim if has_only(wanted, old load) { has_only(wanted, load) }

  waiting = wanted.filter(need => need.trips_waited >= long_wait)
  for need in waiting.sorted_by(each => -each.trips_waited) {
    for piece in need.surely_missing().iter() {
      if load.used >= load.room() { return }
      load.add(need.title, need.book, piece)
    }
  }
}

// ## Whole books

// Filling one gap takes this many more bytes, and finishes the book at this many stops.
data Offer { demand: Size, gap: Size, bytes: Int, finished: Int }

// Fewer bytes for each finished book is better. In a tie, the earlier request wins.
fn Offer.beats(self, other: Offer) -> Bool {
  (@bytes * other.finished, @demand) < (other.bytes * @finished, other.demand)
}

// Half a book can't be read, so this fills whole gaps, cheapest first, until none fits.
fn finish_books(edit load: Card, demands: [Demand]) {
  claim adds_only(demands, old load, load)

  // The heap has one offer at most for each book, since taking one changes that book's others.
  var offers = Heap<Offer>()
  for index in 0..demands.size {
    if best_offer(load, demands, index) is some(offer) { offers.push(offer, Offer.beats) }
  }

  while offers.pop(Offer.beats) is some(offer) {
    demand = demands[offer.demand]
    if offer.bytes <= load.room() {
      for piece in demand.gaps[offer.gap].iter() { load.add(demand.title, demand.book, piece) }
    }

    if best_offer(load, demands, offer.demand) is some(next) { offers.push(next, Offer.beats) }
  }
}

fn best_offer(load: Card, demands: [Demand], index: Size) -> Offer? {
  demand = demands[index]
  loaded = load.pieces_of(demand.title)
  var gaps = copy demand.gaps, best: Offer? = none
  for edit gap in gaps { gap.remove_all(loaded) }

  already_finished = gaps.count(gap => gap.is_empty())
  for at, gap in gaps {
    bytes = demand.book.size_of(gap)
    if gap.is_empty() or bytes > load.room() { continue }
    finished = gaps.count(other => gap.has_all(other)) - already_finished
    offer = Offer { demand: index, gap: at, bytes, finished }
    if best is some(leader) and not offer.beats(leader) { continue }
    best = offer
  }

  best
}

// ## Loose pieces

// The pieces of one book that the same number of villages want.
data Batch { demand: Size, villages: Int, pieces: BitSet }

// Adds every piece that still fits, starting with those that the most villages want.
fn add_most_wanted(edit load: Card, demands: [Demand]) {
  claim adds_only(demands, old load, load)

  var batches = List<Batch>()
  for index, demand in demands {
    for villages, pieces in demand.pieces_by_popularity() {
      batches.push(Batch { demand: index, villages, pieces })
    }
  }

  batches.sort_by(batch => -batch.villages)
  for batch in batches {
    demand = demands[batch.demand]
    for piece in batch.pieces.iter() { load.add(demand.title, demand.book, piece) }
  }
}

// Groups the wanted pieces by how many villages want them.
fn Demand.pieces_by_popularity(self) -> Map<Int, BitSet> {
  var counts = List.filled(@book.piece_count(), 0), groups = Map<Int, BitSet>()
  for gap in @gaps {
    for piece in gap.iter() { counts[piece] += 1 }
  }

  for piece, count in counts {
    if count > 0 { groups.get_or_insert(count, BitSet()).add(piece) }
  }

  groups
}
