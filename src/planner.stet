// Chooses the pieces for a card. The best choice is a knapsack problem, so this is a greedy one.
import bitset { BitSet }
import ./books { Book, ByteCount }
import ./card { Card }
import ./dates { DueDate }
import ./names { Name }
import ./needs { Need }

const long_wait = 2  // in visits to the village

pub fn fill_card(capacity: ByteCount, wanted: [Need]) -> Card {
  proved require agree_on_books(wanted)

  claim result.used <= capacity and result.capacity == capacity

  // No piece is measured as if it were another book's.
  claim has_only_wanted_books(wanted, result)

  // No room is wasted. Someone lacks each piece that goes, and none that's left behind would fit.
  claim every title: Name, piece: Int {
    if result.has(title, piece) {
      any need in wanted { need.title == title and need.lacks(piece) }
    }
  }

  claim every need in wanted {
    every piece: Int {
      if need.lacks(piece) { not result.can_add(need.title, need.book, piece) }
    }
  }

  // **An awaited piece never takes the room of a missing one,** as those are all chosen first.
  claim result.has_all(load_missing(capacity, wanted))

  // **A date that isn't held never loses room to a later date, or to a request with none.**
  claim serves_dates_first(wanted, result)

  // **A far request loses room only to dates and to other far requests.**
  claim serves_far_early(wanted, result)

  var load = load_missing(capacity, wanted)

  // Spare room costs nothing, so it carries awaited pieces again, in case they were lost.
  repeat_dated(edit load, wanted)
  unconfirmed = demands_for(wanted, need => need.unconfirmed())
  finish_books(edit load, unconfirmed)
  add_most_wanted(edit load, unconfirmed)
  load
}

// Fills the card as if every awaited piece had arrived.
fn load_missing(capacity: ByteCount, wanted: [Need]) -> Card {
  proved require agree_on_books(wanted)

  claim result.capacity == capacity and has_only_wanted_books(wanted, result)

  // It has only missing pieces, and has no room for any other missing piece.
  claim has_only_missing(wanted, result)
  claim every need in wanted {
    every piece: Int {
      if need.misses(piece) { not result.can_add(need.title, need.book, piece) }
    }
  }

  claim result.has_all(load_dated(capacity, wanted))
  claim serves_far_early(wanted, result)

  var load = load_dated(capacity, wanted)
  serve_far(edit load, wanted)
  serve_longest_waits(edit load, wanted)

  missing = demands_for(wanted, need => need.missing())
  finish_books(edit load, missing)
  prove has_only_wanted_books(wanted, load)
  prove has_only_missing(wanted, load)

  // Overdue pieces come second, or a silent village would get the start of a long book forever.
  add_most_wanted(edit load, demands_for(wanted, need => need.surely_missing()))
  prove has_only_missing(wanted, load)
  add_most_wanted(edit load, missing)
  load
}

// A book, with a gap for each village that wants it. A gap is the pieces that one village lacks.
data Demand { title: Name, book: Book, gaps: List<BitSet> = [] }

fn demands_for(wanted: [Need], gap_of: fn(Need) -> BitSet) -> List<Demand> {
  claim every demand in result { is_asked_for(demand.title, demand.book, wanted) }
  claim every need in wanted {
    any demand in result { demand.title == need.title }
  }

  claim every demand in result {
    every piece: Int {
      demand.wants(piece)
        == any need in wanted { need.title == demand.title and gap_of(need).has(piece) }
    }
  }

  var demands = Map<Name, Demand>()
  for at, need in wanted {
    invariant every done in wanted[..at] { demands.has(done.title) }
    invariant every title, each in demands {
      each.title == title and is_asked_for(title, each.book, wanted)
    }

    invariant every title, each in demands {
      every piece: Int {
        each.wants(piece)
          == any done in wanted[..at] { done.title == title and gap_of(done).has(piece) }
      }
    }

    edit demand = demands.get_or_insert(need.title, Demand { title: need.title, book: need.book })
    demand.gaps.push(gap_of(need))
  }

  demands.values()
}

// ## Dates

// A dated request's place in line, with the bytes that it has to send and its index in `wanted`.
data Turn { date: DueDate, bytes: Int, need_index: Size }

// Each dated request in turn takes those of its surely missing pieces that fit.
fn load_dated(capacity: ByteCount, wanted: [Need]) -> Card {
  claim result.capacity == capacity
  claim has_only_wanted_books(wanted, result) and has_only_missing(wanted, result)
  claim serves_dates_first(wanted, result)
  claim has_only_dated_or_far(wanted, result)

  var load = Card(capacity)
  turns = earliest_first(wanted, favors_far: true)
  for at, turn in turns {
    invariant has_only_wanted_books(wanted, load) and has_only_missing(wanted, load)
    invariant every later in turns[at..] { has_only_due_by(later.date, wanted, load) }
    invariant every done in turns[..at] {
      has_had_turn(wanted[done.need_index], done.date, wanted, load)
    }

    need = wanted[turn.need_index]
    load.add_pieces(need.title, need.book, need.surely_missing())
    prove has_only_due_by(turn.date, wanted, load)
    prove is_turn_of(need, turn.date, wanted, load)
  }

  load
}

// No missing piece fits by now, so this adds only awaited ones.
fn repeat_dated(edit load: Card, wanted: [Need]) {
  claim adds_only_lacked(wanted, old load, load)

  for turn in earliest_first(wanted, favors_far: false) {
    invariant adds_only_lacked(wanted, old load, load)

    need = wanted[turn.need_index]
    load.add_pieces(need.title, need.book, need.unconfirmed())
  }
}

// On equal dates, far requests go first if they're favored, and then the one with less to send. In
// a tie, the earlier request wins.
fn earliest_first(wanted: [Need], favors_far: Bool) -> List<Turn> {
  claim every turn in result { wanted.get(turn.need_index)?.planned_date() == turn.date }
  claim every index, need in wanted {
    if need.planned_date() is not none {
      any turn in result { turn.need_index == index }
    }
  }

  claim every later in 0..result.size {
    every earlier in 0..later { result[earlier].date <= result[later].date }
  }

  var turns = List<Turn>()
  for index, need in wanted {
    date = need.planned_date() else continue
    turns.push(Turn { date, bytes: need.book.size_of(need.surely_missing()), need_index: index })
  }

  turns.sort_by(
    turn => (turn.date, favors_far and not wanted[turn.need_index].is_planned_as_far(), turn.bytes)
  )
  turns
}

// ## Far villages

// A far request's place in line, with the bytes that it has to send and its index in `wanted`.
data FarTurn { bytes: Int, need_index: Size }

// Each far request in turn takes those of its surely missing pieces that fit.
fn serve_far(edit load: Card, wanted: [Need]) {
  proved require has_only_wanted_books(wanted, load) and has_only_dated_or_far(wanted, load)

  claim is_far_turn(wanted, load)
  claim load.has_all(old load) and load.capacity == old load.capacity

  turns = smallest_far_first(wanted)
  for at, turn in turns {
    invariant has_only_wanted_books(wanted, load) and has_only_dated_or_far(wanted, load)
    invariant every done in turns[..at] { has_no_room_for(wanted[done.need_index], load) }

    need = wanted[turn.need_index]
    load.add_pieces(need.title, need.book, need.surely_missing())
  }
}

// In a tie, the earlier request wins.
fn smallest_far_first(wanted: [Need]) -> List<FarTurn> {
  claim every turn in result { wanted.get(turn.need_index)?.is_planned_as_far() == true }
  claim every index, need in wanted {
    if need.is_planned_as_far() {
      any turn in result { turn.need_index == index }
    }
  }

  var turns = List<FarTurn>()
  for index, need in wanted {
    if need.is_planned_as_far() {
      turns.push(FarTurn { bytes: need.book.size_of(need.surely_missing()), need_index: index })
    }
  }

  turns.sort_by(turn => turn.bytes)
  turns
}

// ## Long waits

// Small books would always beat a large one, so the longest waits get half of the room that's left.
// The last piece may go past the middle, or one that's larger than half would never get its turn.
fn serve_longest_waits(edit load: Card, wanted: [Need]) {
  proved require has_only_wanted_books(wanted, load) and has_only_missing(wanted, load)

  claim has_only_wanted_books(wanted, load)
  claim has_only_missing(wanted, load)
  claim load.has_all(old load) and load.capacity == old load.capacity

  used_before = load.used
  waiting = wanted.filter(need => need.trips_waited >= long_wait)
  for need in waiting.sorted_by(each => -each.trips_waited) {
    for pieces in [need.surely_missing(), need.perhaps_missing()] {
      for piece in pieces.iter() {
        prove need.misses(piece)
        if load.used - used_before >= load.room() { return }
        load.add(need.title, need.book, piece)
      }
    }
  }
}

// ## Whole books

// Filling one gap takes this many more bytes, and finishes the book at this many stops.
data Offer { demand_index: Size, gap_index: Size, bytes: Int, finished: Int }

// Fewer bytes for each finished book is better. In a tie, the earlier request wins.
fn Offer.beats(self, other: Offer) -> Bool {
  (@bytes * other.finished, @demand_index) < (other.bytes * @finished, other.demand_index)
}

// Half a book can't be read, so this fills whole gaps, cheapest first, until none fits.
fn finish_books(edit load: Card, demands: [Demand]) {
  claim adds_only(demands, old load, load)

  // The heap has one offer at most for each book, since taking one changes that book's others.
  var offers = Heap<Offer>()
  for index in 0..demands.size {
    if best_offer(load, demands, index) is some(offer) { offers.push(offer, Offer.beats) }
  }

  while offers.pop(Offer.beats) is some(offer) {
    demand = demands[offer.demand_index]
    if offer.bytes <= load.room() {
      load.add_pieces(demand.title, demand.book, demand.gaps[offer.gap_index])
    }

    if best_offer(load, demands, offer.demand_index) is some(next) {
      offers.push(next, Offer.beats)
    }
  }
}

fn best_offer(load: Card, demands: [Demand], index: Size) -> Offer? {
  demand = demands[index]
  loaded = load.pieces_of(demand.title)
  var gaps = copy demand.gaps, best: Offer? = none
  for edit gap in gaps { gap.remove_all(loaded) }

  already_finished = gaps.count(gap => gap.is_empty())
  for at, gap in gaps {
    bytes = demand.book.size_of(gap)
    if gap.is_empty() or bytes > load.room() { continue }
    finished = gaps.count(other => gap.has_all(other)) - already_finished
    offer = Offer { demand_index: index, gap_index: at, bytes, finished }
    if best is some(leader) and not offer.beats(leader) { continue }
    best = offer
  }

  best
}

// ## Loose pieces

// The pieces of one book that the same number of villages want.
data Batch { demand_index: Size, villages: Int, pieces: BitSet }

// Adds every piece that still fits, starting with those that the most villages want.
fn add_most_wanted(edit load: Card, demands: [Demand]) {
  claim adds_only(demands, old load, load)
  claim every demand in demands {
    every piece: Int {
      if demand.wants(piece) { not load.can_add(demand.title, demand.book, piece) }
    }
  }

  batches = most_wanted_first(demands)
  for at, batch in batches {
    invariant every done in batches[..at] {
      served = demands[done.demand_index]
      load.is_full_for(served.title, served.book, done.pieces)
    }

    demand = demands[batch.demand_index]
    load.add_pieces(demand.title, demand.book, batch.pieces)
  }
}

fn most_wanted_first(demands: [Demand]) -> List<Batch> {
  claim every batch in result { batch.is_part_of(demands) }
  claim every index, demand in demands { covers(result, index, demand) }

  var batches = List<Batch>()
  for index, demand in demands {
    invariant every done in 0..index { covers(batches, done, demands[done]) }

    more = demand.pieces_by_popularity()
      .map((villages, pieces) => Batch { demand_index: index, villages, pieces })
    batches += more
  }

  batches.sort_by(batch => -batch.villages)
  batches
}

// Groups the wanted pieces by how many villages want them.
fn Demand.pieces_by_popularity(self) -> Map<Int, BitSet> {
  claim every _, group in result {
    every piece: Int {
      if group.has(piece) { @wants(piece) }
    }
  }

  claim every piece: Int {
    if @wants(piece) {
      any _, group in result { group.has(piece) }
    }
  }

  var counts = List.filled(@book.piece_count(), 0), groups = Map<Int, BitSet>()
  for at, gap in @gaps {
    invariant every n: Int {
      (counts.get(n) else 0) >= 0
        and ((counts.get(n) else 0) > 0) == any done in @gaps[..at] { done.has(n) }
    }

    spec before = counts
    for piece in gap.iter() {
      invariant every n: Int {
        (counts.get(n) else 0)
          == (before.get(n) else 0) + if gap.has(n) and not _rest.has(n) { 1 } else { 0 }
      }

      counts[piece] += 1
    }
  }

  for piece, count in counts {
    invariant every n in 0..piece {
      if counts[n] > 0 { groups.get(counts[n]) is some(group) and group.has(n) }
    }

    if count > 0 { groups.get_or_insert(count, BitSet()).add(piece) }
  }

  groups
}

// ## Terms for the claims

pub spec fn is_asked_for(title: Name, book: Book, wanted: [Need]) -> Bool {
  any need in wanted { need.title == title and need.book == book }
}

spec fn has_only_wanted_books(wanted: [Need], load: Card) -> Bool {
  every title, part in load.cargo { is_asked_for(title, part.book, wanted) }
}

// The catalog has one book for each title.
pub spec fn agree_on_books(wanted: [Need]) -> Bool {
  every a in wanted {
    every b in wanted { a.title != b.title or a.book == b.book }
  }
}

spec fn has_only_missing(wanted: [Need], load: Card) -> Bool {
  every title: Name, piece: Int {
    if load.has(title, piece) {
      any need in wanted { need.title == title and need.misses(piece) }
    }
  }
}

spec fn has_only_due_by(date: DueDate, wanted: [Need], load: Card) -> Bool {
  every title: Name, piece: Int {
    if load.has(title, piece) {
      any need in wanted {
        need.title == title and need.is_due_by(date) and need.surely_misses(piece)
      }
    }
  }
}

// Whether `part` has only what this date or earlier ones surely miss, and even so has no room for
// another of the pieces that this request surely misses.
spec fn is_turn_of(need: Need, date: DueDate, wanted: [Need], part: Card) -> Bool {
  has_only_wanted_books(wanted, part) and has_only_due_by(date, wanted, part) and every piece: Int {
    if need.surely_misses(piece) { not part.can_add(need.title, need.book, piece) }
  }
}

spec fn has_had_turn(need: Need, date: DueDate, wanted: [Need], load: Card) -> Bool {
  any part: Card {
    is_turn_of(need, date, wanted, part) and part.capacity == load.capacity and load.has_all(part)
  }
}

spec fn serves_dates_first(wanted: [Need], load: Card) -> Bool {
  every need in wanted {
    if not need.is_date_held and need.due is some(date) { has_had_turn(need, date, wanted, load) }
  }
}

spec fn has_only_dated_or_far(wanted: [Need], load: Card) -> Bool {
  every title: Name, piece: Int {
    if load.has(title, piece) {
      any need in wanted {
        need.title == title
          and ((need.is_far and not need.is_mark_held)
            or (need.due is not none and not need.is_date_held))
          and need.surely_misses(piece)
      }
    }
  }
}

spec fn has_no_room_for(need: Need, load: Card) -> Bool {
  every piece: Int {
    if need.surely_misses(piece) { not load.can_add(need.title, need.book, piece) }
  }
}

// Whether `part` has only what dated or far requests surely miss, and even so has no room for
// another of the pieces that a far request surely misses.
spec fn is_far_turn(wanted: [Need], part: Card) -> Bool {
  has_only_wanted_books(wanted, part)
    and has_only_dated_or_far(wanted, part)
    and every need in wanted {
      if need.is_far and not need.is_mark_held { has_no_room_for(need, part) }
    }
}

spec fn serves_far_early(wanted: [Need], load: Card) -> Bool {
  any part: Card {
    is_far_turn(wanted, part) and part.capacity == load.capacity and load.has_all(part)
  }
}

// Whether the card has lost nothing, and gained only books and pieces that someone lacks.
spec fn adds_only_lacked(wanted: [Need], before: Card, after: Card) -> Bool {
  has_right_books = every title, part in after.cargo {
    before.cargo.get(title)?.book == part.book or is_asked_for(title, part.book, wanted)
  }

  has_right_pieces = every title: Name, piece: Int {
    if after.has(title, piece) and not before.has(title, piece) {
      any need in wanted { need.title == title and need.lacks(piece) }
    }
  }

  after.capacity == before.capacity
    and after.has_all(before)
    and has_right_books
    and has_right_pieces
}

spec fn Demand.wants(self, piece: Int) -> Bool {
  any gap in @gaps { gap.has(piece) }
}

// Whether the card has lost nothing, and gained only books and pieces that are in demand.
spec fn adds_only(demands: [Demand], before: Card, after: Card) -> Bool {
  has_right_books = every title, part in after.cargo {
    before.cargo.get(title)?.book == part.book
      or any demand in demands { demand.title == title and demand.book == part.book }
  }

  has_right_pieces = every title: Name, piece: Int {
    if after.has(title, piece) and not before.has(title, piece) {
      any demand in demands { demand.title == title and demand.wants(piece) }
    }
  }

  after.capacity == before.capacity
    and after.has_all(before)
    and has_right_books
    and has_right_pieces
}

spec fn Batch.is_part_of(self, demands: [Demand]) -> Bool {
  @demand_index < demands.size and every piece: Int {
    if @pieces.has(piece) { demands[@demand_index].wants(piece) }
  }
}

spec fn covers(batches: [Batch], index: Int, demand: Demand) -> Bool {
  every piece: Int {
    if demand.wants(piece) {
      any batch in batches { batch.demand_index == index and batch.pieces.has(piece) }
    }
  }
}
