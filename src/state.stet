// The saved data, and the changes that can be made to it. A change that fails is discarded whole.
import server/saved_state
import server/store
import ./books { Book }
import ./card { Cargo }
import ./names { Name }
import ./needs { Drop, Need, Timing, Visit }
import ./plans { carries, Plan, Route, Stop }
import ./receipts { Holding, Receipts, Verdict }
import ./rejection { Rejection }
import ./trips { Trip, Trips }

const max_books = 10_000
const max_villages = 1_000
const max_wants = 1_000  // for each village

// A request outlasts its delivery, so that a book that's later lost is sent again.
data Village { wants: List<Name> = [] }

pub type State {
  books: store.Table<Name, Book> = store.Table(max_rows: max_books),
  villages: store.Table<Name, Village> = store.Table(max_rows: max_villages),
  pub readonly receipts: Receipts = Receipts(),
  pub readonly trips: Trips = Trips(),
}

pub State is store.Tables

pub const database = saved_state.Database<State>.new()

pub State is saved_state.Stored {
  // These are proved for every command, including any that's added later.
  fn rules(before: State, after: State, edit tx: saved_state.Tx) {
    State { books, villages, receipts, trips } = after

    moved_forward = receipts.only_moved_forward(before.receipts)
    kept_receipts = tx.keeps_rule("a receipt gives way only to a newer one", moved_forward)
    proved require kept_receipts

    none_early = receipts.added_none_after(before.receipts, trips.last)
    kept_stamps = tx.keeps_rule("no receipt is from a trip that's still to come", none_early)
    proved require kept_stamps

    books_stay = books.all_old_rows(before.books, _ => false)
    kept_books = tx.keeps_rule("a book is never cut again or removed", books_stay)
    proved require kept_books

    villages_stay = villages.all_changes(before.villages, (_, _, now) => now is not none)
    kept_villages = tx.keeps_rule("a village is never removed", villages_stay)
    proved require kept_villages

    kept_trips = tx.keeps_rule("a trip is never rewritten", trips.keeps_history(before.trips))
    proved require kept_trips
  }
}

pub fn State.new() -> State { State {} }

// ## Books

// A book is never cut again, since that would change what its pieces' numbers mean.
pub fn State.add_book(edit self, title: Name, book: Book) {
  if @books.get(title) is some(known) {
    if known != book { fail Rejection.book_differs }
    return
  }

  if @books.size() >= max_books { fail Rejection.quota }
  @books.insert(title, book)
}

fn State.book(self, title: Name) -> Book { @books.get(title) else fail Rejection.unknown_book }

// ## Villages

pub fn State.add_village(edit self, village: Name) {
  if @villages.has(village) { return }
  if @villages.size() >= max_villages { fail Rejection.quota }
  @villages.insert(village, Village {})
}

// The books that a village has asked for, in the order that it asked.
fn State.wants(self, village: Name) -> List<Name> {
  @villages.get(village)?.wants else fail Rejection.unknown_village
}

pub fn State.want(edit self, village: Name, title: Name) {
  var wants = @wants(village)
  if not @books.has(title) { fail Rejection.unknown_book }
  wants.push_unique(title)
  if wants.size > max_wants { fail Rejection.quota }
  @villages.put(village, Village { wants })
}

pub fn State.cancel(edit self, village: Name, title: Name) {
  wants = @wants(village).filter(wanted => wanted != title)
  if not @books.has(title) { fail Rejection.unknown_book }
  @villages.put(village, Village { wants })
}

// ## Receipts

// The village, the book, the pieces and the trip all exist, and the receipt on record agrees.
pub spec fn State.is_valid_receipt(self, village: Name, title: Name, holding: Holding) -> Bool {
  @villages.row(village) is not none
    and @books.row(title) is some(book)
    and every piece: Int {
      if holding.pieces.has(piece) { piece < book.piece_count() }
    }
    and holding.stamp.trip <= @trips.last
    and not holding.contradicts(@receipts.known(village, title))
}

// A village may confirm a book that it hasn't asked for, and is then spared it if it asks later.
pub fn State.take_receipt(edit self, village: Name, title: Name, holding: Holding) -> Verdict {
  spec is_newer = holding.is_newer_than((old @receipts).known(village, title))

  claim succeeds == (old self).is_valid_receipt(village, title, holding)
  claim if succeeds { (result is :recorded) == is_newer }

  // A newer receipt replaces its own village's word on its own book, and nothing else changes.
  claim identical(self, State { ..old self, receipts: @receipts })
  claim every any_village: Name, any_title: Name {
    if succeeds and is_newer and any_village == village and any_title == title {
      identical(@receipts.known(any_village, any_title), some(holding))
    } else {
      identical(
        @receipts.known(any_village, any_title),
        (old @receipts).known(any_village, any_title),
      )
    }
  }

  if not @villages.has(village) { fail Rejection.unknown_village }
  piece_count = @book(title).piece_count()
  if holding.pieces.first_from(piece_count) is not none { fail Rejection.unknown_piece }

  // A receipt from a trip that's still to come would make the true ones look stale.
  if holding.stamp.trip > @trips.last { fail Rejection.unknown_trip }

  verdict = @receipts.record(village, title, holding)
  if verdict is :conflicting { fail Rejection.receipt_differs }
  verdict
}

// ## Plans

// **A piece counts as delivered** exactly when that village's newest receipt lists it.
pub spec fn State.is_confirmed(self, village: Name, title: Name, piece: Int) -> Bool {
  @receipts.known(village, title) is some(holding) and holding.pieces.has(piece)
}

// **A piece is awaited** exactly when it isn't confirmed, and a trip that's still open had it for
// that village and didn't miss the village.
pub spec fn State.is_awaited(self, village: Name, title: Name, piece: Int, timing: Timing) -> Bool {
  not @is_confirmed(village, title, piece) and any number: Int {
    @trips.recent.row(number) is some(trip)
      and trip.drops_at(village) is some(drops)
      and drops.get(title) is some(drop)
      and drop.pieces.has(piece)
      and needs.is_open(number, trip.loaded_at, @receipts.known(village, title), timing)
  }
}

// Whether a need says just what the saved data does about that village and book.
spec fn State.agrees_with(self, need: Need, village: Name, timing: Timing) -> Bool {
  @books.row(need.title) == need.book and every piece: Int {
    need.confirmed.has(piece) == @is_confirmed(village, need.title, piece)
      and need.awaited.has(piece) == @is_awaited(village, need.title, piece, timing)
  }
}

// Whether there's one such need for each of the village's requests, in order.
spec fn State.are_needs_of(self, wanted: [Need], village: Name, timing: Timing) -> Bool {
  wants = @villages.row(village)?.wants else return false
  wanted.size == wants.size and every at, need in wanted {
    need.title == wants[at] and @agrees_with(need, village, timing)
  }
}

spec fn State.can_plan_for(self, village: Name) -> Bool {
  @villages.row(village) is some(row) and every title in row.wants { @books.row(title) is not none }
}

pub fn State.needs_of(self, village: Name, timing: Timing) -> List<Need> {
  claim succeeds == @can_plan_for(village)
  claim if succeeds { @are_needs_of(result, village, timing) }

  visits = @trips.visits_to(village)
  @wants(village).map(title => @need(village, title, visits, timing))
}

fn State.need(self, village: Name, title: Name, visits: [Visit], timing: Timing) -> Need {
  proved require @trips.are_visits_to(visits, village)

  claim if succeeds {
    result.title == title and @agrees_with(result, village, timing)
  }

  Need(title, @book(title), @receipts.holding(village, title), visits, timing)
}

// Whether the village has asked for the book, and hasn't confirmed all of it.
spec fn State.lacks(self, village: Name, title: Name) -> Bool {
  @villages.row(village) is some(row)
    and row.wants.has(title)
    and @books.row(title) is some(book)
    and any piece in 0..book.piece_count() { not @is_confirmed(village, title, piece) }
}

// **A book is promised** exactly when each piece is on that village's receipt or in the cargo.
spec fn State.is_true_drop(
  self,
  drop: Drop,
  village: Name,
  title: Name,
  cargo: Map<Name, Cargo>,
  timing: Timing,
) -> Bool {
  book = @books.row(title) else return false
  count = book.piece_count()
  has_pieces = every piece: Int {
    drop.pieces.has(piece)
      == (0 <= piece < count
        and carries(cargo, title, piece)
        and not @is_confirmed(village, title, piece))
  }

  is_sure = every piece in 0..count {
    @is_confirmed(village, title, piece) or carries(cargo, title, piece)
  }

  is_likely = every piece in 0..count {
    @is_confirmed(village, title, piece)
      or carries(cargo, title, piece)
      or @is_awaited(village, title, piece, timing)
  }

  has_pieces
    and (drop.outlook is :finishes) == is_sure
    and (drop.outlook is not :unfinished) == is_likely
}

// Whether a stop has a true drop for each book that its village lacks, and for no other.
spec fn State.is_true_stop(self, stop: Stop, cargo: Map<Name, Cargo>, timing: Timing) -> Bool {
  has_books = every title: Name { stop.drops.has(title) == @lacks(stop.village, title) }
  has_books
    and every title, drop in stop.drops { @is_true_drop(drop, stop.village, title, cargo, timing) }
}

// **The load never exceeds the card, and a piece takes space once,** at its size in the catalog.
spec fn State.fits(self, plan: Plan, capacity: Int) -> Bool {
  is_measured = every title, part in plan.cargo {
    @books.row(title) is some(book) and part.bytes == book.bytes_in(part.pieces)
  }

  is_measured
    and plan.used == plan.cargo.values().sum(part => part.bytes)
    and plan.used <= capacity
    and plan.capacity == capacity
}

// Whether none of the pieces that the village lacks, and that are left behind, would have fit.
spec fn State.is_full_for(self, plan: Plan, village: Name) -> Bool {
  wants = @villages.row(village)?.wants else return false
  every title in wants {
    @books.row(title) is some(book) and every piece in 0..book.piece_count() {
      @is_confirmed(village, title, piece) or not plan.has_room_for(title, book, piece)
    }
  }
}

spec fn State.is_true_plan(self, plan: Plan, route: Route, timing: Timing) -> Bool {
  @fits(plan, route.capacity)
    and plan.stops.size == route.villages.size
    and every at, stop in plan.stops {
      stop.village == route.villages[at]
        and @is_true_stop(stop, plan.cargo, timing)
        and @is_full_for(plan, stop.village)
    }
}

pub fn State.plan(self, route: Route, timing: Timing) -> Plan {
  claim if succeeds { @is_true_plan(result, route, timing) }
  claim succeeds == every village in route.villages { @can_plan_for(village) }

  plans.make(route, route.villages.map(village => @needs_of(village, timing)))
}

// Plans a trip and records it. A reader that lost the reply can ask again, and gets the same plan.
pub fn State.load(edit self, number: Size, route: Route, timing: Timing) -> Plan {
  claim if succeeds { result.used <= route.capacity }

  // The next trip is accepted, and is saved with the plan that's returned.
  claim if number == old @trips.last + 1 {
    succeeds == every village in route.villages { (old self).can_plan_for(village) }
  }

  claim if succeeds and number > old @trips.last {
    (old self).is_true_plan(result, route, timing)
      and @trips.last == number
      and @trips.recent.row(number) is some(trip)
      and trip.loaded_at == timing.now
      and trip.missed.is_empty()
  }

  claim if succeeds {
    @trips.recent.row(number) is some(trip) and identical(trip.plan, result)
  }

  claim if number <= old @trips.last { identical(self, old self) }

  if number <= @trips.last {
    plan = @trips.get(number).plan
    if plan.route() != route { fail Rejection.trip_differs }
    return plan
  }

  if number != @trips.last + 1 { fail Rejection.not_next_trip }
  plan = @plan(route, timing)
  @trips.add(Trip { loaded_at: timing.now, plan })
  plan
}

pub fn State.mark_missed(edit self, trip: Size, village: Name) { @trips.mark_missed(trip, village) }
