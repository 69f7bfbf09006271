// The saved data, and the changes that can be made to it. A change that fails is discarded whole.
part true_plans

import server/saved_state
import server/store
import ./books { Book }
import ./card { Cargo }
import ./dates { Due, DueDate }
import ./drops { Drop }
import ./far { FarMark }
import ./names { Name }
import ./needs { DatedNeed, Need, SavedRequest, VillageHistory }
import ./plans { carries, Plan, Route, Stop }
import ./receipts { Holding, Receipts, Verdict }
import ./rejection { Rejection }
import ./trips { Trip, Trips }
import ./visits { is_open, Timing }

const max_books = 10_000
const max_villages = 1_000
const max_wants = 1_000  // for each village
const max_dues = 10_000

// A request outlasts its delivery, so that a book that's later lost is sent again.
data Village { wants: List<Name> = [] }

pub type State {
  books: store.Table<Name, Book> = store.Table(max_rows: max_books),
  villages: store.Table<Name, Village> = store.Table(max_rows: max_villages),
  pub readonly far_marks: store.Table<Name, FarMark> = store.Table(max_rows: max_villages),
  dues: store.Table<(Name, Name), Due> = store.Table(max_rows: max_dues),  // by village and title
  pub readonly receipts: Receipts = Receipts(),
  pub readonly trips: Trips = Trips(),
}

pub State is store.Tables

pub const database = saved_state.Database<State>.new()

pub State is saved_state.Stored {
  // These are proved for every command, including any that's added later.
  fn rules(before: State, after: State, edit tx: saved_state.Tx) {
    State { books, villages, far_marks: _, dues: _, receipts, trips } = after

    moved_forward = receipts.only_moved_forward(before.receipts)
    kept_receipts = tx.keeps_rule("a receipt gives way only to a newer one", moved_forward)
    proved require kept_receipts

    none_early = receipts.added_none_after(before.receipts, trips.last)
    kept_stamps = tx.keeps_rule("no receipt is from a trip that's still to come", none_early)
    proved require kept_stamps

    books_stay = books.all_old_rows(before.books, _ => false)
    kept_books = tx.keeps_rule("a book is never cut again or removed", books_stay)
    proved require kept_books

    villages_stay = villages.all_changes(before.villages, (_, _, now) => now is not none)
    kept_villages = tx.keeps_rule("a village is never removed", villages_stay)
    proved require kept_villages

    kept_trips = tx.keeps_rule("a trip is never rewritten", trips.keeps_history(before.trips))
    proved require kept_trips
  }
}

pub fn State.new() -> State { State {} }

// ## Books

// A book is never cut again, since that would change what its pieces' numbers mean.
pub fn State.add_book(edit self, title: Name, book: Book) {
  if @books.get(title) is some(known) {
    if known != book { fail Rejection.book_differs }
    return
  }

  if @books.size() >= max_books { fail Rejection.quota }
  @books.insert(title, book)
}

fn State.book(self, title: Name) -> Book { @books.get(title) else fail Rejection.unknown_book }

// ## Villages

pub fn State.add_village(edit self, village: Name) {
  if @villages.has(village) { return }
  if @villages.size() >= max_villages { fail Rejection.quota }
  @villages.insert(village, Village {})
}

pub fn State.set_far(edit self, village: Name, is_far: Bool) {
  spec before = (old @far_marks).row(village)

  claim succeeds == ((old @villages).row(village) is not none)
  claim if succeeds { (@far_marks.row(village) is not none) == is_far }
  claim @far_marks.differs_only_at(old @far_marks, village)
  claim identical(self, State { ..old self, far_marks: @far_marks })

  // Only later trips can hold a new mark, and marking a far village again changes nothing.
  claim if succeeds and @far_marks.row(village) is some(mark) {
    if before is not none { before == mark } else { mark.last_trip == @trips.last }
  }

  if not @villages.has(village) { fail Rejection.unknown_village }
  if not is_far { return @far_marks.remove(village) }
  if @is_far(village) { return }  // A repeated FAR mustn't lift a hold.
  @far_marks.insert(village, FarMark { last_trip: @trips.last })
}

pub fn State.is_far(self, village: Name) -> Bool { @far_marks.has(village) }

// The books that a village has asked for, in the order that it asked.
fn State.wants(self, village: Name) -> List<Name> {
  @villages.get(village)?.wants else fail Rejection.unknown_village
}

pub fn State.want(edit self, village: Name, title: Name) {
  var wants = @wants(village)
  if not @books.has(title) { fail Rejection.unknown_book }
  wants.push_unique(title)
  if wants.size > max_wants { fail Rejection.quota }
  @villages.put(village, Village { wants })
}

pub fn State.cancel(edit self, village: Name, title: Name) {
  claim if succeeds { @dues.row((village, title)) is none }
  claim @dues.differs_only_at(old @dues, (village, title))

  wants = @wants(village).filter(wanted => wanted != title)
  if not @books.has(title) { fail Rejection.unknown_book }
  @villages.put(village, Village { wants })
  @dues.remove((village, title))
}

// With none, this removes the request's date.
pub fn State.set_date(edit self, village: Name, title: Name, date: DueDate?) {
  spec before = (old @dues).row((village, title))

  claim if succeeds { @dues.row((village, title))?.date == date }
  claim @dues.differs_only_at(old @dues, (village, title))

  // Only later trips can hold a new date, and the same date again changes nothing.
  claim if succeeds and @dues.row((village, title)) is some(due) {
    if before?.date == date { before == due } else { due.last_trip == @trips.last }
  }

  wants = @wants(village)
  if not @books.has(title) { fail Rejection.unknown_book }
  if not wants.has(title) { fail Rejection.not_wanted }

  request = (village, title)
  new_date = date else return @dues.remove(request)
  if @dues.get(request)?.date == new_date { return }  // A repeated DUE mustn't lift a hold.
  if not @dues.has(request) and @dues.size() >= max_dues { fail Rejection.quota }
  @dues.put(request, Due { date: new_date, last_trip: @trips.last })
}

// ## Receipts

// The village, the book, the pieces and the trip all exist, and the receipt on record agrees.
pub spec fn State.is_valid_receipt(self, village: Name, title: Name, holding: Holding) -> Bool {
  @villages.row(village) is not none
    and @books.row(title) is some(book)
    and every piece: Int {
      if holding.pieces.has(piece) { piece < book.piece_count() }
    }
    and holding.stamp.trip <= @trips.last
    and not holding.contradicts(@receipts.known(village, title))
}

// A village may confirm a book that it hasn't asked for, and is then spared it if it asks later.
pub fn State.take_receipt(edit self, village: Name, title: Name, holding: Holding) -> Verdict {
  spec is_newer = holding.is_newer_than((old @receipts).known(village, title))

  claim succeeds == (old self).is_valid_receipt(village, title, holding)
  claim if succeeds { (result is :recorded) == is_newer }

  // A newer receipt replaces its own village's word on its own book, and nothing else changes.
  claim identical(self, State { ..old self, receipts: @receipts })
  claim every any_village: Name, any_title: Name {
    if succeeds and is_newer and any_village == village and any_title == title {
      identical(@receipts.known(any_village, any_title), some(holding))
    } else {
      identical(
        @receipts.known(any_village, any_title),
        (old @receipts).known(any_village, any_title),
      )
    }
  }

  if not @villages.has(village) { fail Rejection.unknown_village }
  piece_count = @book(title).piece_count()
  if holding.pieces.first_from(piece_count) is not none { fail Rejection.unknown_piece }

  // A receipt from a trip that's still to come would make the true ones look stale.
  if holding.stamp.trip > @trips.last { fail Rejection.unknown_trip }

  verdict = @receipts.record(village, title, holding)
  if verdict is :conflicting { fail Rejection.receipt_differs }
  verdict
}

// ## Plans

pub fn State.needs_of(self, village: Name, timing: Timing) -> List<Need> {
  claim succeeds == @can_plan_for(village)
  claim if succeeds { @are_needs_of(result, village, timing) }

  history = @trips.history_of(village, @receipts)
  @wants(village).map(title => @need(village, title, history, timing))
}

fn State.need(self, village: Name, title: Name, history: VillageHistory, timing: Timing) -> Need {
  proved require @trips.are_visits_to(history.visits, village)

  claim if succeeds {
    result.title == title and @agrees_with(result, village, timing)
  }

  request = SavedRequest {
    title,
    book: @book(title),
    due: @dues.get((village, title)),
    far_mark: @far_marks.get(village),
    newest: @receipts.holding(village, title),
    past: @trips.past_of(village, title),
  }

  Need(request, history, timing)
}

// The dated requests that aren't confirmed in full, by date, village and title.
pub fn State.unmet_dates(self, timing: Timing) -> List<DatedNeed> {
  var unmet = List<DatedNeed>()
  for village in @villages.keys_in(:all) {
    dues = @dues.all().under(village).to_list()
    if dues.is_empty() { continue }

    history = @trips.history_of(village, @receipts)
    for ((_, title), due) in dues {
      need = @need(village, title, history, timing)
      if not need.unconfirmed().is_empty() {
        unmet.push(DatedNeed { date: due.date, village, need })
      }
    }
  }

  unmet.sort_by(each => (each.date, each.village[..], each.need.title[..]))
  unmet
}

pub fn State.plan(self, route: Route, timing: Timing) -> Plan {
  claim if succeeds { @is_true_plan(result, route, timing) }
  claim succeeds == every village in route.villages { @can_plan_for(village) }

  plans.make(route, route.villages.map(village => @needs_of(village, timing)))
}

// Plans a trip and records it. A reader that lost the reply can ask again, and gets the same plan.
pub fn State.load(edit self, number: Size, route: Route, timing: Timing) -> Plan {
  claim if succeeds { result.used <= route.capacity }

  // The next trip is accepted, and is saved with the plan that's returned.
  claim if number == old @trips.last + 1 {
    succeeds == every village in route.villages { (old self).can_plan_for(village) }
  }

  claim if succeeds and number > old @trips.last {
    (old self).is_true_plan(result, route, timing)
      and @trips.last == number
      and @trips.recent.row(number) is some(trip)
      and trip.loaded_at == timing.now
      and trip.missed.is_empty()
  }

  claim if succeeds {
    @trips.recent.row(number) is some(trip) and identical(trip.plan, result)
  }

  claim if number <= old @trips.last { identical(self, old self) }

  if number <= @trips.last {
    plan = @trips.get(number).plan
    if plan.route() != route { fail Rejection.trip_differs }
    return plan
  }

  if number != @trips.last + 1 { fail Rejection.not_next_trip }
  plan = @plan(route, timing)
  @trips.add(Trip { loaded_at: timing.now, plan }, @receipts)
  plan
}

pub fn State.mark_missed(edit self, trip: Size, village: Name) { @trips.mark_missed(trip, village) }
