// Carries out requests. Nothing here waits, so its tests need no fakes.
import ./names { Name }
import ./protocol { Command, Query }
import ./receipts { Holding }
import ./replies
import ./state { State }
import ./visits { Timing }

// Whether the command is a receipt from this village that says this of this book.
spec fn reports(command: Command, village: Name, title: Name, holding: Holding) -> Bool {
  command is :receipt(sender, holdings)
    and sender == village
    and any entry in holdings { entry.0 == title and identical(entry.1, holding) }
}

spec fn names_each_once(holdings: [(Name, Holding)]) -> Bool {
  every later in 0..holdings.size {
    every earlier in 0..later { holdings[earlier].0 != holdings[later].0 }
  }
}

// Returns the lines of the reply.
pub fn run(edit state: State, command: Command, timing: Timing) -> List<Text> {
  // **Only a receipt counts as a delivery.** No other command changes what's confirmed.
  claim if command is not :receipt(_, _) { identical(state.receipts, old state.receipts) }
  claim if command is not :load(_, _) | :missed(_, _) { identical(state.trips, old state.trips) }
  claim if command is not :far(_, _) { identical(state.far_marks, old state.far_marks) }

  // **An old receipt never undoes newer knowledge.** What a village has confirmed of a book can
  // change only to what a newer receipt from that village says of that book.
  claim every village: Name, title: Name {
    before = (old state.receipts).known(village, title)
    after = state.receipts.known(village, title)
    identical(after, before)
      or (after is some(holding)
        and reports(command, village, title, holding)
        and holding.is_newer_than(before))
  }

  // A receipt that names each book once is accepted exactly when it's valid for each of them. It's
  // then believed about each book for which it's newer.
  claim if command is :receipt(village, holdings) and names_each_once(holdings) {
    succeeds == every (title, holding) in holdings {
      (old state).is_valid_receipt(village, title, holding)
    }
  }

  claim if succeeds and command is :receipt(village, holdings) and names_each_once(holdings) {
    every (title, holding) in holdings {
      if holding.is_newer_than((old state.receipts).known(village, title)) {
        identical(state.receipts.known(village, title), some(holding))
      }
    }
  }

  match command {
    :add_book(title, book) => state.add_book(title, book)
    :add_village(village) => state.add_village(village)
    :far(village, is_far) => state.set_far(village, is_far)
    :want(village, title) => state.want(village, title)
    :cancel(village, title) => state.cancel(village, title)
    :due(village, title, date) => state.set_date(village, title, date)
    :receipt(village, holdings) => return holdings.map(((title, holding)) => {
      "BOOK {title} {state.take_receipt(village, title, holding).name}"
    })
    :load(trip, route) => return replies.plan_lines(state.load(trip, route, timing))
    :missed(trip, village) => state.mark_missed(trip, village)
  }

  []
}

pub fn answer(state: State, query: Query, timing: Timing) -> List<Text> {
  match query {
    :status(village) => replies.status_lines(state.needs_of(village, timing), state.is_far(village))
    :plan(route) => replies.plan_lines(state.plan(route, timing))
    :trip(number) => replies.plan_lines(state.trips.get(number).plan)
    :dues => state.unmet_dates(timing).map(replies.due_line)
    :trips => replies.trip_lines(state.trips)
  }
}
