// Carries out requests. Nothing here waits, so its tests need no fakes.
import ./needs { Timing }
import ./protocol { Command, Query }
import ./replies
import ./state { State }

// Returns the lines of the reply.
pub fn run(edit state: State, command: Command, timing: Timing) -> List<Text> {
  // **Only a receipt counts as a delivery.** No other command changes what's confirmed.
  claim if command is not :receipt(_, _) { identical(state.receipts, old state.receipts) }

  match command {
    :add_book(title, book) => state.add_book(title, book)
    :add_village(village) => state.add_village(village)
    :want(village, title) => state.want(village, title)
    :cancel(village, title) => state.cancel(village, title)
    :receipt(village, holdings) => return holdings.map(((title, holding)) => {
      "BOOK {title} {state.take_receipt(village, title, holding).name}"
    })
    :load(trip, route) => return replies.plan_lines(state.load(trip, route, timing))
    :missed(trip, village) => state.mark_missed(trip, village)
  }

  []
}

pub fn answer(state: State, query: Query, timing: Timing) -> List<Text> {
  match query {
    :status(village) => state.needs_of(village, timing).map(replies.status_line)
    :plan(route) => replies.plan_lines(state.plan(route, timing))
    :trip(number) => replies.plan_lines(state.trips.get(number).plan)
    :trips => replies.trip_lines(state.trips)
  }
}
