// Carries out requests. Nothing here waits, so its tests need no fakes.
import ./protocol { Command, Query }
import ./state { State }

// Returns the lines of the reply.
pub fn run(edit state: State, command: Command) -> List<Text> {
  match command {
    :add_book(title, book) => state.add_book(title, book)
    :add_village(village) => state.add_village(village)
    :want(village, title) => state.want(village, title)
    :cancel(village, title) => state.cancel(village, title)
  }

  []
}

pub fn answer(state: State, query: Query) -> List<Text> {
  match query {
    :status(village) => state.wants(village).map(title => "WANTS {title}")
  }
}
