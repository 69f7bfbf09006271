// Carries out requests. Nothing here waits, so its tests need no fakes.
import ./protocol { Command }
import ./state { State }

// Returns the lines of the reply.
pub fn run(edit state: State, command: Command) -> List<Text> {
  match command {
    :add_book(title, book) => state.add_book(title, book)
  }

  []
}
