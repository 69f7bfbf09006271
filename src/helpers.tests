// What the other test files share.
import ./commands
import ./protocol
import ./state { State }
import ./visits { Timing }

pub const day = 24h

// A library with no network or disk.
pub data Library { state: State = State.new(), now: Moment = Moment.epoch() }

// Returns the reply's lines. As in the store, a request that fails changes nothing.
pub fn Library.ask(edit self, line: Str) -> List<Text> {
  timing = Timing { now: @now, patience: day * 60 }
  match protocol.parse(line) {
    :query(query) => commands.answer(@state, query, timing)
    :command(command) => {
      var draft = copy @state
      lines = commands.run(edit draft, command, timing)
      @state = draft
      lines
    }
  }
}

pub fn Library.tell(edit self, lines: [Str]) {
  for line in lines { _ = @ask(line) }
}

// Loads trips to a village that wants nothing. After 100 of them, every earlier trip is dropped.
pub fn Library.ride_elsewhere(edit self, first_trip: Int, count: Int) {
  @tell(["VILLAGE ariguani"])
  for trip in first_trip..first_trip + count { @tell(["LOAD {trip} 200 ariguani"]) }
}

// What a list says to load, by title, as in "atlas 4-5, bio 0-1".
pub fn carried(list: [Text]) -> Text {
  lines = list.filter(line => line.starts_with("CARRY "))
  lines.map(line => line.words().list()[1..3].join(" ")).sorted().join(", ")
}

// What the next card would carry to Alto and Bajo.
pub fn Library.card_of(edit self, capacity: Int) -> Text {
  carried(@ask("PLAN {capacity} alto bajo"))
}

// ## Gloria and Plato

// Neither village wants anything yet. The atlas has 5 pieces, and the poems have 2.
pub fn library_after(lines: [Str]) -> Library {
  var library = Library {}
  library.tell(["BOOK atlas 450 100", "BOOK poems 200 100", "VILLAGE gloria", "VILLAGE plato"])
  library.tell(lines)
  library
}

// ## Two schools

// Alto wants math, and Bajo wants bio and poems. They have 10, 7 and 2 pieces.
pub const two_schools: List<Text> = [
  "BOOK math 1000 100", "BOOK bio 650 100", "BOOK poems 200 100", "VILLAGE alto", "VILLAGE bajo",
  "WANT alto math", "WANT bajo bio", "WANT bajo poems",
]

pub const math_unsent = "WANTS math confirmed none awaited none missing 0-9"

// What a card of 400 bytes carries if a date or a mark puts math first, and if nothing does.
pub const math_first = "math 0-3"
pub const poems_first = "math 0-1, poems 0-1"

pub fn two_schools_after(lines: [Str]) -> Library {
  var library = Library {}
  library.tell(two_schools)
  library.tell(lines)
  library
}

// ## Two long books

// Alto wants the atlas and Bajo wants bio, and here each has 20 pieces.
pub const two_long_books: List<Text> = [
  "BOOK atlas 2000 100",
  "BOOK bio 2000 100",
  "VILLAGE alto",
  "VILLAGE bajo",
  "WANT alto atlas",
  "WANT bajo bio",
]

pub fn two_long_books_after(lines: [Str]) -> Library {
  var library = Library {}
  library.tell(two_long_books)
  library.tell(lines)
  library
}

// Two cards have left pieces 0 to 7 of the long atlas at Alto, and nothing at Bajo.
pub fn after_two_trips(lines: [Str]) -> Library {
  var library = two_long_books_after([])
  expect carried(library.ask("LOAD 1 400 alto bajo")) == "atlas 0-3"
  expect carried(library.ask("LOAD 2 400 alto bajo")) == "atlas 4-7"
  library.tell(lines)
  library
}
