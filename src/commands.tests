import ./protocol

// A library with no network or disk.
type Library { state: State = State.new() }

// Returns the reply's lines. As in the store, a request that fails changes nothing.
fn Library.ask(edit self, line: Str) -> List<Text> {
  var draft = copy @state
  lines = run(edit draft, protocol.parse(line))
  @state = draft
  lines
}

fn Library.tell(edit self, lines: [Str]) {
  for line in lines { _ = @ask(line) }
}

test "a malformed request is told why" {
  var library = Library {}
  expect library.ask("") fails :unknown_command
  expect library.ask("book atlas 5 5") fails :unknown_command
  expect library.ask("BOOK atlas 5") fails :bad_arguments
  expect library.ask("BOOK ../atlas 5 5") fails :bad_name
  expect library.ask("BOOK atlas 5 0") fails :bad_number
  expect library.ask("BOOK atlas -5 5") fails :bad_number
  expect library.ask("BOOK atlas 99999999999999999999 5") fails :bad_number
  expect library.ask("BOOK atlas 1001 1") fails :too_many_pieces
}

test "a book can be added again, but not cut another way" {
  var library = Library {}
  library.tell(["BOOK atlas 450 100", "BOOK atlas 450 100"])
  expect library.ask("BOOK atlas 450 50") fails :book_differs
}
