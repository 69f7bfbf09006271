// Which visits are wasted, and how two of them hold all of a village's dates and its mark.
import ./helpers { carried, Library, two_schools_after }

// The titles on the reply's lines that end with this word.
fn Library.titles_with(edit self, request: Str, word: Str, title_at: Int) -> Text {
  lines = @ask(request).filter(line => line.ends_with(" {word}"))
  lines.map(line => "{line.words().list()[title_at]}").sorted().join(" ")
}

fn Library.held_dates(edit self) -> Text { @titles_with("DUES", "held", title_at: 2) }

fn Library.far_held(edit self) -> Text { @titles_with("STATUS alto", "far-held", title_at: 1) }

test "a far school with a full disk can't take every card by asking for new books" {
  var library = Library {}
  library.tell(["BOOK poems 200 100", "VILLAGE alto", "VILLAGE bajo", "WANT bajo poems"])
  library.tell(["FAR alto yes"])
  for n in 1..=2 {
    library.tell(["BOOK b{n} 2000 100", "WANT alto b{n}"])
    library.tell(["LOAD {n} 1000 bajo alto", "RECEIPT alto {n} {n} b{n}:none"])
  }

  library.tell(["BOOK b3 2000 100", "WANT alto b3"])
  expect carried(library.ask("PLAN 1000 bajo alto")) == "b1 0-7, poems 0-1"
  expect library.far_held() == "b1 b2 b3"
  library.tell(["FAR alto no", "FAR alto yes"])
  expect carried(library.ask("PLAN 1000 bajo alto")) == "b1 0-9"
}

// Alto is far and has three dates. It lost art on trip 1.
fn after_one_wasted(lines: [Str]) -> Library {
  var library = two_schools_after(["BOOK art 100 100", "BOOK maps 100 100"])
  library.tell(["WANT alto art", "WANT alto maps", "FAR alto yes"])
  library.tell(["DUE alto art 2027-02-01", "DUE alto maps 2027-02-01", "DUE alto math 2027-03-01"])
  library.tell(["LOAD 1 100 alto", "RECEIPT alto 1 1 art:none"])
  library.tell(lines)
  library
}

fn after_two_wasted() -> Library {
  after_one_wasted(["LOAD 2 100 alto", "RECEIPT alto 2 2 maps:none"])
}

test "two wasted visits hold all of a village's dates and its mark, until one is kept after all" {
  var library = after_one_wasted([])
  expect library.held_dates() == "art" and library.far_held() == "art"
  library = after_two_wasted()
  expect library.held_dates() == "art maps math" and library.far_held() == "art maps math"
  library.tell(["RECEIPT alto 2 3 art:0"])
  expect library.held_dates() == "maps" and library.far_held() == "maps"
}

test "a village's hold outlasts its trips, and a new date lifts just that date's" {
  var library = after_two_wasted()
  library.ride_elsewhere(3, each(0, 99, 100))
  library.tell(["DUE alto math 2027-03-01", "FAR alto yes"])
  expect library.held_dates() == "art maps math"
  library.tell(["DUE alto math 2027-03-02"])
  expect library.held_dates() == "art maps" and library.far_held() == "art maps math"
}

test "a date or a mark that was set between the two visits is held only by a third" {
  var library = after_one_wasted(["DUE alto math 2027-03-02", "FAR alto no", "FAR alto yes"])
  library.tell(["LOAD 2 100 alto", "RECEIPT alto 2 2 maps:none"])
  expect library.held_dates() == "art maps" and library.far_held() == "maps"
  library.tell(["DUE alto maps 2027-02-02", "LOAD 3 100 alto", "RECEIPT alto 3 3 maps:none"])
  expect library.held_dates() == "art maps math" and library.far_held() == "art maps math"
}

test "one book that's kept saves a visit, and one that's unanswered doesn't" {
  var library = after_one_wasted(["DUE alto art 2027-02-02", "LOAD 2 200 alto"])
  library.tell(["RECEIPT alto 2 2 art:none"])
  expect library.held_dates() == "art maps math"
  library.tell(["CANCEL alto maps", "RECEIPT alto 2 2 maps:0"])
  expect library.held_dates() == "art"
}

test "a visit that's missed, unanswered or left no piece is skipped" {
  var library = after_one_wasted(["DUE alto art 2027-01-01"])
  lines = each("LOAD 2 100 alto,MISSED 2 alto", "LOAD 2 100 alto", "LOAD 2 1 alto")
  for line in lines.split(',') { library.tell([line]) }
  library.tell(["CANCEL alto art", "RECEIPT alto 2 2 maps:none math:none"])
  expect library.held_dates() == ""
  library.tell(["LOAD 3 100 alto", "RECEIPT alto 3 3 maps:none"])
  expect library.held_dates() == "maps math"
  library.tell(["MISSED 1 alto"])
  expect library.held_dates() == "maps"
}

test "no receipt changes the verdict on a whole visit once its trip is dropped" {
  var held = after_two_wasted()
  held.ride_elsewhere(3, 99)
  held.tell(["RECEIPT alto 2 3 art:0"])
  expect held.held_dates() == "maps math" and held.far_held() == "maps math"

  var open = after_one_wasted(["LOAD 2 100 alto"])
  open.ride_elsewhere(3, 100)
  open.tell(["RECEIPT alto 2 2 maps:none"])
  expect open.held_dates() == "art"
}

test "a village starts afresh at a visit with no DROP line at all, unless that's missed" {
  (last_request, is_missed, held) = each(
    ("CANCEL alto math", false, ""),
    ("CANCEL alto math", true, "art math"),
    ("WANT alto math", false, "art math"),
  )
  var library = after_two_wasted()
  library.tell(["CANCEL alto art", "CANCEL alto maps", last_request, "LOAD 3 1 alto"])
  if is_missed { library.tell(["MISSED 3 alto"]) }
  library.ride_elsewhere(4, each(0, 99, 100))
  library.tell(["WANT alto art", "WANT alto math"])
  expect library.far_held() == held
}

// README.md gives this limit.
test "a full disk takes every card while it's given new dates, and no longer" {
  var library = Library {}
  library.tell(["BOOK poems 200 100", "VILLAGE alto", "VILLAGE bajo", "WANT bajo poems"])
  for n in 1..=4 {
    library.tell(["BOOK b{n} 2000 100", "WANT alto b{n}", "DUE alto b{n} 2027-03-01"])
    expect carried(library.ask("LOAD {n} 1000 bajo alto")) == "b{n} 0-9"
    library.tell(["RECEIPT alto {n} {n} b{n}:none"])
  }

  expect carried(library.ask("LOAD 5 1000 bajo alto")) == "b1 0-7, poems 0-1"
  expect library.held_dates() == "b1 b2 b3 b4"
}

// README.md gives this limit, which is an exception to rule 7 in NOTES.md.
test "a full disk that starts afresh between any two shared trips takes every shared card" {
  var library = two_schools_after(["FAR alto yes"])
  for trip in 1..10 by 2 {
    expect carried(library.ask("LOAD {trip} 400 alto bajo")) == "math 0-3"
    library.tell(["RECEIPT alto {trip} 1 math:none", "CANCEL alto math"])
    library.tell(["LOAD {trip + 1} 400 alto", "WANT alto math"])
  }
}
