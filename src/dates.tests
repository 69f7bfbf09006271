// Requests with dates: DUE, their place on the card, their holds, and the SHORT and DUES lines.
import ./helpers { carried, day, Library, math_first, math_unsent, poems_first, two_schools_after }

// ## Setting a date

test "a date is a real day of this century, in just one form" {
  var library = two_schools_after([])
  for date in ["2028-02-29", "2001-01-01", "2000-01-01", "2099-12-31"] {
    expect library.ask("DUE alto math {date}") == []
    expect library.ask("STATUS alto") == ["{math_unsent} due {date}"]
  }

  for date in [
    "2027-02-29", "2027-2-1", "1999-12-31", "2100-01-01", "2027-04-31", "2027-13-01", "2027-00-10",
    "2027-01-00", "2027-+2-01", "+2027-02-01", "2027/02/01", "20270201", "2027-02-01T00:00", "NONE",
  ] {
    expect library.ask("DUE alto math {date}") fails :bad_date
  }
}

test "only a request can have a date" {
  var library = two_schools_after([])
  date = each("2027-02-01", "none")
  expect library.ask("DUE alto math") fails :bad_arguments
  expect library.ask("DUE alto math {date} {date}") fails :bad_arguments
  expect library.ask("DUE alta mth {date}") fails :unknown_village
  expect library.ask("DUE alto mth {date}") fails :unknown_book
  expect library.ask("DUE alto bio {date}") fails :not_wanted
}

test "a malformed date is refused before the village and the book are looked up" {
  var library = Library {}
  expect library.ask("DUE nowhere nothing 2027-02-30") fails :bad_date
  expect library.ask("DUE nowhere nothing 2027-02-28") fails :unknown_village
}

test "a date is its own request's alone" {
  var library = two_schools_after(["WANT bajo math", "DUE bajo math 2027-02-01"])
  expect library.ask("STATUS alto") == [math_unsent]
  expect library.ask("STATUS bajo").map(line => line.ends_with(" due 2027-02-01"))
    == [false, false, true]
}

test "none or CANCEL removes a date" {
  var library = two_schools_after(["DUE alto math none", "DUE alto math 2027-02-01"])
  library.tell([each("DUE alto math none", "CANCEL alto math"), "WANT alto math"])
  expect library.ask("STATUS alto") == [math_unsent]
}

test "a repeated WANT or a confirmed book keeps its date" {
  var library = two_schools_after(["DUE alto math 2027-02-01", "WANT alto math"])
  library.tell(["RECEIPT alto 0 1 math:0-9"])
  expect library.ask("STATUS alto")
    == ["WANTS math confirmed 0-9 awaited none missing none due 2027-02-01"]
}

// ## Filling the card

test "a dated textbook goes before the small books, even if its date is past" {
  var library = two_schools_after([])
  library.now += day * 365 * each(0, 60)
  expect library.card_of(1000) == "bio 0-6, math 0, poems 0-1"
  library.tell(["DUE alto math 2027-03-01"])
  expect library.ask("LOAD 1 1000 alto bajo") == [
    "CARD 1000 of 1000",
    "CARRY math 0-9 1000",
    "DROP alto math 0-9 finishes",
    "DROP bajo bio none unfinished",
    "DROP bajo poems none unfinished",
  ]
  expect library.ask("STATUS alto")
    == ["WANTS math confirmed none awaited 0-9 missing none due 2027-03-01"]
}

test "the earlier date goes first, and on equal dates the request with less to send" {
  var library = two_schools_after(["DUE alto math 2027-02-01", "DUE bajo bio 2027-03-01"])
  expect library.card_of(1250) == "bio 0-1,6, math 0-9"
  library.tell(["DUE bajo bio 2027-02-01"])
  expect library.card_of(1250) == "bio 0-6, math 0-5"
}

test "the route's order breaks a tie between dates, and then the village's order of requests" {
  var library = two_schools_after(["RECEIPT alto 0 1 math:0-7", "RECEIPT bajo 0 1 math:2-9"])
  library.tell(["WANT bajo math", "DUE bajo math 2027-02-01"])
  library.tell(["DUE bajo poems 2027-02-01", "DUE alto math 2027-02-01"])
  expect library.card_of(200) == "math 8-9"
  expect carried(library.ask("PLAN 200 bajo alto")) == "poems 0-1"
}

test "a dated request's pieces are shared with a village that has no date" {
  var library = two_schools_after(["WANT bajo math", "DUE alto math 2027-02-01"])
  list = library.ask("PLAN 1200 alto bajo")
  expect carried(list) == "math 0-9, poems 0-1"
  expect list.has("DROP alto math 0-9 finishes") and list.has("DROP bajo math 0-9 finishes")
}

test "a long wait gets half of what the dates leave" {
  var library = two_schools_after(["LOAD 1 100 alto", "LOAD 2 100 alto", "DUE bajo bio 2027-02-01"])
  expect library.card_of(650) == "bio 0-6"
  expect library.card_of(950) == "bio 0-6, math 2-4"
  expect library.card_of(1050) == "bio 0-6, math 2-3, poems 0-1"
}

test "spare room takes a dated request's awaited pieces first" {
  var library = two_schools_after(["LOAD 1 2000 alto bajo"])
  expect library.card_of(400) == "math 0-1, poems 0-1"
  library.tell(["DUE alto math 2027-02-01"])
  expect library.card_of(400) == "math 0-3"
}

test "a date doesn't put awaited or overdue pieces before another book's missing ones" {
  var library = two_schools_after(["DUE alto math 2027-02-01", "LOAD 1 1000 alto"])
  library.now += day * each(0, 60)
  expect library.card_of(850) == "bio 0-6, poems 0-1"
}

// ## A school that loses its pieces

// Trip 1 left pieces 0 to 3 of math at Alto.
fn after_dated_trip(lines: [Str]) -> Library {
  var library = two_schools_after(["DUE alto math 2027-02-01", "LOAD 1 400 alto bajo"])
  library.tell(lines)
  library
}

fn after_date_is_held() -> Library { after_dated_trip(["RECEIPT alto 1 1 math:none"]) }

test "a held request keeps its date, but is planned as if it had none" {
  var library = after_date_is_held()
  library.tell([each("DUE alto math 2027-02-01", "WANT alto math", "RECEIPT alto 0 9 math:0-3")])
  expect library.card_of(400) == poems_first
  expect library.ask("STATUS alto") == ["{math_unsent} due 2027-02-01"]
  expect library.ask("DUES") == ["DUE alto math 2027-02-01 1000 0 held"]
}

test "a new date, MISSED or a newer receipt lifts a hold" {
  (lines, card) = each(
    ("DUE alto math 2027-02-02", math_first),
    ("DUE alto math none,DUE alto math 2027-02-01", math_first),
    ("CANCEL alto math,WANT alto math,DUE alto math 2027-02-01", math_first),
    ("MISSED 1 alto", math_first),
    ("RECEIPT alto 1 2 math:0", "math 1-4"),
  )
  var library = after_date_is_held()
  for line in lines.split(',') { library.tell([line]) }
  expect library.card_of(400) == card
  expect library.ask("DUES").map(line => line.ends_with(" open")) == [true]
}

test "a trip that was loaded before the date doesn't hold it, whenever its receipt comes" {
  var library = after_dated_trip(["DUE alto math 2027-02-02", "RECEIPT alto 1 1 math:none"])
  expect library.card_of(400) == math_first
}

test "a hold lasts until a later visit has left a piece that the school says it kept" {
  var library = after_date_is_held()
  library.tell(["LOAD 2 1 alto", "RECEIPT alto 2 2 math:none"])
  expect library.card_of(400) == poems_first

  // By now it has a long wait, which gets it half of the card.
  library.tell(["LOAD 3 100 alto"])
  expect library.card_of(400) == "math 1-2, poems 0-1"
  library.tell(["RECEIPT alto 3 3 math:0"])
  expect library.card_of(400) == "math 1-4"
}

test "a hold is its own request's alone" {
  var library = after_date_is_held()
  library.tell(["WANT bajo math", "DUE bajo math 2027-03-01"])
  expect library.card_of(400) == math_first
}

test "a lost visit that's dropped still ends a wait, and still holds a date" {
  is_dated = each(false, true)
  var library = two_schools_after([])
  if is_dated { library.tell(["DUE alto math 2027-02-01"]) }
  library.tell(["LOAD 1 100 alto", "LOAD 2 100 alto", "RECEIPT alto 2 1 math:none"])
  library.ride_elsewhere(3, 100)
  expect library.card_of(200) == "poems 0-1"
  if is_dated {
    expect library.ask("DUES") == ["DUE alto math 2027-02-01 1000 0 held"]
  }
}

test "once its trip is dropped, no receipt lifts a hold, but a new date or a later visit does" {
  var library = after_date_is_held()
  library.ride_elsewhere(2, 100)
  library.tell(["RECEIPT alto 1 2 math:0"])
  expect library.card_of(200) == "poems 0-1"
  if each(true, false) {
    library.tell(["DUE alto math 2027-02-02"])
    expect library.card_of(200) == "math 1-2"
  } else {
    library.tell(["LOAD 102 100 alto", "RECEIPT alto 102 3 math:0-1"])
    library.ride_elsewhere(103, each(0, 100))
    expect library.card_of(200) == "math 2-3"
  }
}

test "a visit that's dropped unanswered neither makes a hold nor lifts one" {
  var open = after_dated_trip([])
  open.ride_elsewhere(2, 100)
  open.tell(["RECEIPT alto 1 1 math:none"])
  expect open.card_of(400) == math_first

  var held = after_date_is_held()
  held.tell(["LOAD 2 100 alto"])
  held.ride_elsewhere(3, 100)
  held.tell(["RECEIPT alto 2 2 math:0"])
  expect held.card_of(200) == "poems 0-1"
}

// The owner has accepted this limit, which README.md gives.
test "a school that keeps only its latest visit's pieces isn't held" {
  var library = after_dated_trip(["RECEIPT alto 1 1 math:0-3"])
  expect carried(library.ask("LOAD 2 400 alto bajo")) == "math 4-7"
  library.tell(["RECEIPT alto 2 2 math:4-7"])
  expect library.ask("DUES") == ["DUE alto math 2027-02-01 600 0 open"]
  expect library.card_of(400) == math_first
}

// README.md gives this limit.
test "a mistaken MISSED can hold a date, but changes no receipt and no list" {
  var library = two_schools_after(["DUE alto math 2027-03-01", "LOAD 1 400 alto bajo"])
  library.tell(["LOAD 2 400 alto bajo", "RECEIPT alto 2 1 math:4-7"])
  expect library.ask("DUES") == ["DUE alto math 2027-03-01 600 0 open"]
  library.tell(["MISSED 2 alto"])
  expect library.ask("DUES") == ["DUE alto math 2027-03-01 600 0 held"]
  expect library.ask("STATUS alto")[0].starts_with("WANTS math confirmed 4-7 ")
  expect library.ask("TRIP 2").has("DROP alto math 4-7 unfinished")
}

// ## What falls short

test "a list ends with what each dated request still lacks, in the order of the drops" {
  var library = two_schools_after(["DUE alto math 2027-02-01", "DUE bajo bio 2027-03-01"])
  expect library.ask("PLAN 1250 alto bajo").last_items(2)
    == ["DROP bajo poems none unfinished", "SHORT bajo bio 2027-03-01 400"]

  library.tell(["DUE bajo poems 2027-01-01"])
  expect library.ask("PLAN 100 bajo alto").last_items(4) == [
    "DROP alto math none unfinished",
    "SHORT bajo bio 2027-03-01 650",
    "SHORT bajo poems 2027-01-01 100",
    "SHORT alto math 2027-02-01 1000",
  ]
}

test "a card that's too small for a dated book's pieces takes another book's short last one" {
  var library = two_schools_after(["DUE alto math 2027-03-01"])
  expect library.ask("PLAN 99 alto bajo") == [
    "CARD 50 of 99",
    "CARRY bio 6 50",
    "DROP alto math none unfinished",
    "DROP bajo bio 6 unfinished",
    "DROP bajo poems none unfinished",
    "SHORT alto math 2027-03-01 1000",
  ]
}

test "a held request is short too" {
  var library = after_date_is_held()
  expect library.ask("PLAN 400 alto bajo").last() == "SHORT alto math 2027-02-01 800"
}

test "overdue pieces are short, and awaited ones aren't" {
  var library = after_dated_trip([])
  expect library.ask("PLAN 100 alto").last() == "SHORT alto math 2027-02-01 500"
  expect library.ask("PLAN 600 alto").last() == "DROP alto math 4-9 likely"
  library.now += day * 60
  expect library.ask("PLAN 600 alto").last() == "SHORT alto math 2027-02-01 400"
}

test "a saved list stays as it was, whatever happens to dates" {
  var library = two_schools_after(["DUE alto math 2027-02-01", "DUE bajo bio 2027-02-01"])
  list = library.ask("LOAD 1 1250 alto bajo")
  expect carried(list) == "bio 0-6, math 0-5" and list.last() == "SHORT alto math 2027-02-01 400"
  library.tell([each("DUE alto math 2027-02-02", "CANCEL alto math", "DUE bajo poems 2027-01-01")])
  expect library.ask("TRIP 1") == list
  expect library.ask("LOAD 1 1250 alto bajo") == list
}

// ## DUES

test "DUES has a dated request until it's confirmed in full, and again after a loss" {
  var library = two_schools_after(["DUE alto math 2027-03-01", "LOAD 1 1000 alto bajo"])
  expect library.ask("DUES") == ["DUE alto math 2027-03-01 0 1000 open"]
  library.tell(["RECEIPT alto 1 1 math:0-9"])
  expect library.ask("DUES") == []
  expect library.ask("STATUS alto")[0].ends_with(" due 2027-03-01")
  library.tell(["RECEIPT alto 1 2 math:1-9"])
  expect library.ask("DUES") == ["DUE alto math 2027-03-01 100 0 open"]
  expect library.ask("DUES alto") fails :bad_arguments
}

test "DUES is sorted by date, village and title, in byte order" {
  var library = two_schools_after(["VILLAGE alto-2", "VILLAGE alto2", "WANT bajo math"])
  library.tell(["WANT alto2 bio", "WANT alto-2 bio", "DUE bajo poems 2026-12-31"])
  for request in ["bajo math", "alto2 bio", "bajo bio", "alto-2 bio", "alto math"] {
    library.tell(["DUE {request} 2027-02-01"])
  }

  expect library.ask("DUES") == [
    "DUE bajo poems 2026-12-31 200 0 open",
    "DUE alto math 2027-02-01 1000 0 open",
    "DUE alto-2 bio 2027-02-01 650 0 open",
    "DUE alto2 bio 2027-02-01 650 0 open",
    "DUE bajo bio 2027-02-01 650 0 open",
    "DUE bajo math 2027-02-01 1000 0 open",
  ]
}
