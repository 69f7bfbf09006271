// Far villages: FAR, their place on the card, the hold on a mark, and starting a book afresh.
import ./helpers { carried, day, Library, math_first, math_unsent, poems_first, two_schools_after }

// ## Marking a village

test "a far village's STATUS ends with FAR, and the last FAR to arrive wins" {
  var library = two_schools_after([])
  bajo = library.ask("STATUS bajo")
  for word in ["no", "yes", "yes", "no", "no", "yes"] {
    expect library.ask("FAR alto {word}") == []
    expected: List<Text> = if word == "yes" { [math_unsent, "FAR"] } else { [math_unsent] }
    expect library.ask("STATUS alto") == expected
    expect library.ask("STATUS bajo") == bajo
  }
}

test "FAR needs yes or no, and then a known village" {
  var library = two_schools_after([])
  for village in ["alto", "nowhere", "Alto"] {
    for rest in ["", "maybe", "YES", "yes yes"] {
      expect library.ask("FAR {village} {rest}") fails :bad_arguments
    }
  }

  word = each("yes", "no")
  expect library.ask("FAR") fails :bad_arguments
  expect library.ask("FAR {word}") fails :bad_arguments
  expect library.ask("FAR Alto {word}") fails :bad_name
  expect library.ask("FAR nowhere {word}") fails :unknown_village
}

test "a mark needs no request, and VILLAGE, WANT and CANCEL keep it" {
  var library = two_schools_after(["VILLAGE cerro", "FAR cerro yes", "VILLAGE cerro"])
  expect library.ask("STATUS cerro") == ["FAR"]
  library.tell(["WANT cerro math", "WANT cerro bio", "CANCEL cerro bio"])
  expect library.ask("STATUS cerro") == [math_unsent, "FAR"]
}

// ## Filling the card

test "a far village's book goes first, until the mark is removed" {
  var library = two_schools_after([])
  unmarked = library.ask("PLAN 1000 alto bajo")
  expect carried(unmarked) == "bio 0-6, math 0, poems 0-1"
  library.tell(["FAR alto yes", "FAR alto yes"])
  expect library.card_of(1000) == "math 0-9"
  expect carried(library.ask("PLAN 1200 bajo alto")) == "math 0-9, poems 0-1"
  library.tell(["FAR alto no"])
  expect library.ask("PLAN 1000 alto bajo") == unmarked
}

test "a far village that's off the route changes nothing" {
  var library = two_schools_after(["VILLAGE cerro", "WANT cerro math"])
  unmarked = library.ask("PLAN 1000 alto bajo")
  library.tell(["FAR cerro yes"])
  expect library.ask("PLAN 1000 alto bajo") == unmarked
}

test "the far request with less to send goes first, skips what doesn't fit, and shares its pieces" {
  var library = two_schools_after(["WANT alto bio", "FAR alto yes"])
  list = library.ask("PLAN 950 alto bajo")
  expect carried(list) == "bio 0-6, math 0-2"
  expect list.has("DROP alto bio 0-6 finishes") and list.has("DROP bajo bio 0-6 finishes")
  expect library.card_of(250) == "bio 0-1,6"
}

test "the route's order breaks a tie between far requests, and then the village's order" {
  var library = two_schools_after(["VILLAGE cerro", "BOOK atlas 1000 100", "WANT cerro atlas"])
  library.tell(["FAR alto yes", "FAR cerro yes"])
  expect carried(library.ask("PLAN 1200 bajo cerro alto")) == "atlas 0-9, math 0-1"
  library.tell(["RECEIPT alto 0 1 math:0"])
  expect carried(library.ask("PLAN 1200 bajo cerro alto")) == "atlas 0-2, math 1-9"
  library.tell(["WANT alto atlas", "RECEIPT alto 0 1 atlas:0"])
  expect library.card_of(1000) == "atlas 1, math 1-9"
}

test "a far village's lost pieces go first again, and a saved list stays as it was" {
  var library = two_schools_after(["FAR alto yes"])
  list = library.ask("LOAD 1 600 alto bajo")
  expect carried(list) == "math 0-5"
  next = library.ask("PLAN 600 alto bajo")
  expect carried(next) == "math 6-9, poems 0-1" and next.has("DROP alto math 6-9 likely")
  library.tell(["RECEIPT alto 1 1 math:0-3"])
  expect library.card_of(600) == "math 4-9"
  library.tell(["FAR alto no"])
  expect library.ask("TRIP 1") == list
  expect library.ask("LOAD 1 600 alto bajo") == list
}

test "a long wait gets half of what the far villages leave" {
  var library = two_schools_after(["LOAD 1 100 alto", "LOAD 2 100 alto"])
  library.tell(["BOOK tales 200 100", "WANT alto tales", "FAR bajo yes"])
  expect library.card_of(850) == "bio 0-6, poems 0-1"
  expect library.card_of(1150) == "bio 0-6, math 2-4, poems 0-1"
  expect library.card_of(1250) == "bio 0-6, math 2-3, poems 0-1, tales 0-1"
}

test "a mark doesn't put awaited or overdue pieces before another book's missing ones" {
  var library = two_schools_after(["FAR alto yes", "LOAD 1 1000 alto"])
  library.now += day * each(0, 60)
  expect library.card_of(850) == "bio 0-6, poems 0-1"
}

test "spare room pays no heed to a mark, even on equal dates" {
  var library = two_schools_after(["LOAD 1 2000 alto bajo"])
  (date, card) = each(("none", "bio 0-1, poems 0-1"), ("2027-02-01", "math 0-1, poems 0-1"))
  library.tell(["DUE alto math {date}", "DUE bajo poems {date}"])
  unmarked = library.ask("PLAN 400 bajo alto")
  expect carried(unmarked) == card
  library.tell(["FAR alto yes"])
  expect library.ask("PLAN 400 bajo alto") == unmarked
}

// ## With dates

test "a date never loses room to a far request with a later date, or with none" {
  var library = two_schools_after(["FAR alto yes", "DUE bajo bio 2099-12-30"])
  library.tell(["DUE alto math {each("none", "2099-12-31")}"])
  expect library.card_of(650) == "bio 0-6"
  expect library.card_of(1250) == "bio 0-6, math 0-5"
}

test "a far village's own date goes before its smaller books" {
  var library = two_schools_after(["FAR bajo yes", "DUE bajo bio 2027-02-01"])
  expect library.card_of(650) == "bio 0-6"
}

test "on equal dates, a far request goes first" {
  var library = two_schools_after(["DUE alto math 2027-02-01", "DUE bajo bio 2027-02-01"])
  library.tell(["FAR alto yes"])
  expect library.card_of(1250) == "bio 0-1,6, math 0-9"
}

test "a far request goes before a date that's held" {
  var library = two_schools_after(["FAR alto yes", "DUE bajo bio 2027-02-01", "LOAD 1 100 bajo"])
  library.tell(["RECEIPT bajo 1 1 bio:none"])
  expect library.card_of(1000) == "math 0-9"
}

// ## A far school that loses its pieces

// Trip 1 left pieces 0 to 3 of math at Alto, which lost them all.
fn after_mark_is_held() -> Library {
  two_schools_after(["FAR alto yes", "LOAD 1 400 alto bajo", "RECEIPT alto 1 1 math:none"])
}

test "a held request is planned as if its village weren't far, though the mark stays" {
  var library = after_mark_is_held()
  library.ride_elsewhere(2, each(0, 100))
  library.tell([each("FAR alto yes", "VILLAGE alto", "WANT alto math")])
  expect library.card_of(400) == poems_first
  expect library.ask("STATUS alto") == ["{math_unsent} far-held", "FAR"]
}

test "STATUS shows a mark's hold after any date, and DUES shows only the date's" {
  var library = two_schools_after(["FAR alto yes", "LOAD 1 100 alto", "RECEIPT alto 1 1 math:none"])
  expect library.ask("STATUS alto") == ["{math_unsent} far-held", "FAR"]
  library.tell(["DUE alto math 2027-03-01"])
  expect library.ask("STATUS alto") == ["{math_unsent} due 2027-03-01 far-held", "FAR"]
  expect library.ask("DUES") == ["DUE alto math 2027-03-01 1000 0 open"]
  library.tell(["FAR alto no"])
  expect library.ask("STATUS alto") == ["{math_unsent} due 2027-03-01"]
}

test "a book that's confirmed in full isn't shown as far-held" {
  var library = after_mark_is_held()
  library.ride_elsewhere(2, 100)
  library.tell(["RECEIPT alto 1 2 math:0-8"])
  expect library.ask("STATUS alto")[0] == "WANTS math confirmed 0-8 awaited none missing 9 far-held"
  library.tell(["RECEIPT alto 1 3 math:0-9"])
  expect library.ask("STATUS alto")[0] == "WANTS math confirmed 0-9 awaited none missing none"
}

test "a new mark, MISSED or a piece that's kept lifts a far request's hold" {
  (lines, card) = each(
    ("FAR alto no,FAR alto yes", math_first),
    ("MISSED 1 alto", math_first),
    ("RECEIPT alto 1 2 math:0", "math 1-4"),
    ("LOAD 2 100 alto,RECEIPT alto 2 2 math:0", "math 1-4"),
  )
  var library = after_mark_is_held()
  for line in lines.split(',') { library.tell([line]) }
  expect library.card_of(400) == card
}

test "a trip that was loaded before the mark doesn't hold it, whenever its receipt comes" {
  var library = two_schools_after(["LOAD 1 400 alto", "FAR alto yes", "RECEIPT alto 1 1 math:none"])
  expect library.card_of(400) == math_first
}

test "a far village's other books still go first" {
  var library = after_mark_is_held()
  library.tell(["WANT alto bio"])
  expect library.card_of(400) == "bio 0-3"
}

test "a date and a mark are held together, and lifted separately" {
  var library = two_schools_after(["FAR alto yes", "DUE alto math 2027-02-01"])
  library.tell(["LOAD 1 400 alto bajo", "RECEIPT alto 1 1 math:none"])
  expect library.card_of(400) == poems_first
  library.tell(["FAR alto no", "FAR alto yes"])
  expect library.card_of(400) == math_first
  expect library.ask("DUES") == ["DUE alto math 2027-02-01 1000 0 held"]
}

// README.md gives this limit.
test "a far school that keeps only its latest visit's pieces isn't held" {
  var library = two_schools_after(["FAR alto yes", "LOAD 1 400 alto bajo"])
  library.tell(["RECEIPT alto 1 1 math:0-3", "LOAD 2 400 alto bajo", "RECEIPT alto 2 2 math:4-7"])
  expect library.card_of(400) == math_first
}

// README.md gives this limit.
test "a far or dated stop that's always missed takes every card, until it's left off the route" {
  var library = two_schools_after([each("FAR alto yes", "DUE alto math 2027-03-01")])
  for trip in 1..=5 {
    expect carried(library.ask("LOAD {trip} 400 bajo alto")) == math_first
    library.tell(["MISSED {trip} alto"])
  }

  expect carried(library.ask("PLAN 400 bajo")) == "bio 0-1, poems 0-1"
}

// ## Starting afresh

test "a school that had the whole book, and was wiped after a later visit, isn't held" {
  var library = two_schools_after(["FAR alto yes", "DUE alto math 2027-03-01", "LOAD 1 1000 alto"])
  library.tell(["RECEIPT alto 1 1 math:0-9", "LOAD 2 1000 alto", "RECEIPT alto 2 2 math:none"])
  library.ride_elsewhere(3, each(0, 99, 100))
  expect library.ask("DUES") == ["DUE alto math 2027-03-01 1000 0 open"]
  expect library.card_of(800) == "math 0-7"
}

test "a new request isn't held by the loss of one that was canceled before a visit" {
  var library = two_schools_after(["FAR alto yes", "LOAD 1 100 alto", "RECEIPT alto 1 1 math:none"])
  library.tell(["DUE alto math 2027-03-01", "CANCEL alto math", "WANT alto poems"])
  library.tell(["LOAD 2 200 alto", "RECEIPT alto 2 2 poems:0-1", "WANT alto math"])
  library.ride_elsewhere(3, each(0, 99, 100))
  expect not library.ask("STATUS alto").any(line => line.ends_with("far-held"))
  expect library.card_of(800) == "math 0-7"
}

test "a book doesn't start afresh at a missed visit, a DROP of none or a trip elsewhere" {
  lines = each(
    "CANCEL alto math,LOAD 2 400 alto,MISSED 2 alto",
    "LOAD 2 1 alto",
    "CANCEL alto math,LOAD 2 400 bajo",
  )
  var library = after_mark_is_held()
  for line in lines.split(',') { library.tell([line]) }
  library.ride_elsewhere(3, each(0, 100))
  library.tell(["WANT alto math"])
  expect library.ask("STATUS alto") == ["{math_unsent} far-held", "FAR"]
}
