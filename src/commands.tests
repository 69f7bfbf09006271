// Books, requests, receipts, plans and trips, as a reader sees them.
import ./helpers { after_two_trips, day, Library, library_after, two_schools_after }

test "a malformed request is told why" {
  var library = Library {}
  expect library.ask("") fails :unknown_command
  expect protocol.parse([0xff]) fails :unknown_command
  expect library.ask("book atlas 5 5") fails :unknown_command
  expect library.ask("BOOK atlas 5") fails :bad_arguments
  expect library.ask("BOOK ../atlas 5 5") fails :bad_name
  expect library.ask("BOOK atlas 5 0") fails :bad_number
  expect library.ask("BOOK atlas -5 5") fails :bad_number
  expect library.ask("BOOK atlas 99999999999999999999 5") fails :bad_number
  expect library.ask("BOOK atlas 1001 1") fails :too_many_pieces
}

test "a name has at most 64 bytes, and a book or a card 16 TiB" {
  var library = Library {}
  expect library.ask("VILLAGE {"a".repeat(64)}") == []
  expect library.ask("VILLAGE {"a".repeat(65)}") fails :bad_name

  library.tell(["BOOK big 17592186044416 17592186044416", "VILLAGE alto", "WANT alto big"])
  expect library.ask("PLAN 17592186044416 alto").has("DROP alto big 0 finishes")
  expect library.ask("BOOK bigger 17592186044417 17592186044416") fails :bad_number
  expect library.ask("PLAN 17592186044417 alto") fails :bad_number
}

test "a book can be added again, but not cut another way" {
  var library = Library {}
  library.tell(["BOOK atlas 450 100", "BOOK atlas 450 100"])
  expect library.ask("BOOK atlas 450 50") fails :book_differs
}

test "a request stands until it's canceled, however often it's made" {
  var library = library_after(["WANT gloria poems", "WANT gloria atlas", "WANT gloria poems"])
  library.tell(["VILLAGE gloria"])
  expect library.ask("STATUS gloria").size == 2
  expect library.ask("STATUS plato") == []

  library.tell(["CANCEL gloria poems", "CANCEL gloria poems"])
  expect library.ask("STATUS gloria") == ["WANTS atlas confirmed none awaited none missing 0-4"]
}

test "a misspelled village or book is refused" {
  var library = library_after([])
  command = each("WANT", "CANCEL")
  expect library.ask("{command} glria atlas") fails :unknown_village
  expect library.ask("{command} gloria atls") fails :unknown_book
  expect library.ask("STATUS glria") fails :unknown_village
}

// ## Receipts

// The pieces that a village has confirmed of each book that it wants.
fn Library.confirmed(edit self, village: Str) -> List<Text> {
  @ask("STATUS {village}").map(line => "{line.words().list()[3]}")
}

test "a receipt confirms pieces for its own village alone" {
  var library = library_after(["WANT gloria atlas", "WANT plato atlas"])
  expect library.ask("RECEIPT gloria 0 1 atlas:0-2,4") == ["BOOK atlas recorded"]
  expect library.confirmed("gloria") == ["0-2,4"]
  expect library.confirmed("plato") == ["none"]
}

test "a late receipt changes only the books that no newer one has named" {
  var library = library_after(["WANT gloria atlas", "WANT gloria poems"])
  library.tell(["RECEIPT gloria 0 2 atlas:0-3"])
  expect library.ask("RECEIPT gloria 0 1 atlas:0 poems:1")
    == ["BOOK atlas stale", "BOOK poems recorded"]
  expect library.confirmed("gloria") == ["0-3", "1"]
}

test "a newer receipt can report a loss, and a late one doesn't hide it" {
  var library = library_after(["WANT gloria atlas", "RECEIPT gloria 0 1 atlas:0-4"])
  library.tell(["RECEIPT gloria 0 3 atlas:none", "RECEIPT gloria 0 2 atlas:0-4"])
  expect library.confirmed("gloria") == ["none"]
}

test "a receipt can be sent again, but not altered" {
  var library = library_after(["RECEIPT gloria 0 1 atlas:0-1"])
  expect library.ask("RECEIPT gloria 0 1 atlas:1,0") == ["BOOK atlas repeated"]
  expect library.ask("RECEIPT gloria 0 1 atlas:0-2") fails :receipt_differs
}

test "a receipt may name a book twice, but can't record two things about it" {
  var library = library_after([])
  expect library.ask("RECEIPT gloria 0 1 atlas:0 atlas:1") fails :receipt_differs
  expect library.ask("RECEIPT gloria 0 1 atlas:1 atlas:1")
    == ["BOOK atlas recorded", "BOOK atlas repeated"]
}

test "a receipt for something that doesn't exist is refused" {
  var library = library_after([])
  expect library.ask("RECEIPT gloria 0 1") fails :bad_arguments
  expect library.ask("RECEIPT gloria 0 1 atlas") fails :bad_pieces
  expect library.ask("RECEIPT gloria 0 1 atlas:{each("", "3-1")}") fails :bad_pieces
  expect library.ask("RECEIPT gloria 0 {1 << 60} atlas:0") fails :bad_number
  expect library.ask("RECEIPT gloria 0 1 atlas:5") fails :unknown_piece
  expect library.ask("RECEIPT gloria 0 1 atls:0") fails :unknown_book
  expect library.ask("RECEIPT glria 0 1 atlas:0") fails :unknown_village
}

// ## Plans

test "a plan has the loading list, and what each stop can finish" {
  var library = library_after(["WANT gloria atlas", "WANT plato atlas", "WANT plato poems"])
  library.tell(["RECEIPT plato 0 1 atlas:0-2"])
  expect library.ask("PLAN 650 gloria plato") == [
    "CARD 650 of 650",
    "CARRY atlas 0-4 450",
    "CARRY poems 0-1 200",
    "DROP gloria atlas 0-4 finishes",
    "DROP plato atlas 3-4 finishes",
    "DROP plato poems 0-1 finishes",
  ]
  expect library.ask("PLAN 649 gloria plato") == [
    "CARD 550 of 649",
    "CARRY atlas 0-1,3-4 350",
    "CARRY poems 0-1 200",
    "DROP gloria atlas 0-1,3-4 unfinished",
    "DROP plato atlas 3-4 finishes",
    "DROP plato poems 0-1 finishes",
  ]
}

test "nothing is carried for a village that's off the route" {
  var library = library_after(["WANT gloria atlas"])
  expect library.ask("PLAN 900 plato") == ["CARD 0 of 900"]
}

test "a book that's confirmed in full is left out, until a receipt reports a loss" {
  var library = library_after(["WANT gloria poems", "RECEIPT gloria 0 1 poems:0-1"])
  expect library.ask("PLAN 900 gloria") == ["CARD 0 of 900"]
  library.tell(["RECEIPT gloria 0 2 poems:0"])
  expect library.ask("PLAN 900 gloria").has("DROP gloria poems 1 finishes")
}

test "a bad route is refused" {
  var library = library_after([])
  expect library.ask("PLAN 900") fails :bad_arguments
  expect library.ask("PLAN 0 plato") fails :bad_number
  expect library.ask("PLAN 900 plato glria") fails :unknown_village
  expect library.ask("PLAN 900 plato gloria plato") fails :bad_route
  expect library.ask("PLAN 900 {List.filled_by(33, n => "v{n}").join(" ")}") fails :bad_route
}

// ## Trips

test "loading a card follows the plan, and confirms nothing" {
  var library = library_after(["WANT gloria atlas"])
  preview = library.ask("PLAN 900 gloria plato")
  expect library.ask("TRIPS") == []
  expect library.ask("LOAD 1 900 gloria plato") == preview
  expect library.ask("TRIPS") == ["TRIP 1 1970-01-01T00:00:00.000Z 900 gloria plato"]
  expect library.confirmed("gloria") == ["none"]
}

test "a trip's list stays the same, whatever has happened since" {
  var library = library_after(["WANT gloria atlas"])
  list = library.ask("LOAD 1 900 gloria")
  library.tell(["WANT gloria poems", "RECEIPT gloria 1 1 atlas:0-4"])
  expect library.ask("LOAD 1 900 gloria") == list
  expect library.ask("TRIP 1") == list
  expect library.ask("TRIPS").size == 1
}

test "a trip's number can't be reused, skipped or confirmed early" {
  var library = library_after(["LOAD 1 900 gloria"])
  expect library.ask("LOAD 1 800 gloria") fails :trip_differs
  expect library.ask("LOAD 1 900 plato") fails :trip_differs
  expect library.ask("LOAD 3 900 gloria") fails :not_next_trip
  expect library.ask("LOAD 0 900 gloria") fails :unknown_trip
  expect library.ask("RECEIPT gloria 2 1 atlas:0") fails :unknown_trip
}

test "a later trip's receipt is newer, even if the school's count has started again" {
  var library = library_after(["WANT gloria atlas", "LOAD 1 900 gloria", "LOAD 2 900 gloria"])
  library.tell(["RECEIPT gloria 1 70 atlas:0-4", "RECEIPT gloria 2 1 atlas:3"])
  expect library.ask("RECEIPT gloria 1 71 atlas:0-4") == ["BOOK atlas stale"]
  expect library.confirmed("gloria") == ["3"]
}

test "only the last 100 trips are kept, but an earlier one's receipt still counts" {
  var library = library_after([])
  for trip in 1..=101 { library.tell(["LOAD {trip} 900 gloria"]) }
  expect library.ask("TRIPS").size == 100
  expect library.ask("LOAD 1 900 gloria") fails :unknown_trip
  expect library.ask("RECEIPT gloria 1 1 atlas:0") == ["BOOK atlas recorded"]
}

// ## Deliveries that aren't confirmed

// Pieces 0 to 2 of the atlas have left for Gloria.
fn after_first_trip() -> Library { library_after(["WANT gloria atlas", "LOAD 1 300 gloria"]) }

test "awaited pieces give way to missing ones, and go again only in spare room" {
  var library = after_first_trip()
  expect library.ask("STATUS gloria") == ["WANTS atlas confirmed none awaited 0-2 missing 3-4"]
  expect library.ask("PLAN 150 gloria").has("DROP gloria atlas 3-4 likely")
  expect library.ask("PLAN 300 gloria").has("DROP gloria atlas 0,3-4 likely")
  expect library.ask("PLAN 450 gloria").has("DROP gloria atlas 0-4 finishes")
}

test "a piece is awaited only where it was sent" {
  var library = after_first_trip()
  library.tell(["WANT plato atlas"])
  expect library.ask("STATUS plato") == ["WANTS atlas confirmed none awaited none missing 0-4"]
}

test "a receipt settles the trips before it, and not those after" {
  var library = after_first_trip()
  library.tell(["LOAD 2 150 gloria", "RECEIPT gloria 0 1 atlas:none"])
  expect library.ask("STATUS gloria") == ["WANTS atlas confirmed none awaited 0-4 missing none"]
  library.tell(["RECEIPT gloria 1 2 atlas:0,2"])
  expect library.ask("STATUS gloria") == ["WANTS atlas confirmed 0,2 awaited 3-4 missing 1"]
}

test "after 60 days of silence a piece is missing again, but its receipt still counts" {
  var library = after_first_trip()
  library.now += day * 60 - 1ms
  expect library.ask("STATUS gloria") == ["WANTS atlas confirmed none awaited 0-2 missing 3-4"]
  library.now += 1ms
  expect library.ask("STATUS gloria") == ["WANTS atlas confirmed none awaited none missing 0-4"]
  expect library.ask("PLAN 150 gloria").has("DROP gloria atlas 3-4 unfinished")
  library.tell(["RECEIPT gloria 1 1 atlas:0-2"])
  expect library.ask("PLAN 150 gloria").has("DROP gloria atlas 3-4 finishes")
}

test "a piece that's sent again in spare room is awaited until that trip is dropped" {
  var library = two_schools_after(["LOAD 1 1000 alto"])
  expect library.ask("LOAD 2 300 alto").has("DROP alto math 0-2 likely")
  library.ride_elsewhere(3, 98)
  expect library.ask("STATUS alto") == ["WANTS math confirmed none awaited 0-9 missing none"]
  library.ride_elsewhere(101, 1)
  expect library.ask("STATUS alto") == ["WANTS math confirmed none awaited 0-2 missing 3-9"]
  library.ride_elsewhere(102, 1)
  expect library.ask("STATUS alto") == ["WANTS math confirmed none awaited none missing 0-9"]
}

test "a silent village gets the rest of a book before its start again, however many trips pass" {
  var library = after_first_trip()
  library.ride_elsewhere(2, each(99, 100))
  library.now += day * 60
  expect library.ask("PLAN 150 gloria").has("DROP gloria atlas 3-4 unfinished")
}

test "a trip that a wrong clock dated years ahead isn't waited for" {
  var library = after_first_trip()
  library.now -= 1h
  expect library.ask("STATUS gloria") == ["WANTS atlas confirmed none awaited 0-2 missing 3-4"]
  library.now -= day * 3_650
  expect library.ask("STATUS gloria") == ["WANTS atlas confirmed none awaited none missing 0-4"]
}

test "nothing is awaited from a trip that missed the village" {
  var library = after_first_trip()
  library.tell([
    "WANT plato atlas",
    "LOAD 2 900 gloria plato",
    "MISSED 2 gloria",
    "MISSED 2 gloria",
  ])
  expect library.ask("STATUS gloria") == ["WANTS atlas confirmed none awaited 0-2 missing 3-4"]
  expect library.ask("STATUS plato") == ["WANTS atlas confirmed none awaited 0-4 missing none"]
  expect library.ask("MISSED 1 plato") fails :not_on_route
  expect library.ask("MISSED 3 plato") fails :unknown_trip
}

// ## Receipts whose numbers are wrong

test "a school whose serial starts again is misheard, until the next visit's receipt" {
  var library = after_first_trip()
  library.tell(["RECEIPT gloria 1 7 atlas:0-1"])
  expect library.ask("RECEIPT gloria {each(0, 1)} 1 atlas:none") == ["BOOK atlas stale"]
  expect library.ask("RECEIPT gloria 1 7 atlas:none") fails :receipt_differs
  expect library.confirmed("gloria") == ["0-1"]

  // This one was written before the serial started again.
  expect library.ask("RECEIPT gloria 1 8 atlas:0-2") == ["BOOK atlas recorded"]
  expect library.confirmed("gloria") == ["0-2"]

  library.tell(["LOAD 2 150 gloria", "RECEIPT gloria 2 2 atlas:3-4"])
  expect library.ask("STATUS gloria") == ["WANTS atlas confirmed 3-4 awaited none missing 0-2"]
}

test "a receipt that names too high a trip hides true ones, until the next visit's receipt" {
  var library = after_two_trips(["LOAD 3 400 bajo"])
  expect library.ask("RECEIPT alto 3 1 atlas:0-3") == ["BOOK atlas recorded"]
  expect library.ask("RECEIPT alto 2 2 atlas:0-7") == ["BOOK atlas stale"]
  expect library.ask("STATUS alto") == ["WANTS atlas confirmed 0-3 awaited none missing 4-19"]
  expect library.card_of(400) == "atlas 4-5, bio 4-5"

  library.tell(["LOAD 4 400 alto", "RECEIPT alto 4 3 atlas:0-7"])
  expect library.ask("STATUS alto") == ["WANTS atlas confirmed 0-7 awaited none missing 8-19"]
  expect library.card_of(400) == "atlas 8-11"
}
