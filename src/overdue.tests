// Pieces whose receipt never came: when they're sent again, and how that ends a wait.
import ./helpers { carried, day, Library, two_schools_after }

test "one missing receipt doesn't keep a book off the card for good" {
  var library = Library {}, cards = List<Text>()
  library.tell(["BOOK comic 200 100", "BOOK tales 300 150", "VILLAGE alto", "VILLAGE bajo"])
  library.tell(["WANT alto comic", "WANT bajo tales", "LOAD 1 300 bajo"])
  for trip in 2..=105 {
    cards.push(carried(library.ask("LOAD {trip} 300 alto bajo")))
    library.tell(["RECEIPT alto {trip} {trip} comic:none"])
  }

  expect cards.last_items(4) == ["comic 0-1", "comic 0-1", "tales 0-1", "comic 0-1"]
}

// Pieces 0 to 7 of math are overdue at Alto, which has waited for three visits.
fn after_long_wait() -> Library {
  var library = two_schools_after(["LOAD 1 800 alto"])
  library.ride_elsewhere(2, 100)
  library.tell(["LOAD 102 1 alto", "LOAD 103 1 alto"])
  library
}

test "a long wait takes its overdue pieces last, and a visit that leaves one ends it" {
  var library = after_long_wait()
  expect carried(library.ask("LOAD 104 800 alto bajo")) == "bio 0-1, math 0-1,8-9, poems 0-1"
  expect library.card_of(800) == "bio 2-6, math 2-4"
  library.tell(["MISSED 104 alto"])
  expect library.card_of(800) == "bio 2-5, math 0-1,8-9"
}

test "only a visit that leaves an overdue piece ends the wait, and no receipt undoes that" {
  (capacity, card) = each((200, "math 1-2"), (300, "poems 0-1"))
  var library = after_long_wait()
  library.tell(["LOAD 104 {capacity} alto", "RECEIPT alto 104 1 math:0,8-9"])
  library.ride_elsewhere(105, each(0, 100))
  expect library.card_of(200) == card
}

// README.md gives this limit.
test "a dated or far book that's overdue has to wait like any other" {
  var library = two_schools_after([each("FAR alto yes", "DUE alto math 2027-03-01")])
  library.tell(["LOAD 1 1000 alto"])
  library.now += day * 91
  for trip in 2..=3 {
    expect library.card_of(200) == "poems 0-1"
    library.tell(["LOAD {trip} 1 alto"])
  }

  expect library.card_of(400) == "math 0-1, poems 0-1"
  expect library.card_of(200) == "bio 0, math 0"
}

// README.md gives this limit, which is an exception to rule 7 in NOTES.md.
test "a silent school can get only a short last piece at each visit, until it confirms that" {
  var library = two_schools_after(["CANCEL alto math", "WANT alto poems", "CANCEL bajo poems"])
  for trip in 1..=10 {
    expect carried(library.ask("LOAD {trip} 250 alto bajo")) == "bio 6, poems 0-1"
    library.tell(["RECEIPT alto {trip} 1 poems:none"])
    library.now += day * 60
  }

  library.tell(["RECEIPT bajo 1 1 bio:6", "LOAD 11 1 bajo", "LOAD 12 1 bajo"])
  expect library.card_of(250) == "bio 0-1"
}

test "a far mark gets a silent school every piece" {
  var library = two_schools_after(["CANCEL alto math", "WANT alto poems", "CANCEL bajo poems"])
  library.tell(["FAR bajo yes"])
  for (trip, card) in [(1, "bio 0-1,6"), (102, "bio 2-3,6"), (203, "bio 4-6")] {
    expect carried(library.ask("LOAD {trip} 250 alto bajo")) == card
    library.tell(["RECEIPT alto {trip} {trip} poems:none"])
    library.ride_elsewhere(trip + 1, 100)
  }
}
