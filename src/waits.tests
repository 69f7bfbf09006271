// How a request's wait grows and ends, and the room that a long one gets.
import ./helpers { after_two_trips, carried, Library, library_after, two_long_books_after }

// ## Long waits

test "a large book gets through, though new small ones could fill every card" {
  var library = library_after(["WANT gloria atlas"]), drops = List<Text>()
  for trip in 1..=4 {
    for n in 0..4 {
      library.tell(["BOOK news-{trip}-{n} 100 100", "WANT plato news-{trip}-{n}"])
    }

    drops += library.ask("LOAD {trip} 400 plato gloria").filter(line => line.contains("gloria"))
  }

  expect drops == [
    "DROP gloria atlas none unfinished",
    "DROP gloria atlas none unfinished",
    "DROP gloria atlas 0-1 unfinished",
    // The short last piece is then the cheapest way to finish a book.
    "DROP gloria atlas 2-4 likely",
  ]
}

// Plato's poems fill each of these cards, unless Gloria's atlas has waited long enough for half.
fn Library.visit(edit self, trip: Int) {
  @tell(["LOAD {trip} 200 gloria plato", "RECEIPT plato {trip} 1 poems:none"])
}

fn after_visits(count: Int) -> Library {
  var library = library_after(["WANT gloria atlas", "WANT plato poems"])
  for trip in 1..=count { library.visit(trip) }
  library
}

fn Library.is_atlas_first(edit self) -> Bool {
  @ask("PLAN 200 gloria plato").any(line => line.starts_with("CARRY atlas "))
}

test "a wait is long after two visits, and a trip elsewhere neither counts nor ends it" {
  visits = each(1, 2)
  var library = after_visits(visits)
  library.tell(["LOAD {visits + 1} 200 plato", "RECEIPT plato {visits + 1} 1 poems:none"])
  expect library.is_atlas_first() == (visits == 2)
}

test "a missed visit doesn't count toward a long wait, and doesn't start it again" {
  var library = after_visits(2)
  library.tell(["MISSED {each(1, 2)} gloria"])
  expect not library.is_atlas_first()
  library.visit(3)
  expect library.is_atlas_first()
}

test "a long wait goes on if the card that would have ended it never came" {
  var library = after_visits(2)
  library.tell(["LOAD 3 450 gloria"])
  expect not library.is_atlas_first()
  library.tell(["MISSED 3 gloria"])
  expect library.is_atlas_first()
}

test "a canceled request gets no room, but keeps its wait if it's made again before a visit" {
  var library = after_visits(2)
  library.tell(["CANCEL gloria atlas"])
  expect not library.is_atlas_first()
  library.tell(["WANT gloria atlas"])
  expect library.is_atlas_first()
}

test "a wait ends at a visit when the village didn't lack the book" {
  (ending, reopening) = each(
    ("CANCEL gloria atlas", "WANT gloria atlas"),
    ("RECEIPT gloria 2 1 atlas:0-4", "RECEIPT gloria 3 2 atlas:none"),
  )
  var library = after_visits(2)
  library.tell([ending])
  library.visit(3)
  library.tell([reopening])
  expect not library.is_atlas_first()
}

test "a wait outlasts the trips that it began on" {
  visits = each(1, 2)
  var library = after_visits(visits)
  library.ride_elsewhere(visits + 1, each(98, 99, 100))
  expect library.is_atlas_first() == (visits == 2)
}

// ## Visits whose pieces were all lost

test "one school's full disk doesn't keep another school's book off the card" {
  var library = two_long_books_after([]), lists = List<List<Text>>()
  for trip in 1..=5 {
    lists.push(library.ask("LOAD {trip} 1000 alto bajo"))
    library.tell(["RECEIPT alto {trip} {trip} atlas:none"])
    if trip == 3 { library.tell(["RECEIPT bajo 3 1 bio:0-4"]) }
    if trip == 4 { library.tell(["RECEIPT bajo 4 2 bio:0-9"]) }
  }

  expect lists.map(list => carried(list))
    == ["atlas 0-9", "atlas 0-9", "atlas 0-4, bio 0-4", "atlas 0-4, bio 5-9", "bio 10-19"]
  expect lists[4].has("DROP alto atlas none unfinished")
  expect lists[4].has("DROP bajo bio 10-19 finishes")
}

test "a visit counts toward a wait if it's unanswered, or if even one piece was kept" {
  var library = after_two_trips([])
  expect library.card_of(400) == "atlas 8-11"
  library.tell(["RECEIPT alto 2 1 atlas:0-4"])
  expect library.card_of(400) == "atlas 5-8"
}

test "a visit whose pieces were all lost ends a wait, and one that left no piece doesn't" {
  var library = after_two_trips(["RECEIPT alto 2 1 atlas:0-3", "RECEIPT bajo 2 1 bio:none"])
  expect library.card_of(400) == "atlas 4-5, bio 0-1"
  expect library.ask("STATUS alto") == ["WANTS atlas confirmed 0-3 awaited none missing 4-19"]
}

test "a repaired school gets its place back, and a stale receipt doesn't take it away" {
  var library = after_two_trips(["RECEIPT alto 2 1 atlas:0-3", "RECEIPT bajo 2 1 bio:none"])
  library.tell(["RECEIPT alto 2 2 atlas:0-7"])
  expect library.card_of(400) == "atlas 8-11"
  expect library.ask("RECEIPT alto 2 1 atlas:0-3") == ["BOOK atlas stale"]
  expect library.card_of(400) == "atlas 8-11"
}

test "a wait starts again after the lost visit" {
  var library = after_two_trips(["RECEIPT alto 1 1 atlas:none"])
  expect library.card_of(400) == "atlas 0-1, bio 0-1"
}

test "a later trip's receipt shows that a visit was lost, until MISSED says that it never was" {
  var library = after_two_trips([])
  expect carried(library.ask("LOAD 3 400 alto bajo")) == "atlas 8-11"
  library.tell(["RECEIPT alto 3 1 atlas:0-3,8-11"])
  expect library.card_of(400) == "atlas 4-5, bio 0-1"
  library.tell(["MISSED 2 alto", "MISSED 2 bajo"])
  expect library.card_of(400) == "atlas 4-7"
}

test "a lost visit doesn't end the wait for the village's other books" {
  var library = two_long_books_after(["WANT alto bio", "LOAD 1 400 alto", "LOAD 2 400 alto"])
  library.tell(["RECEIPT alto 2 1 atlas:none bio:none"])
  expect library.card_of(400) == "bio 0-3"
}

test "a lost visit doesn't end another village's wait for the same book" {
  var library = two_long_books_after(["CANCEL bajo bio", "WANT bajo atlas", "WANT bajo bio"])
  library.tell(["LOAD 1 400 alto bajo", "LOAD 2 400 alto bajo"])
  library.tell(["RECEIPT alto 2 1 atlas:none", "RECEIPT bajo 2 1 atlas:0-7 bio:none"])
  expect library.card_of(400) == "atlas 8-11"
}

test "a lost visit still ends a wait once its trip is dropped" {
  var library = after_two_trips(["RECEIPT alto 2 1 atlas:0-3"])
  library.ride_elsewhere(3, each(99, 100))
  expect library.card_of(400) == "atlas 4-5, bio 0-1"
}

test "a receipt changes the verdict on a visit only until its trip is dropped" {
  trips_since = each(99, 100)
  is_dropped = trips_since == 100

  var repaired = after_two_trips(["RECEIPT alto 2 1 atlas:0-3"])
  repaired.ride_elsewhere(3, trips_since)
  repaired.tell(["RECEIPT alto 2 2 atlas:0-7"])
  expect repaired.card_of(400) == if is_dropped { "atlas 8-9, bio 0-1" } else { "atlas 8-11" }

  var unanswered = after_two_trips([])
  unanswered.ride_elsewhere(3, trips_since)
  unanswered.tell(["RECEIPT alto 2 1 atlas:0-3"])
  expect unanswered.card_of(400) == if is_dropped { "atlas 4-7" } else { "atlas 4-5, bio 0-1" }
}
