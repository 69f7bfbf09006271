// Schools whose disks are full share a route with one that keeps all it's given. This knows nothing
// of waits or the order of choice, and only asks that the sound school gets its books.
import bitset { BitSet }
import random
import ./helpers { day, Library }
import ./pieces

// Each receipt takes `delay` more trips to come home.
data School { name: Text, is_full: Bool, delay: Int, shelf: Map<Text, BitSet> = Map() }

// A receipt, and the trip after which it comes home.
data Letter { due: Int, line: Text }

fn School.ask_for_new_book(edit self, edit library: Library, title: Str, piece_count: Int) {
  library.tell(["BOOK {title} {piece_count * 100} 100", "WANT {@name} {title}"])
  @shelf[title] = BitSet()
}

// Copies the school's drops from a list, if there's room, and returns its receipt.
fn School.visit(edit self, trip: Int, list: [Text]) -> Letter {
  for line in list {
    ["DROP", village, title, left, _] = line.words().list() else continue
    if village != @name or @is_full { continue }
    edit held = @shelf.get(title) else panic("the school didn't ask for it")
    held.add_all(pieces.parse(left) else panic("not a list of pieces"))
  }

  holdings = @shelf.map((title, held) => "{title}:{pieces.format(held)}")
  Letter { due: trip + @delay, line: "RECEIPT {@name} {trip} 1 {holdings.join(" ")}" }
}

test "schools that keep nothing can't keep another school's books off the card" (seed: u64) {
  var library = Library {}, rng = random.new(seed)
  piece_counts = List.filled_by(5, _ => 1 + rng.below(8))
  for n, count in piece_counts { library.tell(["BOOK book-{n} {count * 100} 100"]) }

  var schools = List.filled_by(2 + rng.below(3), n => {
    School { name: "school-{n}", is_full: n > 0, delay: rng.below(4) }
  })

  dated_in_four = each(0, 1 + rng.below(4))
  far_in_four = each(0, 1 + rng.below(4))
  rng.shuffle(edit schools)
  for edit school in schools {
    library.tell(["VILLAGE {school.name}"])
    if rng.below(4) < far_in_four { library.tell(["FAR {school.name} yes"]) }
    for _ in 0..=rng.below(2) {
      title = "book-{rng.below(piece_counts.size)}"
      library.tell(["WANT {school.name} {title}"])
      if rng.below(4) < dated_in_four {
        library.tell(["DUE {school.name} {title} 2027-03-0{1 + rng.below(3)}"])
      }

      school.shelf[title] = BitSet()
    }
  }

  capacity = 100 + rng.below(500)
  route = schools.map(school => school.name).join(" ")
  keeps_asking = each(false, true)
  var post = List<Letter>()
  for trip in 1..=100 {
    for edit school in schools {
      if school.is_full and keeps_asking {
        school.ask_for_new_book(edit library, "{school.name}-{trip}", 1 + rng.below(8))
      }
    }

    list = library.ask("LOAD {trip} {capacity} {route}")
    for edit school in schools { post.push(school.visit(trip, list)) }
    for letter in post.filter(each => each.due == trip) { library.tell([letter.line]) }

    // A list leaves out the books that a stop has confirmed in full.
    if not list.any(line => line.starts_with("DROP school-0 ")) { break }
  }

  sound = schools.first_where(school => not school.is_full) else panic("every disk is full")
  for n, count in piece_counts {
    if sound.shelf.get("book-{n}") is some(held) { expect held.count() == count }
  }
}

test "nor can one that wants more large books than it has visits in 100 trips" {
  (book_count, trips_per_visit) = each((12, 10), (1, 101))
  date = each("none", "2027-03-01")
  var library = Library {}, lists = List<Text>()
  library.tell(["VILLAGE alto", "VILLAGE bajo", "FAR alto {each("no", "yes")}"])
  titles = List.filled_by(book_count, n => "book-{n}")
  for title in titles {
    library.tell(["BOOK {title} 2000 100", "WANT alto {title}", "DUE alto {title} {date}"])
  }

  library.tell(["BOOK bio 2000 100", "WANT bajo bio"])

  for visit in 0..book_count + 3 {
    trip = 1 + visit * trips_per_visit
    lists += library.ask("LOAD {trip} 100 alto bajo")
    library.tell(["RECEIPT alto {trip} 1 {titles.map(title => "{title}:none").join(" ")}"])
    library.ride_elsewhere(trip + 1, trips_per_visit - 1)
  }

  expect lists.has("CARRY bio 0 100")
}

// The sound school's first cards are blank when they arrive, and it sends no receipt until one has
// left it something. Its neighbor always has more to send than the card holds.
test "nor can one whose neighbor's pieces are overdue" (seed: u64) {
  var library = Library {}, rng = random.new(seed)
  var sound = School { name: "sound", is_full: false, delay: 0 }
  var full = School { name: "full", is_full: true, delay: rng.below(4) }
  for name in ["sound", "full"] {
    library.tell(["VILLAGE {name}", "FAR {name} {["no", "yes"][rng.below(2)]}"])
  }

  piece_count = 1 + rng.below(6)
  sound.ask_for_new_book(edit library, "bio", piece_count)
  if rng.below(2) == 0 { library.tell(["DUE sound bio 2027-03-01"]) }
  for n in 0..6 {
    full.ask_for_new_book(edit library, "book-{n}", 1 + rng.below(3))
  }

  capacity = 100 + rng.below(500)
  route = ["sound full", "full sound"][rng.below(2)]
  days_per_trip = 10 + rng.below(90)
  var post = List<Letter>(), blank_cards = 1 + rng.below(6)
  for trip in 1..=300 {
    list = library.ask("LOAD {trip} {capacity} {route}")
    if not list.any(line => line.starts_with("DROP sound ")) { break }
    post.push(full.visit(trip, list))
    if list.any(line => line.starts_with("CARRY bio ")) {
      if blank_cards > 0 { blank_cards -= 1 } else { post.push(sound.visit(trip, list)) }
    }

    for letter in post.filter(each => each.due == trip) { library.tell([letter.line]) }
    library.now += day * days_per_trip
  }

  expect sound.shelf.get("bio")?.count() == piece_count
}
