// Plays whole seasons against a model, with pieces that get lost and receipts that come late, twice
// or never. The model reads only the replies' text, and shares no code with the server.
import random
import ./helpers { day, Library }
import ./plain_planner { Piece, Standing, Wish }

const villages: List<Text> = ["gloria", "plato", "ariguani"]

const catalog: List<(Text, List<Int>)> = [
  ("atlas", [100, 100, 100, 100, 50]),
  ("poems", [70, 70]),
  ("tales", [30, 30, 30, 30, 30, 1]),
]

const dates: List<Text> = ["2001-01-01", "2027-03-01", "2099-12-31"]

type Place = (Text, Text)  // a village and a title
data Note { place: Place, trip: Int, serial: Int, pieces: Set<Int> }
type Receipt = List<Note>  // with a note for each book that it names
data Sent { place: Place, piece: Int, trip: Int, at: Moment, was_overdue: Bool }
type Fate = undecided | some_kept | all_lost

// There's one for each book at each visit. It gets its last verdict as its trip is dropped.
data Call {
  place: Place,
  trip: Int,
  has_line: Bool,
  is_unfinished: Bool,
  left_overdue: Bool,
  last_verdict: Fate? = none,
}

type World {
  library: Library = Library {},
  trip: Int = 0,
  wanted: List<Place> = [],
  dates: Map<Place, Text> = Map(),
  trips_since_dated: Map<Place, List<Int>> = Map(),
  trips_since_marked: Map<Text, List<Int>> = Map(),  // for each far village
  shelves: Map<Place, Set<Int>> = Map(),             // what the schools really have
  last_visit: Map<Text, Int> = Map(),
  calls: List<Call> = [],
  written: List<Receipt> = [],
  arrived: List<Note> = [],
  sent: List<Sent> = [],
}

fn numbers(list: Str) -> Set<Int> {
  var found = Set<Int>()
  if list == "none" { return found }
  for run in list.split(',') {
    ends = run.split('-').map(end => end.to_int() else panic("not a number"))
    for n in ends[0]..=ends[ends.size - 1] { expect found.add(n) }
  }

  found
}

fn World.newest(self, place: Place) -> Note? {
  @arrived.filter(note => note.place == place).max_by(note => note.serial)
}

fn World.is_confirmed(self, place: Place, piece: Int) -> Bool {
  @newest(place) is some(note) and note.pieces.has(piece)
}

fn World.is_awaited(self, place: Place, piece: Int) -> Bool {
  settled = @newest(place)?.trip else 0
  @sent.any(sent => {
    is_kept = sent.trip > @trip - 100
    is_open = is_kept and sent.trip > settled and @library.now < sent.at + day * 60
    is_open and sent.piece == piece and sent.place == place
  })
}

fn World.standing(self, place: Place, piece: Int) -> Standing {
  if @is_confirmed(place, piece) { return :confirmed }
  if @is_awaited(place, piece) { return :awaited }
  settled = @newest(place)?.trip else 0
  was_sent = @sent.any(sent => sent.trip > settled and sent.piece == piece and sent.place == place)
  if was_sent { :overdue } else { :absent }
}

fn World.pieces_that_are(self, place: Place, standings: [Standing]) -> List<Piece> {
  (title, sizes) = catalog.first_where(book => book.0 == place.1) else panic("no such book")
  all = List.filled_by(sizes.size, number => Piece { title, number, size: sizes[number] })
  all.filter(piece => standings.has(@standing(place, piece.number)))
}

fn World.fate(self, call: Call) -> Fate {
  if call.last_verdict is some(verdict) { return verdict }
  note = @newest(call.place) else return :undecided
  left = @sent.filter(sent => sent.trip == call.trip and sent.place == call.place)
  if left.is_empty() or note.trip < call.trip { return :undecided }
  if left.any(sent => note.pieces.has(sent.piece)) { :some_kept } else { :all_lost }
}

fn World.count_trip(edit self) {
  @trip += 1
  for _, edit trips in @trips_since_dated { trips.push(@trip) }
  for _, edit trips in @trips_since_marked { trips.push(@trip) }
  for at in 0..@calls.size {
    if @calls[at].trip == @trip - 100 { @calls[at].last_verdict = @fate(@calls[at]) }
  }
}

fn World.visits_waited(self, place: Place) -> Int {
  var count = 0
  for call in @calls.filter(each => each.place == place).reversed() {
    if not call.is_unfinished or call.left_overdue or @fate(call) is :all_lost { break }
    count += 1
  }

  count
}

fn World.is_held(self, place: Place) -> Bool {
  @trips_since_dated.get(place) is some(trips) and @is_held_by(place, trips)
}

fn World.is_far(self, place: Place) -> Bool {
  @trips_since_marked.get(place.0) is some(trips) and not @is_held_by(place, trips)
}

fn World.is_held_by(self, place: Place, trips: [Int]) -> Bool {
  @has_lost_latest(place, trips) or @has_wasted_latest_two(place.0, trips)
}

fn World.has_wasted_latest_two(self, village: Text, trips: [Int]) -> Bool {
  var verdicts = List<Text>()
  calls = @calls.filter(call => call.place.0 == village and trips.has(call.trip))
  for visit in calls.chunks_by(call => call.trip) {
    fates = visit.map(call => @fate(call))
    if not visit.any(call => call.has_line) {
      verdicts.clear()
    } else if fates.has(:some_kept) {
      verdicts.push("kept")
    } else if fates.has(:all_lost) {
      verdicts.push("wasted")
    }
  }

  verdicts.last_items(2) == ["wasted", "wasted"]
}

fn World.has_lost_latest(self, place: Place, trips: [Int]) -> Bool {
  calls = @calls.filter(call => call.place == place and trips.has(call.trip))
  start = calls.find_last_where(call => not call.has_line) else 0
  calls[start..].map(call => @fate(call)).last_where(fate => fate is not :undecided) == :all_lost
}

fn World.wishes_of(self, village: Text) -> List<Wish> {
  @wanted.filter(place => place.0 == village).map(place => {
    (title, sizes) = catalog.first_where(book => book.0 == place.1) else panic("no such book")
    standings = List.filled_by(sizes.size, n => @standing(place, n))
    date: Text? = if @is_held(place) { none } else { @dates.get(place) }
    Wish {
      title,
      sizes,
      standings,
      visits_waited: @visits_waited(place),
      date,
      is_far: @is_far(place),
    }
  })
}

fn World.write_receipt(edit self, village: Text, titles: [Text]) -> Receipt {
  trip = @last_visit.get(village) else 0
  receipt = titles.map(title => {
    place = (village, title)
    Note { place, trip, serial: @written.size, pieces: @shelves.get(place) else Set() }
  })

  @written.push(receipt)
  receipt
}

fn World.verdict_on(self, note: Note) -> Text {
  serial = @newest(note.place)?.serial else -1
  if note.serial > serial {
    "recorded"
  } else if note.serial == serial {
    "repeated"
  } else {
    "stale"
  }
}

fn World.bring_home(edit self, receipt: Receipt) {
  var line: Text = "RECEIPT {receipt[0].place.0} {receipt[0].trip} {receipt[0].serial}"
  for note in receipt {
    list: Text = if note.pieces.is_empty() { "none" } else { note.pieces.map(n => "{n}").join(",") }
    line += " {note.place.1}:{list}"
  }

  verdicts = receipt.map(note => "BOOK {note.place.1} {@verdict_on(note)}")
  expect @library.ask(line) == verdicts
  @arrived += receipt
}

// Returns the words of the one line that begins this way.
fn words_of(lines: [Text], start: Str) -> List<Text>? {
  found = lines.filter(line => line.starts_with(start))
  expect found.size <= 1
  (try found.first()).words().map(word => "{word}")
}

fn World.check_status(edit self, village: Text) {
  lines = @library.ask("STATUS {village}")
  expect (lines.last() == "FAR") == @trips_since_marked.has(village)
  for (title, sizes) in catalog {
    place = (village, title)
    line = words_of(lines, "WANTS {title} ")
    expect (line is not none) == @wanted.has(place)
    words = line else continue
    all = List.filled_by(sizes.size, n => n)
    lacking = all.filter(n => not @is_confirmed(place, n))
    expect numbers(words[3]) == Set.of(all.filter(n => @is_confirmed(place, n)))
    expect numbers(words[5]) == Set.of(lacking.filter(n => @is_awaited(place, n)))
    expect numbers(words[7]) == Set.of(lacking.filter(n => not @is_awaited(place, n)))

    var ending = List<Text>()
    if @dates.get(place) is some(date) { ending += ["due", date] }
    has_lost_place = @trips_since_marked.has(village) and not @is_far(place)
    if has_lost_place and not lacking.is_empty() { ending.push("far-held") }
    expect words[8..] == ending
  }
}

fn World.check_dues(edit self) {
  var expected = List<Text>()
  for (date, place) in @dates.map((place, date) => (date, place)).sorted() {
    missing = @pieces_that_are(place, [:absent, :overdue]).sum(piece => piece.size)
    awaited = @pieces_that_are(place, [:awaited]).sum(piece => piece.size)
    if missing + awaited == 0 { continue }
    state = if @is_held(place) { "held" } else { "open" }
    expected.push("DUE {place.0} {place.1} {date} {missing} {awaited} {state}")
  }

  expect @library.ask("DUES") == expected
}

fn check_choice(cargo: [Piece], capacity: Int, wishes: [Wish]) {
  var missing = List<Piece>()
  for wish in wishes {
    for number, size in wish.sizes {
      piece = Piece { title: wish.title, number, size }
      if wish.standings[number] is :absent | :overdue { missing.push(piece) }
    }
  }

  // A missing piece is left behind only if it wouldn't fit even without the awaited ones.
  room = capacity - cargo.filter(piece => missing.has(piece)).sum(piece => piece.size)
  expect missing.all(piece => cargo.has(piece) or piece.size > room)
  expect Set.of(cargo) == Set.of(plain_planner.choose(capacity, wishes))
}

// The list ends with a SHORT line for each dated request's unfinished DROP, and has no others.
fn World.check_shortfalls(self, list: [Text], cargo: [Piece]) {
  var expected = List<Text>()
  for line in list {
    ["DROP", village, title, _, "unfinished"] = line.words().list() else continue
    place: Place = (village, title)
    date = @dates.get(place) else continue
    lacking = @pieces_that_are(place, [:absent, :overdue]).filter(piece => not cargo.has(piece))
    expected.push("SHORT {village} {title} {date} {lacking.sum(piece => piece.size)}")
  }

  expect list.count(line => line.starts_with("SHORT ")) == expected.size
  expect list.last_items(expected.size) == expected
}

// Loads a card, checks the whole list, and returns the pieces that are to be left at the stops.
fn World.load(edit self, capacity: Int, route: [Text]) -> List<Sent> {
  trip = @trip + 1
  preview = @library.ask("PLAN {capacity} {route.join(" ")}")
  lines = @library.ask("LOAD {trip} {capacity} {route.join(" ")}")
  expect lines == preview

  var cargo = List<Piece>(), left_behind = List<Int>(), outgoing = List<Sent>()
  for (title, sizes) in catalog {
    carry_line = words_of(lines, "CARRY {title} ")
    carried = carry_line.map(words => numbers(words[2])) else Set()
    if carry_line is some(words) { expect words[3] == "{carried.keys().sum(n => sizes[n])}" }
    cargo += carried.map(number => Piece { title, number, size: sizes[number] })

    for village in route {
      place = (village, title)
      lacking = List.filled_by(sizes.size, n => n).filter(n => not @is_confirmed(place, n))
      line = words_of(lines, "DROP {village} {title} ")
      expect (line is not none) == (@wanted.has(place) and not lacking.is_empty())
      words = line else continue
      expect numbers(words[3]) == Set.of(lacking.filter(n => carried.has(n)))

      behind = lacking.filter(n => not carried.has(n))
      expect (words[4] == "finishes") == behind.is_empty()
      expect (words[4] == "unfinished") == behind.any(n => not @is_awaited(place, n))
      left_behind += behind.map(n => sizes[n])
      outgoing += numbers(words[3]).map(piece => {
        was_overdue = @standing(place, piece) is :overdue
        Sent { place, piece, trip, at: @library.now, was_overdue }
      })
    }

    // Every piece on the card is for somebody.
    expect carried.all(n => outgoing.any(sent => sent.place.1 == title and sent.piece == n))
  }

  used = cargo.sum(piece => piece.size)
  expect used <= capacity and lines[0] == "CARD {used} of {capacity}"
  expect left_behind.all(size => size > capacity - used)
  check_choice(cargo, capacity, route.flat_map(village => @wishes_of(village)))
  @check_shortfalls(lines, cargo)
  @count_trip()
  outgoing
}

fn World.ride(edit self, capacity: Int, route: [Text], is_unlucky: fn() -> Bool) {
  outgoing = @load(capacity, route)
  list = @library.ask("TRIP {@trip}")
  for village in route {
    if is_unlucky() {
      @library.tell(["MISSED {@trip} {village}"])
      continue
    }

    for (title, _) in catalog {
      outlook = words_of(list, "DROP {village} {title} ").map(words => words[4])
      @calls.push(Call {
        place: (village, title),
        trip: @trip,
        has_line: outlook is not none,
        is_unfinished: outlook == "unfinished",
        left_overdue: outgoing.any(sent => sent.place == (village, title) and sent.was_overdue),
      })
    }

    @last_visit[village] = @trip
    for sent in outgoing.filter(each => each.place.0 == village) {
      @sent.push(sent)
      if not is_unlucky() { @shelves.get_or_insert(sent.place, Set()).add(sent.piece) }
    }
  }
}

// These trips push earlier ones out of the last 100. The model forgets no wait and no delivery.
fn World.ride_elsewhere(edit self, count: Int) {
  for _ in 0..count {
    @count_trip()
    @library.tell(["LOAD {@trip} 1 elsewhere"])
  }
}

fn World.want(edit self, place: Place) {
  @library.tell(["WANT {place.0} {place.1}"])
  @wanted.push_unique(place)
}

fn World.cancel(edit self, place: Place) {
  @library.tell(["CANCEL {place.0} {place.1}"])
  @wanted.retain(each => each != place)
  @dates.swap_remove(place)
}

fn World.set_date(edit self, place: Place, date: Text?) {
  @library.tell(["DUE {place.0} {place.1} {date else "none"}"])
  if date != @dates.get(place) { @trips_since_dated[place] = [] }
  if date is some(new_date) { @dates[place] = new_date } else { @dates.swap_remove(place) }
}

fn World.set_far(edit self, village: Text, is_far: Bool) {
  @library.tell(["FAR {village} {if is_far { "yes" } else { "no" }}"])
  if not is_far { @trips_since_marked.swap_remove(village) }
  if is_far and not @trips_since_marked.has(village) { @trips_since_marked[village] = [] }
}

fn World.take_random_step(edit self, edit rng: random.Rng) {
  place = (villages[rng.below(3)], catalog[rng.below(3)].0)
  match rng.below(16) {
    0..=2 => @want(place)
    3 => @cancel(place)
    4 => @shelves[place] = Set()
    5..=6 => @library.now += day * 20
    7..=9 => {
      var titles =
        catalog.map(book => book.0).filter(title => title == place.1 or rng.below(2) == 0)
      rng.shuffle(edit titles)
      _ = @write_receipt(place.0, titles)
    }
    10..=12 => if rng.choice(@written) is some(receipt) {
      @bring_home(receipt)
      for village in villages { @check_status(village) }
    }
    else => {
      route = villages.filter(village => village == place.0 or rng.below(2) == 0)
      @ride(1 + rng.below(500), route, () => rng.below(5) == 0)
    }
  }
}

fn new_world() -> World {
  var world = World {}
  for (title, sizes) in catalog {
    world.library.tell(["BOOK {title} {sizes.sum()} {sizes[0]}"])
  }

  for village in villages { world.library.tell(["VILLAGE {village}"]) }
  world.library.tell(["VILLAGE elsewhere"])
  world
}

test "every list is right, and once luck turns every school gets its books" (seed: u64) {
  set_time_limit(120s)
  var world = new_world(), rng = random.new(seed)
  is_busy = rng.below(2) == 0
  has_dates = rng.below(3) > 0
  has_marks = each(false, true)
  for _ in 0..80 {
    world.take_random_step(edit rng)
    if has_dates and rng.below(5) == 0 and rng.choice(world.wanted) is some(place) {
      world.set_date(copy place, dates.get(rng.below(dates.size + 1)))
    }

    if has_marks and rng.below(8) == 0 { world.set_far(villages[rng.below(3)], rng.below(3) > 0) }
    if is_busy and rng.below(20) == 0 { world.ride_elsewhere(90 + rng.below(11)) }
    world.check_dues()
  }

  // Each of these cards has over 100 bytes of the 741, unless it has all that's left.
  for _ in 0..8 {
    for place in copy world.wanted { world.bring_home(world.write_receipt(place.0, [place.1])) }
    world.ride(200, villages, () => false)
  }

  for (title, sizes) in catalog {
    for place in world.wanted.filter(each => each.1 == title) {
      expect world.shelves.get(place)?.size == sizes.size
    }
  }
}

// The seasons above seldom have a hold. In these, half the copies fail and most receipts come at
// once.
test "every list and every hold is right in a season of heavy losses" (seed: u64) {
  set_time_limit(120s)
  var world = new_world(), rng = random.new(seed)
  for village in villages { world.set_far(village, rng.below(3) > 0) }
  for _ in 0..50 {
    for _ in 0..2 { world.take_random_step(edit rng) }
    if rng.below(4) == 0 and rng.choice(world.wanted) is some(place) {
      world.set_date(copy place, dates.get(rng.below(dates.size + 1)))
    }

    village = villages[rng.below(3)]
    if rng.below(8) == 0 { world.set_far(village, rng.below(3) > 0) }
    for (title, _) in catalog {
      if rng.below(4) == 0 { world.cancel((village, title)) }
      if rng.below(3) == 0 { world.want((village, title)) }
    }

    world.ride(1 + rng.below(300), [village], () => rng.below(2) == 0)
    titles = catalog.map(book => book.0).filter(_ => rng.below(5) > 0)
    if not titles.is_empty() { world.bring_home(world.write_receipt(village, titles)) }
    if rng.below(12) == 0 { world.ride_elsewhere(90 + rng.below(11)) }
    for each in villages { world.check_status(each) }
    world.check_dues()
  }
}
