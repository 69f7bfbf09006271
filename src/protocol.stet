// Parses a line into a request. README.md lists the commands.
import ./books { Book, ByteCount }
import ./dates { DueDate }
import ./names { Name }
import ./pieces
import ./plans { Route }
import ./receipts { Holding, Stamp }
import ./rejection { Rejection }

// A query only reads, and a command changes what's saved.
pub type Request = query(Query) | command(Command)

pub type Query = status(village: Name) | plan(Route) | trip(number: Size) | trips | dues

pub type Command =
  | add_book(title: Name, book: Book)
  | add_village(village: Name)
  | far(village: Name, is_far: Bool)
  | want(village: Name, title: Name)
  | cancel(village: Name, title: Name)
  | due(village: Name, title: Name, date: DueDate?)
  | receipt(village: Name, holdings: List<(Name, Holding)>)
  | load(trip: Size, route: Route)
  | missed(trip: Size, village: Name)

pub fn parse(line: [u8]) -> Request {
  text = line.utf8() else fail Rejection.unknown_command
  words = text.words().list()
  match words[..] {
    ["BOOK", title, bytes, piece_bytes] =>
      :command(:add_book(parse_name(title), parse_book(bytes, piece_bytes)))
    ["VILLAGE", village] => :command(:add_village(parse_name(village)))
    ["FAR", village, "yes"] => :command(:far(parse_name(village), true))
    ["FAR", village, "no"] => :command(:far(parse_name(village), false))
    ["WANT", village, title] => :command(:want(parse_name(village), parse_name(title)))
    ["CANCEL", village, title] => :command(:cancel(parse_name(village), parse_name(title)))
    ["DUE", village, title, date] =>
      :command(:due(parse_name(village), parse_name(title), parse_date(date)))
    ["RECEIPT", village, trip, serial, _, ..] => {
      stamp = Stamp { trip: parse_number(trip), serial: parse_number(serial) }
      :command(:receipt(parse_name(village), words[4..].map(word => parse_holding(word, stamp))))
    }
    ["LOAD", trip, capacity, _, ..] =>
      :command(:load(parse_number(trip), parse_route(capacity, words[3..])))
    ["MISSED", trip, village] => :command(:missed(parse_number(trip), parse_name(village)))
    ["STATUS", village] => :query(:status(parse_name(village)))
    ["PLAN", capacity, _, ..] => :query(:plan(parse_route(capacity, words[2..])))
    ["TRIP", number] => :query(:trip(parse_number(number)))
    ["TRIPS"] => :query(:trips)
    ["DUES"] => :query(:dues)
    [word, ..] if is_command(word) => fail Rejection.bad_arguments
    else => fail Rejection.unknown_command
  }
}

fn is_command(word: Str) -> Bool {
  word is "BOOK" | "VILLAGE" | "FAR" | "WANT" | "CANCEL" | "DUE" | "RECEIPT" | "LOAD" | "MISSED"
    | "STATUS" | "PLAN" | "TRIP" | "TRIPS" | "DUES"
}

fn parse_name(word: Str) -> Name { Name.of(word) else fail Rejection.bad_name }

fn parse_number(word: Str) -> Size {
  number = word.parse_digits(10) else fail Rejection.bad_number
  Size.of(number) else fail Rejection.bad_number
}

fn parse_bytes(word: Str) -> ByteCount {
  ByteCount.of(parse_number(word)) else fail Rejection.bad_number
}

fn parse_book(bytes: Str, piece_bytes: Str) -> Book {
  books.cut(parse_bytes(bytes), parse_bytes(piece_bytes)) else fail Rejection.too_many_pieces
}

fn parse_date(word: Str) -> DueDate? {
  if word == "none" { return none }
  some(dates.parse(word) else fail Rejection.bad_date)
}

// Reads a word such as "atlas:0-2,4".
fn parse_holding(word: Str, stamp: Stamp) -> (Name, Holding) {
  (title, some(list)) = word.cut(':') else fail Rejection.bad_pieces
  (parse_name(title), Holding { stamp, pieces: pieces.parse(list) else fail Rejection.bad_pieces })
}

fn parse_route(capacity: Str, stops: [Str]) -> Route {
  villages = stops.map(parse_name)
  has_repeats = Set.of(villages).size < villages.size
  if has_repeats or villages.size > plans.max_stops { fail Rejection.bad_route }
  Route { capacity: parse_bytes(capacity), villages }
}
