// A plan for one route: what goes on the card, and what each stop gets from it.
import ./books { Book, ByteCount }
import ./card { Card, Cargo }
import ./dates { DueDate }
import ./drops { Drop, Outlook }
import ./fair_loads { agree_on_books, is_asked_for }
import ./names { Name }
import ./needs { Need }
import ./planner

pub const max_stops = 32

pub data Route { capacity: ByteCount, villages: List<Name> }

// A dated request that the card leaves unfinished, with the bytes of the missing pieces it lacks.
pub data Shortfall { title: Name, date: DueDate, bytes: Int }

// A stop has a drop for each book that it wants and hasn't confirmed in full.
pub data Stop { village: Name, drops: Map<Name, Drop>, shortfalls: List<Shortfall> = [] }

pub data Plan { capacity: ByteCount, used: Size, cargo: Map<Name, Cargo>, stops: List<Stop> }
  where used <= capacity

pub spec fn carries(cargo: Map<Name, Cargo>, title: Name, piece: Int) -> Bool {
  cargo.get(title) is some(part) and part.pieces.has(piece)
}

pub spec fn Plan.has_room_for(self, title: Name, book: Book, piece: Int) -> Bool {
  not carries(@cargo, title, piece) and @used + book.bytes_in_piece(piece) <= @capacity
}

spec fn Plan.is_full_for(self, need: Need) -> Bool {
  every piece: Int {
    if need.lacks(piece) { not @has_room_for(need.title, need.book, piece) }
  }
}

// Whether a drop has the cargo's unconfirmed pieces, and the outlook that follows from them.
pub spec fn is_drop_for(drop: Drop, need: Need, cargo: Map<Name, Cargo>) -> Bool {
  count = need.book.piece_count()
  has_pieces = every piece: Int {
    drop.pieces.has(piece) == (need.lacks(piece) and carries(cargo, need.title, piece))
  }

  is_sure = every piece in 0..count {
    need.confirmed.has(piece) or carries(cargo, need.title, piece)
  }

  is_likely = every piece in 0..count {
    need.confirmed.has(piece) or carries(cargo, need.title, piece) or need.awaited.has(piece)
  }

  has_pieces
    and (drop.outlook is :finishes) == is_sure
    and (drop.outlook is not :unfinished) == is_likely
}

// Whether there's such a drop for each need that lacks a piece, and no other drop.
pub spec fn are_drops_for(drops: Map<Name, Drop>, wanted: [Need], cargo: Map<Name, Cargo>) -> Bool {
  has_all = every need in wanted {
    if need.lacks_any() { drops.has(need.title) }
  }

  has_all and every title, drop in drops {
    any need in wanted {
      need.title == title and need.lacks_any() and is_drop_for(drop, need, cargo)
    }
  }
}

fn drop_for(need: Need, load: Card) -> Drop {
  spec count = need.book.piece_count()

  // A stop gets all that it hasn't confirmed of what's on the card, whoever that was loaded for.
  claim every piece: Int {
    result.pieces.has(piece)
      == (0 <= piece < count and load.has(need.title, piece) and not need.confirmed.has(piece))
  }

  // **A book is promised** exactly when each piece is on the village's receipt or on the card.
  claim (result.outlook is :finishes)
    == every piece in 0..count { need.confirmed.has(piece) or load.has(need.title, piece) }
  claim (result.outlook is not :unfinished) == every piece in 0..count {
    need.confirmed.has(piece) or load.has(need.title, piece) or need.awaited.has(piece)
  }

  claim result.has_overdue
    == any piece: Int { result.pieces.has(piece) and need.overdue.has(piece) }

  loaded = load.pieces_of(need.title)
  var pieces = need.unconfirmed()
  outlook: Outlook = if loaded.has_all(pieces) {
    :finishes
  } else if loaded.has_all(need.missing()) {
    :likely
  } else {
    :unfinished
  }

  pieces.retain_all(loaded)
  has_overdue = pieces.has_any(need.overdue)
  Drop { pieces, outlook, has_overdue }
}

fn drops_for(wanted: [Need], load: Card) -> Map<Name, Drop> {
  claim are_drops_for(result, wanted, load.cargo)

  var drops = Map<Name, Drop>()
  for need in wanted {
    invariant every title, drop in drops {
      any each in wanted {
        each.title == title and each.lacks_any() and is_drop_for(drop, each, load.cargo)
      }
    }

    if need.unconfirmed().is_empty() { continue }
    drop = drop_for(need, load)
    prove need.lacks_any()
    prove is_drop_for(drop, need, load.cargo)
    drops[need.title] = drop
  }

  drops
}

fn shortfall_of(need: Need, load: Card) -> Shortfall? {
  // A dated request is short exactly when the card leaves it unfinished, whether or not it's held.
  claim (result is not none)
    == (need.due is not none and any piece in 0..need.book.piece_count() {
      need.misses(piece) and not load.has(need.title, piece)
    })

  date = try need.due
  var left_behind = need.missing()
  left_behind.remove_all(load.pieces_of(need.title))
  if left_behind.is_empty() { return none }
  Shortfall { title: need.title, date, bytes: need.book.size_of(left_behind) }
}

// `wanted` has a list of needs for each village on the route.
pub fn make(route: Route, wanted: [List<Need>]) -> Plan {
  require wanted.size == route.villages.size
  proved require agree_on_books(wanted.flat_map(list => list))

  claim result.used <= route.capacity
  claim result.used == result.cargo.values().sum(part => part.book.bytes_in(part.pieces))
  claim result.capacity == route.capacity
  claim every title, part in result.cargo {
    part.bytes == part.book.bytes_in(part.pieces)
      and any list in wanted { is_asked_for(title, part.book, list) }
  }

  claim every list in wanted {
    every need in list { result.is_full_for(need) }
  }

  // Each stop gets the drops for its own needs, out of this plan's cargo.
  claim result.stops.size == route.villages.size
  claim every at, stop in result.stops {
    stop.village == route.villages[at] and are_drops_for(stop.drops, wanted[at], result.cargo)
  }

  load = planner.fill_card(route.capacity, wanted.flat_map(list => list))
  var stops = List<Stop>()
  for index, village in route.villages {
    shortfalls = wanted[index].filter_map(need => shortfall_of(need, load))
    stops.push(Stop { village, drops: drops_for(wanted[index], load), shortfalls })
  }

  Plan { capacity: route.capacity, used: load.used, cargo: load.cargo, stops }
}

pub fn Plan.route(self) -> Route {
  Route { capacity: @capacity, villages: @stops.map(stop => stop.village) }
}
