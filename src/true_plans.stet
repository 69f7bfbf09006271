// What the claims in state.stet mean by a true plan, in terms of the saved data. None of it runs.
part of state

// **A piece counts as delivered** exactly when that village's newest receipt lists it.
spec fn State.is_confirmed(self, village: Name, title: Name, piece: Int) -> Bool {
  @receipts.known(village, title) is some(holding) and holding.pieces.has(piece)
}

// **A piece is awaited** exactly when it isn't confirmed, and a trip that's still open had it for
// that village and didn't miss the village.
spec fn State.is_awaited(self, village: Name, title: Name, piece: Int, timing: Timing) -> Bool {
  not @is_confirmed(village, title, piece) and any number: Int {
    @trips.recent.row(number) is some(trip)
      and trip.drops_at(village) is some(drops)
      and drops.get(title) is some(drop)
      and drop.pieces.has(piece)
      and is_open(number, trip.loaded_at, @receipts.known(village, title), timing)
  }
}

// Whether a need says just what the saved data does about that village and book.
spec fn State.agrees_with(self, need: Need, village: Name, timing: Timing) -> Bool {
  has_date = need.due == @dues.row((village, need.title))?.date
  has_date and @books.row(need.title) == need.book and every piece: Int {
    need.confirmed.has(piece) == @is_confirmed(village, need.title, piece)
      and need.awaited.has(piece) == @is_awaited(village, need.title, piece, timing)
  }
}

// Whether there's one such need for each of the village's requests, in order.
spec fn State.are_needs_of(self, wanted: [Need], village: Name, timing: Timing) -> Bool {
  wants = @villages.row(village)?.wants else return false
  wanted.size == wants.size and every at, need in wanted {
    need.title == wants[at] and @agrees_with(need, village, timing)
  }
}

spec fn State.can_plan_for(self, village: Name) -> Bool {
  @villages.row(village) is some(row) and every title in row.wants { @books.row(title) is not none }
}

// Whether the village has asked for the book, and hasn't confirmed all of it.
spec fn State.lacks(self, village: Name, title: Name) -> Bool {
  @villages.row(village) is some(row)
    and row.wants.has(title)
    and @books.row(title) is some(book)
    and any piece in 0..book.piece_count() { not @is_confirmed(village, title, piece) }
}

// **A book is promised** exactly when each piece is on that village's receipt or in the cargo.
spec fn State.is_true_drop(
  self,
  drop: Drop,
  village: Name,
  title: Name,
  cargo: Map<Name, Cargo>,
  timing: Timing,
) -> Bool {
  book = @books.row(title) else return false
  count = book.piece_count()
  has_pieces = every piece: Int {
    drop.pieces.has(piece)
      == (0 <= piece < count
        and carries(cargo, title, piece)
        and not @is_confirmed(village, title, piece))
  }

  is_sure = every piece in 0..count {
    @is_confirmed(village, title, piece) or carries(cargo, title, piece)
  }

  is_likely = every piece in 0..count {
    @is_confirmed(village, title, piece)
      or carries(cargo, title, piece)
      or @is_awaited(village, title, piece, timing)
  }

  has_pieces
    and (drop.outlook is :finishes) == is_sure
    and (drop.outlook is not :unfinished) == is_likely
}

// Whether a stop has a true drop for each book that its village lacks, and for no other.
spec fn State.is_true_stop(self, stop: Stop, cargo: Map<Name, Cargo>, timing: Timing) -> Bool {
  has_books = every title: Name { stop.drops.has(title) == @lacks(stop.village, title) }
  has_books
    and every title, drop in stop.drops { @is_true_drop(drop, stop.village, title, cargo, timing) }
}

// **The load never exceeds the card, and a piece takes space once,** at its size in the catalog.
spec fn State.fits(self, plan: Plan, capacity: Int) -> Bool {
  is_measured = every title, part in plan.cargo {
    @books.row(title) is some(book) and part.bytes == book.bytes_in(part.pieces)
  }

  is_measured
    and plan.used == plan.cargo.values().sum(part => part.bytes)
    and plan.used <= capacity
    and plan.capacity == capacity
}

// Whether none of the pieces that the village lacks, and that are left behind, would have fit.
spec fn State.is_full_for(self, plan: Plan, village: Name) -> Bool {
  wants = @villages.row(village)?.wants else return false
  every title in wants {
    @books.row(title) is some(book) and every piece in 0..book.piece_count() {
      @is_confirmed(village, title, piece) or not plan.has_room_for(title, book, piece)
    }
  }
}

spec fn State.is_true_plan(self, plan: Plan, route: Route, timing: Timing) -> Bool {
  @fits(plan, route.capacity)
    and plan.stops.size == route.villages.size
    and every at, stop in plan.stops {
      stop.village == route.villages[at]
        and @is_true_stop(stop, plan.cargo, timing)
        and @is_full_for(plan, stop.village)
    }
}
