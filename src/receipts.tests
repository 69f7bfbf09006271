const place: (Name, Name) = ("gloria", "atlas")

fn holding(trip: Size, serial: Size, piece: Size) -> Holding {
  Holding { stamp: Stamp { trip, serial }, pieces: BitSet.of([piece]) }
}

fn is_allowed(change: fn(edit Receipts)) -> Bool {
  var before = Receipts()
  before.newest.put(place, holding(2, 5, 0))
  var after = copy before
  change(edit after)
  after.only_moved_forward(before)
}

test "the store lets a receipt give way only to a newer one" {
  (trip, serial, is_newer) =
    each((2, 6, true), (3, 0, true), (2, 5, false), (2, 4, false), (1, 9, false))
  expect is_allowed(after => after.newest.put(place, holding(trip, serial, 1))) == is_newer
}

test "the store doesn't let a receipt be removed" {
  expect not is_allowed(after => after.newest.remove(place))
}
