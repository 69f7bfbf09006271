test "a piece is remembered once, with the last trip that had it" {
  var past = Past {}
  past.add_visit(1, Drop { pieces: BitSet.of([0, 1, 2]), outlook: :unfinished }, none)
  past.add_visit(2, Drop { pieces: BitSet.of([2, 3]), outlook: :unfinished }, none)
  past.add_visit(3, Drop { pieces: BitSet.of([2, 3, 4]), outlook: :likely }, none)

  expect past.deliveries.map(delivery => (delivery.trip, delivery.pieces.iter().list()))
    == [(1, [0, 1]), (3, [2, 3, 4])]
}
