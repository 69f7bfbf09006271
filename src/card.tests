const atlas = Book { bytes: 450, piece_bytes: 100 }

test "a piece that's added twice takes space once" {
  var card = Card(1_000)
  for piece in [0, 4, 0] { card.add("atlas", atlas, piece) }
  expect card.used == 150
  expect card.pieces_of("atlas").list() == [0, 4]
}

test "a card can be filled to its last byte, and no further" {
  (capacity, expected) = each((149, 100), (150, 150), (49, 0))
  var card = Card(capacity)
  for piece in 0..5 { card.add("atlas", atlas, piece) }
  expect card.used == expected
  expect card.cargo.has("atlas") == (expected > 0)
}
