expect format(BitSet()) == "none"
expect format(BitSet.of([0, 1, 2, 5, 63, 64, 999])) == "0-2,5,63-64,999"
expect parse("7,0-2,1-3")?.list() == [0, 1, 2, 3, 7]

test "a malformed list is refused" {
  text = each("", ",", "1,", "-1", "1-", "3-2", "1-2-3", "+1", "1000", "0-99999999999", "none,1")
  expect parse(text) is none
}

type Piece = Int where 0 <= it < max_pieces

test "a list reads back as it was written" (numbers: List<Piece>) {
  var pieces = BitSet()
  for number in numbers { pieces.add(number) }
  expect parse(format(pieces))?.list() == pieces.list()
}
