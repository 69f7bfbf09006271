// Writes and reads a set of piece numbers, as in "0-4,7,9-10". The empty set is "none".
import bitset { BitSet }
import ./books { max_pieces }

pub fn format(pieces: BitSet) -> Text {
  var runs = List<Text>(), first = 0
  for piece in pieces.iter() {
    if not pieces.has(piece - 1) { first = piece }
    if pieces.has(piece + 1) { continue }
    runs.push(if piece == first { "{piece}" } else { "{first}-{piece}" })
  }

  if runs.is_empty() { "none" } else { runs.join(",") }
}

// The runs may overlap, and come in any order.
pub fn parse(text: Str) -> BitSet? {
  var pieces = BitSet()
  if text == "none" { return pieces }
  for run in text.split(',') {
    (start, end) = run.cut('-')
    first = try parse_piece(start)
    last = try parse_piece(end else start)
    if last < first { return none }
    _ = pieces.add_range(first, last + 1)
  }

  pieces
}

fn parse_piece(text: Str) -> Size? {
  piece = try text.parse_digits(10)
  if piece < max_pieces { piece } else { none }
}
