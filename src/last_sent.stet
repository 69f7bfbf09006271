// The trip that last sent each piece of one request, or 0 if none did. A late receipt can be from
// any trip, so each piece needs its own number.
import bitset { BitSet }

// The numbers are in binary, lowest digit first, with one set for each digit that has the pieces
// whose digit is 1. So a million trips take 20 sets, however the pieces are spread among them.
pub data LastSent { digits: List<BitSet> = [] }

pub fn LastSent.record(edit self, pieces: BitSet, trip: Int) {
  if pieces.is_empty() { return }

  var rest = trip, at = 0
  while rest > 0 or at < @digits.size {
    if at == @digits.size { @digits.push(BitSet()) }
    if rest % 2 == 1 { @digits[at].add_all(pieces) } else { @digits[at].remove_all(pieces) }
    rest /= 2
    at += 1
  }
}

// The pieces that were last sent by a later trip than this one.
pub fn LastSent.after(self, trip: Size) -> BitSet {
  // The highest digit that differs decides, so each one overrules those below it.
  var later = BitSet(), rest = trip
  for digit in @digits {
    if rest % 2 == 1 { later.retain_all(digit) } else { later.add_all(digit) }
    rest /= 2
  }

  if rest > 0 { BitSet() } else { later }
}
