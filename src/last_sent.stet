// The trip that last sent each piece of one request, or 0 if none did. A late receipt can be from
// any trip, so each piece needs its own number.
import bitset { BitSet }

// The numbers are in binary, lowest digit first, with one set for each digit that has the pieces
// whose digit is 1. So a million trips take 20 sets, however the pieces are spread among them.
pub data LastSent { digits: List<BitSet> = [] }

pub fn LastSent.record(edit self, pieces: BitSet, trip: Int) {
  claim if trip >= 0 {
    every piece: Int {
      trip_of(@digits, piece) == if pieces.has(piece) { trip } else { trip_of(old @digits, piece) }
    }
  }

  if pieces.is_empty() { return }

  var rest = trip, at = 0
  while rest > 0 or at < @digits.size {
    invariant at >= 0 and @digits.size == max(at, (old @digits).size) and (trip < 0 or rest >= 0)
    invariant every later in at..@digits.size { identical(@digits[later], (old @digits)[later]) }
    invariant if trip >= 0 {
      every piece: Int {
        low_part(@digits, at, piece)
          == if pieces.has(piece) {
            trip - rest * weight(at)
          } else {
            low_part(old @digits, at, piece)
          }
      }
    }

    if at == @digits.size { @digits.push(BitSet()) }
    if rest % 2 == 1 { @digits[at].add_all(pieces) } else { @digits[at].remove_all(pieces) }

    rest /= 2
    at += 1
  }

  prove every piece: Int {
    low_part(old @digits, at, piece) == trip_of(old @digits, piece)
  }
}

// The pieces that were last sent by a later trip than this one.
pub fn LastSent.after(self, trip: Size) -> BitSet {
  claim every piece: Int { result.has(piece) == (trip_of(@digits, piece) > trip) }

  // The highest digit that differs decides, so each one overrules those below it.
  var later = BitSet(), rest = trip
  for at, digit in @digits {
    invariant 0 <= trip - rest * weight(at) < weight(at)
    invariant every piece: Int {
      later.has(piece) == (low_part(@digits, at, piece) > trip - rest * weight(at))
    }

    if rest % 2 == 1 { later.retain_all(digit) } else { later.add_all(digit) }
    rest /= 2
  }

  if rest > 0 { BitSet() } else { later }
}

// ## Terms for the claims

spec fn weight(digit: Int) -> Int {
  claim result >= 1

  if digit <= 0 { 1 } else { 2 * weight(digit - 1) }
}

// The number that a piece's lowest digits make.
spec fn low_part(digits: [BitSet], count: Int, piece: Int) -> Int {
  claim 0 <= result < weight(count)

  if count <= 0 { return 0 }
  is_one = digits.get(count - 1) is some(digit) and digit.has(piece)
  low_part(digits, count - 1, piece) + if is_one { weight(count - 1) } else { 0 }
}

spec fn trip_of(digits: [BitSet], piece: Int) -> Int { low_part(digits, digits.size, piece) }
