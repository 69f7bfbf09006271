import random
import ./books { Book, max_pieces }
import ./needs { Need, SavedRequest, VillageHistory }
import ./receipts { Stamp }
import ./visits { Timing }

test "a piece is remembered once, with the last trip that had it" {
  var past = Past {}
  past.add_visit(1, Drop { pieces: BitSet.of([0, 1, 2]), outlook: :unfinished }, none)
  past.add_visit(2, Drop { pieces: BitSet.of([2, 3]), outlook: :unfinished }, none)
  past.add_visit(3, Drop { pieces: BitSet.of([2, 3, 4]), outlook: :likely }, none)

  expect [0, 1, 2, 3].map(trip => past.last_sent.after(trip).list())
    == [[0, 1, 2, 3, 4], [2, 3, 4], [2, 3, 4], []]
}

test "a row that an earlier release saved keeps its wait, its verdict and its pieces' trips" {
  deliveries = [
    Delivery { trip: 6, pieces: BitSet.of([0, 999]) },
    Delivery { trip: 9, pieces: BitSet.of([1]) },
  ]
  saved = bytes.encode(PastV1 { trips_waited: 2, deliveries, lost_trip: 5 })
  past = bytes.try_decode<Past>(saved) else panic("it can't be read")
  expect past.trips_waited == 2 and past.lost_trip == 5
  expect [5, 6, 8, 9].map(trip => past.last_sent.after(trip).list()) == [[0, 1, 999], [1], [1], []]
}

fn empty_receipt(trip: Size) -> Holding {
  Holding { stamp: Stamp { trip, serial: 1 }, pieces: BitSet() }
}

fn Past.overdue_after(self, receipt: Holding) -> List<Size> {
  book = Book { bytes: max_pieces, piece_bytes: 1 }
  timing = Timing { now: Moment.epoch(), patience: 1h }
  request = SavedRequest { title: "atlas", book, newest: receipt, past: self }
  Need(request, VillageHistory {}, timing).overdue.list()
}

// One LOAD can rewrite 32,000 of these.
test "what's remembered of a request stays small, and still fits any late receipt" (seed: u64) {
  var past = Past {}, rng = random.new(seed)
  var last_sent = List.filled(max_pieces, 0), newest: Holding? = none, trip = 0
  is_silent = each(true, false)
  most_pieces = 1 << rng.below(10)
  for _ in 0..(1 << rng.below(12)) {
    trip += 1 + rng.below(100)
    sent = List.filled_by(rng.below(most_pieces + 1), _ => Size(rng.below(max_pieces)))
    for piece in sent { last_sent[piece] = trip }
    if not is_silent and rng.below(20) == 0 {
      newest = empty_receipt(max(newest?.stamp.trip else 0, trip - 100 + rng.below(200)))
    }

    past.add_visit(trip, Drop { pieces: BitSet.of(sent), outlook: :unfinished }, newest)
  }

  expect bytes.encode(past).size <= 3_000

  answered = newest?.stamp.trip else 0
  for _ in 0..20 {
    late = max(answered, last_sent[rng.below(max_pieces)] - 1 + rng.below(3)) << rng.below(2)
    overdue = past.overdue_after(empty_receipt(late))
    expect overdue.all(piece => last_sent[piece] > late)
    expect overdue.size == last_sent.count(sent_on => sent_on > late)
  }
}
