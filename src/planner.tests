import bitset { BitSet }
import random
import ./books { Book }
import ./dates
import ./pieces
import ./plain_planner { Standing, Wish }

fn numbers(list: Str) -> BitSet { pieces.parse(list) else panic("not a list of pieces") }

// A request for a book whose pieces have 100 bytes.
fn need(title: Name, bytes: ByteCount, confirmed: Str = "none") -> Need {
  Need { title, book: Book { bytes, piece_bytes: 100 }, confirmed: numbers(confirmed) }
}

fn chosen(capacity: ByteCount, wanted: [Need]) -> Text {
  cargo = fill_card(capacity, wanted).cargo
  cargo.map((title, part) => "{title}:{pieces.format(part.pieces)}").sorted().join(" ")
}

test "nothing is loaded that nobody lacks" {
  expect chosen(900, []) == ""
  expect chosen(900, [need("atlas", 450, "0-4"), need("poems", 200, "0")]) == "poems:1"
}

test "villages share the pieces that they both lack" {
  wanted = [need("atlas", 450, "0-1"), need("atlas", 450, "0,4")]
  expect chosen(900, wanted) == "atlas:1-4"
  expect fill_card(900, wanted).used == 350
}

test "whole books come before part of a large one" {
  expect chosen(500, [need("atlas", 900), need("poems", 200), need("tales", 200)])
    == "atlas:0 poems:0-1 tales:0-1"
}

test "a book that two villages can finish beats a smaller one for a single village" {
  expect chosen(300, [need("poems", 200), need("atlas", 300), need("atlas", 300)]) == "atlas:0-2"
}

test "when the best offer no longer fits, a smaller gap in that book is filled" {
  atlas = need("atlas", 500)
  wanted = [atlas, atlas, need("atlas", 500, "0-2"), need("poems", 100), need("tales", 400)]
  expect chosen(500, wanted) == "atlas:0-1,3-4 poems:0"
}

test "when no book fits, the pieces that most villages lack go first" {
  expect chosen(200, [need("tales", 900), need("atlas", 900), need("atlas", 900, "0-4")])
    == "atlas:5-6"
}

test "a short last piece fills the last of the card" {
  expect chosen(160, [need("atlas", 450)]) == "atlas:0,4"
}

test "the longest wait gets half of the card" {
  tales = Need { ..need("tales", 900), trips_waited: 2 }
  atlas = Need { ..need("atlas", 900), trips_waited: 3 }
  expect chosen(400, [need("poems", 200), need("songs", 200), tales, atlas])
    == "atlas:0-1 poems:0-1"
}

// ## Against a plain planner

fn need_for(wish: Wish) -> Need {
  book = Book { bytes: wish.sizes.sum(), piece_bytes: wish.sizes[0] }
  var made = Need { title: wish.title, book, confirmed: BitSet(), trips_waited: wish.visits_waited }
  made.is_far = wish.is_far
  if wish.date is some(date) { made.due = dates.parse(date) }
  for piece, standing in wish.standings {
    match standing {
      :absent => {}
      :overdue => made.overdue.add(piece)
      :awaited => made.awaited.add(piece)
      :confirmed => made.confirmed.add(piece)
    }
  }

  made
}

// The sizes are small, so that ties and exact fits are common.
fn random_wishes(edit rng: random.Rng, far_in_four: Int) -> List<Wish> {
  catalog = List.filled_by(4, _ => {
    size = 1 + rng.below(4)
    List.filled(rng.below(6), size) + [1 + rng.below(size)]
  })

  days: List<Text> = ["2026-12-31", "2027-01-30", "2027-02-01"]
  dated_in_four = rng.below(5)
  List.filled_by(rng.below(9), _ => {
    book = rng.below(catalog.size)
    kinds = [Standing.all[rng.below(4)], Standing.all[rng.below(4)]]
    standings = catalog[book].map(_ => kinds[rng.below(2)])
    date: Text? = if rng.below(4) < dated_in_four { days[rng.below(3)] } else { none }
    visits_waited = rng.below(4)
    is_far = rng.below(4) < far_in_four
    Wish { title: "book-{book}", sizes: catalog[book], standings, visits_waited, date, is_far }
  })
}

test "a card of any size is filled in the order that README.md gives" (seed: u64) {
  var rng = random.new(seed)
  far_in_four = each(0, 1 + rng.below(4))
  wishes = random_wishes(edit rng, far_in_four)
  for capacity in 1..=50 {
    load = fill_card(capacity, wishes.map(need_for))
    expected = plain_planner.choose(capacity, wishes)
    expect expected.filter(piece => not load.has(piece.title, piece.number)) == []
    expect load.used == expected.sum(piece => piece.size)
  }
}
