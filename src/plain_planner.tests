// The order of choice in README.md, done slowly and plainly. It shares no code with the planner.

// What's known of one piece at one village, from the most urgent to the least.
pub type Standing = absent | overdue | awaited | confirmed

// One village's request. `sizes` and `standings` have an item for each piece.
pub data Wish {
  title: Text,
  sizes: List<Int>,
  standings: List<Standing>,
  visits_waited: Int,
  date: Text?,  // as in 2027-03-01
  is_far: Bool,
}

pub data Piece { title: Text, number: Int, size: Int }

type Bag { capacity: Int, wishes: List<Wish>, pieces: List<Piece> = [] }

fn total(pieces: [Piece]) -> Int { pieces.sum(piece => piece.size) }

fn Bag.room(self) -> Int { @capacity - total(@pieces) }

// The pieces that aren't in the bag yet, and are at least this urgent for the wish.
fn Bag.gap(self, wish: Wish, urgency: Standing) -> List<Piece> {
  List
    .filled_by(wish.sizes.size, n => Piece { title: wish.title, number: n, size: wish.sizes[n] })
    .filter(piece => Int(wish.standings[piece.number]) <= Int(urgency) and not @pieces.has(piece))
}

// A tie goes to the book whose first request comes earliest.
fn Bag.rank(self, title: Str) -> Int {
  @wishes.find_where(wish => wish.title == title) else panic("nobody wants it")
}

// The dated wishes, in their turns. The bag has to be empty still.
fn Bag.dated_wishes(self) -> List<Wish> {
  var turns = List<(Text, Int, Int)>()
  for at, wish in @wishes {
    if wish.date is some(date) { turns.push((date, total(@gap(wish, :absent)), at)) }
  }

  turns.sorted().map(turn => @wishes[turn.2])
}

// The far wishes, in their turns. The bag has to be empty still.
fn Bag.far_wishes(self) -> List<Wish> {
  var turns = List<(Int, Int)>()
  for at, wish in @wishes {
    if wish.is_far { turns.push((total(@gap(wish, :absent)), at)) }
  }

  turns.sorted().map(turn => @wishes[turn.1])
}

fn Bag.serve_in_turn(edit self, line: [Wish], standing: Standing) {
  for wish in line {
    for piece in @gap(wish, standing) {
      if wish.standings[piece.number] == standing and piece.size <= @room() { @pieces.push(piece) }
    }
  }
}

fn Bag.serve_long_waits(edit self) {
  start = @pieces.size
  for wish in @wishes.sorted_by(each => -each.visits_waited) {
    for piece in @gap(wish, :overdue).sorted_by(each => Int(wish.standings[each.number])) {
      is_under_half = total(@pieces[start..]) < @room()
      if wish.visits_waited >= 2 and is_under_half and piece.size <= @room() { @pieces.push(piece) }
    }
  }
}

fn Bag.add_whole_books(edit self, urgency: Standing) {
  loop {
    gaps = @wishes.map(wish => @gap(wish, urgency)).filter(gap => not gap.is_empty())
    fitting = gaps.filter(gap => total(gap) <= @room())
    best = fitting.min_by(gap => {
      finished = gaps.count(other => other.all(piece => gap.has(piece)))
      (F64(total(gap)) / F64(finished), @rank(gap[0].title))
    }) else return

    @pieces += best
  }
}

fn Bag.add_loose_pieces(edit self, urgency: Standing) {
  loop {
    votes = @wishes.flat_map(wish => @gap(wish, urgency)).filter(piece => piece.size <= @room())
    best = votes.min_by(piece => {
      (-votes.count(vote => vote == piece), @rank(piece.title), piece.number)
    }) else return

    @pieces.push(best)
  }
}

// The wishes are in the route's order, and then in the order that each village made them.
pub fn choose(capacity: Int, wishes: [Wish]) -> List<Piece> {
  var bag = Bag { capacity, wishes }
  dated = bag.dated_wishes()

  // Far wishes head the line, and then each date moves ahead of any later date, or none.
  line = bag.far_wishes() + dated.filter(wish => not wish.is_far)
  bag.serve_in_turn(line.sorted_by(wish => wish.date else "never"), :absent)
  bag.serve_long_waits()
  bag.add_whole_books(:overdue)
  bag.add_loose_pieces(:absent)
  bag.add_loose_pieces(:overdue)
  bag.serve_in_turn(dated, :awaited)
  bag.add_whole_books(:awaited)
  bag.add_loose_pieces(:awaited)
  bag.pieces
}
