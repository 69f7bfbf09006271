// What a list says to leave of one book at one stop, and what became of those pieces.
import bitset { BitSet }
import ./receipts { Holding, is_settled_by }

// Whether a village will have the whole book once the card has been there.
pub type Outlook =
  | finishes
  | likely  // It will, if the awaited pieces did arrive.
  | unfinished

// `has_overdue` says whether any of the pieces was overdue at loading. It has a default because
// earlier releases saved drops without it. Those have to open still, and mustn't end a wait.
pub data Drop { pieces: BitSet, outlook: Outlook, has_overdue: Bool = false }

// What a village's newest receipt says of the pieces that one visit left.
pub type Fate =
  | undecided  // The visit left no piece, or the receipt is from before it.
  | some_kept
  | all_lost

pub fn Drop.fate(self, trip: Int, newest: Holding?) -> Fate {
  spec is_answered = newest is some(answer) and trip <= answer.stamp.trip

  claim (result is not :undecided) == (is_answered and any piece: Int { @pieces.has(piece) })
  claim (result is :some_kept)
    == (is_answered
      and newest is some(answer)
      and any piece: Int { @pieces.has(piece) and answer.pieces.has(piece) })

  holding = newest else return :undecided
  if not is_settled_by(newest, trip) or @pieces.is_empty() { return :undecided }
  if @pieces.has_any(holding.pieces) { :some_kept } else { :all_lost }
}
