// Combines the copies into one queue of proposals, and says where each proposal stands.
import ./blocked
import ./compare
import ./doubling
import ./pool { Edits }
import ./repeats
import ./review { Proposal, Review }
import ./words

pub data EditedCopy { reviewer: Text, text: Text }

// A proposal is ruled out while it clashes with an accepted one, unless it was rejected anyway.
pub table Status | label: Str {
  undecided      | "to decide"
  postponed      | "postponed"
  accepted       | "accepted"
  rejected       | "rejected"
  ruled_out      | "ruled out"
}

fn edits_of(original: Str, edited: EditedCopy) -> Edits {
  Edits { reviewer: edited.reviewer, changes: compare.changes(original, edited.text) }
}

// Makes one proposal of each different change, with its names in the order of the copies.
pub fn gather(original: Str, copies: [EditedCopy]) -> Review {
  claim result.original.value == original
    and every choice in result.choices { choice is :undecided }
  claim doubling.are_all_found(words.split(original), result.proposals.value)

  var proposals = pool.proposals(copies.map(edited => edits_of(original, edited)))
  var line: Size = 1, counted: Size = 0
  for edit proposal in proposals {
    line += original[counted..proposal.change.start].count("\n")
    counted = proposal.change.start
    proposal.line = line
  }

  repeats.mark(original, edit proposals)
  Review.new(original, proposals)
}

pub fn statuses(state: Review) -> List<Status> {
  claim result.size == state.choices.size
  claim every i in 0..result.size { is_true_of(result[i], state, i) }

  is_blocked = blocked.find(state)
  List.filled_by(state.size(), index => status(state.choices[index], is_blocked[index]))
}

// What each status tells the author. `Review.choose` refuses to accept just those that are blocked.
pub spec fn is_true_of(shown: Status, state: Review, index: Int) -> Bool {
  if not 0 <= index < state.choices.size { return false }
  choice = state.choices[index]
  match shown {
    :accepted => choice is :accepted
    :rejected => choice is :rejected
    :undecided => choice is :undecided and not state.is_blocked(index)
    :postponed => choice is :postponed and not state.is_blocked(index)
    :ruled_out => choice is :undecided | :postponed and state.is_blocked(index)
  }
}

table status(choice: review.Choice, is_blocked: Bool) -> Status {
  :accepted  | _     => :accepted
  :rejected  | _     => :rejected
  _          | true  => :ruled_out
  :undecided | false => :undecided
  :postponed | false => :postponed
}
