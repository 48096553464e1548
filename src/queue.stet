// Combines the copies into one queue of proposals, and says where each proposal stands.
import ./blocked
import ./changes { Change, applied, are_apart }
import ./compare
import ./pool { Edits }
import ./review { Proposal, Review }
import ./rivals
import ./words

pub data EditedCopy { reviewer: Text, text: Text }

// A proposal is ruled out while it clashes with an accepted one, unless it was rejected anyway.
pub table Status | label: Str {
  undecided      | "to decide"
  postponed      | "postponed"
  accepted       | "accepted"
  rejected       | "rejected"
  ruled_out      | "ruled out"
}

fn all_edits(original: Str, copies: [EditedCopy]) -> List<Edits> {
  claim result.size == copies.size
  claim every i in 0..copies.size {
    result[i].reviewer == copies[i].reviewer
      and are_apart(result[i].changes)
      and applied(original.bytes, result[i].changes, original.size)
        == compare.in_style_of(original, copies[i].text).bytes
  }

  copies.map(it => Edits { reviewer: it.reviewer, changes: compare.changes(original, it.text) })
}

// Makes one proposal of each different change, with its names in the order of the copies.
pub fn gather(original: Str, copies: [EditedCopy]) -> Review {
  claim result.original.value == original
    and every choice in result.choices { choice is :undecided }
  claim pool.are_pooled(result.proposals.value, all_edits(original, copies))
  claim rivals.are_all_found(original, words.split(original), result.proposals.value)

  to_review(original, pool.proposals(all_edits(original, copies)))
}

// Returns the same colleagues' proposals, with these as the author's, and with no choice made.
pub fn with_mine(state: Review, mine: [Change]) -> Review {
  claim result.original == state.original
    and every choice in result.choices { choice is :undecided }
  claim pool.are_with_mine(result.proposals.value, state.proposals.value, mine)
  claim rivals.are_all_found(
    state.original.value,
    words.split(state.original.value),
    result.proposals.value,
  )

  to_review(state.original.value, pool.with_mine(state.proposals.value, mine))
}

fn to_review(original: Str, take proposals: List<Proposal>) -> Review {
  proved require review.are_in_order(proposals)
    and every proposal in proposals { proposal.rivals.is_empty() }
  claim result.original.value == original
    and every choice in result.choices { choice is :undecided }
  claim result.proposals.value.size == (old proposals).size
    and every i in 0..result.proposals.value.size {
      rivals.is_same_edit(result.proposals.value[i], (old proposals)[i])
    }

  claim rivals.are_all_found(original, words.split(original), result.proposals.value)

  var line: Size = 1, counted: Size = 0
  for edit proposal in proposals {
    line += original[counted..proposal.change.start].count("\n")
    counted = proposal.change.start
    proposal.line = line
  }

  rivals.mark(original, edit proposals)
  Review.new(original, proposals)
}

// Accepting all of one colleague's proposals, and none of the rest, is never refused and gives that
// colleague's copy, whatever the author has typed. This is here for its claim, and the program
// doesn't call it.
pub fn no_edit_is_lost(
  original: Str,
  copies: [EditedCopy],
  mine: [Change],
  who: Size,
  otherwise: review.Choice,
) -> Bool {
  require who < copies.size and otherwise is not :accepted
  require every i in 0..copies.size { i == who or copies[i].reviewer != copies[who].reviewer }
  claim result

  var state = gather(original, copies)
  theirs = all_edits(original, copies)[who].changes
  name = copies[who].reviewer
  prove pool.are_named(state.proposals.value, name, theirs)
  if not mine.is_empty() {
    spec before = state.proposals.value
    state = with_mine(state, mine)
    proof pool.names_stay(state.proposals.value, before, mine, name, theirs)
  }

  spec proposals = state.proposals.value
  prove every a in 0..proposals.size {
    every b in 0..a {
      if proposals[a].reviewers.has(name) and proposals[b].reviewers.has(name) {
        not review.clash(proposals, a, b)
      }
    }
  }

  steps = List.filled_by(state.size(), index => {
    is_theirs = state.proposals.value[index].reviewers.has(name)
    review.Step { index, choice: if is_theirs { :accepted } else { otherwise } }
  })

  if not state.choose_all(steps) { return false }
  proof review.report_applies(state, theirs)
  state.report() == compare.in_style_of(original, copies[who].text).bytes
}

pub fn statuses(state: Review) -> List<Status> {
  claim result.size == state.choices.size
  claim every i in 0..result.size { is_true_of(result[i], state, i) }

  is_blocked = blocked.find(state)
  List.filled_by(state.size(), index => status(state.choices[index], is_blocked[index]))
}

// Gives up proposals that the author has typed over. Each is rejected, unless it's ruled out
// anyway.
pub fn give_up(edit state: Review, indexes: [Size]) {
  claim state.original == old state.original and state.proposals == old state.proposals
  claim if indexes.is_empty() { state.choices == old state.choices }

  if indexes.is_empty() { return }
  shown = statuses(state)
  for index in indexes {
    if shown[index] is not :ruled_out { _ = state.choose(index, :rejected) }
  }
}

// What each status tells the author. `Review.choose` refuses to accept just those that are blocked.
pub spec fn is_true_of(shown: Status, state: Review, index: Int) -> Bool {
  if not 0 <= index < state.choices.size { return false }
  choice = state.choices[index]
  match shown {
    :accepted => choice is :accepted
    :rejected => choice is :rejected
    :undecided => choice is :undecided and not state.is_blocked(index)
    :postponed => choice is :postponed and not state.is_blocked(index)
    :ruled_out => choice is :undecided | :postponed and state.is_blocked(index)
  }
}

table status(choice: review.Choice, is_blocked: Bool) -> Status {
  :accepted  | _     => :accepted
  :rejected  | _     => :rejected
  _          | true  => :ruled_out
  :undecided | false => :undecided
  :postponed | false => :postponed
}
