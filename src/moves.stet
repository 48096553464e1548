// Finds the text that a colleague moved. It's two proposals, and one without the other would lose
// those words or double them.
import unicode
import ./review { Review }
import ./words

const min_moved_words = 3

// The words that a proposal takes out and puts in, without their marks and spacing.
data Exchange { removed: List<Text>, added: List<Text> }

fn exchange(state: Review, index: Size) -> Exchange {
  change = state.change(index)
  Exchange {
    removed: words_with_letter_or_digit(state.original.value[change.start..change.end]),
    added: words_with_letter_or_digit(change.text),
  }
}

fn Exchange.may_be_half(self) -> Bool {
  (@removed.size >= min_moved_words and @added.is_empty())
    or (@added.size >= min_moved_words and @removed.is_empty())
}

fn Exchange.opposite(self) -> Exchange { Exchange { removed: @added, added: @removed } }

// A word such as "_Staff_" is among them, though putting_back.stet takes it for a mark.
fn words_with_letter_or_digit(text: Str) -> List<Text> {
  words.split(text)
    .filter(word => word.text.chars.any(it => unicode.is_letter(it) or unicode.is_digit(it)))
    .map(word => "{word.text}")
}

// Whether one colleague made both, and the second adds just the words that the first cuts.
spec fn is_move(state: Review, cut: Size, addition: Size) -> Bool {
  (from, to) = (exchange(state, cut), exchange(state, addition))
  from.removed.size >= 3
    and from.added.is_empty()
    and to.removed.is_empty()
    and to.added == from.removed
    and any name in state.proposals.value[cut].reviewers {
      state.proposals.value[addition].reviewers.has(name)
    }
}

pub spec fn is_half(state: Review, index: Int) -> Bool {
  0 <= index < state.choices.size and any other in 0..state.choices.size {
    is_move(state, index, other) or is_move(state, other, index)
  }
}

// Marks each proposal that's half of a move, whatever has been chosen for the other half.
pub fn halves(state: Review) -> List<Bool> {
  claim result.size == state.choices.size
  claim every i in 0..result.size { result[i] == is_half(state, i) }

  all = List.filled_by(state.size(), index => exchange(state, index))
  var made = Set<(Text, Exchange)>()
  for index, proposal in state.proposals.value {
    invariant every (name, key) in made {
      any i in 0..index {
        all[i] == key and state.proposals.value[i].reviewers.has(name)
      }
    }

    invariant every i in 0..index {
      if all[i].may_be_half() {
        every name in state.proposals.value[i].reviewers { made.has((name, all[i])) }
      }
    }

    if not all[index].may_be_half() { continue }
    for name in proposal.reviewers { made.add((name, all[index])) }
  }

  List.filled_by(state.size(), index => {
    all[index].may_be_half()
      and state.proposals.value[index].reviewers.any(
        name => made.has((name, all[index].opposite()))
      )
  })
}
