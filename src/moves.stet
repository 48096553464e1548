// Finds the text that a colleague moved. It's two proposals, and one without the other would lose
// those words or double them.
import unicode
import ./review { Review }
import ./words

// The words that a proposal takes out and puts in, without their marks and spacing.
data Exchange { removed: List<Text>, added: List<Text> }

fn exchange(state: Review, index: Size) -> Exchange {
  change = state.change(index)
  Exchange {
    removed: bare_words(state.original.value[change.start..change.end]),
    added: bare_words(change.text),
  }
}

fn bare_words(text: Str) -> List<Text> {
  words
    .split(text)
    .filter(word => word.text.chars.any(it => unicode.is_letter(it) or unicode.is_digit(it)))
    .map(word => "{word.text}")
}

// Whether one colleague made both, and the second adds just the words that the first cuts.
spec fn is_move(state: Review, cut: Size, addition: Size) -> Bool {
  (from, to) = (exchange(state, cut), exchange(state, addition))
  from.removed.size >= 3
    and from.added.is_empty()
    and to.removed.is_empty()
    and to.added == from.removed
    and any name in state.proposals.value[cut].reviewers {
      state.proposals.value[addition].reviewers.has(name)
    }
}

pub spec fn is_half(state: Review, index: Int) -> Bool {
  0 <= index < state.choices.size and any other in 0..state.choices.size {
    is_move(state, index, other) or is_move(state, other, index)
  }
}
