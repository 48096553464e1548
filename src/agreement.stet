// Finds the proposals that colleagues agree on, which the author can accept all at once.
import ./blocked
import ./review { Review }

// Whether two or more colleagues made it, and it shows as "to decide".
pub spec fn is_agreed(state: Review, index: Int) -> Bool {
  0 <= index < state.choices.size
    and state.proposals.value[index].reviewers.size >= 2
    and state.choices[index] is :undecided
    and not state.is_blocked(index)
}

// Whether it's agreed, and clashes with no other that is.
pub spec fn is_clear(state: Review, index: Int) -> Bool {
  is_agreed(state, index) and not any other in 0..state.choices.size {
    is_agreed(state, other) and review.clash(state.proposals.value, index, other)
  }
}

// `clear` has the agreed proposals that can be accepted together. The other `split_count` clash
// among themselves, so it's for the author to choose between them.
pub data Agreement { clear: List<Size>, split_count: Size }

pub fn find(state: Review) -> Agreement {
  claim every index in result.clear { is_clear(state, index) }
  claim every index in 0..state.choices.size {
    if is_clear(state, index) { result.clear.has(index) }
  }

  is_blocked = blocked.find(state)
  agreed = List.filled_by(state.size(), index => {
    state.proposals.value[index].reviewers.size >= 2
      and state.choices[index] is :undecided
      and not is_blocked[index]
  })

  split = clashing_among(state, agreed)
  var clear = List<Size>()
  for index in 0..state.size() {
    if agreed[index] and not split[index] { clear.push(index) }
  }

  Agreement { clear, split_count: split.count(it => it) }
}

// Marks each of the picked proposals that clashes with another of them.
fn clashing_among(state: Review, picked: [Bool]) -> List<Bool> {
  var marks = List.filled(state.size(), false)
  for index in 0..state.size() {
    for other in state.rivals(index) {
      if other < index and picked[index] and picked[other] {
        (marks[index], marks[other]) = (true, true)
      }
    }
  }

  marks
}
