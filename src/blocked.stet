// Finds which proposals clash with an accepted one. This runs after every choice, so it doesn't try
// every pair.
import ./review { Review }

pub fn find(state: Review) -> List<Bool> {
  claim result.size == state.choices.size
  claim every i in 0..result.size { result[i] == state.is_blocked(i) }

  var is_blocked = List.filled(state.size(), false)
  for index in 0..state.size() {
    invariant marks_only_blocked(state, is_blocked)

    for done, other in state.rivals(index) {
      invariant marks_clashes(state, is_blocked, index)
      invariant every k in 0..done {
        marks_pair(state, is_blocked, index, state.proposals.value[index].rivals[k])
      }

      if state.is_blocked_by(index, other) { is_blocked[index] = true }
      if state.is_blocked_by(other, index) { is_blocked[other] = true }
    }
  }

  is_blocked
}

spec fn marks_only_blocked(state: Review, marks: [Bool]) -> Bool {
  marks.size == state.choices.size and every i in 0..marks.size {
    if marks[i] { state.is_blocked(i) }
  }
}

// If these two clash, each is marked if the other is accepted.
spec fn marks_pair(state: Review, marks: [Bool], a: Int, b: Int) -> Bool {
  if review.clash(state.proposals.value, a, b) {
    marks.size == state.choices.size
      and (marks[a] or state.choices[b] is not :accepted)
      and (marks[b] or state.choices[a] is not :accepted)
  }
}

// Every clash among the first `count` proposals is marked.
spec fn marks_clashes(state: Review, marks: [Bool], count: Int) -> Bool {
  every i in 0..count {
    every j in 0..i { marks_pair(state, marks, i, j) }
  }
}
