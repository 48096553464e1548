// Finds which proposals clash with an accepted one. This runs after every choice, so it doesn't try
// every pair.
import ./review { Review }

pub fn find(state: Review) -> List<Bool> {
  claim result.size == state.choices.size
  claim every i in 0..result.size { result[i] == state.is_blocked(i) }

  // Accepted proposals don't overlap, so only the nearest on each side can overlap this one.
  var is_blocked = List.filled(state.size(), false), before: Size? = none, after: Size? = none
  for index, choice in state.choices {
    invariant if before is some(other) { other < index and state.choices[other] is :accepted }
    invariant every i in 0..index {
      state.choices[i] is not :accepted or (before is some(other) and i <= other)
    }

    if before is some(other) and state.is_blocked_by(index, other) { is_blocked[index] = true }
    if choice is :accepted { before = index }
  }

  for index, choice in reverse state.choices {
    invariant if after is some(other) {
      index <= other < state.size() and state.choices[other] is :accepted
    }

    invariant every i in index..state.size() {
      state.choices[i] is not :accepted or (after is some(other) and other <= i)
    }

    invariant every i in 0..state.size() {
      every j in 0..state.size() {
        is_blocked[i] or not is_overlapped_by(state, i, j) or (i < j and i < index)
      }
    }

    if after is some(other) and state.is_blocked_by(index, other) { is_blocked[index] = true }
    if choice is :accepted { after = index }
  }

  // Another accepted proposal may lie between two that repeat.
  for index in 0..state.size() {
    invariant marks_only_blocked(state, is_blocked)

    for done, other in state.repeats(index) {
      invariant marks_clashes(state, is_blocked, index)
      invariant every k in 0..done {
        marks_pair(state, is_blocked, index, state.proposals.value[index].repeats[k])
      }

      if state.is_blocked_by(index, other) { is_blocked[index] = true }
      if state.is_blocked_by(other, index) { is_blocked[other] = true }
    }
  }

  is_blocked
}

spec fn is_overlapped_by(state: Review, index: Int, other: Int) -> Bool {
  0 <= index < state.choices.size
    and 0 <= other < state.choices.size
    and index != other
    and state.choices[other] is :accepted
    and state.proposals.value[index].change.overlaps(state.proposals.value[other].change)
}

spec fn marks_only_blocked(state: Review, marks: [Bool]) -> Bool {
  marks.size == state.choices.size and every i in 0..marks.size {
    if marks[i] { state.is_blocked(i) }
  }
}

// If these two clash, each is marked if the other is accepted.
spec fn marks_pair(state: Review, marks: [Bool], a: Int, b: Int) -> Bool {
  if review.clash(state.proposals.value, a, b) {
    marks.size == state.choices.size
      and (marks[a] or state.choices[b] is not :accepted)
      and (marks[b] or state.choices[a] is not :accepted)
  }
}

// Every overlap with an accepted proposal is marked, and so is every clash among the first `count`.
spec fn marks_clashes(state: Review, marks: [Bool], count: Int) -> Bool {
  every i in 0..marks.size {
    every j in 0..marks.size {
      if is_overlapped_by(state, i, j) { marks[i] }
        and if j < i < count { marks_pair(state, marks, i, j) }
    }
  }
}
