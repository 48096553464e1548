// Finds the proposals that colleagues agree on, which the author can accept all at once.
import ./blocked
import ./moves
import ./review { Review }

// Whether two or more colleagues made it, and it shows as "to decide".
pub spec fn is_agreed(state: Review, index: Int) -> Bool {
  0 <= index < state.choices.size
    and state.proposals.value[index].reviewers.size >= 2
    and state.choices[index] is :undecided
    and not state.is_blocked(index)
}

// Whether it's agreed, isn't half of a move, and clashes with no other that's agreed.
pub spec fn is_clear(state: Review, index: Int) -> Bool {
  is_agreed(state, index)
    and not moves.is_half(state, index)
    and not any other in 0..state.choices.size {
      is_agreed(state, other) and review.clash(state.proposals.value, index, other)
    }
}

// `clear` has the agreed proposals that can be accepted together. Another `split_count` clash
// among themselves, so it's for the author to choose between them. The rest are halves of moves.
pub data Agreement { clear: List<Size>, split_count: Size, moving_count: Size = 0 }

pub fn find(state: Review) -> Agreement {
  claim every index in result.clear { is_clear(state, index) }
  claim every index in 0..state.choices.size {
    if is_clear(state, index) { result.clear.has(index) }
  }

  is_blocked = blocked.find(state)
  agreed = List.filled_by(state.size(), index => {
    state.proposals.value[index].reviewers.size >= 2
      and state.choices[index] is :undecided
      and not is_blocked[index]
  })

  split = clashing_among(state, agreed)
  is_moving = moves.halves(state)
  var clear = List<Size>(), moving_count: Size = 0
  for index in 0..state.size() {
    invariant every i in clear { is_clear(state, i) }

    if not agreed[index] or split[index] { continue }
    if is_moving[index] { moving_count += 1 } else { clear.push(index) }
  }

  Agreement { clear, split_count: split.count(it => it), moving_count }
}

// Marks each of the picked proposals that clashes with another of them.
fn clashing_among(state: Review, picked: [Bool]) -> List<Bool> {
  proved require picked.size == state.choices.size
  claim marks_only_clashing(state, picked, result)
    and marks_clashes(state, picked, result, picked.size)

  var marks = List.filled(state.size(), false)
  for index in 0..state.size() {
    for done, other in state.rivals(index) {
      invariant marks_clashes(state, picked, marks, index)
      invariant every rival in state.rivals(index)[..done] {
        if rival < index and picked[index] and picked[rival] { marks[index] and marks[rival] }
      }

      if other < index and picked[index] and picked[other] {
        (marks[index], marks[other]) = (true, true)
      }
    }
  }

  marks
}

spec fn marks_only_clashing(state: Review, picked: [Bool], marks: [Bool]) -> Bool {
  marks.size == picked.size and every i in 0..marks.size {
    if marks[i] {
      any j in 0..picked.size { picked[j] and review.clash(state.proposals.value, i, j) }
    }
  }
}

// Every clash between two picked proposals among the first `count` is marked on both.
spec fn marks_clashes(state: Review, picked: [Bool], marks: [Bool], count: Int) -> Bool {
  count <= marks.size and marks.size == picked.size and every i in 0..count {
    every j in 0..i {
      if picked[i] and picked[j] and review.clash(state.proposals.value, i, j) {
        marks[i] and marks[j]
      }
    }
  }
}
