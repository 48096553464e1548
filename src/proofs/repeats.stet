part of repeats

// Whether `marked` is `plain`, with the repeats of its first `count` proposals filled in.
spec fn are_marked(old_words: [Word], marked: [Proposal], plain: [Proposal], count: Int) -> Bool {
  marked.size == plain.size and every i in 0..marked.size {
    is_same_edit(marked[i], plain[i]) and every j in 0..i {
      marked[i].repeats.has(j) == (j < count and doubling.is_repeat(old_words, plain[j], plain[i]))
    }
  }
}

spec fn are_ascending(all: [Word]) -> Bool {
  every i in 0..all.size {
    every j in 0..i { all[j].start <= all[i].start }
  }
}

spec fn is_count_before(all: [Word], position: Int, count: Int) -> Bool {
  0 <= count <= all.size and every i in 0..all.size { (all[i].start < position) == (i < count) }
}

proof fn more_lies_between(all: [Word], start: Int, near: Int, far: Int) {
  require near <= far
  claim doubling.lying_between(all, start, near).size
    <= doubling.lying_between(all, start, far).size
}

// Once more words lie before `near` than either of the first's wordings has, nothing from there on
// repeats it.
proof fn too_far(old_words: [Word], first: Proposal, near: Int, second: Proposal) {
  require near <= second.change.start and words.split(first.change.text) returns _
  require doubling.lying_between(old_words, first.change.end, near).size > max(
    words.split(first.change.text).size,
    doubling.lying_between(old_words, first.change.start, first.change.end).size,
  )
  claim not doubling.is_repeat(old_words, first, second)

  more_lies_between(old_words, first.change.end, near, second.change.start)
}
