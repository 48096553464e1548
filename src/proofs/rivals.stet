part of rivals

// Whether `marked` is `plain`, with the rivals of its first `count` proposals filled in.
spec fn are_marked(
  original: Str,
  old_words: [Word],
  marked: [Proposal],
  plain: [Proposal],
  count: Int,
) -> Bool {
  marked.size == plain.size and every i in 0..marked.size {
    is_same_edit(marked[i], plain[i]) and every j in 0..i {
      marked[i].rivals.has(j) == (j < count and must_clash(original, old_words, plain[j], plain[i]))
    }
  }
}

proof fn more_lies_between(all: [Word], start: Int, near: Int, far: Int) {
  require near <= far
  claim doubling.lying_between(all, start, near).size
    <= doubling.lying_between(all, start, far).size
}

// Once more words lie before `near` than either of the first's wordings has, and more than could
// join them, nothing from there on clashes with it.
proof fn too_far(original: Str, old_words: [Word], first: Proposal, near: Int, second: Proposal) {
  require near <= second.change.start and words.split(first.change.text) returns _
  require doubling.lying_between(old_words, first.change.end, near).size > max(
    words.split(first.change.text).size,
    doubling.lying_between(old_words, first.change.start, first.change.end).size,
  )
  require doubling.lying_between(old_words, first.change.end, near).size > joins.max_words_between
  claim not must_clash(original, old_words, first, second)

  more_lies_between(old_words, first.change.end, near, second.change.start)
}
