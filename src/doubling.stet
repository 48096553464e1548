// Says when two proposals repeat one addition or one cut, in the words of NOTES.md. It's only for
// claims, and shares nothing with the code in repeats.stet but `words.split`.
import ./changes { Change }
import ./review { Proposal, Review }
import ./rivals
import ./words { Word }

pub spec fn is_repeat(old_words: [Word], first: Proposal, second: Proposal) -> Bool {
  not share_a_maker(first, second) and share_an_edit(old_words, first.change, second.change)
}

pub spec fn share_an_edit(old_words: [Word], first: Change, second: Change) -> Bool {
  is_addition = words.split(first.text) returns _
    and words.split(second.text) returns _
    and share_an_addition(
      words.split(first.text),
      lying_between(old_words, first.end, second.start),
      words.split(second.text),
    )
  first.end <= second.end and (is_addition or share_a_cut(old_words, first, second))
}

pub spec fn share_a_reviewer(first: Proposal, second: Proposal) -> Bool {
  any name in first.reviewers { second.reviewers.has(name) }
}

// The author counts as one more colleague.
pub spec fn share_a_maker(first: Proposal, second: Proposal) -> Bool {
  share_a_reviewer(first, second) or (first.is_mine and second.is_mine)
}

pub spec fn lying_between(all: [Word], start: Int, end: Int) -> [Word] {
  all.filter(word => start <= word.start < end)
}

// Paragraph breaks in the new wordings only count if there's one between them.
pub spec fn share_an_addition(ending: [Word], between: [Word], beginning: [Word]) -> Bool {
  share_words(ending, between, beginning, any word in between { is_break(word) })
}

// The old wordings share words as the new ones do in an addition, so the original has those words
// twice and each proposal takes away one. That's unless both just replace the same wording. A
// paragraph break that both take counts as the end of each.
pub spec fn share_a_cut(old_words: [Word], first: Change, second: Change) -> Bool {
  ending = lying_between(old_words, first.start, first.end)
  beginning = lying_between(old_words, max(first.end, second.start), second.end)
    + lying_between(old_words, second.start, first.end)
  share_words(ending, lying_between(old_words, first.end, second.start), beginning, true)
    and (first.text.is_blank()
      or second.text.is_blank()
      or compared(ending, true) != compared(beginning, true))
}

pub spec fn share_words(
  ending: [Word],
  between: [Word],
  beginning: [Word],
  keeps_breaks: Bool,
) -> Bool {
  any size in 0..=ending.size {
    share(
      size,
      compared(ending, keeps_breaks),
      compared(between, keeps_breaks),
      compared(beginning, keeps_breaks),
    )
  }
}

// Whether one wording ends with the `size` words that the other begins with, and either has what's
// between just beyond those words. With no such words, both must. If they meet, nothing is between.
pub spec fn share(size: Int, ending: [[u8]], between: [[u8]], beginning: [[u8]]) -> Bool {
  shorter = min(ending.size, beginning.size)
  whole = between.size + size
  if not 0 <= size <= shorter or between.size > shorter or whole == 0 { return false }
  is_before = whole <= ending.size and ending[ending.size - whole..ending.size - size] == between
  is_after = whole <= beginning.size and beginning[size..whole] == between
  ending[ending.size - size..] == beginning[..size]
    and if size == 0 { is_before and is_after } else { is_before or is_after }
}

pub spec fn compared(all: [Word], keeps_breaks: Bool) -> [[u8]] {
  all
    .filter(word => keeps_breaks or not is_break(word))
    .map(word => if is_break(word) { "\n".bytes } else { word.text.bytes })
}

pub spec fn is_break(word: Word) -> Bool { word.text.bytes.last() == '\n' }

// The harm, put without the rule: where two colleagues' accepted wordings join in the report, the
// word before the join is never the word after it.
pub proof fn no_word_is_doubled(state: Review, old_words: [Word], earlier: Size, later: Size) {
  require rivals.are_all_found(state.original.value, old_words, state.proposals.value)
    and earlier < later < state.choices.size
  require state.choices[earlier] is :accepted and state.choices[later] is :accepted

  spec first = state.proposals.value[earlier]
  spec second = state.proposals.value[later]

  require not share_a_maker(first, second)
  require every word in old_words { not first.change.end <= word.start < second.change.start }

  claim if words.split(first.change.text).last() is some(before)
      and words.split(second.change.text).first() is some(after) {
    before.text != after.text or is_break(before)
  }

  between = lying_between(old_words, first.change.end, second.change.start)
  if words.split(first.change.text) returns _ and words.split(second.change.text) returns _ {
    same_word_is_shared(words.split(first.change.text), between, words.split(second.change.text))
  }
}

proof fn same_word_is_shared(ending: [Word], between: [Word], beginning: [Word]) {
  require between.is_empty()
  claim if ending.last() is some(before)
      and beginning.first() is some(after)
      and before.text == after.text
      and not is_break(before) {
    share_an_addition(ending, between, beginning)
  } by {
    has_break = any word in between { is_break(word) }
    prove share(
      1,
      compared(ending, has_break),
      compared(between, has_break),
      compared(beginning, has_break),
    )
  }
}
