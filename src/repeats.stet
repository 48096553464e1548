// Tells whether two proposals would make one edit twice if both were accepted. That happens when
// two colleagues make one addition, or cut one of two equal words, and one of them also edits right
// beside it.
import ./changes { Change }
import ./doubling
import ./words { Word }

pub spec fn are_ascending(all: [Word]) -> Bool {
  every i in 0..all.size {
    every j in 0..i { all[j].start <= all[i].start }
  }
}

spec fn is_count_before(all: [Word], position: Int, count: Int) -> Bool {
  0 <= count <= all.size and every i in 0..all.size { (all[i].start < position) == (i < count) }
}

// `first` is the earlier in the queue.
pub fn is_repeat(old_words: [Word], first: Change, second: Change) -> Bool {
  proved require are_ascending(old_words)
  claim result == doubling.share_an_edit(old_words, first, second)

  if second.end < first.end { return false }
  between = words_in(old_words, first.end, second.start)
  is_one_addition(first.text, between, words.split(second.text))
    or is_one_cut(old_words, first, second)
}

// There are none if `end` is before `start`, as between two changes that share spacing.
pub fn words_in(all: [Word], start: Size, end: Size) -> [Word] {
  proved require are_ascending(all)
  claim result == doubling.lying_between(all, start, end)

  (first, last) = (count_before(all, start), count_before(all, end))
  all[first..max(first, last)]
}

fn count_before(all: [Word], position: Size) -> Size {
  proved require are_ascending(all)
  claim is_count_before(all, position, result)

  all.partition_point(word => word.start < position)
}

// `first` and `second` are the new wordings. A long one is tried against many proposals after it,
// so it's only split if the second is near enough.
fn is_one_addition(first: Str, between: [Word], second: [Word]) -> Bool {
  claim result
    == (words.split(first) returns _
      and doubling.share_an_addition(words.split(first), between, second))

  has_break = between.any(word => word.is_paragraph_break())
  between.size <= second.size and share_words(words.split(first), between, second, has_break)
}

// Cutting one "to" from "to to" can come out as a change to either of them.
fn is_one_cut(old_words: [Word], first: Change, second: Change) -> Bool {
  proved require are_ascending(old_words)
  claim result == doubling.share_a_cut(old_words, first, second)

  ending = words_in(old_words, first.start, first.end)
  between = words_in(old_words, first.end, second.start)
  own = words_in(old_words, max(first.end, second.start), second.end)
  if between.size > own.size { return false }

  // A paragraph is usually cut with the break after it. One that takes the break before it, which
  // the first takes too, is compared as if it had been.
  beginning = own + words_in(old_words, second.start, first.end)
  if not share_words(ending, between, beginning, true) { return false }

  // If each colleague corrects one word of "teh teh", then nothing is cut.
  first.text.is_blank() or second.text.is_blank() or texts(ending, true) != texts(beginning, true)
}

// Returns whether the first wording ends with words or marks that the second begins with.
//
// `between` is what the original has between the two, which is nothing if they meet. Otherwise they
// only repeat if a wording has it too, because then the diff could have put that edit on the other
// side of it. Adding "b" to "a, c" is ", b" before the comma, or "b," after it.
fn share_words(first: [Word], between: [Word], second: [Word], keeps_breaks: Bool) -> Bool {
  proved require keeps_breaks or not between.any(word => word.is_paragraph_break())
  claim result == doubling.share_words(first, between, second, keeps_breaks)

  if between.size > min(first.size, second.size) { return false }
  ending = texts(first, keeps_breaks)
  middle = texts(between, keeps_breaks)
  beginning = texts(second, keeps_breaks)
  shorter = min(ending.size, beginning.size)
  if middle.size > shorter { return false }
  for size in 0..shorter + 1 {
    invariant every smaller in 0..size { not doubling.share(smaller, ending, middle, beginning) }

    if ending.last_items(size) != beginning.first_items(size) { continue }
    is_before = ending[..ending.size - size].last_items(middle.size) == middle
    is_after = beginning[size..].first_items(middle.size) == middle
    if size > 0 and (is_before or is_after) { return true }
    if is_before and is_after and not middle.is_empty() { return true }
  }

  false
}

// Paragraph breaks are all alike, however many blank lines they have.
fn texts(all: [Word], keeps_breaks: Bool) -> List<[u8]> {
  claim result == doubling.compared(all, keeps_breaks)

  kept = all.filter(word => keeps_breaks or not word.is_paragraph_break())
  kept.map(word => if word.is_paragraph_break() { "\n".bytes } else { word.text.bytes })
}
