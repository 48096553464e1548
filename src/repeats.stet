// Finds the proposals that don't overlap, but would double something if both were accepted. That
// happens when two colleagues make one addition, and one of them also edits right beside it.
import ./review { Proposal }
import ./words { Word }

// Fills in each proposal's `repeats`. The proposals have to be in the order of the document.
pub fn mark(original: Str, edit proposals: [Proposal]) {
  old_words = words.split(original)
  for earlier in 0..proposals.size {
    for later in repeating(old_words, proposals, earlier) { proposals[later].repeats.push(earlier) }
  }
}

// Returns the later proposals that repeat this one.
fn repeating(old_words: [Word], proposals: [Proposal], index: Size) -> List<Size> {
  first = proposals[index]
  wording = words.split(first.change.text)
  end = count_before(old_words, first.change.end)
  var found = List<Size>()
  for later in index + 1..proposals.size {
    second = proposals[later]
    if second.change.start < first.change.end { continue }
    between = old_words[end..count_before(old_words, second.change.start)]
    if between.size > wording.size { break }

    // If one colleague made both, then the repeat is in their copy, and was meant.
    if first.reviewers.any(name => second.reviewers.has(name)) { continue }
    if is_repeat(wording, between, words.split(second.change.text)) { found.push(later) }
  }

  found
}

fn count_before(all: [Word], position: Size) -> Size {
  all.partition_point(word => word.start < position)
}

// Returns whether the first new wording ends with words or marks that the second begins with.
//
// `between` is what the original has between the two, which is nothing if they meet. Otherwise they
// only repeat if both wordings have it too, because then the diff could have put the addition on
// either side of it. Adding "b" to "a, c" is ", b" before the comma, or "b," after it.
fn is_repeat(first: [Word], between: [Word], second: [Word]) -> Bool {
  if between.size > second.size { return false }
  keeps_breaks = between.any(word => word.is_paragraph_break())
  ending = texts(first + between, keeps_breaks)
  beginning = texts(between + second, keeps_breaks)
  for size in max(2 * between.size, 1)..=min(ending.size, beginning.size) {
    if ending.last_items(size) == beginning.first_items(size) { return true }
  }

  false
}

// Paragraph breaks are all alike, however many blank lines they have.
fn texts(all: [Word], keeps_breaks: Bool) -> List<Text> {
  kept = all.filter(word => keeps_breaks or not word.is_paragraph_break())
  kept.map(word => if word.is_paragraph_break() { "\n" } else { "{word.text}" })
}
