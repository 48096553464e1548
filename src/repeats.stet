// Finds the proposals that don't overlap, but would double something if both were accepted. That
// happens when two colleagues make one addition, and one of them also edits right beside it.
import ./review { Proposal }
import ./words { Word }

// Fills in each proposal's `repeats`. The proposals have to be in the order of the document.
pub fn mark(original: Str, edit proposals: [Proposal]) {
  old_words = words.split(original)
  wordings = proposals.map(proposal => wording(proposal.change.text))
  for earlier in 0..proposals.size {
    end = proposals[earlier].change.end
    after = starting_from(old_words, end)
    for later in earlier + 1..proposals.size {
      start = proposals[later].change.start
      if start < end { continue }

      // They meet if only spacing lies between them. A paragraph break is a Word.
      if after.first() is some(next) and next.start < start { break }
      if ends_as_begins(wordings[earlier], wordings[later]) {
        proposals[later].repeats.push(earlier)
      }
    }
  }
}

fn starting_from(all: [Word], position: Size) -> [Word] {
  all[all.partition_point(word => word.start < position)..]
}

// Returns just the words and marks.
fn wording(text: Str) -> List<Text> {
  words.split(text).filter(word => not word.is_paragraph_break()).map(word => "{word.text}")
}

// Returns whether `first` ends with one or more items that `second` begins with.
fn ends_as_begins(first: [Text], second: [Text]) -> Bool {
  for size in 1..=min(first.size, second.size) {
    if first.last_items(size) == second.first_items(size) { return true }
  }

  false
}
