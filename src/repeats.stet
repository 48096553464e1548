// Finds the proposals that don't overlap, but would make one edit twice if both were accepted. That
// happens when two colleagues make one addition, or cut one of two equal words, and one of them
// also edits right beside it.
part proofs/repeats

import ./changes { Change }
import ./doubling
import ./review { Proposal }
import ./words { Word }

// Fills in each proposal's `repeats`. The proposals have to be in the order of the document.
pub fn mark(original: Str, edit proposals: [Proposal]) {
  proved require are_in_order(proposals)
    and every proposal in proposals { proposal.repeats.is_empty() }
  claim every i in 0..proposals.size { is_same_edit(proposals[i], (old proposals)[i]) }
  claim doubling.are_all_found(words.split(original), proposals)

  old_words = words.split(original)
  for earlier in 0..proposals.size {
    invariant are_marked(old_words, proposals, old proposals, earlier)

    spec before = proposals
    found = repeating(old_words, proposals, earlier)
    for done, later in found {
      invariant every i in 0..proposals.size {
        every j in 0..i {
          proposals[i].repeats.has(j)
            == (before[i].repeats.has(j) or (j == earlier and found[..done].has(i)))
        }
      }

      proposals[later].repeats.push(earlier)
    }
  }
}

pub spec fn are_in_order(proposals: [Proposal]) -> Bool {
  every i in 0..proposals.size {
    every j in 0..i { proposals[j].change.start <= proposals[i].change.start }
  }
}

pub spec fn is_same_edit(a: Proposal, b: Proposal) -> Bool {
  a.change == b.change and a.reviewers == b.reviewers
}

// Returns the later proposals that repeat this one.
fn repeating(old_words: [Word], proposals: [Proposal], index: Size) -> List<Size> {
  proved require are_in_order(proposals) and are_ascending(old_words)
  claim every later in index + 1..proposals.size {
    result.has(later) == doubling.is_repeat(old_words, proposals[index], proposals[later])
  }

  first = proposals[index]
  wording = words.split(first.change.text)
  old_wording = words_in(old_words, first.change.start, first.change.end)
  var found = List<Size>()
  for later in index + 1..proposals.size {
    invariant every other in found { other < later }
    invariant every other in index + 1..later {
      found.has(other) == doubling.is_repeat(old_words, first, proposals[other])
    }

    second = proposals[later]
    if second.change.start < first.change.end { continue }
    between = words_in(old_words, first.change.end, second.change.start)
    if between.size > max(wording.size, old_wording.size) {
      prove every other in proposals[later..] {
        not doubling.is_repeat(old_words, first, other)
      } by {
        too_far(old_words, first, second.change.start, other)
      }

      break
    }

    // If one colleague made both, then the repeat is in their copy, and was meant.
    if first.reviewers.any(name => second.reviewers.has(name)) { continue }
    if is_one_addition(wording, between, words.split(second.change.text))
        or is_one_cut(old_words, first.change, second.change) {
      found.push(later)
    }
  }

  found
}

fn words_in(all: [Word], start: Size, end: Size) -> [Word] {
  proved require are_ascending(all) and start <= end
  claim result == doubling.lying_between(all, start, end)

  (first, last) = (count_before(all, start), count_before(all, end))
  all[first..last]
}

fn count_before(all: [Word], position: Size) -> Size {
  proved require are_ascending(all)
  claim is_count_before(all, position, result)

  all.partition_point(word => word.start < position)
}

// `first` and `second` are the new wordings.
fn is_one_addition(first: [Word], between: [Word], second: [Word]) -> Bool {
  claim result == doubling.share_an_addition(first, between, second)

  between.size <= second.size
    and share_words(first, between, second, between.any(word => word.is_paragraph_break()))
}

// Cutting one "to" from "to to" can come out as a change to either of them.
fn is_one_cut(old_words: [Word], first: Change, second: Change) -> Bool {
  proved require are_ascending(old_words) and first.end <= second.start
  claim result == doubling.share_a_cut(old_words, first, second)

  ending = words_in(old_words, first.start, first.end)
  between = words_in(old_words, first.end, second.start)
  beginning = words_in(old_words, second.start, second.end)
  if between.size > beginning.size or not share_words(ending, between, beginning, true) {
    return false
  }

  // If each colleague corrects one word of "teh teh", then nothing is cut.
  first.text.is_blank() or second.text.is_blank() or texts(ending, true) != texts(beginning, true)
}

// Returns whether the first wording ends with words or marks that the second begins with.
//
// `between` is what the original has between the two, which is nothing if they meet. Otherwise they
// only repeat if a wording has it too, because then the diff could have put that edit on the other
// side of it. Adding "b" to "a, c" is ", b" before the comma, or "b," after it.
fn share_words(first: [Word], between: [Word], second: [Word], keeps_breaks: Bool) -> Bool {
  proved require keeps_breaks or not between.any(word => word.is_paragraph_break())
  claim result == doubling.share_words(first, between, second, keeps_breaks)

  if between.size > min(first.size, second.size) { return false }
  ending = texts(first, keeps_breaks)
  middle = texts(between, keeps_breaks)
  beginning = texts(second, keeps_breaks)
  shorter = min(ending.size, beginning.size)
  if middle.size > shorter { return false }
  for size in 0..shorter + 1 {
    invariant every smaller in 0..size { not doubling.share(smaller, ending, middle, beginning) }

    if ending.last_items(size) != beginning.first_items(size) { continue }
    is_before = ending[..ending.size - size].last_items(middle.size) == middle
    is_after = beginning[size..].first_items(middle.size) == middle
    if size > 0 and (is_before or is_after) { return true }
    if is_before and is_after and not middle.is_empty() { return true }
  }

  false
}

// Paragraph breaks are all alike, however many blank lines they have.
fn texts(all: [Word], keeps_breaks: Bool) -> List<[u8]> {
  claim result == doubling.compared(all, keeps_breaks)

  kept = all.filter(word => keeps_breaks or not word.is_paragraph_break())
  kept.map(word => if word.is_paragraph_break() { "\n".bytes } else { word.text.bytes })
}
