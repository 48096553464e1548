// Finds the proposals that don't overlap, but would double something if both were accepted. That
// happens when two colleagues make one addition, and one of them also edits right beside it.
part proofs/repeats

import ./doubling
import ./review { Proposal }
import ./words { Word }

// Fills in each proposal's `repeats`. The proposals have to be in the order of the document.
pub fn mark(original: Str, edit proposals: [Proposal]) {
  proved require are_in_order(proposals)
    and every proposal in proposals { proposal.repeats.is_empty() }
  claim every i in 0..proposals.size { is_same_edit(proposals[i], (old proposals)[i]) }
  claim doubling.are_all_found(words.split(original), proposals)

  old_words = words.split(original)
  for earlier in 0..proposals.size {
    invariant are_marked(old_words, proposals, old proposals, earlier)

    spec before = proposals
    found = repeating(old_words, proposals, earlier)
    for done, later in found {
      invariant every i in 0..proposals.size {
        every j in 0..i {
          proposals[i].repeats.has(j)
            == (before[i].repeats.has(j) or (j == earlier and found[..done].has(i)))
        }
      }

      proposals[later].repeats.push(earlier)
    }
  }
}

pub spec fn are_in_order(proposals: [Proposal]) -> Bool {
  every i in 0..proposals.size {
    every j in 0..i { proposals[j].change.start <= proposals[i].change.start }
  }
}

pub spec fn is_same_edit(a: Proposal, b: Proposal) -> Bool {
  a.change == b.change and a.reviewers == b.reviewers
}

// Returns the later proposals that repeat this one.
fn repeating(old_words: [Word], proposals: [Proposal], index: Size) -> List<Size> {
  proved require are_in_order(proposals) and are_ascending(old_words)
  claim every later in index + 1..proposals.size {
    result.has(later) == doubling.is_repeat(old_words, proposals[index], proposals[later])
  }

  first = proposals[index]
  wording = words.split(first.change.text)
  end = count_before(old_words, first.change.end)
  var found = List<Size>()
  for later in index + 1..proposals.size {
    invariant every other in found { other < later }
    invariant every other in index + 1..later {
      found.has(other) == doubling.is_repeat(old_words, first, proposals[other])
    }

    second = proposals[later]
    if second.change.start < first.change.end { continue }
    between = old_words[end..count_before(old_words, second.change.start)]
    proof slice_is_between(old_words, first.change.end, second.change.start, end, between.size)
    if between.size > wording.size {
      prove every other in proposals[later..] {
        not doubling.is_repeat(old_words, first, other)
      } by {
        too_far(old_words, first, second.change.start, other)
      }

      break
    }

    // If one colleague made both, then the repeat is in their copy, and was meant.
    if first.reviewers.any(name => second.reviewers.has(name)) { continue }
    if is_repeat(wording, between, words.split(second.change.text)) { found.push(later) }
  }

  found
}

fn count_before(all: [Word], position: Size) -> Size {
  proved require are_ascending(all)
  claim is_count_before(all, position, result)

  all.partition_point(word => word.start < position)
}

// Returns whether the first new wording ends with words or marks that the second begins with.
//
// `between` is what the original has between the two, which is nothing if they meet. Otherwise they
// only repeat if both wordings have it too, because then the diff could have put the addition on
// either side of it. Adding "b" to "a, c" is ", b" before the comma, or "b," after it.
fn is_repeat(first: [Word], between: [Word], second: [Word]) -> Bool {
  claim result == doubling.share_an_addition(first, between, second)

  if between.size > second.size { return false }
  keeps_breaks = between.any(word => word.is_paragraph_break())
  ending = texts(first + between, keeps_breaks)
  beginning = texts(between + second, keeps_breaks)
  spec a = doubling.compared(first, keeps_breaks)
  spec b = doubling.compared(between, keeps_breaks)
  spec c = doubling.compared(second, keeps_breaks)
  prove b.size == between.size
  prove ending.map(it => it.bytes) == a + b
  prove beginning.map(it => it.bytes) == b + c
  for size in max(2 * between.size, 1)..=min(ending.size, beginning.size) {
    invariant every added in 0..size - 2 * between.size { not doubling.share(added, a, b, c) }

    proof joined_ends(size - 2 * between.size, a, b, c)
    prove (ending.last_items(size) == beginning.first_items(size))
      == ((a + b)[a.size + b.size - size..] == (b + c)[..size])
    if ending.last_items(size) == beginning.first_items(size) { return true }
  }

  false
}

// Paragraph breaks are all alike, however many blank lines they have.
fn texts(all: [Word], keeps_breaks: Bool) -> List<Text> {
  claim result.map(it => it.bytes) == doubling.compared(all, keeps_breaks)

  kept = all.filter(word => keeps_breaks or not word.is_paragraph_break())
  kept.map(word => if word.is_paragraph_break() { "\n" } else { "{word.text}" })
}
