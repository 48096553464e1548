// Finds the pairs of proposals that can't both be accepted.
part proofs/rivals

import ./changes { collide }
import ./doubling
import ./joins
import ./repeats
import ./review { Proposal }
import ./words { Word }

// Whether each proposal lists just the earlier ones that it clashes with.
pub spec fn are_all_found(original: Str, old_words: [Word], proposals: [Proposal]) -> Bool {
  every later in 0..proposals.size {
    every earlier in 0..later {
      proposals[later].rivals.has(earlier)
        == must_clash(original, old_words, proposals[earlier], proposals[later])
    }
  }
}

pub spec fn must_clash(
  original: Str,
  old_words: [Word],
  first: Proposal,
  second: Proposal,
) -> Bool {
  collide(original.bytes, first.change, second.change)
    or doubling.is_repeat(old_words, first, second)
    or is_join(original, old_words, first, second)
}

spec fn is_join(original: Str, old_words: [Word], first: Proposal, second: Proposal) -> Bool {
  between = doubling.lying_between(old_words, first.change.end, second.change.start)
  not doubling.share_a_reviewer(first, second)
    and between.size <= joins.max_words_between
    and joins.run_words_together(original, old_words, first.change, second.change) returns _
    and joins.run_words_together(original, old_words, first.change, second.change)
}

// Fills in each proposal's `rivals`. The proposals have to be in the order of the document.
pub fn mark(original: Str, edit proposals: [Proposal]) {
  proved require review.are_in_order(proposals)
    and every proposal in proposals { proposal.rivals.is_empty() }
  claim every i in 0..proposals.size { is_same_edit(proposals[i], (old proposals)[i]) }
  claim are_all_found(original, words.split(original), proposals)

  old_words = words.split(original)
  for earlier in 0..proposals.size {
    invariant are_marked(original, old_words, proposals, old proposals, earlier)

    spec before = proposals
    found = later_rivals(original, old_words, proposals, earlier)
    for done, later in found {
      invariant every i in 0..proposals.size {
        every j in 0..i {
          proposals[i].rivals.has(j)
            == (before[i].rivals.has(j) or (j == earlier and found[..done].has(i)))
        }
      }

      proposals[later].rivals.push(earlier)
    }
  }
}

pub spec fn is_same_edit(a: Proposal, b: Proposal) -> Bool {
  a.change == b.change and a.reviewers == b.reviewers and a.is_mine == b.is_mine
}

fn later_rivals(
  original: Str,
  old_words: [Word],
  proposals: [Proposal],
  index: Size,
) -> List<Size> {
  proved require review.are_in_order(proposals) and repeats.are_ascending(old_words)
  claim every later in index + 1..proposals.size {
    result.has(later) == must_clash(original, old_words, proposals[index], proposals[later])
  }

  first = proposals[index]
  wording = words.split(first.change.text)
  old_wording = repeats.words_in(old_words, first.change.start, first.change.end)
  var found = List<Size>()
  for later in index + 1..proposals.size {
    invariant every other in found { other < later }
    invariant every other in index + 1..later {
      found.has(other) == must_clash(original, old_words, first, proposals[other])
    }

    second = proposals[later]
    if collide(original.bytes, first.change, second.change) {
      found.push(later)
      continue
    }

    between = repeats.words_in(old_words, first.change.end, second.change.start)
    may_join = between.size <= joins.max_words_between
    if not may_join and between.size > max(wording.size, old_wording.size) {
      prove every other in proposals[later..] {
        not must_clash(original, old_words, first, other)
      } by {
        too_far(original, old_words, first, second.change.start, other)
      }

      break
    }

    // If one colleague made both, then what they give is in that copy, and was meant.
    if first.reviewers.any(name => second.reviewers.has(name)) { continue }

    // The author may repeat herself too. But two of hers can be from different boxes, and run words
    // together that she never saw so.
    are_mine = first.is_mine and second.is_mine
    if (not are_mine and repeats.is_repeat(old_words, first.change, second.change))
        or (may_join
          and joins.run_words_together(original, old_words, first.change, second.change)) {
      found.push(later)
    }
  }

  found
}
