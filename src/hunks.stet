// Finds the runs of words that differ between the original and a copy.
import diff
import ./words { Word }

// The original's words from `start` up to `end` became the copy's from `new_start` up to `new_end`.
pub data Hunk { start: Size, end: Size, new_start: Size, new_end: Size }

// Returns the hunks in order, with at least one unchanged word between any two.
pub fn find(original: [Word], edited: [Word]) -> List<Hunk> {
  var hunks = List<Hunk>(), start: Size = 0, new_start: Size = 0
  for item in diff.items(original.map(word => word.text), edited.map(word => word.text)) {
    :same(end, new_end) = item else continue
    if start < end or new_start < new_end { hunks.push(Hunk { start, end, new_start, new_end }) }
    (start, new_start) = (end + 1, new_end + 1)
  }

  if start < original.size or new_start < edited.size {
    hunks.push(Hunk { start, end: original.size, new_start, new_end: edited.size })
  }

  hunks
}
