// A change to the original, and what it means for two of them to overlap.
import ./words { spacing }

// Replaces the original's bytes from `start` up to `end` with `text`. An insertion has
// `start == end`, and a deletion has no text.
pub data Change { start: Size, end: Size, text: Text } where start <= end

pub fn Change.is_insertion(self) -> Bool { @start == @end }

// Returns the same change, to the part of the original that starts at `offset`.
pub fn Change.relative_to(self, offset: Size) -> Change {
  Change { ..self, start: @start - offset, end: @end - offset }
}

pub spec fn Change.covers(self, position: Int) -> Bool { @start <= position < @end }

// Returns whether the two change the same text, or insert at the same place. Changes that only
// touch don't overlap, so one colleague's spelling can go with another's comma after it.
pub fn Change.overlaps(self, other: Change) -> Bool {
  (@start < other.end and other.start < @end) or (@start == other.start and @end == other.end)
}

// Returns whether the two can both be made although they overlap. `first` is a cut, and `second` is
// a cut that takes the same spacing, or an addition between the first's words and its spacing.
pub fn share_only_spacing(original: [u8], first: Change, second: Change) -> Bool {
  claim if result {
    first.start < second.start
      and first.text.is_empty()
      and (second.text.is_empty() or second.is_insertion())
      and every at in second.start..min(first.end, second.end) { spacing.has(original[at]) }
  }

  if not is_cut(original, first) or not first.start < second.start < first.end { return false }
  (before, after) = (original[first.start..second.start], original[second.start..first.end])
  if not second.is_insertion() { return is_cut(original, second) and is_spacing(after) }
  added = second.text.bytes
  if is_spacing(added) { return false }

  // The addition needs spacing of its own on the side toward the cut's words.
  (is_spacing(before) and not spacing.has(after[0]) and spacing.has(added[added.size - 1]))
    or (is_spacing(after) and not spacing.has(before[before.size - 1]) and spacing.has(added[0]))
}

// Returns whether it removes words with the spacing on one side of them, and puts nothing there.
fn is_cut(original: [u8], change: Change) -> Bool {
  change.text.is_empty()
    and change.start < change.end <= original.size
    and spacing.has(original[change.start]) != spacing.has(original[change.end - 1])
}

fn is_spacing(text: [u8]) -> Bool { text.all(byte => spacing.has(byte)) }

// Whether the two can't both be made, since they overlap in more than spacing. `first` is the
// earlier in the queue.
pub fn collide(original: [u8], first: Change, second: Change) -> Bool {
  first.overlaps(second) and not share_only_spacing(original, first, second)
}

// The order of the document. An insertion comes before a change to the word that it precedes.
pub fn Change.is_no_later_than(self, other: Change) -> Bool {
  @start < other.start or (@start == other.start and @end <= other.end)
}

// The order of the queue, in which two changes to the same text go by their wording.
pub fn Change.sort_key(self) -> (Size, Size, Str) { (@start, @end, @text) }

// Whether the changes are in order, with some of the original between any two.
pub spec fn are_apart(all: [Change]) -> Bool {
  every i in 0..all.size {
    every j in 0..i { all[j].end < all[i].start }
  }
}

// The original up to `end`, with all these changes made.
pub spec fn applied(original: [u8], all: [Change], end: Int) -> [u8] {
  if not 0 <= end <= original.size { return [] }
  last = all.last() else return original[..end]
  if last.end > end { return [] }
  applied(original, all[..all.size - 1], last.start) + last.text.bytes + original[last.end..end]
}

// The changes have to be in order, and none may overlap another.
pub fn apply(original: [u8], all: [Change]) -> List<u8> {
  claim result == applied(original, all, original.size)

  var text = List<u8>(), copied: Size = 0
  for index, change in all {
    invariant every end in copied..=original.size {
      applied(original, all[..index], end) == text + original[copied..end]
    }

    text.extend(original[copied..change.start])
    text.extend(change.text)
    copied = change.end
  }

  text.extend(original[copied..])
  text
}

pub proof fn what_overlaps(a: Change, b: Change, position: Int) {
  claim a.overlaps(b) == b.overlaps(a)
  claim if a.covers(position) and b.covers(position) { a.overlaps(b) }
  claim if a.is_insertion() and b.is_insertion() { a.overlaps(b) == (a.start == b.start) }
  claim if a.is_insertion() and b.start < a.start < b.end { a.overlaps(b) }

  // Changes that share no text never overlap. Two that share only a space do, but may not collide.
  claim if a.end <= b.start and a.start < b.end { not a.overlaps(b) }
}
