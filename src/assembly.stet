// Makes the accepted changes, some of which may share spacing.
//
// A cut whose spacing is shared takes only its words, and so leaves a seam, where the spacing from
// before them meets the spacing from after. Just one of those is kept.
import ./changes { Change, applied, are_apart }
import ./plain_text { byte_order_mark }
import ./words { spacing }

// What's made of the change at `index`. Its text is at the position `at` in the draft.
pub data Part { index: Size, change: Change, is_seam: Bool, at: Size = 0 }

// `draft` is the original with the parts made, and `text` is that without the surplus spacing.
pub data Assembly { parts: List<Part>, draft: List<u8>, surplus: List<Change>, text: List<u8> }

// Whether the changes are in order, and any two that overlap share only spacing.
pub spec fn go_together(original: [u8], all: [Change]) -> Bool {
  every i in 0..all.size {
    every j in 0..i {
      all[j].is_no_later_than(all[i]) and not changes.collide(original, all[j], all[i])
    }
  }
}

// Whether it's the whole change, or else a cut that overlaps another and leaves only some spacing.
spec fn is_part_of(original: [u8], all: [Change], part: Part) -> Bool {
  if part.index >= all.size { return false }
  (whole, made) = (all[part.index], part.change)
  if not part.is_seam { return made == whole }
  made.text == whole.text
    and whole.text.is_empty()
    and whole.start <= made.start
    and made.end <= whole.end
    and are_spacing(original, whole.start, made.start)
    and are_spacing(original, made.end, whole.end)
    and any other in 0..all.size { other != part.index and all[other].overlaps(whole) }
}

// Whether it only deletes spacing, with no word or mark between that and the seam.
spec fn is_spacing_at(draft: [u8], deletion: Change, seam: Int) -> Bool {
  deletion.text.is_empty()
    and are_spacing(draft, min(deletion.start, seam), max(deletion.end, seam))
}

spec fn are_spacing(text: [u8], start: Int, end: Int) -> Bool {
  0 <= start and end <= text.size and every at in start..end { spacing.has(text[at]) }
}

// How much longer these parts make the text.
spec fn growth_of(parts: [Part]) -> Int {
  parts.sum(part => part.change.text.size - (part.change.end - part.change.start))
}

// The changes have to go together.
pub fn assemble(original: [u8], all: [Change]) -> Assembly {
  require all.all(change => change.end <= original.size)
  claim if are_apart(all) { result.text == applied(original, all, original.size) }

  // Each change is made once, and no word or mark is left that it removes.
  claim result.parts.size == all.size and every index in 0..all.size {
    any part in result.parts { part.index == index }
  }

  claim if go_together(original, all) {
    every part in result.parts { is_part_of(original, all, part) }
  }

  claim result.draft == applied(original, result.parts.map(part => part.change), original.size)

  // After that, nothing is lost but spacing at the seams.
  claim result.text == applied(result.draft, result.surplus, result.draft.size)
  claim every deletion in result.surplus {
    any part in result.parts {
      part.is_seam and is_spacing_at(result.draft, deletion, part.at)
    }
  }

  claim every i in 0..result.parts.size {
    result.parts[i].at == result.parts[i].change.start + growth_of(result.parts[..i])
  }

  var parts = List.filled_by(all.size, index => part_at(original, all, index))

  // An addition that was inside a cut may now come before it.
  spec unsorted = parts
  parts.sort_by(part => (part.change.start, part.change.end))
  prove if are_apart(all) { parts == unsorted }

  var growth = 0
  for done, edit part in parts {
    invariant growth == growth_of(parts[..done])

    part.at = part.change.start + growth
    growth += part.change.text.size - (part.change.end - part.change.start)
  }

  prove if are_apart(all) { parts.map(part => part.change) == all }
  draft = changes.apply(original, parts.map(part => part.change))
  surplus = surplus_spacing(draft, parts.filter(part => part.is_seam).map(part => part.at))
  prove if are_apart(all) { surplus.is_empty() }
  Assembly { text: changes.apply(draft, surplus), parts, draft, surplus }
}

// Returns the position in the text of this position in the draft.
pub fn Assembly.position(self, at: Size) -> Size {
  at - @surplus.sum(it => at.clamp(it.start, it.end) - it.start)
}

// Narrows a range of the draft, which has no seam inside it, to what's in the text.
pub fn Assembly.kept(self, start: Size, end: Size) -> (Size, Size) {
  first = @surplus.first_where(it => it.start <= start < it.end)?.end else start
  last = @surplus.first_where(it => it.start < end <= it.end)?.start else end
  (first, max(first, last))
}

// A cut leaves its spacing to an addition inside it, or to the cut before it. With an addition at
// each end of one spacing, that stays between them, though both cuts took it.
fn part_at(original: [u8], all: [Change], index: Size) -> Part {
  claim result.index == index
  claim if go_together(original, all) { is_part_of(original, all, result) }
  claim if are_apart(all) { result.change == all[index] and not result.is_seam }

  var change = copy all[index]
  if all.get(index + 1) is some(next) and next.is_insertion() and next.start < change.end {
    if spacing.has(original[next.start]) {
      change.end = next.start
    } else {
      change.start = next.start
    }
  } else if index > 0 and not change.is_insertion() {
    change.start = max(change.start, all[index - 1].end)
  }

  Part { index, is_seam: change != all[index], change }
}

// Returns the deletions that leave one spacing wherever several come together at the seams.
fn surplus_spacing(draft: [u8], seams: [Size]) -> List<Change> {
  claim every deletion in result {
    any seam in seams { is_spacing_at(draft, deletion, seam) }
  }

  var found = List<Change>()
  for run in seams.chunks_by(seam => draft.skip(seam, spacing)) {
    (start, end) = (draft[..run[0]].trim_end_chars(spacing).size, draft.skip(run[0], spacing))
    (kept_start, kept_end) = kept_spacing(draft, [start] + run + [end])
    found.push(Change { start, end: kept_start, text: "" })
    found.push(Change { start: kept_end, end, text: "" })
  }

  found
}

// Of the spacings that lie between each bound and the next, returns the one to keep.
fn kept_spacing(draft: [u8], bounds: [Size]) -> (Size, Size) {
  spacings = List.filled_by(bounds.size - 1, i => (bounds[i], bounds[i + 1]))
  (first, last) = (spacings[0], spacings[spacings.size - 1])
  if first.0 == 0 or draft[..first.0] == byte_order_mark.bytes { return first }
  if last.1 == draft.size { return last }
  spacings.min_by(((start, end)) => Int(kind_of(draft[start..end]))) else panic("there's a first")
}

// The one that's listed first is kept, or in a tie the earlier.
type Kind = paragraph_break | nothing | line_break | other

fn kind_of(text: [u8]) -> Kind {
  match text.count(byte => byte == '\n') {
    0 => if text.is_empty() { :nothing } else { :other }
    1 => :line_break
    else => :paragraph_break
  }
}
