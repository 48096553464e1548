// Shows a proposal inside its paragraph, as that reads with the other choices made so far.
import unicode
import ./assembly { Assembly, assemble }
import ./plain_text { max_context_bytes, paragraph_end, paragraph_start }
import ./review { Review }
import ./wording
import ./words { spacing }

// `adopted` is the text of another proposal, which has been accepted.
pub type Role = plain | adopted | removed | added

pub data Piece { role: Role, text: Text }

pub fn around(state: Review, index: Size) -> List<Piece> {
  original = state.original.value[..]
  change = state.change(index)
  before = original[..change.start].last_bytes(max_context_bytes)
  after = original[change.end..].first_bytes(max_context_bytes)

  // A change that takes in a paragraph break is shown with the text on both sides of that.
  start = change.start - before.size + paragraph_start(before)
  end = change.end + paragraph_end(after)

  adopted = adopted_with(state, index)
  (offset, limit) = surroundings(state, adopted, start, end)
  near = adopted.filter(
    other => offset <= state.change(other).start and state.change(other).end <= limit
  )
  var all = near.map(other => state.change(other).relative_to(offset))
  without = assemble(original.bytes[offset..limit], all).text
  place = near.count(other => other < index)
  all.insert(place, change.relative_to(offset))
  made = assemble(original.bytes[offset..limit], all)
  (head, tail) = difference(made, place, without)
  (from, to) = (made.position(head), made.position(tail))
  removed = without[from..without.size - (made.text.size - to)]

  var pieces = List<Piece>()
  paragraph = Paragraph { original, start, end, offset, made }
  if start > 0 and start == change.start - before.size { add(edit pieces, :plain, "…") }
  paragraph.add_context(edit pieces, (0, head))
  is_spacing = wording.is_about_spacing(original, change)
  add(edit pieces, :removed, marked(removed.utf8_lossy(), is_spacing))
  add(edit pieces, :added, marked(made.text[from..to].utf8_lossy(), is_spacing))
  paragraph.add_context(edit pieces, (tail, made.draft.size))
  if end < original.size and end == change.end + after.size { add(edit pieces, :plain, "…") }
  pieces
}

// Returns the other accepted proposals. The rivals of the one that's shown are left out, since it
// would replace them.
fn adopted_with(state: Review, shown: Size) -> List<Size> {
  var found = List<Size>()
  for index, choice in state.choices {
    if choice is :accepted and index != shown and not state.is_blocked_by(shown, index) {
      found.push(index)
    }
  }

  found
}

// Widens the range until it reaches into a word that stays on each side. Nothing beyond those has a
// say in its spacing, so a long document needn't be assembled at every key.
fn surroundings(state: Review, adopted: [Size], start: Size, end: Size) -> (Size, Size) {
  original = state.original.value.bytes
  var first = into_word_before(original, start), last = into_word_after(original, end)
  for index in reverse adopted {
    change = state.change(index)
    if change.start <= first < change.end { first = into_word_before(original, change.start) }
  }

  for index in adopted {
    change = state.change(index)
    if change.start < last <= change.end { last = into_word_after(original, change.end) }
  }

  (first, last)
}

fn into_word_before(text: [u8], at: Size) -> Size {
  max(text[..at].trim_end_chars(spacing).size - 1, 0)
}

fn into_word_after(text: [u8], at: Size) -> Size { min(text.skip(at, spacing) + 1, text.size) }

// Returns the range of the draft that would differ without the change at `index`. That's its new
// wording, and the spacing on either side if the change has a say in which is kept.
fn difference(made: Assembly, index: Size, without: [u8]) -> (Size, Size) {
  own = made.parts.first_where(part => part.index == index) else panic("each change has a part")
  var head = own.at, tail = own.at + own.change.text.size
  if not without.starts_with(made.text[..made.position(head)]) {
    head = made.draft[..head].trim_end_chars(spacing).size
  }

  if not without[made.position(head)..].ends_with(made.text[made.position(tail)..]) {
    tail = made.draft.skip(tail, spacing)
  }

  (head, tail)
}

// Shows the original from `start` up to `end`, as `made` has it. That begins at `offset`.
type Paragraph { original: Str, start: Size, end: Size, offset: Size, made: read Assembly }

// Adds as much of the paragraph, with the changes that reach into it, as is in this range of the
// draft.
fn Paragraph.add_context(self, edit pieces: List<Piece>, range: (Size, Size)) {
  // These are a position in the original, and what to add to it for the one in the draft.
  var at = @start, shift = -@offset
  for part in @made.parts {
    (part_start, part_end) = (part.change.start + @offset, part.change.end + @offset)
    if part_start > @end { break }
    if part_end >= @start {
      @add_original(edit pieces, range, at, part_start, shift)
      (start, end) = @shown(range, part.at, part.at + part.change.text.size)
      add(edit pieces, :adopted, @made.draft[start..end].utf8_lossy())
      at = part_end
    }

    shift = part.at + part.change.text.size - part_end
  }

  @add_original(edit pieces, range, at, @end, shift)
}

fn Paragraph.add_original(
  self,
  edit pieces: List<Piece>,
  range: (Size, Size),
  from: Size,
  to: Size,
  shift: Int,
) {
  (start, end) = @shown(range, from + shift, to + shift)
  if start < end {
    add(edit pieces, :plain, flowed(@original, start - shift, end - shift))
  }
}

// Narrows a stretch of the draft to what's in the range, and in the report.
fn Paragraph.shown(self, range: (Size, Size), start: Int, end: Int) -> (Size, Size) {
  @made.kept(start.clamp(range.0, range.1), end.clamp(range.0, range.1))
}

// Returns this part of the original with its wrapped lines joined. They'd be ragged if they were
// wrapped again at the screen's width.
fn flowed(original: Str, start: Size, end: Size) -> Text {
  var text = "", at = start
  while original[at..end].find('\n') is some(size) {
    line = original[at..at + size]
    text.add(if is_wrap(original, at + size) { line.trim_suffix("\r") + " " } else { line + "\n" })
    at += size + 1
  }

  text + original[at..end]
}

// Guesses whether an editor put in the line break at this position. Such a line is about as wide
// as a page, and the next isn't blank, indented or an item of a list.
fn is_wrap(original: Str, position: Size) -> Bool {
  before = original[..position].last_bytes(500)
  line = before.cut_last('\n').1 else before
  (next, _) = original.decode_char(position + 1) else return false
  50 <= line.char_count() <= 120 and unicode.is_letter(next)
}

fn add(edit pieces: List<Piece>, role: Role, text: Str) {
  if not text.is_empty() { pieces.push(Piece { role, text }) }
}

// Keeps the line breaks, and marks each of them.
fn marked(text: Str, shows_spaces: Bool) -> Text {
  lines = text.replace("\r\n", "\n").split('\n').map(line => wording.visible(line, shows_spaces))
  lines.join("¶\n")
}
