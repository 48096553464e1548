// Shows a proposal inside its paragraph, as that reads with the other choices made so far.
import unicode
import ./review { Review }
import ./wording

// `adopted` is the text of another proposal, which has been accepted.
pub type Role = plain | adopted | removed | added

pub data Piece { role: Role, text: Text }

// A text with no blank lines is all one paragraph. Showing only this much of it on each side of a
// change, which is several screens, keeps the keys quick.
const max_context_bytes = 8000

pub fn around(state: Review, index: Size) -> List<Piece> {
  original = state.original.value[..]
  change = state.change(index)
  before = original[..change.start].last_bytes(max_context_bytes)
  after = original[change.end..].first_bytes(max_context_bytes)

  // A change that takes in a paragraph break is shown with the text on both sides of that.
  start = change.start - before.size + paragraph_start(before)
  end = change.end + paragraph_end(after)

  var pieces = List<Piece>()
  if start > 0 and start == change.start - before.size { add(edit pieces, :plain, "…") }
  add_context(edit pieces, state, index, :before, start, change.start)
  is_spacing = wording.is_about_spacing(original, change)
  add(edit pieces, :removed, marked(wording.removed(original, change), is_spacing))
  add(edit pieces, :added, marked(change.text, is_spacing))
  add_context(edit pieces, state, index, :after, change.end, end)
  if end < original.size and end == change.end + after.size { add(edit pieces, :plain, "…") }
  pieces
}

// Returns the position after the last blank line, or 0.
fn paragraph_start(text: Str) -> Size {
  var end = text.find_last('\n') else return 0
  while text[..end].find_last('\n') is some(previous) {
    if text[previous..end].is_blank() { return end + 1 }
    end = previous
  }

  0
}

// Returns the position of the line ending before the first blank line, or the text's size.
fn paragraph_end(text: Str) -> Size {
  var start = text.find('\n') else return text.size
  while text[start + 1..].find('\n') is some(size) {
    if text[start + 1..start + 1 + size].is_blank() { return text[..start].trim_suffix("\r").size }
    start += size + 1
  }

  text.size
}

type Side = before | after

// Adds the original from `start` up to `end`, with the accepted proposals that reach into it. The
// rivals of the one that's shown are left out, since it would replace them.
fn add_context(
  edit pieces: List<Piece>,
  state: Review,
  shown: Size,
  side: Side,
  start: Size,
  end: Size,
) {
  original = state.original.value[..]
  var at = start
  for index, choice in state.choices {
    if choice is not :accepted or index == shown or state.is_blocked_by(shown, index) { continue }
    change = state.change(index)
    if (index < shown) != (side is :before) or change.end < start or change.start > end { continue }
    if change.start > at { add(edit pieces, :plain, flowed(original, at, change.start)) }
    add(edit pieces, :adopted, change.text)
    at = min(change.end, end)
  }

  add(edit pieces, :plain, flowed(original, at, end))
}

// Returns this part of the original with its wrapped lines joined. They'd be ragged if they were
// wrapped again at the screen's width.
fn flowed(original: Str, start: Size, end: Size) -> Text {
  var text = "", at = start
  while original[at..end].find('\n') is some(size) {
    line = original[at..at + size]
    text.add(if is_wrap(original, at + size) { line.trim_suffix("\r") + " " } else { line + "\n" })
    at += size + 1
  }

  text + original[at..end]
}

// Guesses whether an editor put in the line break at this position. Such a line is about as wide
// as a page, and the next isn't blank, indented or an item of a list.
fn is_wrap(original: Str, position: Size) -> Bool {
  before = original[..position].last_bytes(500)
  line = before.cut_last('\n').1 else before
  (next, _) = original.decode_char(position + 1) else return false
  50 <= line.char_count() <= 120 and unicode.is_letter(next)
}

fn add(edit pieces: List<Piece>, role: Role, text: Str) {
  if not text.is_empty() { pieces.push(Piece { role, text }) }
}

// Keeps the line breaks, and marks each of them.
fn marked(text: Str, shows_spaces: Bool) -> Text {
  lines = text.replace("\r\n", "\n").split('\n').map(line => wording.visible(line, shows_spaces))
  lines.join("¶\n")
}
