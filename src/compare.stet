// Turns one edited copy into changes to the original.
import ./changes { Change, applied, are_apart }
import ./hunks
import ./plain_text { byte_order_mark }
import ./words { spacing }

// Returns the changes that turn the original into the copy.
pub fn changes(original: Str, edited_copy: Str) -> List<Change> {
  claim are_apart(result) and every change in result { change.end <= original.size }
  claim applied(original.bytes, result, original.size) == in_style_of(original, edited_copy).bytes

  exactly(original, in_style_of(original, edited_copy), [])
}

// As `changes`, but takes the edited text as it is. Where there's a choice, the changes stay clear
// of the `intact` ranges of the original, which have to be in order.
pub fn exactly(original: Str, edited: Str, intact: [(Size, Size)]) -> List<Change> {
  claim are_apart(result) and every change in result { change.end <= original.size }
  claim applied(original.bytes, result, original.size) == edited.bytes

  old_words = words.split(original)
  new_words = words.split(edited)
  var found = List<Change>(), at: Size = 0, new_at: Size = 0

  // Each round compares what lies between one unchanged word and the next, which may be a hunk or
  // only spacing.
  for (index, new_index) in hunks.unchanged(old_words, new_words, intact) {
    invariant applied(original.bytes, found, at) == edited.bytes[..new_at]

    (word, new_word) = (old_words[index], new_words[new_index])

    // Nothing is proved of the diff. If it paired two different words, they'd just be one change.
    if word.text != new_word.text { continue }
    add_change(edit found, original, at, word.start, edited[new_at..new_word.start])
    (at, new_at) = (word.end(), new_word.end())
  }

  add_change(edit found, original, at, original.size, edited[new_at..])
  found
}

// Adds the change, if one is needed, that turns the original from `start` up to `end` into `after`.
fn add_change(edit found: List<Change>, original: Str, start: Size, end: Size, after: Str) {
  proved require are_apart(found) and every change in found { change.end < start }
  claim start <= end <= original.size
  claim are_apart(found) and every change in found { change.end <= end }
  claim applied(original.bytes, found, end)
    == applied(original.bytes, old found, start) + after.bytes

  before = original[start..end]
  if before != after { found.push(trimmed(start, before, after)) }
}

spec fn is_plain(text: [u8]) -> Bool {
  not text.has('\r') and not text.starts_with(byte_order_mark.bytes)
}

// Gives the copy the original's line endings and byte-order mark, which a colleague's editor may
// have changed unasked. If the original has both kinds of line ending, the copy keeps its own.
pub fn in_style_of(original: Str, edited: Str) -> Text {
  claim if is_plain(original.bytes) and is_plain(edited.bytes) { result == edited }

  mark = if original.starts_with(byte_order_mark) { byte_order_mark } else { "" }
  text = mark + edited.trim_prefix(byte_order_mark)
  crlf_count = original.count("\r\n")
  if crlf_count == 0 { return text.replace("\r\n", "\n") }
  if crlf_count < original.count("\n") { return text }
  text.replace("\r\n", "\n").replace("\n", "\r\n")
}

// Leaves out the spacing that both versions start or end with.
fn trimmed(start: Size, before: Str, after: Str) -> Change {
  claim start <= result.start and result.end <= start + before.size
  claim before.bytes[..result.start - start]
      + result.text.bytes
      + before.bytes[result.end - start..]
    == after.bytes

  // Where one space could count at either end, deleted words take the one before them. That way
  // the deletion of a sentence's last word doesn't overlap that of the word before it.
  is_end_first = after.is_blank() and not after.has('\n')
  var lead = equal_leading_spacing(before, after), trail = equal_trailing_spacing(before, after)
  if lead + trail > min(before.size, after.size) {
    if is_end_first { lead = 0 } else { trail = 0 }
  }

  Change {
    start: start + lead,
    end: start + before.size - trail,
    text: after[lead..after.size - trail],
  }
}

// These return the size of the spacing at that end, or 0 unless all of it is the same in both.
fn equal_leading_spacing(a: Str, b: Str) -> Size {
  lead = a[..a.skip(0, spacing)]
  if lead == b[..b.skip(0, spacing)] { lead.size } else { 0 }
}

fn equal_trailing_spacing(a: Str, b: Str) -> Size {
  trail = a[a.trim_end().size..]
  if trail == b[b.trim_end().size..] { trail.size } else { 0 }
}
