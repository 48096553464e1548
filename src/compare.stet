// Turns one edited copy into changes to the original.
import ./changes { Change }
import ./hunks
import ./words { Word, spacing }

const byte_order_mark = "\u{feff}"

// Returns the changes in order. No two of them touch, and making them all gives the copy.
pub fn changes(original: Str, edited_copy: Str) -> List<Change> {
  edited = in_style_of(original, edited_copy)
  old_words = words.split(original)
  new_words = words.split(edited)
  var found = List<Change>(), pending = Deque<hunks.Hunk>()
  for hunk in hunks.find(old_words, new_words) { pending.push_back(hunk) }

  // Each round compares what lies between one unchanged word and the next, which may be a hunk or
  // only spacing.
  var next: Size = 0, new_next: Size = 0
  while next <= old_words.size {
    var kept = next, new_kept = new_next
    if pending.first() is some(hunk) and hunk.start == next {
      (kept, new_kept) = (hunk.end, hunk.new_end)
      _ = pending.pop_front()
    }

    (start, before) = gap(original, old_words, next, kept)
    (_, after) = gap(edited, new_words, new_next, new_kept)
    if before != after { found.push(trimmed(start, before, after)) }
    (next, new_next) = (kept + 1, new_kept + 1)
  }

  found
}

// Gives the copy the original's line endings and byte-order mark, which a colleague's editor may
// have changed unasked. If the original has both kinds of line ending, the copy keeps its own.
fn in_style_of(original: Str, edited: Str) -> Text {
  mark = if original.starts_with(byte_order_mark) { byte_order_mark } else { "" }
  text = mark + edited.trim_prefix(byte_order_mark)
  crlf_count = original.count("\r\n")
  if crlf_count == 0 { return text.replace("\r\n", "\n") }
  if crlf_count < original.count("\n") { return text }
  text.replace("\r\n", "\n").replace("\n", "\r\n")
}

// Returns the position and the text of the words from `first` up to `end`, with the spacing on
// both sides.
fn gap(text: Str, all: [Word], first: Size, end: Size) -> (Size, Str) {
  start = if first == 0 { 0 } else { all[first - 1].end() }
  (start, text[start..if end == all.size { text.size } else { all[end].start }])
}

// Leaves out the spacing that both versions start or end with.
fn trimmed(start: Size, before: Str, after: Str) -> Change {
  // Where one space could count at either end, deleted words take the one before them. That way
  // the deletion of a sentence's last word doesn't overlap that of the word before it.
  is_end_first = after.is_blank() and not after.has('\n')
  var lead = shared_lead(before, after), trail = shared_trail(before, after)
  if lead + trail > min(before.size, after.size) {
    if is_end_first { lead = 0 } else { trail = 0 }
  }

  Change {
    start: start + lead,
    end: start + before.size - trail,
    text: after[lead..after.size - trail],
  }
}

fn shared_lead(a: Str, b: Str) -> Size {
  lead = a[..a.skip(0, spacing)]
  if lead == b[..b.skip(0, spacing)] { lead.size } else { 0 }
}

fn shared_trail(a: Str, b: Str) -> Size {
  trail = a[a.trim_end().size..]
  if trail == b[b.trim_end().size..] { trail.size } else { 0 }
}
