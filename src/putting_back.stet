// Finds the accepted proposals that the author undoes by typing beside them. A cut has no wording
// to type over, but with its words back, it would be wrong to tell a colleague that it was used.
import ./changes { Change }
import ./layout { Layout, Placed }
import ./pairing
import ./plain_text
import ./words { Word, spacing }

// Returns the proposal of which this change to the report puts back the most, if it does any.
pub fn put_back(original: Str, laid: Layout, change: Change) -> Size? {
  counts = laid.placed
    .filter(it => meets(laid.text, it, change))
    .map(it => { (count_put_back(original, laid.text, it, change), it.index) })

  (count, index) = try counts.max()
  if count > 0 { index } else { none }
}

fn meets(report: Str, accepted: Placed, change: Change) -> Bool {
  start = min(accepted.end, change.end)
  end = max(start, max(accepted.start, change.start))
  report.skip(start, spacing) >= end and report[start..end].count("\n") < 2
}

// Returns 0 if the words that are back may be there by chance.
fn count_put_back(original: Str, report: Str, accepted: Placed, change: Change) -> Size {
  removed = original[accepted.change.start..accepted.change.end]
  if removed.is_blank() {
    is_parted = (change.start == accepted.start and change.text.trim_start() != change.text)
      or (change.end == accepted.start and change.text.trim_end() != change.text)
    return if accepted.change.text.is_empty() and is_parted { 1 } else { 0 }
  }

  typed = change.text.trim()
  replaced = words_led_by_letter_or_digit(report[change.start..change.end])
  (old_words, new_words) =
    (words_led_by_letter_or_digit(removed), words_led_by_letter_or_digit(typed))
  if old_words.is_empty() or new_words.is_empty() {
    is_end = removed.trim().starts_with(typed) or removed.trim().ends_with(typed)
    return if change.is_insertion() and is_end { words.split(typed).size } else { 0 }
  }

  shared = pairing.equal_words(old_words, new_words).size
  is_back = if accepted.change.text.is_blank() {
    shared == old_words.size
      or (new_words.size > replaced.size and 2 * shared > min(old_words.size, new_words.size))
  } else {
    change.is_insertion() and shared == new_words.size
  }

  if is_back { shared } else { 0 }
}

// A word such as "_Staff_" isn't among them, though it counts toward a move in moves.stet.
fn words_led_by_letter_or_digit(text: Str) -> List<Word> {
  words.split(text).filter(word => not word.is_mark())
}

// Returns each run of accepted proposals that together change nothing. Where words repeat, what
// she puts back can be found some way from where it was cut.
pub fn idle_runs(original: Str, laid: Layout) -> List<List<Size>> {
  (before, after) = (original.bytes, laid.text.bytes)
  var found = List<List<Size>>()
  for at, first in laid.placed {
    // The spacing on both sides is compared too, since a cut may have left its own to another.
    start = before[..first.change.start].trim_end_chars(spacing).size
    new_start = after[..first.start].trim_end_chars(spacing).size
    same = plain_text.equal_leading_bytes(before[start..], after[new_start..])
    for count, last in laid.placed[at..] {
      size = before.skip(last.change.end, spacing) - start
      if size > same { break }
      if size == after.skip(last.end, spacing) - new_start {
        found.push(laid.placed[at..at + count + 1].map(it => it.index))
        break
      }
    }
  }

  found
}
