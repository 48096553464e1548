// Tells whether two proposals would run words together, as closing up "10 %" and spelling out the
// "%" would.
import ./assembly
import ./changes { Change }
import ./words { Word }

// One mark can join two words, as in "2020,15", but no more can.
pub const max_words_between = 1

// `first` is the earlier in the queue.
pub fn run_words_together(original: Str, old_words: [Word], first: Change, second: Change) -> Bool {
  (start, end) = surroundings(original, old_words, first.start, max(first.end, second.end))
  text = original[start..end]
  moved = [first.relative_to(start), second.relative_to(start)]
  together = lost_words(text, moved)
  if together == 0 { return false }

  // Moving the stop in "a .b" is two proposals, and one of them gives "a.b" by itself. What it
  // loses isn't the pair's doing, whether or not the other undoes that.
  (by_first, by_second) = (lost_words(text, moved[..1]), lost_words(text, moved[1..]))
  not [by_first, by_second, by_first + by_second].has(together)
}

// Widens the range by the mark and the word on each side that it could be joined to.
fn surroundings(original: Str, old_words: [Word], start: Size, end: Size) -> (Size, Size) {
  reach = max_words_between + 1
  before = old_words.get(old_words.partition_point(word => word.start < start) - reach)
  after = old_words.get(old_words.partition_point(word => word.start < end) + reach - 1)
  (before?.start else 0, after?.end() else original.size)
}

// Returns how many fewer words the changed text has than the pieces that it's made of.
fn lost_words(text: Str, all: [Change]) -> Int {
  gained = all.sum(it => word_count(it.text) - word_count(text[it.start..it.end]))
  changed =
    assembly.assemble(text.bytes, all).text.into_text() else panic("no change splits a character")
  word_count(text) + gained - word_count(changed)
}

fn word_count(text: Str) -> Size {
  words.split(text).count(word => not word.is_paragraph_break())
}
