// All that's only for folders which older versions wrote. Their records differ in two ways:
// - They knew fewer kinds of clash, so they may have accepted two proposals that clash today.
// - They didn't record the saved files by name.
import ./notes
import ./queue
import ./record { Entry, Record }
import ./repeats
import ./review { Review }
import ./words

// Fewer kinds of clash. An entry's `knew_repeats` is false if it was kept by a version in which
// only overlaps clashed, and `knew_joins` if by one that let two proposals run words together.

// Marks the entry, so that a later run won't take it for an older version's.
pub fn as_of_today(take entry: Entry) -> Entry {
  Entry { ..entry, knew_repeats: true, knew_joins: true }
}

pub spec fn is_from_today(entry: Entry) -> Bool { entry.knew_joins }

// Returns whether it was accepted without a check for every kind of clash.
pub fn is_unchecked(entry: Entry) -> Bool { entry.choice is :accepted and not entry.knew_joins }

// Accepts these once all the other choices are made. They're given newest first, each with its
// proposal's index. Of two that clash, the newer wins if its version knew of that kind of clash,
// and otherwise the one that's earlier in the queue.
pub fn accept_unchecked(edit state: Review, all: [(Size, Entry)]) {
  claim state.original == old state.original and state.proposals == old state.proposals
  claim if all.is_empty() { state.choices == old state.choices }

  if all.is_empty() { return }
  statuses = queue.statuses(state)
  old_words = words.split(state.original.value)
  var kept = List<Unchecked>()
  for (index, entry) in all {
    is_outranked = kept.any(newer => outranks(state, old_words, newer, index))
    if not is_outranked and statuses[index] is not :ruled_out {
      kept.push(Unchecked { index, knew_repeats: entry.knew_repeats })
    }
  }

  for index in kept.map(it => it.index).sorted() { _ = state.choose(index, :accepted) }
}

data Unchecked { index: Size, knew_repeats: Bool }

fn outranks(state: Review, old_words: [words.Word], newer: Unchecked, index: Size) -> Bool {
  proved require repeats.are_ascending(old_words)

  if not state.are_rivals(newer.index, index) { return false }
  first = state.change(min(newer.index, index))
  second = state.change(max(newer.index, index))
  first.overlaps(second) or (newer.knew_repeats and repeats.is_repeat(old_words, first, second))
}

// Files with no names. In place of `files`, a record had `written`, with the fingerprint of any
// text that its version may have left in the folder. That stays until today's program first saves
// there.

// Returns the record without what's out of date in `written`. That can be told only as it's read,
// before a choice sets `needs_saving`.
pub fn upgraded(take saved: Record) -> Record {
  if saved.needs_saving or not has_unnamed_files(saved) { return saved }

  // The oldest versions didn't say what the last save held, so it can't be taken to be up to date.
  saved.needs_saving = saved.last_saved.is_empty()

  // The last save was complete, so it left no text of an earlier one.
  saved.written = saved.written.filter(it => saved.last_saved.has(it))
  saved
}

pub fn has_unnamed_files(saved: Record) -> Bool { not saved.written.is_empty() }

// Returns true only if these are sure to be the contents that were last saved as this reviewer's
// note, or with no reviewer, as the report.
pub fn is_as_saved(saved: Record, reviewer: Str?, contents: [u8]) -> Bool {
  // It can tell only if all its texts are from one save. Then a text's opening words show which
  // file it was for.
  saved.written.has(record.fingerprint(contents))
    and saved.written.all(it => saved.last_saved.has(it))
    and addressee(contents) == reviewer
}

// Returns none if the text doesn't begin as a note does.
fn addressee(text: [u8]) -> Str? {
  (name, some(_)) = (try text.strip_prefix(notes.greeting)).cut_bytes(notes.thanks) else return none
  name.utf8()
}

// Once a save has begun, `written` no longer says what's in the folder.
pub fn without_unnamed_files(take saved: Record) -> Record { Record { ..saved, written: [] } }
