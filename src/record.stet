// The choices as they're kept between runs. Each is filed under its change and not its place in the
// queue, so it still holds after another copy has come in.
//
// The calls of older.stet here and in folder.stet matter only if an older version wrote the record.
import codec
import json { Json }
import sha256
import ./changes { Change }
import ./older
import ./queue
import ./review { Choice, Proposal, Review }

// The choice about a colleague's proposal.
pub data Entry {
  change: Change,
  choice: Choice,
  knew_repeats: Bool = false,  // These two are only for older.stet.
  knew_joins: Bool = false,
}

// One of the author's own proposals. It's kept even while it's undecided, since no copy has it.
pub data Typed { change: Change, choice: Choice }

// `files` has the fingerprint that each report and note was last saved with, by its name, where
// that's certain.
pub data Record {
  original: Text,  // The fingerprint of the text that the changes apply to.
  entries: List<Entry> = [],
  written: List<Text> = [],     // This is only for older.stet.
  needs_saving: Bool = false,   // Whether a choice has been made since the last complete save.
  last_saved: List<Text> = [],  // The fingerprints of that save's report and notes, sorted.
  mine: List<Typed> = [],
  files: Map<Text, Text> = Map(),
  typed_away: List<Change> = [],  // These outrank `entries`, which an undo may need again.
}

pub Record is Json { is_saved = true }

// The fingerprint of each of a save's files, by its name.
pub type Fingerprints = Map<Text, Text>

pub fn fingerprint(bytes: [u8]) -> Text { codec.hex(sha256.sha256(bytes)) }

// Returns whether she has made a choice, typed a wording or saved.
pub fn Record.is_under_way(self) -> Bool {
  not (@last_saved.is_empty() and @entries.is_empty() and @mine.is_empty())
}

pub fn Record.was_last_saved_as(self, files: Fingerprints) -> Bool {
  @last_saved == without_names(files)
}

// They're sorted, so that the order of the copies doesn't matter.
fn without_names(files: Fingerprints) -> List<Text> { files.values().sorted() }

// Returns the record to keep while a save changes these files. If that's cut short, either version
// of one could be an edit of hers, so it vouches for neither.
pub fn Record.during_save(self, changing: [Text]) -> Record {
  var during = older.without_unnamed_files(self)
  during.files.retain((name, _) => not changing.has(name))
  during
}

// Returns the record to keep once a save has written all of these files.
pub fn Record.after_save(take self, files: Fingerprints) -> Record {
  for name, it in files { @files[name] = it }
  (@needs_saving, @last_saved) = (false, without_names(files))
  self
}

// Whether the entries say just what the review's choices are, as far as its colleagues' proposals
// go.
spec fn are_record_of(entries: [Entry], state: Review) -> Bool {
  every i in 0..state.choices.size {
    change = state.proposals.value[i].change
    if not is_only_mine(state.proposals.value[i]) {
      (state.choices[i] is :undecided or any entry in entries { entry.change == change })
        and every entry in entries {
          if entry.change == change {
            entry.choice == state.choices[i] and older.is_from_today(entry)
          }
        }
    }
  }
}

// Whether these are just her proposals in the review, with their choices.
spec fn are_typed_in(mine: [Typed], state: Review) -> Bool {
  (every proposal in state.proposals.value {
    if proposal.is_mine {
      any typed in mine { typed.change == proposal.change }
    }
  })
    and every typed in mine {
      any i in 0..state.choices.size {
        state.proposals.value[i].is_mine
          and state.proposals.value[i].change == typed.change
          and state.choices[i] == typed.choice
      }
    }
}

fn is_only_mine(proposal: Proposal) -> Bool { proposal.is_mine and proposal.reviewers.is_empty() }

// Whether `state` is `last` with no choice made, and this is a record of `last`.
spec fn Record.resumes(self, state: Review, last: Review) -> Bool {
  reopens(state, last)
    and review.are_distinct(last.proposals.value)
    and are_record_of(@entries, last)
    and are_typed_in(@mine, last)
    and @typed_away == last.typed_away
}

// Whether `fresh` is what opening the same files as `last` gives, before any choice is made.
spec fn reopens(fresh: Review, last: Review) -> Bool {
  fresh.proposals == last.proposals and every choice in fresh.choices { choice is :undecided }
}

// Takes in the review's choices, and her own proposals. The choices for a copy that was left out of
// this run are kept, and come last.
pub fn Record.update(edit self, state: Review) {
  claim if review.are_distinct(state.proposals.value) { are_record_of(@entries, state) }
  claim are_typed_in(@mine, state) and @mine.map(typed => typed.change) == state.mine()
  claim every entry in old @entries {
    @entries.has(entry) or any proposal in state.proposals.value {
      proposal.change == entry.change and not is_only_mine(proposal)
    }
  }

  claim @typed_away == state.typed_away
  claim @original == old @original and identical(@files, old @files) and @needs_saving

  var entries = List<Entry>(), current = Set<Change>()
  for index, choice in state.choices {
    invariant every change: Change {
      current.has(change) == any i in 0..index {
        state.proposals.value[i].change == change and not is_only_mine(state.proposals.value[i])
      }
    }

    invariant every i in 0..index {
      state.choices[i] is :undecided
        or is_only_mine(state.proposals.value[i])
        or any entry in entries { entry.change == state.proposals.value[i].change }
    }

    invariant every entry in entries {
      older.is_from_today(entry) and any i in 0..index {
        entry.change == state.proposals.value[i].change and entry.choice == state.choices[i]
      }
    }

    if is_only_mine(state.proposals.value[index]) { continue }
    current.add(state.change(index))
    if choice is not :undecided {
      entries.push(older.as_of_today(Entry { change: state.change(index), choice }))
    }
  }

  @entries = entries + @entries.filter(entry => not current.has(entry.change))
  (@mine, @typed_away) = (typed_in(state), state.typed_away)
  @needs_saving = true
}

fn typed_in(state: Review) -> List<Typed> {
  claim are_typed_in(result, state) and result.map(typed => typed.change) == state.mine()

  var found = List<Typed>()
  for index, choice in state.choices {
    invariant found.map(typed => typed.change) == review.mine_among(state.proposals.value[..index])

    if state.is_mine(index) { found.push(Typed { change: state.change(index), choice }) }
  }

  found
}

// Returns whether each of her proposals replaces whole characters of this text.
pub fn Record.fits(self, original: Str) -> Bool {
  @mine.all(typed => original.slice(typed.change.start, typed.change.end) is not none)
}

// Adds her own proposals to those of the copies, and makes the recorded choices again.
pub fn Record.restore(self, edit state: Review) {
  if not @mine.is_empty() {
    state = queue.with_mine(state, @mine.map(typed => typed.change))
  }

  @choose_again(edit state)
  state.note_typed_away(@typed_away)
}

// Two accepted proposals can clash if their copies were never loaded together. The later entry,
// which is the older choice, is then refused and shows as ruled out. Her own were in the last run,
// so they come first, and then those that she typed away.
fn Record.choose_again(self, edit state: Review) {
  claim state.original == old state.original and state.proposals == old state.proposals
  claim every last: Review {
    if @resumes(old state, last) { state.choices == last.choices }
  }

  positions = state.positions()
  for done, typed in @mine {
    invariant every last: Review {
      if @resumes(old state, last) { is_restored_by(@mine[..done], [], state, last) }
    }

    _ = state.choose(positions[typed.change], typed.choice)
  }

  typed_away = Set.of(@typed_away)
  queue.give_up(edit state, @typed_away.filter_map(change => positions.get(change)))

  var unchecked = List<(Size, Entry)>()
  for done, entry in @entries {
    invariant every last: Review {
      if @resumes(old state, last) {
        unchecked.is_empty() and is_restored_by(@mine, @entries[..done], state, last)
      }
    }

    index = positions.get(entry.change) else continue
    if state.is_mine(index) or typed_away.has(entry.change) { continue }
    if older.is_unchecked(entry) {
      unchecked.push((index, entry))
    } else {
      _ = state.choose(index, entry.choice)
    }
  }

  older.accept_unchecked(edit state, unchecked)
}

// Whether `state` has the choices of `last` that these name, and no others.
spec fn is_restored_by(mine: [Typed], entries: [Entry], state: Review, last: Review) -> Bool {
  state.choices.size == last.choices.size and every i in 0..state.choices.size {
    proposal = last.proposals.value[i]
    is_named = if proposal.is_mine {
      any typed in mine { typed.change == proposal.change }
    } else {
      any entry in entries { entry.change == proposal.change }
    }

    state.choices[i] == if is_named { last.choices[i] } else { :undecided }
  }
}

// Whatever the record held before, keeping the choices and opening the same files again gives the
// same proposals, choices and report. `fresh` is what the files give, without her own proposals.
// This is here for its claim, and the program doesn't call it.
pub fn resuming_changes_nothing(before: Record, last: Review, fresh: Review) -> Bool {
  proved require fresh.original == last.original
  proved require reopens(
    if last.mine().is_empty() { fresh } else { queue.with_mine(fresh, last.mine()) },
    last,
  )
  proved require review.are_distinct(last.proposals.value)
  claim succeeds and result

  var saved = copy before, resumed = copy fresh
  saved.update(last)
  json.decode_saved<Record>(json.encode(saved)).restore(edit resumed)
  resumed.proposals == last.proposals
    and resumed.choices == last.choices
    and resumed.report() == last.report()
}
