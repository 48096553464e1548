// The choices as they're kept between runs. Each is filed under its change and not its place in the
// queue, so it still holds after another copy has come in.
import codec
import json { Json }
import sha256
import ./changes { Change }
import ./queue
import ./review { Choice, Review }

// `knew_repeats` is false if the choice was kept by a version in which only overlaps clashed.
pub data Entry { change: Change, choice: Choice, knew_repeats: Bool = false }

pub data Record {
  original: Text,  // The fingerprint of the text that the changes apply to.
  entries: List<Entry> = [],
  written: List<Text> = [],    // The fingerprint of each report and note that has been saved.
  needs_saving: Bool = false,  // Whether a choice has been made since the last complete save.
}

pub Record is Json { is_saved = true }

pub fn fingerprint(bytes: [u8]) -> Text { codec.hex(sha256.sha256(bytes)) }

// Takes in the review's choices. Those for a copy that was left out of this run are kept, and
// come last.
pub fn Record.update(edit self, state: Review) {
  var entries = List<Entry>(), current = Set<Change>()
  for index, choice in state.choices {
    current.add(state.change(index))
    if choice is not :undecided {
      entries.push(Entry { change: state.change(index), choice, knew_repeats: true })
    }
  }

  @entries = entries + @entries.filter(entry => not current.has(entry.change))
  @needs_saving = true
}

// Makes the recorded choices again. Two accepted ones can clash if their copies were never loaded
// together. The later entry, which is the older choice, is then refused and shows as ruled out.
//
// Returns true if it refused a choice that was allowed when it was made, and so may be in the saved
// report.
pub fn Record.restore(self, edit state: Review) -> Bool {
  var positions = Map<Change, Size>(), unchecked = List<Size>()
  for index in 0..state.size() { positions[state.change(index)] = index }
  for entry in @entries {
    index = positions.get(entry.change) else continue
    if entry.choice is :accepted and not entry.knew_repeats {
      unchecked.push(index)
    } else {
      _ = state.choose(index, entry.choice)
    }
  }

  not accept_unchecked(edit state, unchecked)
}

// Accepts those that were never checked for repeats, which are given newest first. Of two that
// overlap the newer wins, but of two that repeat, the one that's earlier in the queue. Returns
// false if any lost for being a repeat.
fn accept_unchecked(edit state: Review, indexes: [Size]) -> Bool {
  statuses = queue.statuses(state)
  var kept = List<Size>(), has_all = true
  for index in indexes {
    is_overlapped = kept.any(other => state.change(other).overlaps(state.change(index)))
    if not is_overlapped and statuses[index] is not :ruled_out { kept.push(index) }
  }

  for index in kept.sorted() {
    if not state.choose(index, :accepted) { has_all = false }
  }

  has_all
}
