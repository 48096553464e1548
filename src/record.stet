// The choices as they're kept between runs. Each is filed under its change and not its place in the
// queue, so it still holds after another copy has come in.
import codec
import json { Json }
import sha256
import ./changes { Change }
import ./review { Choice, Review }

pub data Entry { change: Change, choice: Choice }

pub data Record {
  original: Text,  // The fingerprint of the text that the changes apply to.
  entries: List<Entry> = [],
  written: List<Text> = [],    // The fingerprint of each report and note that has been saved.
  needs_saving: Bool = false,  // Whether a choice has been made since the last complete save.
}

pub Record is Json { is_saved = true }

pub fn fingerprint(bytes: [u8]) -> Text { codec.hex(sha256.sha256(bytes)) }

// Takes in the review's choices. Those for a copy that was left out of this run are kept, and
// come last.
pub fn Record.update(edit self, state: Review) {
  var entries = List<Entry>(), current = Set<Change>()
  for index, choice in state.choices {
    current.add(state.change(index))
    if choice is not :undecided { entries.push(Entry { change: state.change(index), choice }) }
  }

  @entries = entries + @entries.filter(entry => not current.has(entry.change))
  @needs_saving = true
}

// Makes the recorded choices again. Two accepted ones can clash if their copies were never loaded
// together. The later entry, which is the older choice, is then refused and shows as ruled out.
pub fn Record.restore(self, edit state: Review) {
  var positions = Map<Change, Size>()
  for index in 0..state.size() { positions[state.change(index)] = index }
  for entry in @entries {
    if positions.get(entry.change) is some(index) { _ = state.choose(index, entry.choice) }
  }
}
