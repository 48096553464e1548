import ./helpers { Model, review_of }
import ./review { Choice, Review }

// Each # is a tag, so that no word is in two places.
table Unit | text: Str {
  word     | "w#"
  number   | "1#"
  comma    | ","
  stop     | "."
  dash     | "–"
  han      | "好"
  space    | " "
  line     | "\n"
  nothing  | ""
}

// What the original has at one place, and what each of two colleagues has there instead.
type Spot { unit: Unit, is_spaced: Bool, edits: [Edit; 2] }
type Edit = keep | respace | replace(Unit) | replace_closely(Unit)
type Spots = List<Spot> where it.size <= 8

fn text_of(spots: [Spot], colleague: Size?) -> Text {
  var text = "Start "
  for index, Spot { unit, is_spaced, edits } in spots {
    (wording, has_space) = match if colleague is some(who) { edits[who] } else { :keep } {
      :keep => (unit.text.replace("#", "{index}0"), is_spaced)
      :respace => (unit.text.replace("#", "{index}0"), not is_spaced)
      :replace(other) => (other.text.replace("#", "{index}{1 + (colleague else 0)}"), true)
      :replace_closely(other) => (other.text.replace("#", "{index}{1 + (colleague else 0)}"), false)
    }

    text.add(wording + if has_space { " " } else { "" })
  }

  text + "end\n"
}

fn words_of(text: Str) -> List<Text> {
  words.split(text).filter(word => not word.is_paragraph_break()).map(word => "{word.text}")
}

// Returns the words that nobody wrote, of the model's report with just these proposals accepted.
fn new_words(state: Review, written: [Text], indexes: [Size]) -> List<Text> {
  choices =
    List.filled_by(state.size(), i => if indexes.has(i) { Choice.accepted } else { :rejected })
  words_of(Model { choices }.report(state)).filter(word => not written.has(word))
}

// Only marks can repeat here, since no word is in two places.
fn may_repeat(state: Review, earlier: Size, later: Size) -> Bool {
  (first, second) = (state.change(earlier), state.change(later))
  original = state.original.value[..]
  [Unit.comma, :stop, :dash, :han].any(mark => {
    [first, second].all(it => it.text.contains(mark.text))
      or [first, second].all(it => original[it.start..it.end].contains(mark.text))
  })
}

test "two colleagues' proposals are rivals just if they'd make a word that nobody wrote" (
  spots: Spots,
) {
  (original, copies) = (text_of(spots, none), List.filled_by(2, i => text_of(spots, i)))
  state = review_of(original, copies)
  written = words_of(original) + copies.flat_map(text => words_of(text))
  for later, second in state.proposals.value {
    for earlier, first in state.proposals.value[..later] {
      if first.reviewers.any(name => second.reviewers.has(name)) { continue }
      if first.change.overlaps(second.change) { continue }

      // What one proposal does by itself is no pair's doing.
      if [earlier, later].any(it => not new_words(state, written, [it]).is_empty()) { continue }
      var trial = copy state
      made = new_words(state, written, [earlier, later])
      if trial.choose(earlier, :accepted) and trial.choose(later, :accepted) {
        expect made == []
      } else {
        expect made != [] or may_repeat(state, earlier, later)
      }
    }
  }
}
