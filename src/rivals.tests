import ./helpers { review_of }
import ./models { Model }
import ./review { Review }

// Each # is a tag, which tells the words apart.
table Unit | text: Str {
  word     | "w#"
  number   | "1#"
  comma    | ","
  stop     | "."
  dash     | "–"
  han      | "好"
  space    | " "
  line     | "\n"
  nothing  | ""
}

// What the original has at one place, and what each of two colleagues has there instead.
type Spot { unit: Unit, is_spaced: Bool, edits: [Edit; 2] }
type Edit = keep | respace | replace(Unit) | replace_closely(Unit)
type Spots = List<Spot> where it.size <= 8

fn text_of(spots: [Spot], colleague: Size?) -> Text {
  var text = "Start "
  for index, Spot { unit, is_spaced, edits } in spots {
    (wording, has_space) = match if colleague is some(who) { edits[who] } else { :keep } {
      :keep => (unit.text.replace("#", "{index}0"), is_spaced)
      :respace => (unit.text.replace("#", "{index}0"), not is_spaced)
      :replace(other) => (other.text.replace("#", "{index}{1 + (colleague else 0)}"), true)
      :replace_closely(other) => (other.text.replace("#", "{index}{1 + (colleague else 0)}"), false)
    }

    text.add(wording + if has_space { " " } else { "" })
  }

  text + "end\n"
}

fn words_of(text: Str) -> List<Text> {
  words.split(text).filter(word => not word.is_paragraph_break()).map(word => "{word.text}")
}

// Whether the model's report, with just these proposals accepted, has other words than the
// original's that they leave and those that they bring.
fn makes_a_word(state: Review, indexes: [Size]) -> Bool {
  original = state.original.value[..]
  made = indexes.map(index => state.change(index))
  removed = made.flat_map(it => words_of(original[it.start..it.end]))
  brought = made.flat_map(it => words_of(it.text))
  report = Model.accepting(state, indexes).report(state)
  (words_of(report) + removed).sorted() != (words_of(original) + brought).sorted()
}

// Whether the two new wordings, or the two old ones, have a word, mark or paragraph break in
// common.
fn may_repeat(state: Review, earlier: Size, later: Size) -> Bool {
  (first, second) = (state.change(earlier), state.change(later))
  original = state.original.value[..]
  have_in_common(first.text, second.text)
    or have_in_common(original[first.start..first.end], original[second.start..second.end])
}

fn have_in_common(a: Str, b: Str) -> Bool {
  words.split(a).any(word => words.split(b).any(other => {
    other.text == word.text or (other.is_paragraph_break() and word.is_paragraph_break())
  }))
}

test "two colleagues' proposals are rivals just if they'd make a word that nobody wrote" (
  spots: Spots,
) {
  state = review_of(text_of(spots, none), List.filled_by(2, i => text_of(spots, i)))
  for later, second in state.proposals.value {
    for earlier, first in state.proposals.value[..later] {
      if first.reviewers.any(name => second.reviewers.has(name)) { continue }
      if collide(state.original.value.bytes, first.change, second.change) { continue }

      // What one proposal does by itself is no pair's doing.
      if makes_a_word(state, [earlier]) or makes_a_word(state, [later]) { continue }
      var trial = copy state
      if trial.choose(earlier, :accepted) and trial.choose(later, :accepted) {
        expect not makes_a_word(state, [earlier, later])
      } else {
        expect makes_a_word(state, [earlier, later]) or may_repeat(state, earlier, later)
      }
    }
  }
}

test "whatever the spacing, all that can be accepted gives the model's report" (
  spots: Spots,
  is_backward: Bool,
) {
  var state = review_of(text_of(spots, none), List.filled_by(2, i => text_of(spots, i)))
  for index in 0..state.size() {
    _ = state.choose(if is_backward { state.size() - 1 - index } else { index }, :accepted)
  }

  expect state.report() == Model { choices: state.choices }.report(state)
}
