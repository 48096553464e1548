// Two proposals that would make one addition or one cut twice are alternatives.
import random
import ./grouping { Group, groups }
import ./helpers { both_accepted, review_of }
import ./queue { statuses }

test "one addition is two alternatives, if a colleague also edits beside it" {
  (original, ann, bob) = each(
    ("We saw libary today.", "We saw the library today.", "We saw the libary today."),
    ("It was a sucess", "It was a success.", "It was a sucess."),
    ("However teh plan failed.", "However, the plan failed.", "However, teh plan failed."),
    ("We ate then left.", "We ate, and then left.", "We ate and then left."),
    ("We met libary.", "We met in the library.", "We met in the libary."),
    ("We saw teh libary.", "We saw the main libary.", "We saw teh main library."),
    (
      "We visited\nlibrary today.",
      "We visited the\nlibrary today.",
      "We visited\nthe library today.",
    ),
  )

  expect both_accepted(original, ann, bob) is none
}

test "proposals that meet without a repeat, or that don't meet, can both be accepted" {
  (original, ann, bob, both) = each(
    ("We ate then left.", "We ate, then left.", "We ate and then left.", "We ate, and then left."),
    (
      "We saw thery today.",
      "We saw theory today.",
      "We saw the thery today.",
      "We saw the theory today.",
    ),
    ("See libary.", "See The library.", "See the libary.", "See the The library."),
    ("See libary.", "See the library.", "See a libary.", "See a the library."),
    (
      "- figs\n- ham",
      "- figs\n- nuts\n- ham",
      "- figs or nuts\n- ham",
      "- figs or nuts\n- nuts\n- ham",
    ),
    ("Teh big dgo", "dog big dgo", "Teh big dog", "dog big dog"),
    (
      "Reslts\n\nReslts are good.",
      "Results\n\nReslts are good.",
      "Reslts\n\nResults are good.",
      "Results\n\nResults are good.",
    ),
  )

  expect both_accepted(original, ann, bob) == both
}

test "a paragraph break in the new wording is only spacing" {
  expect both_accepted("So teh end", "So the big\n\nend", "So teh big ending") is none
}

test "two that repeat are rivals even with an accepted proposal between them" {
  var state = review_of("We saw teh libary.", [
    "We saw the main libary.",
    "We saw teh old libary.",
    "We saw teh main library.",
  ])

  expect groups(state) == [Group { first: 0, end: 3 }]
  (accepted, rival) = each((0, 2), (2, 0))
  expect state.choose(1, :accepted) and state.choose(accepted, :accepted)
  expect statuses(state)[rival] is :ruled_out and not state.choose(rival, :accepted)
}

// Three colleagues make the same addition between two words, each with their own spacing, and each
// may also edit the word on either side. Nothing in an addition is in the original.
table Added | text: Str {
  the       | "the"
  theory    | "theory"
  number    | "3.5"
  han       | "好"
  comma     | ","
  cry       | "!"
}

table Spacing | text: Str {
  space       | " "
  spaces      | "  "
  line        | "\n"
}

type Addition = List<Added> where 1 <= it.size <= 4
type Beside = keep | correct | reword | cut
type Colleague { left: Beside, right: Beside, spacing: [Spacing; 3] }

fn Beside.applied_to(self, word: Str, colleague: Size) -> Text {
  match self {
    :keep => word
    :correct => "{word}x"
    :reword => "other{colleague} words{colleague}"
    :cut => ""
  }
}

// Returns the words and marks of the report, once every proposal that can be accepted has been.
fn accepted_in_any_order(original: Str, copies: [Text], seed: u64) -> List<Text> {
  var state = review_of(original, copies), rng = random.new(seed)
  var order = List.filled_by(state.size(), index => index)
  rng.shuffle(edit order)
  for index in order { _ = state.choose(index, :accepted) }
  state.report().utf8_lossy().words().map(word => "{word}")
}

test "what colleagues all add at one spot is in the report once, whatever is accepted" (
  addition: Addition,
  colleagues: [Colleague; 3],
  spacing: Spacing,
  seed: u64,
) {
  added = addition.map(it => "{it.text}")
  copies = List.filled_by(3, i => {
    Colleague { left, right, spacing: [before, inside, after] } = colleagues[i]
    middle = "{before.text}{added.join(inside.text)}{after.text}"
    "We all {left.applied_to("saw", i)}{middle}{right.applied_to("it", i)} here today."
  })

  report = accepted_in_any_order("We all saw{spacing.text}it here today.", copies, seed)
  expect report.filter(word => added.has(word)) == added
}

// The diff can match the original's comma with either of a copy's two, so one colleague's addition
// comes out before it and the other's after it.
test "one new item of a list is two alternatives, if a colleague also edits beside it" {
  (original, ann, bob) = each(
    ("Buy aples, pears.", "Buy apples, plums, pears.", "Buy aples, plums, pears."),
    ("We saw teh end.", "We saw teh start of teh end.", "We read teh start of teh end."),
    ("- figs\n- peers", "- figs\n- plums\n- pears", "- figs\n- plums\n- peers"),
    ("Title\n\nIt ran.", "Title.\n\nNews\n\nIt ran.", "Title\n\nNews\n\nIt ran."),
    ("Title\n\nIt ran.", "Title.\n\nNews\n\nIt ran.", "Title\n\nNews\n\n\nIt ran."),
  )

  expect both_accepted(original, ann, bob) is none
}

test "one new item is two alternatives, if colleagues lead into it with different words" {
  (original, ann, bob) = each(
    (
      "We thank the staff.",
      "We thank the board and the staff.",
      "We thank our board and the staff.",
    ),
    ("We met in May.", "We met in April and in May.", "We met during April and in May."),
  )

  expect both_accepted(original, ann, bob) is none
}

table Joint | text: Str {
  comma     | ", "
  word      | " and "
  both      | ", and "
  bullet    | "\n- "
  sentence  | ". "
  heading   | "\n\n"
  paragraph | ".\n\n"
}

test "a new item is in the report once, though what joins it to the others is already there" (
  addition: Addition,
  joint: Joint,
  besides: [(Beside, Beside); 3],
  seed: u64,
) {
  added = addition.filter(it => it is not :comma | :cry).map(it => "{it.text}") + ["new"]
  copies = List.filled_by(3, i => {
    (left, right) = besides[i]
    items = ["We all {left.applied_to("saw", i)}", added.join(" "), right.applied_to("it", i)]
    "{items.join(joint.text)} here today."
  })

  report = accepted_in_any_order("We all saw{joint.text}it here today.", copies, seed)
  expect report.count(word => word.starts_with("new")) == 1
}

test "a new item is in the report once, though colleagues join it on with words of their own" (
  addition: Addition,
  joint: Joint,
  has_own_joint: [Bool; 3],
  is_before: Bool,
  seed: u64,
) {
  // Words at the end of a line meet a new bullet below it, and NOTES.md leaves such a pair free.
  if joint is :bullet and is_before { return }
  added =
    (addition.filter(it => it is not :comma | :cry).map(it => "{it.text}") + ["new"]).join(" ")
  copies = List.filled_by(3, i => {
    own: Text = if has_own_joint[i] { " with{i} " } else { joint.text }
    middle = if is_before { own + added + joint.text } else { joint.text + added + own }
    "We all saw{middle}it here today."
  })

  report = accepted_in_any_order("We all saw{joint.text}it here today.", copies, seed)
  expect report.count(word => word.starts_with("new")) == 1
}

test "a repeat that one colleague made alone can be accepted" {
  var state = review_of("a very b", ["very very very"])
  expect state.size() == 2 and state.choose(0, :accepted) and state.choose(1, :accepted)
  expect state.report() == "very very very"
}

test "one cut of doubled words is two alternatives, if a colleague also edits beside it" {
  (original, ann, bob) = each(
    ("We wnet to to the library.", "We wnet to the library.", "We went to the library."),
    ("We do not not agree.", "We do not agree.", "We did not agree."),
    ("Buy aples, pears, pears, figs.", "Buy aples, pears, figs.", "Buy apples, pears, figs."),
    ("We went to to town.", "We went to town.", "We went off to town."),
  )

  expect both_accepted(original, ann, bob) is none
}

// The original has a passage twice over. Three colleagues cut it down to one, and each may also
// edit the word on either side, or a word inside it.
test "what colleagues all cut down to one is in the report once, whatever is accepted" (
  passage: Addition,
  joint: Joint?,
  besides: [(Beside, Beside, Bool); 3],
  seed: u64,
) {
  glue = joint?.text else " "
  kept = passage.map(it => "{it.text}").join(" ") + " kept"
  copies = List.filled_by(3, i => {
    (left, right, edits_inside) = besides[i]
    middle = if edits_inside { kept.replace("the", "a{i}") } else { kept }
    items = ["We all {left.applied_to("saw", i)}", middle, right.applied_to("it", i)]
    "{items.join(glue)} here today."
  })

  original = ["We all saw", kept, kept, "it here today."].join(glue)
  expect accepted_in_any_order(original, copies, seed).count(it => it.starts_with("kept")) == 1
}

test "equal words that aren't cut as a double can both be changed" {
  (original, ann, bob, both) = each(
    ("Score: 0 0 today", "Score: 1 0 today", "Score: 0 2 today", "Score: 1 2 today"),
    ("Costs\n\nCosts rose.", "Costs rose.", "Costs\n\nThey rose.", "They rose."),
  )

  expect both_accepted(original, ann, bob) == both
}
