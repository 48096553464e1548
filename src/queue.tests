import random
import ./generators {
  Gap, Passage, Place, copy_of, generated, original_of, paragraph_break, review_of_passage,
}
import ./grouping { Group, groups }
import ./helpers { review_of, tangled_copies, tangled_original }
import ./models { Model, should_clash }

test "identical proposals appear once, and overlapping ones together" {
  state =
    review_of("teh big dog ran", ["the big dog ran", "the big cat ran", "teh big fox ran off"])
  expect state.proposals.value.map(it => "{it.change.text}: {it.reviewers.join(" ")}")
    == ["the: r0 r1", "cat: r1", "fox: r2", " off: r2"]
  expect groups(state).map(group => (group.first, group.end)) == [(0, 1), (1, 3), (3, 4)]
}

test "two small fixes inside a deleted sentence can both be accepted" {
  var state = review_of("Hi. Teh dog rna.", ["Hi.", "Hi. The dog rna.", "Hi. Teh dog ran."])
  expect groups(state) == [Group { first: 0, end: 3 }]
  expect state.choose(1, :accepted) and statuses(state) == [:ruled_out, :accepted, :undecided]
  expect state.choose(2, :accepted) and state.report() == "Hi. The dog ran."
}

test "different edits to one number are never combined" {
  var state = review_of("up 3.5%", ["up 4.5%", "up 3.7%"])
  expect state.choose(0, :accepted) and not state.choose(1, :accepted)
}

test "accepting all of one colleague's proposals gives that colleague's copy" (
  places: List<Place>,
) {
  reviewer = each(0..3)
  var state = generated(places)
  for index in 0..state.size() {
    is_theirs = state.proposals.value[index].reviewers.has("r{reviewer}")
    expect state.choose(index, if is_theirs { :accepted } else { :rejected })
  }

  expect state.report() == copy_of(places, reviewer)
}

test "accepting one proposal refuses just those that the model says" (places: List<Place>) {
  state = generated(places)
  for later in 0..state.size() {
    for earlier in 0..later {
      for (first, second) in [(earlier, later), (later, earlier)] {
        var trial = copy state
        expect trial.choose(first, :accepted)
        expect trial.choose(second, :accepted) != should_clash(state, earlier, later)
      }
    }
  }
}

test "no proposal appears twice, and a group ends just where no clash reaches across" (
  places: List<Place>,
) {
  set_time_limit(120s)
  state = generated(places)
  var expected = List<Group>(), first: Size = 0, reach: Size = 0
  for earlier in 0..state.size() {
    for later in earlier + 1..state.size() {
      expect state.change(earlier) != state.change(later)
      if should_clash(state, earlier, later) { reach = max(reach, later) }
    }

    if reach <= earlier {
      expected.push(Group { first, end: earlier + 1 })
      first = earlier + 1
    }
  }

  expect groups(state) == expected
}

test "a proposal is ruled out just when it can't be accepted" (places: List<Place>) {
  var state = generated(places)
  for index in 0..state.size() { _ = state.choose(index, places[index % places.size].choice) }
  for index, shown in statuses(state) {
    var trial = copy state
    if state.choices[index] is :rejected or trial.choose(index, :accepted) {
      expect shown.name == state.choices[index].name
    } else {
      expect shown is :ruled_out
    }
  }
}

// Returns the report that accepting two colleagues' proposals gives, or none if they're
// alternatives. It checks that the queue shows them so, and that the order makes no difference.
fn both_accepted(original: Str, ann: Str, bob: Str) -> Text? {
  var state = review_of("{original}\n", ["{ann}\n", "{bob}\n"])
  (first, second) = each((0, 1), (1, 0))
  expect state.size() == 2 and state.choose(first, :accepted)
  is_ruled_out = statuses(state)[second] is :ruled_out
  expect state.choose(second, :accepted) != is_ruled_out
  expect groups(state).size == if is_ruled_out { 1 } else { 2 }
  if is_ruled_out { none } else { state.report().utf8_lossy().trim_suffix("\n") }
}

test "one addition is two alternatives, if a colleague also edits beside it" {
  (original, ann, bob) = each(
    ("We saw libary today.", "We saw the library today.", "We saw the libary today."),
    ("It was a sucess", "It was a success.", "It was a sucess."),
    ("However teh plan failed.", "However, the plan failed.", "However, teh plan failed."),
    ("We ate then left.", "We ate, and then left.", "We ate and then left."),
    ("We met libary.", "We met in the library.", "We met in the libary."),
    ("We saw teh libary.", "We saw the main libary.", "We saw teh main library."),
    (
      "We visited\nlibrary today.",
      "We visited the\nlibrary today.",
      "We visited\nthe library today.",
    ),
  )

  expect both_accepted(original, ann, bob) is none
}

test "proposals that meet without a repeat, or that don't meet, can both be accepted" {
  (original, ann, bob, both) = each(
    ("We ate then left.", "We ate, then left.", "We ate and then left.", "We ate, and then left."),
    (
      "We saw thery today.",
      "We saw theory today.",
      "We saw the thery today.",
      "We saw the theory today.",
    ),
    ("See libary.", "See The library.", "See the libary.", "See the The library."),
    ("See libary.", "See the library.", "See a libary.", "See a the library."),
    (
      "- figs\n- ham",
      "- figs\n- nuts\n- ham",
      "- figs or nuts\n- ham",
      "- figs or nuts\n- nuts\n- ham",
    ),
    ("Teh big dgo", "dog big dgo", "Teh big dog", "dog big dog"),
    (
      "Reslts\n\nReslts are good.",
      "Results\n\nReslts are good.",
      "Reslts\n\nResults are good.",
      "Results\n\nResults are good.",
    ),
  )

  expect both_accepted(original, ann, bob) == both
}

test "a paragraph break in the new wording is only spacing" {
  expect both_accepted("So teh end", "So the big\n\nend", "So teh big ending") is none
}

test "two that repeat are rivals even with an accepted proposal between them" {
  var state = review_of("We saw teh libary.", [
    "We saw the main libary.",
    "We saw teh old libary.",
    "We saw teh main library.",
  ])

  expect groups(state) == [Group { first: 0, end: 3 }]
  (accepted, rival) = each((0, 2), (2, 0))
  expect state.choose(1, :accepted) and state.choose(accepted, :accepted)
  expect statuses(state)[rival] is :ruled_out and not state.choose(rival, :accepted)
}

// Three colleagues make the same addition between two words, each with their own spacing, and each
// may also edit the word on either side. Nothing in an addition is in the original.
table Added | text: Str {
  the       | "the"
  theory    | "theory"
  number    | "3.5"
  han       | "好"
  comma     | ","
  cry       | "!"
}

table Spacing | text: Str {
  space       | " "
  spaces      | "  "
  line        | "\n"
}

type Addition = List<Added> where 1 <= it.size <= 4
type Beside = keep | correct | reword | cut
type Colleague { left: Beside, right: Beside, spacing: [Spacing; 3] }

fn Beside.applied_to(self, word: Str, colleague: Size) -> Text {
  match self {
    :keep => word
    :correct => "{word}x"
    :reword => "other{colleague} words{colleague}"
    :cut => ""
  }
}

// Returns the words and marks of the report, once every proposal that can be accepted has been.
fn accepted_in_any_order(original: Str, copies: [Text], seed: u64) -> List<Text> {
  var state = review_of(original, copies), rng = random.new(seed)
  var order = List.filled_by(state.size(), index => index)
  rng.shuffle(edit order)
  for index in order { _ = state.choose(index, :accepted) }
  state.report().utf8_lossy().words().map(word => "{word}")
}

test "what colleagues all add at one spot is in the report once, whatever is accepted" (
  addition: Addition,
  colleagues: [Colleague; 3],
  spacing: Spacing,
  seed: u64,
) {
  added = addition.map(it => "{it.text}")
  copies = List.filled_by(3, i => {
    Colleague { left, right, spacing: [before, inside, after] } = colleagues[i]
    middle = "{before.text}{added.join(inside.text)}{after.text}"
    "We all {left.applied_to("saw", i)}{middle}{right.applied_to("it", i)} here today."
  })

  report = accepted_in_any_order("We all saw{spacing.text}it here today.", copies, seed)
  expect report.filter(word => added.has(word)) == added
}

// The diff can match the original's comma with either of a copy's two, so one colleague's addition
// comes out before it and the other's after it.
test "one new item of a list is two alternatives, if a colleague also edits beside it" {
  (original, ann, bob) = each(
    ("Buy aples, pears.", "Buy apples, plums, pears.", "Buy aples, plums, pears."),
    ("We saw teh end.", "We saw teh start of teh end.", "We read teh start of teh end."),
    ("- figs\n- peers", "- figs\n- plums\n- pears", "- figs\n- plums\n- peers"),
    ("Title\n\nIt ran.", "Title.\n\nNews\n\nIt ran.", "Title\n\nNews\n\nIt ran."),
    ("Title\n\nIt ran.", "Title.\n\nNews\n\nIt ran.", "Title\n\nNews\n\n\nIt ran."),
  )

  expect both_accepted(original, ann, bob) is none
}

test "one new item is two alternatives, if colleagues lead into it with different words" {
  (original, ann, bob) = each(
    (
      "We thank the staff.",
      "We thank the board and the staff.",
      "We thank our board and the staff.",
    ),
    ("We met in May.", "We met in April and in May.", "We met during April and in May."),
  )

  expect both_accepted(original, ann, bob) is none
}

table Joint | text: Str {
  comma     | ", "
  word      | " and "
  both      | ", and "
  bullet    | "\n- "
  sentence  | ". "
  heading   | "\n\n"
  paragraph | ".\n\n"
}

test "a new item is in the report once, though what joins it to the others is already there" (
  addition: Addition,
  joint: Joint,
  besides: [(Beside, Beside); 3],
  seed: u64,
) {
  added = addition.filter(it => it is not :comma | :cry).map(it => "{it.text}") + ["new"]
  copies = List.filled_by(3, i => {
    (left, right) = besides[i]
    items = ["We all {left.applied_to("saw", i)}", added.join(" "), right.applied_to("it", i)]
    "{items.join(joint.text)} here today."
  })

  report = accepted_in_any_order("We all saw{joint.text}it here today.", copies, seed)
  expect report.count(word => word.starts_with("new")) == 1
}

test "a new item is in the report once, though colleagues join it on with words of their own" (
  addition: Addition,
  joint: Joint,
  has_own_joint: [Bool; 3],
  is_before: Bool,
  seed: u64,
) {
  // Words at the end of a line meet a new bullet below it, and NOTES.md leaves such a pair free.
  if joint is :bullet and is_before { return }
  added =
    (addition.filter(it => it is not :comma | :cry).map(it => "{it.text}") + ["new"]).join(" ")
  copies = List.filled_by(3, i => {
    own: Text = if has_own_joint[i] { " with{i} " } else { joint.text }
    middle = if is_before { own + added + joint.text } else { joint.text + added + own }
    "We all saw{middle}it here today."
  })

  report = accepted_in_any_order("We all saw{joint.text}it here today.", copies, seed)
  expect report.count(word => word.starts_with("new")) == 1
}

test "a repeat that one colleague made alone can be accepted" {
  var state = review_of("a very b", ["very very very"])
  expect state.size() == 2 and state.choose(0, :accepted) and state.choose(1, :accepted)
  expect state.report() == "very very very"
}

test "in any order, a set of choices is refused just if it accepts two that clash" (
  choices: [review.Choice; 12],
  seed: u64,
) {
  var state = review_of(tangled_original, tangled_copies), rng = random.new(seed)
  model = Model { choices: copy choices[..state.size()] }
  var steps = List.filled_by(state.size(), index => review.Step { index, choice: choices[index] })
  rng.shuffle(edit steps)
  has_clash =
    steps.any(step => step.choice is :accepted and not model.rivals(state, step.index).is_empty())
  expect state.choose_all(steps) != has_clash
  if not has_clash { expect state.report() == model.report(state) }
}

test "one cut of doubled words is two alternatives, if a colleague also edits beside it" {
  (original, ann, bob) = each(
    ("We wnet to to the library.", "We wnet to the library.", "We went to the library."),
    ("We do not not agree.", "We do not agree.", "We did not agree."),
    ("Buy aples, pears, pears, figs.", "Buy aples, pears, figs.", "Buy apples, pears, figs."),
    ("We went to to town.", "We went to town.", "We went off to town."),
  )

  expect both_accepted(original, ann, bob) is none
}

// The original has a passage twice over. Three colleagues cut it down to one, and each may also
// edit the word on either side, or a word inside it.
test "what colleagues all cut down to one is in the report once, whatever is accepted" (
  passage: Addition,
  joint: Joint?,
  besides: [(Beside, Beside, Bool); 3],
  seed: u64,
) {
  glue = joint?.text else " "
  kept = passage.map(it => "{it.text}").join(" ") + " kept"
  copies = List.filled_by(3, i => {
    (left, right, edits_inside) = besides[i]
    middle = if edits_inside { kept.replace("the", "a{i}") } else { kept }
    items = ["We all {left.applied_to("saw", i)}", middle, right.applied_to("it", i)]
    "{items.join(glue)} here today."
  })

  original = ["We all saw", kept, kept, "it here today."].join(glue)
  expect accepted_in_any_order(original, copies, seed).count(it => it.starts_with("kept")) == 1
}

test "equal words that aren't cut as a double can both be changed" {
  (original, ann, bob, both) = each(
    ("Score: 0 0 today", "Score: 1 0 today", "Score: 0 2 today", "Score: 1 2 today"),
    ("Costs\n\nCosts rose.", "Costs rose.", "Costs\n\nThey rose.", "They rose."),
  )

  expect both_accepted(original, ann, bob) == both
}

test "two proposals that would run words together are alternatives" {
  (original, ann, bob) = each(
    ("It grew 10 % a year.", "It grew 10% a year.", "It grew 10 percent a year."),
    ("In 2020 , 15 came.", "In 2020, 15 came.", "In 2020 ,15 came."),
    ("We fund R &D here.", "We fund R&D here.", "We fund R and D here."),
    ("See (a) and b.", "See a) and b.", "See(a) and b."),
    ("We met , then left.", "We met, then left.", "We met Ann , then left."),
  )

  expect both_accepted(original, ann, bob) is none
}

test "marks that don't join words leave two proposals free" {
  (original, ann, bob, both) = each(
    ("See 10 – 20.", "See 10– 20.", "See 10 –20.", "See 10–20."),
    ("In May , 15 came.", "In May, 15 came.", "In May ,15 came.", "In May,15 came."),
    ("我们很好", "我不很好", "我们太好", "我不太好"),
  )

  expect both_accepted(original, ann, bob) == both
}

// Ann's first proposal gives "rained.We" whatever Bob's does, and her second parts them again.
test "words that one proposal runs together by itself don't make it clash" {
  (bob, all) = each(
    ("It rained .They left.", "It rained. They left."),
    ("It poured .We left.", "It poured. We left."),
  )

  var state = review_of("It rained .We left.", ["It rained. We left.", bob])
  for index in 0..3 { expect state.choose(index, :accepted) }
  expect state.report() == all
}

test "a proposal that runs words together by itself still clashes over other words" {
  var state = review_of("It rained .We left.", ["It rained. We left.", "It rained and We left."])
  expect state.choose(0, :accepted) and not state.choose(1, :accepted)
}

test "two cuts that share only spacing can both be accepted" {
  (original, ann, bob, both) = each(
    (
      "It rained. We waited. They left.",
      "We waited. They left.",
      "It rained. They left.",
      "They left.",
    ),
    (
      "It rained.¶We waited.¶They left.",
      "It rained.¶They left.",
      "It rained.¶We waited.",
      "It rained.",
    ),
    (
      "Title¶It rained. We waited.¶They left.",
      "Title¶We waited.¶They left.",
      "Title¶It rained.¶They left.",
      "Title¶They left.",
    ),
    (
      "\u{feff}It rained. We waited.¶They left.",
      "We waited.¶They left.",
      "It rained.¶They left.",
      "\u{feff}They left.",
    ),
    ("He (sadly just) left.", "He (just) left.", "He (sadly) left.", "He () left."),
    ("Hi.¶'Go'¶'No'", "Hi.¶'No'", "Hi.¶'Go'", "Hi."),
    ("Hi.¶Costs¶Costs rose.", "Hi.¶Costs rose.", "Hi.¶Costs", "Hi."),
  )

  expect both_accepted(unmarked(original), unmarked(ann), unmarked(bob)) == unmarked(both)
}

fn unmarked(text: Str) -> Text { text.replace("¶", "\n\n") }

test "a cut goes with an addition between its words and its spacing" {
  (original, ann, bob, both) = each(
    (
      "It rained. We waited. They left.",
      "It rained. They left.",
      "It rained. Ann came. We waited. They left.",
      "It rained. Ann came. They left.",
    ),
    ("We won easily.", "We won.", "We won twice easily.", "We won twice."),
    ("It rained.¶We left.", "It rained.", "It rained.¶Ann came.¶We left.", "It rained.¶Ann came."),
    (
      "Hi.¶It rained.¶We left.",
      "Hi.¶We left.",
      "Hi.¶It rained. Ann came.¶We left.",
      "Hi.¶Ann came.¶We left.",
    ),
    (
      "Hi. It rained.\nWe left.",
      "Hi.\nWe left.",
      "Hi. Ann came. It rained.\nWe left.",
      "Hi. Ann came.\nWe left.",
    ),
  )

  expect both_accepted(unmarked(original), unmarked(ann), unmarked(bob)) == unmarked(both)
}

test "a run of cuts leaves one spacing" {
  sentences = ["It rained. ", "We waited. ", "Ann came. "]
  original = "Title\n\n{sentences.join("")}They left.\n"
  var state = review_of(original, sentences.map(it => original.replace(it, "")))
  for index in 0..3 { expect state.choose(index, :accepted) }
  expect state.report() == "Title\n\nThey left.\n"
}

test "other overlaps still clash, as do those that another rule covers" {
  (original, ann, bob) = each(
    ("It is very big.", "It is big.", "It is (very big."),
    ("So the the plan failed.", "the plan failed.", "So the plan failed."),
    ("Hi.¶Thanks all.¶Thanks all.", "Thanks all.", "Hi.¶Thanks all."),
    ("Yes, (we won", "Yes(we won", "Yes,we won"),
    ("Won easily , we left.", "easily , we left.", "Won, we left."),
    ("It rained. We left.", "We left.", "It rained.¶We left."),
    ("It rained.¶We left.", "It rained.", "It rained.¶  We left."),
  )

  expect both_accepted(unmarked(original), unmarked(ann), unmarked(bob)) is none
}

test "a bracket has no spacing of its own, so it clashes with the cut of the word after it" {
  state = review_of("It is very big.\n", ["It is big.\n", "It is (very big).\n"])
  expect groups(state) == [Group { first: 0, end: 2 }, Group { first: 2, end: 3 }]
}

test "cuts and additions of different sentences all go in, with one spacing between any two" (
  passage: Passage,
  is_indented: Bool,
) {
  var state = review_of_passage(passage, is_indented), expected = List<Text>()
  for index in 0..state.size() { expect state.choose(index, :accepted) }
  for index, sentence in passage {
    if sentence.cut is none { expected.push("Old{index} one{index}.") }
    if sentence.addition is not none { expected.push("New{index} two{index}.") }
  }

  report = state.report().utf8_lossy().replace(paragraph_break(is_indented), "\n\n")
  var rest = report[..]
  for index, sentence in expected {
    (spacing, after) = rest.cut_text(sentence)
    expect if index == 0 { spacing == "" } else { Gap.all.any(gap => gap.text == spacing) }
    rest = after else panic("{sentence} is lost")
  }

  // A last line is cut with its own line ending, which no other proposal shares.
  if passage[passage.size - 1].cut is not none and passage[passage.size - 2].gap is :line {
    expect rest == "" or Gap.all.any(gap => gap.text == rest)
  } else {
    expect rest == "\n" or (expected.is_empty() and rest == "")
  }
}

test "her proposals are pooled, and clash, as one more colleague's would" (places: List<Place>) {
  original = original_of(places)
  two = review_of(original, List.filled_by(2, i => copy_of(places, i)))
  state = with_mine(two, compare.changes(original, copy_of(places, 2)))
  expect state.proposals.value == generated(places).proposals.value.map(it => Proposal {
    ..it,
    reviewers: it.reviewers.filter(name => name != "r2"),
    is_mine: it.reviewers.has("r2"),
  })

  expect with_mine(state, []) == two
}

test "two of hers that would run words together clash, though one colleague's wouldn't" {
  mine = [Change { start: 2, end: 3, text: "" }, Change { start: 3, end: 4, text: "percent" }]
  state = with_mine(review_of("10 % more", []), mine)
  expect state.are_rivals(0, 1) and should_clash(state, 0, 1)
}
