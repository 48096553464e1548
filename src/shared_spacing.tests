// Which overlapping proposals can both be accepted, since they share only spacing. assembly.tests
// has more on which spacing is kept.
import ./generators { Gap, Sentences, paragraph_break, review_of_sentences }
import ./grouping { Group, groups }
import ./helpers { both_accepted, review_of }

test "two cuts that share only spacing can both be accepted" {
  (original, ann, bob, both) = each(
    (
      "It rained. We waited. They left.",
      "We waited. They left.",
      "It rained. They left.",
      "They left.",
    ),
    (
      "It rained.¶We waited.¶They left.",
      "It rained.¶They left.",
      "It rained.¶We waited.",
      "It rained.",
    ),
    (
      "Title¶It rained. We waited.¶They left.",
      "Title¶We waited.¶They left.",
      "Title¶It rained.¶They left.",
      "Title¶They left.",
    ),
    (
      "\u{feff}It rained. We waited.¶They left.",
      "We waited.¶They left.",
      "It rained.¶They left.",
      "\u{feff}They left.",
    ),
    ("He (sadly just) left.", "He (just) left.", "He (sadly) left.", "He () left."),
    ("Hi.¶'Go'¶'No'", "Hi.¶'No'", "Hi.¶'Go'", "Hi."),
    ("Hi.¶Costs¶Costs rose.", "Hi.¶Costs rose.", "Hi.¶Costs", "Hi."),
  )

  expect both_accepted(unmarked(original), unmarked(ann), unmarked(bob)) == unmarked(both)
}

fn unmarked(text: Str) -> Text { text.replace("¶", "\n\n") }

test "a cut goes with an addition between its words and its spacing" {
  (original, ann, bob, both) = each(
    (
      "It rained. We waited. They left.",
      "It rained. They left.",
      "It rained. Ann came. We waited. They left.",
      "It rained. Ann came. They left.",
    ),
    ("We won easily.", "We won.", "We won twice easily.", "We won twice."),
    ("It rained.¶We left.", "It rained.", "It rained.¶Ann came.¶We left.", "It rained.¶Ann came."),
    (
      "Hi.¶It rained.¶We left.",
      "Hi.¶We left.",
      "Hi.¶It rained. Ann came.¶We left.",
      "Hi.¶Ann came.¶We left.",
    ),
    (
      "Hi. It rained.\nWe left.",
      "Hi.\nWe left.",
      "Hi. Ann came. It rained.\nWe left.",
      "Hi. Ann came.\nWe left.",
    ),
  )

  expect both_accepted(unmarked(original), unmarked(ann), unmarked(bob)) == unmarked(both)
}

test "a run of cuts leaves one spacing" {
  sentences = ["It rained. ", "We waited. ", "Ann came. "]
  original = "Title\n\n{sentences.join("")}They left.\n"
  var state = review_of(original, sentences.map(it => original.replace(it, "")))
  for index in 0..3 { expect state.choose(index, :accepted) }
  expect state.report() == "Title\n\nThey left.\n"
}

test "other overlaps still clash, as do those that another rule covers" {
  (original, ann, bob) = each(
    ("It is very big.", "It is big.", "It is (very big."),
    ("So the the plan failed.", "the plan failed.", "So the plan failed."),
    ("Hi.¶Thanks all.¶Thanks all.", "Thanks all.", "Hi.¶Thanks all."),
    ("Yes, (we won", "Yes(we won", "Yes,we won"),
    ("Won easily , we left.", "easily , we left.", "Won, we left."),
    ("It rained. We left.", "We left.", "It rained.¶We left."),
    ("It rained.¶We left.", "It rained.", "It rained.¶  We left."),
  )

  expect both_accepted(unmarked(original), unmarked(ann), unmarked(bob)) is none
}

test "a bracket has no spacing of its own, so it clashes with the cut of the word after it" {
  state = review_of("It is very big.\n", ["It is big.\n", "It is (very big).\n"])
  expect groups(state) == [Group { first: 0, end: 2 }, Group { first: 2, end: 3 }]
}

test "cuts and additions of different sentences all go in, with one spacing between any two" (
  sentences: Sentences,
  is_indented: Bool,
) {
  var state = review_of_sentences(sentences, is_indented), expected = List<Text>()
  for index in 0..state.size() { expect state.choose(index, :accepted) }
  for index, sentence in sentences {
    if sentence.cut is none { expected.push("Old{index} one{index}.") }
    if sentence.addition is not none { expected.push("New{index} two{index}.") }
  }

  report = state.report().utf8_lossy().replace(paragraph_break(is_indented), "\n\n")
  var rest = report[..]
  for index, sentence in expected {
    (spacing, after) = rest.cut_text(sentence)
    expect if index == 0 { spacing == "" } else { Gap.all.any(gap => gap.text == spacing) }
    rest = after else panic("{sentence} is lost")
  }

  // A last line is cut with its own line ending, which no other proposal shares.
  if sentences[sentences.size - 1].cut is not none and sentences[sentences.size - 2].gap is :line {
    expect rest == "" or Gap.all.any(gap => gap.text == rest)
  } else {
    expect rest == "\n" or (expected.is_empty() and rest == "")
  }
}
