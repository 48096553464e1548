import random
import ./generators { Sentences, review_of_sentences }
import ./helpers { review_of }

fn shown(state: Review, index: Size) -> Text {
  parts = around(state, index).map(piece => match piece.role {
    :plain => piece.text
    :adopted => "<{piece.text}>"
    :removed => "[-{piece.text}]"
    :added => "[+{piece.text}]"
  })

  parts.join("")
}

test "a proposal is shown in its whole paragraph, and no more" {
  (line, blank) = each(("\n", "\n\n"), ("\r\n", "\r\n\r\n"), ("\n", "\n \n\n"))
  original = "Title{blank}One{line}teh two{line}three{blank}End"
  state = review_of(original, [original.replace("teh", "the")])
  expect shown(state, 0) == "One{line}[-teh][+the] two{line}three"
}

test "the paragraph has the accepted proposals, apart from rivals" {
  var state = review_of("teh big dog ran", ["the big cat ran", "teh big fox ran off"])
  for index in [0, 1, 3] { expect state.choose(index, :accepted) }
  expect shown(state, 2) == "<the> big [-dog][+fox] ran< off>"
  expect shown(state, 0) == "[-teh][+the] big <cat> ran< off>"
}

test "an accepted insertion that touches the proposal is shown once, on its own side" {
  var state = review_of("a dog", ["a big dog", "a cat", "a dog!"])
  for index in 0..3 { expect state.choose(index, :accepted) }
  expect shown(state, 0) == "a [+big ]<cat><!>"
  expect shown(state, 1) == "a <big >[-dog][+cat]<!>"
  expect shown(state, 2) == "a <big ><cat>[+!]"
}

test "paragraphs that are joined are both shown, and the spacing is made visible" {
  expect shown(review_of("A.\n\nB.\n\nC.\n\nD.", ["A.\n\nB. C.\n\nD."]), 0) == "B.[-¶\n¶\n][+·]C."
}

test "a paragraph of many screens is cut on both sides" {
  filler = "é ".repeat(4000)
  text = shown(review_of("{filler}teh {filler}", ["{filler}the {filler}"]), 0)
  expect text.starts_with("…") and text.ends_with("…") and text.contains("é [-teh][+the] é")
}

test "wrapped lines are joined, but a list's aren't" {
  long = "word ".repeat(12) + "end"
  original = "{long}\nteh {long}\n- item"
  expect shown(review_of(original, [original.replace("teh", "the")]), 0)
    == "{long} [-teh][+the] {long}\n- item"
}

test "proposals that share spacing are shown as the report has them" {
  (original, copies, first, second) = each(
    (
      "It rained. We sat. I left.",
      ["We sat. I left.", "It rained. I left."],
      "[-It rained. ]I left.",
      "[-We sat. ]I left.",
    ),
    (
      "We won easily.",
      ["We won.", "We won twice easily."],
      "We won <twice>[- easily].",
      "We won[+ twice].",
    ),
  )

  var state = review_of(original, copies.map(it => "{it}"))
  expect state.choose(0, :accepted) and state.choose(1, :accepted)
  expect shown(state, 0) == first and shown(state, 1) == second
}

// Returns the paragraph as it reads without the pieces that have this role.
fn reading(pieces: [Piece], left_out: Role) -> Text {
  text = pieces.filter(piece => piece.role != left_out).map(piece => piece.text).join("")
  on_one_line(text.replace("¶", "").replace("⇥", "\t"))
}

// The screen may join wrapped lines.
fn on_one_line(text: Str) -> Text { text.replace("\n", " ") }

test "the paragraph reads as the report would, with the proposal and without it" (
  sentences: Sentences,
  is_indented: Bool,
  seed: u64,
) {
  var state = review_of_sentences(sentences, is_indented), rng = random.new(seed)
  for index in 0..state.size() {
    if rng.below(4) > 0 { expect state.choose(index, :accepted) }
  }

  for index in 0..state.size() {
    pieces = around(state, index)
    for (choice, left_out) in [(review.Choice.accepted, Role.removed), (:rejected, :added)] {
      var trial = copy state
      expect trial.choose(index, choice)
      expect on_one_line(trial.report().utf8_lossy()).contains(reading(pieces, left_out))
    }
  }
}
