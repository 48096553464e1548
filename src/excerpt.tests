import ./queue { EditedCopy }

fn review_of(original: Str, texts: [Str]) -> Review {
  queue.gather(original, texts.map(text => EditedCopy { reviewer: "ann", text }))
}

fn shown(state: Review, index: Size) -> Text {
  parts = around(state, index).map(piece => match piece.role {
    :plain => piece.text
    :adopted => "<{piece.text}>"
    :removed => "[-{piece.text}]"
    :added => "[+{piece.text}]"
  })

  parts.join("")
}

test "a proposal is shown in its whole paragraph, and no more" {
  (line, blank) = each(("\n", "\n\n"), ("\r\n", "\r\n\r\n"), ("\n", "\n \n\n"))
  original = "Title{blank}One{line}teh two{line}three{blank}End"
  state = review_of(original, [original.replace("teh", "the")])
  expect shown(state, 0) == "One{line}[-teh][+the] two{line}three"
}

test "the paragraph has the accepted proposals, apart from rivals" {
  var state = review_of("teh big dog ran", ["the big cat ran", "teh big fox ran off"])
  for index in [0, 1, 3] { expect state.choose(index, :accepted) }
  expect shown(state, 2) == "<the> big [-dog][+fox] ran< off>"
  expect shown(state, 0) == "[-teh][+the] big <cat> ran< off>"
}

test "an accepted insertion that touches the proposal is shown once, on its own side" {
  var state = review_of("a dog", ["a big dog", "a cat", "a dog!"])
  for index in 0..3 { expect state.choose(index, :accepted) }
  expect shown(state, 0) == "a [+big ]<cat><!>"
  expect shown(state, 1) == "a <big >[-dog][+cat]<!>"
  expect shown(state, 2) == "a <big ><cat>[+!]"
}

test "paragraphs that are joined are both shown, and the spacing is made visible" {
  expect shown(review_of("A.\n\nB.\n\nC.\n\nD.", ["A.\n\nB. C.\n\nD."]), 0) == "B.[-¶\n¶\n][+·]C."
}

test "a paragraph of many screens is cut on both sides" {
  filler = "é ".repeat(4000)
  text = shown(review_of("{filler}teh {filler}", ["{filler}the {filler}"]), 0)
  expect text.starts_with("…") and text.ends_with("…") and text.contains("é [-teh][+the] é")
}

test "wrapped lines are joined, but a list's aren't" {
  long = "word ".repeat(12) + "end"
  original = "{long}\nteh {long}\n- item"
  expect shown(review_of(original, [original.replace("teh", "the")]), 0)
    == "{long} [-teh][+the] {long}\n- item"
}
