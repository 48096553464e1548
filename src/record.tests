import ./queue { EditedCopy }

const ann = "the big cat ran"
const bob = "teh big fox ran off"

fn resumed(saved: Record, texts: [Str]) -> Review {
  var state = queue.gather("teh big dog ran", texts.map(text => EditedCopy { reviewer: "r", text }))
  json.decode_saved<Record>(json.encode(saved)).restore(edit state)
  state
}

test "every choice is read back" (choices: [Choice; 4]) {
  var saved = Record { original: "" }
  var state = resumed(saved, [ann, bob])
  for index, choice in choices { _ = state.choose(index, choice) }
  saved.update(state)
  expect resumed(saved, [bob, ann]).choices == state.choices
}

test "choices outlast a run without their copy, and the newer of two rivals wins" {
  var saved = Record { original: "" }
  for text in [ann, bob] {
    var state = resumed(saved, [text])
    expect state.choose(0, :accepted) and state.choose(1, :accepted)
    saved.update(state)
  }

  expect resumed(saved, [ann]).report() == ann
  expect resumed(saved, [ann, bob]).report() == "the big fox ran off"
}
