import ./queue { EditedCopy }

const ann = "the big cat ran"
const bob = "teh big fox ran off"

fn resumed(saved: Record, texts: [Str]) -> Review {
  var state = queue.gather("teh big dog ran", texts.map(text => EditedCopy { reviewer: "r", text }))
  json.decode_saved<Record>(json.encode(saved)).restore(edit state)
  state
}

test "every choice is read back" (choices: [Choice; 4]) {
  var saved = Record { original: "" }
  var state = resumed(saved, [ann, bob])
  for index, choice in choices { _ = state.choose(index, choice) }
  saved.update(state)
  expect resumed(saved, [bob, ann]).choices == state.choices
}

test "choices outlast a run without their copy, and the newer of two rivals wins" {
  var saved = Record { original: "" }
  for text in [ann, bob] {
    var state = resumed(saved, [text])
    expect state.choose(0, :accepted) and state.choose(1, :accepted)
    saved.update(state)
  }

  expect resumed(saved, [ann]).report() == ann
  expect resumed(saved, [ann, bob]).report() == "the big fox ran off"
}

// Proposal 1 repeats 0, and 2 and 3 both repeat 1 and overlap each other.
fn repeating() -> Review {
  texts = [
    "We saw the libary.",
    "We saw the library.",
    "We saw libary library.",
    "We saw libary library too.",
  ]
  queue.gather("We saw libary.", texts.map(text => EditedCopy { reviewer: text, text }))
}

// Returns the proposals that stay accepted, if the record has these accepted, newest first.
fn still_accepted(indexes: [Size], knew_repeats: Bool) -> List<Size> {
  var state = repeating()
  entries = indexes.map(i => Entry { change: state.change(i), choice: :accepted, knew_repeats })
  Record { original: "", entries }.restore(edit state)
  List.filled_by(4, i => Size(i)).filter(i => state.choices[i] is :accepted)
}

test still_accepted {
  [0, 1], false       => [0]
  [1, 0], false       => [0]
  [2, 1, 0], false    => [0, 2]
  [3, 2, 1, 0], false => [0, 3]
  [0, 1], true        => [0]
  [1, 0], true        => [1]
}

// Proposal 1 would run words together with 0, and with 2.
fn joining() -> Review {
  queue.gather("10 – 20", ["10–20", "10 to 20"].map(text => EditedCopy { reviewer: text, text }))
}

// As `still_accepted`, for a version that knew of repeats.
fn still_joined(indexes: [Size], knew_joins: Bool) -> List<Size> {
  var state = joining()
  entries = indexes.map(i => Entry {
    change: state.change(i),
    choice: :accepted,
    knew_repeats: true,
    knew_joins,
  })

  Record { original: "", entries }.restore(edit state)
  List.filled_by(3, i => Size(i)).filter(i => state.choices[i] is :accepted)
}

test still_joined {
  [0, 1, 2], false => [0, 2]
  [1, 0, 2], false => [0, 2]
  [2, 1], false    => [1]
  [1, 0, 2], true  => [1]
  [2, 1], true     => [2]
}

test "a choice that's made today outranks an old one that it repeats" {
  var state = repeating(), reopened = repeating()
  var saved = Record { original: "" }
  expect state.choose(1, :accepted)
  saved.update(state)
  saved.entries.push(Entry { change: state.change(0), choice: :accepted })
  saved.restore(edit reopened)
  expect reopened.choices == state.choices
}

const wolf = Change { start: 8, end: 11, text: "wolf" }
const cat = Change { start: 8, end: 11, text: "cat" }

// Returns the record after a run with these copies, which ends with this as her one proposal.
fn after_typing(before: Record, texts: [Str], change: Change, choice: Choice) -> Record {
  var saved = copy before, state = queue.with_mine(resumed(before, texts), [change])
  expect state.choose(state.positions()[change], choice)
  saved.update(state)
  saved
}

test "her own proposal comes back with its choice, whichever copies are listed" (choice: Choice) {
  change = each(wolf, cat)
  saved = after_typing(Record { original: "" }, [each(ann, bob)], change, choice)
  state = resumed(saved, [ann, bob][each(0..2)..each(1..3)])
  expect state.mine() == [change] and state.choices[state.positions()[change]] == choice
}

test "her choice outranks an older one about a copy that was left out" {
  var saved = Record { original: "" }
  var state = resumed(saved, [ann])
  expect state.choose(1, :accepted)
  saved.update(state)
  expect resumed(after_typing(saved, [], wolf, :accepted), [ann]).report() == "teh big wolf ran"
  expect resumed(after_typing(saved, [], cat, :rejected), [ann]).report() == "teh big dog ran"
}

test "a proposal that she took back leaves the choices about a copy that was left out" (
  choice: Choice,
) {
  var saved = Record { original: "" }
  var state = resumed(saved, [ann])
  expect state.choose(1, choice)
  saved.update(state)
  saved = after_typing(saved, [], cat, :accepted)
  saved.update(queue.with_mine(resumed(saved, []), []))
  expect resumed(saved, [ann]) == state
}
