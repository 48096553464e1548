import ./helpers { resumed }
import ./queue { EditedCopy }

const ann = "the big cat ran"
const bob = "teh big fox ran off"

// The copies have one name, so that their order makes no difference.
fn next_run(saved: Record, texts: [Str]) -> Review {
  copies = texts.map(text => EditedCopy { reviewer: "r", text })
  resumed(saved, queue.gather("teh big dog ran", copies))
}

test "every choice is read back" (choices: [Choice; 4]) {
  var saved = Record { original: "" }
  var state = next_run(saved, [ann, bob])
  for index, choice in choices { _ = state.choose(index, choice) }
  saved.update(state)
  expect next_run(saved, [bob, ann]).choices == state.choices
}

test "choices outlast a run without their copy, and the newer of two rivals wins" {
  var saved = Record { original: "" }
  for text in [ann, bob] {
    var state = next_run(saved, [text])
    expect state.choose(0, :accepted) and state.choose(1, :accepted)
    saved.update(state)
  }

  expect next_run(saved, [ann]).report() == ann
  expect next_run(saved, [ann, bob]).report() == "the big fox ran off"
}

const wolf = Change { start: 8, end: 11, text: "wolf" }
const cat = Change { start: 8, end: 11, text: "cat" }

// Returns the record after a run with these copies, which ends with this as her one proposal.
fn after_typing(before: Record, texts: [Str], change: Change, choice: Choice) -> Record {
  var saved = copy before, state = queue.with_mine(next_run(before, texts), [change])
  expect state.choose(state.positions()[change], choice)
  saved.update(state)
  saved
}

test "her own proposal comes back with its choice, whichever copies are listed" (choice: Choice) {
  change = each(wolf, cat)
  saved = after_typing(Record { original: "" }, [each(ann, bob)], change, choice)
  state = next_run(saved, [ann, bob][each(0..2)..each(1..3)])
  expect state.mine() == [change] and state.choices[state.positions()[change]] == choice
}

test "her choice outranks an older one about a copy that was left out" {
  var saved = Record { original: "" }
  var state = next_run(saved, [ann])
  expect state.choose(1, :accepted)
  saved.update(state)
  expect next_run(after_typing(saved, [], wolf, :accepted), [ann]).report() == "teh big wolf ran"
  expect next_run(after_typing(saved, [], cat, :rejected), [ann]).report() == "teh big dog ran"
}

test "a proposal that she took back leaves the choices about a copy that was left out" (
  choice: Choice,
) {
  var saved = Record { original: "" }
  var state = next_run(saved, [ann])
  expect state.choose(1, choice)
  saved.update(state)
  saved = after_typing(saved, [], cat, :accepted)
  saved.update(queue.with_mine(next_run(saved, []), []))
  expect next_run(saved, [ann]) == state
}
