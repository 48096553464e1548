import ./helpers { resumed, review_of }
import ./queue { EditedCopy }

const ann = "the big cat ran"
const bob = "teh big fox ran off"

// The copies have one name, so that their order makes no difference.
fn next_run(saved: Record, texts: [Str]) -> Review {
  copies = texts.map(text => EditedCopy { reviewer: "r", text })
  resumed(saved, queue.gather("teh big dog ran", copies))
}

test "every choice is read back" (choices: [Choice; 4]) {
  var saved = Record { original: "" }
  var state = next_run(saved, [ann, bob])
  for index, choice in choices { _ = state.choose(index, choice) }
  saved.update(state)
  expect next_run(saved, [bob, ann]).choices == state.choices
}

test "choices outlast a run without their copy, and the newer of two rivals wins" {
  var saved = Record { original: "" }
  for text in [ann, bob] {
    var state = next_run(saved, [text])
    expect state.choose(0, :accepted) and state.choose(1, :accepted)
    saved.update(state)
  }

  expect next_run(saved, [ann]).report() == ann
  expect next_run(saved, [ann, bob]).report() == "the big fox ran off"
}

// Proposal 1 repeats 0, and 2 and 3 both repeat 1 and overlap each other.
fn repeating() -> Review {
  review_of("We saw libary.", [
    "We saw the libary.",
    "We saw the library.",
    "We saw libary library.",
    "We saw libary library too.",
  ])
}

// Proposal 1 would run words together with 0, and with 2.
fn joining() -> Review { review_of("10 – 20", ["10–20", "10 to 20"]) }

// The versions of the program, by the last kind of clash that each knew of.
table Version | knew_repeats: Bool | knew_joins: Bool {
  overlaps    | false              | false
  repeats     | true               | false
  joins       | true               | true
}

// Returns the proposals that stay accepted, if that version kept these as accepted, newest first.
fn still_accepted(fresh: Review, indexes: [Size], version: Version) -> List<Size> {
  entries = indexes.map(i => Entry {
    change: fresh.change(i),
    choice: :accepted,
    knew_repeats: version.knew_repeats,
    knew_joins: version.knew_joins,
  })

  state = resumed(Record { original: "", entries }, fresh)
  List.filled_by(state.size(), i => Size(i)).filter(i => state.choices[i] is :accepted)
}

test still_accepted {
  repeating(), [0, 1], :overlaps       => [0]
  repeating(), [1, 0], :overlaps       => [0]
  repeating(), [2, 1, 0], :overlaps    => [0, 2]
  repeating(), [3, 2, 1, 0], :overlaps => [0, 3]
  repeating(), [0, 1], :repeats        => [0]
  repeating(), [1, 0], :repeats        => [1]
  joining(), [0, 1, 2], :repeats       => [0, 2]
  joining(), [1, 0, 2], :repeats       => [0, 2]
  joining(), [2, 1], :repeats          => [1]
  joining(), [1, 0, 2], :joins         => [1]
  joining(), [2, 1], :joins            => [2]
}

test "a choice that's made today outranks an old one that it repeats" {
  var state = repeating(), reopened = repeating()
  var saved = Record { original: "" }
  expect state.choose(1, :accepted)
  saved.update(state)
  saved.entries.push(Entry { change: state.change(0), choice: :accepted })
  saved.restore(edit reopened)
  expect reopened.choices == state.choices
}

const wolf = Change { start: 8, end: 11, text: "wolf" }
const cat = Change { start: 8, end: 11, text: "cat" }

// Returns the record after a run with these copies, which ends with this as her one proposal.
fn after_typing(before: Record, texts: [Str], change: Change, choice: Choice) -> Record {
  var saved = copy before, state = queue.with_mine(next_run(before, texts), [change])
  expect state.choose(state.positions()[change], choice)
  saved.update(state)
  saved
}

test "her own proposal comes back with its choice, whichever copies are listed" (choice: Choice) {
  change = each(wolf, cat)
  saved = after_typing(Record { original: "" }, [each(ann, bob)], change, choice)
  state = next_run(saved, [ann, bob][each(0..2)..each(1..3)])
  expect state.mine() == [change] and state.choices[state.positions()[change]] == choice
}

test "her choice outranks an older one about a copy that was left out" {
  var saved = Record { original: "" }
  var state = next_run(saved, [ann])
  expect state.choose(1, :accepted)
  saved.update(state)
  expect next_run(after_typing(saved, [], wolf, :accepted), [ann]).report() == "teh big wolf ran"
  expect next_run(after_typing(saved, [], cat, :rejected), [ann]).report() == "teh big dog ran"
}

test "a proposal that she took back leaves the choices about a copy that was left out" (
  choice: Choice,
) {
  var saved = Record { original: "" }
  var state = next_run(saved, [ann])
  expect state.choose(1, choice)
  saved.update(state)
  saved = after_typing(saved, [], cat, :accepted)
  saved.update(queue.with_mine(next_run(saved, []), []))
  expect next_run(saved, [ann]) == state
}
