import ./compare
import ./generators { Place, copy_of, generated }
import ./helpers { review_of }
import ./models { Model }

fn sample() -> Review {
  queue.gather("Title\n\nSo teh big dog ran.\nIt was very fast.", [
    queue.EditedCopy { reviewer: "ann", text: "News\n\nSo the big cat ran off.\nIt was fast." },
    queue.EditedCopy { reviewer: "bob", text: "Title\n\nSo the big fox ran.\nIt was very fast." },
  ])
}

test "a note sorts all of a colleague's suggestions by what became of them" {
  var state = sample()
  for (index, choice) in [
    (1, review.Choice.accepted),
    (3, :accepted),
    (4, :rejected),
    (5, :postponed),
  ] {
    expect state.choose(index, choice)
  }

  expect write(state, "report.txt", "ann") == """
    Dear ann,

    Thank you for reading report.txt. You made 5 suggestions, and I used 1.
    The line numbers are those of the text that I sent you.

    Used:
    - Line 3: change “teh” to “the” after “So”

    Not used:
    - Line 3: add “off” after “big dog ran”

    Not used, since I took another suggestion for the same words:
    - Line 3: change “dog” to “cat” after “So teh big”

    Not decided yet:
    - Line 1: change “Title” to “News”
    - Line 4: cut “very” after “It was”

    """

  // A shared proposal is credited to each of its reviewers, and nobody hears of the others' edits.
  other = write(state, "report.txt", "bob")
  expect other.contains("You made 2 suggestions, and I used 2.")
  expect not other.contains("Not ") and not other.contains("ann") and not other.contains("cat")
}

test "a colleague who changed nothing is thanked too" {
  expect write(sample(), "report.txt", "cy")
    == "Dear cy,\n\nThank you for reading report.txt. Your copy had no changes.\n"
}

test "what her own wording rules out comes straight after what was used, and doesn't quote it" {
  var state = queue.with_mine(sample(), [Change { start: 14, end: 21, text: "wolf" }])
  expect state.is_mine(2) and state.choose(2, :accepted)
  expect state.choose(1, :accepted) and state.choose(0, :rejected)
  note = write(state, "report.txt", "ann")
  expect note.contains("I used 1.") and not note.contains("wolf") and note.contains("""
    after “So”

    Not used as it stood, since I reworded that part myself:
    - Line 3: change “dog” to “cat” after “So teh big”

    Not used:
    """)
}

table heading_for(label: Str, has_rival_of_mine: Bool) -> Str {
  "accepted"  | _     => "Used:"
  "rejected"  | _     => "Not used:"
  "ruled out" | true  => "Not used as it stood, since I reworded that part myself:"
  "ruled out" | false => "Not used, since I took another suggestion for the same words:"
  _           | _     => "Not decided yet:"
}

type Places = List<Place> where it.size <= 40

// The proof stops at `outcomes`, so this reads the note itself.
test "a note lists each of a colleague's suggestions once, under the heading that's true" (
  places: Places,
  typed: Places?,
) {
  var state = generated(places)
  if typed is some(more) {
    // Her text begins as the first colleague's does.
    text = copy_of(places[..places.size / 2], 0) + copy_of(more, 0)
    state = queue.with_mine(state, compare.changes(state.original.value, text))
  }

  drawn = places + (typed else [])
  for index in 0..state.size() { _ = state.choose(index, drawn[index % drawn.size].choice) }
  (reviewer, model) = ("r{each(0..3)}", Model { choices: state.choices })
  var expected = List<Text>()
  for index, proposal in state.proposals.value {
    if not proposal.reviewers.has(reviewer) { continue }
    line = state.original.value[..proposal.change.start].count("\n") + 1
    action = describe(state.original.value, proposal.change)
    has_rival_of_mine = model.rivals(state, index).any(other => state.is_mine(other))
    heading = heading_for(model.label(state, index), has_rival_of_mine)
    expected.push("{heading} - Line {line}: {action}")
  }

  note = write(state, "report.txt", reviewer)
  var listed = List<Text>(), heading = ""
  for line in note.lines() {
    if line.starts_with("- ") { listed.push("{heading} {line}") } else { heading = line }
  }

  expect listed.sorted() == expected.sorted()
  used = expected.count(line => line.starts_with("Used:"))
  expect note.contains("You made {expected.size} suggestion") != expected.is_empty()
  expect note.contains(", and I used {used}.") != expected.is_empty()
  expect ["r0", "r1", "r2"].all(name => note.contains(name) == (name == reviewer))
}

test "a note is the same whether or not the original has a byte-order mark" {
  edited = each("Oh teh dog.", "So the dog.", "And So teh dog.", "So teh dog ran.")
  (plain, marked) = (review_of("So teh dog.", [edited]), review_of("\u{feff}So teh dog.", [edited]))
  expect write(marked, "report.txt", "r0") == write(plain, "report.txt", "r0")
}

test "two cuts that share a space are each used, alone or together" {
  (ann, bob) = ("We waited. They left.\n", "It rained. They left.\n")
  var state = review_of("It rained. We waited. They left.\n", [ann, bob])
  first = each(0, 1)
  expect state.choose(first, :accepted) and state.report() == [ann, bob][first]
  expect state.choose(1 - first, :accepted) and state.report() == "They left.\n"
  expect write(state, "report.txt", "r0").contains("Used:\n- Line 1: cut “It rained.”")
  expect write(state, "report.txt", "r1").contains("Used:\n- Line 1: cut “We waited.”")
}
