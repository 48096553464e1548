import io
import json
import system { FakeDisk }
import ./folder { Folder, fresh, saved_names, text_in }
import ./helpers { resumed, review_of }

with Fs, Disk, FileInfo, FileControl = FakeDisk.new()

// Proposal 1 repeats 0, and 2 and 3 both repeat 1 and overlap each other.
fn repeating() -> Review {
  review_of("We saw libary.", [
    "We saw the libary.",
    "We saw the library.",
    "We saw libary library.",
    "We saw libary library too.",
  ])
}

// Proposal 1 would run words together with 0, and with 2.
fn joining() -> Review { review_of("10 – 20", ["10–20", "10 to 20"]) }

// The versions of the program, by the last kind of clash that each knew of.
table Version | knew_repeats: Bool | knew_joins: Bool {
  overlaps    | false              | false
  repeats     | true               | false
  joins       | true               | true
}

// Returns the proposals that stay accepted, if that version kept these as accepted, newest first.
fn still_accepted(fresh: Review, indexes: [Size], version: Version) -> List<Size> {
  entries = indexes.map(i => Entry {
    change: fresh.change(i),
    choice: :accepted,
    knew_repeats: version.knew_repeats,
    knew_joins: version.knew_joins,
  })

  state = resumed(Record { original: "", entries }, fresh)
  List.filled_by(state.size(), i => Size(i)).filter(i => state.choices[i] is :accepted)
}

test still_accepted {
  repeating(), [0, 1], :overlaps       => [0]
  repeating(), [1, 0], :overlaps       => [0]
  repeating(), [2, 1, 0], :overlaps    => [0, 2]
  repeating(), [3, 2, 1, 0], :overlaps => [0, 3]
  repeating(), [0, 1], :repeats        => [0]
  repeating(), [1, 0], :repeats        => [1]
  joining(), [0, 1, 2], :repeats       => [0, 2]
  joining(), [1, 0, 2], :repeats       => [0, 2]
  joining(), [2, 1], :repeats          => [1]
  joining(), [1, 0, 2], :joins         => [1]
  joining(), [2, 1], :joins            => [2]
}

test "a choice that's made today outranks an old one that it repeats" {
  var state = repeating(), reopened = repeating()
  var saved = Record { original: "" }
  expect state.choose(1, :accepted)
  saved.update(state)
  saved.entries.push(Entry { change: state.change(0), choice: :accepted })
  saved.restore(edit reopened)
  expect reopened.choices == state.choices
}

test "a save by an older version isn't taken to be up to date, and its choices are kept" {
  out = Folder.new("out", [], "report.txt", ["r0", "r1"])
  original = "We do not not agree."
  io.make_folders("out")

  // Both cuts could be accepted then, and the record didn't say what the last save held.
  io.save(
    "out/choices.json",
    [
      `{"original":"`,
      "{record.fingerprint(original)}",
      `","entries":[`,
      `{"change":{"start":3,"end":9,"text":"did"},"choice":"accepted","knew_repeats":true},`,
      `{"change":{"start":9,"end":13,"text":""},"choice":"accepted","knew_repeats":true}],`,
      `"written":["00"],"needs_saving":false}`,
    ].join(""),
  )

  var state = review_of(original, ["We do not agree.", "We did not agree."])
  expect out.restore_choices(edit state) and state.report() == "We did not agree."
}

test "an older save that recorded only its texts isn't up to date, though no choice was made" {
  original = record.fingerprint(fresh().original.value)
  written: List<Text> = each([], ["00"])
  io.make_folders("out")
  io.save("out/choices.json", json.encode(Record { original, written }))
  var state = fresh()
  out = Folder.new("out", [], "report.txt", ["r0", "r1"])
  expect out.restore_choices(edit state) != written.is_empty()
}

fn kept_record() -> Record { json.decode_saved<Record>(io.read("out/choices.json")) }

// Leaves the folder as a version that kept no names did after two saves, and returns the first's
// report.
fn save_as_older(out: Folder, needs_saving: Bool) -> Text {
  var state = fresh()
  _ = out.save_results(state)
  (report, first) = (text_in("final-report.txt"), kept_record().last_saved)
  expect state.choose(0, :accepted)
  _ = out.save_results(state)
  saved = kept_record()
  older = Record { ..saved, written: first + saved.last_saved, needs_saving, files: Map() }
  io.save("out/choices.json", json.encode(older))
  report
}

test "after an older version's complete save, just the files that she changed are renamed" {
  out = Folder.new("out", [], "report.txt", ["r0", "r1"])
  earlier = save_as_older(out, needs_saving: false)
  name = each(saved_names)
  text = each(earlier, text_in(each(saved_names)))
  expected: List<Text> = if text == text_in(name) { [] } else { ["edited-1-{name}"] }
  io.save("out/{name}", text)

  var state = fresh()
  expect state.choose(1, :accepted)
  for _ in 0..each(0..3) { out.keep_choices(state) }
  expect out.save_results(state) == expected
}

test "if an older version's last save may have been cut short, each file that would change is kept" {
  out = Folder.new("out", [], "report.txt", ["r0", "r1"])
  _ = save_as_older(out, needs_saving: true)
  var state = fresh()
  expect state.choose(0, :accepted) and state.choose(1, :accepted)
  expect out.save_results(state) == ["edited-1-final-report.txt", "edited-1-note-for-r1.txt"]
  expect out.save_results(fresh()).is_empty()
}
