import file_details
import system { FakeDisk }
import ./changes
import ./helpers { review_of, tangled_copies, tangled_original }
import ./queue

with Fs, Disk, FileInfo, FileControl = FakeDisk.new()

pub fn fresh() -> Review {
  review_of("So teh dog ran.", ["So the dog ran.", "So the dog ran off."])
}

pub fn text_in(name: Str) -> Text {
  io.read_text("out/{name}") catch io.Error { reason: :missing, .. } { "" }
}

test "wherever the power fails in a save, her work is kept and no note is at odds with the report" {
  out = Folder.new("out", [], "report.txt", ["r0", "r1"])
  var state = fresh()
  _ = out.save_results(state)
  io.save("out/note-for-r1.txt", "Polished by hand")
  expect state.choose(0, :accepted)
  out.keep_choices(state)

  cut = each(0..=40)
  Disk.power_loss_after = cut
  var is_saved = true
  _ = out.save_results(state) catch _ { is_saved = false }
  expect is_saved or cut < 40  // The last cut comes after the whole save.
  Disk.restart(each(0..10))

  is_new = text_in("final-report.txt") == "So the dog ran."
  expect is_new or (not is_saved and text_in("final-report.txt") == "So teh dog ran.")
  for note in [text_in("note-for-r0.txt"), text_in("note-for-r1.txt")] {
    if is_saved or note.starts_with("Dear") { expect note.contains("I used 1.") == is_new }
  }

  expect ["note-for-r1.txt", "edited-1-note-for-r1.txt"].any(
    it => text_in(it) == "Polished by hand"
  )

  // The next run has her choices, and offers to save them unless the report and notes are whole.
  var resumed = fresh()
  needs_saving = out.restore_choices(edit resumed)
  expect resumed.choices == state.choices
  expect needs_saving or (is_new and text_in("note-for-r1.txt").contains("I used 1."))
}

test "the note of a colleague whose copy is no longer listed is removed" {
  _ = Folder.new("out", [], "report.txt", ["r0", "r1"]).save_results(fresh())
  expect Folder.new("out", [], "report.txt", ["r0"]).save_results(fresh()).is_empty()
  expect io.list_names("out") == ["choices.json", "final-report.txt", "note-for-r0.txt"]
}

test "a note that she has edited is renamed, even if that colleague's copy is no longer listed" {
  _ = Folder.new("out", [], "report.txt", ["r0", "r1"]).save_results(fresh())
  io.save("out/note-for-r1.txt", text_in("note-for-r1.txt") + "See you soon.")
  expect Folder.new("out", [], "report.txt", ["r0"]).save_results(fresh())
    == ["edited-1-note-for-r1.txt"]
}

test "a folder is refused if any input is in it, even by way of a link" {
  io.make_folders("out")
  io.save("report.txt", "Hi")
  io.save("out/note-for-ann.txt", "Hi")
  file_details.make_symlink("out/note-for-ann.txt", "ann.txt")
  file_details.make_symlink("out", "shortcut")
  expect Folder.new("out", ["report.txt"], "report.txt", []) succeeds
  expect Folder.new("out", ["report.txt", "ann.txt"], "report.txt", []) fails Problem { .. }
  expect Folder.new("shortcut", ["out/note-for-ann.txt"], "report.txt", []) fails Problem { .. }
}

// One run of the program. She may make a choice, and then she may save.
type Visit { has_copy: [Bool; 4], is_reversed: Bool, step: (u8, review.Choice)?, saves: Bool }
type Visits = List<Visit> where it.size <= 8

fn Visit.open(self) -> (Folder, Review) {
  var copies = List<queue.EditedCopy>()
  for index, text in tangled_copies {
    if @has_copy[index] { copies.push(queue.EditedCopy { reviewer: "r{index}", text }) }
  }

  if @is_reversed { copies.reverse() }
  out = Folder.new("out", [], "report.txt", copies.map(it => it.reviewer))
  (out, queue.gather(tangled_original, copies))
}

fn results() -> List<(Text, Text)> {
  io.list_names("out").filter(name => name != "choices.json").map(name => (name, text_in(name)))
}

test "whichever copies each run lists, it offers to save if that would change any file" (
  visits: Visits,
) {
  io.make_folders("out")
  for visit in visits {
    (out, gathered) = visit.open()
    var state = gathered
    if not out.restore_choices(edit state) and io.exists("out/choices.json") {
      before = results()
      _ = out.save_results(state)
      expect results() == before
    }

    if visit.step is some((place, choice)) and state.size() > 0 {
      _ = state.choose(place % state.size(), choice)
      out.keep_choices(state)
    }

    if visit.saves {
      _ = out.save_results(state)
      (again, regathered) = Visit { ..visit, is_reversed: not visit.is_reversed }.open()
      var reopened = regathered
      expect not again.restore_choices(edit reopened)
    }
  }
}

test "a copy that she kept of a note outlasts the next save" {
  out = Folder.new("out", [], "report.txt", ["r0", "r1"])
  var state = fresh()
  _ = out.save_results(state)
  sent = text_in("note-for-r0.txt")
  io.save("out/note-for-r0 (as sent).txt", sent)
  expect state.choose(0, :accepted)
  expect out.save_results(state).is_empty() and text_in("note-for-r0 (as sent).txt") == sent
}

table Stem | text: Str {
  note     | "note-for-r0"
  stranger | "note-for-the plumber"
  report   | "final-report"
  renamed  | "edited-1-note-for-r0"
  other    | "minutes"
}

table Suffix | text: Str {
  second     | " (2).txt"
  backup     | ".txt~"
  word       | ".docx"
  bare       | ""
}

type Contents = old_note | old_report | letter | binary | folder
type HerFiles = List<(Stem, Suffix, Contents)> where it.size <= 6

test "a save changes nothing else in the folder, however like its own files" (files: HerFiles) {
  var state = fresh()
  _ = Folder.new("out", [], "report.txt", ["r0", "r1"]).save_results(state)
  var hers = Map<Text, List<u8>>()
  for (stem, suffix, contents) in files {
    name = stem.text + suffix.text
    if io.exists("out/{name}") { continue }
    if contents is :folder { io.make_folders("out/{name}") }
    path = if contents is :folder { "{name}/inside" } else { name }
    hers[path] = match contents {
      :old_note => io.read("out/note-for-r0.txt")
      :old_report => io.read("out/final-report.txt")
      :letter | :folder => copy "Dear the plumber,\n\nIt leaks.".bytes
      :binary => [0xff, 0]
    }

    io.Folder.open_to_edit("out").save(path, hers[path])
  }

  names = io.list_names("out")
  expect state.choose(0, :accepted)
  expect Folder.new("out", [], "report.txt", ["r0"]).save_results(state).is_empty()
  expect io.list_names("out") == names.filter(name => name != "note-for-r1.txt")
  for path, bytes in hers { expect io.Folder.open_to_read("out").read(path) == bytes }
}

test "a record is damaged if a wording of hers is outside the original, or splits a character" {
  var state = review_of("café", ["bar"])
  change = changes.Change { start: 0, end: each(4, 6), text: "" }
  saved = Record {
    original: record.fingerprint("café"),
    mine: [record.Typed { change, choice: :accepted }],
  }

  out = Folder.new("out", [], "report.txt", ["r0"])
  out.write_record(saved)
  expect out.restore_choices(edit state) fails Problem { .. }
}

pub const saved_names = ["final-report.txt", "note-for-r0.txt", "note-for-r1.txt"]

// She writes one of the texts that any file has had, or a new one. The power fails in a save after
// `cut` changes to the disk.
type Turn { writes: List<(u8, u8)>, accepts: [Bool; 2], has_both: Bool, cut: u8? }
type Turns = List<Turn> where it.size <= 8

test "whatever she writes in its files, and wherever a save stops, her edit is kept" (
  turns: Turns,
) {
  io.make_folders("out")
  var texts: List<Text> = ["Hi!", "{notes.opening("r1")}it."], as_saved = Map<Text, Text>()
  var hers = Map<Text, Text>(), unsure = List<Text>()
  for turn in turns {
    for (file, text) in turn.writes {
      name = saved_names[file % 3]
      io.save("out/{name}", texts[text % texts.size])
      hers[name] = text_in(name)
    }

    var state = fresh()
    for index, accepts in turn.accepts {
      if accepts { expect state.choose(index, :accepted) }
    }

    out = Folder.new("out", [], "report.txt", if turn.has_both { ["r0", "r1"] } else { ["r0"] })
    new_texts = [state.report().utf8_lossy()] + out.note_texts(state)
    for text in new_texts { texts.push_unique(text) }
    hers.retain((name, text) => as_saved.get(name) != text)
    due = saved_names.filter(name => {
      text = hers.get(name) else return false
      match new_texts.get(saved_names.find(name) else panic("it's one of them")) {
        some(new) => text != new
        none => text.starts_with("Dear r1,")
      }
    })

    before = Map.of_pairs(results())
    if turn.cut is some(cut) { Disk.power_loss_after = cut % 40 }
    renamed: List<Text>? = out.save_results(state) catch _ { none }
    Disk.restart(0)
    Disk.power_loss_after = -1

    set_aside =
      results().filter(((name, _)) => name.starts_with("edited-") and not before.has(name))
    for name in due {
      expect set_aside.any(((new_name, text)) => new_name.ends_with(name) and text == hers[name])
        or (renamed is none and text_in(name) == hers[name])
    }

    // An edit that's just what the save writes stays where it is, as does a note that's all hers.
    for name, text in hers {
      if not due.has(name) { expect text_in(name) == text }
    }

    // Nothing else is renamed, unless a save was cut short since a complete one wrote that file.
    expect set_aside.all(((new_name, _)) => (due + unsure).any(it => new_name.ends_with(it)))

    is_whole = renamed is not none
    if renamed is some(names) { expect names.sorted() == set_aside.map(((name, _)) => name) }
    for index, name in saved_names {
      is_written = is_whole and index < new_texts.size
      if not is_whole { unsure.push_unique(name) }
      if is_written {
        expect text_in(name) == new_texts[index]
        unsure.retain(it => it != name)
      }

      if is_written or before.get(name) != text_in(name) {
        as_saved[name] = text_in(name)
        _ = hers.swap_remove(name)
      }
    }
  }
}

test "a note that's already what a save writes is there wherever that save stops" {
  out = Folder.new("out", [], "report.txt", ["r0"])
  _ = out.save_results(fresh())
  note = text_in("note-for-r0.txt")
  Disk.power_loss_after = each(0..40)
  _ = out.save_results(fresh()) catch _ {}
  Disk.restart(0)
  expect text_in("note-for-r0.txt") == note
}

test "a file that she writes again, after a save stopped with it gone, is kept" {
  out = Folder.new("out", [], "report.txt", ["r0"])
  _ = out.save_results(fresh())
  name = each(saved_names[..2])
  earlier = text_in(name)
  io.save("out/{name}", "Polished by hand")
  Disk.power_loss_after = each(0..40)
  _ = out.save_results(fresh()) catch _ {}
  Disk.restart(0)
  Disk.power_loss_after = -1
  if io.exists("out/{name}") { return }

  io.save("out/{name}", earlier)
  var state = fresh()
  expect state.choose(0, :accepted)
  expect out.save_results(state).has("edited-2-{name}") and text_in("edited-2-{name}") == earlier
}
