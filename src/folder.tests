import file_details
import system { FakeDisk }
import ./helpers { review_of }

with Fs, Disk, FileInfo, FileControl = FakeDisk.new()

fn fresh() -> Review {
  review_of("So teh dog ran.", ["So the dog ran.", "So the dog ran off."])
}

fn text_in(name: Str) -> Text {
  io.read_text("out/{name}") catch io.Error { reason: :missing, .. } { "" }
}

test "wherever the power fails in a save, her work is kept and no note is at odds with the report" {
  out = Folder.new("out", [], "report.txt", ["r0", "r1"])
  var state = fresh()
  _ = out.save_results(state)
  io.save("out/note-for-r1.txt", "Polished by hand")
  expect state.choose(0, :accepted)
  out.keep_choices(state)

  cut = each(0..=40)
  Disk.power_loss_after = cut
  var is_saved = true
  _ = out.save_results(state) catch _ { is_saved = false }
  expect is_saved or cut < 40  // The last cut comes after the whole save.
  Disk.restart(each(0..10))

  is_new = text_in("final-report.txt") == "So the dog ran."
  expect is_new or (not is_saved and text_in("final-report.txt") == "So teh dog ran.")
  for note in [text_in("note-for-r0.txt"), text_in("note-for-r1.txt")] {
    if is_saved or note.starts_with("Dear") { expect note.contains("I used 1.") == is_new }
  }

  expect ["note-for-r1.txt", "edited-1-note-for-r1.txt"].any(
    it => text_in(it) == "Polished by hand"
  )

  // The next run has her choices, and offers to save them unless the report and notes are whole.
  var resumed = fresh()
  needs_saving = out.restore_choices(edit resumed)
  expect resumed.choices == state.choices
  expect needs_saving or (is_new and text_in("note-for-r1.txt").contains("I used 1."))
}

test "the note of a colleague whose copy is no longer listed is removed" {
  _ = Folder.new("out", [], "report.txt", ["r0", "r1"]).save_results(fresh())
  expect Folder.new("out", [], "report.txt", ["r0"]).save_results(fresh()).is_empty()
  expect io.list_names("out") == ["choices.json", "final-report.txt", "note-for-r0.txt"]
}

test "a folder is refused if any input is in it, even by way of a link" {
  io.make_folders("out")
  io.save("report.txt", "Hi")
  io.save("out/note-for-ann.txt", "Hi")
  file_details.make_symlink("out/note-for-ann.txt", "ann.txt")
  file_details.make_symlink("out", "shortcut")
  expect Folder.new("out", ["report.txt"], "report.txt", []) succeeds
  expect Folder.new("out", ["report.txt", "ann.txt"], "report.txt", []) fails Problem { .. }
  expect Folder.new("shortcut", ["out/note-for-ann.txt"], "report.txt", []) fails Problem { .. }
}
