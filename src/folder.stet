// The folder that holds the choices, the finished report and the notes. No other module writes
// files.
import io
import json
import ./documents { Problem }
import ./notes
import ./older
import ./record { Fingerprints, Record }
import ./review { Review }

// `title` is the original's file name.
pub type Folder { pub readonly path: Path, title: Text, reviewers: List<Text> }

const note_prefix = "note-for-"
const note_suffix = ".txt"

// Refuses a folder that holds one of the inputs, so that none of them can be overwritten.
pub fn Folder.new(path: Path, inputs: [Path], title: Str, reviewers: [Text]) -> Folder {
  claim if succeeds {
    io.is_within.calls.size == inputs.size
      and every io.is_within returned is_inside { not is_inside }
  }

  for input in inputs {
    if io.is_within(input, path) {
      fail Problem {
        message: "the folder to save in holds {input.display()}. Choose another with --out.",
      }
    }
  }

  Folder { path, title, reviewers }
}

// Two runs in one folder would overwrite each other's choices, so hold this while it's in use.
pub fn Folder.lock(self) -> io.Lock {
  io.make_folders(@path)
  io.lock("{@path}/", wait: 0s) catch io.Error { reason: :busy, .. } {
    fail Problem { message: "another run of settle is using {@path.display()}" }
  }
}

fn Folder.record_path(self) -> Path { "{@path}/choices.json" }

// A record that can't be used is refused, since starting afresh would erase it.
fn Folder.read_record(self, state: Review) -> Record {
  original = record.fingerprint(state.original.value)
  bytes = io.read(@record_path()) catch io.Error { reason: :missing, .. } {
    return Record { original }
  }

  name = @record_path().display()
  saved = json.decode_saved<Record>(bytes) catch e {
    fail Problem { message: "{name} is damaged: {e}" }
  }

  if saved.original != original {
    fail Problem {
      message: "{name} is for a different original. Choose another folder with --out.",
    }
  }

  if not saved.fits(state.original.value) {
    fail Problem { message: "{name} is damaged: a wording of yours has no place in the original" }
  }

  older.upgraded(saved)
}

fn Folder.write_record(self, saved: Record) {
  io.make_folders(@path)
  io.save(@record_path(), json.encode(saved))
}

// Returns true if the review is under way, and the last save doesn't have its report and notes.
// They depend on which copies are listed, as well as on the choices.
pub fn Folder.restore_choices(self, edit state: Review) -> Bool {
  saved = @read_record(state)
  saved.restore(edit state)
  saved.needs_saving
    or (saved.is_under_way() and not saved.was_last_saved_as(@results(state).fingerprints))
}

pub fn Folder.keep_choices(self, state: Review) {
  var saved = @read_record(state)
  saved.update(state)
  @write_record(saved)
}

fn Folder.report_name(self) -> Text { "final-{@title}" }

pub fn Folder.report_path(self) -> Path { "{@path}/{@report_name()}" }

fn note_name(reviewer: Str) -> Text { note_prefix + reviewer + note_suffix }

// Returns none if this isn't the name of a note.
fn reviewer_of(name: Str) -> Str? { name.strip_prefix(note_prefix)?.strip_suffix(note_suffix) }

fn Folder.note_texts(self, state: Review) -> List<Text> {
  @reviewers.map(reviewer => notes.write(state, @title, reviewer))
}

// What a save writes. `note_texts` are in the order of the reviewers. `fingerprints` has each
// file's by its name, with the report's first.
data Results { report: List<u8>, note_texts: List<Text>, fingerprints: Fingerprints }

fn Folder.results(self, state: Review) -> Results {
  claim result.report == state.report()

  (report, note_texts) = (state.report(), @note_texts(state))
  var fingerprints = Map.of_pairs([(@report_name(), record.fingerprint(report))])
  for index, reviewer in @reviewers {
    fingerprints[note_name(reviewer)] = record.fingerprint(note_texts[index])
  }

  Results { report, note_texts, fingerprints }
}

// Saves the report and the notes. A file that the author may have edited since it was saved is
// renamed, unless it's just what is to be written, and its new name is returned.
pub fn Folder.save_results(self, state: Review) -> List<Text> {
  claim if succeeds {
    io.save never failed and any io.save(_, bytes, _) returned _ { bytes == state.report() }
  }

  results = @results(state)
  var saved = @read_record(state)
  saved.update(state)
  io.make_folders(@path)

  // The record is written before any file changes, and again once they all have.
  names = results.fingerprints.keys() + @former_notes()
  during = saved.during_save(names.filter(name => @may_change(name, saved, results)))
  @write_record(during)

  // The notes that change go first, and the new ones come last. So wherever this is stopped, each
  // note that's there is true of the report that's there.
  renamed = @clear_away(names, saved, results)
  io.save(@report_path(), results.report)
  for index, reviewer in @reviewers {
    io.save("{@path}/{note_name(reviewer)}", results.note_texts[index])
  }

  @write_record(during.after_save(results.fingerprints))
  renamed
}

// Returns false only if the record, the disk and the results all agree on what this file has.
fn Folder.may_change(self, name: Str, saved: Record, results: Results) -> Bool {
  recorded = saved.files.get(name) else return true
  results.fingerprints.get(name) != recorded or not @holds(name, recorded)
}

// Makes way for the results. Of these files, it renames each that she may have edited, and removes
// the other notes that are out of date. An unedited report is left to be replaced. Returns the new
// names.
fn Folder.clear_away(self, names: [Text], saved: Record, results: Results) -> List<Text> {
  var renamed = List<Text>()
  for name in names {
    if not io.exists("{@path}/{name}") { continue }
    contents = io.read("{@path}/{name}")
    if results.fingerprints.get(name) == record.fingerprint(contents) { continue }
    if not is_as_saved(saved, name, contents) {
      renamed.push(@set_aside(name))
    } else if name != @report_name() {
      io.remove("{@path}/{name}")
    }
  }

  renamed
}

fn Folder.holds(self, name: Str, fingerprint: Str) -> Bool {
  io.exists("{@path}/{name}") and record.fingerprint(io.read("{@path}/{name}")) == fingerprint
}

// Returns true only if these are sure to be the contents that were last saved under this name.
fn is_as_saved(saved: Record, name: Str, contents: [u8]) -> Bool {
  if older.has_unnamed_files(saved) { return older.is_as_saved(saved, reviewer_of(name), contents) }
  saved.files.get(name) == record.fingerprint(contents)
}

// Returns the names of the notes to colleagues whose copies are no longer listed. Such a note opens
// with the name that its file has, which tells it from her own files and her copies of notes.
fn Folder.former_notes(self) -> List<Text> {
  var found = List<Text>()
  for entry in io.list(@path) {
    reviewer = reviewer_of(entry.name) else continue
    if entry.stat.kind is not :file or @reviewers.has(reviewer) { continue }
    if io.read("{@path}/{entry.name}").starts_with(notes.opening(reviewer)) {
      found.push(entry.name)
    }
  }

  found
}

fn Folder.set_aside(self, name: Str) -> Text {
  var number = 1
  while io.exists("{@path}/edited-{number}-{name}") { number += 1 }
  new_name = "edited-{number}-{name}"
  io.rename_new("{@path}/{name}", "{@path}/{new_name}")
  new_name
}
