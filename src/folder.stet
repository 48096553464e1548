// The folder that holds the choices, the finished report and the notes. No other module writes
// files.
import io
import json
import ./documents { Problem }
import ./notes
import ./older
import ./record { Record }
import ./review { Review }

// `title` is the original's file name.
pub type Folder { pub readonly path: Path, title: Text, reviewers: List<Text> }

const note_prefix = "note-for-"
const note_suffix = ".txt"

// Refuses a folder that holds one of the inputs, so that none of them can be overwritten.
pub fn Folder.new(path: Path, inputs: [Path], title: Str, reviewers: [Text]) -> Folder {
  claim if succeeds {
    io.is_within.calls.size == inputs.size
      and every io.is_within returned is_inside { not is_inside }
  }

  for input in inputs {
    if io.is_within(input, path) {
      fail Problem {
        message: "the folder to save in holds {input.display()}. Choose another with --out.",
      }
    }
  }

  Folder { path, title, reviewers }
}

// Two runs in one folder would overwrite each other's choices, so hold this while it's in use.
pub fn Folder.lock(self) -> io.Lock {
  io.make_folders(@path)
  io.lock("{@path}/", wait: 0s) catch io.Error { reason: :busy, .. } {
    fail Problem { message: "another run of settle is using {@path.display()}" }
  }
}

fn Folder.record_path(self) -> Path { "{@path}/choices.json" }

// A record that can't be used is refused, since starting afresh would erase it.
fn Folder.read_record(self, state: Review) -> Record {
  original = record.fingerprint(state.original.value)
  bytes = io.read(@record_path()) catch io.Error { reason: :missing, .. } {
    return Record { original }
  }

  name = @record_path().display()
  saved = json.decode_saved<Record>(bytes) catch e {
    fail Problem { message: "{name} is damaged: {e}" }
  }

  if saved.original != original {
    fail Problem {
      message: "{name} is for a different original. Choose another folder with --out.",
    }
  }

  if not saved.fits(state.original.value) {
    fail Problem { message: "{name} is damaged: a wording of yours has no place in the original" }
  }

  older.upgraded(saved)
}

fn Folder.write_record(self, saved: Record) {
  io.make_folders(@path)
  io.save(@record_path(), json.encode(saved))
}

// Returns true if the review is under way, and the last save doesn't have its report and notes.
// They depend on which copies are listed, as well as on the choices.
pub fn Folder.restore_choices(self, edit state: Review) -> Bool {
  saved = @read_record(state)
  saved.restore(edit state)
  is_under_way =
    not (saved.last_saved.is_empty() and saved.entries.is_empty() and saved.mine.is_empty())
  saved.needs_saving
    or (is_under_way and saved.last_saved != fingerprints(state.report(), @note_texts(state)))
}

pub fn Folder.keep_choices(self, state: Review) {
  var saved = @read_record(state)
  saved.update(state)
  @write_record(saved)
}

fn Folder.report_name(self) -> Text { "final-{@title}" }

pub fn Folder.report_path(self) -> Path { "{@path}/{@report_name()}" }

fn note_name(reviewer: Str) -> Text { note_prefix + reviewer + note_suffix }

// Returns none if this isn't the name of a note.
fn reviewer_of(name: Str) -> Str? { name.strip_prefix(note_prefix)?.strip_suffix(note_suffix) }

fn Folder.note_texts(self, state: Review) -> List<Text> {
  @reviewers.map(reviewer => notes.write(state, @title, reviewer))
}

// They're sorted, so that the order of the copies doesn't matter.
fn fingerprints(report: [u8], note_texts: [Text]) -> List<Text> {
  var all = note_texts.map(text => record.fingerprint(text))
  all.push(record.fingerprint(report))
  all.sorted()
}

// Saves the report and the notes. A file that the author may have edited since it was saved is
// renamed, unless it's just what is to be written, and its new name is returned.
pub fn Folder.save_results(self, state: Review) -> List<Text> {
  claim if succeeds {
    io.save never failed and any io.save(_, bytes, _) returned _ { bytes == state.report() }
  }

  report = state.report()
  texts = @note_texts(state)
  note_names = @reviewers.map(reviewer => note_name(reviewer))
  var new_files = Map.of_pairs([(@report_name(), record.fingerprint(report))])
  for index, name in note_names { new_files[name] = record.fingerprint(texts[index]) }

  var saved = @read_record(state)
  saved.update(state)
  io.make_folders(@path)
  names = new_files.keys() + @former_notes()

  // If this save is cut short, either version of a file that it changes could be an edit of hers.
  var files = copy saved.files
  files.retain(
    (name, it) => not names.has(name) or (new_files.get(name) == it and @holds(name, it))
  )
  @write_record(Record { ..older.without_unnamed_files(saved), files })

  // The notes that change go first, and the new ones come last. So wherever this is stopped, each
  // note that's there is true of the report that's there.
  var renamed = List<Text>()
  for name in names {
    if not io.exists("{@path}/{name}") { continue }
    contents = io.read("{@path}/{name}")
    if new_files.get(name) == record.fingerprint(contents) { continue }
    if not is_as_saved(saved, name, contents) {
      renamed.push(@set_aside(name))
    } else if name != @report_name() {
      io.remove("{@path}/{name}")
    }
  }

  io.save(@report_path(), report)
  for index, name in note_names { io.save("{@path}/{name}", texts[index]) }
  for name, fingerprint in new_files { files[name] = fingerprint }
  last_saved = new_files.values().sorted()
  @write_record(Record {
    ..older.without_unnamed_files(saved),
    files,
    needs_saving: false,
    last_saved,
  })

  renamed
}

fn Folder.holds(self, name: Str, fingerprint: Str) -> Bool {
  io.exists("{@path}/{name}") and record.fingerprint(io.read("{@path}/{name}")) == fingerprint
}

// Returns true only if these are sure to be the contents that were last saved under this name.
fn is_as_saved(saved: Record, name: Str, contents: [u8]) -> Bool {
  if older.has_unnamed_files(saved) { return older.is_as_saved(saved, reviewer_of(name), contents) }
  saved.files.get(name) == record.fingerprint(contents)
}

// Returns the names of the notes to colleagues whose copies are no longer listed. Such a note opens
// with the name that its file has, which tells it from her own files and her copies of notes.
fn Folder.former_notes(self) -> List<Text> {
  var found = List<Text>()
  for entry in io.list(@path) {
    reviewer = reviewer_of(entry.name) else continue
    if entry.stat.kind is not :file or @reviewers.has(reviewer) { continue }
    if io.read("{@path}/{entry.name}").starts_with(notes.opening(reviewer)) {
      found.push(entry.name)
    }
  }

  found
}

fn Folder.set_aside(self, name: Str) -> Text {
  var number = 1
  while io.exists("{@path}/edited-{number}-{name}") { number += 1 }
  new_name = "edited-{number}-{name}"
  io.rename_new("{@path}/{name}", "{@path}/{new_name}")
  new_name
}
