// The folder that the finished report and the notes go into. No other module writes files.
import io
import ./documents { Problem }
import ./notes
import ./review { Review }

// `title` is the original's file name.
pub type Folder { pub readonly path: Path, title: Text, reviewers: List<Text> }

const note_prefix = "note-for-"

// Refuses a folder that holds one of the inputs, so that none of them can be overwritten.
pub fn Folder.new(path: Path, inputs: [Path], title: Str, reviewers: [Text]) -> Folder {
  for input in inputs {
    if io.is_within(input, path) {
      fail Problem {
        message: "the folder to save in holds {input.display()}. Choose another with --out.",
      }
    }
  }

  Folder { path, title, reviewers }
}

pub fn Folder.report_path(self) -> Path { "{@path}/final-{@title}" }

// The old notes go first and the new ones come last. So wherever this is stopped, each note that's
// there is true of the report that's there.
pub fn Folder.save_results(self, state: Review) {
  io.make_folders(@path)
  for name in io.list_names(@path) {
    if name.starts_with(note_prefix) { io.remove("{@path}/{name}") }
  }

  io.save(@report_path(), state.report())
  for reviewer in @reviewers {
    io.save("{@path}/{note_prefix}{reviewer}.txt", notes.write(state, @title, reviewer))
  }
}
