// settle ORIGINAL COPY... [--out FOLDER]
//
// Turns colleagues' edited copies of a document into a queue of proposals, for its author to
// settle.
import cli
import io
import screen_io { ScreenIo }
import system
import terminal
import extra/term_ui as ui
import ./desk { Desk }
import ./documents { Problem }
import ./folder { Folder }
import ./queue
import ./review { Work }
import ./view { App }
import ./wording

// What's proved of the proposals is proved of these two, so a review comes from nowhere else.
claim never uses review.Review.new except [queue.gather, queue.with_mine]

// Files are written only by these three, in a folder that this run has locked.
claim never uses files except [files.read, Folder.lock, Folder.keep_choices, Folder.save_results]
claim before Folder.keep_choices(_, _) { Folder.lock returned _ }
claim before Folder.save_results(_, _) { Folder.lock returned _ }

// Compares each edited copy with the original, and lets you settle the proposed changes.
data Options {
  original: cli.File,  // the text that you sent out
  copies: Copies,      // the edited copies, each named after its reviewer
  out: cli.File?,      // the folder to save in (default: settled)
}

type Copies = List<cli.File> where it.size > 0, "give at least one edited copy"

Options is cli.Cli {
  original as "ORIGINAL", copies as "COPY", out as "-o --out FOLDER"
}

const screen_options = ui.Options { uses_mouse: false }

// How long the program has to finish after a signal such as SIGTERM.
const time_to_stop = 5s

// `tried_work` is what was last sent to the folder, and `is_kept` says whether it got there.
type State { app: App, tried_work: Work, is_kept: Bool = true }

// Does the work, and puts any failure into words.
fn explained<T: Owned>(work: fn() -> T fails Problem | io.Error) -> T {
  work() catch io.Error(error) { fail Problem { message: "{error.unquoted()}" } }
}

// Returns false if it couldn't. Either way, the screen says what happened.
fn save(edit app: App, out: Folder) -> Bool {
  app.saved_work = none  // A save that fails may still have replaced or removed some files.
  renamed = explained(() => out.save_results(app.desk.review)) catch e {
    app.message = :problem("Not saved: {e.message}")
    return false
  }

  app.saved_work = app.desk.review.work()
  open = app.desk.open_count()
  caveat = if open > 0 {
    ", with {open.with_noun("proposal", "proposals")} still open"
  } else {
    ""
  }

  var text = "Saved {out.report_path().display()} and the notes{caveat}."
  if not renamed.is_empty() {
    text.add(" Your own edits are in {wording.listed(renamed)}.")
  }

  app.message = :notice(text)
  true
}

// Each choice goes to disk as it's made. After a failure, the next choice tries again.
fn keep_new_choices(edit state: State, out: Folder) {
  if state.app.desk.review.work() == state.tried_work { return }
  (state.tried_work, state.is_kept) = (state.app.desk.review.work(), false)
  explained(() => out.keep_choices(state.app.desk.review)) catch e {
    state.app.message = :problem("Your choices aren't being kept: {e.message}")
    return
  }

  state.is_kept = true
}

fn show(edit state: State, out: Folder) {
  match view.show(edit state.app) {
    some(:save) => _ = save(edit state.app, out)
    some(:save_and_quit) => if save(edit state.app, out) { ui.quit() }
    none => keep_new_choices(edit state, out)
  }
}

// Takes over the terminal, runs the view until it ends, and then puts the terminal back.
fn run_on_screen(edit state: State, out: Folder) -> ui.Ending {
  (ending, received) = terminal.full_screen(time_to_stop, screen => with ScreenIo = screen.io() {
    ui.run(edit state, screen_options, (edit draft, edit provider) => with ui.View = edit provider {
      show(edit draft, out)
    })
  })

  // If a signal stopped the program, it exits by that signal once main has returned.
  if received is some(signal) { Signals.exit_with_signal(signal) }
  ending
}

fn run(options: Options) -> ui.Ending {
  original_path = options.original.path()
  copy_paths = options.copies.map(file => file.path())
  original = documents.read(original_path)
  copies = documents.read_copies(original_path, copy_paths)
  title: Text = documents.file_name(original_path.display())
  out_path: Path = if options.out is some(file) { file.path() } else { "settled" }
  out = Folder.new(out_path, [original_path] + copy_paths, title, copies.map(it => it.reviewer))

  _lock = out.lock()
  var gathered = queue.gather(original, copies)
  needs_saving = out.restore_choices(edit gathered)

  app = App.new(title, Desk.new(gathered), needs_saving)
  var state = State { tried_work: app.desk.review.work(), app }
  ending = run_on_screen(edit state, out) catch e {
    fail Problem { message: "can't use the terminal: {e}" }
  }

  if not state.is_kept or state.app.desk.review.work() != state.tried_work {
    explained(() => out.keep_choices(state.app.desk.review)) catch e {
      fail Problem { message: "your latest choices couldn't be kept: {e.message}" }
    }
  }

  // What was saved on the way out would otherwise vanish with the screen.
  if state.app.message is some(:notice(text)) { Console.print(wording.visible(text, false)) }
  ending
}

fn main() -> u8 {
  options = cli.read<Options>("settle") catch e { return cli.report(e) }
  ending = explained(() => run(options)) catch e {
    return io.report(1, "settle: {system.unquoted_line(e.message)}")
  }

  match ending {
    :quit => 0
    :interrupted => 130  // as a shell reports Ctrl-C
  }
}
