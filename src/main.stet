// settle ORIGINAL COPY... [--out FOLDER]
//
// Turns colleagues' edited copies of a document into a queue of proposals, for its author to
// settle.
import cli
import io
import screen_io { ScreenIo }
import system
import terminal
import extra/term_ui as ui
import ./desk { Desk }
import ./documents { Problem }
import ./folder { Folder }
import ./queue
import ./view { App }
import ./wording

// Compares each edited copy with the original, and lets you settle the proposed changes.
data Options {
  original: cli.File,  // the text that you sent out
  copies: Copies,      // the edited copies, each named after its reviewer
  out: cli.File?,      // the folder to save in (default: settled)
}

type Copies = List<cli.File> where it.size > 0, "give at least one edited copy"

Options is cli.Cli {
  original as "ORIGINAL", copies as "COPY", out as "-o --out FOLDER"
}

const screen_options = ui.Options { uses_mouse: false, uses_alt: false }

// How long the program has to finish after a signal such as SIGTERM.
const time_to_stop = 5s

// Returns false if it couldn't. Either way, the screen says what happened.
fn save(edit app: App, out: Folder) -> Bool {
  out.save_results(app.desk.review) catch e {
    app.message = :problem("Not saved: {e.unquoted()}")
    return false
  }

  app.saved_choices = app.desk.review.choices
  open = app.desk.open_count()
  caveat = if open > 0 {
    ", with {open.with_noun("proposal", "proposals")} still open"
  } else {
    ""
  }

  app.message = :notice("Saved {out.report_path().display()} and the notes{caveat}.")
  true
}

fn show(edit app: App, out: Folder) {
  match view.show(edit app) {
    some(:save) => _ = save(edit app, out)
    some(:save_and_quit) => if save(edit app, out) { ui.quit() }
    none => {}
  }
}

// Takes over the terminal, runs the view until it ends, and then puts the terminal back.
fn run_on_screen(edit app: App, out: Folder) -> ui.Ending {
  (ending, received) = terminal.full_screen(time_to_stop, screen => with ScreenIo = screen.io() {
    ui.run(edit app, screen_options, (edit draft, edit provider) => with ui.View = edit provider {
      show(edit draft, out)
    })
  })

  // If a signal stopped the program, it exits by that signal once main has returned.
  if received is some(signal) { Signals.exit_with_signal(signal) }
  ending
}

fn run(options: Options) -> ui.Ending {
  original_path = options.original.path()
  copy_paths = options.copies.map(file => file.path())
  original = documents.read(original_path)
  copies = documents.read_copies(original_path, copy_paths)
  title: Text = documents.file_name(original_path.display())
  out_path: Path = if options.out is some(file) { file.path() } else { "settled" }
  out = Folder.new(out_path, [original_path] + copy_paths, title, copies.map(it => it.reviewer))

  var app = App.new(title, Desk.new(queue.gather(original, copies)))
  ending = run_on_screen(edit app, out) catch e {
    fail Problem { message: "can't use the terminal: {e}" }
  }

  // What was saved on the way out would otherwise vanish with the screen.
  if app.message is some(:notice(text)) { Console.print(wording.visible(text, false)) }
  ending
}

fn main() -> u8 {
  options = cli.read<Options>("settle") catch e { return cli.report(e) }
  ending = run(options) catch e {
    message = match e {
      Problem(problem) => problem.message
      io.Error(error) => "{error.unquoted()}"
    }

    return io.report(1, "settle: {system.unquoted_line(message)}")
  }

  match ending {
    :quit => 0
    :interrupted => 130  // as a shell reports Ctrl-C
  }
}
