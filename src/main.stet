// settle ORIGINAL COPY...
//
// Turns colleagues' edited copies of a document into a queue of proposals, for its author to
// settle.
import cli
import io
import screen_io { ScreenIo }
import system
import terminal
import extra/term_ui as ui
import ./desk { Desk }
import ./documents { Problem }
import ./queue
import ./view { App }

// Compares each edited copy with the original, and lets you settle the proposed changes.
data Options {
  original: cli.File,  // the text that you sent out
  copies: Copies,      // the edited copies, each named after its reviewer
}

type Copies = List<cli.File> where it.size > 0, "give at least one edited copy"

Options is cli.Cli { original as "ORIGINAL", copies as "COPY" }

const screen_options = ui.Options { uses_mouse: false, uses_alt: false }

// How long the program has to finish after a signal such as SIGTERM.
const time_to_stop = 5s

// Takes over the terminal, runs the view until it ends, and then puts the terminal back.
fn run_on_screen(edit app: App) -> ui.Ending {
  (ending, received) = terminal.full_screen(time_to_stop, screen => with ScreenIo = screen.io() {
    ui.run(edit app, screen_options, (edit draft, edit provider) => with ui.View = edit provider {
      view.show(edit draft)
    })
  })

  // If a signal stopped the program, it exits by that signal once main has returned.
  if received is some(signal) { Signals.exit_with_signal(signal) }
  ending
}

fn run(options: Options) -> ui.Ending {
  path = options.original.path()
  original = documents.read(path)
  copies = documents.read_copies(path, options.copies.map(file => file.path()))
  var app = App {
    title: documents.file_name(path.display()),
    desk: Desk.new(queue.gather(original, copies)),
  }

  run_on_screen(edit app) catch e { fail Problem { message: "can't use the terminal: {e}" } }
}

fn main() -> u8 {
  options = cli.read<Options>("settle") catch e { return cli.report(e) }
  ending = run(options) catch problem {
    return io.report(1, "settle: {system.unquoted_line(problem.message)}")
  }

  match ending {
    :quit => 0
    :interrupted => 130  // as a shell reports Ctrl-C
  }
}
