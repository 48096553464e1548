// Types into the real program on a simulated machine, and reads its screen and its files. The other
// files in this folder test it that way, with `with_texts` from main.tests to set each machine up.
import extra/tui
import server/scenarios { HostProcess, becomes_true, start_command }

pub const command = "report.txt ann.txt bob.txt"

pub fn screen(app: HostProcess) -> Text {
  var pane = tui.Pane.new(80, 24, 0)
  _ = pane.push(app.terminal_output().bytes)
  pane.frame(0).text()
}

// Types the keys, and waits for the screen to show the text.
pub fn press(app: HostProcess, keys: Str, expected: Str) {
  app.type_text(keys)
  expect becomes_true(1s, () => screen(app).contains(expected))
}

pub fn start(arguments: Str = command) -> HostProcess {
  app = start_command(arguments, has_terminal: true)
  press(app, "", "Proposal")
  app
}

pub fn report() -> Text? { scenarios.read_file("settled/final-report.txt") }

pub fn note(reviewer: Str) -> Text {
  scenarios.read_file("settled/note-for-{reviewer}.txt") else ""
}

// The keys that clear the box's line, type this, and keep it.
pub fn retyping(text: Str) -> Text { "\x1b[H{"\x1b[3~".repeat(60)}{text}\x13" }

pub fn going_to(index: Size) -> Text { "\x1b[H" + "j".repeat(index) }

// Saves, and returns the report.
pub fn saved(app: HostProcess) -> Text? {
  press(app, "?", "undo the last choice")
  press(app, "?s", "Saved")
  report()
}

// Returns the queue's rows, with single spaces and no borders.
pub fn queued(app: HostProcess) -> List<Text> {
  press(app, "?", "undo the last choice")
  press(app, "?", "? help")
  (_, some(below)) = screen(app).cut_text("╭ Queue") else panic("there's no queue")
  below.lines().filter(line => line.starts_with("│")).map(line => {
    line.replace("│", " ").words().filter(it => it is not "▶" | "┌" | "├" | "└" | "or").join(" ")
  })
}

// Returns what's between the queue and the list of keys, on one line.
pub fn message(app: HostProcess) -> Text {
  lines = screen(app).lines()
  border = lines.find_last_where(line => line.starts_with("╰")) else panic("there's no queue")
  lines[border + 1..lines.size - 1].map(line => line.trim()).join(" ")
}
