// These tests run the real main on a simulated machine.
import extra/tui
import server/scenarios { CommandResult, HostProcess, becomes_true, run_command, start_command }

const original = "Title\r\n\r\nSo teh big dog ran."
const command = "report.txt ann.txt bob.txt"

fn with_documents(scene: fn()) {
  files: List<(Str, [u8])> = [
    ("report.txt", original),
    ("ann.txt", "Title\n\nSo the big cat ran."),
    ("bob.txt", "Title\n\nSo the big fox ran off."),
  ]

  scenarios.run(main, autostart: false, files: files, scene)
}

fn screen(app: HostProcess) -> Text {
  var pane = tui.Pane.new(80, 24, 0)
  _ = pane.push(app.terminal_output().bytes)
  pane.frame(0).text()
}

// Types the keys, and waits for the screen to show the text.
fn press(app: HostProcess, keys: Str, expected: Str) {
  app.type_text(keys)
  expect becomes_true(1s, () => screen(app).contains(expected))
}

fn start(arguments: Str = command) -> HostProcess {
  app = start_command(arguments, has_terminal: true)
  press(app, "", "Proposal")
  app
}

test "the copies become a queue, and q quits" with scenarios {
  with_documents(() => {
    app = start()
    press(app, "", "From ann and bob")
    app.type_text("q")
    expect app.wait_for_exit(1s) == 0
  })
}

test "Ctrl-C isn't a success" with scenarios {
  with_documents(() => {
    app = start()
    app.type_text("\x03")
    expect app.wait_for_exit(1s) == 130
  })
}

fn refusal(message: Str) -> CommandResult {
  CommandResult { exit_code: 1, stderr: "settle: {message}\n" }
}

test "it says what's wrong with its arguments" with scenarios {
  with_documents(() => {
    expect run_command("report.txt").exit_code == 2
    expect run_command("report.txt cy.txt") == refusal("can't read cy.txt: no such file or folder")
    expect run_command(command).stderr.contains("can't use the terminal")

    scenarios.write_file("cy.txt", each([u8(0x48), 0], [u8(0x50), 0xff]))
    expect run_command("report.txt cy.txt")
      == refusal("cy.txt isn't plain text. Save it as text in UTF-8.")
  })
}
