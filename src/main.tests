// How the real program starts, refuses to start and ends. The rest of its tests are in runs/.
import server/scenarios { CommandResult, run_command }
import ./runs/driver { command, press, start }
import ./runs/texts { dog_copies, dog_story }

// Runs the scene on a simulated machine that has the program, this original as report.txt, and each
// copy in a file that's named after its colleague.
pub fn with_texts(original: Str, copies: [(Text, Text)], scene: fn()) {
  names = copies.map(((name, _)) => "{name}.txt")
  var files: List<(Str, [u8])> = [("report.txt", original)]
  for index, (_, text) in copies { files.push((names[index], text)) }
  scenarios.run(main, autostart: false, files: files, scene)
}

test "the copies become a queue, and q quits" with scenarios {
  with_texts(dog_story, dog_copies, () => {
    app = start()
    press(app, "", "From ann and bob")
    app.type_text("q")
    expect app.wait_for_exit(1s) == 0
  })
}

test "Ctrl-C isn't a success" with scenarios {
  with_texts(dog_story, dog_copies, () => {
    app = start()
    app.type_text("\x03")
    expect app.wait_for_exit(1s) == 130
  })
}

fn refusal(message: Str) -> CommandResult {
  CommandResult { exit_code: 1, stderr: "settle: {message}\n" }
}

test "it says what's wrong with its arguments" with scenarios {
  with_texts(dog_story, dog_copies, () => {
    expect run_command("report.txt").exit_code == 2
    expect run_command("report.txt cy.txt") == refusal("can't read cy.txt: no such file or folder")
    expect run_command(command).stderr.contains("can't use the terminal")

    scenarios.write_file("cy.txt", each([u8(0x48), 0], [u8(0x50), 0xff]))
    expect run_command("report.txt cy.txt")
      == refusal("cy.txt isn't plain text. Save it as text in UTF-8.")
  })
}

test "it won't save among its inputs" with scenarios {
  with_texts(dog_story, dog_copies, () => {
    expect run_command("{command} --out .")
      == refusal("the folder to save in holds report.txt. Choose another with --out.")
  })
}

test "a second run can't use the folder while the first does" with scenarios {
  with_texts(dog_story, dog_copies, () => {
    first = start()
    expect run_command(command) == refusal("another run of settle is using settled")
    press(first, "as", "Saved")
  })
}

test "choices that are damaged, or for another original, are left alone" with scenarios {
  with_texts(dog_story, dog_copies, () => {
    (contents, complaint) = each(("[1,", "is damaged"), (`{"original":"00"}`, "different original"))
    scenarios.write_file("settled/choices.json", contents)
    result = run_command(command)
    expect result.exit_code == 1 and result.stderr.contains(complaint)
    expect scenarios.read_file("settled/choices.json") == contents
  })
}
