// These tests run the real main on a simulated machine.
import tasks
import extra/tui
import server/scenarios { CommandResult, HostProcess, becomes_true, run_command, start_command }
import ./helpers { review_of, tangled_copies, tangled_original }
import ./models { Model }

const original = "Title\r\n\r\nSo teh big dog ran."
const command = "report.txt ann.txt bob.txt"

fn with_documents(scene: fn()) {
  files: List<(Str, [u8])> = [
    ("report.txt", original),
    ("ann.txt", "Title\n\nSo the big cat ran."),
    ("bob.txt", "Title\n\nSo the big fox ran off."),
  ]

  scenarios.run(main, autostart: false, files: files, scene)
}

fn screen(app: HostProcess) -> Text {
  var pane = tui.Pane.new(80, 24, 0)
  _ = pane.push(app.terminal_output().bytes)
  pane.frame(0).text()
}

// Types the keys, and waits for the screen to show the text.
fn press(app: HostProcess, keys: Str, expected: Str) {
  app.type_text(keys)
  expect becomes_true(1s, () => screen(app).contains(expected))
}

fn start(arguments: Str = command) -> HostProcess {
  app = start_command(arguments, has_terminal: true)
  press(app, "", "Proposal")
  app
}

test "the copies become a queue, and q quits" with scenarios {
  with_documents(() => {
    app = start()
    press(app, "", "From ann and bob")
    app.type_text("q")
    expect app.wait_for_exit(1s) == 0
  })
}

test "Ctrl-C isn't a success" with scenarios {
  with_documents(() => {
    app = start()
    app.type_text("\x03")
    expect app.wait_for_exit(1s) == 130
  })
}

fn refusal(message: Str) -> CommandResult {
  CommandResult { exit_code: 1, stderr: "settle: {message}\n" }
}

test "it says what's wrong with its arguments" with scenarios {
  with_documents(() => {
    expect run_command("report.txt").exit_code == 2
    expect run_command("report.txt cy.txt") == refusal("can't read cy.txt: no such file or folder")
    expect run_command(command).stderr.contains("can't use the terminal")

    scenarios.write_file("cy.txt", each([u8(0x48), 0], [u8(0x50), 0xff]))
    expect run_command("report.txt cy.txt")
      == refusal("cy.txt isn't plain text. Save it as text in UTF-8.")
  })
}

fn report() -> Text? { scenarios.read_file("settled/final-report.txt") }

fn note(reviewer: Str) -> Text {
  scenarios.read_file("settled/note-for-{reviewer}.txt") else ""
}

test "s saves the report and the notes" with scenarios {
  with_documents(() => {
    app = start()
    press(app, "ajaps", "with 1 proposal still open")
    expect report() == "Title\r\n\r\nSo the big fox ran."
    expect note("ann").contains("I used 1.") and note("bob").contains("I used 2.")
    app.type_text("q")
    expect app.wait_for_exit(1s) == 0 and scenarios.read_file("report.txt") == original
  })
}

test "rejecting everything saves the original, and quitting offers to save" with scenarios {
  with_documents(() => {
    app = start("{command} --out done/today")
    press(app, "rrrrq", "Save before you quit?")
    app.type_text("s")
    expect app.wait_for_exit(1s) == 0 and screen(app).contains("Saved done/today/final-report.txt")
    expect scenarios.read_file("done/today/final-report.txt") == original
  })
}

test "a save that fails doesn't quit, and can be tried again" with scenarios {
  with_documents(() => {
    app = start()
    press(app, "aq", "Save before you quit?")
    scenarios.set_disk_fault(:full)
    press(app, "s", "Not saved")
    scenarios.set_disk_fault(:ok)
    press(app, "s", "Saved")
    expect report() == "Title\r\n\r\nSo the big dog ran."
  })
}

test "it won't save among its inputs" with scenarios {
  with_documents(() => {
    expect run_command("{command} --out .")
      == refusal("the folder to save in holds report.txt. Choose another with --out.")
  })
}

test "choices outlast a kill, and hold when a late copy comes in" with scenarios {
  with_documents(() => {
    first = start()
    press(first, "ap", "1 postponed")
    first.signal(each(:kill, :term, :hup))
    _ = first.wait_for_exit(10s)

    scenarios.write_file("cy.txt", "News\n\nSo teh big dog ran.")
    second = start("{command} cy.txt")
    press(second, "", "3 to decide  1 postponed  1 accepted")
    press(second, "as", "Saved")
    expect report() == "News\r\n\r\nSo the big dog ran."
  })
}

test "a second run can't use the folder while the first does" with scenarios {
  with_documents(() => {
    first = start()
    expect run_command(command) == refusal("another run of settle is using settled")
    press(first, "as", "Saved")
  })
}

test "choices that are damaged, or for another original, are left alone" with scenarios {
  with_documents(() => {
    (contents, complaint) = each(("[1,", "is damaged"), (`{"original":"00"}`, "different original"))
    scenarios.write_file("settled/choices.json", contents)
    result = run_command(command)
    expect result.exit_code == 1 and result.stderr.contains(complaint)
    expect scenarios.read_file("settled/choices.json") == contents
  })
}

test "she's told if her choices can't be kept, and it's tried again at the end" with scenarios {
  with_documents(() => {
    app = start()
    scenarios.set_disk_fault(:full)
    press(app, "a", "Your choices aren't being kept")
    recovers = each(true, false)
    if recovers { scenarios.set_disk_fault(:ok) }
    app.type_text("qq")
    expect app.wait_for_exit(1s) == if recovers { 0 } else { 1 }
    expect screen(app).contains("couldn't be kept") != recovers
    if recovers { press(start(), "", "1 accepted") }
  })
}

test "saving again replaces its own files, but not one that she has edited" with scenarios {
  with_documents(() => {
    app = start()
    press(app, "s", "4 proposals still open")
    press(app, "as", "3 proposals still open")
    expect not screen(app).contains("Your own edits")

    for round in 1..=2 {
      scenarios.write_file("settled/final-report.txt", "Polished {round}")
      press(app, "s", "edited-{round}-final-report.txt")
    }

    scenarios.write_file("settled/note-for-ann.txt", "Hi Ann!")
    press(app, "s", "edited-1-note-for-ann.txt")
    expect scenarios.read_file("settled/edited-1-final-report.txt") == "Polished 1"
    expect scenarios.read_file("settled/edited-2-final-report.txt") == "Polished 2"
    expect scenarios.read_file("settled/edited-1-note-for-ann.txt") == "Hi Ann!"
    expect report() == "Title\r\n\r\nSo the big dog ran." and note("ann").contains("I used 1.")
  })
}

test "wherever the disk fails in a save, no note is at odds with the report" with scenarios {
  with_documents(() => {
    app = start()
    press(app, "s", "Saved")
    press(app, "a", "1 accepted")
    scenarios.set_disk_fault(:error_after(each(0..20)), optional: true, checks_next_run: false)
    press(app, "s", "aved")  // It says "Saved" or "Not saved".

    is_new = report() == "Title\r\n\r\nSo the big dog ran."
    expect is_new or report() == original
    for text in [note("ann"), note("bob")] {
      expect text.is_empty() or text.contains("I used 1.") == is_new
      expect screen(app).contains("Not saved") or text.contains("I used 1.")
    }
  })
}

test "a later run still offers to save the choices that an earlier one didn't" with scenarios {
  with_documents(() => {
    for keys in ["aqq", "qs", "q"] {
      expect (report() is none) == (keys != "q")
      app = start()
      app.type_text(keys)
      expect app.wait_for_exit(1s) == 0
    }
  })
}

test "quitting offers to save if the last save left out a copy" with scenarios {
  with_documents(() => {
    for (arguments, keys) in [(command, "ajasq"), ("report.txt ann.txt", "sq")] {
      earlier = start(arguments)
      earlier.type_text(keys)
      expect earlier.wait_for_exit(1s) == 0
    }

    app = start()
    press(app, "q", "Save before you quit?")
    app.type_text("s")
    expect app.wait_for_exit(1s) == 0
    expect report() == "Title\r\n\r\nSo the big fox ran." and note("bob").contains("I used 2.")
  })
}

test "quitting offers to save after a save that failed, even if she undoes her choice"
    with scenarios {
  with_documents(() => {
    app = start()
    press(app, "s", "Saved")
    press(app, "a", "1 accepted")
    scenarios.set_disk_fault(:error_after(each(0..20)), optional: true, checks_next_run: false)
    press(app, "s", "aved")  // It says "Saved" or "Not saved".
    scenarios.set_disk_fault(:ok)
    press(app, "uq", "Save before you quit?")
  })
}

// Both add "the", and ann also corrects the word after it.
fn with_shared_addition(scene: fn()) {
  files: List<(Str, [u8])> = [
    ("report.txt", "We saw libary today.\n"),
    ("ann.txt", "We saw the library today.\n"),
    ("bob.txt", "We saw the libary today.\n"),
  ]

  scenarios.run(main, autostart: false, files: files, scene)
}

test "two versions of one addition are rivals on the screen and in the notes" with scenarios {
  with_shared_addition(() => {
    app = start()
    for text in ["2 alternatives", "┌    add “the”", "└ or libary → the library"] {
      press(app, "", text)
    }

    press(app, "as", "Saved")
    expect screen(app).contains("1 ruled out") and report() == "We saw the libary today.\n"
    expect note("ann").contains("Not used, since I took another suggestion")

    press(app, "ja", "Press A to accept this instead")
    expect screen(app).contains("We saw [-libary-][+the library+] today.")
    press(app, "As", "Saved")
    expect report() == "We saw the library today.\n"
    expect note("ann").contains("Used:\n- Line 1: change “libary” to “the library”")
    expect note("bob").contains("Not used:\n- Line 1: add “the”")
  })
}

test "old choices that accept both versions keep the first, and quitting offers to save"
    with scenarios {
  with_shared_addition(() => {
    // This is what was written after `a` `a`, before the two clashed.
    scenarios.write_file(
      "settled/choices.json",
      [
        `{"original":"b95303bb8d34b2ef7756e467a75972d2845d4d2926e62fa2a964eca69340b20d","entries":[`,
        `{"change":{"start":7,"end":7,"text":"the "},"choice":"accepted"},`,
        `{"change":{"start":7,"end":13,"text":"the library"},"choice":"accepted"}],`,
        `"written":[],"needs_saving":`,
        each("true}", "false}"),
      ].join(""),
    )

    app = start()
    press(app, "", "accepted  ┌    add “the”")
    press(app, "", "ruled out └ or libary → the library")
    press(app, "q", "Save before you quit?")
    app.type_text("s")
    expect app.wait_for_exit(1s) == 0 and report() == "We saw the libary today.\n"

    again = start()
    press(again, "", "1 accepted  1 ruled out")
    again.type_text("q")
    expect again.wait_for_exit(1s) == 0
  })
}

test "old choices that run two words together keep the first, whichever run made it"
    with scenarios {
  files: List<(Str, [u8])> = [
    ("report.txt", "In 2020 , 15 came.\n"),
    ("ann.txt", "In 2020, 15 came.\n"),
    ("bob.txt", "In 2020 ,15 came.\n"),
  ]

  scenarios.run(main, autostart: false, files: files, () => {
    // These are what was written before the two clashed. The later run's choice comes first.
    ann = `{"change":{"start":7,"end":8,"text":""},"choice":"accepted","knew_repeats":true}`
    bob = `{"change":{"start":9,"end":10,"text":""},"choice":"accepted","knew_repeats":true}`
    scenarios.write_file(
      "settled/choices.json",
      [
        `{"original":"10f60e3d350555be80791c12fe73fb22bd833c188bdf992988daee5dd23c24a6","entries":[`,
        each("{ann},{bob}", "{bob},{ann}"),
        `],"written":[],"needs_saving":false,"last_saved":[]}`,
      ].join(""),
    )

    app = start()
    press(app, "", "accepted  ┌")
    press(app, "", "ruled out └")
    press(app, "q", "Save before you quit?")
    app.type_text("s")
    expect app.wait_for_exit(1s) == 0 and report() == "In 2020, 15 came.\n"
    expect note("bob").contains("Not used, since I took another suggestion")
  })
}

table Key        | typed: Str {
  accept         | "a"
  accept_instead | "A"
  accept_agreed  | "g"
  reject         | "r"
  postpone       | "p"
  undo           | "u"
  quit           | ""
  kill           | ""
}

type Press { place: u8, key: Key }
type Presses = List<Press> where it.size <= 8

test "any keys, across quits and kills, save the report that the model says" (presses: Presses)
    with scenarios {
  set_time_limit(120s)
  var files: List<(Str, [u8])> = [("report.txt", tangled_original)]
  names = ["r0.txt", "r1.txt", "r2.txt", "r3.txt"]
  for index, name in names { files.push((name, tangled_copies[index])) }
  arguments = "report.txt {names.join(" ")}"
  fresh = review_of(tangled_original, tangled_copies)
  scenarios.run(main, autostart: false, files: files, () => {
    var app = start(arguments), model = Model.new(fresh)
    for Press { place, key } in presses {
      index = place % fresh.size()
      app.type_text("\x1b[H" + "j".repeat(index) + key.typed)
      match key {
        :accept => model.decide(fresh, index, :accepted, is_forced: false)
        :accept_instead => model.decide(fresh, index, :accepted, is_forced: true)
        :accept_agreed => _ = model.accept_agreed(fresh)
        :reject => model.decide(fresh, index, :rejected, is_forced: false)
        :postpone => model.decide(fresh, index, :postponed, is_forced: false)
        :undo => model.undo()
        :quit | :kill => model.earlier = []
      }

      if key is :quit | :kill {
        // The help opens only once the keys before it have been dealt with.
        press(app, "?", "undo the last choice")
        if key is :quit { app.type_text("?qq") } else { app.signal(:kill) }
        _ = app.wait_for_exit(10s)
        app = start(arguments)
      }
    }

    press(app, "s", "Saved")
    expect report() == model.report(fresh)
    for (name, contents) in files { expect scenarios.read_file_bytes(name) == contents }
    for reviewer in ["r0", "r1", "r2", "r3"] {
      used = List.filled_by(fresh.size(), i => {
        model.choices[i] is :accepted and fresh.proposals.value[i].reviewers.has(reviewer)
      })

      expect note(reviewer).starts_with("Dear {reviewer},")
      expect note(reviewer).contains("I used {used.count(it => it)}.")
    }

    for status in queue.Status.all {
      count =
        List.filled_by(fresh.size(), i => model.label(fresh, i)).count(it => it == status.label)
      expect screen(app).lines()[0].contains(" {count} {status.label}") == (count > 0)
    }
  })
}

// These are the cases of the ticket about typing her own wording.

fn with_texts(text: Str, copies: [(Str, Str)], scene: fn()) {
  scenarios.run(main, autostart: false, () => {
    scenarios.write_file("report.txt", text)
    for (name, edited) in copies { scenarios.write_file("{name}.txt", edited) }
    scene()
  })
}

const reworded = "Not used as it stood, since I reworded that part myself:\n- Line 1: "

// The keys that clear the box's line, type this, and keep it.
fn retyping(text: Str) -> Text { "\x1b[H{"\x1b[3~".repeat(60)}{text}\x13" }

fn going_to(index: Size) -> Text { "\x1b[H" + "j".repeat(index) }

// Saves, and returns the report.
fn saved(app: HostProcess) -> Text? {
  press(app, "?", "undo the last choice")
  press(app, "?s", "Saved")
  report()
}

// Returns the queue's rows, with single spaces and no borders.
fn queued(app: HostProcess) -> List<Text> {
  press(app, "?", "undo the last choice")
  press(app, "?", "? help")
  (_, some(below)) = screen(app).cut_text("╭ Queue") else panic("there's no queue")
  below.lines().filter(line => line.starts_with("│")).map(line => {
    line.replace("│", " ").words().filter(it => it is not "▶" | "┌" | "├" | "└" | "or").join(" ")
  })
}

test "her own wording is one more alternative, which she can retype, undo and reject"
    with scenarios {
  (text, bob) = ("It was a very big rise on last year.\n", each("bob", "me"))
  ann = "It was a large rise on last year.\n"
  with_texts(text, [("ann", ann), (bob, "It was a 12% rise on last year.\n")], () => {
    app = start("report.txt ann.txt {bob}.txt")
    press(app, "e", "│ It was a 12% rise on last year. ")
    app.type_text(retyping("It was an 11% rise on last year."))
    expect saved(app) == "It was an 11% rise on last year.\n"
    theirs: List<Text> = ["ruled out very big → 12% {bob}", "ruled out very big → large ann"]
    expect queued(app) == ["accepted a very big → an 11% ✎ mine"] + theirs
    expect screen(app).contains("3 alternatives")
    for told in [note("ann"), note(bob)] {
      expect told.contains("I used 0") and told.contains(reworded) and not told.contains("11%")
    }

    if each(true, false) {
      app.type_text("u")
      expect queued(app) == theirs.map(it => it.replace("ruled out", "to decide"))
      return
    }

    app.type_text(going_to(0) + "e" + retyping("It was an 10% rise on last year."))
    expect queued(app) == ["accepted a very big → an 10% ✎ mine"] + theirs
    press(app, "u", "a very big → an 11%")
    press(app, going_to(2) + "a", "Press A to accept this instead")
    app.type_text("A")
    expect saved(app) == ann and queued(app)[0].starts_with("rejected a very big → an 11%")
    expect note(bob).contains("Not used, since I took another suggestion")
    app.type_text([0, 1, 2].map(index => going_to(index) + "r").join(""))
    expect saved(app) == text
  })
}

test "typing beside accepted proposals keeps them, and can be canceled or put back" with scenarios {
  text = "The libary had a very big rise in loans.\n"
  ann = text.replace("libary", "library")
  with_texts(text, [("ann", ann), ("bob", text.replace("very big", "12%"))], () => {
    app = start()
    press(app, "ae", "│ The library had a 12% rise in loans. ")
    match each(0..3) {
      0 => {
        press(app, "\x1b[F{"\x1b[D".repeat(6)}quarterly ", "in quarterly loans.")
        press(app, "\x13", "3 accepted")
        expect saved(app) == "The library had a 12% rise in quarterly loans.\n"
        expect note("ann").contains("I used 1") and note("bob").contains("I used 1")
      }
      1 => {
        press(app, "quarterly \x1b", "Proposal 2 of 2")
        expect queued(app) == ["accepted libary → library ann", "to decide very big → 12% bob"]
      }
      else => {
        app.type_text("\x1b[3~".repeat(3) + "very big\x13")
        expect queued(app) == ["accepted libary → library ann", "rejected very big → 12% bob"]
        expect saved(app) == ann
      }
    }
  })
}

test "she can take half of a cut" with scenarios {
  with_texts("It rained, so we waited. They left.\n", [("ann", "They left.\n")], () => {
    app = start("report.txt ann.txt")
    press(app, "E", "│ It rained, so we waited. They left. ")
    app.type_text(retyping("It rained. They left."))
    expect saved(app) == "It rained. They left.\n"
    expect queued(app)
      == ["ruled out cut “It rained, so we waited.” ann", "accepted cut “, so we waited” ✎ mine"]
  })
}

test "her wording outlasts a kill, and is pooled with a late copy that has it" with scenarios {
  wanted = "We receive letters daily.\n"
  with_texts(
    "We recieve letters daily.\n",
    [("ann", "We receive mail daily.\n"), ("bob", wanted)],
    () => {
      var app = start("report.txt ann.txt")
      press(app, "e" + retyping(wanted.trim()), "1 accepted")
      for (arguments, names) in [
        ("report.txt ann.txt", ""),
        (command, "bob "),
        ("report.txt ann.txt", ""),
      ] {
        app.signal(:kill)
        _ = app.wait_for_exit(10s)
        app = start(arguments)
        expect queued(app) == [
          "accepted recieve → receive {names}✎ mine",
          "ruled out recieve letters → receive mail ann",
        ]

        expect saved(app) == wanted and note("ann").contains(reworded)
        expect note("bob").contains("I used 1") == (names != "")
      }
    },
  )
}

test "typing beside two cuts that share a space leaves both used" with scenarios {
  copies: List<(Str, Str)> = [
    ("ann", "We waited. They left.\n"),
    ("bob", "It rained. They left.\n"),
  ]
  with_texts("It rained. We waited. They left.\n", copies, () => {
    app = start()
    press(app, "aa{going_to(each(0, 1))}e", "│ They left. ")
    press(app, retyping("Then they left."), "3 accepted")
    expect saved(app) == "Then they left.\n"
    expect note("ann").contains("I used 1") and note("bob").contains("I used 1")
  })
}

test "she can repeat a colleague's word" with scenarios {
  with_texts("He said it was late.\n", [("ann", "He said that it was late.\n")], () => {
    app = start("report.txt ann.txt")
    app.type_text("e" + retyping("He said that that was late."))
    expect saved(app) == "He said that that was late.\n"
    expect queued(app) == ["ruled out add “that” ann", "accepted it → that that ✎ mine"]
  })
}

test "line breaks that she types or pastes are of the original's kind" with scenarios {
  text = "We met at the cafe today. They left.\r\n"
  with_texts(text, [("ann", text.replace("cafe", "bar"))], () => {
    app = start("report.txt ann.txt")
    breaks =
      each("\r\r", "\x1b[200~\r\r\x1b[201~", "\x1b[200~\n\n\x1b[201~", "\x1b[200~\r\n\r\n\x1b[201~")
    app.type_text("E{"\x1b[C".repeat(4)}\x7fé{"\x1b[C".repeat(7)}\x1b[3~{breaks}\x13")
    expect saved(app) == "We met at the café today.\r\n\r\nThey left.\r\n"
    expect queued(app)
      == ["ruled out cafe → bar ann", "accepted cafe → café ✎ mine", "accepted · → ¶¶ ✎ mine"]
  })
}

test "a wording that replaces another is kept at once, though no choice differs" with scenarios {
  with_texts("A dog.\n", [("ann", "A cat.\n")], () => {
    app = start("report.txt ann.txt")
    press(app, "E" + retyping("A fox.") + "E" + retyping("A hen."), "dog → hen")
    app.signal(:kill)
    _ = app.wait_for_exit(10s)
    expect queued(start("report.txt ann.txt"))
      == ["ruled out dog → cat ann", "accepted dog → hen ✎ mine"]
  })
}

// These are the cases of the ticket about accepting what colleagues agree on.

const misspelled = "The libary had a very big rise in loans. We recieve letters daily.\n"
const corrected = "The library had a very big rise in loans. We receive letters daily.\n"
const three_copies = "report.txt ann.txt bob.txt chen.txt"
const accepted_one = "Accepted 1 proposal that colleagues agree on."
const accepted_two = "Accepted 2 proposals that colleagues agree on."
const none_agreed = "No agreed proposals are left to decide."

fn with_corrections(scene: fn()) {
  copies: List<(Str, Str)> = [
    ("ann", "The library had a large rise in loans. We receive letters daily.\n"),
    ("bob", corrected),
    ("chen", "The library had a very big rise in loans. We recieve letters weekly.\n"),
  ]

  with_texts(misspelled, copies, scene)
}

test "g accepts what colleagues agree on, and one u undoes it" with scenarios {
  with_corrections(() => {
    app = start(three_copies)
    press(app, "g", accepted_two)
    expect screen(app).lines().any(line => line.trim() == accepted_two)
    expect screen(app).contains("▶ to decide      very big → large") and saved(app) == corrected
    expect note("ann").contains("I used 2") and note("bob").contains("I used 2")
    expect note("chen").contains("I used 1")
    press(app, "u", "4 to decide")
    expect screen(app).contains("▶ to decide      libary → library")
  })
}

test "g leaves what she rejected or postponed, and then isn't a step to undo" with scenarios {
  with_corrections(() => {
    app = start(three_copies)
    press(app, "rjpg", none_agreed)
    expect saved(app) == misspelled
    press(app, "u", "3 to decide  1 rejected")
    press(app, "g", accepted_one)
    expect saved(app) == "The libary had a very big rise in loans. We receive letters daily.\n"
  })
}

test "g covers the queue from its end, and a second g changes nothing" with scenarios {
  with_corrections(() => {
    app = start(three_copies)
    press(app, "\x1b[Fg", accepted_two)
    expect screen(app).contains("▶ to decide      daily → weekly") and saved(app) == corrected
    press(app, "g", none_agreed)
    expect screen(app).contains("▶ to decide      daily → weekly") and saved(app) == corrected
    press(app, "u", "4 to decide")
  })
}

test "what g accepts outlasts a kill, and a late copy needs another g" with scenarios {
  with_corrections(() => {
    first = start(three_copies)
    press(first, "g", accepted_two)
    first.signal(:kill)
    _ = first.wait_for_exit(10s)

    scenarios.write_file("dalia.txt", misspelled.replace("daily", "weekly"))
    second = start("{three_copies} dalia.txt")
    press(second, "", "2 to decide  2 accepted")
    expect queued(second).has("to decide daily → weekly chen, dalia")
    press(second, "g", accepted_one)
    expect saved(second) == "The library had a very big rise in loans. We receive letters weekly.\n"
  })
}

test "nothing is agreed with only one copy" with scenarios {
  with_corrections(() => {
    app = start("report.txt ann.txt")
    press(app, "g", none_agreed)
    expect screen(app).contains("3 to decide")
  })
}

test "g is a letter in the box, and undoing it leaves her own wording" with scenarios {
  with_corrections(() => {
    app = start(three_copies)
    press(app, "E{"\x1b[C".repeat(30)}gaming \x13", "4 to decide  1 accepted")
    before = queued(app)
    expect before.has("accepted add “gaming” ✎ mine")
    press(app, "g", accepted_two)
    expect saved(app)
      == "The library had a very big rise in gaming loans. We receive letters daily.\n"
    app.type_text("u")
    expect queued(app) == before
  })
}

test "she's told if what g accepted can't be kept" with scenarios {
  with_corrections(() => {
    app = start(three_copies)
    scenarios.set_disk_fault(:full)
    press(app, "g", "Your choices aren't being kept")
  })
}

// The rest are about losing her typing, her edits or a paragraph.

const big_rise = "We had a big rise in loans.\n"
const large_rise = "We had a large rise in loans.\n"
const both_open: List<Text> = ["to decide big → large ann", "to decide loans → visits bob"]

fn with_rise(scene: fn()) {
  with_texts(big_rise, [("ann", large_rise), ("bob", "We had a big rise in visits.\n")], scene)
}

test "Alt-Backspace deletes a word as Ctrl-W does, and she goes on typing" with scenarios {
  with_rise(() => {
    app = start()
    app.type_text("E{each("realy", "so-so")}{each("\x17", "\x1b\x7f", "\x1b\x08")}fairly \x13")
    expect saved(app) == "We had a fairly big rise in loans.\n"
    expect queued(app) == ["accepted add “fairly” ✎ mine"] + both_open
  })
}

test "keys with Alt leave the box open and make no choice, and Escape cancels" with scenarios {
  with_rise(() => {
    app = start()
    press(app, "Erealy\x1b{each("b", "f", "d", "\r")}fairly ", "fairly")
    expect screen(app).contains("╭ My wording") and screen(app).contains("realy")
    press(app, "\x1b", "Proposal 1 of 2")
    expect queued(app) == both_open
    app.type_text("\x1ba\x1br")
    expect queued(app) == both_open
    app.type_text("a")
    expect saved(app) == large_rise
  })
}

// What a terminal can send for one key: each ASCII byte, two other letters, and the named keys.
fn all_keys() -> List<Text> {
  var keys = List.filled_by(128, byte => "{Char(u8(byte))}") + ["é", "好"]
  for last in "ABCDEFHPQRSZ".chars {
    keys.extend(["\x1b[{last}", "\x1bO{last}", "\x1b[1;5{last}"])
  }

  keys + List.filled_by(24, number => "\x1b[{number + 1}~")
}

test "no key with Alt opens or closes the box, or makes a choice" with scenarios {
  set_time_limit(120s)
  with_texts(
    big_rise,
    [("ann", large_rise), ("bob", large_rise.replace("loans", "visits"))],
    () => {
      // There's something for each of a, A, r, p, g and u to change.
      app = start()
      press(app, "jr", "1 rejected")
      choices = scenarios.read_file("settled/choices.json")
      is_in_box = each(true, false)
      if is_in_box { press(app, "Erealy", "realy") }

      app.type_text("\x1b{each(all_keys())}")
      _ = tasks.sleep(2s)
      expect screen(app).contains("╭ My wording") == is_in_box
      expect screen(app).contains("1 to decide  1 rejected")
      expect scenarios.read_file("settled/choices.json") == choices
    },
  )
}

const paragraphs = [
  "Staff numbers fell.",
  "Loans rose sharply in the spring.",
  "Our new van visits nine villages weekly.",
  "We thank the libary volunteers.",
]

fn in_order(indexes: [Size]) -> Text { indexes.map(index => paragraphs[index]).join("\n\n") + "\n" }

// Presses g, and expects just this message.
fn expect_of_g(app: HostProcess, message: Str) {
  press(app, "g", message)
  expect screen(app).lines().any(line => line.trim() == message)
}

test "g keeps a paragraph that two colleagues moved to different places" with scenarios {
  text = in_order([0, 1, 2, 3])
  ann = in_order([1, 0, 2, 3]).replace("libary", "library")
  bob = in_order([1, 2, 0, 3]).replace("libary", "library")
  with_texts(text, [("ann", ann), ("bob", bob)], () => {
    app = start()
    expect_of_g(app, "{accepted_one} Skipped 1 that moves text.")
    expect saved(app) == text.replace("libary", "library")
    expect screen(app).contains("3 to decide  1 accepted")
    expect_of_g(app, "Accepted nothing. Skipped 1 that moves text.")
    press(app, "u", "4 to decide")
  })
}

test "g leaves both halves of an agreed move, and a takes them" with scenarios {
  moved = in_order([1, 0, 2, 3])
  with_texts(in_order([0, 1, 2, 3]), [("ann", moved), ("bob", moved)], () => {
    app = start()
    expect_of_g(app, "Accepted nothing. Skipped 2 that move text.")
    app.type_text("aa")
    expect saved(app) == moved
  })
}

test "g accepts an agreed cut, unless a third colleague moved those words" with scenarios {
  (cut, moved) = (in_order([1, 2, 3]), in_order([1, 0, 2, 3]))
  with_texts(in_order([0, 1, 2, 3]), [("ann", cut), ("bob", cut), ("chen", moved)], () => {
    (arguments, message, expected) = each(
      (command, accepted_one, cut),
      (three_copies, "Accepted nothing. Skipped 1 that moves text.", in_order([0, 1, 2, 3])),
    )

    app = start(arguments)
    expect_of_g(app, message)
    expect saved(app) == expected
  })
}

test "two words aren't a move" with scenarios {
  text = in_order([0, 1, 2, 3]).replace("Loans", "Loans last year")
  moved = in_order([0, 1, 2, 3]).replace("spring", "spring last year")
  with_texts(text, [("ann", moved), ("bob", moved)], () => {
    app = start()
    expect_of_g(app, accepted_two)
    expect saved(app) == moved
  })
}

test "a file that she put back to what an earlier save wrote is kept as edited" with scenarios {
  with_rise(() => {
    name = each("final-report.txt", "note-for-bob.txt")
    first = start()
    press(first, "as", "Saved")
    earlier = scenarios.read_file("settled/{name}") else panic("it was saved")
    first.type_text("asq")
    expect first.wait_for_exit(1s) == 0 and scenarios.read_file("settled/edited-1-{name}") is none

    scenarios.write_file("settled/{name}", earlier)
    second = start()
    expect saved(second) == "We had a large rise in visits.\n" and note("bob").contains("I used 1.")
    expect scenarios.read_file("settled/edited-1-{name}") == earlier
    expect screen(second).contains("Your own edits are in")
      and screen(second).contains("edited-1-{name}")
  })
}

const only_bob = "report.txt bob.txt"

// One run, which she quits without saving.
fn visit(arguments: Str, keys: Str) {
  app = start(arguments)
  app.type_text(keys + "qq")
  expect app.wait_for_exit(1s) == 0
}

// The keys that retype the sentence with this as its size of rise.
fn rise_of(size: Str) -> Text {
  going_to(0) + "E" + retyping("We had a {size} rise in loans.")
}

test "a wording that she typed away is rejected when a copy that has it is back" with scenarios {
  with_rise(() => {
    visit(command, rise_of("large"))
    visit(only_bob, rise_of("big"))
    app = start()
    expect saved(app) == big_rise and note("ann").contains("I used 0")
    expect queued(app) == ["rejected big → large ann", "to decide loans → visits bob"]
    app.type_text(going_to(0) + "a")
    expect saved(app) == large_rise
  })
}

test "a wording that she typed over stays out if she rejects its replacement" with scenarios {
  with_rise(() => {
    visit(command, rise_of("large"))
    visit(only_bob, rise_of("huge") + going_to(0) + "r")
    app = start()
    expect saved(app) == big_rise and queued(app).has("rejected big → large ann")
  })
}

test "while its replacement is accepted, the colleague is told that she reworded it"
    with scenarios {
  with_rise(() => {
    visit(command, rise_of("large"))
    visit(only_bob, rise_of("huge"))
    app = start()
    expect saved(app) == "We had a huge rise in loans.\n" and note("ann").contains(reworded)
  })
}

test "undoing the typing away brings her wording back for later runs too" with scenarios {
  with_rise(() => {
    visit(command, rise_of("large"))
    visit(only_bob, rise_of("big") + "u")
    expect saved(start()) == large_rise and note("ann").contains("I used 1")
  })
}

test "u brings back her wording, though typing it away left nothing to settle" with scenarios {
  with_rise(() => {
    (only_ann, wanted) = ("report.txt ann.txt", "We had a really big rise in loans.\n")
    visit(only_ann, "Ereally \x13")
    scenarios.write_file("ann.txt", big_rise)
    app = start(only_ann)
    press(app, rise_of("big"), "Nothing to settle")
    app.type_text("u")
    expect saved(app) == wanted and queued(app) == ["accepted add “really” ✎ mine"]
    app.type_text("q")
    expect app.wait_for_exit(1s) == 0 and saved(start(only_ann)) == wanted
  })
}
