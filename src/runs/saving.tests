// Saving the report and the notes, and when quitting offers to.
import server/scenarios
import ../main { with_texts }
import ./driver { command, message, note, press, report, saved, screen, start }
import ./texts { big_rise, dog_copies, dog_story, large_rise, rise_copies }

test "s saves the report and the notes" with scenarios {
  with_texts(dog_story, dog_copies, () => {
    app = start()
    press(app, "ajaps", "with 1 proposal still open")
    expect report() == "Title\r\n\r\nSo the big fox ran."
    expect note("ann").contains("I used 1.") and note("bob").contains("I used 2.")
    app.type_text("q")
    expect app.wait_for_exit(1s) == 0 and scenarios.read_file("report.txt") == dog_story
  })
}

test "rejecting everything saves the original, and quitting offers to save" with scenarios {
  with_texts(dog_story, dog_copies, () => {
    app = start("{command} --out done/today")
    press(app, "rrrrq", "Save before you quit?")
    app.type_text("s")
    expect app.wait_for_exit(1s) == 0 and screen(app).contains("Saved done/today/final-report.txt")
    expect scenarios.read_file("done/today/final-report.txt") == dog_story
  })
}

test "a save that fails doesn't quit, and can be tried again" with scenarios {
  with_texts(dog_story, dog_copies, () => {
    app = start()
    press(app, "aq", "Save before you quit?")
    scenarios.set_disk_fault(:full)
    press(app, "s", "Not saved")
    scenarios.set_disk_fault(:ok)
    press(app, "s", "Saved")
    expect report() == "Title\r\n\r\nSo the big dog ran."
  })
}

test "wherever the disk fails in a save, no note is at odds with the report" with scenarios {
  with_texts(dog_story, dog_copies, () => {
    app = start()
    press(app, "s", "Saved")
    press(app, "a", "1 accepted")
    scenarios.set_disk_fault(:error_after(each(0..20)), optional: true, checks_next_run: false)
    press(app, "s", "aved")  // It says "Saved" or "Not saved".

    is_new = report() == "Title\r\n\r\nSo the big dog ran."
    expect is_new or report() == dog_story
    for text in [note("ann"), note("bob")] {
      expect text.is_empty() or text.contains("I used 1.") == is_new
      expect screen(app).contains("Not saved") or text.contains("I used 1.")
    }
  })
}

test "saving again replaces its own files, but not one that she has edited" with scenarios {
  with_texts(dog_story, dog_copies, () => {
    app = start()
    press(app, "s", "4 proposals still open")
    press(app, "as", "3 proposals still open")
    expect not screen(app).contains("Your own edits")

    for round in 1..=2 {
      scenarios.write_file("settled/final-report.txt", "Polished {round}")
      press(app, "s", "edited-{round}-final-report.txt")
    }

    scenarios.write_file("settled/note-for-ann.txt", "Hi Ann!")
    press(app, "s", "edited-1-note-for-ann.txt")
    expect scenarios.read_file("settled/edited-1-final-report.txt") == "Polished 1"
    expect scenarios.read_file("settled/edited-2-final-report.txt") == "Polished 2"
    expect scenarios.read_file("settled/edited-1-note-for-ann.txt") == "Hi Ann!"
    expect report() == "Title\r\n\r\nSo the big dog ran." and note("ann").contains("I used 1.")
  })
}

test "a file that she put back to what an earlier save wrote is kept as edited" with scenarios {
  with_texts(big_rise, rise_copies, () => {
    name = each("final-report.txt", "note-for-bob.txt")
    first = start()
    press(first, "as", "Saved")
    earlier = scenarios.read_file("settled/{name}") else panic("it was saved")
    first.type_text("asq")
    expect first.wait_for_exit(1s) == 0 and scenarios.read_file("settled/edited-1-{name}") is none

    scenarios.write_file("settled/{name}", earlier)
    second = start()
    expect saved(second) == "We had a large rise in visits.\n" and note("bob").contains("I used 1.")
    expect scenarios.read_file("settled/edited-1-{name}") == earlier
    expect screen(second).contains("Your own edits are in")
      and screen(second).contains("edited-1-{name}")
  })
}

test "with choices.json gone, each file that a save would change is kept as edited" with scenarios {
  with_texts(big_rise, rise_copies, () => {
    first = start()
    first.type_text("asq")
    expect first.wait_for_exit(1s) == 0
    (to_ann, to_bob) = (note("ann"), note("bob"))
    scenarios.remove_file("settled/choices.json")

    second = start()
    press(second, "s", "Saved")
    expect message(second)
      .ends_with("Your own edits are in edited-1-final-report.txt and edited-1-note-for-ann.txt.")
    expect scenarios.read_file("settled/edited-1-final-report.txt") == large_rise
    expect scenarios.read_file("settled/edited-1-note-for-ann.txt") == to_ann
    expect report() == big_rise and note("bob") == to_bob
    expect scenarios.read_file("settled/edited-1-note-for-bob.txt") is none
  })
}

test "a later run still offers to save the choices that an earlier one didn't" with scenarios {
  with_texts(dog_story, dog_copies, () => {
    for keys in ["aqq", "qs", "q"] {
      expect (report() is none) == (keys != "q")
      app = start()
      app.type_text(keys)
      expect app.wait_for_exit(1s) == 0
    }
  })
}

test "quitting offers to save if the last save left out a copy" with scenarios {
  with_texts(dog_story, dog_copies, () => {
    for (arguments, keys) in [(command, "ajasq"), ("report.txt ann.txt", "sq")] {
      earlier = start(arguments)
      earlier.type_text(keys)
      expect earlier.wait_for_exit(1s) == 0
    }

    app = start()
    press(app, "q", "Save before you quit?")
    app.type_text("s")
    expect app.wait_for_exit(1s) == 0
    expect report() == "Title\r\n\r\nSo the big fox ran." and note("bob").contains("I used 2.")
  })
}

test "quitting offers to save after a save that failed, even if she undoes her choice"
    with scenarios {
  with_texts(dog_story, dog_copies, () => {
    app = start()
    press(app, "s", "Saved")
    press(app, "a", "1 accepted")
    scenarios.set_disk_fault(:error_after(each(0..20)), optional: true, checks_next_run: false)
    press(app, "s", "aved")  // It says "Saved" or "Not saved".
    scenarios.set_disk_fault(:ok)
    press(app, "uq", "Save before you quit?")
  })
}
