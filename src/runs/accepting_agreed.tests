// Accepting what colleagues agree on, with g, and leaving the text that they moved.
import server/scenarios { HostProcess }
import ../main { with_texts }
import ./driver { command, message, note, press, queued, saved, screen, start }

const misspelled = "The libary had a very big rise in loans. We recieve letters daily.\n"
const corrected = "The library had a very big rise in loans. We receive letters daily.\n"
const three_copies = "report.txt ann.txt bob.txt chen.txt"
const accepted_one = "Accepted 1 proposal that colleagues agree on."
const accepted_two = "Accepted 2 proposals that colleagues agree on."
const none_agreed = "No agreed proposals are left to decide."

const corrections: List<(Text, Text)> = [
  ("ann", "The library had a large rise in loans. We receive letters daily.\n"),
  ("bob", corrected),
  ("chen", "The library had a very big rise in loans. We recieve letters weekly.\n"),
]

test "g accepts what colleagues agree on, and one u undoes it" with scenarios {
  with_texts(misspelled, corrections, () => {
    app = start(three_copies)
    press(app, "g", accepted_two)
    expect screen(app).lines().any(line => line.trim() == accepted_two)
    expect screen(app).contains("▶ to decide      very big → large") and saved(app) == corrected
    expect note("ann").contains("I used 2") and note("bob").contains("I used 2")
    expect note("chen").contains("I used 1")
    press(app, "u", "4 to decide")
    expect screen(app).contains("▶ to decide      libary → library")
  })
}

test "g leaves what she rejected or postponed, and then isn't a step to undo" with scenarios {
  with_texts(misspelled, corrections, () => {
    app = start(three_copies)
    press(app, "rjpg", none_agreed)
    expect saved(app) == misspelled
    press(app, "u", "3 to decide  1 rejected")
    press(app, "g", accepted_one)
    expect saved(app) == "The libary had a very big rise in loans. We receive letters daily.\n"
  })
}

test "g covers the queue from its end, and a second g changes nothing" with scenarios {
  with_texts(misspelled, corrections, () => {
    app = start(three_copies)
    press(app, "\x1b[Fg", accepted_two)
    expect screen(app).contains("▶ to decide      daily → weekly") and saved(app) == corrected
    press(app, "g", none_agreed)
    expect screen(app).contains("▶ to decide      daily → weekly") and saved(app) == corrected
    press(app, "u", "4 to decide")
  })
}

test "what g accepts outlasts a kill, and a late copy needs another g" with scenarios {
  with_texts(misspelled, corrections, () => {
    first = start(three_copies)
    press(first, "g", accepted_two)
    first.signal(:kill)
    _ = first.wait_for_exit(10s)

    scenarios.write_file("dalia.txt", misspelled.replace("daily", "weekly"))
    second = start("{three_copies} dalia.txt")
    press(second, "", "2 to decide  2 accepted")
    expect queued(second).has("to decide daily → weekly chen, dalia")
    press(second, "g", accepted_one)
    expect saved(second) == "The library had a very big rise in loans. We receive letters weekly.\n"
  })
}

test "nothing is agreed with only one copy" with scenarios {
  with_texts(misspelled, corrections, () => {
    app = start("report.txt ann.txt")
    press(app, "g", none_agreed)
    expect screen(app).contains("3 to decide")
  })
}

test "g is a letter in the box, and undoing it leaves her own wording" with scenarios {
  with_texts(misspelled, corrections, () => {
    app = start(three_copies)
    press(app, "E{"\x1b[C".repeat(30)}gaming \x13", "4 to decide  1 accepted")
    before = queued(app)
    expect before.has("accepted add “gaming” ✎ mine")
    press(app, "g", accepted_two)
    expect saved(app)
      == "The library had a very big rise in gaming loans. We receive letters daily.\n"
    app.type_text("u")
    expect queued(app) == before
  })
}

test "she's told if what g accepted can't be kept" with scenarios {
  with_texts(misspelled, corrections, () => {
    app = start(three_copies)
    scenarios.set_disk_fault(:full)
    press(app, "g", "Your choices aren't being kept")
  })
}

const paragraphs = [
  "Staff numbers fell.",
  "Loans rose sharply in the spring.",
  "Our new van visits nine villages weekly.",
  "We thank the libary volunteers.",
]

fn in_order(indexes: [Size]) -> Text { indexes.map(index => paragraphs[index]).join("\n\n") + "\n" }

// Presses g, and expects just this expected.
fn expect_of_g(app: HostProcess, expected: Str) {
  press(app, "g", expected)
  expect screen(app).lines().any(line => line.trim() == expected)
}

test "g keeps a paragraph that two colleagues moved to different places" with scenarios {
  text = in_order([0, 1, 2, 3])
  ann = in_order([1, 0, 2, 3]).replace("libary", "library")
  bob = in_order([1, 2, 0, 3]).replace("libary", "library")
  with_texts(text, [("ann", ann), ("bob", bob)], () => {
    app = start()
    expect_of_g(app, "{accepted_one} Skipped 1 that moves text.")
    expect saved(app) == text.replace("libary", "library")
    expect screen(app).contains("3 to decide  1 accepted")
    expect_of_g(app, "Accepted nothing. Skipped 1 that moves text.")
    press(app, "u", "4 to decide")
  })
}

test "g leaves both halves of an agreed move, and a takes them" with scenarios {
  moved = in_order([1, 0, 2, 3])
  with_texts(in_order([0, 1, 2, 3]), [("ann", moved), ("bob", moved)], () => {
    app = start()
    expect_of_g(app, "Accepted nothing. Skipped 2 that move text.")
    app.type_text("aa")
    expect saved(app) == moved
  })
}

test "g accepts an agreed cut, unless a third colleague moved those words" with scenarios {
  (cut, moved) = (in_order([1, 2, 3]), in_order([1, 0, 2, 3]))
  with_texts(in_order([0, 1, 2, 3]), [("ann", cut), ("bob", cut), ("chen", moved)], () => {
    (arguments, message, expected) = each(
      (command, accepted_one, cut),
      (three_copies, "Accepted nothing. Skipped 1 that moves text.", in_order([0, 1, 2, 3])),
    )

    app = start(arguments)
    expect_of_g(app, message)
    expect saved(app) == expected
  })
}

test "two words aren't a move" with scenarios {
  text = in_order([0, 1, 2, 3]).replace("Loans", "Loans last year")
  moved = in_order([0, 1, 2, 3]).replace("spring", "spring last year")
  with_texts(text, [("ann", moved), ("bob", moved)], () => {
    app = start()
    expect_of_g(app, accepted_two)
    expect saved(app) == moved
  })
}

test "a word that begins with an underscore counts toward a move" with scenarios {
  moved = "Loans rose sharply in the spring. _Staff_ numbers fell.\n"
  text = "_Staff_ numbers fell. Loans rose sharply in the spring.\n"
  with_texts(text, [("ann", moved), ("bob", moved)], () => {
    app = start()
    expect_of_g(app, "Accepted nothing. Skipped 2 that move text.")
    expect queued(app).map(row => row.starts_with("to decide")) == [true, true]
  })
}

test "g says what it accepted, then what's split, and then what it skipped" with scenarios {
  text = "Staff numbers fell. We had a big rise in loans at the libary this spring.\n"
  moved = "We had a large rise in loans at the library this spring. Staff numbers fell.\n"
  huge = text.replace("big", "huge")
  with_texts(text, [("ann", moved), ("bob", moved), ("chen", huge), ("dalia", huge)], () => {
    app = start("{three_copies} dalia.txt")
    press(app, "g", accepted_one)
    expect message(app)
      == "{accepted_one} Colleagues are split over 2 that clash. Skipped 2 that move text."
    expect saved(app) == text.replace("libary", "library")
  })
}
