// Typing her own wording.
import server/scenarios
import ../main { with_texts }
import ./driver { command, going_to, note, press, queued, report, retyping, saved, screen, start }
import ./texts { reworded }

test "her own wording is one more alternative, which she can retype, undo and reject"
    with scenarios {
  (text, bob) = ("It was a very big rise on last year.\n", each("bob", "me"))
  ann = "It was a large rise on last year.\n"
  with_texts(text, [("ann", ann), (bob, "It was a 12% rise on last year.\n")], () => {
    app = start("report.txt ann.txt {bob}.txt")
    press(app, "e", "│ It was a 12% rise on last year. ")
    app.type_text(retyping("It was an 11% rise on last year."))
    expect saved(app) == "It was an 11% rise on last year.\n"
    theirs: List<Text> = ["ruled out very big → 12% {bob}", "ruled out very big → large ann"]
    expect queued(app) == ["accepted a very big → an 11% ✎ mine"] + theirs
    expect screen(app).contains("3 alternatives")
    for told in [note("ann"), note(bob)] {
      expect told.contains("I used 0") and told.contains(reworded) and not told.contains("11%")
    }

    if each(true, false) {
      app.type_text("u")
      expect queued(app) == theirs.map(it => it.replace("ruled out", "to decide"))
      return
    }

    app.type_text(going_to(0) + "e" + retyping("It was an 10% rise on last year."))
    expect queued(app) == ["accepted a very big → an 10% ✎ mine"] + theirs
    press(app, "u", "a very big → an 11%")
    press(app, going_to(2) + "a", "Press A to accept this instead")
    app.type_text("A")
    expect saved(app) == ann and queued(app)[0].starts_with("rejected a very big → an 11%")
    expect note(bob).contains("Not used, since I took another suggestion")
    app.type_text([0, 1, 2].map(index => going_to(index) + "r").join(""))
    expect saved(app) == text
  })
}

test "typing beside accepted proposals keeps them, and can be canceled or put back" with scenarios {
  text = "The libary had a very big rise in loans.\n"
  ann = text.replace("libary", "library")
  with_texts(text, [("ann", ann), ("bob", text.replace("very big", "12%"))], () => {
    app = start()
    press(app, "ae", "│ The library had a 12% rise in loans. ")
    match each(0..3) {
      0 => {
        press(app, "\x1b[F{"\x1b[D".repeat(6)}quarterly ", "in quarterly loans.")
        press(app, "\x13", "3 accepted")
        expect saved(app) == "The library had a 12% rise in quarterly loans.\n"
        expect note("ann").contains("I used 1") and note("bob").contains("I used 1")
      }
      1 => {
        press(app, "quarterly \x1b", "Proposal 2 of 2")
        expect queued(app) == ["accepted libary → library ann", "to decide very big → 12% bob"]
      }
      else => {
        app.type_text("\x1b[3~".repeat(3) + "very big\x13")
        expect queued(app) == ["accepted libary → library ann", "rejected very big → 12% bob"]
        expect saved(app) == ann
      }
    }
  })
}

test "she can take half of a cut" with scenarios {
  with_texts("It rained, so we waited. They left.\n", [("ann", "They left.\n")], () => {
    app = start("report.txt ann.txt")
    press(app, "E", "│ It rained, so we waited. They left. ")
    app.type_text(retyping("It rained. They left."))
    expect saved(app) == "It rained. They left.\n"
    expect queued(app)
      == ["ruled out cut “It rained, so we waited.” ann", "accepted cut “, so we waited” ✎ mine"]
  })
}

test "her wording outlasts a kill, and is pooled with a late copy that has it" with scenarios {
  wanted = "We receive letters daily.\n"
  with_texts(
    "We recieve letters daily.\n",
    [("ann", "We receive mail daily.\n"), ("bob", wanted)],
    () => {
      var app = start("report.txt ann.txt")
      press(app, "e" + retyping(wanted.trim()), "1 accepted")
      for (arguments, names) in [
        ("report.txt ann.txt", ""),
        (command, "bob "),
        ("report.txt ann.txt", ""),
      ] {
        app.signal(:kill)
        _ = app.wait_for_exit(10s)
        app = start(arguments)
        expect queued(app) == [
          "accepted recieve → receive {names}✎ mine",
          "ruled out recieve letters → receive mail ann",
        ]

        expect saved(app) == wanted and note("ann").contains(reworded)
        expect note("bob").contains("I used 1") == (names != "")
      }
    },
  )
}

test "typing beside two cuts that share a space leaves both used" with scenarios {
  copies: List<(Text, Text)> = [
    ("ann", "We waited. They left.\n"),
    ("bob", "It rained. They left.\n"),
  ]
  with_texts("It rained. We waited. They left.\n", copies, () => {
    app = start()
    press(app, "aa{going_to(each(0, 1))}e", "│ They left. ")
    press(app, retyping("Then they left."), "3 accepted")
    expect saved(app) == "Then they left.\n"
    expect note("ann").contains("I used 1") and note("bob").contains("I used 1")
  })
}

test "she can repeat a colleague's word" with scenarios {
  with_texts("He said it was late.\n", [("ann", "He said that it was late.\n")], () => {
    app = start("report.txt ann.txt")
    app.type_text("e" + retyping("He said that that was late."))
    expect saved(app) == "He said that that was late.\n"
    expect queued(app) == ["ruled out add “that” ann", "accepted it → that that ✎ mine"]
  })
}

test "line breaks that she types or pastes are of the original's kind" with scenarios {
  text = "We met at the cafe today. They left.\r\n"
  with_texts(text, [("ann", text.replace("cafe", "bar"))], () => {
    app = start("report.txt ann.txt")
    breaks =
      each("\r\r", "\x1b[200~\r\r\x1b[201~", "\x1b[200~\n\n\x1b[201~", "\x1b[200~\r\n\r\n\x1b[201~")
    app.type_text("E{"\x1b[C".repeat(4)}\x7fé{"\x1b[C".repeat(7)}\x1b[3~{breaks}\x13")
    expect saved(app) == "We met at the café today.\r\n\r\nThey left.\r\n"
    expect queued(app)
      == ["ruled out cafe → bar ann", "accepted cafe → café ✎ mine", "accepted · → ¶¶ ✎ mine"]
  })
}

test "a wording that replaces another is kept at once, though no choice differs" with scenarios {
  with_texts("A dog.\n", [("ann", "A cat.\n")], () => {
    app = start("report.txt ann.txt")
    press(app, "E" + retyping("A fox.") + "E" + retyping("A hen."), "dog → hen")
    app.signal(:kill)
    _ = app.wait_for_exit(10s)
    expect queued(start("report.txt ann.txt"))
      == ["ruled out dog → cat ann", "accepted dog → hen ✎ mine"]
  })
}
