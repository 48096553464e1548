// A wording that she typed away stays out, whichever copies are listed.
import server/scenarios
import ../main { with_texts }
import ./driver { command, going_to, note, press, queued, retyping, saved, start }
import ./texts { big_rise, large_rise, reworded, rise_copies }

const only_bob = "report.txt bob.txt"

// One run, which she quits without saving.
fn visit(arguments: Str, keys: Str) {
  app = start(arguments)
  app.type_text(keys + "qq")
  expect app.wait_for_exit(1s) == 0
}

// The keys that retype the sentence with this as its size of rise.
fn rise_of(size: Str) -> Text {
  going_to(0) + "E" + retyping("We had a {size} rise in loans.")
}

test "a wording that she typed away is rejected when a copy that has it is back" with scenarios {
  with_texts(big_rise, rise_copies, () => {
    visit(command, rise_of("large"))
    visit(only_bob, rise_of("big"))
    app = start()
    expect saved(app) == big_rise and note("ann").contains("I used 0")
    expect queued(app) == ["rejected big → large ann", "to decide loans → visits bob"]
    app.type_text(going_to(0) + "a")
    expect saved(app) == large_rise
  })
}

test "a wording that she typed over stays out if she rejects its replacement" with scenarios {
  with_texts(big_rise, rise_copies, () => {
    visit(command, rise_of("large"))
    visit(only_bob, rise_of("huge") + going_to(0) + "r")
    app = start()
    expect saved(app) == big_rise and queued(app).has("rejected big → large ann")
  })
}

test "while its replacement is accepted, the colleague is told that she reworded it"
    with scenarios {
  with_texts(big_rise, rise_copies, () => {
    visit(command, rise_of("large"))
    visit(only_bob, rise_of("huge"))
    app = start()
    expect saved(app) == "We had a huge rise in loans.\n" and note("ann").contains(reworded)
  })
}

test "undoing the typing away brings her wording back for later runs too" with scenarios {
  with_texts(big_rise, rise_copies, () => {
    visit(command, rise_of("large"))
    visit(only_bob, rise_of("big") + "u")
    expect saved(start()) == large_rise and note("ann").contains("I used 1")
  })
}

test "u brings back her wording, though typing it away left nothing to settle" with scenarios {
  with_texts(big_rise, rise_copies, () => {
    (only_ann, wanted) = ("report.txt ann.txt", "We had a really big rise in loans.\n")
    visit(only_ann, "Ereally \x13")
    scenarios.write_file("ann.txt", big_rise)
    app = start(only_ann)
    press(app, rise_of("big"), "Nothing to settle")
    app.type_text("u")
    expect saved(app) == wanted and queued(app) == ["accepted add “really” ✎ mine"]
    app.type_text("q")
    expect app.wait_for_exit(1s) == 0 and saved(start(only_ann)) == wanted
  })
}
