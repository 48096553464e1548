// Where keys leave the selection, and those that mustn't close the box or make a choice.
import tasks
import server/scenarios
import ../main { with_texts }
import ./driver { press, queued, saved, screen, start }
import ./texts { big_rise, large_rise, rise_copies }

const both_open: List<Text> = ["to decide big → large ann", "to decide loans → visits bob"]

test "n passes over a postponed proposal, which comes back once the rest are decided"
    with scenarios {
  ann = "One the two. Three and four. Five is six.\n"
  with_texts("One teh two. Three adn four. Five si six.\n", [("ann", ann)], () => {
    app = start("report.txt ann.txt")
    for (key, number) in [("p", 2), ("n", 3), ("n", 2), ("a", 3), ("a", 1)] {
      press(app, key, "Proposal {number} of 3")
    }
  })
}

test "a paste with no box open makes no choice" with scenarios {
  with_texts(big_rise, rise_copies, () => {
    app = start()
    app.type_text("\x1b[200~ar\x1b[201~")
    expect queued(app) == both_open and screen(app).contains("Proposal 1 of 2")
  })
}

test "Alt-Backspace deletes a word as Ctrl-W does, and she goes on typing" with scenarios {
  with_texts(big_rise, rise_copies, () => {
    app = start()
    app.type_text("E{each("realy", "so-so")}{each("\x17", "\x1b\x7f", "\x1b\x08")}fairly \x13")
    expect saved(app) == "We had a fairly big rise in loans.\n"
    expect queued(app) == ["accepted add “fairly” ✎ mine"] + both_open
  })
}

test "keys with Alt leave the box open and make no choice, and Escape cancels" with scenarios {
  with_texts(big_rise, rise_copies, () => {
    app = start()
    press(app, "Erealy\x1b{each("b", "f", "d", "\r")}fairly ", "fairly")
    expect screen(app).contains("╭ My wording") and screen(app).contains("realy")
    press(app, "\x1b", "Proposal 1 of 2")
    expect queued(app) == both_open
    app.type_text("\x1ba\x1br")
    expect queued(app) == both_open
    app.type_text("a")
    expect saved(app) == large_rise
  })
}

// What a terminal can send for one key: each ASCII byte, two other letters, and the named keys.
fn all_keys() -> List<Text> {
  var keys = List.filled_by(128, byte => "{Char(u8(byte))}") + ["é", "好"]
  for last in "ABCDEFHPQRSZ".chars {
    keys.extend(["\x1b[{last}", "\x1bO{last}", "\x1b[1;5{last}"])
  }

  keys + List.filled_by(24, number => "\x1b[{number + 1}~")
}

test "no key with Alt opens or closes the box, or makes a choice" with scenarios {
  set_time_limit(120s)
  with_texts(
    big_rise,
    [("ann", large_rise), ("bob", large_rise.replace("loans", "visits"))],
    () => {
      // There's something for each of a, A, r, p, g and u to change.
      app = start()
      press(app, "jr", "1 rejected")
      choices = scenarios.read_file("settled/choices.json")
      is_in_box = each(true, false)
      if is_in_box { press(app, "Erealy", "realy") }

      app.type_text("\x1b{each(all_keys())}")
      _ = tasks.sleep(2s)
      expect screen(app).contains("╭ My wording") == is_in_box
      expect screen(app).contains("1 to decide  1 rejected")
      expect scenarios.read_file("settled/choices.json") == choices
    },
  )
}
