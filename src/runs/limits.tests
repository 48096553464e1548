// Some of the limits that README.md gives. If one of these fails, README.md has to change too.
import server/scenarios
import ../main { with_texts }
import ./driver { message, press, queued, saved, start }
import ./texts { big_rise, large_rise }

test "a lone CR isn't a line ending" with scenarios {
  with_texts("One.\nTwo.\n", [("ann", "One.\rTwo.\r")], () => {
    row = "to decide ¶ → <U+000D> ann"
    expect queued(start("report.txt ann.txt")) == [row, row]
  })
}

test "a copy that's listed under two names counts as two colleagues" with scenarios {
  with_texts(big_rise, [("ann", large_rise), ("anne", large_rise)], () => {
    app = start("report.txt ann.txt anne.txt")
    press(app, "g", "Accepted")
    expect message(app) == "Accepted 1 proposal that colleagues agree on."
  })
}

test "edits to a number that's grouped with spaces mix into one that nobody wrote" with scenarios {
  copies: List<(Text, Text)> = [
    ("ann", "Sales were 2 200 000.\n"),
    ("bob", "Sales were 1 200 500.\n"),
  ]
  with_texts("Sales were 1 200 000.\n", copies, () => {
    app = start()
    app.type_text("aa")
    expect saved(app) == "Sales were 2 200 500.\n"
  })
}
