// The example in README.md. If this fails, README.md has to change too.
import server/scenarios
import ../main { with_texts }
import ./driver { message, note, press, report, screen, start }

const sample = embed "../../sample/"

fn sample_text(name: Str) -> Text {
  (_, bytes) = sample.first_where(it => it.0 == "{name}.txt") else panic("it's in the sample")
  bytes.utf8_lossy()
}

test "a, r, a, g and s on the sample save the report and the note that README.md shows"
    with scenarios {
  copies = ["ann", "bob", "chen", "dalia", "eve"].map(name => ("{name}", sample_text(name)))
  with_texts(sample_text("report"), copies, () => {
    app = start("report.txt ann.txt bob.txt chen.txt dalia.txt eve.txt")
    press(app, "ar", "Proposal 3 of 12, line 3")
    expect screen(app).contains("▶ to decide ┌    very big → 12%")
    press(app, "ag", "Accepted 2 proposals")
    press(app, "s", "Saved")
    expect message(app).ends_with("with 5 proposals still open.")
    app.type_text("q")
    expect app.wait_for_exit(1s) == 0
    expect report()
      == sample_text("report")
        .replace("libary", "library")
        .replace("very big", "12%")
        .replace("Sundays", "Sundays,")
        .replace("recieve", "receive")

    expect note("ann") == """
      Dear ann,

      Thank you for reading report.txt. You made 4 suggestions, and I used 3.
      The line numbers are those of the text that I sent you.

      Used:
      - Line 3: change “libary” to “library” after “This year the”
      - Line 10: add “,” after “open on Sundays”
      - Line 11: change “recieve” to “receive” after “computers. We will”

      Not used, since I took another suggestion for the same words:
      - Line 3: change “very big” to “large” after “which is a”

      """
  })
}
