// Opening a folder that an older version wrote.
import server/scenarios
import ../main { with_texts }
import ./driver { note, press, report, start }
import ./texts { libary, libary_copies }

test "old choices that accept both versions keep the first, and quitting offers to save"
    with scenarios {
  with_texts(libary, libary_copies, () => {
    // This is what was written after `a` `a`, before the two clashed.
    scenarios.write_file(
      "settled/choices.json",
      [
        `{"original":"b95303bb8d34b2ef7756e467a75972d2845d4d2926e62fa2a964eca69340b20d","entries":[`,
        `{"change":{"start":7,"end":7,"text":"the "},"choice":"accepted"},`,
        `{"change":{"start":7,"end":13,"text":"the library"},"choice":"accepted"}],`,
        `"written":[],"needs_saving":`,
        each("true}", "false}"),
      ].join(""),
    )

    app = start()
    press(app, "", "accepted  ┌    add “the”")
    press(app, "", "ruled out └ or libary → the library")
    press(app, "q", "Save before you quit?")
    app.type_text("s")
    expect app.wait_for_exit(1s) == 0 and report() == "We saw the libary today.\n"

    again = start()
    press(again, "", "1 accepted  1 ruled out")
    again.type_text("q")
    expect again.wait_for_exit(1s) == 0
  })
}

test "old choices that run two words together keep the first, whichever run made it"
    with scenarios {
  copies: List<(Text, Text)> = [("ann", "In 2020, 15 came.\n"), ("bob", "In 2020 ,15 came.\n")]
  with_texts("In 2020 , 15 came.\n", copies, () => {
    // These are what was written before the two clashed. The later run's choice comes first.
    ann = `{"change":{"start":7,"end":8,"text":""},"choice":"accepted","knew_repeats":true}`
    bob = `{"change":{"start":9,"end":10,"text":""},"choice":"accepted","knew_repeats":true}`
    scenarios.write_file(
      "settled/choices.json",
      [
        `{"original":"10f60e3d350555be80791c12fe73fb22bd833c188bdf992988daee5dd23c24a6","entries":[`,
        each("{ann},{bob}", "{bob},{ann}"),
        `],"written":[],"needs_saving":false,"last_saved":[]}`,
      ].join(""),
    )

    app = start()
    press(app, "", "accepted  ┌")
    press(app, "", "ruled out └")
    press(app, "q", "Save before you quit?")
    app.type_text("s")
    expect app.wait_for_exit(1s) == 0 and report() == "In 2020, 15 came.\n"
    expect note("bob").contains("Not used, since I took another suggestion")
  })
}
