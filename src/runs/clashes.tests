// What the screen, the report and the notes make of proposals that clash.
import server/scenarios
import ../main { with_texts }
import ./driver { note, press, report, screen, start }
import ./texts { libary, libary_copies }

test "two versions of one addition are rivals on the screen and in the notes" with scenarios {
  with_texts(libary, libary_copies, () => {
    app = start()
    for text in ["2 alternatives", "┌    add “the”", "└ or libary → the library"] {
      press(app, "", text)
    }

    press(app, "as", "Saved")
    expect screen(app).contains("1 ruled out") and report() == "We saw the libary today.\n"
    expect note("ann").contains("Not used, since I took another suggestion")

    press(app, "ja", "Press A to accept this instead")
    expect screen(app).contains("We saw [-libary-][+the library+] today.")
    press(app, "As", "Saved")
    expect report() == "We saw the library today.\n"
    expect note("ann").contains("Used:\n- Line 1: change “libary” to “the library”")
    expect note("bob").contains("Not used:\n- Line 1: add “the”")
  })
}
