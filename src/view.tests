// A Session runs the view with no terminal.
import ./changes

fn app_of(original: Str, copies: [(Str, Str)]) -> App {
  edited = copies.map(((reviewer, text)) => queue.EditedCopy { reviewer, text })
  App.new("report.txt", Desk.new(queue.gather(original, edited)))
}

fn sample() -> App {
  app_of("Title\n\nSo teh big dog ran.\n", [
    ("ann", "Title\n\nSo the big cat ran.\n"),
    ("bob", "Title\n\nSo the big fox ran off.\n"),
  ])
}

// Returns the text on the screen after these keys are typed.
fn screen_after(edit app: App, keys: Str, size: (Int, Int) = (80, 24)) -> Text {
  var session = ui.Session.new(size)
  _ = session.render((edit provider) => with ui.View = edit provider { _ = show(edit app) })
  session.send_keys(keys)
  session.render((edit provider) => with ui.View = edit provider { _ = show(edit app) }).text()
}

test "a shared proposal has all its names, and alternatives are listed together" {
  var app = sample()
  first = screen_after(edit app, "")
  expect first.contains("Proposal 1 of 4, line 3") and first.contains("From ann and bob")
  expect first.contains("So [-teh-][+the+] big dog ran.") and not first.contains("Title")

  second = screen_after(edit app, "a")
  expect second.contains("So the big [-dog-][+cat+] ran.") and second.contains("2 alternatives")
  expect second.contains("┌    dog → cat") and second.contains("└ or dog → fox")
}

test "accepting a rival is refused, with the way to do it" {
  var app = sample()
  expect screen_after(edit app, "aaka").contains("Press A to accept this instead")
  expect app.desk.statuses == [:accepted, :accepted, :ruled_out, :undecided]
  expect not screen_after(edit app, "A").contains("Press A")
  expect app.desk.statuses == [:accepted, :rejected, :accepted, :undecided]
}

test "the screen says when nothing is left to decide" {
  var app = sample()
  expect screen_after(edit app, "u").contains("nothing to undo")
  expect screen_after(edit app, "par").contains("Only postponed proposals are left")
  expect screen_after(edit app, "r").contains("Everything is settled")
}

test "copies with no edits leave nothing to settle" {
  var app = app_of("Hi", [("ann", "Hi")])
  expect screen_after(edit app, "arpAunjk").contains("No copy differs")
}

test "a long paragraph opens at the change, and pages to either end" {
  filler = "more words ".repeat(300)
  var app = app_of("Top {filler}teh {filler}end", [("ann", "Top {filler}the {filler}end")])
  expect screen_after(edit app, "").contains("[-teh-]")
  expect screen_after(edit app, "\x1b[5~".repeat(9)).contains("Top more")
  expect screen_after(edit app, "\x1b[6~".repeat(9)).contains("words end")
}

test "a long queue keeps the selected proposal in view" {
  var app = app_of("a x ".repeat(50) + "y", [("ann", "b x ".repeat(50) + "z")])
  expect screen_after(edit app, "\x1b[F").contains("▶ to decide      y → z")
}

test "any keys work on a screen of any size" (keys: List<u8>, columns: u8, lines: u8) {
  known = [
    "a", "r", "p", "A", "u", "n", "j", "k", "?", "q", "\x1b[5~", "\x1b[6~", "\x1b[H", "\x1b[F",
  ]
  typed = keys.first_items(30).map(key => known[key % known.size]).join("")
  var app = sample()
  _ = screen_after(edit app, typed, (columns % 100, lines % 40))
}

test "no choice is made while the help is open" {
  var app = sample()
  expect screen_after(edit app, "?a").contains("undo the last choice")
  expect not screen_after(edit app, "\x1b").contains("undo the last choice")
  expect app.desk.count(:undecided) == 4
}

test "her own proposals are told from those of a colleague called me" {
  theirs = app_of("A dog ran.", [("me", "A cat ran off.")]).desk.review
  mine = [changes.Change { start: 2, end: 5, text: "fox" }, theirs.change(1)]
  var app = App.new("report.txt", Desk.new(queue.with_mine(theirs, mine)))
  first = screen_after(edit app, "")
  listed = first.lines().filter(line => line.contains("to decide "))
  expect listed.map(line => (line.contains(" me"), line.contains("✎ mine")))
    == [(true, false), (false, true), (true, true)]
  expect first.contains("From me") and not first.contains("My own")
  expect screen_after(edit app, "j").contains("✎ My own wording  ")
  expect screen_after(edit app, "j").contains("✎ My own wording, and from me")
}
