// A Session runs the view with no terminal.
import ./changes

fn app_of(original: Str, copies: [(Str, Str)]) -> App {
  edited = copies.map(((reviewer, text)) => queue.EditedCopy { reviewer, text })
  App.new("report.txt", Desk.new(queue.gather(original, edited)))
}

fn sample() -> App {
  app_of("Title\n\nSo teh big dog ran.\n", [
    ("ann", "Title\n\nSo the big cat ran.\n"),
    ("bob", "Title\n\nSo the big fox ran off.\n"),
  ])
}

// Returns the screen a moment after these keys are typed.
fn frame_after(edit app: App, keys: Str, size: (Int, Int) = (80, 24)) -> tui.Frame {
  var session = ui.Session.new(size)
  _ = session.render((edit provider) => with ui.View = edit provider { _ = show(edit app) })
  session.send_keys(keys)
  _ = session.render((edit provider) => with ui.View = edit provider { _ = show(edit app) })
  session.advance(escape.wait_for_second_event)
  session.render((edit provider) => with ui.View = edit provider { _ = show(edit app) })
}

fn screen_after(edit app: App, keys: Str, size: (Int, Int) = (80, 24)) -> Text {
  frame_after(edit app, keys, size).text()
}

test "a shared proposal has all its names, and alternatives are listed together" {
  var app = sample()
  first = screen_after(edit app, "")
  expect first.contains("Proposal 1 of 4, line 3") and first.contains("From ann and bob")
  expect first.contains("So [-teh-][+the+] big dog ran.") and not first.contains("Title")

  second = screen_after(edit app, "a")
  expect second.contains("So the big [-dog-][+cat+] ran.") and second.contains("2 alternatives")
  expect second.contains("┌    dog → cat") and second.contains("└ or dog → fox")
}

test "accepting a rival is refused, with the way to do it" {
  var app = sample()
  expect screen_after(edit app, "aaka").contains("Press A to accept this instead")
  expect app.desk.statuses == [:accepted, :accepted, :ruled_out, :undecided]
  expect not screen_after(edit app, "A").contains("Press A")
  expect app.desk.statuses == [:accepted, :rejected, :accepted, :undecided]
}

test "the screen says when nothing is left to decide" {
  var app = sample()
  expect screen_after(edit app, "u").contains("nothing to undo")
  expect screen_after(edit app, "par").contains("Only postponed proposals are left")
  expect screen_after(edit app, "r").contains("Everything is settled")
}

test "copies with no edits leave nothing to settle" {
  var app = app_of("Hi", [("ann", "Hi")])
  expect screen_after(edit app, "arpAunjk").contains("No copy differs")
  expect screen_after(edit app, "g").contains("No agreed proposals are left to decide.")
}

fn listed_keys(edit app: App, keys: Str) -> Text {
  screen_after(edit app, keys).lines()[23].words().list().join(" ")
}

test "the bottom line lists the keys that work, in a fixed order" {
  var app = sample(), unedited = app_of("Hi", [("ann", "Hi")])
  expect listed_keys(edit unedited, "") == "u undo s save q quit ? help"
  expect listed_keys(edit app, "")
    == "a accept r reject p postpone e edit u undo n next s save q quit ? help"
  expect listed_keys(edit app, "e") == "ctrl+s keep escape cancel"
}

test "a long paragraph opens at the change, and pages to either end" {
  filler = "more words ".repeat(300)
  var app = app_of("Top {filler}teh {filler}end", [("ann", "Top {filler}the {filler}end")])
  expect screen_after(edit app, "").contains("[-teh-]")
  expect screen_after(edit app, "\x1b[5~".repeat(9)).contains("Top more")
  expect screen_after(edit app, "\x1b[6~".repeat(9)).contains("words end")
}

test "g keeps her place in a long paragraph, unless it moves the selection" {
  filler = "more words ".repeat(300)
  text = "Top {filler}teh {filler}dog {filler}end"
  ann = text.replace("teh", "the")
  var app = app_of(text, [("ann", ann), ("bob", ann.replace("dog", "cat"))])
  (keys, shown) = each(("", "[-dog-]"), ("j", "Top more"))
  expect screen_after(edit app, keys + "\x1b[5~".repeat(12) + "g").contains(shown)
}

test "g says when it leaves agreed proposals that clash, until she sets one aside" {
  var app = app_of("Teh big dog.", [
    ("ann", "The big cat."),
    ("bob", "The big cat."),
    ("chen", "Teh big fox."),
    ("dalia", "Teh big fox."),
  ])

  split = "Colleagues are split over 2 that"
  expect screen_after(edit app, "g").contains("1 proposal that colleagues agree on. {split}")
  expect screen_after(edit app, "g").contains("Accepted nothing. {split}")
  expect app.desk.statuses == [:accepted, :undecided, :undecided]
  expect not screen_after(edit app, "rg").contains("split")
  expect app.desk.review.report() == "The big fox."
}

test "a long queue keeps the selected proposal in view" {
  var app = app_of("a x ".repeat(50) + "y", [("ann", "b x ".repeat(50) + "z")])
  expect screen_after(edit app, "\x1b[F").contains("▶ to decide      y → z")
}

test "any keys work on a screen of any size" (keys: List<u8>, columns: u8, lines: u8) {
  known = [
    "a", "r", "p", "A", "u", "n", "j", "k", "?", "q", "\x1b[5~", "\x1b[6~", "\x1b[H", "\x1b[F",
    "g", "e", "E", "\x13", "\r", "\x7f", "\x1b[A", "\x1b[B",
  ]
  typed = keys.first_items(30).map(key => known[key % known.size]).join("")
  var app = sample()
  _ = screen_after(edit app, typed, (columns % 100, lines % 40))
}

test "no choice is made while the help is open" {
  var app = sample()
  expect screen_after(edit app, "?a").contains("undo the last choice")
  expect screen_after(edit app, "g").contains("accept all to decide that colleagues agree on")
  expect not screen_after(edit app, "\x1b").contains("undo the last choice")
  expect app.desk.count(:undecided) == 4
}

test "her own proposals are told from those of a colleague called me" {
  theirs = app_of("A dog ran.", [("me", "A cat ran off.")]).desk.review
  mine = [changes.Change { start: 2, end: 5, text: "fox" }, theirs.change(1)]
  var app = App.new("report.txt", Desk.new(queue.with_mine(theirs, mine)))
  first = screen_after(edit app, "")
  listed = first.lines().filter(line => line.contains("to decide "))
  expect listed.map(line => (line.contains(" me"), line.contains("✎ mine")))
    == [(true, false), (false, true), (true, true)]
  expect first.contains("From me") and not first.contains("My own")
  expect screen_after(edit app, "j").contains("✎ My own wording  ")
  expect screen_after(edit app, "j").contains("✎ My own wording, and from me")
}

// Returns what's on the screen from the cursor to the end of its row.
fn from_cursor(frame: tui.Frame) -> Text {
  (column, row) = frame.cursor else panic("there's no cursor")
  frame.text().lines()[row].char_list()[column..].map(it => "{it}").join("").trim_suffix("│").trim()
}

test "e opens the paragraph as A would leave it, and E as it is, with the cursor at the proposal" {
  var app = sample()
  _ = screen_after(edit app, "aak")
  before = app.desk.review
  (key, rest) = each(("e", "fox ran."), ("E", "cat ran."))
  frame = frame_after(edit app, key)
  expect frame.text().contains("│ So the big {rest}") and from_cursor(frame) == rest
  expect not frame.text().contains("Title") and frame.text().contains("keep")
  expect screen_after(edit app, "quarps?").contains("quarps?{rest}")
  expect screen_after(edit app, "\x1b").contains("e or E types")
  expect app.text_box is none and app.desk.review == before
}

test "with nothing changed, keeping after e is just A, and after E it makes no choice" {
  var app = sample(), plain = sample()
  (keys, same) = each(("e\x13", "A"), ("ex\x7f\x13", "A"), ("E\x13", "n"))
  expect screen_after(edit app, "aak{keys}") == screen_after(edit plain, "aak{same}")
  expect screen_after(edit app, "u") == screen_after(edit plain, "u")
}

// Returns the report after these keys are typed in the box.
fn typed(original: Str, keys: Str) -> Text {
  var app = app_of(original, [("ann", original.replace("teh", "the"))])
  _ = screen_after(edit app, "E{keys}\x13", (20, 24))
  app.desk.review.report().utf8_lossy()
}

test typed {
  "a teh b\n", "\x1b[H<\x1b[F>"                  => "<a teh b>\n"
  "a teh b\n", "\x1b[C\x1b[3~\x1b[D\x7f\t好"     => "a\t好th b\n"
  "a teh\r\nb\r\n", "\x1b[F.\x1b[3~\r\r"         => "a teh.\r\n\r\nb\r\n"
  "teh\r\nb\nc\n", "\r"                          => "\nteh\r\nb\nc\n"
  "teh\r\n", "\x1b[200~q\r\nu\ra\n\x13\x1b[201~" => "q\r\nu\r\na\r\n\x13teh\r\n"
  "teh one two six four five", "\x1b[Bx\x1b[Ay"  => "tyeh one two six xfour five"
}

test "a long paragraph scrolls with the cursor, which starts at the proposal" {
  filler = "more words ".repeat(300)
  var app = app_of("Top {filler}teh {filler}end", [("ann", "Top {filler}the {filler}end")])
  opened = frame_after(edit app, "e")
  expect from_cursor(opened).starts_with("the") and not opened.text().contains("Top")
  expect opened.cursor is some((_, row)) and opened.text().lines()[row + 3].contains("more words")
  expect from_cursor(frame_after(edit app, "\x1b[H")).starts_with("Top more")
  expect screen_after(edit app, "\x1b[B".repeat(100)).contains("words end")
}

test "the cursor keeps its place in a line that's too long to lay out whole" {
  var app = sample()
  pasted = List.filled_by(12_000, i => "é{i} ").join("")
  _ = screen_after(edit app, "E\x1b[200~{pasted}\x1b[201~")
  expect from_cursor(frame_after(edit app, "\x1b[A\x1b[A\x1b[B\x1b[B")).starts_with("teh")
  expect screen_after(edit app, "").contains("é11999")
}

test "quitting offers to save a wording that replaced another, with the same choices" {
  var app = sample()
  _ = screen_after(edit app, "ex\x13")
  app.saved_work = app.desk.review.work()
  before = app.desk.review.choices
  expect screen_after(edit app, "\x1b[HEx\x13q").contains("Save before you quit?")
  expect app.desk.review.choices == before
}

table Deed       | keys: Str {
  accept         | "a"
  accept_instead | "A"
  accept_agreed  | "g"
  reject         | "r"
  postpone       | "p"
  down           | "j"
  add_letter     | "Ex\x13"
  type_original  | "E\x1b[F\x17\x17\x17A dog.\x13"
}

test "whatever keys she pressed, and whatever is left in the queue, u takes back each change" {
  set_time_limit(120s)
  size = (30, 10)  // A small screen is quicker.
  text = each("A dog.", "A cat.", "A fox.")
  theirs = app_of("A dog.", [("ann", text), ("bob", text)]).desk.review
  var state = queue.with_mine(theirs, [changes.Change { start: 2, end: 5, text: "fox" }])
  expect state.choose(state.size() - 1, :accepted)
  var app = App.new("report.txt", Desk.new(state)), earlier = List<review.Review>()
  for _ in 0..3 {
    before = copy app.desk.review
    _ = screen_after(edit app, each(Deed.all).keys, size)
    if app.desk.review != before { earlier.push(before) }
  }

  for before in earlier.reversed() {
    _ = screen_after(edit app, "u", size)
    expect app.desk.review == before
  }

  expect screen_after(edit app, "u", size).contains("There's nothing to undo.")
}
