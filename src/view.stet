// The screen and its keys: the selected proposal in its paragraph, and the queue below it.
import extra/term_ui as ui
import extra/tui { Run, Style }
import ./desk { Desk }
import ./escape { EscapeKey }
import ./excerpt
import ./queue
import ./review { Choice, Work }
import ./rows
import ./typing { TextBox }
import ./wording

// `scroll` is how many rows the paragraph has been moved from where it shows the change.
// `saved_work` is that of the last save, or else what this run began with. It's none if the files
// may be out of date whatever the choices are.
pub data App {
  title: Text,
  desk: Desk,
  saved_work: Work?,
  scroll: Int = 0,
  message: Message? = none,
  dialog: Dialog? = none,
  text_box: TextBox? = none,
  escape: EscapeKey = EscapeKey.new(),
}

pub type Dialog = help | quitting

// What a key asks the caller to do, since the view doesn't touch files.
pub type Request = save | save_and_quit

// It stays until the next key.
pub type Message = notice(Text) | problem(Text)

const muted = Style { dim: true }
const max_queue_rows = 12

pub fn App.new(title: Str, take desk: Desk, needs_saving: Bool = false) -> App {
  App { title, saved_work: if needs_saving { none } else { desk.review.work() }, desk }
}

fn App.needs_saving(self) -> Bool { @saved_work != @desk.review.work() }

// This runs again after every key, so it changes the state only inside a handler. The bottom line
// lists the keys in the order that they're asked about here.
pub fn show(edit app: App) -> Request? {
  // This comes first, so that it sees even the keys that the box intercepts.
  ui.intercept_keys(_ => {
    app.message = none
    false
  })

  heading(app)
  if app.text_box is not none {
    typing_screen(edit app)
    return none
  }

  if app.desk.is_empty() { empty_screen(edit app) } else { queue_screen(edit app) }
  if ui.is_pressed(:char('g')) { accept_agreed(edit app) }
  var request: Request? = none
  if ui.is_pressed(:char('s'), help: "save") { request = :save }
  if ui.is_pressed(:char('q'), help: "quit") {
    if app.needs_saving() { app.dialog = :quitting } else { ui.quit() }
  }

  if ui.is_pressed(:char('?'), help: "help") { app.dialog = :help }
  ui.key_help()
  match app.dialog {
    some(:help) => help_dialog(edit app)
    some(:quitting) => if quit_dialog(edit app) { request = :save_and_quit }
    none => {}
  }

  request
}

fn queue_screen(edit app: App) {
  ui.with_size((_, height) => {
    proposal_panel(edit app)
    queue_panel(app.desk, queue_rows(height))
  })

  choice_keys(edit app)
  undo_key(edit app)
  movement_keys(edit app)
  message_line(app.message, "{hint(app.desk)} e or E types your own wording.")
}

fn empty_screen(edit app: App) {
  ui.panel("Nothing to settle", height: :fill, () => ui.text("No copy differs from the original."))
  undo_key(edit app)  // She may have typed away the only proposal.
  message_line(app.message, hint(app.desk))
}

// While the box is open, letters are only text.
fn typing_screen(edit app: App) {
  edit text_box = app.text_box else return
  is_kept = ui.is_pressed(:char('s'), mods: :ctrl, help: "keep")
  is_canceled = app.escape.listen(help: "cancel")  // This has to come before the box is shown.
  ui.with_size((_, height) => {
    text_box.show()
    queue_panel(app.desk, queue_rows(height))
  })

  ui.label("Arrows, Home, End, Backspace and Delete edit. Enter breaks the line.", style: muted)
  ui.key_help()
  if is_kept {
    app.desk.adopt(text_box.kept())
    app.scroll = 0
  }

  if is_kept or is_canceled { app.text_box = none }
}

fn queue_rows(height: Size) -> Size { (height / 3).clamp(1, max_queue_rows) }

const help_lines = [
  "a          accept this proposal",
  "A          accept it, and reject those that it clashes with",
  "r          reject it",
  "p          postpone it until the rest are decided",
  "g          accept all to decide that colleagues agree on",
  "e          type your own wording, starting from this proposal",
  "E          type it, starting from the report as it is",
  "Ctrl-S     keep what's typed, where Escape changes nothing",
  "u          undo the last choice",
  "↑ ↓  k j   move through the queue",
  "Home End   go to either end of it",
  "n          go to the next open proposal",
  "PgUp PgDn  scroll a long paragraph",
  "s          save the report, and a note for each colleague",
  "q          quit",
  "",
  "[-old-][+new+] is the proposal. Underlined words come from",
  "others that you've accepted.",
  "",
]

fn help_dialog(edit app: App) {
  ui.dialog("help", "Keys", width: :fixed(66), () => {
    for line in help_lines { ui.label(line) }
    if ui.is_pressed(:escape, help: "close")
        or ui.is_pressed(:char('?'))
        or ui.is_pressed(:char('q')) {
      app.dialog = none
    }

    ui.key_help()
  })
}

// Returns true if she wants to save first.
fn quit_dialog(edit app: App) -> Bool {
  var wants_save = false
  ui.dialog("quit", "Save before you quit?", width: :fixed(60), gap: 1, () => {
    ui.text("The saved report and notes aren't up to date.")
    if ui.is_pressed(:char('s'), help: "save and quit") { (wants_save, app.dialog) = (true, none) }
    if ui.is_pressed(:char('q'), help: "just quit") { ui.quit() }
    if ui.is_pressed(:escape, help: "go back") { app.dialog = none }
    ui.key_help()
  })

  wants_save
}

fn heading(app: App) {
  ui.row(gap: 2, padding: (1, 0), () => {
    ui.label(app.title, style: Style { bold: true }, width: :fill)
    for status in queue.Status.all {
      count = app.desk.count(status)
      if count > 0 {
        ui.label("{count} {status.label}", style: rows.status_style(status))
      }
    }
  })
}

fn proposal_panel(edit app: App) {
  state = app.desk.review
  index = app.desk.selected
  proposal = state.proposals.value[index]
  title = "Proposal {index + 1} of {state.size()}, line {proposal.line}"
  runs = paragraph_runs(excerpt.around(state, index))
  ui.panel(title, height: :fill, padding: (1, 0), () => {
    ui.styled_text(makers(proposal))
    ui.with_size((width, height) => paragraph(edit app.scroll, tui.wrap(runs, width), height))
  })
}

fn makers(proposal: review.Proposal) -> List<Run> {
  names = Run { text: wording.listed(proposal.reviewers), style: rows.names }
  if not proposal.is_mine { return [Run { text: "From ", style: muted }, names] }
  mine = Run { text: "✎ My own wording", style: rows.mine }
  if proposal.reviewers.is_empty() { return [mine] }
  [mine, Run { text: ", and from ", style: muted }, names]
}

// The brackets keep a change readable on a terminal that has no colors.
fn paragraph_runs(pieces: [excerpt.Piece]) -> List<Run> {
  pieces.map(piece => match piece.role {
    :plain => Run { text: piece.text }
    :adopted => Run { text: piece.text, style: Style { underline: true } }
    :removed => Run { text: "[-{piece.text}-]", style: rows.removed }
    :added => Run { text: "[+{piece.text}+]", style: rows.added }
  })
}

fn paragraph(edit scroll: Int, lines: [List<Run>], height: Size) {
  overflows = lines.size > height and height > 1
  page = if overflows { height - 1 } else { height }
  last_top = max(lines.size - page, 0)
  change_line = lines.find_where(line => line.any(run => run.style.color is not :usual)) else 0
  home = (change_line - page / 3).clamp(0, last_top)
  top = (home + scroll).clamp(0, last_top)
  ui.canvas((edit frame) => {
    for row, line in lines[top..].first_items(page) { frame.put_row(0, row, line) }
    if overflows {
      frame.put(0, page, "PgUp: {top} above · PgDn: {last_top - top} below", muted)
    }
  })

  if ui.is_pressed(:page_up) { scroll = max(top - page, 0) - home }
  if ui.is_pressed(:page_down) { scroll = min(top + page, last_top) - home }
}

fn queue_panel(desk: Desk, height: Size) {
  group = desk.group_of(desk.selected)
  count = group.end - group.first
  title = if count == 1 { "Queue" } else { "Queue: {count} alternatives here" }
  ui.panel(title, () => {
    (first, end) = rows.window(desk, height)
    for index in first..end { rows.draw(desk, index) }
  })
}

fn choice_keys(edit app: App) {
  if ui.is_pressed(:char('a'), help: "accept") { decide(edit app, :accepted) }
  if ui.is_pressed(:char('r'), help: "reject") { decide(edit app, :rejected) }
  if ui.is_pressed(:char('p'), help: "postpone") { decide(edit app, :postponed) }
  if ui.is_pressed(:char('A')) {
    app.desk.accept_instead()
    app.scroll = 0
  }

  if ui.is_pressed(:char('e'), help: "edit") {
    var trial = copy app.desk
    trial.accept_instead()
    app.text_box = TextBox.new(trial.review, app.desk.selected)
  }

  if ui.is_pressed(:char('E')) {
    app.text_box = TextBox.new(app.desk.review, app.desk.selected)
  }
}

fn undo_key(edit app: App) {
  if not ui.is_pressed(:char('u'), help: "undo") { return }
  if app.desk.undo() { app.scroll = 0 } else { app.message = :problem("There's nothing to undo.") }
}

fn decide(edit app: App, choice: Choice) {
  if app.desk.decide(choice) {
    app.scroll = 0
  } else {
    app.message = :problem("It clashes with one that you accepted. Press A to accept this instead.")
  }
}

fn accept_agreed(edit app: App) {
  selected = app.desk.selected
  found = app.desk.accept_agreed()
  if app.desk.selected != selected { app.scroll = 0 }
  var text: Text = if not found.clear.is_empty() {
    "Accepted {found.clear.size.with_noun("proposal")} that colleagues agree on."
  } else if found.split_count > 0 or found.moving_count > 0 {
    "Accepted nothing."
  } else {
    "No agreed proposals are left to decide."
  }

  if found.split_count > 0 {
    text.add(" Colleagues are split over {found.split_count.with_commas()} that clash.")
  }

  if found.moving_count > 0 {
    verb = if found.moving_count == 1 { "moves" } else { "move" }
    text.add(" Skipped {found.moving_count.with_commas()} that {verb} text.")
  }

  app.message = :notice(text)
}

fn movement_keys(edit app: App) {
  selected = app.desk.selected
  if ui.is_pressed(:up) or ui.is_pressed(:char('k')) { app.desk.select(selected - 1) }
  if ui.is_pressed(:down) or ui.is_pressed(:char('j')) { app.desk.select(selected + 1) }
  if ui.is_pressed(:home) { app.desk.select(0) }
  if ui.is_pressed(:end) { app.desk.select(app.desk.review.size() - 1) }
  if ui.is_pressed(:char('n'), help: "next") { app.desk.select_next_open() }
  if app.desk.selected != selected { app.scroll = 0 }
}

fn message_line(message: Message?, otherwise: Str) {
  match message {
    some(:notice(text)) => ui.text(text, style: Style { color: :green })
    some(:problem(text)) => ui.text(text, style: Style { color: :red, bold: true })
    none => ui.label(otherwise, style: muted)
  }
}

fn hint(desk: Desk) -> Str {
  if desk.open_count() == 0 { return "Everything is settled. Press s to save." }
  if desk.count(:undecided) == 0 { return "Only postponed proposals are left." }
  "↑ and ↓ move through the queue."
}
