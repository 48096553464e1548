// The box in which the author types her own wording.
import extra/term_ui as ui
import extra/tui { Editor }
import ./passage { Passage }
import ./review { Review }
import ./rewording

// `opened` is the review whose report the passage is from. Nothing is chosen until she keeps it.
pub type TextBox { opened: Review, place: Passage, editor: Editor, line_break: Text }

pub fn TextBox.new(take opened: Review, index: Size) -> TextBox {
  place = passage.around(opened, index)
  var editor = Editor.with_text(place.text, [])
  editor.set_cursor(place.cursor)
  original = opened.original.value[..]
  line_break = if 2 * original.count("\r\n") > original.count("\n") { "\r\n" } else { "\n" }
  TextBox { opened, place, editor, line_break }
}

// Returns the review whose report has what she typed.
pub fn TextBox.kept(self) -> Review { rewording.keep(@opened, @place, @editor.text()) }

pub fn TextBox.show(edit self) {
  title = if @place.is_shortened { "My wording, in part of a long paragraph" } else { "My wording" }
  ui.panel(title, height: :fill, padding: (1, 0), () => ui.with_size((width, height) => {
    ui.intercept_keys(event => @handle(event, width))
    ui.canvas((edit frame) => @draw(edit frame, width, height))
  }))
}

// Returns false if the box has no use for the event.
fn TextBox.handle(edit self, event: tui.Event, width: Size) -> Bool {
  match event {
    :key(:enter, _) | :key(:char('j'), :ctrl) => @insert("\n")
    :key(:tab, :plain) => @insert("\t")
    :key(:up, :plain) => _ = @editor.move_by_row(false, width)
    :key(:down, :plain) => _ = @editor.move_by_row(true, width)
    :paste(text) => @insert(text.replace("\r\n", "\n").replace("\r", "\n"))
    else => return @editor.handle_event(event)
  }

  true
}

fn TextBox.insert(edit self, text: Str) {
  at = @editor.before_cursor.size
  _ = @editor.replace(at, at, text.replace("\n", @line_break))
}

// The editor shows the rows up to its cursor. So a copy's cursor is moved on, to show those after.
fn TextBox.draw(self, edit frame: tui.Frame, width: Size, height: Size) {
  var ahead = copy @editor, below = 0
  while below < height / 2 and ahead.move_by_row(true, width) { below += 1 }
  (lines, (_, last_row)) = ahead.visible_rows(width, height)
  (_, (column, _)) = @editor.visible_rows(width, height)
  for row, line in lines { frame.put_row(0, row, line) }
  frame.cursor = (column, last_row - below)
}
