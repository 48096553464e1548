// The box in which the author types her own wording.
import extra/term_ui as ui
import extra/tui { Editor }
import ./passage { Passage }
import ./review { Review }
import ./rewording

// `opened` is the review whose report the passage is from. Nothing is chosen until she keeps it.
pub type TextBox { opened: Review, place: Passage, editor: Editor, line_break: Text }

// At least this many bytes are laid out on each side of the cursor, which is several screens.
const reach = 16_000

pub fn TextBox.new(take opened: Review, index: Size) -> TextBox {
  place = passage.around(opened, index)
  var editor = Editor.with_text(place.text, [])
  editor.set_cursor(place.cursor)
  original = opened.original.value[..]
  line_break = if 2 * original.count("\r\n") > original.count("\n") { "\r\n" } else { "\n" }
  TextBox { opened, place, editor, line_break }
}

// Returns the review whose report has what she typed.
pub fn TextBox.kept(self) -> Review { rewording.keep(@opened, @place, @editor.text()) }

pub fn TextBox.show(edit self) {
  title = if @place.is_shortened { "My wording, in part of a long paragraph" } else { "My wording" }
  ui.panel(title, height: :fill, padding: (1, 0), () => ui.with_size((width, height) => {
    ui.intercept_keys(event => @handle(event, width))
    ui.canvas((edit frame) => @draw(edit frame, width, height))
  }))
}

// Returns false if the box has no use for the event.
fn TextBox.handle(edit self, event: tui.Event, width: Size) -> Bool {
  match event {
    :key(:enter, _) | :key(:char('j'), :ctrl) => @insert("\n")
    :key(:tab, :plain) => @insert("\t")
    // Some terminals send Backspace as Ctrl-H.
    :key(:backspace, :alt) | :key(:char('h'), :ctrl_alt) =>
      return @editor.handle_event(:key(:char('w'), :ctrl))
    :key(:up, :plain) => @move_by_row(false, width)
    :key(:down, :plain) => @move_by_row(true, width)
    :paste(text) => @insert(text.replace("\r\n", "\n").replace("\r", "\n"))
    else => return @editor.handle_event(event)
  }

  true
}

fn TextBox.insert(edit self, text: Str) {
  at = @editor.before_cursor.size
  _ = @editor.replace(at, at, text.replace("\n", @line_break))
}

fn TextBox.move_by_row(edit self, is_down: Bool, width: Size) {
  var near = @near_cursor()
  start = @editor.before_cursor.size - near.before_cursor.size
  if near.move_by_row(is_down, width) { @editor.set_cursor(start + near.before_cursor.size) }
}

// Keeps the cursor's row in the middle, as far as the text allows.
fn TextBox.draw(self, edit frame: tui.Frame, width: Size, height: Size) {
  (lines, (column, row)) = @near_cursor().rows(width)
  top = (row - height / 2).clamp(0, max(lines.size - height, 0))
  for index, line in lines[top..].first_items(height) { frame.put_row(0, index, line) }
  frame.cursor = (column, row - top)
}

// Returns an editor of just the text to lay out. Its start moves in large steps, so that the rows
// of a huge line aren't wrapped anew at each key.
fn TextBox.near_cursor(self) -> Editor {
  before = @editor.before_cursor.last_bytes(reach + @editor.before_cursor.size % reach)
  var near = Editor.with_text(before + @editor.after_cursor.first_bytes(reach), [])
  near.set_cursor(before.size)
  near
}
