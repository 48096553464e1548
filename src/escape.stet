// Tells Escape from a key with Alt. Alt-Escape, and Alt with a key that has no name, arrive as
// Escape and a second event. So Escape counts only if nothing is right behind it.
import extra/term_ui as ui

// The second event has already arrived if there is one, so any wait is long enough.
pub const wait_for_second_event = 1ms

pub type EscapeKey { is_waiting: Bool = false }

pub fn EscapeKey.new() -> EscapeKey { EscapeKey {} }

// Returns true once Escape has been pressed by itself. Call it before anything else that intercepts
// keys, which would otherwise get the second event.
pub fn EscapeKey.listen(edit self, help: Str) -> Bool {
  ui.intercept_keys(_ => @take_second_event())
  ui.on_event(_ => @take_second_event())  // A key that has no name isn't intercepted.
  if ui.is_pressed(:escape, help: help) { @is_waiting = true }
  if not @is_waiting or not ui.after("escape", wait_for_second_event) { return false }
  @is_waiting = false
  true
}

// Ends the wait, and returns true if there was one. The event is then dropped, along with the
// Escape.
fn EscapeKey.take_second_event(edit self) -> Bool { replace(edit @is_waiting, false) }
