// Puts changes and names into words, for the screen and for the notes.
import unicode
import ./changes { Change }

pub fn removed(original: Str, change: Change) -> Str { original[change.start..change.end] }

// Returns whether the change would be hard to see if its words were shown without their spacing.
pub fn is_about_spacing(original: Str, change: Change) -> Bool {
  unicode.trim(removed(original, change)) == unicode.trim(change.text)
}

// Shows the characters that can't be seen or aren't safe to print. Plain spaces are shown only if
// `shows_spaces` is set.
pub fn visible(text: Str, shows_spaces: Bool) -> Text {
  var shown = ""
  for grapheme in unicode.graphemes(text) {
    match grapheme {
      "\n" | "\r\n" => shown.add("¶")
      "\t" => shown.add("⇥")
      " " => shown.add(if shows_spaces { "·" } else { " " })
      else => for index, char in grapheme.char_list() {
        is_unseen = index == 0 and (char.is_space() or unicode.is_default_ignorable(char))
        if is_unseen or char.is_unsafe_to_print() {
          shown.add("<U+{Int(char).hex(4).upper_ascii()}>")
        } else {
          shown.push_char(char)
        }
      }
    }
  }

  shown
}

// Returns the old and the new wording, each on one line. One of them may be empty.
pub fn versions(original: Str, change: Change, max_bytes: Size = Size.largest()) -> (Text, Text) {
  is_spacing = is_about_spacing(original, change)
  before = removed(original, change)
  (one_line(before, is_spacing, max_bytes), one_line(change.text, is_spacing, max_bytes))
}

fn one_line(text: Str, is_spacing: Bool, max_bytes: Size) -> Text {
  whole = if is_spacing { text } else { text.trim_chars(" ") }
  visible(whole.first_bytes(max_bytes), is_spacing) + if whole.size > max_bytes { "…" } else { "" }
}

// Returns "ann", "ann and bob" or "ann, bob and cy".
pub fn listed(names: [Text]) -> Text {
  if names.size < 2 { return names.join("") }
  "{names[..names.size - 1].join(", ")} and {names[names.size - 1]}"
}
