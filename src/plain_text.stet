// Facts about plain text, which have nothing to do with proposals or the screen.

pub const byte_order_mark = "\u{feff}"

// A text with no blank lines is all one paragraph. Taking only this much of it on each side of a
// change, which is several screens, keeps the keys quick.
pub const max_context_bytes = 8000

// Returns the position after the last blank line, or 0.
pub fn paragraph_start(text: Str) -> Size {
  var end = text.find_last('\n') else return 0
  while text[..end].find_last('\n') is some(previous) {
    if text[previous..end].is_blank() { return end + 1 }
    end = previous
  }

  0
}

// Returns the position of the line ending before the first blank line, or the text's size.
pub fn paragraph_end(text: Str) -> Size {
  var start = text.find('\n') else return text.size
  while text[start + 1..].find('\n') is some(size) {
    if text[start + 1..start + 1 + size].is_blank() { return text[..start].trim_suffix("\r").size }
    start += size + 1
  }

  text.size
}

// These return how many bytes the two begin with, or end with, alike.
pub fn equal_leading_bytes(a: [u8], b: [u8]) -> Size {
  var size: Size = 0
  while size < min(a.size, b.size) and a[size] == b[size] { size += 1 }
  size
}

pub fn equal_trailing_bytes(a: [u8], b: [u8]) -> Size {
  var size: Size = 0
  while size < min(a.size, b.size) and a[a.size - 1 - size] == b[b.size - 1 - size] { size += 1 }
  size
}
