// Splits a text into the units that are compared. A unit is a word, a mark such as a comma, or the
// break between two paragraphs. All that lies between units is spacing.
import unicode

pub data Word { start: Size, text: Str, starts_line: Bool = false }

pub fn Word.end(self) -> Size { @start + @text.size }

pub fn Word.is_paragraph_break(self) -> Bool { @text.ends_with("\n") }

// It goes by the first character, so "_Staff_" counts as a mark. So does a paragraph break.
pub fn Word.is_mark(self) -> Bool {
  char = first_char(@text)
  not unicode.is_letter(char) and not unicode.is_digit(char)
}

pub fn Word.ends_sentence(self) -> Bool { @text is "." | "!" | "?" | "。" }

pub const spacing = ascii_set(" \t\r\n")

// Whether each word is what the text has at its position, and comes after those before it.
pub spec fn are_in(text: [u8], all: [Word]) -> Bool {
  every i in 0..all.size {
    all[i].start < all[i].start + all[i].text.size <= text.size
      and text[all[i].start..all[i].start + all[i].text.size] == all[i].text.bytes
      and every j in 0..i { all[j].start + all[j].text.size <= all[i].start }
  }
}

pub fn split(text: Str) -> List<Word> {
  claim are_in(text.bytes, result)

  var words = List<Word>(), at: Size = 0
  while at < text.size {
    invariant every word in words { word.start + word.text.size <= at }

    rest = text[at..]
    blank = rest[..rest.skip(0, spacing)]
    if blank.is_empty() {
      size = word_size(rest)
      words.push(Word { start: at, text: rest[..size], starts_line: text[..at].ends_with("\n") })
      at += size
    } else {
      if paragraph_break(blank) is some((start, end)) {
        words.push(Word { start: at + start, text: blank[start..end] })
      }

      at += blank.size
    }
  }

  words
}

// Returns the range from the first line ending in this spacing to the last, if it has two or more.
fn paragraph_break(blank: Str) -> (Size, Size)? {
  first = try blank.find('\n')
  last = try blank.find_last('\n')
  if first == last { return none }
  (blank[..first].trim_suffix("\r").size, last + 1)
}

// Returns the size of the word or mark that `text` starts with.
fn word_size(text: Str) -> Size {
  claim if not text.is_empty() { result > 0 }

  var size: Size = 0, previous = ' '
  for grapheme in unicode.graphemes(text) {
    char = first_char(grapheme)
    if not is_word_char(char) {
      if size == 0 { return grapheme.size }
      rest = text[size + grapheme.size..]
      if rest.is_empty() or not joins(previous, char, first_char(rest)) { break }
    }

    size += grapheme.size
    previous = char
  }

  size
}

fn first_char(text: Str) -> Char {
  (char, _) = text.decode_char(0) else panic("the text isn't empty")
  char
}

// Scripts that put no spaces between words are compared a character at a time.
fn is_word_char(char: Char) -> Bool {
  (char == '_' or unicode.is_letter(char) or unicode.is_digit(char))
    and unicode.script(char) is not :han | :hiragana | :katakana | :thai | :lao | :khmer | :myanmar
}

// Returns whether a mark is inside a word, as in "don't", "well-known" and "1,250.75". If "3.5"
// were three words, one colleague's 4.5 and another's 3.7 could be combined into 4.7.
fn joins(before: Char, mark: Char, after: Char) -> Bool {
  match mark {
    '\'' | '’' | '-' | '.' | '@' => is_word_char(after)
    ',' | ':' | '/' => unicode.is_digit(before) and unicode.is_digit(after)
    else => false
  }
}
