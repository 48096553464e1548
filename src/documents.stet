// Reads the original and the copies, and works out whose each copy is.
import io
import unicode
import ./queue { EditedCopy }

// Something that the author has to put right, in her words.
pub data Problem { message: Text }

pub fn read(path: Path) -> Text {
  bytes = io.read(path) catch e { fail Problem { message: "can't read {e.unquoted()}" } }

  // UTF-16 can pass for UTF-8, but has zero bytes.
  if not bytes.has(0) and bytes.into_text() is some(text) { return text }
  fail Problem { message: "{path.display()} isn't plain text. Save it as text in UTF-8." }
}

pub fn read_copies(original: Path, copies: [Path]) -> List<EditedCopy> {
  names = reviewer_names(original.display(), copies.map(path => path.display()))
  List.filled_by(copies.size, i => EditedCopy { reviewer: names[i], text: read(copies[i]) })
}

pub fn file_name(path: Str) -> Str { path.cut_last('/').1 else path }

fn stem(path: Str) -> Str {
  (before, _) = file_name(path).cut_last('.')
  if before.is_empty() { file_name(path) } else { before }
}

// Each name has to be different, since it says who gets which note.
fn reviewer_names(original: Str, copies: [Text]) -> List<Text> {
  names = copies.map(path => "{reviewer_name(stem(original), path)}")
  var paths = Map<Text, Text>()
  for index, name in names {
    key = unicode.name_key(name)
    if paths.get(key) is some(other) {
      fail Problem {
        message: "{other} and {copies[index]} both seem to be from {name}. Name each copy after its reviewer.",
      }
    }

    paths[key] = copies[index]
  }

  names
}

// If the original is report.txt, then ann.txt, report-ann.txt and ann/report.txt are all ann's.
fn reviewer_name(original_stem: Str, path: Str) -> Str {
  name = stem(path)
  rest = name.strip_prefix(original_stem) else return name
  if rest.is_empty() {
    (parent, some(_)) = path.cut_last('/') else return name
    return if file_name(parent) is "" | "." | ".." { name } else { file_name(parent) }
  }

  trimmed = rest.trim_chars(separators)
  if separators.has(rest[0]) and not trimmed.is_empty() { trimmed } else { name }
}

const separators = ascii_set(" -_.()")
