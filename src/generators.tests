// Generated documents and their copies, for the tests of several modules.
import ./helpers { review_of }
import ./review { Choice, Review }

// A generated document is a list of places. Each has a piece of the original, and what each of
// three reviewers did to it, so that their edits often agree and often clash.
pub table Piece | text: Str {
  the           | "the "
  cat           | "cat "
  dog           | "dog"
  stop          | ". "
  paragraph     | "\n\n"
}

// `keep` and `leave` both change nothing. With two such cases, more places are drawn unedited,
// which leaves words between one edit and the next.
pub type Edit = keep | leave | delete | replace(Piece) | insert(Piece)
pub data Place { piece: Piece, edits: [Edit; 3], choice: Choice }

pub fn original_of(places: [Place]) -> Text { places.map(it => it.piece.text).join("") }

pub fn copy_of(places: [Place], reviewer: Size) -> Text {
  pieces = places.map(place => match place.edits[reviewer] {
    :keep | :leave => "{place.piece.text}"
    :delete => ""
    :replace(piece) => "{piece.text}"
    :insert(piece) => piece.text + place.piece.text
  })

  pieces.join("")
}

pub fn generated(places: [Place]) -> Review {
  review_of(original_of(places), List.filled_by(3, i => copy_of(places, i)))
}

// Another kind is a list of sentences, each with the spacing after it. A colleague may cut
// one, with the spacing on either side, and another may add a sentence at either end of its
// spacing.
pub table Gap | text: Str {
  space       | " "
  spaces      | "  "
  line        | "\n"
  paragraph   | "\n\n"
}

pub type End = front | back
pub data Sentence { gap: Gap, cut: End?, addition: (End, Gap)? }
pub type Sentences = List<Sentence> where 2 <= it.size <= 6

// Each edit is made by a colleague of its own.
pub fn review_of_sentences(sentences: Sentences, is_indented: Bool) -> Review {
  var parts = List<Text>(), copies = List<Text>()
  for index, sentence in sentences { parts.extend(["Old{index} one{index}.", sentence.gap.text]) }
  parts[parts.size - 1] = "\n"
  for index, sentence in sentences {
    at = 2 * index
    is_last = index == sentences.size - 1
    if sentence.cut is some(side) {
      start = if is_last or (side is :front and index > 0) { at - 1 } else { at }
      copies.push(parts[..start].join("") + parts[start + 2..].join(""))
    }

    if sentence.addition is some((side, gap)) {
      new = "New{index} two{index}."
      (place, text) = if is_last or side is :front {
        (at + 1, gap.text + new)
      } else {
        (at + 2, new + gap.text)
      }

      copies.push(parts[..place].join("") + text + parts[place..].join(""))
    }
  }

  break_text = paragraph_break(is_indented)
  review_of(
    parts.join("").replace("\n\n", break_text),
    copies.map(it => it.replace("\n\n", break_text)),
  )
}

pub fn paragraph_break(is_indented: Bool) -> Str {
  if is_indented { "\n\n\t" } else { "\n\n" }
}
