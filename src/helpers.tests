// Reviews of given texts, for the tests of several modules.
import json
import ./queue { EditedCopy }
import ./record { Record }
import ./review { Review }

// The colleagues are named r0, r1 and so on.
pub fn review_of(original: Str, texts: [Text]) -> Review {
  queue.gather(original, List.filled_by(texts.size, i => EditedCopy {
    reviewer: "r{i}",
    text: texts[i],
  }))
}

// Returns what the next run makes of `fresh`, once the record has been through JSON.
pub fn resumed(saved: Record, take fresh: Review) -> Review {
  json.decode_saved<Record>(json.encode(saved)).restore(edit fresh)
  fresh
}

// Every kind of clash is here: rival wordings, a cut with two fixes inside it, two that repeat with
// another between them, and one item that's added on either side of a comma.
pub const tangled_original = "We saw teh libary. Teh dog rna. Buy aples, pears."

pub const tangled_copies: List<Text> = [
  "We saw the main libary. Buy apples, plums, pears.",
  "We saw teh old libary. The dog rna. Buy aples, plums, pears.",
  "We saw teh main library. Teh dog ran. Buy aples, pears.",
  "We saw a libary. The dog rna. Buy aples, pears.",
]
