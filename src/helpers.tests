// Reviews of given texts, for the tests of several modules.
import json
import ./grouping
import ./queue { EditedCopy }
import ./record { Record }
import ./review { Review }

// The colleagues are named r0, r1 and so on.
pub fn review_of(original: Str, texts: [Text]) -> Review {
  queue.gather(original, List.filled_by(texts.size, i => EditedCopy {
    reviewer: "r{i}",
    text: texts[i],
  }))
}

// Returns the report that accepting two colleagues' proposals gives, or none if they're
// alternatives. It checks that the queue shows them so, and that the order makes no difference.
pub fn both_accepted(original: Str, ann: Str, bob: Str) -> Text? {
  var state = review_of("{original}\n", ["{ann}\n", "{bob}\n"])
  (first, second) = each((0, 1), (1, 0))
  expect state.size() == 2 and state.choose(first, :accepted)
  is_ruled_out = queue.statuses(state)[second] is :ruled_out
  expect state.choose(second, :accepted) != is_ruled_out
  expect grouping.groups(state).size == if is_ruled_out { 1 } else { 2 }
  if is_ruled_out { none } else { state.report().utf8_lossy().trim_suffix("\n") }
}

// Returns what the next run makes of `fresh`, once the record has been through JSON.
pub fn resumed(saved: Record, take fresh: Review) -> Review {
  json.decode_saved<Record>(json.encode(saved)).restore(edit fresh)
  fresh
}

// Every kind of clash is here: rival wordings, a cut with two fixes inside it, two that repeat with
// another between them, and one item that's added on either side of a comma.
pub const tangled_original = "We saw teh libary. Teh dog rna. Buy aples, pears."

pub const tangled_copies: List<Text> = [
  "We saw the main libary. Buy apples, plums, pears.",
  "We saw teh old libary. The dog rna. Buy aples, plums, pears.",
  "We saw teh main library. Teh dog ran. Buy aples, pears.",
  "We saw a libary. The dog rna. Buy aples, pears.",
]
