// The proof says that equal changes are pooled. These tests are about what comes before that: the
// same edit has to be found as the same change in each copy, whatever else was edited there.
import random
import ./compare
import ./generators { Place, copy_of, original_of }
import ./helpers { review_of }
import ./review { Review }

// Returns the report with just the proposals that have both names accepted.
fn shared_report(take state: Review) -> Text {
  for index in 0..state.size() {
    if state.proposals.value[index].reviewers == ["r0", "r1"] {
      expect state.choose(index, :accepted)
    }
  }

  state.report().utf8_lossy()
}

// What's at a spot before and after an edit. Each # is a tag, so that no word comes twice.
table Edit        | before: Str       | after: Str        | is_small: Bool {
  correct         | " x#"             | " y#"             | true
  cut_word        | " x#"             | ""                | true
  add_word        | ""                | " y#"             | true
  add_comma       | ""                | ","               | false
  cut_comma       | ","               | ""                | false
  rewrite         | " w# x# v#"       | " y# z# t# u#"    | false
  last_word       | " x#."            | " y#."            | false
  first_word      | ". X#"            | ". Y#"            | false
  cut_sentence    | ". X# w#."        | "."               | false
  add_sentence    | "."               | ". Y# z#."        | false
  cut_paragraph   | ".\n\nX# w#.\n\n" | ".\n\n"           | false
  add_paragraph   | ".\n\n"           | ".\n\nY# z#.\n\n" | false
  split_paragraph | ". X#"            | ".\n\nX#"         | false
}

type Who = both | first | second | neither
type Spot { made: Edit, who: Who }

// Three words lie between two spots, or only one if both edits are small.
fn text_of(spots: [Spot], editors: [Who]) -> Text {
  var text = ""
  for index, spot in spots {
    is_close = index > 0 and spot.made.is_small and spots[index - 1].made.is_small
    wording = if editors.has(spot.who) { spot.made.after } else { spot.made.before }
    text.add(((if is_close { " a#" } else { " a# b# c#" }) + wording).replace("#", "{index}"))
  }

  text + " and so on."
}

test "an edit that two colleagues make is one proposal with both names, whatever is near it" (
  spots: List<Spot>,
) {
  copies = [text_of(spots, [:both, :first]), text_of(spots, [:both, :second])]
  state = review_of(text_of(spots, []), copies)
  names = spots.filter_map(spot => match spot.who {
    :both => "r0 r1"
    :first => "r0"
    :second => "r1"
    :neither => none
  })

  expect state.proposals.value.map(proposal => proposal.reviewers.join(" "))
    == names.map(it => "{it}")
  expect shared_report(state) == text_of(spots, [:both])
}

type Places = List<Place> where it.size <= 10

// The passages are made of a few words, so each edit has many diffs that are as short. The two
// colleagues agree on the middle one, and an unchanged paragraph lies on each side of it.
test "a passage that two colleagues edit alike has both names throughout, whatever else they edit" (
  first: Places,
  middle: Places,
  last: Places,
) {
  above = "\n\n" + List.filled_by(60, i => "above{i}").join(" ") + "\n\n"
  below = "\n\n" + List.filled_by(60, i => "below{i}").join(" ") + "\n\n"
  (old_first, old_last) = (original_of(first), original_of(last))
  original = "{old_first}{above}Start {original_of(middle)} end{below}{old_last}"
  edited = "{above}Start {copy_of(middle, 2)} end{below}"
  state = review_of(original, List.filled_by(2, i => copy_of(first, i) + edited + copy_of(last, i)))
  (start, end) = (old_first.size + above.size, original.size - old_last.size - below.size)
  for proposal in state.proposals.value {
    if start <= proposal.change.start <= end { expect proposal.reviewers == ["r0", "r1"] }
  }

  expect shared_report(state).contains(edited.trim())
}

// This is a limit that README.md gives.
test "a cut that runs on into a colleague's own is an alternative to the shared one" {
  state =
    review_of("We won easily. It rained. We left.", ["We won easily. We left.", "We won. We left."])
  expect state.proposals.value.map(proposal => proposal.reviewers) == [["r1"], ["r0"]]
  expect state.change(0).overlaps(state.change(1))
}

test "the order of the copies changes only the order of the names" (places: List<Place>) {
  all = List.filled_by(3, i => Edits {
    reviewer: "r{i}",
    changes: compare.changes(original_of(places), copy_of(places, i)),
  })

  expect proposals(all.reversed())
    == proposals(all).map(it => Proposal { ..it, reviewers: it.reviewers.reversed() })
}

// Sentences in which a few words are common and most are rare, as in prose, five to a paragraph.
// In Chinese each word is one character, and nothing comes between them.
fn prose(count: Size, is_chinese: Bool, edit rng: random.Rng) -> List<Text> {
  List.filled_by(count, index => {
    ranks = List.filled_by(8 + rng.below(8), _ => rng.below(1 + rng.below(1 + rng.below(2000))))
    end = if index % 5 == 4 { "\n\n" } else if is_chinese { "" } else { " " }
    if is_chinese {
      ranks.map(rank => "{Char.of(u32(0x4e00 + rank)) else '?'}").join("") + "。" + end
    } else {
      ranks.map(rank => "w{rank}").join(" ") + "." + end
    }
  })
}

test "a section of more than 500 words that's cut is one proposal" {
  var rng = random.new(each(0..5))
  sentences = prose(200, each(false, true), edit rng)
  shortened = sentences[..50].join("") + sentences[130..].join("")
  state = review_of("Title\n\n{sentences.join("")}End", ["News\n\n{shortened}Bye"])
  expect state.proposals.value.map(it => it.change.text) == ["News", "", "Bye"]
}

type ParagraphCount = Int where 1 <= it <= 40

// Each colleague also changes every sixth sentence elsewhere, so the copies have any number of
// changed words.
test "a passage of any length that two colleagues cut or add is one proposal with both names" (
  count: ParagraphCount,
  is_cut: Bool,
  is_chinese: Bool,
  seed: u64,
) {
  var rng = random.new(seed)
  above = prose(30, is_chinese, edit rng)
  passage = prose(5 * count, is_chinese, edit rng).join("")
  below = prose(30, is_chinese, edit rng)
  (before, after) = if is_cut { (passage[..], "") } else { ("", passage[..]) }
  copies = List.filled_by(2, i => with_asides(above, i) + after + with_asides(below, i))
  state = review_of(above.join("") + before + below.join(""), copies)
  expect state.proposals.value.map(it => it.reviewers.size).sorted() == List.filled(20, 1) + [2]
  expect shared_report(state) == above.join("") + after + below.join("")
}

fn with_asides(sentences: [Text], colleague: Size) -> Text {
  List
    .filled_by(
      sentences.size,
      i => (if i % 6 == 2 + colleague { "Aside " } else { "" }) + sentences[i],
    )
    .join("")
}
