// Pairs as many of the original's words as it can with the same words in a copy.
//
// The library's diff is the shortest only up to 500 changed words. Past that it can lose its place,
// and scatter a long cut over text that nobody touched. So the unchanged sentences are also paired
// first, which leaves only short stretches to compare by words.
import diff
import ./words { Word }

// An index in the original and one in the copy.
type Pair = (Size, Size)

// The words from `start` up to `end`.
data Span { start: Size, end: Size }

// A shorter sentence, such as "1.", is too likely to match by chance.
const min_sentence_words = 5

// Returns the pairs in order. A tie goes to the plain diff, since choices that are kept for a
// review under way only hold for the same proposals.
pub fn equal_words(original: [Word], edited: [Word]) -> List<Pair> {
  plain = equal_items(texts(original), texts(edited))
  anchored = by_sentences(original, edited)
  if anchored.size > plain.size { anchored } else { plain }
}

fn by_sentences(original: [Word], edited: [Word]) -> List<Pair> {
  (old_spans, new_spans) = (sentences(original), sentences(edited))
  unchanged = equal_items(
    old_spans.map(span => texts(original[span.start..span.end]).join(" ")),
    new_spans.map(span => texts(edited[span.start..span.end]).join(" ")),
  )

  var pairs = List<Pair>(), at: Size = 0, new_at: Size = 0
  for (index, new_index) in unchanged {
    (span, new_span) = (old_spans[index], new_spans[new_index])
    add_pairs(edit pairs, original[..span.start], at, edited[..new_span.start], new_at)
    add_pairs(edit pairs, original[..span.end], span.start, edited[..new_span.end], new_span.start)
    (at, new_at) = (span.end, new_span.end)
  }

  add_pairs(edit pairs, original, at, edited, new_at)
  pairs
}

// Compares the original from `start` on with the copy from `new_start` on.
fn add_pairs(
  edit pairs: List<Pair>,
  original: [Word],
  start: Size,
  edited: [Word],
  new_start: Size,
) {
  for (offset, new_offset) in equal_items(texts(original[start..]), texts(edited[new_start..])) {
    pairs.push((start + offset, new_start + new_offset))
  }
}

// A line's end counts as a sentence's too, for lists and for scripts that have no full stop.
fn sentences(all: [Word]) -> List<Span> {
  var found = List<Span>(), start: Size = 0
  for index, word in all {
    end = index + 1
    if end == all.size or word.ends_sentence() or all[end].starts_line {
      if end - start >= min_sentence_words { found.push(Span { start, end }) }
      start = end
    }
  }

  found
}

fn texts(all: [Word]) -> List<Str> { all.map(word => word.text) }

fn equal_items<T: Key>(before: [T], after: [T]) -> List<Pair> {
  diff.items(before, after).filter_map(item => match item {
    :same(index, new_index) => (index, new_index)
    else => none
  })
}
