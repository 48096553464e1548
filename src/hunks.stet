// Finds the runs of words that differ between the original and a copy.
//
// Where words repeat, one edit has several equally short diffs, and which of them comes out depends
// on the copy's other edits. So the diff is tidied, to give the same edit the same hunk in each
// copy.
import ./pairing
import ./words { Word }

// The original's words from `start` up to `end` became the copy's from `new_start` up to `new_end`.
data Hunk { start: Size, end: Size, new_start: Size, new_end: Size }

// The words of both texts. `intact` has ranges of the original's words, in order, which the tidying
// keeps hunks clear of. An empty one marks a place between two words.
type Texts { original: [Word], edited: [Word], intact: [(Int, Int)] = [] }

// A rewritten passage shares a few words with the old one by chance. Up to `max_chance_words` of
// them, between two hunks of at least `min_rewrite_words` each, count as part of the rewrite.
const max_chance_words = 2
const min_rewrite_words = 3

// Returns, in order, the index in the original and in the copy of each word that's in no hunk.
// `intact` is in bytes.
pub fn unchanged(
  original: [Word],
  edited: [Word],
  intact: [(Size, Size)] = [],
) -> List<(Size, Size)> {
  var pairs = List<(Size, Size)>(), start: Size = 0, new_start: Size = 0
  for hunk in find(original, edited, intact) {
    for offset in 0..hunk.start - start { pairs.push((start + offset, new_start + offset)) }
    (start, new_start) = (hunk.end, hunk.new_end)
  }

  for offset in 0..original.size - start { pairs.push((start + offset, new_start + offset)) }
  pairs
}

// Returns the hunks in order, with at least one unchanged word between any two.
fn find(original: [Word], edited: [Word], intact: [(Size, Size)]) -> List<Hunk> {
  ranges = intact.map(
    ((start, end)) => (
      original.partition_point(word => word.start < start),
      original.partition_point(word => word.start < end),
    )
  )

  texts = Texts { original, edited, intact: ranges }
  var hunks = texts.split_at_stops(texts.join_scattered(shortest(original, edited)))
  texts.move_to_boundaries(edit hunks)
  texts.join_rewrites(hunks)
}

fn shortest(original: [Word], edited: [Word]) -> List<Hunk> {
  var hunks = List<Hunk>(), start: Size = 0, new_start: Size = 0
  for (end, new_end) in pairing.equal_words(original, edited) {
    if start < end or new_start < new_end { hunks.push(Hunk { start, end, new_start, new_end }) }
    (start, new_start) = (end + 1, new_end + 1)
  }

  if start < original.size or new_start < edited.size {
    hunks.push(Hunk { start, end: original.size, new_start, new_end: edited.size })
  }

  hunks
}

fn Hunk.is_insertion(self) -> Bool { @start == @end }

fn Hunk.is_deletion(self) -> Bool { @new_start == @new_end }

fn Hunk.size(self) -> Int { max(@end - @start, @new_end - @new_start) }

fn Hunk.moved(self, by: Int) -> Hunk {
  Hunk { start: @start + by, end: @end + by, new_start: @new_start + by, new_end: @new_end + by }
}

fn Hunk.through(self, last: Hunk) -> Hunk { Hunk { ..self, end: last.end, new_end: last.new_end } }

fn Texts.is_clear(self, hunk: Hunk) -> Bool {
  next = @intact.partition_point(((_, end)) => end <= hunk.start)
  next == @intact.size or hunk.end <= @intact[next].0
}

// Returns the text that has the inserted or deleted words, and their range in it.
fn Texts.side(self, hunk: Hunk) -> ([Word], Size, Size) {
  if hunk.is_insertion() { return (@edited, hunk.new_start, hunk.new_end) }
  (@original, hunk.start, hunk.end)
}

// Returns how many words, up to `limit`, an insertion or a deletion can move and still give the
// same text. Deleting "cat sat. The" from "The cat sat. The dog" can move back by one.
fn Texts.room(self, hunk: Hunk, direction: Direction, limit: Int) -> Int {
  if not hunk.is_insertion() and not hunk.is_deletion() { return 0 }
  (all, start, end) = @side(hunk)
  for distance in 0..limit {
    offset = if direction is :forward { distance } else { -distance - 1 }
    if all[start + offset].text != all[end + offset].text { return distance }
  }

  limit
}

type Direction = back | forward

// Matching a word with the wrong one of its twins leaves an edit in pieces. This joins the hunks
// that can move until they meet, unless they're different kinds of edit to different sentences.
fn Texts.join_scattered(self, hunks: [Hunk]) -> List<Hunk> {
  var joined = List<Hunk>()
  for next in hunks {
    var hunk = next
    while joined.last() is some(previous) and @meeting(previous, hunk) is some(both) {
      hunk = both
      _ = joined.pop()
    }

    joined.push(hunk)
  }

  joined
}

fn Texts.meeting(self, first: Hunk, second: Hunk) -> Hunk? {
  are_insertions = first.is_insertion() and second.is_insertion()
  are_deletions = first.is_deletion() and second.is_deletion()
  if not are_insertions and not are_deletions and @has_stop_between(first, second) { return none }
  between = second.start - first.end
  back = @room(second, :back, between)
  forward = @room(first, :forward, between - back)
  if back + forward < between { return none }
  both = first.moved(forward).through(second.moved(-back))
  if @is_clear(both) { both } else { none }
}

// If a sentence's last word is changed and the next sentence is cut or added, the diff may match
// the wrong full stop, and make one hunk of the two edits. This parts them again.
fn Texts.split_at_stops(self, hunks: [Hunk]) -> List<Hunk> {
  var parted = List<Hunk>()
  for index, hunk in hunks {
    has_room = if hunks.get(index + 1) is some(next) { next.start > hunk.end + 1 } else { true }
    if has_room and @up_to_stop(hunk) is some(first) {
      parted.push(first)
      parted.push(Hunk { ..hunk, start: first.end, new_start: first.new_end }.moved(1))
    } else {
      parted.push(hunk)
    }
  }

  parted
}

// If the stop that follows a replacement is also inside just one of its sides, returns the part
// before that.
fn Texts.up_to_stop(self, hunk: Hunk) -> Hunk? {
  stop = try @original.get(hunk.end)
  if not is_stop(stop) or hunk.is_insertion() or hunk.is_deletion() { return none }
  in_old = @original[hunk.start..hunk.end].find_where(word => word.text == stop.text)
  in_new = @edited[hunk.new_start..hunk.new_end].find_where(word => word.text == stop.text)
  match (in_old, in_new) {
    (some(size), none) => Hunk { ..hunk, end: hunk.start + size }
    (none, some(size)) => Hunk { ..hunk, new_end: hunk.new_start + size }
    else => none
  }
}

// Moves each hunk to where it's most like a whole paragraph or sentence, or the last such place.
fn Texts.move_to_boundaries(self, edit hunks: [Hunk]) {
  for index in 0..hunks.size {
    hunk = hunks[index]
    earliest = if index == 0 { 0 } else { hunks[index - 1].end + 1 }
    latest = if hunks.get(index + 1) is some(next) { next.start - 1 } else { @original.size }
    var best = hunk.moved(-@room(hunk, :back, hunk.start - earliest))
    for by in (best.start - hunk.start)..=@room(hunk, :forward, latest - hunk.end) {
      if @wholeness(hunk.moved(by)) >= @wholeness(best) { best = hunk.moved(by) }
    }

    hunks[index] = best
  }
}

// Being clear of what's intact counts before all else.
fn Texts.wholeness(self, hunk: Hunk) -> (Bool, Int) {
  (all, start, end) = @side(hunk)
  (@is_clear(hunk), boundary_strength(all, start) + boundary_strength(all, end))
}

// Returns how natural it is for an edit to start or end just before this word.
fn boundary_strength(all: [Word], index: Size) -> Int {
  if index == 0 or index == all.size or all[index - 1].is_paragraph_break() { return 3 }
  if all[index - 1].ends_sentence() { return 2 }
  if all[index].starts_line { 1 } else { 0 }
}

// Half of a rewritten sentence makes no sense, so it's offered whole.
fn Texts.join_rewrites(self, hunks: [Hunk]) -> List<Hunk> {
  var joined = List<Hunk>()
  for hunk in hunks {
    if joined.last() is some(previous) and @are_one_rewrite(previous, hunk) {
      joined[joined.size - 1] = previous.through(hunk)
    } else {
      joined.push(hunk)
    }
  }

  joined
}

fn Texts.are_one_rewrite(self, first: Hunk, second: Hunk) -> Bool {
  second.start - first.end <= max_chance_words
    and min(first.size(), second.size()) >= min_rewrite_words
    and not @has_stop_between(first, second)
    and @is_clear(first.through(second))
}

fn Texts.has_stop_between(self, first: Hunk, second: Hunk) -> Bool {
  @original[first.end..second.start].any(word => is_stop(word))
}

fn is_stop(word: Word) -> Bool { word.ends_sentence() or word.is_paragraph_break() }
