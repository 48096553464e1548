// Turns what the author typed into proposals of hers.
//
// The report that she wants is compared with the one that the accepted proposals give, and each
// difference is traced back to the original. An accepted proposal that's in the way is given up,
// and the comparison is made again, so that what's left of its wording is among the differences.
// Each round gives up at least one, and with none left nothing can be in the way.
import ./changes { Change }
import ./compare
import ./layout { Layout, Placed }
import ./passage { Passage }
import ./plain_text { equal_leading_bytes, equal_trailing_bytes }
import ./putting_back
import ./queue
import ./review { Review }
import ./words { spacing }

// The whole report, in which she typed from `start` up to `end`.
type Wanted { text: Text, start: Size, end: Size }

// The search for a review that has the wanted report. `opened` is the review that the box was
// opened from, and never changes. `given_up` has those of its accepted proposals that were in the
// way.
type Search { opened: read Review, wanted: Wanted, given_up: Set<Size> = Set() }

// How a round of the search ends. `in_the_way` has more of `opened`'s proposals to give up.
type RoundEnd = done(Review) | in_the_way(List<Size>)

// A review that may be the result. `indexes[i]` is where it has `opened`'s proposal `i`, which is
// none for a wording that she typed away and no copy has.
type Trial { review: Review, indexes: List<Size?> }

// Returns a review whose report has `typed` in place of the passage. `opened` is the one that the
// passage is from.
pub fn keep(opened: Review, place: Passage, typed: Str) -> Review {
  claim result.original.value == opened.original.value
  claim result.report()
    == opened.report()[..place.start] + typed.bytes + opened.report()[place.end()..]
  claim if opened.report()[place.start..place.end()] == typed.bytes { result == opened }

  report = Layout.new(opened).text
  if report[place.start..place.end()] == typed { return opened }
  wanted = Wanted {
    text: report[..place.start] + typed + report[place.end()..],
    start: place.start,
    end: place.start + typed.size,
  }

  var search = Search { opened, wanted }
  loop {
    match search.run_round() {
      :done(found) => {
        var kept = found
        kept.note_typed_away(opened.typed_away + opened.mine())
        return kept
      }
      :in_the_way(indexes) => search.given_up.extend(indexes)
    }
  }
}

// Compares the wanted report with what's still accepted, and tries the differences as her
// proposals.
fn Search.run_round(self) -> RoundEnd {
  original = @opened.original.value[..]
  laid = @layout_of_the_rest()
  edits = differences(laid, @wanted)
  typed_over = laid.placed.filter(it => edits.any(change => is_typed_over(laid.text, it, change)))
  if not typed_over.is_empty() { return :in_the_way(typed_over.map(it => it.index)) }
  undone = edits.filter_map(change => putting_back.put_back(original, laid, change))
  if not undone.is_empty() { return :in_the_way(undone) }

  // A colleague's copy has none of the accepted changes, and beside those it can compare
  // differently. Her changes take that form if they can, so that the same edit is one proposal.
  traced = traced_back(original, laid, edits)
  her_copy = changes.apply(original.bytes, traced).into_text() else panic("they're whole words")
  as_copy =
    compare.exactly(original, her_copy, laid.placed.map(it => (it.change.start, it.change.end)))
  first = @try_as_hers(as_copy)
  if first is :done(_) or as_copy == traced { return first }
  @try_as_hers(traced)
}

// Lays out the report as it is without the proposals that were given up.
fn Search.layout_of_the_rest(self) -> Layout {
  var rest = copy @opened
  for index in @given_up { _ = rest.choose(index, :rejected) }
  Layout.new(rest)
}

// Returns the changes that turn this report into the wanted one. What's outside the passage is
// compared only as far as the two differ there.
fn differences(laid: Layout, wanted: Wanted) -> List<Change> {
  (before, after) = (laid.text.bytes, wanted.text.bytes)
  var head = equal_leading_bytes(before, after[..wanted.start])
  while head > 0 and not spacing.has(after[head - 1]) { head -= 1 }
  var tail = equal_trailing_bytes(before[head..], after[wanted.end..])
  while tail > 0 and not spacing.has(after[after.size - tail]) { tail -= 1 }
  intact = laid.placed.filter_map(it => {
    (start, end) = words_within(before, it.start, it.end)
    if end < head { none } else { (Size(max(start - head, 0)), Size(end - head)) }
  })

  found = compare.exactly(
    laid.text[head..before.size - tail],
    wanted.text[head..after.size - tail],
    intact,
  )

  found.map(it => Change { ..it, start: it.start + head, end: it.end + head })
}

// Narrows the range to its words and marks, if it has any.
fn words_within(text: [u8], start: Size, end: Size) -> (Size, Size) {
  first = text[..end].skip(start, spacing)
  if first == end { (start, end) } else { (first, text[..end].trim_end_chars(spacing).size) }
}

// Cutting the word beside a wording isn't typing over it, though the cut may take its spacing.
fn is_typed_over(report: Str, accepted: Placed, change: Change) -> Bool {
  if not reaches_into(change, accepted) { return false }
  if not only_removes_words(report, change) { return true }
  (start, end) = words_within(report.bytes, change.start, change.end)
  (own_start, own_end) = words_within(report.bytes, accepted.start, accepted.end)
  start < own_end and own_start < end
}

fn reaches_into(change: Change, accepted: Placed) -> Bool {
  change.start < accepted.end and accepted.start < change.end
}

// Unlike a cut, it may take the spacing on both sides of them, or on neither.
fn only_removes_words(report: Str, change: Change) -> Bool {
  change.text.is_empty() and not report[change.start..change.end].is_blank()
}

// Returns the same edits as changes to the original. A cut whose spacing reaches into an accepted
// wording takes the original's spacing on that side instead, unless the change before it has.
fn traced_back(original: Str, laid: Layout, edits: [Change]) -> List<Change> {
  var found = List<Change>()
  for change in edits {
    (from, to) = if laid.placed.any(it => reaches_into(change, it)) {
      words_within(laid.text.bytes, change.start, change.end)
    } else {
      (change.start, change.end)
    }

    var start = laid.in_original(from, is_after: true)
    var end = if from == to { start } else { laid.in_original(to, is_after: false) }
    if change.start < from { start = original.bytes[..start].trim_end_chars(spacing).size }
    if to < change.end { end = original.skip(end, spacing) }
    taken = found.last()?.end else 0
    found.push(Change { start: max(start, taken), end: max(end, taken), text: change.text })
  }

  found
}

// Tries these as new proposals of hers, beside the accepted ones that haven't been given up.
fn Search.try_as_hers(self, new: [Change]) -> RoundEnd {
  claim if result is :done(found) {
    found.original.value == @opened.original.value and found.report() == @wanted.text.bytes
  }

  var trial = @start_trial(new)
  clashing = @carry_choices_over(edit trial)
  if not clashing.is_empty() { return :in_the_way(clashing) }
  queue.give_up(edit trial.review, @left_out_of(trial))
  @check_report(trial)
}

// Makes a new queue in which just these changes are accepted, as hers. Any two that clash become
// one.
fn Search.start_trial(self, new: [Change]) -> Trial {
  claim result.review.original == @opened.original

  var state = queue.with_mine(@opened, new + @her_remaining_wordings())
  positions = state.positions()
  for done, change in new {
    if not state.choose(positions[change], :accepted) {
      return @start_trial(fused(@opened.original.value, new, done))
    }
  }

  Trial { review: state, indexes: @opened.proposals.value.map(it => positions.get(it.change)) }
}

fn Search.her_remaining_wordings(self) -> List<Change> {
  var found = List<Change>()
  for index, proposal in @opened.proposals.value {
    if proposal.is_mine and not @given_up.has(index) { found.push(proposal.change) }
  }

  found
}

// Makes her choices again in the trial, apart from those that were given up. Returns the accepted
// proposals that now clash.
fn Search.carry_choices_over(self, edit trial: Trial) -> List<Size> {
  claim trial.review.original == old trial.review.original

  var clashing = List<Size>()
  for index, choice in @opened.choices {
    position = trial.indexes[index] else continue
    if trial.review.choices[position] is :accepted or @given_up.has(index) { continue }
    if not trial.review.choose(position, choice) { clashing.push(index) }
  }

  clashing
}

// Returns where the trial has the proposals that were given up, unless she typed the same again.
fn Search.left_out_of(self, trial: Trial) -> List<Size> {
  @given_up
    .filter_map(index => trial.indexes[index])
    .filter(position => trial.review.choices[position] is not :accepted)
}

// Takes the trial if it gives the wanted report, and her typing has made no proposals cancel out.
fn Search.check_report(self, trial: Trial) -> RoundEnd {
  claim if result is :done(found) {
    found == trial.review and found.report() == @wanted.text.bytes
  }

  // Beside a cut that shares its spacing, the report can have another spacing than she typed.
  laid = Layout.new(trial.review)
  carried = @still_accepted_in(trial)
  if laid.text != @wanted.text {
    at = equal_leading_bytes(laid.text.bytes, @wanted.text.bytes)
    others = laid.placed.filter(it => carried.has(it.index))
    nearest = others.min_by(it => max(it.start - at, at - it.end))
      else panic("her changes alone give her text")
    return :in_the_way([carried[nearest.index]])
  }

  // Proposals that she has made to cancel out are as good as put back.
  original = @opened.original.value[..]
  were_idle = putting_back.idle_runs(original, Layout.new(@opened))
  undone = putting_back.idle_runs(original, laid).flat_map(run => {
    earlier = run.filter_map(index => carried.get(index))
    if earlier.size == run.size and were_idle.has(earlier) { [] } else { earlier }
  })

  if undone.is_empty() { :done(trial.review) } else { :in_the_way(undone) }
}

// Returns the index in `opened` of each accepted proposal that hasn't been given up, by its index
// in the trial.
fn Search.still_accepted_in(self, trial: Trial) -> Map<Size, Size> {
  var found = Map<Size, Size>()
  for index, choice in @opened.choices {
    if choice is not :accepted or @given_up.has(index) { continue }
    if trial.indexes[index] is some(position) { found[position] = index }
  }

  found
}

// Makes one change of the one at `index` and the one before it.
fn fused(original: Str, all: [Change], index: Size) -> List<Change> {
  (first, second) = (all[index - 1], all[index])
  text = first.text + original[first.end..second.start] + second.text
  all[..index - 1] + [Change { start: first.start, end: second.end, text }] + all[index + 1..]
}
