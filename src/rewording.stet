// Turns what the author typed into proposals of hers.
//
// The report that she wants is compared with the one that the accepted proposals give, and each
// difference is traced back to the original. An accepted proposal that's in the way is given up,
// and the comparison is made again, so that what's left of its wording is among the differences.
// Each round gives up at least one, and with none left nothing can be in the way.
import ./changes { Change }
import ./compare
import ./layout { Layout, Placed }
import ./passage { Passage }
import ./queue
import ./restoring
import ./review { Review }
import ./words { shared_lead, shared_trail, spacing }

// The whole report, in which she typed from `start` up to `end`.
type Wanted { text: Text, start: Size, end: Size }

// `in_the_way` has the accepted proposals to give up.
type Attempt = done(Review) | in_the_way(List<Size>)

// Returns a review whose report has `typed` in place of the passage. `opened` is the one that the
// passage is from.
pub fn keep(opened: Review, place: Passage, typed: Str) -> Review {
  claim result.original.value == opened.original.value
  claim result.report()
    == opened.report()[..place.start] + typed.bytes + opened.report()[place.end()..]
  claim if opened.report()[place.start..place.end()] == typed.bytes { result == opened }

  report = Layout.new(opened).text
  if report[place.start..place.end()] == typed { return opened }
  wanted = Wanted {
    text: report[..place.start] + typed + report[place.end()..],
    start: place.start,
    end: place.start + typed.size,
  }

  var base = copy opened
  loop {
    match attempt(opened, base, wanted) {
      :done(found) => {
        var state = found
        state.note_typed_away(opened.typed_away + opened.mine())
        return state
      }
      :in_the_way(indexes) => for index in indexes { _ = base.choose(index, :rejected) }
    }
  }
}

// `base` is `opened` with the proposals that were given up rejected.
fn attempt(opened: Review, base: Review, wanted: Wanted) -> Attempt {
  original = base.original.value[..]
  laid = Layout.new(base)
  edits = differences(laid, wanted)
  typed_over = laid.placed.filter(it => edits.any(change => is_typed_over(laid.text, it, change)))
  if not typed_over.is_empty() { return :in_the_way(typed_over.map(it => it.index)) }
  undone = edits.filter_map(change => restoring.put_back(original, laid, change))
  if not undone.is_empty() { return :in_the_way(undone) }

  // A colleague's copy has none of the accepted changes, and beside those it can compare
  // differently. Her changes take that form if they can, so that the same edit is one proposal.
  traced = traced_back(original, laid, edits)
  her_copy = changes.apply(original.bytes, traced).into_text() else panic("they're whole words")
  as_copy =
    compare.exactly(original, her_copy, laid.placed.map(it => (it.change.start, it.change.end)))
  first = accepting(opened, base, as_copy, wanted.text)
  if first is :done(_) or as_copy == traced { return first }
  accepting(opened, base, traced, wanted.text)
}

// Returns the changes that turn this report into the wanted one. What's outside the passage is
// compared only as far as the two differ there.
fn differences(laid: Layout, wanted: Wanted) -> List<Change> {
  (before, after) = (laid.text.bytes, wanted.text.bytes)
  var head = shared_lead(before, after[..wanted.start])
  while head > 0 and not spacing.has(after[head - 1]) { head -= 1 }
  var tail = shared_trail(before[head..], after[wanted.end..])
  while tail > 0 and not spacing.has(after[after.size - tail]) { tail -= 1 }
  intact = laid.placed.filter_map(it => {
    (start, end) = words_within(before, it.start, it.end)
    if end < head { none } else { (Size(max(start - head, 0)), Size(end - head)) }
  })

  found = compare.exactly(
    laid.text[head..before.size - tail],
    wanted.text[head..after.size - tail],
    intact,
  )

  found.map(it => Change { ..it, start: it.start + head, end: it.end + head })
}

// Narrows the range to its words and marks, if it has any.
fn words_within(text: [u8], start: Size, end: Size) -> (Size, Size) {
  first = text[..end].skip(start, spacing)
  if first == end { (start, end) } else { (first, text[..end].trim_end_chars(spacing).size) }
}

// Cutting the word beside a wording isn't typing over it, though the cut may take its spacing.
fn is_typed_over(report: Str, accepted: Placed, change: Change) -> Bool {
  if not reaches_into(change, accepted) { return false }
  if not is_cut(report, change) { return true }
  (start, end) = words_within(report.bytes, change.start, change.end)
  (own_start, own_end) = words_within(report.bytes, accepted.start, accepted.end)
  start < own_end and own_start < end
}

fn reaches_into(change: Change, accepted: Placed) -> Bool {
  change.start < accepted.end and accepted.start < change.end
}

fn is_cut(report: Str, change: Change) -> Bool {
  change.text.is_empty() and not report[change.start..change.end].is_blank()
}

// Returns the same edits as changes to the original. A cut whose spacing reaches into an accepted
// wording takes the original's spacing on that side instead, unless the change before it has.
fn traced_back(original: Str, laid: Layout, edits: [Change]) -> List<Change> {
  var found = List<Change>()
  for change in edits {
    (from, to) = if laid.placed.any(it => reaches_into(change, it)) {
      words_within(laid.text.bytes, change.start, change.end)
    } else {
      (change.start, change.end)
    }

    var start = laid.in_original(from, is_after: true)
    var end = if from == to { start } else { laid.in_original(to, is_after: false) }
    if change.start < from { start = original.bytes[..start].trim_end_chars(spacing).size }
    if to < change.end { end = original.skip(end, spacing) }
    taken = found.last()?.end else 0
    found.push(Change { start: max(start, taken), end: max(end, taken), text: change.text })
  }

  found
}

// Tries these as new proposals of hers, beside those that `base` still accepts.
fn accepting(opened: Review, base: Review, new: [Change], wanted: Str) -> Attempt {
  claim if result is :done(state) {
    state.original.value == base.original.value and state.report() == wanted.bytes
  }

  var mine = copy new
  for index, choice in base.choices {
    if base.is_mine(index) and choice == opened.choices[index] { mine.push(base.change(index)) }
  }

  var state = queue.with_mine(base, mine)
  positions = state.positions()
  for done, change in new {
    if not state.choose(positions[change], :accepted) {
      return accepting(opened, base, fused(base.original.value, new, done), wanted)
    }
  }

  var kept = Map<Size, Size>(), given_up = List<Size>(), clashing = List<Size>()
  for index, choice in base.choices {
    position = positions.get(base.change(index)) else continue
    if choice is :accepted { kept[position] = index }
    if state.choices[position] is :accepted { continue }
    if choice != opened.choices[index] {
      given_up.push(position)
    } else if not state.choose(position, choice) {
      clashing.push(index)
    }
  }

  if not clashing.is_empty() { return :in_the_way(clashing) }
  statuses = queue.statuses(state)
  for position in given_up {
    if statuses[position] is not :ruled_out { _ = state.choose(position, :rejected) }
  }

  judged(opened, state, kept, wanted)
}

// `kept` has the proposals that are still accepted, with the index in `opened` of each in `state`.
fn judged(opened: Review, state: Review, kept: Map<Size, Size>, wanted: Str) -> Attempt {
  claim if result is :done(found) { found == state and state.report() == wanted.bytes }

  // Beside a cut that shares its spacing, the report can have another spacing than she typed.
  laid = Layout.new(state)
  if laid.text != wanted {
    at = shared_lead(laid.text.bytes, wanted.bytes)
    others = laid.placed.filter(it => kept.has(it.index))
    nearest = others.min_by(it => max(it.start - at, at - it.end))
      else panic("her changes alone give her text")
    return :in_the_way([kept[nearest.index]])
  }

  // Proposals that she has made to cancel out are as good as put back.
  original = state.original.value[..]
  were_idle = restoring.idle_runs(original, Layout.new(opened))
  undone = restoring.idle_runs(original, laid).flat_map(run => {
    earlier = run.filter_map(index => kept.get(index))
    if earlier.size == run.size and were_idle.has(earlier) { [] } else { earlier }
  })

  if undone.is_empty() { :done(state) } else { :in_the_way(undone) }
}

// Makes one change of the one at `index` and the one before it.
fn fused(original: Str, all: [Change], index: Size) -> List<Change> {
  (first, second) = (all[index - 1], all[index])
  text = first.text + original[first.end..second.start] + second.text
  all[..index - 1] + [Change { start: first.start, end: second.end, text }] + all[index + 1..]
}
