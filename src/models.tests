// Slow, plain models of the rules, which tests compare the program with. They're written apart from
// the code that they check, however alike the two look, so that one slip can't change both.
import ./changes { Change }
import ./review { Choice, Proposal, Review }
import ./words

// The words and marks of a text that has no marks but stops and commas, and perhaps its paragraph
// breaks.
fn plain_words(text: Str, keeps_breaks: Bool) -> List<Text> {
  marks_apart = text.replace(".", " . ").replace(",", " , ")
  spaced = marks_apart.replace("\n", if keeps_breaks { " ¶ " } else { " " })
  var found = List<Text>()
  for word in spaced.words() {
    if word != "¶" or found.last() != "¶" { found.push(word) }
  }

  found
}

// A slow model of when two proposals clash. If they meet, `between` is empty.
pub fn should_clash(state: Review, earlier: Size, later: Size) -> Bool {
  (first, second) = (state.proposals.value[earlier], state.proposals.value[later])
  original = state.original.value[..]
  are_mine = first.is_mine and second.is_mine
  if first.change.overlaps(second.change) {
    return (not are_two_cuts(original, first.change, second.change)
        and not is_added_inside(original, first.change, second.change))
      or are_joined(state, earlier, later)
      or (not are_mine and cut_one_double(original, first.change, second.change))
  }

  between = plain_words(original[first.change.end..second.change.start], true)
  if not between.is_empty() and first.reviewers.any(it => second.reviewers.has(it)) { return false }
  if not first.reviewers.any(it => second.reviewers.has(it)) and are_joined(state, earlier, later) {
    return true
  }

  if are_mine { return false }
  ending = plain_words(first.change.text, between.has("¶"))
  beginning = plain_words(second.change.text, between.has("¶"))
  old_ending = plain_words(original[first.change.start..first.change.end], true)
  old_beginning = plain_words(original[second.change.start..second.change.end], true)
  are_corrections = old_ending == old_beginning
    and not first.change.text.is_blank()
    and not second.change.text.is_blank()
  have_shared_words(ending, between, beginning)
    or (have_shared_words(old_ending, between, old_beginning) and not are_corrections)
}

// Where a cut's words start and end, or none if this isn't a cut.
fn cut_words(original: Str, change: Change) -> (Int, Int)? {
  removed = original[change.start..change.end]
  (start, end) = (change.end - removed.trim_start().size, change.start + removed.trim_end().size)
  sides = [start > change.start, end < change.end].count(it => it)
  if change.text == "" and sides == 1 { (start, end) } else { none }
}

// Whether they're two cuts that have spacing in common, and nothing else.
fn are_two_cuts(original: Str, first: Change, second: Change) -> Bool {
  (_, end) = cut_words(original, first) else return false
  (start, _) = cut_words(original, second) else return false
  end <= second.start < first.end <= start
}

// Whether it adds words between a cut's words and its spacing, with spacing toward those words.
fn is_added_inside(original: Str, cut: Change, addition: Change) -> Bool {
  (start, end) = cut_words(original, cut) else return false
  (at, text) = (addition.start, addition.text)
  addition.end == at
    and text.trim() != ""
    and ((cut.start < at == start and text != text.trim_end())
      or (end == at < cut.end and text != text.trim_start()))
}

fn cut_one_double(original: Str, first: Change, second: Change) -> Bool {
  if second.end < first.end { return false }
  ending = plain_words(original[first.start..first.end], true)
  beginning = plain_words(original[first.end..second.end], true)
  shared = if original[second.start..first.end].count("\n") > 1 { "¶" } else { "" }
  have_shared_words(ending, [], beginning + plain_words(shared, true))
}

// Whether making both gives fewer words than making each would lead one to expect.
fn are_joined(state: Review, earlier: Size, later: Size) -> Bool {
  (first, second) = (state.change(earlier), state.change(later))
  if first.end < second.start and state.original.value[first.end..second.start].has(' ') {
    return false
  }

  word_count(state, [earlier, later]) + word_count(state, [])
    < word_count(state, [earlier]) + word_count(state, [later])
}

fn word_count(state: Review, accepted: [Size]) -> Size {
  report = Model.accepting(state, accepted).report(state)
  words.split(report).count(word => not word.is_paragraph_break())
}

fn have_shared_words(ending: [Text], between: [Text], beginning: [Text]) -> Bool {
  if between.size > min(ending.size, beginning.size) { return false }
  (left, middle, right) = (spaced(ending), spaced(between), spaced(beginning))
  if middle != "" and " {left}".ends_with(" {middle}") and right.starts_with(middle) { return true }
  for start in 0..ending.size {
    shared = spaced(ending[start..])
    if right.starts_with(shared + middle) { return true }
    if right.starts_with(shared) and " {left}".ends_with(" {middle}{shared}") { return true }
  }

  false
}

fn spaced(all: [Text]) -> Text { all.map(word => "{word} ").join("") }

// A slow model of the author's choices. `earlier` has those that undo would bring back.
pub data Model { choices: List<Choice>, earlier: List<List<Choice>> = [] }

pub fn Model.new(state: Review) -> Model {
  Model { choices: List.filled(state.size(), Choice.undecided) }
}

pub fn Model.accepting(state: Review, indexes: [Size]) -> Model {
  Model {
    choices: List.filled_by(state.size(), i => if indexes.has(i) { :accepted } else { :undecided }),
  }
}

pub fn Model.rivals(self, state: Review, index: Size) -> List<Size> {
  List.filled_by(@choices.size, other => Size(other)).filter(other => {
    other != index
      and @choices[other] is :accepted
      and should_clash(state, min(index, other), max(index, other))
  })
}

// With `is_forced`, accepted rivals are rejected. Otherwise they keep this from being accepted.
pub fn Model.decide(edit self, state: Review, index: Size, choice: Choice, is_forced: Bool) {
  var next = copy @choices
  if choice is :accepted {
    for rival in @rivals(state, index) {
      if not is_forced { return }
      next[rival] = :rejected
    }
  }

  next[index] = choice
  if next != @choices { @earlier.push(replace(edit @choices, next)) }
}

fn is_moved(state: Review, cut: Proposal, addition: Proposal) -> Bool {
  [removed, left, replaced, added] = [cut.change, addition.change]
      .flat_map(it => ["{state.original.value[it.start..it.end]}", it.text])
      .map(text => plain_words(text, false).filter(word => word is not "." | ","))
    else panic("each has two texts")
  removed.size > 2
    and added == removed
    and (left + replaced).is_empty()
    and cut.reviewers.any(name => addition.reviewers.has(name))
}

// Returns how many it accepted, how many it left because they clash with each other, and how many
// more because they move text.
pub fn Model.accept_agreed(edit self, state: Review) -> (Int, Int, Int) {
  agreed = List.filled_by(@choices.size, index => Size(index)).filter(index => {
    Set.of(state.proposals.value[index].reviewers).size > 1 and @label(state, index) == "to decide"
  })

  all_taken = Model.accepting(state, agreed)
  unopposed = agreed.filter(index => all_taken.rivals(state, index).is_empty())
  all = state.proposals.value[..]
  taken = unopposed.filter(index => {
    not all.any(other => is_moved(state, all[index], other) or is_moved(state, other, all[index]))
  })

  if not taken.is_empty() { @earlier.push(@choices) }
  for index in taken { @choices[index] = :accepted }
  (taken.size, agreed.size - unopposed.size, unopposed.size - taken.size)
}

pub fn Model.undo(edit self) {
  if @earlier.pop() is some(choices) { @choices = choices }
}

pub fn Model.label(self, state: Review, index: Size) -> Str {
  match @choices[index] {
    :accepted => "accepted"
    :rejected => "rejected"
    _ if not @rivals(state, index).is_empty() => "ruled out"
    :undecided => "to decide"
    :postponed => "postponed"
  }
}

// Makes the changes a byte at a time, and marks where spacings come together. Then it keeps one.
pub fn Model.report(self, state: Review) -> Text {
  original = state.original.value[..]
  var all = List<Change>()
  for index, choice in @choices {
    if choice is :accepted { all.push(state.change(index)) }
  }

  var is_kept = List.filled(original.size, true), marks = Set<Int>()
  for change in all {
    var (start, end) = (Int(change.start), Int(change.end))
    if has_addition(original, all, change) and cut_words(original, change) is some(range) {
      (start, end) = range
      marks.add(start)
    } else if all.any(
      it => are_two_cuts(original, it, change) and not has_addition(original, all, it)
    ) {
      marks.add(start)
    }

    for position in start..end { is_kept[position] = false }
  }

  var text = List<u8>()
  for position in 0..=original.size {
    for change in all {
      if change.start == position { text.extend(change.text) }
    }

    if marks.has(position) { text.push('|') }
    if is_kept.get(position) == true { text.push(original[position]) }
  }

  with_one_spacing(text.utf8_lossy())
}

fn has_addition(original: Str, all: [Change], cut: Change) -> Bool {
  all.any(other => is_added_inside(original, cut, other))
}

fn with_one_spacing(marked: Str) -> Text {
  (left, some(rest)) = marked.cut('|') else return marked
  (before, after) = (left.trim_end(), rest.trim_start())
  (earlier, later) = (left[before.size..], rest[..rest.size - after.size])
  keeps_later = before != "" and (after == "" or strength(later) > strength(earlier))
  with_one_spacing(before + (if keeps_later { later } else { earlier }) + after)
}

fn strength(spacing: Str) -> Int {
  if spacing.count("\n") > 1 { 3 } else if spacing == "" { 2 } else { spacing.count("\n") }
}
