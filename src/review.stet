// The author's choices, and the report that they give. Only this module can change a choice.
import ./assembly
import ./changes { Change, applied, are_apart, collide }

// A change, with the names of the colleagues who made it and the line of the original on which it
// starts. `rivals` has the index of each earlier proposal that it clashes with.
pub data Proposal {
  change: Change,
  reviewers: List<Text>,
  is_mine: Bool = false,  // Whether the author typed it. She has no name, so nobody can share it.
  line: Size = 1,
  rivals: List<Size> = [],
}

pub type Choice = undecided | accepted | rejected | postponed

// `choices[i]` is the choice for `proposals[i]`. The order in which they were made isn't kept, so
// nothing can depend on it. `typed_away` has the author's former wordings that no listed copy has,
// since one that's listed later may.
pub type Review {
  pub readonly original: Frozen<Text>,
  pub readonly proposals: Frozen<List<Proposal>>,
  pub readonly choices: List<Choice>,
  pub readonly typed_away: List<Change> = [],
  typed: Frozen<List<Change>>,  // It's asked for at every key, so it isn't searched for then.
  reach: Frozen<List<Size>>,    // No proposal after `reach[i]` clashes with proposal `i`.
}
  claim @reach.value == last_rivals(@proposals.value)
  claim bounds_rivals(@reach.value, @proposals.value, @proposals.value.size)
  claim @typed.value == mine_among(@proposals.value)
  claim @choices.size == @proposals.value.size
  claim every proposal in @proposals.value { not @typed_away.has(proposal.change) }
  claim fit_in_order(@proposals.value, @original.value.size)
  claim collisions_are_listed(@original.value.bytes, @proposals.value)
  // No two accepted proposals clash: they share at most spacing, and aren't rivals for any reason.
  claim every i in 0..@choices.size {
    every j in 0..i {
      if @choices[i] is :accepted and @choices[j] is :accepted {
        not collide(@original.value.bytes, @proposals.value[j].change, @proposals.value[i].change)
          and not @proposals.value[i].rivals.has(j)
      }
    }
  }

spec fn fit_in_order(proposals: [Proposal], size: Int) -> Bool {
  every i in 0..proposals.size {
    proposals[i].change.end <= size
      and every j in 0..i { proposals[j].change.is_no_later_than(proposals[i].change) }
  }
}

// Whether, among the first `count` proposals, each is within the reach of its earlier rivals.
spec fn bounds_rivals(reach: [Size], proposals: [Proposal], count: Int) -> Bool {
  reach.size == proposals.size and every i in 0..count {
    every j in 0..i {
      if clash(proposals, j, i) { i <= reach[j] }
    }
  }
}

pub spec fn are_in_order(proposals: [Proposal]) -> Bool {
  every i in 0..proposals.size {
    every j in 0..i { proposals[j].change.is_no_later_than(proposals[i].change) }
  }
}

pub spec fn collisions_are_listed(original: [u8], proposals: [Proposal]) -> Bool {
  every i in 0..proposals.size {
    every j in 0..i {
      if collide(original, proposals[j].change, proposals[i].change) { proposals[i].rivals.has(j) }
    }
  }
}

pub spec fn are_distinct(proposals: [Proposal]) -> Bool {
  every i in 0..proposals.size {
    every j in 0..i { proposals[j].change != proposals[i].change }
  }
}

// Whether the later of these two proposals lists the earlier as a rival.
pub spec fn clash(proposals: [Proposal], a: Int, b: Int) -> Bool {
  (earlier, later) = if a < b { (a, b) } else { (b, a) }
  0 <= earlier < later < proposals.size
    and any other in proposals[later].rivals { other == earlier }
}

// Whether `other` is accepted, and clashes with `index`.
pub spec fn Review.blocks(self, other: Int, index: Int) -> Bool {
  clash(@proposals.value, index, other) and @choices[other] is :accepted
}

pub spec fn Review.is_blocked(self, index: Int) -> Bool {
  any other in 0..@choices.size { @blocks(other, index) }
}

pub fn Review.new(take original: Text, take proposals: List<Proposal>) -> Review {
  require proposals.all(proposal => proposal.change.end <= original.size)
  require every i in 1..proposals.size {
    proposals[i - 1].change.is_no_later_than(proposals[i].change)
  }

  proved require collisions_are_listed(original.bytes, proposals)
  claim result.original.value == original and result.proposals.value == proposals
  claim every choice in result.choices { choice is :undecided }

  // This loop is only for the proof, which goes from the order of neighbors to that of every pair.
  for done in 0..proposals.size {
    invariant fit_in_order(proposals[..done], original.size)
  }

  choices = List.filled(proposals.size, Choice.undecided)
  typed = Frozen.of(mine_among(proposals))
  reach = Frozen.of(last_rivals(proposals))
  Review { original: Frozen.of(original), proposals: Frozen.of(proposals), choices, typed, reach }
}

// Returns the index of each proposal's last rival, or its own if it has none later.
fn last_rivals(proposals: [Proposal]) -> List<Size> {
  claim bounds_rivals(result, proposals, proposals.size)

  var reach = List.filled_by(proposals.size, index => Size(index))
  for index, proposal in proposals {
    for other in proposal.rivals { reach[other] = index }
  }

  reach
}

pub fn Review.size(self) -> Size { @choices.size }

pub fn Review.change(self, index: Size) -> read Change { @proposals.value[index].change }

pub fn Review.rivals(self, index: Size) -> [Size] { @proposals.value[index].rivals }

// Returns the index of each change.
pub fn Review.positions(self) -> Map<Change, Size> {
  claim every proposal in @proposals.value { result.has(proposal.change) }
  claim every change, i in result { i < @choices.size and @proposals.value[i].change == change }

  var positions = Map<Change, Size>()
  for index in 0..@size() { positions[@change(index)] = index }
  positions
}

pub fn Review.is_mine(self, index: Size) -> Bool { @proposals.value[index].is_mine }

// Returns the changes that the author typed.
pub fn Review.mine(self) -> List<Change> { @typed.value }

pub fn mine_among(proposals: [Proposal]) -> List<Change> {
  proposals.filter_map(proposal => if proposal.is_mine { proposal.change } else { none })
}

// Remembers those of her earlier wordings that aren't in the queue.
pub fn Review.note_typed_away(edit self, earlier: [Change]) {
  claim @original == old @original and @proposals == old @proposals and @choices == old @choices

  positions = @positions()
  @typed_away = earlier.filter(change => not positions.has(change))
}

// Her choices and her own proposals. With the same copies, they settle the report and the notes.
// `typed_away` is left out, since it affects neither, and within a run it changes only when `mine`
// does.
pub data Work { choices: List<Choice>, mine: Frozen<List<Change>> }

pub fn Review.work(self) -> Work { Work { choices: @choices, mine: @typed } }

// Returns whether two different proposals can't both be accepted.
pub fn Review.are_rivals(self, a: Size, b: Size) -> Bool { @rivals(max(a, b)).has(min(a, b)) }

// Returns whether `other` is an accepted proposal that keeps `index` from being accepted.
pub fn Review.is_blocked_by(self, index: Size, other: Size) -> Bool {
  claim result == @blocks(other, index)

  other != index and @choices[other] is :accepted and @are_rivals(index, other)
}

// Returns false, and changes nothing, if this would accept a proposal that clashes with an accepted
// one. To have it displace that one would make the report depend on which was accepted last.
pub fn Review.choose(edit self, index: Size, choice: Choice) -> Bool {
  require index < @choices.size
  claim result == (choice is not :accepted or not (old self).is_blocked(index))
  claim @original == old @original and @proposals == old @proposals
  claim every i in 0..@choices.size {
    @choices[i] == if result and i == index { choice } else { (old @choices)[i] }
  }

  if choice is :accepted {
    if @rivals(index).any(other => @is_blocked_by(index, other)) { return false }
    for other in index + 1..@reach.value[index] + 1 {
      if @is_blocked_by(index, other) { return false }
    }
  }

  @choices[index] = choice
  true
}

// The changes of those of the first `count` proposals that are accepted.
spec fn Review.accepted_among(self, count: Int) -> [Change] {
  if not 0 < count <= @choices.size { return [] }
  before = @accepted_among(count - 1)
  if @choices[count - 1] is :accepted {
    before + [@proposals.value[count - 1].change]
  } else {
    before
  }
}

fn Review.accepted(self) -> List<Change> {
  claim result == @accepted_among(@choices.size)
  claim assembly.go_together(@original.value.bytes, result)
  claim if not @choices.has(:accepted) { result.is_empty() }

  var found = List<Change>()
  for index, choice in @choices {
    if choice is :accepted { found.push(@change(index)) }
  }

  found
}

// Returns the original with the accepted proposals made.
pub fn Review.report(self) -> List<u8> {
  claim result == assembly.assemble(@original.value.bytes, @accepted()).text
  claim if not @choices.has(:accepted) { result == @original.value.bytes }

  @assembled().text
}

pub fn Review.assembled(self) -> assembly.Assembly {
  assembly.assemble(@original.value.bytes, @accepted())
}

// Whether the accepted ones among the first `count` proposals make just these changes.
pub spec fn Review.accepts_just(self, count: Int, all: [Change]) -> Bool {
  0 <= count <= @choices.size
    and (every i in 0..count {
      (@choices[i] is :accepted) == all.has(@proposals.value[i].change)
    })
    and every change in all {
      any i in 0..count { @proposals.value[i].change == change }
    }
}

pub proof fn report_applies(state: Review, all: [Change]) {
  require are_apart(all) and are_distinct(state.proposals.value)
  require state.accepts_just(state.choices.size, all)
  claim if state.report() returns text {
    text == applied(state.original.value.bytes, all, state.original.value.size)
  }

  just_those_are_accepted(state, state.choices.size, all)
}

proof fn just_those_are_accepted(state: Review, count: Int, all: [Change]) {
  require are_apart(all) and are_distinct(state.proposals.value) and state.accepts_just(count, all)
  claim state.accepted_among(count) == all

  if count > 0 {
    if state.choices[count - 1] is :accepted {
      just_those_are_accepted(state, count - 1, all[..all.size - 1])
    } else {
      just_those_are_accepted(state, count - 1, all)
    }
  }
}

pub data Step { index: Size, choice: Choice }

// Makes the choices one after another, and stops at the first that's refused.
pub fn Review.choose_all(edit self, steps: [Step]) -> Bool {
  require steps.all(step => step.index < @choices.size)
  claim @original == old @original and @proposals == old @proposals
  claim if result { @choices == after_steps(old @choices, steps) }
  claim if result {
    every i in 0..@choices.size { is_outcome(steps, i, (old @choices)[i], @choices[i]) }
  }

  claim if gives_up_none(old self, steps) { result == not accepts_rivals(old self, steps) }

  for done, step in steps {
    invariant every i in 0..@choices.size {
      is_outcome(steps[..done], i, (old @choices)[i], @choices[i])
    }

    if not @choose(step.index, step.choice) { return false }
  }

  true
}

pub spec fn after_steps(choices: [Choice], steps: [Step]) -> [Choice] {
  claim result.size == choices.size
  claim every i in 0..choices.size { is_outcome(steps, i, choices[i], result[i]) }

  last = steps.last() else return choices
  before = after_steps(choices, steps[..steps.size - 1])
  if last.index < choices.size { before.with_item_at(last.index, last.choice) } else { before }
}

// Whether the proposal is accepted at the start, or by one of the steps.
spec fn is_taken(start: Review, steps: [Step], index: Int) -> Bool {
  0 <= index < start.choices.size
    and (start.choices[index] is :accepted
      or any step in steps { step.index == index and step.choice is :accepted })
}

spec fn gives_up_none(start: Review, steps: [Step]) -> Bool {
  every step in steps {
    step.choice is :accepted or not is_taken(start, steps, step.index)
  }
}

spec fn accepts_rivals(start: Review, steps: [Step]) -> Bool {
  any a in 0..start.choices.size {
    any b in 0..start.choices.size {
      is_taken(start, steps, a) and is_taken(start, steps, b) and clash(start.proposals.value, a, b)
    }
  }
}

// A proposal ends with a choice that some step made for it, or as it was if no step names it.
pub spec fn is_outcome(steps: [Step], index: Int, before: Choice, after: Choice) -> Bool {
  (any step in steps { step.index == index and step.choice == after })
    or (after == before and every step in steps { step.index != index })
}

// The report depends only on which proposals are accepted, and not on how they came to be.
pub proof fn only_the_accepted_matter(a: Review, b: Review) {
  require a.original == b.original and a.proposals == b.proposals
  require every i in 0..a.choices.size {
    (a.choices[i] is :accepted) == (b.choices[i] is :accepted)
  }

  claim a.report() == b.report()

  same_changes(a, b, a.choices.size)
}

proof fn same_changes(a: Review, b: Review, count: Int) {
  require a.original == b.original and a.proposals == b.proposals
  require every i in 0..a.choices.size {
    (a.choices[i] is :accepted) == (b.choices[i] is :accepted)
  }

  claim a.accepted_among(count) == b.accepted_among(count)
}

// The same choices, one for each proposal that they name, give the same report in any two orders.
// If one order is refused then so is the other, unless a step gives up a proposal that was accepted
// at the start, since that has to come before its rival is accepted.
//
// This is here for its claim, and the program doesn't call it.
pub fn order_is_ignored(start: Review, steps: [Step], reordered: [Step]) -> Bool {
  require steps.all(step => step.index < start.size() and reordered.has(step))
  require reordered.all(step => steps.has(step))
  require steps.all(a => steps.all(b => a.index != b.index or a.choice == b.choice))
  claim result

  var first = copy start, second = copy start
  (is_first_allowed, is_second_allowed) = (first.choose_all(steps), second.choose_all(reordered))
  if not is_first_allowed or not is_second_allowed {
    gives_one_up =
      steps.any(step => start.choices[step.index] is :accepted and step.choice is not :accepted)
    return is_first_allowed == is_second_allowed or gives_one_up
  }

  prove first.choices == second.choices
  first.report() == second.report()
}
