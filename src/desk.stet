// The author's place in the queue, and what she can do there. It knows nothing about the screen.
import ./agreement
import ./changes { Change }
import ./grouping { Group }
import ./moves
import ./queue { Status }
import ./review { Choice, Proposal, Review, Step }

// `back` undoes what one key changed, and `selected` is where it was pressed.
type Undo { selected: Size, back: Back }

// Typing changes the proposals as well as the choices, so the whole review is put back.
type Back = steps(List<Step>) | whole(Frozen<Review>)

pub type Desk {
  pub readonly review: Review,
  pub readonly statuses: List<Status>,
  pub readonly selected: Size = 0,  // This is 0 if there are no proposals.
  groups: Frozen<List<Group>>,
  history: List<Undo> = [],
}
  // The screen never shows a status that's out of date.
  claim @statuses.size == @review.choices.size
  claim every i in 0..@statuses.size { queue.is_true_of(@statuses[i], @review, i) }
  claim grouping.are_partition(@groups.value, @review.choices.size)
  claim every group in @groups.value {
    grouping.is_tight(group, @review.proposals.value, @review.choices.size)
  }
  claim every undo in @history {
    if undo.back is :whole(state) { state.value.original == @review.original }
  }

spec data Stage { proposals: List<Proposal>, choices: List<Choice>, typed_away: List<Change> }

spec fn stage_of(state: Review) -> Stage {
  Stage { proposals: state.proposals.value, choices: state.choices, typed_away: state.typed_away }
}

// What undoing again and again would bring back, with the oldest first.
spec fn rewound(now: Stage, history: [Undo]) -> [Stage] {
  claim result.size == history.size

  last = history.last() else return []
  before = match last.back {
    :steps(steps) => Stage { ..now, choices: review.after_steps(now.choices, steps) }
    :whole(state) => stage_of(state.value)
  }

  rewound(before, history[..history.size - 1]) + [before]
}

spec fn Desk.past(self) -> [Stage] { rewound(stage_of(@review), @history) }

// Whether one undo would go back to `before`, if anything has changed since.
spec fn Desk.is_after(self, before: Desk) -> Bool {
  @review.original == before.review.original
    and @past()
      == if stage_of(@review) == stage_of(before.review) {
        before.past()
      } else {
        before.past() + [stage_of(before.review)]
      }
}

// Whether it's after `before`, and only choices have changed.
spec fn Desk.follows(self, before: Desk) -> Bool {
  @review.proposals == before.review.proposals and @is_after(before)
}

// Starts at the first proposal that's still open.
pub fn Desk.new(take state: Review) -> Desk {
  claim result.review == state and result.past().is_empty()

  groups = Frozen.of(grouping.groups(state))
  var desk = Desk { statuses: queue.statuses(state), groups, review: state }
  desk.selected = desk.open_from(0) else 0
  desk
}

pub fn Desk.is_empty(self) -> Bool { @statuses.is_empty() }

pub fn Desk.count(self, status: Status) -> Size { @statuses.count(each => each == status) }

pub fn Desk.open_count(self) -> Int { @count(:undecided) + @count(:postponed) }

fn Desk.is_open(self, index: Size) -> Bool { @statuses[index] is :undecided | :postponed }

pub fn Desk.group_of(self, index: Size) -> Group {
  claim result.first <= index < result.end and @groups.value.has(result)

  @groups.value[@groups.value.partition_point(group => group.end <= index)]
}

// Stops at either end of the queue.
pub fn Desk.select(edit self, index: Int) {
  claim self == Desk { ..old self, selected: @selected }

  if not @is_empty() { @selected = index.clamp(0, @statuses.size - 1) }
}

pub fn Desk.select_next_open(edit self) {
  claim self == Desk { ..old self, selected: @selected }

  @selected = @open_from(@selected + 1) else @selected
}

// Looks on from `start`, and round from the top. Postponed proposals come back once there are no
// undecided ones.
fn Desk.open_from(self, start: Size) -> Size? {
  for wanted in [Status.undecided, Status.postponed] {
    for offset in 0..@statuses.size {
      index = (start + offset) % @statuses.size
      if @statuses[index] == wanted { return index }
    }
  }

  none
}

// Returns the accepted proposals that clash with this one.
pub fn Desk.blockers(self, index: Size) -> List<Size> {
  claim every other in result { @review.blocks(other, index) }
  claim every other in 0..@statuses.size {
    if @review.blocks(other, index) { result.has(other) }
  }

  group = @group_of(index)
  var found = List<Size>()
  for other in group.first..group.end {
    if @review.is_blocked_by(index, other) { found.push(other) }
  }

  found
}

// Makes a choice for the selected proposal, and goes on to the next open one. Returns false if it
// can't be accepted, because a rival has been.
pub fn Desk.decide(edit self, choice: Choice) -> Bool {
  claim result == (choice is not :accepted or not (old @review).is_blocked(old @selected))
  claim @follows(old self)
  claim every i in 0..@statuses.size {
    @review.choices[i]
      == if result and i == old @selected { choice } else { (old @review).choices[i] }
  }

  if choice is :accepted and not @blockers(@selected).is_empty() { return false }
  @perform([Step { index: @selected, choice }])
  @select_next_open()
  true
}

// Rejects the accepted rivals of the selected proposal, and accepts it.
pub fn Desk.accept_instead(edit self) {
  claim @follows(old self)
  claim every i in 0..@statuses.size {
    @review.choices[i]
      == if i == old @selected {
        :accepted
      } else if (old @review).blocks(i, old @selected) {
        :rejected
      } else {
        (old @review).choices[i]
      }
  }

  var steps = @blockers(@selected).map(index => Step { index, choice: :rejected })
  steps.push(Step { index: @selected, choice: :accepted })
  @perform(steps)
  @select_next_open()
}

// Accepts the proposals that colleagues agree on, as one step to undo, and returns what it found.
// It goes on to the next open proposal only if that settles the selected one.
pub fn Desk.accept_agreed(edit self) -> agreement.Agreement {
  claim @follows(old self)
  claim every i in 0..@statuses.size {
    @review.choices[i]
      == if agreement.is_clear(old @review, i) { :accepted } else { (old @review).choices[i] }
  }

  // It never overrides a choice of hers, or takes what just one colleague wanted.
  claim every i in 0..@statuses.size {
    if (old @review).choices[i] is not :undecided or @review.proposals.value[i].reviewers.size < 2 {
      @review.choices[i] == (old @review).choices[i]
    }
  }

  // Nor does it take half of a move.
  claim every i in 0..@statuses.size {
    if moves.is_half(old @review, i) { @review.choices[i] == (old @review).choices[i] }
  }

  found = agreement.find(@review)
  if found.clear.is_empty() { return found }
  was_open = @is_open(@selected)
  @perform(found.clear.map(index => Step { index, choice: :accepted }))
  if was_open and not @is_open(@selected) { @select_next_open() }
  found
}

// Takes the review that her typing gave, and goes on to the next open proposal.
pub fn Desk.adopt(edit self, take state: Review) {
  require state.original == @review.original
  claim @review == state and @is_after(old self)

  // The selected proposal may have moved, or been replaced.
  selected = copy @review.change(@selected)
  place = state.proposals.value.partition_point(it => it.change.sort_key() < selected.sort_key())
  is_there = place < state.size() and state.change(place) == selected
  if state != @review {
    @history.push(Undo { selected: @selected, back: :whole(Frozen.of(@review)) })
    @load(state)
  }

  @select(@open_from(if is_there { place + 1 } else { place }) else place)
}

fn Desk.load(edit self, take state: Review) {
  proved require state.original == @review.original

  self = Desk { ..Desk.new(state), history: @history }
}

// Returns false if there's nothing to undo.
pub fn Desk.undo(edit self) -> Bool {
  claim result == not (old self).past().is_empty()
  claim @review.original == (old @review).original
  claim if result { (old self).past() == @past() + [stage_of(@review)] } else { self == old self }

  last = @history.pop() else return false
  match last.back {
    :steps(steps) => @apply(steps)
    :whole(state) => @load(state.value)
  }

  @selected = last.selected
  true
}

// Makes the choices as one step of the history, unless they change nothing.
fn Desk.perform(edit self, steps: [Step]) {
  proved require steps.size == 1 or any step in steps {
    step.index < @review.choices.size and step.choice != @review.choices[step.index]
  }

  proved require every a in steps {
    every b in steps { a.index != b.index or a.choice == b.choice }
  }

  claim @follows(old self)
  claim every i in 0..@statuses.size {
    review.is_outcome(steps, i, (old @review).choices[i], @review.choices[i])
  }

  back = steps.reversed().map(step => Step { ..step, choice: @review.choices[step.index] })

  prove review.after_steps(review.after_steps(@review.choices, steps), back) == @review.choices
  if back != steps {
    @history.push(Undo { selected: @selected, back: :steps(back) })
    @apply(steps)
  }
}

fn Desk.apply(edit self, steps: [Step]) {
  if not @review.choose_all(steps) { panic("rivals are given up before a proposal is accepted") }
  @statuses = queue.statuses(@review)
}
