// The author's place in the queue, and what she can do there. It knows nothing about the screen.
import ./grouping { Group }
import ./queue { Status }
import ./review { Choice, Review, Step }

// `steps` put back the choices that one key changed, and `selected` is where it was pressed.
type Undo { selected: Size, steps: List<Step> }

pub type Desk {
  pub readonly review: Review,
  pub readonly statuses: List<Status>,
  pub readonly selected: Size = 0,  // This is 0 if there are no proposals.
  groups: Frozen<List<Group>>,
  history: List<Undo> = [],
}

// Starts at the first proposal that's still open.
pub fn Desk.new(take state: Review) -> Desk {
  groups = Frozen.of(grouping.groups(state))
  var desk = Desk { statuses: queue.statuses(state), groups, review: state }
  desk.selected = desk.open_from(0) else 0
  desk
}

pub fn Desk.is_empty(self) -> Bool { @statuses.is_empty() }

pub fn Desk.count(self, status: Status) -> Size { @statuses.count(each => each == status) }

pub fn Desk.open_count(self) -> Int { @count(:undecided) + @count(:postponed) }

pub fn Desk.group_of(self, index: Size) -> Group {
  @groups.value[@groups.value.partition_point(group => group.end <= index)]
}

// Stops at either end of the queue.
pub fn Desk.select(edit self, index: Int) {
  if not @is_empty() { @selected = index.clamp(0, @statuses.size - 1) }
}

pub fn Desk.select_next_open(edit self) { @selected = @open_from(@selected + 1) else @selected }

// Looks on from `start`, and round from the top. Postponed proposals come back once there are no
// undecided ones.
fn Desk.open_from(self, start: Size) -> Size? {
  for wanted in [Status.undecided, Status.postponed] {
    for offset in 0..@statuses.size {
      index = (start + offset) % @statuses.size
      if @statuses[index] == wanted { return index }
    }
  }

  none
}

// Returns the accepted proposals that clash with this one.
pub fn Desk.blockers(self, index: Size) -> List<Size> {
  group = @group_of(index)
  var found = List<Size>()
  for other in group.first..group.end {
    if @review.is_blocked_by(index, other) { found.push(other) }
  }

  found
}

// Makes a choice for the selected proposal, and goes on to the next open one. Returns false if it
// can't be accepted, because a rival has been.
pub fn Desk.decide(edit self, choice: Choice) -> Bool {
  if choice is :accepted and not @blockers(@selected).is_empty() { return false }
  @perform([Step { index: @selected, choice }])
  true
}

// Rejects the accepted rivals of the selected proposal, and accepts it.
pub fn Desk.accept_instead(edit self) {
  var steps = @blockers(@selected).map(index => Step { index, choice: :rejected })
  steps.push(Step { index: @selected, choice: :accepted })
  @perform(steps)
}

// Returns false if there's nothing to undo.
pub fn Desk.undo(edit self) -> Bool {
  last = @history.pop() else return false
  @apply(last.steps)
  @selected = last.selected
  true
}

fn Desk.perform(edit self, steps: [Step]) {
  back = steps.reversed().map(step => Step { ..step, choice: @review.choices[step.index] })
  if back != steps {
    @history.push(Undo { selected: @selected, steps: back })
    @apply(steps)
  }

  @select_next_open()
}

fn Desk.apply(edit self, steps: [Step]) {
  if not @review.choose_all(steps) { panic("rivals are given up before a proposal is accepted") }
  @statuses = queue.statuses(@review)
}
