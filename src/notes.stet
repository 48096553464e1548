// Writes the note that tells one colleague what became of each of their suggestions.
import ./changes { Change }
import ./plain_text { byte_order_mark }
import ./queue { Status }
import ./review { Review }
import ./wording

table Outcome | heading: Str {
  used        | "Used"
  reworded    | "Not used as it stood, since I reworded that part myself"
  unused      | "Not used"
  displaced   | "Not used, since I took another suggestion for the same words"
  open        | "Not decided yet"
}

table outcome_of(status: Status) -> Outcome {
  :accepted                => :used
  :rejected                => :unused
  :ruled_out               => :displaced
  :undecided or :postponed => :open
}

spec fn is_reworded(state: Review, index: Int) -> Bool {
  any other in 0..state.choices.size {
    state.proposals.value[other].is_mine and state.blocks(other, index)
  }
}

// What each heading tells a colleague.
spec fn is_true_of(outcome: Outcome, state: Review, index: Int) -> Bool {
  if not 0 <= index < state.choices.size { return false }
  choice = state.choices[index]
  match outcome {
    :used => choice is :accepted
    :unused => choice is :rejected
    :reworded => choice is :undecided | :postponed and is_reworded(state, index)
    :displaced => choice is :undecided | :postponed
      and state.is_blocked(index)
      and not is_reworded(state, index)
    :open => choice is :undecided | :postponed and not state.is_blocked(index)
  }
}

// Returns what to tell this reviewer of each proposal, or none where it isn't theirs.
fn outcomes(state: Review, reviewer: Text) -> List<Outcome?> {
  claim result.size == state.choices.size
  claim every i in 0..result.size {
    (result[i] is not none) == state.proposals.value[i].reviewers.has(reviewer)
      and if result[i] is some(outcome) { is_true_of(outcome, state, i) }
  }

  statuses = queue.statuses(state)
  mine = List.filled_by(state.size(), index => Size(index)).filter(index => state.is_mine(index))
  List.filled_by(state.size(), index => {
    if not state.proposals.value[index].reviewers.has(reviewer) { return none }
    is_mine_instead =
      statuses[index] is :ruled_out and mine.any(other => state.is_blocked_by(index, other))
    if is_mine_instead { :reworded } else { outcome_of(statuses[index]) }
  })
}

pub const greeting = "Dear "
pub const thanks = ",\n\nThank you for reading "

// How every note to this reviewer begins.
pub fn opening(reviewer: Str) -> Text { greeting + reviewer + thanks }

pub fn write(state: Review, title: Str, reviewer: Text) -> Text {
  told = outcomes(state, reviewer)
  total = told.count(outcome => outcome is not none)
  var note = "{opening(reviewer)}{title}. "
  if total == 0 { return note + "Your copy had no changes.\n" }

  used = told.count(outcome => outcome == :used)
  note.add(
    "You made {total.with_noun("suggestion", "suggestions")}, and I used {used.with_commas()}.\n"
  )
  note.add("The line numbers are those of the text that I sent you.\n")
  for outcome in Outcome.all {
    if told.has(outcome) { note.add("\n{outcome.heading}:\n") }
    for index, proposal in state.proposals.value {
      if told[index] == outcome {
        note.add("- Line {proposal.line}: {describe(state.original.value, proposal.change)}\n")
      }
    }
  }

  note
}

fn describe(original: Str, change: Change) -> Text {
  (before, after) = wording.versions(original, change)
  action = match (before.is_empty(), after.is_empty()) {
    (true, _) => "add “{after}”"
    (_, true) => "cut “{before}”"
    else => "change “{before}” to “{after}”"
  }

  lead = lead_in(original[..change.start].trim_prefix(byte_order_mark))
  if lead.is_empty() { action } else { "{action} after “{lead}”" }
}

// Returns the last few words of the line, by which to find the place.
fn lead_in(text: Str) -> Text {
  near = text.last_bytes(60)
  found = (near.cut_last('\n').1 else near).words().list()
  wording.visible(found.last_items(3).join(" "), false)
}
