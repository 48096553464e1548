// Makes one proposal of each different change that the colleagues made.
import ./changes { Change, are_apart }
import ./review { Proposal }

// What one colleague did to the original.
pub data Edits { reviewer: Text, changes: List<Change> }

// The names of those who made this change, in the order of the copies.
pub spec fn makers(all: [Edits], change: Change) -> [Text] {
  all.filter(edits => edits.changes.has(change)).map(edits => edits.reviewer)
}

// Whether there's one proposal for each change that anyone made, with all its names and no others.
pub spec fn are_pooled(proposals: [Proposal], all: [Edits]) -> Bool {
  (every edits in all {
    every change in edits.changes {
      any proposal in proposals { proposal.change == change }
    }
  })
    and (every proposal in proposals {
      proposal.reviewers.size > 0 and proposal.reviewers == makers(all, proposal.change)
    })
    and review.are_distinct(proposals)
}

// Returns the proposals in the order of the document.
pub fn proposals(all: [Edits]) -> List<Proposal> {
  proved require every edits in all { are_apart(edits.changes) }
  claim are_pooled(result, all)
  claim every proposal in result { proposal.rivals.is_empty() }
  claim every i in 0..result.size {
    every j in 0..i { result[j].change.is_no_later_than(result[i].change) }
  }

  names = names_by_change(all)
  var pooled = names.map((change, reviewers) => Proposal { change, reviewers })
  pooled.sort_by(it => it.change.sort_key())
  pooled
}

// Returns the colleagues' proposals, with `mine` in place of any that the author had among them.
pub fn with_mine(all: [Proposal], mine: [Change]) -> List<Proposal> {
  var names = Map<Change, List<Text>>()
  for change in mine { names[change] = [] }
  for proposal in all {
    if not proposal.reviewers.is_empty() { names[proposal.change] = proposal.reviewers }
  }

  typed = Set.of(mine)
  var pooled =
    names.map((change, reviewers) => Proposal { change, reviewers, is_mine: typed.has(change) })
  pooled.sort_by(it => it.change.sort_key())
  pooled
}

fn names_by_change(all: [Edits]) -> Map<Change, List<Text>> {
  proved require every edits in all { are_apart(edits.changes) }
  claim every edits in all {
    every change in edits.changes { result.has(change) }
  }

  claim every change, reviewers in result {
    reviewers.size > 0 and reviewers == makers(all, change)
  }

  var names = Map<Change, List<Text>>()
  for index, edits in all {
    invariant every change: Change { names_of(names, change) == makers(all[..index], change) }
    invariant every _, reviewers in names { reviewers.size > 0 }
    invariant every each in all[..index] {
      every change in each.changes { names.has(change) }
    }

    for done, change in edits.changes {
      invariant every each: Change {
        names_of(names, each)
          == makers(all[..index], each)
            + if edits.changes[..done].has(each) { [edits.reviewer] } else { [] }
      }

      invariant every _, reviewers in names { reviewers.size > 0 }
      invariant every each in all[..index] {
        every other in each.changes { names.has(other) }
      }

      names.get_or_insert(change, []).push(edits.reviewer)
    }
  }

  names
}

spec fn names_of(names: Map<Change, List<Text>>, change: Change) -> [Text] {
  if names.get(change) is some(found) { found } else { [] }
}
