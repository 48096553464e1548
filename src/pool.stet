// Makes one proposal of each different change that the colleagues made.
import ./changes { Change, are_apart }
import ./review { Proposal }

// What one colleague did to the original.
pub data Edits { reviewer: Text, changes: List<Change> }

// The names of those who made this change, in the order of the copies.
pub spec fn makers(all: [Edits], change: Change) -> [Text] {
  all.filter(edits => edits.changes.has(change)).map(edits => edits.reviewer)
}

// Whether there's one proposal for each change that anyone made, with all its names and no others.
pub spec fn are_pooled(proposals: [Proposal], all: [Edits]) -> Bool {
  (every edits in all {
    every change in edits.changes {
      any proposal in proposals { proposal.change == change }
    }
  })
    and (every proposal in proposals {
      proposal.reviewers.size > 0 and proposal.reviewers == makers(all, proposal.change)
    })
    and review.are_distinct(proposals)
}

// Returns the proposals in the order of the document.
pub fn proposals(all: [Edits]) -> List<Proposal> {
  proved require every edits in all { are_apart(edits.changes) }
  claim are_pooled(result, all)
  claim every proposal in result { proposal.rivals.is_empty() }
  claim every i in 0..result.size {
    every j in 0..i { result[j].change.is_no_later_than(result[i].change) }
  }

  names = names_by_change(all)
  var pooled = names.map((change, reviewers) => Proposal { change, reviewers })
  pooled.sort_by(it => it.change.sort_key())
  pooled
}

// Whether they're just the colleagues' proposals in `all` and the changes in `mine`, each once,
// with the same names, and with just those in `mine` marked as hers.
pub spec fn are_with_mine(proposals: [Proposal], all: [Proposal], mine: [Change]) -> Bool {
  (every change in mine {
    any proposal in proposals { proposal.change == change }
  })
    and (every theirs in all {
      theirs.reviewers.is_empty() or any proposal in proposals {
        proposal.change == theirs.change and not proposal.reviewers.is_empty()
      }
    })
    and (every proposal in proposals {
      proposal.is_mine == mine.has(proposal.change)
        and if proposal.reviewers.is_empty() {
          proposal.is_mine
        } else {
          any theirs in all {
            theirs.change == proposal.change and theirs.reviewers == proposal.reviewers
          }
        }
    })
    and review.are_distinct(proposals)
}

// Returns the colleagues' proposals, with `mine` in place of any that the author had among them.
pub fn with_mine(all: [Proposal], mine: [Change]) -> List<Proposal> {
  claim are_with_mine(result, all, mine) and review.are_in_order(result)
  claim every proposal in result { proposal.rivals.is_empty() }

  var names = Map<Change, List<Text>>()
  for done, change in mine {
    invariant every each: Change { names.has(each) == mine[..done].has(each) }
    invariant every _, reviewers in names { reviewers.is_empty() }

    names[change] = []
  }

  for done, proposal in all {
    invariant every change in mine { names.has(change) }
    invariant every theirs in all[..done] {
      theirs.reviewers.is_empty() or not names_of(names, theirs.change).is_empty()
    }

    invariant every change, reviewers in names {
      if reviewers.is_empty() {
        mine.has(change)
      } else {
        any theirs in all { theirs.change == change and theirs.reviewers == reviewers }
      }
    }

    if not proposal.reviewers.is_empty() { names[proposal.change] = proposal.reviewers }
  }

  typed = Set.of(mine)
  var pooled =
    names.map((change, reviewers) => Proposal { change, reviewers, is_mine: typed.has(change) })
  pooled.sort_by(it => it.change.sort_key())
  pooled
}

// Whether the proposals that have this name are just these changes.
pub spec fn are_named(proposals: [Proposal], name: Text, theirs: [Change]) -> Bool {
  (every proposal in proposals { proposal.reviewers.has(name) == theirs.has(proposal.change) })
    and every change in theirs {
      any proposal in proposals { proposal.change == change }
    }
}

pub proof fn names_stay(
  proposals: [Proposal],
  all: [Proposal],
  mine: [Change],
  name: Text,
  theirs: [Change],
) {
  require are_with_mine(proposals, all, mine) and are_named(all, name, theirs)
  claim are_named(proposals, name, theirs)
}

fn names_by_change(all: [Edits]) -> Map<Change, List<Text>> {
  proved require every edits in all { are_apart(edits.changes) }
  claim every edits in all {
    every change in edits.changes { result.has(change) }
  }

  claim every change, reviewers in result {
    reviewers.size > 0 and reviewers == makers(all, change)
  }

  var names = Map<Change, List<Text>>()
  for index, edits in all {
    invariant every change: Change { names_of(names, change) == makers(all[..index], change) }
    invariant every _, reviewers in names { reviewers.size > 0 }
    invariant every each in all[..index] {
      every change in each.changes { names.has(change) }
    }

    for done, change in edits.changes {
      invariant every each: Change {
        names_of(names, each)
          == makers(all[..index], each)
            + if edits.changes[..done].has(each) { [edits.reviewer] } else { [] }
      }

      invariant every _, reviewers in names { reviewers.size > 0 }
      invariant every each in all[..index] {
        every other in each.changes { names.has(other) }
      }

      names.get_or_insert(change, []).push(edits.reviewer)
    }
  }

  names
}

spec fn names_of(names: Map<Change, List<Text>>, change: Change) -> [Text] {
  if names.get(change) is some(found) { found } else { [] }
}
