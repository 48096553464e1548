// Divides the queue into the groups that are shown together as alternatives.
import ./review { Proposal, Review }

// The proposals from `first` up to `end`. If there are several, they're linked by clashes, or lie
// between two that clash.
pub data Group { first: Size, end: Size } where first < end

spec fn end_of(groups: [Group]) -> Int {
  if groups.last() is some(last) { last.end } else { 0 }
}

// Whether the groups follow one another, and together hold the first `count` proposals.
pub spec fn are_partition(groups: [Group], count: Int) -> Bool {
  end_of(groups) == count and every i in 0..groups.size {
    groups[i].first == (if i == 0 { 0 } else { groups[i - 1].end })
      and groups[i].end <= count
      and every j in 0..i { groups[j].end <= groups[i].first }
  }
}

// Whether, among the first `count` proposals, one before `place` clashes with one that isn't.
pub spec fn is_crossed(proposals: [Proposal], count: Int, place: Int) -> Bool {
  any later in place..count {
    any earlier in 0..place { review.clash(proposals, earlier, later) }
  }
}

// Whether no clash reaches back out of the group, and it couldn't be split without cutting one.
pub spec fn is_tight(group: Group, proposals: [Proposal], count: Int) -> Bool {
  not is_crossed(proposals, count, group.first)
    and every place in group.first + 1..group.end { is_crossed(proposals, count, place) }
}

pub fn groups(state: Review) -> List<Group> {
  claim are_partition(result, state.size())
  claim every group in result { is_tight(group, state.proposals.value, state.size()) }

  spec proposals = state.proposals.value
  var found = List<Group>()
  for index in 0..state.size() {
    invariant are_partition(found, index)
    invariant every group in found { is_tight(group, proposals, index) }

    var first = index
    for done, other in state.rivals(index) {
      invariant first <= index and (first == index or review.clash(proposals, first, index))
      invariant every k in 0..done { first <= proposals[index].rivals[k] }

      first = min(first, other)
    }

    prove every place in 0..=first {
      is_crossed(proposals, index + 1, place) == is_crossed(proposals, index, place)
    }

    spec rival = first

    // It joins every group as far back as its first rival's.
    while found.last() is some(group) and group.end > first {
      invariant first <= rival
      invariant first <= end_of(found) <= index
      invariant every place in first + 1..=index { is_crossed(proposals, index + 1, place) }

      first = min(first, group.first)
      _ = found.pop()
    }

    found.push(Group { first, end: index + 1 })
  }

  found
}
