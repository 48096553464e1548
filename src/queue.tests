import random
import ./generators { Place, copy_of, generated, original_of }
import ./grouping { Group, groups }
import ./helpers { review_of, tangled_copies, tangled_original }
import ./models { Model, should_clash }

test "identical proposals appear once, and overlapping ones together" {
  state =
    review_of("teh big dog ran", ["the big dog ran", "the big cat ran", "teh big fox ran off"])
  expect state.proposals.value.map(it => "{it.change.text}: {it.reviewers.join(" ")}")
    == ["the: r0 r1", "cat: r1", "fox: r2", " off: r2"]
  expect groups(state).map(group => (group.first, group.end)) == [(0, 1), (1, 3), (3, 4)]
}

test "two small fixes inside a deleted sentence can both be accepted" {
  var state = review_of("Hi. Teh dog rna.", ["Hi.", "Hi. The dog rna.", "Hi. Teh dog ran."])
  expect groups(state) == [Group { first: 0, end: 3 }]
  expect state.choose(1, :accepted) and statuses(state) == [:ruled_out, :accepted, :undecided]
  expect state.choose(2, :accepted) and state.report() == "Hi. The dog ran."
}

test "different edits to one number are never combined" {
  var state = review_of("up 3.5%", ["up 4.5%", "up 3.7%"])
  expect state.choose(0, :accepted) and not state.choose(1, :accepted)
}

test "accepting all of one colleague's proposals gives that colleague's copy" (
  places: List<Place>,
) {
  reviewer = each(0..3)
  var state = generated(places)
  for index in 0..state.size() {
    is_theirs = state.proposals.value[index].reviewers.has("r{reviewer}")
    expect state.choose(index, if is_theirs { :accepted } else { :rejected })
  }

  expect state.report() == copy_of(places, reviewer)
}

test "accepting one proposal refuses just those that the model says" (places: List<Place>) {
  state = generated(places)
  for later in 0..state.size() {
    for earlier in 0..later {
      for (first, second) in [(earlier, later), (later, earlier)] {
        var trial = copy state
        expect trial.choose(first, :accepted)
        expect trial.choose(second, :accepted) != should_clash(state, earlier, later)
      }
    }
  }
}

test "no proposal appears twice, and a group ends just where no clash reaches across" (
  places: List<Place>,
) {
  set_time_limit(120s)
  state = generated(places)
  var expected = List<Group>(), first: Size = 0, reach: Size = 0
  for earlier in 0..state.size() {
    for later in earlier + 1..state.size() {
      expect state.change(earlier) != state.change(later)
      if should_clash(state, earlier, later) { reach = max(reach, later) }
    }

    if reach <= earlier {
      expected.push(Group { first, end: earlier + 1 })
      first = earlier + 1
    }
  }

  expect groups(state) == expected
}

test "a proposal is ruled out just when it can't be accepted" (places: List<Place>) {
  var state = generated(places)
  for index in 0..state.size() { _ = state.choose(index, places[index % places.size].choice) }
  for index, shown in statuses(state) {
    var trial = copy state
    if state.choices[index] is :rejected or trial.choose(index, :accepted) {
      expect shown.name == state.choices[index].name
    } else {
      expect shown is :ruled_out
    }
  }
}

test "in any order, a set of choices is refused just if it accepts two that clash" (
  choices: [review.Choice; 12],
  seed: u64,
) {
  var state = review_of(tangled_original, tangled_copies), rng = random.new(seed)
  model = Model { choices: copy choices[..state.size()] }
  var steps = List.filled_by(state.size(), index => review.Step { index, choice: choices[index] })
  rng.shuffle(edit steps)
  has_clash =
    steps.any(step => step.choice is :accepted and not model.rivals(state, step.index).is_empty())
  expect state.choose_all(steps) != has_clash
  if not has_clash { expect state.report() == model.report(state) }
}

test "her proposals are pooled, and clash, as one more colleague's would" (places: List<Place>) {
  original = original_of(places)
  two = review_of(original, List.filled_by(2, i => copy_of(places, i)))
  state = with_mine(two, compare.changes(original, copy_of(places, 2)))
  expect state.proposals.value == generated(places).proposals.value.map(it => Proposal {
    ..it,
    reviewers: it.reviewers.filter(name => name != "r2"),
    is_mine: it.reviewers.has("r2"),
  })

  expect with_mine(state, []) == two
}
