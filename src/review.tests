import random
import ./rivals

fn proposal(start: Size, end: Size, text: Str) -> Proposal {
  Proposal { change: Change { start, end, text }, reviewers: ["ann"] }
}

// 0 and 1 insert at one place. 3 rewrites the words that 2 and 4 change one each of,
// and 5 adds a comma after them.
fn sample() -> Review {
  var proposals: List<Proposal> = [
    proposal(2, 2, "very "),
    proposal(2, 2, "fairly "),
    proposal(2, 5, "large"),
    proposal(2, 9, "wolf"),
    proposal(6, 9, "cat"),
    proposal(9, 9, ","),
  ]

  rivals.mark("a big dog ran", edit proposals)
  Review.new("a big dog ran", proposals)
}

fn accepting(indexes: [Size]) -> Review {
  var review = sample()
  for index in indexes { expect review.choose(index, :accepted) }
  review
}

test "only accepted proposals change the report" {
  var review = sample()
  choice = each(Choice.undecided, Choice.rejected, Choice.postponed)
  for index in 0..review.size() { expect review.choose(index, choice) }
  expect review.report() == "a big dog ran"
}

test "changes that only touch go together, in any order" {
  expect accepting([0, 2, 4, 5]).report() == "a very large cat, ran"
  expect accepting([5, 4, 2, 0]).report() == "a very large cat, ran"
  expect accepting([3, 5, 1]).report() == "a fairly wolf, ran"
}

test "a proposal can't be accepted until its accepted rival is given up" {
  (first, second) = each((0, 1), (1, 0), (2, 3), (3, 2), (3, 4), (4, 3))
  var review = accepting([first])
  expect not review.choose(second, :accepted)
  expect review.choices == accepting([first]).choices
  expect review.choose(first, :rejected) and review.choose(second, :accepted)
  expect review.report() == accepting([second]).report()
}

test "an empty original can be added to" {
  var review = Review.new("", [proposal(0, 0, "Hello")])
  expect review.report() == ""
  expect review.choose(0, :accepted) and review.report() == "Hello"
}

test "whether a set of choices is allowed doesn't depend on its order" (
  choices: [Choice; 6],
  seed: u64,
) {
  var steps = List.filled_by(6, index => Step { index, choice: choices[index] })
  var first = sample(), second = sample(), rng = random.new(seed)
  is_allowed = first.choose_all(steps)
  rng.shuffle(edit steps)
  expect second.choose_all(steps) == is_allowed
  if is_allowed { expect first.report() == second.report() }
}
