import ./helpers { review_of }
import ./queue

test "it takes two colleagues to agree, and the author isn't one" {
  theirs = review_of("teh big dog ran", ["the big cat ran", "the big dog ran"])
  state = queue.with_mine(theirs, [theirs.change(each(0, 1))])
  expect find(state) == Agreement { clear: [0], split_count: 0 }
}

test "one colleague's alternative doesn't split the two who agree" {
  state = review_of("A dog.", ["A cat.", "A fox.", "A fox."])
  expect find(state) == Agreement { clear: [1], split_count: 0 }
}

test "agreed proposals that overlap, repeat or join words are split, even three against two" {
  (original, first, second) = each(
    ("A dog.", "A cat.", "A fox."),
    ("We saw libary today.", "We saw the library today.", "We saw the libary today."),
    ("Up 10 % a year.", "Up 10% a year.", "Up 10 percent a year."),
  )

  var state = review_of(original, [first, first, first, second, second])
  expect find(state) == Agreement { clear: [], split_count: 2 }

  // Her choice about one leaves the other clear, unless it rules that out.
  choice = each(review.Choice.rejected, review.Choice.postponed, review.Choice.accepted)
  expect state.choose(0, choice)
  expect find(state)
    == Agreement { clear: if choice is :accepted { [] } else { [1] }, split_count: 0 }
}

test "alternatives that don't clash with each other are both clear" {
  (fixed, cut) = ("Hello. The big dog ran. Bye.", "Hello. Bye.")
  original = "Hello. Teh big dog rna. Bye."
  expect find(review_of(original, [fixed, fixed, cut])).clear.size == 2
  expect find(review_of(original, [fixed, fixed, cut, cut]))
    == Agreement { clear: [], split_count: 3 }
}

const memo = "Staff numbers fell. Loans rose sharply in the spring. Our van visits nine villages.\n"

// Returns how many proposals are clear, split and moving. Each copy is given as what it has before,
// between and after the memo's last two sentences.
fn counts(copies: [(Str, Str, Str)]) -> (Int, Int, Int) {
  found = find(review_of(memo, copies.map(((first, second, third)) => {
    "{first}Loans rose sharply in the spring. {second}Our van visits nine villages.{third}\n"
  })))

  (found.clear.size, found.split_count, found.moving_count)
}

test "a move is of exactly the same words in order, whatever the marks and spacing" {
  same =
    ("", each("Staff numbers fell. ", "(Staff,  numbers\nfell!) ", "Staff\n\nnumbers fell: "), "")
  expect counts([same, same]) == (0, 0, 2)
  other = ("", each("Staff fell numbers. ", "staff numbers fell. ", "Staff numbers fell too. "), "")
  expect counts([other, other]) == (2, 0, 0)
}

test "a cut that leaves a mark in its place is still half of a move" {
  moved = ("— ", "Staff numbers fell. ", "")
  expect counts([moved, moved]) == (0, 0, 2)
}

test "it's a move only if one colleague made both halves" {
  cut = ("", "", "")
  moved = ("", "Staff numbers fell. ", "")
  repeated = ("Staff numbers fell. ", "Staff numbers fell. ", "")
  expect counts([cut, cut, repeated, repeated]) == (2, 0, 0)
  expect counts([repeated, repeated, moved]) == (0, 0, 1)
}

test "each addition of the cut words is skipped" {
  twice = ("", "Staff numbers fell. ", " Staff numbers fell.")
  expect counts([twice, twice]) == (0, 0, 3)
}

test "half of a move that clashes with an agreed proposal is split, and so is that one" {
  moved = ("", "Staff numbers fell. ", "")
  reworded = ("Staff levels fell. ", "", "")
  expect counts([moved, moved, reworded, reworded]) == (0, 2, 1)
}

test "half of a move is skipped whatever she chose for the other" {
  moved = "Loans rose sharply in the spring. Staff numbers fell. Our van visits nine villages.\n"
  var state = review_of(memo, [moved, moved])
  expect state.choose(each(0, 1), each<review.Choice>(:accepted, :rejected, :postponed))
  expect find(state) == Agreement { clear: [], split_count: 0, moving_count: 1 }
}
