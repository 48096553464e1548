import ./helpers { review_of }
import ./queue

test "it takes two colleagues to agree, and the author isn't one" {
  theirs = review_of("teh big dog ran", ["the big cat ran", "the big dog ran"])
  state = queue.with_mine(theirs, [theirs.change(each(0, 1))])
  expect find(state) == Agreement { clear: [0], split_count: 0 }
}

test "one colleague's alternative doesn't split the two who agree" {
  state = review_of("A dog.", ["A cat.", "A fox.", "A fox."])
  expect find(state) == Agreement { clear: [1], split_count: 0 }
}

test "agreed proposals that overlap, repeat or join words are split, even three against two" {
  (original, first, second) = each(
    ("A dog.", "A cat.", "A fox."),
    ("We saw libary today.", "We saw the library today.", "We saw the libary today."),
    ("Up 10 % a year.", "Up 10% a year.", "Up 10 percent a year."),
  )

  var state = review_of(original, [first, first, first, second, second])
  expect find(state) == Agreement { clear: [], split_count: 2 }

  // Her choice about one leaves the other clear, unless it rules that out.
  choice = each(review.Choice.rejected, review.Choice.postponed, review.Choice.accepted)
  expect state.choose(0, choice)
  expect find(state)
    == Agreement { clear: if choice is :accepted { [] } else { [1] }, split_count: 0 }
}

test "alternatives that don't clash with each other are both clear" {
  (fixed, cut) = ("Hello. The big dog ran. Bye.", "Hello. Bye.")
  original = "Hello. Teh big dog rna. Bye."
  expect find(review_of(original, [fixed, fixed, cut])).clear.size == 2
  expect find(review_of(original, [fixed, fixed, cut, cut]))
    == Agreement { clear: [], split_count: 3 }
}
