import ./generators { Place, copy_of, original_of }

// `compare.changes` passes over a wrong pair, so only this test would notice one.
fn expect_true_pairs(original: Str, edited: Str) {
  (old_words, new_words) = (words.split(original), words.split(edited))
  var next: Size = 0, new_next: Size = 0
  for (index, new_index) in unchanged(old_words, new_words) {
    expect index >= next and new_index >= new_next
    expect old_words[index].text == new_words[new_index].text
    (next, new_next) = (index + 1, new_index + 1)
  }
}

test "the words that are called unchanged are the same in both texts, and in order" (
  places: List<Place>,
  others: List<Place>,
) {
  expect_true_pairs(original_of(places), copy_of(places, 0))
  expect_true_pairs(original_of(places), original_of(others))
}

// No short text is known to make the diff match the later stop, so the hunk is made by hand.
test "a hunk that ends at the wrong full stop is parted at the right one" {
  (long, short) = (words.split("A wrod. It ran. End"), words.split("A word. End"))
  first = Hunk { start: 1, end: 2, new_start: 1, new_end: 2 }
  expect Texts { original: long, edited: short }.split_at_stops([Hunk { ..first, end: 5 }])
    == [first, Hunk { start: 3, end: 6, new_start: 3, new_end: 3 }]
  expect Texts { original: short, edited: long }.split_at_stops([Hunk { ..first, new_end: 5 }])
    == [first, Hunk { start: 3, end: 3, new_start: 3, new_end: 6 }]
}
