import ./helpers { Place, copy_of, original_of }

// `compare.changes` passes over a wrong pair, so only this test would notice one.
fn expect_true_pairs(original: Str, edited: Str) {
  (old_words, new_words) = (words.split(original), words.split(edited))
  var next: Size = 0, new_next: Size = 0
  for (index, new_index) in unchanged(old_words, new_words) {
    expect index >= next and new_index >= new_next
    expect old_words[index].text == new_words[new_index].text
    (next, new_next) = (index + 1, new_index + 1)
  }
}

test "the words that are called unchanged are the same in both texts, and in order" (
  places: List<Place>,
  others: List<Place>,
) {
  expect_true_pairs(original_of(places), copy_of(places, 0))
  expect_true_pairs(original_of(places), original_of(others))
}
