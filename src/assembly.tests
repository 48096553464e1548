import random
import ./generators { Sentences, review_of_sentences }
import ./helpers { review_of }
import ./models { Model }

// Shows the spacing that's kept if `a` and `b` are cut, by two cuts that take the space between.
fn kept(before: Str, after: Str) -> Text {
  at = before.size
  cuts = [
    Change { start: at, end: at + 2, text: "" },
    Change { start: at + 1, end: at + 3, text: "" },
  ]
  assemble("{before}a b{after}".bytes, cuts).text.utf8_lossy()
}

test kept {
  "", "\n\ny"        => "y"
  " ", "."           => " ."
  "x\n\n", "\n"      => "x\n"
  "x\n\n", ""        => "x"
  " ", "\n"          => " "
  "x\n\n  ", "."     => "x\n\n  ."
  "(", "\r\n\r\ny"   => "(\r\n\r\ny"
  "x\n", "."         => "x."
  "(", "\ny"         => "(y"
  "x ", "\r\ny"      => "x\r\ny"
  "x\n", " y"        => "x\ny"
  "x  ", " y"        => "x  y"
  "x\n\n", "\n\n\ny" => "x\n\ny"
}

// Returns the report with every colleague's proposals accepted.
fn all_accepted(original: Str, copies: [Text]) -> Text {
  var state = review_of(original, copies)
  for index in 0..state.size() { expect state.choose(index, :accepted) }
  state.report().utf8_lossy()
}

test "the spacings that come together are as the other accepted proposals leave them" {
  (third, all) = each(
    ("Hi.\nGo now\n\nthen stop.", "Hi.\n\nthen stop."),
    ("Hi. Go now then stop.", "Hi. then stop."),
    ("Hi.\nGo now, then stop.", "Hi., then stop."),
    ("Hi.\nGo now stop.", "Hi.\nstop."),
  )

  copies: List<Text> = ["Hi.\nnow then stop.", "Hi.\nGo then stop.", third]
  expect all_accepted("Hi.\nGo now then stop.", copies) == all
}

test "a spacing that two cuts take still parts the additions at its two ends" {
  copies: List<Text> = ["So b end", "So a end", "So a x\nb end", "So a\ny b end"]
  expect all_accepted("So a\nb end", copies) == "So x\ny end"
  expect all_accepted("So a\nb end", copies[..3]) == "So x end"
}

test "any of a passage's cuts and additions give the report that the model says" (
  sentences: Sentences,
  is_indented: Bool,
  seed: u64,
) {
  var state = review_of_sentences(sentences, is_indented), rng = random.new(seed)
  for index in 0..state.size() {
    if rng.below(4) > 0 { expect state.choose(index, :accepted) }
  }

  expect state.report() == Model { choices: state.choices }.report(state)
}
