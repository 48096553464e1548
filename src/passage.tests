import ./generators { Place, generated }
import ./helpers { review_of }

// Returns the passage, with a bar at the cursor.
fn shown(original: Str, copies: [Text], accepted: [Size], index: Size) -> Text {
  var state = review_of(original, copies)
  for other in accepted { expect state.choose(other, :accepted) }
  found = around(state, index)
  "{found.text[..found.cursor]}|{found.text[found.cursor..]}"
}

test shown {
  "A\n\nB teh\nC\n\nD", ["Aaa\n\nB the\nC\n\nD"], [0], 1    => "B |teh\nC"
  "A\n\nB teh\nC\n\nD", ["Aaa\n\nB the\nC\n\nD"], [0, 1], 1 => "B |the\nC"
  "\u{feff}A teh\r\nB\r\n", ["A the\nB\n"], [], 0           => "A |teh\r\nB"
  "A.\n\nB.\n\nC.\n\nD.", ["A.\n\nB. C.\n\nD."], [], 0      => "B.|\n\nC."
  "A.\n\nB.\n\nC x.", ["A.\n\nB. C y."], [0], 1             => "B. C |x."
  "A.\n\nB.", ["A.\n\nX.\n\nY.\n\nB."], [0], 0              => "|X.\n\nY.\n\nB."
  "A b. C d. E f.\n", ["C d. E f.\n", "A b. E f.\n"], [0, 1], 0 => "|E f."
  "A b. C d. E f.\n", ["C d. E f.\n", "A b. E f.\n"], [0, 1], 1 => "|E f."
  "Go a b c now", ["Go x y now", "Go a d c now"], [0], 1    => "Go |x y now"
  "One\nTwo\n", ["One\n"], [0], 0                           => "One|"
  "Hi", [""], [0], 0                                        => "|"
}

test "a huge paragraph is shortened to whole words" {
  filler = "éééééé ".repeat(4000)
  found = around(review_of("{filler}teh {filler}", ["{filler}the {filler}"]), 0)
  expect found.is_shortened and 15_900 < found.text.size <= 16_003
  expect found.text.split(' ').all(word => word is "éééééé" | "teh")
  expect found.text[found.cursor..].starts_with("teh")
}

test "the passage is in the report, with an accepted proposal's words at the cursor" (
  places: List<Place>,
) {
  var state = generated(places)
  for index in 0..state.size() { _ = state.choose(index, places[index % places.size].choice) }
  for index in 0..min(state.size(), 10) {
    found = around(state, index)
    expect state.report()[found.start..found.end()] == found.text.bytes
    if state.choices[index] is :accepted {
      expect found.text[found.cursor..].trim().starts_with(state.change(index).text.trim())
    }
  }
}
