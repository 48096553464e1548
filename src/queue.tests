fn review_of(original: Str, texts: [Text]) -> Review {
  gather(original, List.filled_by(texts.size, i => EditedCopy { reviewer: "r{i}", text: texts[i] }))
}

test "identical proposals appear once, and overlapping ones together" {
  state =
    review_of("teh big dog ran", ["the big dog ran", "the big cat ran", "teh big fox ran off"])
  expect state.proposals.value.map(it => "{it.change.text}: {it.reviewers.join(" ")}")
    == ["the: r0 r1", "cat: r1", "fox: r2", " off: r2"]
  expect groups(state).map(group => (group.first, group.end)) == [(0, 1), (1, 3), (3, 4)]
}

test "two small fixes inside a deleted sentence can both be accepted" {
  var state = review_of("Hi. Teh dog rna.", ["Hi.", "Hi. The dog rna.", "Hi. Teh dog ran."])
  expect groups(state) == [Group { first: 0, end: 3 }]
  expect state.choose(1, :accepted) and statuses(state) == [:ruled_out, :accepted, :undecided]
  expect state.choose(2, :accepted) and state.report() == "Hi. The dog ran."
}

test "different edits to one number are never combined" {
  var state = review_of("up 3.5%", ["up 4.5%", "up 3.7%"])
  expect state.choose(0, :accepted) and not state.choose(1, :accepted)
}

// A generated document is a list of places. Each has a piece of the original, and what each of
// three reviewers did to it, so that their edits often agree and often clash.
table Piece | text: Str {
  the       | "the "
  cat       | "cat "
  dog       | "dog"
  stop      | ". "
  paragraph | "\n\n"
}

type Edit = keep | leave | delete | replace(Piece) | insert(Piece)
type Place { piece: Piece, edits: [Edit; 3], choice: review.Choice }

fn copy_of(places: [Place], reviewer: Size) -> Text {
  pieces = places.map(place => match place.edits[reviewer] {
    :keep | :leave => "{place.piece.text}"
    :delete => ""
    :replace(piece) => "{piece.text}"
    :insert(piece) => piece.text + place.piece.text
  })

  pieces.join("")
}

fn generated(places: [Place]) -> Review {
  review_of(places.map(it => it.piece.text).join(""), List.filled_by(3, i => copy_of(places, i)))
}

test "accepting all of one colleague's proposals gives that colleague's copy" (
  places: List<Place>,
) {
  reviewer = each(0..3)
  var state = generated(places)
  for index in 0..state.size() {
    is_theirs = state.proposals.value[index].reviewers.has("r{reviewer}")
    expect state.choose(index, if is_theirs { :accepted } else { :rejected })
  }

  expect state.report() == copy_of(places, reviewer)
}

test "no proposal appears twice, and a group is just what's linked by clashes" (
  places: List<Place>,
) {
  state = generated(places)
  var next = 0
  for group in groups(state) {
    expect group.first == next
    next = group.end
    for index in group.first..group.end {
      var rivals = 0
      for other in 0..index {
        expect state.change(other) != state.change(index)
        if state.change(other).clashes_with(state.change(index)) {
          expect other >= group.first
          rivals += 1
        }
      }

      expect rivals > 0 or index == group.first
    }
  }

  expect next == state.size()
}

test "a proposal is ruled out just when it can't be accepted" (places: List<Place>) {
  var state = generated(places)
  for index in 0..state.size() { _ = state.choose(index, places[index % places.size].choice) }
  for index, shown in statuses(state) {
    var trial = copy state
    if state.choices[index] is :rejected or trial.choose(index, :accepted) {
      expect shown.name == state.choices[index].name
    } else {
      expect shown is :ruled_out
    }
  }
}
