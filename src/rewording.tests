import ./generators { Place, Sentences, copy_of, generated, original_of, review_of_sentences }
import ./helpers { review_of }

// Accepts these proposals, and retypes the passage around the first in the queue.
fn retyped(original: Str, copies: [Text], accepted: [Size], typed: Str) -> Review {
  var state = review_of(original, copies)
  for index in accepted { expect state.choose(index, :accepted) }
  keep(state, passage.around(state, 0), typed)
}

fn whole_report(state: Review) -> Passage {
  Passage { start: 0, text: Layout.new(state).text, cursor: 0, is_shortened: false }
}

// Lists the proposals as "who old>new status".
fn listed(state: Review) -> Text {
  statuses = queue.statuses(state)
  rows = List.filled_by(state.size(), index => {
    proposal = state.proposals.value[index]
    who = proposal.reviewers.join("+") + if proposal.is_mine { "*" } else { "" }
    removed = state.original.value[proposal.change.start..proposal.change.end]
    "{who} {removed}>{proposal.change.text} {statuses[index].label}"
  })

  rows.join("; ")
}

// The queue after every proposal is accepted, and the text is retyped. Hers have a star.
fn after(original: Str, copies: [Text], typed: Str) -> Text {
  lines = copies.map(it => "{it}\n")
  count = review_of("{original}\n", lines).size()
  state = retyped("{original}\n", lines, List.filled_by(count, i => Size(i)), typed)
  expect state.report() == "{typed}\n"
  listed(state)
}

test "what she types over is taken in, and shown against the original" {
  expect after("It was a very big rise.", ["It was a 12% rise."], "It was an 11% rise.")
    == "* a very big>an 11% accepted; r0 very big>12% ruled out"
  expect after("We recieve letters daily.", ["We receive mail daily."], "We receive letters daily.")
    == "* recieve>receive accepted; r0 recieve letters>receive mail ruled out"
  expect after("A very big rise.", ["A 12% rise."], "A very big rise.")
    == "r0 very big>12% rejected"
  expect after("A big rise.", ["A huge rise."], "A very big rise.")
    == "* >very  accepted; r0 big>huge rejected"
}

test "what her change would clash with is taken in" {
  expect after("He said it was.", ["He said that it was."], "He said that that was.")
    == "r0 >that  ruled out; * it>that that accepted"
  expect after("A dog.", ["A big dog."], "A big red dog.")
    == "r0 >big  ruled out; * >big red  accepted"
  expect after("A dog.", ["A big dog."], "A very big red dog.")
    == "r0 >big  ruled out; * >very big red  accepted"
}

test "what she left alone stays accepted" {
  expect after("A b. C d. They left.", ["C d. They left.", "A b. They left."], "Then they left.")
    == "r0 A b. > accepted; r1  C d.> accepted; * They>Then they accepted"
  expect after("So a b c teh d e f.", ["So a b c the d e f."], "So g h i the j k l.")
    == "* a b c>g h i accepted; r0 teh>the accepted; * d e f>j k l accepted"
  expect after("See libary.", ["See the library."], "See the park and the library.")
    == "* >the park and  accepted; r0 libary>the library accepted"
  expect after("We won easily.", ["We won twice easily."], "We won twice.")
    == "*  easily> accepted; r0 >twice  accepted"
}

test "putting back some or all of what was removed is typing over it" {
  (original, cut) = ("It rained, so we sat. They left.", "They left.")
  expect after(original, [cut], original) == "r0 It rained, so we sat. > rejected"
  expect after(original, [cut], "It rained. They left.")
    == "r0 It rained, so we sat. > ruled out; * , so we sat> accepted"
  expect after("A big red dog.", ["A large dog."], "A large red dog.")
    == "* big>large accepted; r0 big red>large ruled out"
  expect after("Figs, and ham.", ["Figs ham."], "Figs, ham.")
    == "r0 , and> ruled out; *  and> accepted"
  expect after("Up 10 % now.", ["Up 10% now."], "Up 10 percent now.")
    == "r0  > ruled out; * %>percent accepted"
  expect after("It rained. It hailed. Go.", ["It hailed. Go.", "It rained. Go."], "It rained. Go.")
    == "r0 It rained. > rejected; r1  It hailed.> accepted"
}

test "cutting the twin of an added word puts the original back" {
  expect after("A. cat . B", ["A. cat cat . B"], "A. cat . B") == "r0 >cat  rejected"
}

test "words that stay closed up leave that proposal accepted" {
  expect after("Up 10 % now.", ["Up 10% now."], "Up about 12% now.")
    == "* 10>about 12 accepted; r0  > accepted"
}

test "two proposals that already cancel out stay accepted" {
  state = retyped("cat the cat ", ["cat the the cat ", "cat cat "], [0, 1], "cat the cat too")
  expect listed(state).starts_with("r1  the> accepted; r0 >the  accepted")
}

test "two that canceled out are given up if they only do so now with a change of hers" {
  original = "a\n\nthe the \n\n\n\ndog"
  var state = queue.with_mine(review_of(original, []), [
    Change { start: 3, end: 3, text: "the " },
    Change { start: 7, end: 15, text: "" },
    Change { start: 15, end: 18, text: "\n\n\n\nthe" },
  ])

  for index in 0..3 { expect state.choose(index, :accepted) }
  expect keep(state, whole_report(state), original).size() == 0
}

test "other words in a cut's place leave it accepted" {
  typed = each("It snowed. A dog ran.", "It ran.", "Sadly, A dog ran.", "It dog ran.")
  expect after("It rained. A dog ran.", ["A dog ran."], typed).contains("r0 It rained. > accepted")
}

test "a cut can take just part of the spacing beside it" {
  state = retyped("Hi. \n\nBye", ["Hi! \n\nBye"], [], "Hi")
  expect state.report() == "Hi\n\nBye" and listed(state) == "r0 .>! ruled out; * . > accepted"
}

test "an edit that a colleague made too is one proposal, even beside an accepted cut" {
  state = retyped("A b. C d. E f.", ["C d. E f.", "A b. E f."], [0], "E f.")
  expect listed(state) == "r0 A b. > accepted; r1*  C d.> accepted"
}

test "typing over her own wording replaces it, and leaves a colleague's that was the same" {
  var state = retyped("A dog ran.", ["A cat ran."], [], "A cat ran.")
  for (typed, expected) in [
    ("A fox ran.", "r0 dog>cat ruled out; * dog>fox accepted"),
    ("A hen ran.", "r0 dog>cat ruled out; * dog>hen accepted"),
    ("A dog ran.", "r0 dog>cat to decide"),
  ] {
    state = keep(state, passage.around(state, 0), typed)
    expect listed(state) == expected
  }
}

test "a proposal that's no longer hers is ruled out by an earlier one of hers that it repeats" {
  theirs = review_of("Go x y", ["Go x b c"])
  var state = queue.with_mine(theirs, [Change { start: 3, end: 4, text: "a b" }, theirs.change(0)])
  expect state.choose(0, :accepted) and state.choose(1, :accepted)
  expect listed(keep(state, whole_report(state), "Go a b y"))
    == "* x>a b accepted; r0 y>b c ruled out"
}

type Places = List<Place> where it.size <= 12
type Edit { at: u8, size: u8, text: Snippet }
type Edits = List<Edit> where it.size <= 4

table Snippet | text: Str {
  nothing     | ""
  word        | "dog"
  article     | "the "
  accented    | " café"
  space       | " "
  line        | "\n"
  paragraph   | "\r\n\r\n"
  stop        | "."
  accent      | "\u{301}"
  han         | "好"
}

fn edited(text: Str, edits: [Edit]) -> Text {
  var chars = text.char_list().map(char => "{char}")
  for Edit { at, size, text: snippet } in edits {
    start = at % (chars.size + 1)
    chars = chars[..start] + ["{snippet.text}"] + chars[min(start + size % 8, chars.size)..]
  }

  chars.join("")
}

fn theirs(state: Review) -> List<(Change, List<Text>)> {
  state.proposals.value.filter(it => it.reviewers.size > 0).map(it => (it.change, it.reviewers))
}

// Keeps each round's edits in turn, and holds the result to NOTES.md's rules.
fn expect_kept(take state: Review, rounds: [(u8, Edits)]) {
  for (place, edits) in rounds {
    if state.size() == 0 { return }
    found = passage.around(state, place % state.size())
    (before, typed) = (copy state, edited(found.text, edits))
    state = keep(before, found, typed)
    report = before.report()
    expect state.report() == report[..found.start] + typed.bytes + report[found.end()..]
    expect theirs(state) == theirs(before)
    positions = before.positions()
    for index, choice in state.choices {
      was = positions.get(state.change(index)).map(it => before.choices[it])
      if choice is :accepted and was != :accepted { expect state.is_mine(index) }
      if choice is not :accepted and was != :accepted { expect was == choice }
      if choice is not :accepted and was == :accepted {
        has_rival_of_mine = List
          .filled_by(state.size(), i => i)
          .any(other => { state.is_mine(other) and state.is_blocked_by(index, other) })

        expect not state.is_mine(index)
        expect choice == if has_rival_of_mine { :undecided } else { :rejected }
      }
    }
  }

  for index in 0..state.size() { expect state.choose(index, :rejected) }
  expect state.report() == state.original.value
}

test "whatever she types, again and again, is just what the report has" (
  places: Places,
  rounds: [(u8, Edits); 3],
) {
  var state = generated(places)
  for index in 0..state.size() {
    choice = places[index % places.size].choice
    _ = state.choose(index, if index % 2 == 0 { :accepted } else { choice })
  }

  expect_kept(state, rounds)
}

test "that holds among cuts and additions that share their spacing" (
  sentences: Sentences,
  is_indented: Bool,
  rounds: [(u8, Edits); 3],
) {
  var state = review_of_sentences(sentences, is_indented)
  for index in 0..state.size() { expect state.choose(index, :accepted) }
  expect_kept(state, rounds)
}

test "with nothing accepted, her proposals are those that a copy with her text would give" (
  places: Places,
) {
  original = original_of(places)
  state = review_of(original, [copy_of(places, 0)])
  expect keep(state, whole_report(state), copy_of(places, 1)).mine()
    == compare.changes(original, copy_of(places, 1))
}

test "typing the original again gives up what was accepted, and leaves nothing of hers" (
  places: Places,
) {
  var state = generated(places)
  for index in 0..state.size() { _ = state.choose(index, places[index % places.size].choice) }
  if state.report() == state.original.value { return }
  kept = keep(state, whole_report(state), state.original.value)
  expect kept.mine().is_empty()

  // Two that already canceled each other out are left as they were.
  were_idle = putting_back.idle_runs(state.original.value, Layout.new(state)).flat_map(run => run)
  for index, choice in kept.choices { expect choice is not :accepted or were_idle.has(index) }
}

// No word comes twice, so it's plain which proposals she left alone. Each # is a tag.
table Revision | text: Str {
  leave        | " old#"
  reword       | " new# newer#"
  cut          | ""
  add          | " added# old#"
}

type Spot { theirs: Revision, hers: Retyping }
type Retyping = leave | restore | reword | cut | add

fn Spot.typed(self) -> Str {
  match @hers {
    :leave => @theirs.text
    :restore => " old#"
    :reword => " own#"
    :cut => ""
    :add => " own# old#"
  }
}

fn text_of(spots: [Str]) -> Text {
  "Start"
    + List.filled_by(spots.size, i => " a# b# c#{spots[i]}".replace("#", "{i}")).join("")
    + " end."
}

test "a colleague's proposal stays accepted just if the text there is still that colleague's" (
  spots: List<Spot>,
) {
  original = text_of(spots.map(_ => " old#"))
  var state = review_of(original, [text_of(spots.map(it => it.theirs.text))])
  if state.size() == 0 { return }
  for index in 0..state.size() { expect state.choose(index, :accepted) }
  typed = text_of(spots.map(it => it.typed()))
  kept = keep(state, whole_report(state), typed)
  positions = kept.positions()
  for index, spot in spots.filter(it => it.theirs is not :leave) {
    is_new_text_at_cut = spot.theirs is :cut and spot.hers is :reword
    expect (kept.choices[positions[state.change(index)]] is :accepted)
      == (spot.typed() == spot.theirs.text or is_new_text_at_cut)
  }

  expect kept.mine().size
    == spots.count(it => it.typed() != it.theirs.text and it.typed() != " old#")
}
