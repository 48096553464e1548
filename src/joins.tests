// Two proposals that would run words together are alternatives.
import ./desk { Desk }
import ./grouping { Group }
import ./helpers { both_accepted, review_of }
import ./models { should_clash }
import ./queue

test "two proposals that would run words together are alternatives" {
  (original, ann, bob) = each(
    ("It grew 10 % a year.", "It grew 10% a year.", "It grew 10 percent a year."),
    ("In 2020 , 15 came.", "In 2020, 15 came.", "In 2020 ,15 came."),
    ("We fund R &D here.", "We fund R&D here.", "We fund R and D here."),
    ("See (a) and b.", "See a) and b.", "See(a) and b."),
    ("We met , then left.", "We met, then left.", "We met Ann , then left."),
  )

  expect both_accepted(original, ann, bob) is none
}

test "marks that don't join words leave two proposals free" {
  (original, ann, bob, both) = each(
    ("See 10 – 20.", "See 10– 20.", "See 10 –20.", "See 10–20."),
    ("In May , 15 came.", "In May, 15 came.", "In May ,15 came.", "In May,15 came."),
    ("我们很好", "我不很好", "我们太好", "我不太好"),
  )

  expect both_accepted(original, ann, bob) == both
}

// Ann's first proposal gives "rained.We" whatever Bob's does, and her second parts them again.
test "words that one proposal runs together by itself don't make it clash" {
  (bob, all) = each(
    ("It rained .They left.", "It rained. They left."),
    ("It poured .We left.", "It poured. We left."),
  )

  var state = review_of("It rained .We left.", ["It rained. We left.", bob])
  for index in 0..3 { expect state.choose(index, :accepted) }
  expect state.report() == all
}

test "a proposal that runs words together by itself still clashes over other words" {
  var state = review_of("It rained .We left.", ["It rained. We left.", "It rained and We left."])
  expect state.choose(0, :accepted) and not state.choose(1, :accepted)
}

test "two of hers that would run words together clash, though one colleague's wouldn't" {
  mine = [Change { start: 2, end: 3, text: "" }, Change { start: 3, end: 4, text: "percent" }]
  state = queue.with_mine(review_of("10 % more", []), mine)
  expect state.are_rivals(0, 1) and should_clash(state, 0, 1)
}

test "closing up a dash and spelling it out are alternatives" {
  (ann, bob) = ("See pages 10–20 first.\n", "See pages 10 to 20 first.\n")
  var desk = Desk.new(review_of("See pages 10 – 20 first.\n", [ann, bob]))
  expect desk.review.size() == 3 and desk.group_of(0) == Group { first: 0, end: 3 }
  expect desk.decide(:accepted) and desk.decide(:accepted) and desk.review.report() == ann
  expect desk.statuses == [:accepted, :ruled_out, :accepted]
  desk.select(1)
  desk.accept_instead()
  expect desk.statuses == [:rejected, :accepted, :rejected] and desk.review.report() == bob
}

test "closing up a dash goes with a change to the number before it" {
  copies: List<Text> = ["See pages 10–20 first.\n", "See pages 11 – 20 first.\n"]
  var desk = Desk.new(review_of("See pages 10 – 20 first.\n", copies))
  for _ in 0..3 { expect desk.decide(:accepted) }
  expect desk.review.report() == "See pages 11–20 first.\n"
}
