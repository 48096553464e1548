// The proposals are 0 "the", 1 "cat", 2 "fox" and 3 " off", of which 1 and 2 clash.
fn sample() -> Desk {
  Desk.new(queue.gather("teh big dog ran", [
    queue.EditedCopy { reviewer: "ann", text: "the big cat ran" },
    queue.EditedCopy { reviewer: "bob", text: "teh big fox ran off" },
  ]))
}

test "a choice moves on, past what it rules out, and postponed proposals come back last" {
  var desk = sample()
  expect desk.decide(:postponed) and desk.selected == 1
  expect desk.decide(:accepted) and desk.selected == 3
  expect desk.decide(:rejected) and desk.selected == 0
  expect desk.statuses == [:postponed, :accepted, :ruled_out, :rejected] and desk.open_count() == 1
  expect desk.decide(:accepted) and desk.selected == 0 and desk.open_count() == 0
  expect desk.review.report() == "the big cat ran"
}

test "a rival is only replaced on purpose, and one undo brings it back" {
  var desk = sample()
  desk.select(1)
  expect desk.decide(:accepted)
  desk.select(2)
  expect not desk.decide(:accepted) and desk.selected == 2
  desk.accept_instead()
  expect desk.review.report() == "teh big fox ran" and desk.statuses[1] is :rejected
  expect desk.undo() and desk.review.report() == "teh big cat ran" and desk.selected == 2
}

test "giving up an accepted proposal reopens its rival" {
  var desk = sample()
  desk.select(1)
  expect desk.decide(:accepted)
  desk.select(1)
  expect desk.decide(:rejected) and desk.selected == 2 and desk.statuses[2] is :undecided
}

type Action = go_to(Place) | decide(Choice) | accept_instead | undo
type Place = Int where -1 <= it <= 4

test "undoing everything leaves every proposal undecided" (actions: List<Action>) {
  var desk = sample()
  for action in actions {
    match action {
      :go_to(place) => desk.select(place)
      :decide(choice) => _ = desk.decide(choice)
      :accept_instead => desk.accept_instead()
      :undo => _ = desk.undo()
    }

    expect desk.selected < 4 and desk.statuses == queue.statuses(desk.review)
  }

  while desk.undo() {}
  expect desk.count(:undecided) == 4
}
