import random
import ./generators { Gap, Place, copy_of, generated, original_of }
import ./helpers { resumed, review_of, tangled_copies, tangled_original }
import ./models { Model }
import ./passage
import ./record { Record }
import ./rewording

// The proposals are 0 "the", 1 "cat", 2 "fox" and 3 " off", of which 1 and 2 clash.
fn sample() -> Desk {
  Desk.new(queue.gather("teh big dog ran", [
    queue.EditedCopy { reviewer: "ann", text: "the big cat ran" },
    queue.EditedCopy { reviewer: "bob", text: "teh big fox ran off" },
  ]))
}

test "a choice moves on, past what it rules out, and postponed proposals come back last" {
  var desk = sample()
  expect desk.decide(:postponed) and desk.selected == 1
  expect desk.decide(:accepted) and desk.selected == 3
  expect desk.decide(:rejected) and desk.selected == 0
  expect desk.statuses == [:postponed, :accepted, :ruled_out, :rejected] and desk.open_count() == 1
  expect desk.decide(:accepted) and desk.selected == 0 and desk.open_count() == 0
  expect desk.review.report() == "the big cat ran"
}

test "a rival is only replaced on purpose, and one undo brings it back" {
  var desk = sample()
  desk.select(1)
  expect desk.decide(:accepted)
  desk.select(2)
  expect not desk.decide(:accepted) and desk.selected == 2
  desk.accept_instead()
  expect desk.review.report() == "teh big fox ran" and desk.statuses[1] is :rejected
  expect desk.undo() and desk.review.report() == "teh big cat ran" and desk.selected == 2
}

test "giving up an accepted proposal reopens its rival" {
  var desk = sample()
  desk.select(1)
  expect desk.decide(:accepted)
  desk.select(1)
  expect desk.decide(:rejected) and desk.selected == 2 and desk.statuses[2] is :undecided
}

// The proposals are 0 "the", 1 "cat", 2 "fox" and 3 " off", of which 0 and 2 are agreed.
fn agreeing() -> Desk {
  copies: List<Text> = ["the big fox ran", "the big fox ran", "teh big cat ran off"]
  Desk.new(review_of("teh big dog ran", copies))
}

test "accepting what's agreed moves on if it accepts or rules out the selection, and is one undo" {
  var desk = agreeing()
  start = each(0..4)
  desk.select(start)
  expect desk.accept_agreed().clear == [0, 2] and desk.selected == 3
  expect desk.statuses == [:accepted, :ruled_out, :accepted, :undecided]
  expect desk.accept_agreed().clear.is_empty()
  expect desk.undo() and desk.count(:undecided) == 4 and desk.selected == start and not desk.undo()
}

test "a rival of what's agreed keeps its choice, and stays selected if it was already settled" {
  var desk = agreeing()
  (choice, selected) = each((Choice.rejected, 1), (Choice.postponed, 3))
  desk.select(1)
  expect desk.decide(choice)
  desk.select(1)
  expect desk.accept_agreed().clear == [0, 2]
  expect desk.review.choices[1] == choice and desk.selected == selected
}

// Replaces a word in the selected proposal's passage.
fn Desk.retype(edit self, word: Str, typed: Str) {
  found = passage.around(@review, @selected)
  @adopt(rewording.keep(@review, found, found.text.replace(word, typed)))
}

test "keeping goes on from the selected proposal, wherever that is now, and is one undo" {
  var desk = sample()
  desk.select(1)
  desk.retype("big", "old")
  expect desk.review.size() == 5 and desk.review.change(desk.selected).text == "fox"
  desk.select(1)
  desk.retype("old", "big")
  expect desk.review.size() == 4 and desk.review.change(desk.selected).text == "cat"
  desk.retype("big", "big")
  expect desk.selected == 2
  expect desk.undo() and desk.review.report() == "teh old dog ran" and desk.selected == 1
  expect desk.undo() and desk.review == sample().review and not desk.undo()
}

test "typing away the only proposal leaves an empty queue" {
  mine = Change { start: 0, end: 1, text: "b" }
  var desk = Desk.new(queue.with_mine(review_of("a", []), [mine]))
  expect desk.decide(:accepted)
  desk.retype("b", "a")
  expect desk.is_empty() and desk.undo() and desk.review.report() == "b"
}

type Action =
  | go_to(Position)
  | decide(Choice)
  | accept_instead
  | accept_agreed
  | undo
  | retype(Word, Word)

type Word = teh | the | big | dog | cat | ran
type Position = Int where -1 <= it <= 4

test "undoing everything leaves every proposal undecided" (actions: List<Action>) {
  var desk = sample(), saved = Record { original: "" }
  for action in actions {
    match action {
      :go_to(place) => desk.select(place)
      :decide(choice) => _ = desk.decide(choice)
      :accept_instead => desk.accept_instead()
      :accept_agreed => _ = desk.accept_agreed()
      :undo => _ = desk.undo()
      :retype(word, typed) => desk.retype(word.name, typed.name)
    }

    expect desk.selected < desk.review.size() and desk.statuses == queue.statuses(desk.review)

    // Whatever she has typed comes back in the next run.
    saved.update(desk.review)
    expect resumed(saved, sample().review) == desk.review
  }

  while desk.undo() {}
  expect desk.count(:undecided) == 4 and desk.review == sample().review
}

type Animal = dog | cat | fox
type Deed = write(Animal) | decide(Position, Choice) | undo
type Deeds = List<Deed> where 1 <= it.size <= 4

// One run of the program, which may list a copy that has "cat", and one that has "fox".
type Visit { has_cat: Bool, has_fox: Bool, deeds: Deeds }
type Visits = List<Visit> where 2 <= it.size <= 24

fn next_run(saved: Record, has_cat: Bool, has_fox: Bool) -> Desk {
  var copies: List<Text> = ["The dog ran off."]
  if has_cat { copies.push("The cat ran.") }
  if has_fox { copies.push("The fox ran.") }
  Desk.new(resumed(saved, review_of("The dog ran.", copies)))
}

fn Desk.accepted(self) -> List<Change> {
  @review.positions()
    .filter_map((change, i) => if @statuses[i] is :accepted { change } else { none })
}

test "whichever copies each run lists, what she typed away is out until she undoes or accepts it" (
  visits: Visits,
) {
  var saved = Record { original: "" }, gone = List<Change>()
  for visit in visits {
    var desk = next_run(saved, visit.has_cat, visit.has_fox), earlier = List<List<Change>>()
    for deed in visit.deeds {
      before = copy desk
      match deed {
        :write(animal) => {
          found = passage.around(desk.review, 0)
          desk.adopt(rewording.keep(desk.review, found, "The {animal.name} ran."))
        }
        :decide(place, choice) => {
          desk.select(place)
          _ = desk.decide(choice)
        }
        :undo => if desk.undo() { gone = earlier.pop() else panic("something was done") }
      }

      if desk.history.size > before.history.size {
        earlier.push(gone)
        gone.retain(it => not desk.accepted().has(it))
        gone.extend(before.review.mine().filter(it => not desk.review.mine().has(it)))
      }

      // If she stopped here, any next run would leave out all that's gone, and have all that's
      // hers.
      saved.update(desk.review)
      for (has_cat, has_fox) in [(false, false), (false, true), (true, false), (true, true)] {
        next = next_run(saved, has_cat, has_fox).accepted()
        expect not next.any(it => gone.has(it))
        expect desk.review.mine().all(it => next.has(it) == desk.accepted().has(it))
      }
    }
  }
}

type Key = decide(Choice) | accept | accept_instead | accept_agreed | undo | resume
type Press { place: u8, key: Key }
type Presses = List<Press> where it.size <= 40

// Presses the keys in a desk and in the model, and then makes the final choices in a new order.
fn expect_as_modeled(fresh: Review, presses: [Press], seed: u64) {
  if fresh.size() == 0 { return }
  var desk = Desk.new(fresh), model = Model.new(fresh), saved = Record { original: "" }
  for press in presses {
    index = press.place % fresh.size()
    desk.select(index)
    match press.key {
      :decide(choice) => {
        _ = desk.decide(choice)
        model.decide(fresh, index, choice, is_forced: false)
      }
      :accept => {
        expect desk.decide(:accepted) == model.rivals(fresh, index).is_empty()
        model.decide(fresh, index, :accepted, is_forced: false)
      }
      :accept_instead => {
        desk.accept_instead()
        model.decide(fresh, index, :accepted, is_forced: true)
      }
      :accept_agreed => {
        found = desk.accept_agreed()
        (accepted, split, moving) = model.accept_agreed(fresh)
        expect found.clear.size == accepted and found.split_count == split
        expect found.moving_count == moving
      }
      :undo => {
        expect desk.undo() != model.earlier.is_empty()
        model.undo()
      }
      :resume => {
        saved.update(desk.review)
        (desk, model.earlier) = (Desk.new(resumed(saved, fresh)), [])
      }
    }

    expect desk.review.choices == model.choices
  }

  for index, status in desk.statuses { expect status.label == model.label(fresh, index) }
  var steps = List.filled_by(fresh.size(), index => Step { index, choice: model.choices[index] })
  var direct = copy fresh, rng = random.new(seed)
  rng.shuffle(edit steps)
  expect direct.choose_all(steps) and direct.report() == model.report(fresh)
  expect desk.review.report() == model.report(fresh)
}

test "the report depends on the final choices, and not on A, undo or resuming" (
  presses: Presses,
  seed: u64,
) {
  fresh = review_of(tangled_original, tangled_copies)
  repeating = fresh.proposals.value.count(proposal => {
    proposal.rivals.any(other => not fresh.change(other).overlaps(proposal.change))
  })

  expect repeating >= 2
  expect_as_modeled(fresh, presses, seed)
}

type Places = List<Place> where it.size <= 12

test "any keys on any document do what the model says" (
  places: Places,
  presses: Presses,
  seed: u64,
) {
  expect_as_modeled(generated(places), presses, seed)
}

test "so do any keys where many proposals are agreed, and those often clash" (
  places: Places,
  presses: Presses,
  seed: u64,
) {
  copies = List.filled_by(5, i => copy_of(places, i % 3))
  expect_as_modeled(review_of(original_of(places), copies), presses, seed)
}

type WordCount = Int where 3 <= it <= 6
type WordCounts = List<WordCount> where 2 <= it.size <= 6

test "wherever colleagues move sentences, accepting what's agreed loses and doubles no word" (
  sentences: WordCounts,
  gap: Gap,
  moved: [(u8, u8); 4],
) {
  texts = List.filled_by(sentences.size, i => {
    List.filled_by(sentences[i], j => "w{i}x{j}").join(" ") + "."
  })

  copies = moved.map(((from, to)) => {
    var order = copy texts
    sentence = order.remove(from % texts.size)
    order.insert(to % texts.size, sentence)
    order.join(gap.text) + "\n"
  })

  original = texts.join(gap.text) + "\n"
  var desk = Desk.new(review_of(original, copies))
  _ = desk.accept_agreed()
  expect desk.review.report().utf8_lossy().words().list().sorted()
    == original.words().list().sorted()
}
