// Keeping each choice on disk, for the next run.
import server/scenarios
import ../helpers { review_of, tangled_copies, tangled_original }
import ../main { with_texts }
import ../models { Model }
import ../queue
import ./driver { command, note, press, queued, report, saved, screen, start }
import ./texts { big_rise, dog_copies, dog_story, large_rise, reworded, rise_copies }

test "choices outlast a kill, and hold when a late copy comes in" with scenarios {
  with_texts(dog_story, dog_copies, () => {
    first = start()
    press(first, "ap", "1 postponed")
    first.signal(each(:kill, :term, :hup))
    _ = first.wait_for_exit(10s)

    scenarios.write_file("cy.txt", "News\n\nSo teh big dog ran.")
    second = start("{command} cy.txt")
    press(second, "", "3 to decide  1 postponed  1 accepted")
    press(second, "as", "Saved")
    expect report() == "News\r\n\r\nSo the big dog ran."
  })
}

test "she's told if her choices can't be kept, and it's tried again at the end" with scenarios {
  with_texts(dog_story, dog_copies, () => {
    app = start()
    scenarios.set_disk_fault(:full)
    press(app, "a", "Your choices aren't being kept")
    recovers = each(true, false)
    if recovers { scenarios.set_disk_fault(:ok) }
    app.type_text("qq")
    expect app.wait_for_exit(1s) == if recovers { 0 } else { 1 }
    expect screen(app).contains("couldn't be kept") != recovers
    if recovers { press(start(), "", "1 accepted") }
  })
}

test "Ctrl-C loses what's in the box, and not the choices before it" with scenarios {
  with_texts(big_rise, rise_copies, () => {
    first = start()
    press(first, "aEreally ", "really")
    first.type_text("\x03")
    expect first.wait_for_exit(1s) == 130

    second = start()
    expect queued(second) == ["accepted big → large ann", "to decide loans → visits bob"]
    expect saved(second) == large_rise
  })
}

// The program wrote this after she typed "huge" over her "large", with ann's copy left out.
const typed_over_choices = [
  `{"original":"a777045008b5c0a5beb2fc32d7c746de931a462978bd1d79ef11135b68c6034c",`,
  `"entries":[{"change":{"start":9,"end":12,"text":"large"},"choice":"accepted",`,
  `"knew_repeats":true,"knew_joins":true}],"written":[],"needs_saving":true,"last_saved":[],`,
  `"mine":[{"change":{"start":9,"end":12,"text":"huge"},"choice":"accepted"}],"files":{},`,
  `"typed_away":[{"start":9,"end":12,"text":"large"}]}`,
]

test "a choices.json that has her wording, and one that she typed away, opens" with scenarios {
  with_texts(big_rise, rise_copies, () => {
    scenarios.write_file("settled/choices.json", typed_over_choices.join(""))
    app = start()
    expect queued(app)
      == ["accepted big → huge ✎ mine", "ruled out big → large ann", "to decide loans → visits bob"]

    press(app, "q", "Save before you quit?")
    app.type_text("s")
    expect app.wait_for_exit(1s) == 0
    expect report() == "We had a huge rise in loans.\n" and note("ann").contains(reworded)
  })
}

table Key        | typed: Str {
  accept         | "a"
  accept_instead | "A"
  accept_agreed  | "g"
  reject         | "r"
  postpone       | "p"
  undo           | "u"
  quit           | ""
  kill           | ""
}

type Press { place: u8, key: Key }
type Presses = List<Press> where it.size <= 8

test "any keys, across quits and kills, save the report that the model says" (presses: Presses)
    with scenarios {
  set_time_limit(120s)
  copies = List.filled_by(tangled_copies.size, i => ("r{i}", tangled_copies[i]))
  arguments = "report.txt r0.txt r1.txt r2.txt r3.txt"
  fresh = review_of(tangled_original, tangled_copies)
  with_texts(tangled_original, copies, () => {
    var app = start(arguments), model = Model.new(fresh)
    for Press { place, key } in presses {
      index = place % fresh.size()
      app.type_text("\x1b[H" + "j".repeat(index) + key.typed)
      match key {
        :accept => model.decide(fresh, index, :accepted, is_forced: false)
        :accept_instead => model.decide(fresh, index, :accepted, is_forced: true)
        :accept_agreed => _ = model.accept_agreed(fresh)
        :reject => model.decide(fresh, index, :rejected, is_forced: false)
        :postpone => model.decide(fresh, index, :postponed, is_forced: false)
        :undo => model.undo()
        :quit | :kill => model.earlier = []
      }

      if key is :quit | :kill {
        // The help opens only once the keys before it have been dealt with.
        press(app, "?", "undo the last choice")
        if key is :quit { app.type_text("?qq") } else { app.signal(:kill) }
        _ = app.wait_for_exit(10s)
        app = start(arguments)
      }
    }

    press(app, "s", "Saved")
    expect report() == model.report(fresh)
    expect scenarios.read_file("report.txt") == tangled_original
    for (reviewer, text) in copies {
      expect scenarios.read_file("{reviewer}.txt") == text
      used = List.filled_by(fresh.size(), i => {
        model.choices[i] is :accepted and fresh.proposals.value[i].reviewers.has(reviewer)
      })

      expect note(reviewer).starts_with("Dear {reviewer},")
      expect note(reviewer).contains("I used {used.count(it => it)}.")
    }

    for status in queue.Status.all {
      count =
        List.filled_by(fresh.size(), i => model.label(fresh, i)).count(it => it == status.label)
      expect screen(app).lines()[0].contains(" {count} {status.label}") == (count > 0)
    }
  })
}
