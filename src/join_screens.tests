// Joining and separating on the teacher's page. joins.tests has the server's side.
import test_tabs { BrowserTab, css }
import server/scenarios { wait }
import ./main { play }
import ./marking
import ./samples { capitals, closed_capitals, closed_towns, released_capitals, towns }

with scenarios

fn press_join(desk: BrowserTab, names: [Str]) {
  for name in names { desk.click("Pick {name}") }
  desk.click("Join")
}

test "joined piles are marked once, and each student sees only their own spelling" with test_tabs {
  play(() => {
    quiz = closed_capitals()
    desk = quiz.open_piles()
    expect desk.texts(css(".sheets")) == ["3", "2", "1", "1"]
    expect desk.texts(css(".suggestion p")) == ["These may mean the same: “Paris”, “Paris.”"]
    desk.click("Join “Paris”, “Paris.”")
    expect desk.count(css(".suggestion")) == 0
    press_join(desk, ["Pariss", "Paris"])
    expect desk.texts(css(".sheets")) == ["4", "3"] and desk.is_visible("0 of 2 piles marked")
    expect desk.texts(css(".pile .written")) == ["Paris", "Paris.", "Pariss", "Lyon"]
    expect not desk.is_checked("Pick Paris") and desk.count(css(".join-bar")) == 0

    desk.click("Give 0 to Lyon")
    expect desk.is_disabled("Release results")
    for button in ["Give 2 to Paris", "Release results", "Release now"] { desk.click(button) }
    for (name, own) in capitals[..4] {
      tab = quiz.open_paper(name)
      expect tab.is_visible("You scored 2 out of 4") and tab.texts(css(".written")) == [own]
      received = tab.received_text().lower_ascii()
      for (_, other) in capitals {
        expect received.contains("\"{other.lower_ascii()}\"") == (other == own)
      }
    }
  })
}

test "a teacher chooses between marks and comments that differ, or cancels, and can separate"
    with test_tabs {
  play(() => {
    quiz = closed_capitals()
    quiz.give("Paris", 2, "Good")
    quiz.give("Pariss", 1, "Spelling")
    desk = quiz.open_piles()
    press_join(desk, ["Paris", "Paris."])
    expect quiz.outline() == ["lyon 3 -", "paris+paris. 3 2", "pariss 1 1"]

    before = quiz.piles()
    press_join(desk, ["Paris", "Pariss"])
    expect desk.texts(css("dialog label")) == ["1 mark", "2 marks", "Good", "Spelling"]
    for control in ["1 mark", "Cancel"] { desk.click(control) }
    expect quiz.piles() == before

    for control in [
      css("#join"),
      css("dialog label", text: "2 marks"),
      css("dialog label", text: "Good"),
    ] {
      desk.click(control)
    }

    desk.click("Join piles")
    expect desk.texts(css(".comment")) == ["Good"] and desk.count(css("dialog")) == 0
    desk.click("Separate Pariss")
    expect quiz.pile("Pariss").points == 2 and quiz.comments("Pariss") == ["Good"]
    desk.click("Give 1 to Pariss")
    expect quiz.outline() == ["lyon 3 -", "paris+paris. 3 2", "pariss 1 1"]
  })
}

test "only what differs is asked about" with test_tabs {
  (points, comment, choices) = each((1, "", ["1 mark", "2 marks"]), (2, "Fine", ["Good", "Fine"]))
  play(() => {
    quiz = closed_capitals()
    quiz.give("Paris", 2, "Good")
    quiz.give("Pariss", points, comment)
    desk = quiz.open_piles()
    press_join(desk, ["Paris", "Pariss"])
    expect desk.texts(css("dialog label")) == choices.map(it => Text(it))
    desk.click(css("dialog label", text: choices[1]))
    desk.click("Join piles")
    expect quiz.outline().has("paris+pariss 3 2")
    expect desk.texts(css(".comment")) == [if comment == "" { "Good" } else { comment }]
  })
}

test "a suggestion asks as any join does, and a chosen comment is kept to the letter"
    with test_tabs {
  play(() => {
    (quiz, comment) = (closed_capitals(), " Good,\r\nbut\n  brief ")
    quiz.give("Paris", 2, "Good")
    quiz.give("Paris.", 2, comment)
    desk = quiz.open_piles()
    desk.click("Join “Paris”, “Paris.”")
    desk.click(css("dialog label:last-child"))
    desk.click("Join piles")
    expect quiz.comments("Paris") == [comment, comment] and desk.count(css("dialog")) == 0
  })
}

test "a join that raises answers says how many, and needs a reason" with test_tabs {
  play(() => {
    quiz = released_capitals()
    desk = quiz.open_piles()
    press_join(desk, ["Paris", "Pariss"])
    expect desk.is_visible("1 answer will rise to 2 marks.")
    desk.type("Reason", each("", " "))
    desk.click("Join piles")
    expect quiz.piles().size == 4
    desk.type("Reason", "Spelling isn't tested")
    desk.click("Join piles")
    di = quiz.open_paper("di")
    expect di.is_visible("Corrected from 0 to 2")
    expect di.texts(css(".comment")) == ["Your teacher: Check it", "Spelling isn't tested"]

    press_join(desk, ["Paris", "Paris.", "Lyon"])
    expect desk.is_visible("4 answers will rise to 2 marks.") and desk.value("Reason") == ""
  })
}

test "a teacher is told to rule first, and the rest of the pile isn't shown the argument"
    with test_tabs {
  play(() => {
    quiz = released_capitals()
    quiz.appeal("cy")
    desk = quiz.open_piles()
    press_join(desk, ["Paris", "Paris."])
    expect desk.has_text(css("body"), "one has an open appeal. Rule on that first.")
    press_join(desk, ["Paris", "Pariss"])  // This unpicks "Paris".
    expect quiz.outline() == ["lyon 3 0", "paris 2 2", "paris.+pariss 2 0"]
    desk.click("Separate Pariss")
    expect desk.has_text(css("body"), "This pile has an open appeal. Rule on that first.")

    di = quiz.open_paper("di")
    expect di.has_text(css(".alert"), "An appeal for this answer is open.")
    expect not di.is_visible("Appeal question 1") and not di.received_text().contains("So says")
  })
}

test "piles are joined and separated by keyboard, and the number keys still mark" with test_tabs {
  play(() => {
    quiz = closed_capitals()
    desk = quiz.open_piles()
    for name in ["Paris", "Paris.", "Pariss"] { desk.press_in("Pick {name}", "space") }
    for key in ["enter", "enter", "2"] { desk.press(key) }
    desk.press_in("Separate Paris", "enter")
    desk.press("0")
    expect quiz.outline() == ["lyon 3 0", "paris 2 2", "paris.+pariss 2 2"]
  })
}

test "the keys stay on the pile that the teacher moved to, when a join changes the order"
    with test_tabs {
  play(() => {
    quiz = closed_capitals()
    desk = quiz.open_piles()
    desk.press("j")
    press_join(desk, ["Paris", "Paris.", "Pariss"])
    desk.press("2")
    expect quiz.outline() == ["paris+paris.+pariss 4 2", "lyon 3 -"]
  })
}

test "a join is stopped by a mark from another device, whether or not that has reached the screen"
    with test_tabs {
  play(() => {
    quiz = closed_capitals()
    desk = quiz.open_piles()
    for name in ["Paris", "Pariss"] { desk.click("Pick {name}") }
    has_reached = each(false, true)
    if not has_reached { desk.set_network(:offline) }

    quiz.give("Pariss", 1)
    wait(3s)
    expect desk.count(css(".credit-partial")) == if has_reached { 1 } else { 0 }
    desk.click("Join")
    desk.set_network(:ok)
    wait(5s)
    expect desk.has_text(css("body"), "changed")
    expect quiz.outline() == ["lyon 3 -", "paris 2 -", "paris. 1 -", "pariss 1 1"]

    wait(30s)
    desk.click("Join")
    expect quiz.outline().has("paris+pariss 3 1")
  })
}

test "a join waits for the teacher's own mark, and isn't stopped by it" with test_tabs {
  play(() => {
    quiz = closed_capitals()
    desk = quiz.open_piles()
    desk.set_network(:late_request(2s), only: "/_calls/marking/give")
    for control in ["Pick Paris", "Pick Pariss", "Give 2 to Paris"] { desk.click(control) }
    expect desk.is_disabled("Join")
    wait(5s)
    desk.click("Join")
    expect quiz.outline().has("paris+pariss 3 2")
  })
}

test "a join raises a mark once, whatever the network does" with test_tabs {
  play(() => {
    quiz = released_capitals()
    desk = quiz.open_piles()
    press_join(desk, ["Paris", "Pariss"])
    desk.type("Reason", "Same")
    desk.set_network(
      each(:lost_request(1), :lost_reply(1), :repeat(5s)),
      only: "/_calls/joins/after_release",
    )
    desk.click("Join piles")
    wait(45s)
    expect desk.count(css("dialog")) == 0 and quiz.history("di") == ["correction 0 to 2: Same"]
  })
}

test "piles that are ticked while a join is on its way stay ticked, ready to join" with test_tabs {
  play(() => {
    desk = closed_towns().open_piles()
    desk.set_network(:late_reply(2s), only: "/_calls/joins/before_release")
    press_join(desk, ["Brest", "Pariss"])
    for name in ["Lyon", "Lyon."] { desk.click("Pick {name}") }
    was_unavailable = desk.is_disabled("Join")
    wait(3s)
    expect towns[..7].filter(name => desk.is_checked("Pick {name}")) == ["Lyon", "Lyon."]
    expect desk.is_visible("2 piles picked") and was_unavailable

    desk.click("Join")
    expect desk.texts(css(".sheets")) == ["2", "2", "1", "1", "1", "1"]
  })
}

test "the teacher's own join doesn't stop the next, which takes in the same pile" with test_tabs {
  suggestion = "Join “Paris”, “Paris.”"
  buttons = each([suggestion, "Join"], ["Join", suggestion])
  play(() => {
    quiz = closed_capitals()
    desk = quiz.open_piles()
    for name in ["Paris", "Pariss"] { desk.click("Pick {name}") }
    for button in buttons { desk.click(button) }
    expect quiz.outline() == ["paris+paris.+pariss 4 -", "lyon 3 -"]
  })
}

test "a mark from another device still stops a join, after one of other piles" with test_tabs {
  play(() => {
    quiz = closed_capitals()
    desk = quiz.open_piles()
    for name in ["Lyon", "Pariss"] { desk.click("Pick {name}") }
    quiz.give("Pariss", 1)
    wait(3s)
    for button in ["Join “Paris”, “Paris.”", "Join"] { desk.click(button) }
    expect quiz.outline() == ["lyon 3 -", "paris+paris. 3 -", "pariss 1 1"]
  })
}

// Each pick is of a position in `towns`.
type Town = Int where 0 <= it < 8
type Tick = toggle(Town) | clear
type Ticks = List<Tick> where it.size <= 5
type Slowness = late_request | late_reply | lost_reply

test "a join leaves every other pile's tick as the teacher left it" (
  is_suggested: Bool,
  is_released: Bool,
  slowness: Slowness,
  ticks: Ticks,
) with test_tabs {
  set_time_limit(2m)
  play(() => {
    quiz = closed_towns()
    if is_released {
      quiz.tess.send(Server.marking.give_rest_zero(quiz.id, 0, towns.map(it => it.lower_ascii())))
      quiz.release()
    }

    desk = quiz.open_piles()
    desk.set_network(
      match slowness {
        :late_request => :late_request(5s)
        :late_reply => :late_reply(5s)
        :lost_reply => :lost_reply(1)
      },
      only: if is_released {
        "/_calls/joins/after_release"
      } else {
        "/_calls/joins/before_release"
      },
    )
    joined: List<Text> = ["Paris", if is_suggested { "Paris." } else { "Pariss" }]
    var ticked = Set.of(if is_suggested { towns[..1] } else { joined[..] })
    for name in ticked { desk.click("Pick {name}") }
    desk.click(if is_suggested { "Join “Paris”, “Paris.”" } else { "Join" })

    for tick in ticks {
      match tick {
        :toggle(i) => {
          desk.click("Pick {towns[i]}")
          if ticked.has(towns[i]) { _ = ticked.swap_remove(towns[i]) } else { ticked.add(towns[i]) }
        }
        :clear if ticked.size > 0 => {
          desk.click("Clear")
          ticked.clear()
        }
        :clear => {}
      }
    }

    was_unavailable = desk.count(css("#join:enabled, .suggestion button:enabled")) == 0
    wait(10s)
    others = towns.filter(name => not joined.has(name))
    expect others.filter(name => desk.is_checked("Pick {name}"))
      == others.filter(name => ticked.has(name))
    expect was_unavailable and quiz.piles().size == 7

    // Whatever is ticked now can be joined.
    count = desk.count(css(".pick input:checked"))
    if count > 1 {
      desk.click("Join")
      expect quiz.piles().size == 8 - count
    }
  })
}

test "messages about joins leave Clear and Join free for the next" with test_tabs {
  set_time_limit(5m)
  (width, is_at_end) = (each(1280, 390), each(false, true))
  play(() => {
    quiz = closed_capitals()
    quiz.take_late([("bo", "Nice"), ("flo", "Metz"), ("gus", "Lille"), ("hal", "Brest")])
    desk = quiz.open_piles()
    desk.resize(width, 800)
    expect desk.bounding_box("Pick Pariss").y > 800.0
    press_join(desk, ["Paris", "Paris."])

    // Each join adds its message to those that are still showing.
    for earlier, names in [["Brest", "Lille"], ["Lyon", "Metz"], ["Brest", "Lyon"]] {
      for name in names { desk.click("Pick {name}") }

      // The buttons float at the foot of the window, until the end of the list comes into sight.
      if is_at_end { desk.focus("Next question") }
      messages = desk.bounding_boxes(css(".toast", showing: "Those piles are now one."))
      expect messages.size == earlier + 1
      for button in [Text("Clear"), css("#join")] {
        box = desk.bounding_box(button)
        expect 0.0 <= box.y <= 800.0 - box.height and not messages.any(it => it.overlaps(box))
      }

      desk.click(css("#join"))
    }

    expect quiz.outline().has("brest+lille+lyon+metz 4 -")
  })
}

fn is_covered(desk: BrowserTab, selector: Str) -> Bool {
  messages = desk.bounding_boxes(css(".toast"))
  desk.bounding_boxes(css(selector)).any(box => messages.any(it => it.overlaps(box)))
}

test "at the foot of the list, the message leaves each suggestion's Join free" with test_tabs {
  set_time_limit(5m)
  width = each(1280, 390)
  play(() => {
    desk = closed_towns().open_piles()
    desk.resize(width, 800)
    for name in ["Brest", "Pariss"] { desk.click("Pick {name}") }
    desk.scroll_by(css("#join"), 0.0, 5_000.0)
    desk.click("Join")
    expect desk.is_visible("Those piles are now one.")
    expect desk.is_visible("Join “Paris”, “Paris.”") and not is_covered(desk, ".suggestion button")
  })
}

// A button in the list can be scrolled to any height, so no message may share a column with one.
test "however far the list is scrolled, no message covers a Clear or a Join" with test_tabs {
  set_time_limit(5m)
  (width, height) = each((1920, 1080), (1280, 800), (768, 1024), (844, 390), (390, 800), (320, 640))
  play(() => {
    desk = closed_towns().open_piles()
    desk.resize(width, height)
    for names in [["Brest", "Pariss"], ["Brest", "Lyon"], ["Brest", "Lyon."]] {
      press_join(desk, names)
    }

    for name in ["Nice", "Paris"] { desk.click("Pick {name}") }
    messages = desk.bounding_boxes(css(".toast"))
    expect messages.size == 3 and not desk.overflows_horizontally(css(".toast"))
    for box in desk.bounding_boxes(css(".suggestion button")) {
      expect messages.all(it => it.x + it.width <= box.x or box.x + box.width <= it.x)
    }

    // The bar floats at the foot of the window, and rises when the end of the list comes in sight.
    for distance in [-5_000.0, 5_000.0] {
      desk.scroll_by(css("header .brand"), 0.0, distance)
      expect not is_covered(desk, ".join-bar button")
    }
  })
}
