// Joining and separating on the teacher's page. joins.tests has the server's side.
import test_tabs { BrowserTab, css }
import server/scenarios { wait }
import ./main { play }
import ./marking
import ./samples { capitals, closed_capitals, closed_towns, released_capitals, towns }

with scenarios

fn press_join(tab: BrowserTab, names: [Str]) {
  for name in names { tab.click("Pick {name}") }
  tab.click("Join")
}

test "joined piles are marked once, and each student sees only their own spelling" with test_tabs {
  play(() => {
    quiz = closed_capitals()
    teacher_tab = quiz.open_piles()
    expect teacher_tab.texts(css(".sheets")) == ["3", "2", "1", "1"]
    expect teacher_tab.texts(css(".suggestion p")) == ["These may mean the same: “Paris”, “Paris.”"]
    teacher_tab.click("Join “Paris”, “Paris.”")
    expect teacher_tab.count(css(".suggestion")) == 0
    press_join(teacher_tab, ["Pariss", "Paris"])
    expect teacher_tab.texts(css(".sheets")) == ["4", "3"]
      and teacher_tab.is_visible("0 of 2 piles marked")
    expect teacher_tab.texts(css(".pile .written")) == ["Paris", "Paris.", "Pariss", "Lyon"]
    expect not teacher_tab.is_checked("Pick Paris") and teacher_tab.count(css(".join-bar")) == 0

    teacher_tab.click("Give 0 to Lyon")
    expect teacher_tab.is_disabled("Release results")
    for button in ["Give 2 to Paris", "Release results", "Release now"] {
      teacher_tab.click(button)
    }

    for (name, own) in capitals[..4] {
      tab = quiz.open_paper(name)
      expect tab.is_visible("You scored 2 out of 4") and tab.texts(css(".written")) == [own]

      // With --browser the server draws the screen, and its data comes with the quotes escaped.
      received = tab.received_text().lower_ascii().replace("\\", "")
      for (_, other) in capitals {
        expect received.contains("\"{other.lower_ascii()}\"") == (other == own)
      }
    }
  })
}

test "a joined pile has the sum of the sizes, every spelling, and any part's model answer"
    with test_tabs {
  play(() => {
    quiz = closed_capitals(model_answer: "pariss")
    quiz.take_late([("hal", "PARIS")])
    quiz.join(["Pariss", "Paris.", "Paris"])
    tab = quiz.open_piles()
    expect tab.texts(css(".sheets")) == ["5", "3"] and tab.is_visible("0 of 2 piles marked")
    expect tab.texts(css(".pile .written")) == ["Paris", "Paris.", "Pariss", "Lyon"]
    expect tab.is_visible("Also typed as “PARIS”")
    expect quiz.piles().map(pile => pile.is_model_answer) == [true, false]
  })
}

test "a teacher chooses between marks and comments that differ, or cancels, and can separate"
    with test_tabs {
  play(() => {
    quiz = closed_capitals()
    quiz.give("Paris", 2, "Good")
    quiz.give("Pariss", 1, "Spelling")
    tab = quiz.open_piles()
    press_join(tab, ["Paris", "Paris."])
    expect quiz.outline() == ["lyon 3 -", "paris+paris. 3 2", "pariss 1 1"]

    before = quiz.piles()
    press_join(tab, ["Paris", "Pariss"])
    expect tab.texts(css("dialog label")) == ["1 mark", "2 marks", "Good", "Spelling"]
    for control in ["1 mark", "Cancel"] { tab.click(control) }
    expect quiz.piles() == before

    for control in [
      css("#join"),
      css("dialog label", text: "2 marks"),
      css("dialog label", text: "Good"),
    ] {
      tab.click(control)
    }

    tab.click("Join piles")
    expect tab.texts(css(".comment")) == ["Good"] and tab.count(css("dialog")) == 0
    tab.click("Separate Pariss")
    expect quiz.pile("Pariss").points == 2 and quiz.comments("Pariss") == ["Good"]
    tab.click("Give 1 to Pariss")
    expect quiz.outline() == ["lyon 3 -", "paris+paris. 3 2", "pariss 1 1"]
  })
}

test "the teacher's own separation doesn't stop the next, from the same pile" with test_tabs {
  play(() => {
    quiz = closed_capitals()
    quiz.join(["Paris", "Paris.", "Pariss"])
    quiz.give("Paris", 2)
    tab = quiz.open_piles()
    for name in ["Paris.", "Pariss"] { tab.click("Separate {name}") }
    expect not tab.screen().contains("changed")
      and tab.texts(css(".sheets")) == ["3", "2", "1", "1"]
    expect quiz.outline() == ["lyon 3 -", "paris 2 2", "paris. 1 2", "pariss 1 2"]
  })
}

test "a wording that nobody has is listed in its joined pile, until it's separated" with test_tabs {
  play(() => {
    quiz = closed_capitals()
    quiz.join(["Paris", "Pariss"])
    quiz.take_late([("di", "Lyon")])
    tab = quiz.open_piles()
    expect tab.texts(css(".sheets")) == ["4", "2", "1"]
    expect tab.texts(css("#pile-1 .written")) == ["Paris", "pariss"]
    expect tab.texts(css("#pile-1 .part .eyebrow")) == ["2 answers", "0 answers"]

    tab.click("Separate pariss")
    expect tab.texts(css(".pile .written")) == ["Lyon", "Paris", "Paris."]
    expect tab.texts(css(".sheets")) == ["4", "2", "1"]
  })
}

test "only what differs is asked about" with test_tabs {
  (points, comment, choices) = each((1, "", ["1 mark", "2 marks"]), (2, "Fine", ["Good", "Fine"]))
  play(() => {
    quiz = closed_capitals()
    quiz.give("Paris", 2, "Good")
    quiz.give("Pariss", points, comment)
    tab = quiz.open_piles()
    press_join(tab, ["Paris", "Pariss"])
    expect tab.texts(css("dialog label")) == choices.map(it => Text(it))
    tab.click(css("dialog label", text: choices[1]))
    tab.click("Join piles")
    expect quiz.outline().has("paris+pariss 3 2")
    expect tab.texts(css(".comment")) == [if comment == "" { "Good" } else { comment }]
  })
}

test "a suggestion asks as any join does, and a chosen comment is kept to the letter"
    with test_tabs {
  play(() => {
    (quiz, comment) = (closed_capitals(), " Good,\r\nbut\n  brief ")
    quiz.give("Paris", 2, "Good")
    quiz.give("Paris.", 2, comment)
    tab = quiz.open_piles()
    tab.click("Join “Paris”, “Paris.”")
    tab.click(css("dialog label:last-child"))
    tab.click("Join piles")
    expect quiz.comments("Paris") == [comment, comment] and tab.count(css("dialog")) == 0
  })
}

test "a join that raises answers says how many, and needs a reason" with test_tabs {
  play(() => {
    quiz = released_capitals()
    tab = quiz.open_piles()
    press_join(tab, ["Paris", "Pariss"])
    expect tab.is_visible("1 answer will rise to 2 marks.")
    tab.type("Reason", each("", " "))
    tab.click("Join piles")
    expect quiz.piles().size == 4
    tab.type("Reason", "Spelling isn't tested")
    tab.click("Join piles")
    di = quiz.open_paper("di")
    expect di.is_visible("Corrected from 0 to 2")
    expect di.texts(css(".comment")) == ["Your teacher: Check it", "Spelling isn't tested"]

    press_join(tab, ["Paris", "Paris.", "Lyon"])
    expect tab.is_visible("4 answers will rise to 2 marks.") and tab.value("Reason") == ""
  })
}

test "a teacher is told to rule first, and the rest of the pile isn't shown the argument"
    with test_tabs {
  play(() => {
    quiz = released_capitals()
    quiz.appeal("cy")
    tab = quiz.open_piles()
    press_join(tab, ["Paris", "Paris."])
    expect tab.has_text(css("body"), "one has an open appeal. Rule on that first.")
    press_join(tab, ["Paris", "Pariss"])  // This unpicks "Paris".
    expect quiz.outline() == ["lyon 3 0", "paris 2 2", "paris.+pariss 2 0"]
    tab.click("Separate Pariss")
    expect tab.has_text(css("body"), "This pile has an open appeal. Rule on that first.")

    di = quiz.open_paper("di")
    expect di.has_text(css(".alert"), "An appeal for this answer is open.")
    expect not di.is_visible("Appeal question 1") and not di.received_text().contains("So says")
  })
}

test "a teacher sees which of a joined pile's wordings each comment and ruling is for"
    with test_tabs {
  play(() => {
    quiz = released_capitals()
    for name in ["cy", "di"] { quiz.appeal(name) }
    quiz.decide("di", 0, "Misspelt")
    quiz.join_released(["Paris.", "Pariss"])
    quiz.decide("cy", 2, "It's Paris")

    tab = quiz.open_piles()
    expect tab.texts(css(".comment")) == ["Check it", "Misspelt", "It's Paris"]
    expect tab.texts(css(".audience")) == ["For “Pariss”:", "For “Pariss”", "For the whole pile"]
    tab.click("Appeals")
    expect tab.texts(css(".ruling .audience")) == ["For “Pariss”", "For the whole pile"]
  })
}

test "piles are joined and separated by keyboard, and the number keys still mark" with test_tabs {
  play(() => {
    quiz = closed_capitals()
    tab = quiz.open_piles()
    for name in ["Paris", "Paris.", "Pariss"] { tab.press_in("Pick {name}", "space") }
    for key in ["enter", "enter", "2"] { tab.press(key) }
    tab.press_in("Separate Paris", "enter")
    tab.press("0")
    expect quiz.outline() == ["lyon 3 0", "paris 2 2", "paris.+pariss 2 2"]
  })
}

test "the keys stay on the pile that the teacher moved to, when a join changes the order"
    with test_tabs {
  play(() => {
    quiz = closed_capitals()
    tab = quiz.open_piles()
    tab.press("j")
    press_join(tab, ["Paris", "Paris.", "Pariss"])
    tab.press("2")
    expect quiz.outline() == ["paris+paris.+pariss 4 2", "lyon 3 -"]
  })
}

test "a join is stopped by a mark from another device, whether or not that has reached the screen"
    with test_tabs {
  play(() => {
    quiz = closed_capitals()
    tab = quiz.open_piles()
    for name in ["Paris", "Pariss"] { tab.click("Pick {name}") }
    has_reached = each(false, true)
    if not has_reached { tab.set_network(:offline) }

    quiz.give("Pariss", 1)
    wait(3s)
    expect tab.count(css(".credit-partial")) == if has_reached { 1 } else { 0 }
    tab.click("Join")
    tab.set_network(:ok)
    wait(5s)
    expect tab.has_text(css("body"), "changed")
    expect quiz.outline() == ["lyon 3 -", "paris 2 -", "paris. 1 -", "pariss 1 1"]

    wait(30s)
    tab.click("Join")
    expect quiz.outline().has("paris+pariss 3 1")
  })
}

test "a join waits for the teacher's own mark, and isn't stopped by it" with test_tabs {
  play(() => {
    quiz = closed_capitals()
    tab = quiz.open_piles()
    tab.set_network(:late_request(2s), only: "/_calls/marking/give")
    for control in ["Pick Paris", "Pick Pariss", "Give 2 to Paris"] { tab.click(control) }
    expect tab.is_disabled("Join")
    wait(5s)
    tab.click("Join")
    expect quiz.outline().has("paris+pariss 3 2")
  })
}

test "a join raises a mark once, whatever the network does" with test_tabs {
  play(() => {
    quiz = released_capitals()
    tab = quiz.open_piles()
    press_join(tab, ["Paris", "Pariss"])
    tab.type("Reason", "Same")
    tab.set_network(
      each(:lost_request(1), :lost_reply(1), :repeat(5s)),
      only: "/_calls/joins/after_release",
    )
    tab.click("Join piles")
    wait(45s)
    expect tab.count(css("dialog")) == 0 and quiz.history("di") == ["correction 0 to 2: Same"]
  })
}

test "piles that are ticked while a join is on its way stay ticked, ready to join" with test_tabs {
  play(() => {
    tab = closed_towns().open_piles()
    tab.set_network(:late_reply(2s), only: "/_calls/joins/before_release")
    press_join(tab, ["Brest", "Pariss"])
    for name in ["Lyon", "Lyon."] { tab.click("Pick {name}") }
    was_unavailable = tab.is_disabled("Join")
    wait(3s)
    expect towns[..7].filter(name => tab.is_checked("Pick {name}")) == ["Lyon", "Lyon."]
    expect tab.is_visible("2 piles picked") and was_unavailable

    tab.click("Join")
    expect tab.texts(css(".sheets")) == ["2", "2", "1", "1", "1", "1"]
  })
}

test "the teacher's own join doesn't stop the next, which takes in the same pile" with test_tabs {
  suggestion = "Join “Paris”, “Paris.”"
  buttons = each([suggestion, "Join"], ["Join", suggestion])
  play(() => {
    quiz = closed_capitals()
    tab = quiz.open_piles()
    for name in ["Paris", "Pariss"] { tab.click("Pick {name}") }
    for button in buttons { tab.click(button) }
    expect quiz.outline() == ["paris+paris.+pariss 4 -", "lyon 3 -"]
  })
}

test "a mark from another device still stops a join, after one of other piles" with test_tabs {
  play(() => {
    quiz = closed_capitals()
    tab = quiz.open_piles()
    for name in ["Lyon", "Pariss"] { tab.click("Pick {name}") }
    quiz.give("Pariss", 1)
    wait(3s)
    for button in ["Join “Paris”, “Paris.”", "Join"] { tab.click(button) }
    expect quiz.outline() == ["lyon 3 -", "paris+paris. 3 -", "pariss 1 1"]
  })
}

test "a mark from another device still stops a join, after the teacher ticks a pile that she joined"
    with test_tabs {
  play(() => {
    quiz = closed_capitals()
    tab = quiz.open_piles()
    for control in ["Join “Paris”, “Paris.”", "Pick Lyon"] { tab.click(control) }
    quiz.give("Lyon", 1)
    wait(3s)
    press_join(tab, ["Paris"])
    expect quiz.outline() == ["lyon 3 1", "paris+paris. 3 -", "pariss 1 -"]
  })
}

test "the teacher's own join doesn't stop the next, though she looked away while it was slow"
    with test_tabs {
  play(() => {
    quiz = closed_capitals()
    tab = quiz.open_piles()
    tab.set_network(:late_request(5s), only: "/_calls/joins/before_release")
    for control in ["Join “Paris”, “Paris.”", "Next question", "Question 1 4 left"] {
      tab.click(control)
    }

    for name in ["Paris", "Pariss"] { tab.click("Pick {name}") }
    wait(10s)
    tab.click("Join")
    wait(10s)
    expect quiz.outline() == ["paris+paris.+pariss 4 -", "lyon 3 -"]
  })
}

test "a join's question stays open through a release, and then asks for a reason" with test_tabs {
  play(() => {
    quiz = closed_capitals()
    for answer in ["Lyon", "Paris.", "Pariss"] { quiz.give(answer, 0) }
    quiz.give("Paris", 2)
    tab = quiz.open_piles()
    press_join(tab, ["Paris", "Pariss"])
    expect tab.texts(css("dialog label")) == ["0 marks", "2 marks"]
    quiz.release()
    wait(3s)
    tab.type("Reason", "Same")
    tab.click("Join piles")
    expect quiz.history("di") == ["correction 0 to 2: Same"]
  })
}

// Each pick is of a position in `towns`.
type Town = Int where 0 <= it < 8
type Tick = toggle(Town) | clear
type Ticks = List<Tick> where it.size <= 5
type Slowness = late_request | late_reply | lost_reply

test "a join leaves every other pile's tick as the teacher left it" (
  is_suggested: Bool,
  is_released: Bool,
  slowness: Slowness,
  ticks: Ticks,
) with test_tabs {
  set_time_limit(2m)
  play(() => {
    quiz = closed_towns()
    if is_released {
      quiz.tess.send(Server.marking.give_rest_zero(quiz.id, 0, towns.map(it => it.lower_ascii())))
      quiz.release()
    }

    tab = quiz.open_piles()
    tab.set_network(
      match slowness {
        :late_request => :late_request(5s)
        :late_reply => :late_reply(5s)
        :lost_reply => :lost_reply(1)
      },
      only: if is_released {
        "/_calls/joins/after_release"
      } else {
        "/_calls/joins/before_release"
      },
    )
    joined: List<Text> = ["Paris", if is_suggested { "Paris." } else { "Pariss" }]
    var ticked = Set.of(if is_suggested { towns[..1] } else { joined[..] })
    for name in ticked { tab.click("Pick {name}") }
    tab.click(if is_suggested { "Join “Paris”, “Paris.”" } else { "Join" })

    for tick in ticks {
      match tick {
        :toggle(i) => {
          tab.click("Pick {towns[i]}")
          if ticked.has(towns[i]) { _ = ticked.swap_remove(towns[i]) } else { ticked.add(towns[i]) }
        }
        :clear if ticked.size > 0 => {
          tab.click("Clear")
          ticked.clear()
        }
        :clear => {}
      }
    }

    was_unavailable = tab.count(css("#join:enabled, .suggestion button:enabled")) == 0
    wait(10s)
    others = towns.filter(name => not joined.has(name))
    expect others.filter(name => tab.is_checked("Pick {name}"))
      == others.filter(name => ticked.has(name))
    expect was_unavailable and quiz.piles().size == 7

    // Whatever is ticked now can be joined.
    count = tab.count(css(".pick input:checked"))
    if count > 1 {
      tab.click("Join")
      expect quiz.piles().size == 8 - count
    }
  })
}

// A suggestion's Join can be scrolled to any height, so no message may share a column with one.
fn covers_a_button(tab: BrowserTab) -> Bool {
  bar = css(".join-bar button")
  in_bar = if tab.count(bar) > 0 { tab.bounding_boxes(bar) } else { [] }
  in_list = tab.bounding_boxes(css(".suggestion button"))
  tab.bounding_boxes(css(".toast")).any(message => {
    in_bar.any(box => message.overlaps(box))
      or in_list.any(box => message.x < box.x + box.width and box.x < message.x + message.width)
  })
}

fn is_bar_in_sight(tab: BrowserTab, window_height: Int) -> Bool {
  buttons = [tab.bounding_box("Clear"), tab.bounding_box(css("#join"))]
  buttons.all(box => 0.0 <= box.y <= F64(window_height) - box.height)
}

test "however far the list is scrolled, no message covers a Clear or a Join" with test_tabs {
  set_time_limit(5m)
  (width, height) = each((1920, 1080), (1280, 800), (768, 1024), (844, 390), (390, 800), (320, 640))
  play(() => {
    quiz = closed_towns()
    tab = quiz.open_piles()
    tab.resize(width, height)
    expect tab.bounding_box("Pick Pariss").y > F64(height)
    press_join(tab, ["Brest", "Pariss"])

    // Each join adds its message to those that are still showing.
    for earlier, name in ["Lyon", "Lyon.", "Nice"] {
      expect tab.count(css(".toast", showing: "Those piles are now one.")) == earlier + 1
      expect not tab.overflows_horizontally(css(".toast"))
      expect tab.is_visible("Join “Paris”, “Paris.”") and not covers_a_button(tab)

      // A message may lie over a tick box, so this goes back up the list to pick.
      tab.scroll_by(css("header .brand"), 0.0, -5_000.0)
      for picked in ["Brest", name] { tab.click("Pick {picked}") }

      // The bar floats at the foot of the window, and rises when the end of the list is in sight.
      expect is_bar_in_sight(tab, height) and not covers_a_button(tab)
      tab.focus("Next question")
      expect is_bar_in_sight(tab, height) and not covers_a_button(tab)
      for distance in [-5_000.0, 5_000.0] {
        tab.scroll_by(css("header .brand"), 0.0, distance)
        expect not covers_a_button(tab)
      }

      tab.click(css("#join"))
    }

    expect quiz.outline()[0] == "brest+lyon+lyon.+nice+pariss 5 -"
  })
}
