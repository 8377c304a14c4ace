import test_tabs { css }
import server/scenarios { wait }
import ./main { play }
import ./quiz { Content }
import ./samples { closed_plants, closed_towns, marked_plants, towns }
import ./school { classroom, hand_in, hand_in_all, is_refusal }
import ./sitting { Sitting }

with scenarios

test "a teacher marks piles, largest first, and is sent no names" with test_tabs {
  play(() => {
    desk = closed_plants().tess.open_tab("/")
    desk.click("Plants")
    expect desk.texts(css(".pile .written")) == ["CO2", "carbon dioxide"]
    expect desk.texts(css(".sheets")) == ["3", "1"] and desk.is_visible("Also typed as “co 2”")
    expect desk.has_text(css(".pile", showing: "carbon dioxide"), "Matches your answer")

    desk.click("Give 1 to CO2")
    desk.click("Give 2 to carbon dioxide")
    expect desk.texts(css(".credit-partial .written")) == ["CO2"]
    expect desk.texts(css(".credit-full .written")) == ["carbon dioxide"]
    expect desk.texts(css(".question-tabs .badge")) == ["Done", "3 left"]

    desk.click("Question 2 3 left")
    expect desk.texts(css(".pile .written")) == ["glucose", "Starch", "Sucrose"]
    expect desk.is_visible("1 blank answer gets 0.")
    expect not desk.received_text().contains(`"ann"`)
  })
}

test "the number keys mark the largest pile that's left, even on a slow line" with test_tabs {
  play(() => {
    quiz = closed_plants()
    desk = quiz.open_piles()
    desk.set_network(each(:ok, :late_request(2s)))

    // The first question isn't worth 3, and K goes back to the pile above.
    for key in ["3", "1", "2", "n", "3", "2", "k", "0", "1"] { desk.press(key) }
    wait(20s)
    expect saved_points(quiz) == "1 2, 3 0 1"
  })
}

test "the keys work straight after a click on a tab, but not while a comment is typed"
    with test_tabs {
  play(() => {
    quiz = closed_plants()
    desk = quiz.tess.open_tab("/quizzes/{quiz.id}")
    desk.click("Piles")
    desk.press("1")
    desk.click("Question 2 3 left")
    desk.press("3")
    desk.click("Comment on glucose")
    desk.press("2")
    expect saved_points(quiz) == "1 -, 3 - -"
  })
}

test "the keys work after Reopen is canceled, or the Piles tab is pressed again" with test_tabs {
  detour = each("Cancel", "escape", "Piles")
  play(() => {
    quiz = closed_towns()
    desk = quiz.open_piles()
    if detour != "Piles" {
      desk.click("Reopen")
      desk.press("2")
      expect quiz.piles().all(pile => pile.points is none)
    }

    if detour == "escape" { desk.press(detour) } else { desk.click(detour) }
    desk.press("2")
    expect quiz.outline()[..2] == ["brest 1 2", "lyon 1 -"]
  })
}

test "the keys change the outlined pile's mark after a release is canceled" with test_tabs {
  play(() => {
    quiz = closed_towns()
    desk = quiz.open_piles()
    for _ in towns { desk.press("0") }
    desk.press("k")
    for button in ["Release results", "Cancel"] { desk.click(button) }
    expect desk.texts(css(".pile[aria-current] .written")) == ["Pariss"]
    desk.press("1")
    expect quiz.outline()[6..] == ["paris. 1 0", "pariss 1 1"]
  })
}

// Tab reaches every control on the page, whichever view drew it.
test "wherever the focus is, a number key marks the outlined pile" with test_tabs {
  set_time_limit(3m)
  play(() => {
    quiz = marked_plants()
    desk = quiz.open_piles()
    desk.focus("Mark Each Answer Once")
    var visited = Set<Text>()
    for i in 0..40 {
      control = desk.name_of(css(":focus"))
      _ = visited.add(control)
      for key in ["k", "k", "{i % 3}"] { desk.press(key) }
      expect saved_points(quiz) == "{i % 3} 2, 3 0 1"
      if control == "Next question" { break }

      // "Release results" loses the focus, since it's disabled while a mark is being saved.
      if control == "Release results" { desk.focus(control) }
      desk.press("tab")
    }

    for control in ["Sign out", "More", "Release results", "Piles", "Pick CO2", "Next question"] {
      expect visited.has(control)
    }
  })
}

test "no key marks under a dialog or a menu, and they all work again once it's closed"
    with test_tabs {
  set_time_limit(2m)
  opener = each("Reopen", "Release results", "More", "Comment on CO2", "Sign out")
  play(() => {
    quiz = marked_plants()
    desk = quiz.tess.open_tab("/classes/{quiz.room.id}/new-quiz")
    desk.type("Title", "Unsaved, so that Sign out asks")
    desk.visit("/quizzes/{quiz.id}/piles")
    desk.press("k")
    desk.click(opener)
    for key in ["0", "n", "escape"] { desk.press(key) }
    expect saved_points(quiz) == "1 2, 3 0 1"

    for key in ["k", "2", "n", "k", "3"] { desk.press(key) }
    expect saved_points(quiz) == "2 2, 3 0 3"
  })
}

test "the keys work when nothing has the focus, and while Join is unavailable" with test_tabs {
  play(() => {
    quiz = closed_towns()
    desk = quiz.open_piles()
    desk.click(css("h1"))
    desk.press("2")
    desk.set_network(:late_reply(2s), only: "/_calls/joins/before_release")
    for control in ["Pick Paris", "Pick Pariss", "Join"] { desk.click(control) }
    wait(1s)
    desk.press("1")
    wait(5s)
    expect quiz.outline()[..4] == ["paris+pariss 2 -", "brest 1 2", "lyon 1 1", "lyon. 1 -"]
  })
}

test "a key that's pressed on another screen marks nothing, then or later" with test_tabs {
  play(() => {
    quiz = closed_plants()
    desk = quiz.open_piles()
    desk.click("Questions")
    desk.press("2")
    desk.click("Piles")
    wait(5s)
    expect saved_points(quiz) == "- -, - - -"
  })
}

fn saved_points(quiz: Sitting) -> Text {
  quiz.desk().questions
    .map(it => it.piles.map(pile => pile.points.map(n => "{n}") else "-").join(" "))
    .join(", ")
}

test "a teacher comments on one pile, and gives the rest 0" with test_tabs {
  play(() => {
    quiz = closed_plants()
    desk = quiz.tess.open_tab("/quizzes/{quiz.id}/piles?question=2")
    desk.click("Give 2 to glucose")
    desk.click("Comment on glucose")
    desk.type("Comment for everyone who wrote this", "Good.")
    desk.click("Save")
    desk.click("Give 3 to glucose")
    desk.click("Give 0 to the 2 piles left")
    expect desk.texts(css(".comment")) == ["Good."]
    expect saved_points(quiz) == "- -, 3 0 0"
  })
}

test "giving the rest 0 spares a pile that wasn't shown, or has been marked since" {
  play(() => {
    quiz = closed_plants()
    quiz.give("Glucose", 3, question: 1)
    quiz.tess.send(Server.marking.give_rest_zero(quiz.id, 1, ["glucose", "starch"]))
    expect saved_points(quiz) == "- -, 3 0 -"
  })
}

test "a mark that can't be saved goes back" with test_tabs {
  play(() => {
    quiz = closed_plants()
    desk = quiz.open_piles()
    desk.set_network(:offline)
    desk.click("Give 0 to CO2")
    expect desk.count(css(".credit-zero")) == 1
    wait(1m)
    expect desk.count(css(".credit-unmarked")) == 2
  })
}

// This can name a pile that the teacher isn't shown.
fn give_unseen(quiz: Sitting, question: Int, wording: Str, points: Int) {
  quiz.tess.send(Server.marking.give(PileId { quiz_id: quiz.id, question, wording }, points))
}

test "reopening hides the piles, and a changed answer takes the mark of its new pile" {
  play(() => {
    quiz = closed_plants()
    teacher = quiz.tess
    quiz.give("CO2", 1)
    quiz.give("Carbon dioxide", 2)
    teacher.send(Server.stages.reopen(quiz.id))
    expect quiz.desk().questions.is_empty()
    expect give_unseen(quiz, 0, "co2", 2) fails e and e.message == "This quiz is open for answers."

    hand_in(quiz.students["ann"], quiz.id, "Co2")
    hand_in(quiz.students["bo"], quiz.id, "Air")
    teacher.send(Server.stages.close(quiz.id))
    shown = quiz.piles()
    expect shown.map(pile => pile.size) == [3, 1]
    expect shown[0].points == 1 and shown[1].points is none
    expect give_unseen(quiz, 0, "carbondioxide", 1) fails e
      and e.message.starts_with("Nobody's answer")
  })
}

test "a mark can't be more than the question is worth, or be for a question that isn't there" {
  play(() => {
    quiz = closed_plants()
    expect quiz.give("CO2", 3) fails e and e.message == "That question is marked out of 2."
    for question in [-1, 1, 2] {
      expect give_unseen(quiz, question, "co2", 0) fails e and e.kind is :invalid
    }

    expect give_unseen(quiz, 1, "", 1) fails e and e.kind is :invalid
  })
}

test "only its teacher sees or marks a quiz's piles" {
  play(() => {
    quiz = closed_plants()
    for other in [copy quiz.students["bo"], classroom("omar").teacher] {
      expect other.send(Server.marking.desk(quiz.id)) fails e and is_refusal(e)
      expect other.send(Server.marking.give(quiz.pile("CO2").id, 2)) fails e and is_refusal(e)
      expect other.send(Server.marking.give_rest_zero(quiz.id, 0, ["co2"])) fails e
        and is_refusal(e)
      commenting = Server.marking.set_comment(quiz.pile("CO2").id, Edit.of("", "Hi"))
      expect other.send(commenting) fails e and is_refusal(e)
    }
  })
}

test "holding a key down marks only one pile" with test_tabs {
  play(() => {
    quiz = closed_plants()
    desk = quiz.open_piles()
    desk.key_down("0")
    desk.key_repeat("0")
    desk.key_up("0")
    expect saved_points(quiz) == "0 -, - - -"
  })
}

test "a zero-width space doesn't make a pile of its own" {
  play(() => {
    room = classroom()
    id = room.open_quiz()
    hand_in(room.enroll("ann"), id, "CO2")
    hand_in(room.enroll("bo"), id, "CO2\u{200b}", "\u{200b}")
    room.teacher.send(Server.stages.close(id))
    desk = room.teacher.send(Server.marking.desk(id))
    expect desk.questions[0].piles.map(pile => pile.size) == [2]
    expect desk.questions[1].piles.is_empty()
  })
}

// Each question tries one character that the page takes for blank, wherever these have a _.
test "every kind of spacing is ignored, in an answer and in a model answer" {
  all = List.filled_by(0x10000, code => Char.of(code).map(it => Text("{it}")))
  spaces = all.filter_map(it => it).filter(it => it.is_blank())
  questions = List.filled_by(spaces.size, id => Question {
    id,
    prompt: "Gas?",
    model_answer: "C_O2".replace("_", spaces[id]),
  })

  play(() => {
    room = classroom()
    id = room.open_quiz(Content { title: "Spaces", questions })
    for (name, typed) in [("ann", "CO2"), ("bo", "_CO_2_"), ("cy", "_ _")] {
      hand_in_all(room.enroll(name), id, spaces.map(space => typed.replace("_", space)))
    }

    room.teacher.send(Server.stages.close(id))
    for i, shown in room.teacher.send(Server.marking.desk(id)).questions {
      expect shown.blanks == 1

      // Beside letters, the joiner is part of the spelling, as in Sinhala or in an emoji.
      if spaces[i] == "\u{200d}" { continue }
      expect shown.piles.map(pile => (pile.size, pile.is_model_answer)) == [(2, true)]
    }
  })
}
