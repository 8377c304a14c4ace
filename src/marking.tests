import test_tabs { css }
import server/scenarios { wait }
import ./main { play }
import ./quiz { Content, Question }
import ./samples {
  closed_capitals, closed_plants, closed_towns, marked_plants, released_capitals, towns,
}
import ./school { classroom, hand_in, hand_in_all, is_refusal, plants }
import ./shown_piles { PileId }
import ./sitting { sit, Sitting }

with scenarios

test "a teacher marks piles, largest first, and is sent no names" with test_tabs {
  play(() => {
    tab = closed_plants().tess.open_tab("/")
    tab.click("Plants")
    expect tab.texts(css(".pile .written")) == ["CO2", "carbon dioxide"]
    expect tab.texts(css(".sheets")) == ["3", "1"] and tab.is_visible("Also typed as “co 2”")
    expect tab.has_text(css(".pile", showing: "carbon dioxide"), "Matches your answer")

    tab.click("Give 1 to CO2")
    tab.click("Give 2 to carbon dioxide")
    expect tab.texts(css(".credit-partial .written")) == ["CO2"]
    expect tab.texts(css(".credit-full .written")) == ["carbon dioxide"]
    expect tab.texts(css(".question-tabs .badge")) == ["Done", "3 left"]

    tab.click("Question 2 3 left")
    expect tab.texts(css(".pile .written")) == ["glucose", "Starch", "Sucrose"]
    expect tab.is_visible("1 blank answer gets 0.")
    expect not tab.received_text().contains(`"ann"`)
  })
}

test "the number keys mark the largest pile that's left, even on a slow line" with test_tabs {
  play(() => {
    quiz = closed_plants()
    tab = quiz.open_piles()
    tab.set_network(each(:ok, :late_request(2s)))

    // The first question isn't worth 3, and K goes back to the pile above.
    for key in ["3", "1", "2", "n", "3", "2", "k", "0", "1"] { tab.press(key) }
    wait(20s)
    expect saved_points(quiz) == "1 2, 3 0 1"
  })
}

test "the keys work straight after a click on a tab, but not while a comment is typed"
    with test_tabs {
  play(() => {
    quiz = closed_plants()
    tab = quiz.tess.open_tab("/quizzes/{quiz.id}")
    tab.click("Piles")
    tab.press("1")
    tab.click("Question 2 3 left")
    tab.press("3")
    tab.click("Comment on glucose")
    tab.press("2")
    expect saved_points(quiz) == "1 -, 3 - -"
  })
}

test "the keys work after Reopen is canceled, or the Piles tab is pressed again" with test_tabs {
  detour = each("Cancel", "escape", "Piles")
  play(() => {
    quiz = closed_towns()
    tab = quiz.open_piles()
    if detour != "Piles" {
      tab.click("Reopen")
      tab.press("2")
      expect quiz.piles().all(pile => pile.points is none)
    }

    if detour == "escape" { tab.press(detour) } else { tab.click(detour) }
    tab.press("2")
    expect quiz.outline()[..2] == ["brest 1 2", "lyon 1 -"]
  })
}

test "the keys change the outlined pile's mark after a release is canceled" with test_tabs {
  play(() => {
    quiz = closed_towns()
    tab = quiz.open_piles()
    for _ in towns { tab.press("0") }
    tab.press("k")
    for button in ["Release results", "Cancel"] { tab.click(button) }
    expect tab.texts(css(".pile[aria-current] .written")) == ["Pariss"]
    tab.press("1")
    expect quiz.outline()[6..] == ["paris. 1 0", "pariss 1 1"]
  })
}

// Tab reaches every control on the page, whichever view drew it.
test "wherever the focus is, a number key marks the outlined pile" with test_tabs {
  set_time_limit(3m)
  play(() => {
    quiz = marked_plants()
    tab = quiz.open_piles()
    tab.focus("Mark Each Answer Once")
    var visited = Set<Text>()
    for i in 0..40 {
      control = tab.name_of(css(":focus"))
      _ = visited.add(control)
      for key in ["k", "k", "{i % 3}"] { tab.press(key) }
      expect saved_points(quiz) == "{i % 3} 2, 3 0 1"
      if control == "Next question" { break }

      // "Release results" loses the focus, since it's disabled while a mark is being saved.
      if control == "Release results" { tab.focus(control) }
      tab.press("tab")
    }

    for control in ["Sign out", "More", "Release results", "Piles", "Pick CO2", "Next question"] {
      expect visited.has(control)
    }
  })
}

test "no key marks under a dialog or a menu, and they all work again once it's closed"
    with test_tabs {
  set_time_limit(2m)
  opener = each("Reopen", "Release results", "More", "Comment on CO2", "Sign out")
  play(() => {
    quiz = marked_plants()
    tab = quiz.tess.open_tab("/classes/{quiz.room.id}/new-quiz")
    tab.type("Title", "Unsaved, so that Sign out asks")
    tab.visit("/quizzes/{quiz.id}/piles")
    tab.press("k")
    tab.click(opener)
    for key in ["0", "n", "escape"] { tab.press(key) }
    expect saved_points(quiz) == "1 2, 3 0 1"

    for key in ["k", "2", "n", "k", "3"] { tab.press(key) }
    expect saved_points(quiz) == "2 2, 3 0 3"
  })
}

test "the keys work when nothing has the focus, and while Join is unavailable" with test_tabs {
  play(() => {
    quiz = closed_towns()
    tab = quiz.open_piles()
    tab.click(css("h1"))
    tab.press("2")
    tab.set_network(:late_reply(2s), only: "/_calls/joins/before_release")
    for control in ["Pick Paris", "Pick Pariss", "Join"] { tab.click(control) }
    wait(1s)
    tab.press("1")
    wait(5s)
    expect quiz.outline()[..4] == ["paris+pariss 2 -", "brest 1 2", "lyon 1 1", "lyon. 1 -"]
  })
}

test "a key that's pressed on another screen marks nothing, then or later" with test_tabs {
  play(() => {
    quiz = closed_plants()
    tab = quiz.open_piles()
    tab.click("Questions")
    tab.press("2")
    tab.click("Piles")
    wait(5s)
    expect saved_points(quiz) == "- -, - - -"
  })
}

test "the keys do nothing after the release" with test_tabs {
  play(() => {
    quiz = released_capitals()
    (tab, before) = (quiz.open_piles(), quiz.desk())
    shown = tab.screen()
    for key in ["k", "1", "n"] { tab.press(key) }
    wait(5s)
    expect quiz.desk() == before and tab.screen() == shown
    expect tab.texts(css(".prompt")) == ["What's the capital of France?"]
  })
}

test "an address whose question is out of range shows the nearest one" with test_tabs {
  play(() => {
    quiz = closed_capitals()
    tab = quiz.tess.open_tab("/quizzes/{quiz.id}/piles?question=0")
    expect tab.texts(css(".prompt")) == ["What's the capital of France?"]
    tab.visit("/quizzes/{quiz.id}/piles?question=99")
    expect tab.texts(css(".prompt")) == ["Where's the Louvre?"]
    expect tab.is_visible("Nobody answered this question.")
    expect tab.is_visible("7 blank answers get 0.")
  })
}

fn saved_points(quiz: Sitting) -> Text {
  quiz.desk().questions
    .map(it => it.piles.map(pile => pile.points.map(n => "{n}") else "-").join(" "))
    .join(", ")
}

test "a teacher comments on one pile, and gives the rest 0" with test_tabs {
  play(() => {
    quiz = closed_plants()
    tab = quiz.tess.open_tab("/quizzes/{quiz.id}/piles?question=2")
    tab.click("Give 2 to glucose")
    tab.click("Comment on glucose")
    tab.type("Comment for everyone who wrote this", "Good.")
    tab.click("Save")
    tab.click("Give 3 to glucose")
    tab.click("Give 0 to the 2 piles left")
    expect tab.texts(css(".comment")) == ["Good."]
    expect saved_points(quiz) == "- -, 3 0 0"
  })
}

test "giving the rest 0 spares a pile that wasn't shown, or has been marked since" {
  play(() => {
    quiz = closed_plants()
    quiz.give("Glucose", 3, question: 1)
    quiz.tess.send(Server.marking.give_rest_zero(quiz.id, 1, ["glucose", "starch"]))
    expect saved_points(quiz) == "- -, 3 0 -"
  })
}

test "a mark that can't be saved goes back" with test_tabs {
  play(() => {
    quiz = closed_plants()
    tab = quiz.open_piles()
    tab.set_network(:offline)
    tab.click("Give 0 to CO2")
    expect tab.count(css(".credit-zero")) == 1
    wait(1m)
    expect tab.count(css(".credit-unmarked")) == 2
  })
}

// This can name a pile that the teacher isn't shown.
fn give_unseen(quiz: Sitting, question: Int, wording: Str, points: Int) {
  quiz.tess.send(Server.marking.give(PileId { quiz_id: quiz.id, question, wording }, points))
}

test "reopening hides the piles, and a changed answer takes the mark of its new pile" {
  play(() => {
    quiz = closed_plants()
    teacher = quiz.tess
    quiz.give("CO2", 1)
    quiz.give("Carbon dioxide", 2)
    teacher.send(Server.stages.reopen(quiz.id))
    expect quiz.desk().questions.is_empty()
    expect give_unseen(quiz, 0, "co2", 2) fails e and e.message == "This quiz is open for answers."

    hand_in(quiz.students["ann"], quiz.id, "Co2")
    hand_in(quiz.students["bo"], quiz.id, "Air")
    teacher.send(Server.stages.close(quiz.id))
    shown = quiz.piles()
    expect shown.map(pile => pile.size) == [3, 1]
    expect shown[0].points == 1 and shown[1].points is none
    expect give_unseen(quiz, 0, "carbondioxide", 1) fails e
      and e.message.starts_with("Nobody's answer")
  })
}

test "a mark can't be more than the question is worth, or be for a question that isn't there" {
  play(() => {
    quiz = closed_plants()
    expect quiz.give("CO2", 3) fails e and e.message == "That question is marked out of 2."
    for question in [-1, 1, 2] {
      expect give_unseen(quiz, question, "co2", 0) fails e and e.kind is :invalid
    }

    expect give_unseen(quiz, 1, "", 1) fails e and e.kind is :invalid
  })
}

test "only its teacher sees or marks a quiz's piles" {
  play(() => {
    quiz = closed_plants()
    for other in [copy quiz.students["bo"], classroom("omar").teacher] {
      expect other.send(Server.marking.desk(quiz.id)) fails e and is_refusal(e)
      expect other.send(Server.marking.give(quiz.pile("CO2").id, 2)) fails e and is_refusal(e)
      expect other.send(Server.marking.give_rest_zero(quiz.id, 0, ["co2"])) fails e
        and is_refusal(e)
      commenting = Server.marking.set_comment(quiz.pile("CO2").id, Edit.of("", "Hi"))
      expect other.send(commenting) fails e and is_refusal(e)
    }
  })
}

test "holding a key down marks only one pile" with test_tabs {
  play(() => {
    quiz = closed_plants()
    tab = quiz.open_piles()
    tab.key_down("0")
    tab.key_repeat("0")
    tab.key_up("0")
    expect saved_points(quiz) == "0 -, - - -"
  })
}

test "a zero-width space doesn't make a pile of its own" {
  play(() => {
    quiz = sit(plants, [("ann", ["CO2", ""]), ("bo", ["CO2\u{200b}", "\u{200b}"])])
    expect quiz.piles().map(pile => pile.size) == [2]
    expect quiz.piles(question: 1).is_empty()
  })
}

// Each question tries one character that the page takes for blank, wherever these have a _.
test "every kind of spacing is ignored, in an answer and in a model answer" {
  all = List.filled_by(0x10000, code => Char.of(code).map(it => Text("{it}")))
  spaces = all.filter_map(it => it).filter(it => it.is_blank())
  questions = List.filled_by(spaces.size, id => Question {
    id,
    prompt: "Gas?",
    model_answer: "C_O2".replace("_", spaces[id]),
  })

  play(() => {
    room = classroom()
    id = room.open_quiz(Content { title: "Spaces", questions })
    for (name, typed) in [("ann", "CO2"), ("bo", "_CO_2_"), ("cy", "_ _")] {
      hand_in_all(room.enroll(name), id, spaces.map(space => typed.replace("_", space)))
    }

    room.teacher.send(Server.stages.close(id))
    for i, shown in room.teacher.send(Server.marking.desk(id)).questions {
      expect shown.blanks == 1

      // Beside letters, the joiner is part of the spelling, as in Sinhala or in an emoji.
      if spaces[i] == "\u{200d}" { continue }
      expect shown.piles.map(pile => (pile.size, pile.is_model_answer)) == [(2, true)]
    }
  })
}
