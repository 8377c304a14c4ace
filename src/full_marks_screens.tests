// Giving a question full marks on the teacher's page. rulings.tests has the server's side.
import test_tabs { BrowserTab, css }
import server/scenarios { wait }
import ./main { play }
import ./samples { marked_faulty_quiz, released_capitals, released_faulty_quiz }
import ./sitting { Sitting }

with scenarios

const offer = "Give every pile full marks"

fn figures(desk: BrowserTab) -> List<Text> { desk.texts(css("dialog [role=status] p")) }

fn confirm(desk: BrowserTab, reason: Str) {
  desk.type("Reason", reason)
  desk.click("Give full marks")
}

// The corrections, comments and reasons on a student's page.
fn notes(quiz: Sitting, name: Str) -> List<Text> {
  quiz.open_paper(name).texts(css(".ruling strong, .comment"))
}

test "a teacher is told what will rise, and gives one reason for it all" with test_tabs {
  play(() => {
    quiz = released_faulty_quiz()
    desk = quiz.open_piles()
    desk.click(offer)
    expect figures(desk) == ["3 answers will rise to 2 marks.", "1 blank answer will stay at 0."]
    confirm(desk, "The map was misprinted")
    expect desk.count(css("dialog")) == 0 and desk.texts(css(".score")) == ["2/2", "2/2", "2/2"]

    expect notes(quiz, "cy")
      == ["Your teacher: Spelling", "Corrected from 1 to 2", "The map was misprinted"]
    for name in ["di", "ed"] {
      expect notes(quiz, name) == ["Corrected from 0 to 2", "The map was misprinted"]
    }

    for name in ["ann", "bo", "flo", "hal"] { expect notes(quiz, name).is_empty() }
    desk.click("Results")
    expect desk.texts(css(".tally strong")) == ["83%", "50%"]
    expect desk.texts(css("td:last-child"))
      == ["3 / 4", "3 / 4", "3 / 4", "3 / 4", "3 / 4", "1 / 4", "Not handed in"]
  })
}

test "they can cancel, and the reason has the usual limits" with test_tabs {
  play(() => {
    quiz = released_faulty_quiz()
    (desk, before) = (quiz.open_piles(), quiz.desk())
    desk.click(offer)
    desk.type("Reason", "Misprint")
    desk.click("Cancel")
    expect desk.count(css("dialog")) == 0 and quiz.desk() == before

    desk.click(offer)
    for reason in ["   ", "é".repeat(301)] {
      confirm(desk, reason)
      expect desk.is_visible("Give a reason, in up to 300 characters.")
      expect quiz.desk() == before
    }

    confirm(desk, "é".repeat(300))
    expect quiz.history("di") == ["correction 0 to 2: {"é".repeat(300)}"]
  })
}

test "every answer in a joined pile is counted, and their own join doesn't stop them"
    with test_tabs {
  play(() => {
    quiz = released_faulty_quiz()
    desk = quiz.open_piles()
    for control in ["Pick Pariss", "Pick Lyon", "Join"] { desk.click(control) }
    desk.type("Reason", "Near enough")
    desk.click("Join piles")
    desk.click(offer)
    expect figures(desk)[0] == "3 answers will rise to 2 marks." and desk.value("Reason") == ""
    confirm(desk, "Misprint")
    expect notes(quiz, "di")
      == ["Corrected from 0 to 1", "Near enough", "Corrected from 1 to 2", "Misprint"]
    expect notes(quiz, "cy") == ["Your teacher: Spelling", "Corrected from 1 to 2", "Misprint"]
    expect desk.texts(css(".sheets")) == ["3", "2"]
  })
}

test "it's given once whatever the network does, and offered only while a pile is below"
    with test_tabs {
  play(() => {
    quiz = released_faulty_quiz()
    desk = quiz.open_piles()
    desk.click(offer)
    desk.set_network(
      each(:lost_reply(1), :lost_request(1), :repeat(5s)),
      only: "/_calls/rulings/give_full_marks",
    )
    confirm(desk, "Misprint")
    wait(45s)
    desk.set_network(:ok)
    expect desk.count(css("dialog")) == 0 and quiz.history("di") == ["correction 0 to 2: Misprint"]
    expect not desk.is_visible(offer)

    for control in ["Next question", offer] { desk.click(control) }
    expect figures(desk) == ["6 answers will rise to 2 marks.", "0 blank answers will stay at 0."]
    for control in ["Cancel", "Question 1 Done", "Change the mark for Lyon"] { desk.click(control) }
    desk.type("New mark", "0 out of 2")
    desk.type("Reason", "Not Lyon")
    desk.click("Change mark")
    expect quiz.history("di") == ["correction 0 to 2: Misprint", "correction 2 to 0: Not Lyon"]
    expect quiz.answer("cy").points == 2

    desk.click(offer)
    expect figures(desk)[0] == "2 answers will rise to 2 marks."
    confirm(desk, "After all")
    expect quiz.answer("di").points == 2 and quiz.history("cy").size == 1
  })
}

test "a mark from another device stops it, whether or not that has reached the screen"
    with test_tabs {
  play(() => {
    quiz = released_faulty_quiz()
    desk = quiz.open_piles()
    desk.click(offer)
    expect figures(desk)[0] == "3 answers will rise to 2 marks."
    has_reached = each(false, true)
    if not has_reached { desk.set_network(:offline) }

    quiz.correct("Paris", 1, "Too kind")
    before = quiz.desk()
    wait(3s)
    expect figures(desk)[0].starts_with(if has_reached { "5" } else { "3" })
    confirm(desk, "Misprint")
    desk.set_network(:ok)
    wait(5s)
    expect desk.has_text(css("dialog"), "changed since you") and quiz.desk() == before

    wait(30s)
    expect figures(desk)[0] == "5 answers will rise to 2 marks."
    desk.click("Give full marks")
    expect quiz.history("ann") == ["correction 2 to 1: Too kind", "correction 1 to 2: Misprint"]
  })
}

test "but one from before they were told the figures doesn't" with test_tabs {
  play(() => {
    quiz = released_faulty_quiz()
    desk = quiz.open_piles()
    quiz.correct("Paris", 1, "Too kind")
    wait(3s)
    desk.click(offer)
    expect figures(desk)[0] == "5 answers will rise to 2 marks."
    confirm(desk, "Misprint")
    expect quiz.answer("ann").points == 2
  })
}

test "they're told why, if another device has given full marks first" with test_tabs {
  play(() => {
    quiz = released_faulty_quiz()
    desk = quiz.open_piles()
    desk.click(offer)
    quiz.give_full_marks("First")
    wait(3s)
    for refusal in ["changed since you", "nothing would rise"] {
      confirm(desk, "Second")
      expect desk.has_text(css("dialog"), refusal)
    }

    expect quiz.history("di") == ["correction 0 to 2: First"]
  })
}

test "they're told of an open appeal before they type a reason" with test_tabs {
  play(() => {
    quiz = released_faulty_quiz()
    quiz.appeal("cy")
    desk = quiz.open_piles()
    desk.click(offer)
    expect desk.has_text(css("dialog"), "This has to wait until you've ruled")
    confirm(desk, "Misprint")
    expect desk.has_text(css("dialog"), "Rule on that first.") and quiz.history("di").is_empty()
    desk.click("open appeals")
    expect desk.has_text(css("main"), "So says cy.")
  })
}

test "it isn't offered before the release, or where every answer is blank" with test_tabs {
  play(() => {
    is_released = each(false, true)
    quiz = if is_released { released_capitals() } else { marked_faulty_quiz() }
    desk = quiz.open_piles()
    expect desk.is_visible(offer) == is_released
    desk.click("Next question")
    expect not desk.is_visible(offer)
  })
}

test "it's given by keyboard, which doesn't lose its place" with test_tabs {
  play(() => {
    quiz = released_faulty_quiz()
    desk = quiz.open_piles()
    desk.press_in(offer, "enter")
    desk.press("escape")
    expect desk.is_focused(offer)
    desk.press("enter")
    expect desk.is_focused("Reason")
    desk.type("Reason", "Misprint")
    for key in ["tab", "enter"] { desk.press(key) }
    expect quiz.answer("di").points == 2 and desk.is_focused(css("#desk"))
  })
}

test "it fits a phone" with test_tabs {
  play(() => {
    quiz = released_faulty_quiz()
    desk = quiz.open_piles()
    desk.resize(390, 800)
    desk.tap(offer)
    expect not desk.overflows_horizontally(css("dialog"))
    desk.type("Reason", "Misprint")
    desk.tap("Give full marks")
    expect quiz.answer("di").points == 2 and not desk.overflows_horizontally(css("html"))
  })
}
