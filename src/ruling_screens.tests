// Corrections and full marks on the teacher's page. rulings.tests has the server's side.
import test_tabs { BrowserTab, css }
import server/scenarios { wait }
import ./main { play }
import ./samples { marked_faulty_quiz, released_capitals, released_faulty_quiz, released_plants }
import ./sitting { Sitting }

with scenarios

test "a teacher corrects a pile, and each student in it is told why" with test_tabs {
  play(() => {
    quiz = released_plants()
    teacher_tab = quiz.open_piles()
    expect not teacher_tab.is_visible("Give 0 to CO2")
    teacher_tab.click("Change the mark for CO2")
    teacher_tab.type("New mark", "0 out of 2")
    teacher_tab.type("Reason", "I asked for its name.")
    teacher_tab.click("Change mark")
    expect teacher_tab.texts(css(".score")) == ["0/2", "2/2"]

    for name in ["cy", "di"] {
      tab = quiz.students[name].open_tab("/")
      expect tab.is_visible("Mark changed") and tab.is_visible("0 / 5")
      tab.click("Plants")
      expect tab.is_visible("Corrected from 1 to 0") and tab.is_visible("I asked for its name.")
    }

    expect not quiz.students["ann"].open_tab("/").is_visible("Mark changed")
  })
}

// ## Full marks for a question

const offer = "Give every pile full marks"

fn figures(tab: BrowserTab) -> List<Text> { tab.texts(css("dialog [role=status] p")) }

fn confirm(tab: BrowserTab, reason: Str) {
  tab.type("Reason", reason)
  tab.click("Give full marks")
}

// The corrections, comments and reasons on a student's page.
fn notes(quiz: Sitting, name: Str) -> List<Text> {
  quiz.open_paper(name).texts(css(".ruling strong, .comment"))
}

test "a teacher is told what will rise, and gives one reason for it all" with test_tabs {
  play(() => {
    quiz = released_faulty_quiz()
    tab = quiz.open_piles()
    tab.click(offer)
    expect figures(tab) == ["3 answers will rise to 2 marks.", "1 blank answer will stay at 0."]
    confirm(tab, "The map was misprinted")
    expect tab.count(css("dialog")) == 0 and tab.texts(css(".score")) == ["2/2", "2/2", "2/2"]

    expect notes(quiz, "cy")
      == ["Your teacher: Spelling", "Corrected from 1 to 2", "The map was misprinted"]
    for name in ["di", "ed"] {
      expect notes(quiz, name) == ["Corrected from 0 to 2", "The map was misprinted"]
    }

    for name in ["ann", "bo", "flo", "hal"] { expect notes(quiz, name).is_empty() }
    tab.click("Results")
    expect tab.texts(css(".tally strong")) == ["83%", "50%"]
    expect tab.texts(css("td:last-child"))
      == ["3 / 4", "3 / 4", "3 / 4", "3 / 4", "3 / 4", "1 / 4", "Not handed in"]
  })
}

test "they can cancel, and the reason has the usual limits" with test_tabs {
  play(() => {
    quiz = released_faulty_quiz()
    (tab, before) = (quiz.open_piles(), quiz.desk())
    tab.click(offer)
    tab.type("Reason", "Misprint")
    tab.click("Cancel")
    expect tab.count(css("dialog")) == 0 and quiz.desk() == before

    tab.click(offer)
    for reason in ["   ", "é".repeat(301)] {
      confirm(tab, reason)
      expect tab.is_visible("Give a reason, in up to 300 characters.")
      expect quiz.desk() == before
    }

    confirm(tab, "é".repeat(300))
    expect quiz.history("di") == ["correction 0 to 2: {"é".repeat(300)}"]
  })
}

test "every answer in a joined pile is counted, and their own join doesn't stop them"
    with test_tabs {
  play(() => {
    quiz = released_faulty_quiz()
    tab = quiz.open_piles()
    for control in ["Pick Pariss", "Pick Lyon", "Join"] { tab.click(control) }
    tab.type("Reason", "Near enough")
    tab.click("Join piles")
    tab.click(offer)
    expect figures(tab)[0] == "3 answers will rise to 2 marks." and tab.value("Reason") == ""
    confirm(tab, "Misprint")
    expect notes(quiz, "di")
      == ["Corrected from 0 to 1", "Near enough", "Corrected from 1 to 2", "Misprint"]
    expect notes(quiz, "cy") == ["Your teacher: Spelling", "Corrected from 1 to 2", "Misprint"]
    expect tab.texts(css(".sheets")) == ["3", "2"]
  })
}

test "it's given once whatever the network does, and offered only while a pile is below"
    with test_tabs {
  play(() => {
    quiz = released_faulty_quiz()
    tab = quiz.open_piles()
    tab.click(offer)
    tab.set_network(
      each(:lost_reply(1), :lost_request(1), :repeat(5s)),
      only: "/_calls/rulings/give_full_marks",
    )
    confirm(tab, "Misprint")
    wait(45s)
    tab.set_network(:ok)
    expect tab.count(css("dialog")) == 0 and quiz.history("di") == ["correction 0 to 2: Misprint"]
    expect not tab.is_visible(offer)

    for control in ["Next question", offer] { tab.click(control) }
    expect figures(tab) == ["6 answers will rise to 2 marks.", "0 blank answers will stay at 0."]
    for control in ["Cancel", "Question 1 Done", "Change the mark for Lyon"] { tab.click(control) }
    tab.type("New mark", "0 out of 2")
    tab.type("Reason", "Not Lyon")
    tab.click("Change mark")
    expect quiz.history("di") == ["correction 0 to 2: Misprint", "correction 2 to 0: Not Lyon"]
    expect quiz.answer("cy").points == 2

    tab.click(offer)
    expect figures(tab)[0] == "2 answers will rise to 2 marks."
    confirm(tab, "After all")
    expect quiz.answer("di").points == 2 and quiz.history("cy").size == 1
  })
}

test "a mark from another device stops it, whether or not that has reached the screen"
    with test_tabs {
  play(() => {
    quiz = released_faulty_quiz()
    tab = quiz.open_piles()
    tab.click(offer)
    expect figures(tab)[0] == "3 answers will rise to 2 marks."
    has_reached = each(false, true)
    if not has_reached { tab.set_network(:offline) }

    quiz.correct("Paris", 1, "Too kind")
    before = quiz.desk()
    wait(3s)
    expect figures(tab)[0].starts_with(if has_reached { "5" } else { "3" })
    confirm(tab, "Misprint")
    tab.set_network(:ok)
    wait(5s)
    expect tab.has_text(css("dialog"), "changed since you") and quiz.desk() == before

    wait(30s)
    expect figures(tab)[0] == "5 answers will rise to 2 marks."
    tab.click("Give full marks")
    expect quiz.history("ann") == ["correction 2 to 1: Too kind", "correction 1 to 2: Misprint"]
  })
}

test "but one from before they were told the figures doesn't" with test_tabs {
  play(() => {
    quiz = released_faulty_quiz()
    tab = quiz.open_piles()
    quiz.correct("Paris", 1, "Too kind")
    wait(3s)
    tab.click(offer)
    expect figures(tab)[0] == "5 answers will rise to 2 marks."
    confirm(tab, "Misprint")
    expect quiz.answer("ann").points == 2
  })
}

test "they're told why, if another device has given full marks first" with test_tabs {
  play(() => {
    quiz = released_faulty_quiz()
    tab = quiz.open_piles()
    tab.click(offer)
    quiz.give_full_marks("First")
    wait(3s)
    for refusal in ["changed since you", "nothing would rise"] {
      confirm(tab, "Second")
      expect tab.has_text(css("dialog"), refusal)
    }

    expect quiz.history("di") == ["correction 0 to 2: First"]
  })
}

test "they're told of an open appeal before they type a reason" with test_tabs {
  play(() => {
    quiz = released_faulty_quiz()
    quiz.appeal("cy")
    tab = quiz.open_piles()
    tab.click(offer)
    expect tab.has_text(css("dialog"), "This has to wait until you've ruled")
    confirm(tab, "Misprint")
    expect tab.has_text(css("dialog"), "Rule on that first.") and quiz.history("di").is_empty()
    tab.click("open appeals")
    expect tab.has_text(css("main"), "So says cy.")
  })
}

test "it isn't offered before the release, or where every answer is blank" with test_tabs {
  play(() => {
    is_released = each(false, true)
    quiz = if is_released { released_capitals() } else { marked_faulty_quiz() }
    tab = quiz.open_piles()
    expect tab.is_visible(offer) == is_released
    tab.click("Next question")
    expect not tab.is_visible(offer)
  })
}

test "it's given by keyboard, which doesn't lose its place" with test_tabs {
  play(() => {
    quiz = released_faulty_quiz()
    tab = quiz.open_piles()
    tab.press_in(offer, "enter")
    tab.press("escape")
    expect tab.is_focused(offer)
    tab.press("enter")
    expect tab.is_focused("Reason")
    tab.type("Reason", "Misprint")
    for key in ["tab", "enter"] { tab.press(key) }
    expect quiz.answer("di").points == 2 and tab.is_focused(css("#desk"))
  })
}

test "it fits a phone" with test_tabs {
  play(() => {
    quiz = released_faulty_quiz()
    tab = quiz.open_piles()
    tab.resize(390, 800)
    tab.tap(offer)
    expect not tab.overflows_horizontally(css("dialog"))
    tab.type("Reason", "Misprint")
    tab.tap("Give full marks")
    expect quiz.answer("di").points == 2 and not tab.overflows_horizontally(css("html"))
  })
}
