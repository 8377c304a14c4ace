import test_tabs { css }
import server/scenarios
import ./main { play }
import ./school { classroom, closed_quiz, is_refusal, released_quiz }

with scenarios

test "a teacher corrects a pile, and each student in it is told why" with test_tabs {
  play(() => {
    quiz = released_quiz()
    desk = quiz.room.teacher.open_tab("/quizzes/{quiz.id}/piles")
    expect not desk.is_visible("Give 0 to CO2")
    desk.click("Change the mark for CO2")
    desk.type("New mark", "0 out of 2")
    desk.type("Reason", "I asked for its name.")
    desk.click("Change mark")
    expect desk.texts(css(".score")) == ["0/2", "2/2"]

    for student in [copy quiz.cy, copy quiz.di] {
      tab = student.open_tab("/")
      expect tab.is_visible("Mark changed") and tab.is_visible("0 / 5")
      tab.click("Plants")
      expect tab.is_visible("Corrected from 1 to 0") and tab.is_visible("I asked for its name.")
    }

    expect not quiz.ann.open_tab("/").is_visible("Mark changed")
  })
}

test "a correction has to come from the teacher, be in range, and change the mark that they saw" {
  play(() => {
    quiz = released_quiz()
    (teacher, pile) = (quiz.room.teacher, quiz.pile(0, "co2"))
    for other in [copy quiz.bo, classroom("omar").teacher] {
      expect other.send(Server.rulings.correct(pile, Seen.of(1), 2, "Why")) fails e
        and is_refusal(e)
    }

    expect teacher.send(Server.rulings.correct(pile, Seen.of(1), 3, "Why")) fails e
      and e.message.contains("out of 2")
    expect teacher.send(Server.rulings.correct(pile, Seen.of(1), 1, "Why")) fails e
      and e.message.contains("already has")
    expect teacher.send(Server.rulings.correct(pile, Seen.of(0), 2, "Why")) fails e
      and e.code == "changed_elsewhere"
  })
}

test "there are no rulings before the release" {
  play(() => {
    quiz = closed_quiz()
    quiz.mark_all()
    correcting = Server.rulings.correct(quiz.pile(0, "co2"), Seen.of(1), 2, "Why")
    expect quiz.room.teacher.send(correcting) fails e
      and e.message.contains("haven't been released")
  })
}
