import test_tabs { css }
import server/scenarios
import ./main { play }
import ./samples { marked_plants, released_plants }
import ./school { classroom, is_refusal, sheet }
import ./stages

with scenarios

test "a teacher reads the class's figures and each total, and downloads them" with test_tabs {
  play(() => {
    quiz = released_plants()
    room = quiz.room
    _ = (room.enroll("ed"), room.enroll("flo"))
    for name in ["cy", "flo"] {
      room.teacher.send(Server.classes.set_removed(room.id, room.student_id(name), true))
    }

    tab = room.teacher.open_tab("/")
    tab.click("Plants")
    expect tab.texts(css(".stats dd")) == ["2.3 / 5", "1 to 4", "4 of 5"]

    // The class earned 5 marks out of 8, and 4 out of 12.
    expect tab.texts(css(".tally strong")) == ["63%", "33%"]
    expect tab.attribute(css(".tally:last-child .bar span"), "style") is some(style)
      and style.contains("33%")
    expect tab.texts(css("tbody td:first-child")) == ["ann", "bo", "cy", "di", "ed"]
    expect tab.texts(css("tbody td:last-child"))
      == ["3 / 5", "4 / 5", "1 / 5", "1 / 5", "Not handed in"]

    tab.click("Download")
    sheet = tab.downloads()[0].text().replace(`"`, "")
    expect sheet.contains("\nbo,bo@example.com,4\r\n")
      and sheet.ends_with("\ned,ed@example.com,\r\n")
  })
}

test "a quiz that nobody handed in has no average" with test_tabs {
  play(() => {
    room = classroom()
    id = room.open_quiz()
    room.teacher.send(Server.stages.close(id))
    room.teacher.send(Server.stages.release(id))
    tab = room.teacher.open_tab("/quizzes/{id}/results")
    expect tab.is_visible("Nobody is in this class.") and not tab.is_visible("Average")
  })
}

test "there are no totals before the release, and only the teacher may ask" {
  play(() => {
    quiz = marked_plants()
    expect quiz.tess.send(Server.gradebook.of_quiz(quiz.id)) is none
    quiz.release()
    for other in [copy quiz.students["ann"], classroom("omar").teacher] {
      expect other.send(Server.gradebook.of_quiz(quiz.id)) fails e and is_refusal(e)
    }
  })
}
