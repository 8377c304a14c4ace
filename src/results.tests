import test_tabs { css }
import server/scenarios { becomes_true }
import ./main { play }
import ./papers
import ./samples { marked_plants, released_plants }

with scenarios

test "a student's marks appear when they're released, and no sooner" with test_tabs {
  play(() => {
    quiz = marked_plants()
    quiz.give("CO2", 1, "Write it in words.")
    tab = quiz.students["bo"].open_tab("/")
    expect tab.texts(css(".badge")) == ["Being marked"]
    tab.click("Plants")
    expect not tab.received_text().contains("in words")

    quiz.release()
    expect becomes_true(5s, () => tab.is_visible("You scored 4 out of 5"))
    expect tab.texts(css(".written")) == ["CO2", "glucose"]
    expect tab.texts(css(".score")) == ["1/2", "3/3"]
    expect tab.is_visible("Your teacher: Write it in words.")
    expect tab.is_visible("Model answer: Carbon dioxide")
    tab.click("Your classes")
    expect tab.texts(css(".total")) == ["4 / 5"]
  })
}

test "matching answers get their pile's mark, and a blank gets 0" {
  play(() => {
    quiz = released_plants()
    marks = ["ann", "bo", "cy", "di"].map(name => {
      shown = quiz.paper(name).results else panic("no results")
      "{shown.answers[0].points}+{shown.answers[1].points}={shown.total}"
    })

    expect marks == ["2+1=3", "1+3=4", "1+0=1", "1+0=1"]
    expect quiz.room.enroll("ed").send(Server.papers.mine(quiz.id)).results is none
  })
}
