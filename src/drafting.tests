import test_tabs { css }
import server/scenarios
import ./classes
import ./home
import ./main { play }
import ./quizzes
import ./school { classroom, is_refusal, plants }

with scenarios

test "a teacher writes a quiz, and is told what's wrong with it" with test_tabs {
  play(() => {
    desk = classroom().teacher.open_tab("/")
    desk.click("New quiz for Science")
    desk.type("Title", "Cells")
    desk.type("Question 1", "What holds the DNA?")
    desk.type("Model answer 1", "Nucleus")
    desk.click("Add a question")
    desk.type("Question 2", "What makes proteins?")
    desk.type("Marks for question 2", "0")
    desk.click("Save draft")
    expect desk.is_visible("Choose from 1 to 9 marks.")
    desk.type("Marks for question 2", "4")
    desk.click("Save draft")
    expect desk.is_visible("Science · 2 questions · 5 marks")
    expect desk.texts(css(".eyebrow")) == ["Question 1 · 1 mark", "Question 2 · 4 marks"]
    expect desk.is_visible("Model answer: Nucleus")

    for link in ["Your classes", "New quiz for Science"] { desk.click(link) }
    expect desk.value("Title") == ""
  })
}

test "a draft's questions can be moved and removed" with test_tabs {
  play(() => {
    room = classroom()
    editor = "/drafts/{room.draft_quiz()}"
    desk = room.teacher.open_tab(editor)
    desk.focus("Move question 1")
    for key in ["space", "down", "space"] { desk.press(key) }
    desk.click("Save draft")
    expect desk.texts(css(".prompt")) == ["Which sugar is made?", "Which gas goes in?"]

    desk.visit(editor)
    desk.click("Remove question 1")
    desk.click("Save draft")
    expect desk.texts(css(".prompt")) == ["Which gas goes in?"]
  })
}

test "a quiz is copied to another class, and the first is deleted" with test_tabs {
  play(() => {
    room = classroom()
    _ = room.teacher.send(Server.classes.add("Biology"))
    original = "/quizzes/{room.draft_quiz()}"
    desk = room.teacher.open_tab(original)
    desk.click("More")
    desk.click("Copy to Biology")
    expect desk.is_visible("For Biology") and desk.value("Title") == "Plants"

    desk.visit(original)
    for button in ["More", "Delete quiz", "Delete"] { desk.click(button) }
    expect desk.address() == "/"
    expect room.teacher.send(Server.home.taught()).map(class => class.quizzes.size) == [0, 1]
  })
}

test "nobody but the class's teacher can read, write or delete its quizzes" {
  play(() => {
    room = classroom()
    id = room.draft_quiz()
    for other in [room.enroll("ann"), classroom("omar").teacher] {
      expect other.send(Server.quizzes.overview(id)) fails e and is_refusal(e)
      expect other.send(Server.drafting.add(room.id, plants)) fails e and is_refusal(e)
      expect other.send(Server.drafting.update(id, Edit.of(plants, plants))) fails e
        and is_refusal(e)
      expect other.send(Server.drafting.delete(id, Seen.of(plants))) fails e and is_refusal(e)
    }
  })
}
