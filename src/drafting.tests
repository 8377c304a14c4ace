import test_tabs { css }
import server/scenarios
import ./classes
import ./home
import ./main { play }
import ./quizzes
import ./school { classroom, is_refusal, plants }

with scenarios

test "a teacher writes a quiz, and is told what's wrong with it" with test_tabs {
  play(() => {
    tab = classroom().teacher.open_tab("/")
    tab.click("New quiz for Science")
    tab.type("Title", "Cells")
    tab.type("Question 1", "What holds the DNA?")
    tab.type("Model answer 1", "Nucleus")
    tab.click("Add a question")
    tab.type("Question 2", "What makes proteins?")
    tab.type("Marks for question 2", "0")
    tab.click("Save draft")
    expect tab.is_visible("Choose from 1 to 9 marks.")
    tab.type("Marks for question 2", "4")
    tab.click("Save draft")
    expect tab.is_visible("Science · 2 questions · 5 marks")
    expect tab.texts(css(".eyebrow")) == ["Question 1 · 1 mark", "Question 2 · 4 marks"]
    expect tab.is_visible("Model answer: Nucleus")

    for link in ["Your classes", "New quiz for Science"] { tab.click(link) }
    expect tab.value("Title") == ""
  })
}

test "a draft's questions can be moved and removed" with test_tabs {
  play(() => {
    room = classroom()
    editor = "/drafts/{room.draft_quiz()}"
    tab = room.teacher.open_tab(editor)
    tab.focus("Move question 1")
    for key in ["space", "down", "space"] { tab.press(key) }
    tab.click("Save draft")
    expect tab.texts(css(".prompt")) == ["Which sugar is made?", "Which gas goes in?"]

    tab.visit(editor)
    tab.click("Remove question 1")
    tab.click("Save draft")
    expect tab.texts(css(".prompt")) == ["Which gas goes in?"]
  })
}

test "a quiz is copied to another class, and the first is deleted" with test_tabs {
  play(() => {
    room = classroom()
    _ = room.teacher.send(Server.classes.add("Biology"))
    original = "/quizzes/{room.draft_quiz()}"
    tab = room.teacher.open_tab(original)
    tab.click("More")
    tab.click("Copy to Biology")
    expect tab.is_visible("For Biology") and tab.value("Title") == "Plants"

    tab.visit(original)
    for button in ["More", "Delete quiz", "Delete"] { tab.click(button) }
    expect tab.address() == "/"
    expect room.teacher.send(Server.home.taught()).map(class => class.quizzes.size) == [0, 1]
  })
}

test "nobody but the class's teacher can read, write or delete its quizzes" {
  play(() => {
    room = classroom()
    id = room.draft_quiz()
    for other in [room.enroll("ann"), classroom("omar").teacher] {
      expect other.send(Server.quizzes.overview(id)) fails e and is_refusal(e)
      expect other.send(Server.drafting.add(room.id, plants)) fails e and is_refusal(e)
      expect other.send(Server.drafting.update(id, Edit.of(plants, plants))) fails e
        and is_refusal(e)
      expect other.send(Server.drafting.delete(id, Seen.of(plants))) fails e and is_refusal(e)
    }
  })
}
