// Each long form is filled in, interrupted in drawn ways, and then saved. Nothing may be lost.
import test_tabs { BrowserTab }
import server/scenarios { TestClient, wait }
import ./home
import ./main { play }
import ./papers
import ./quizzes
import ./school { classroom, hand_in, sheet }
import ./stages

with scenarios

type Interruption = reload | follow_link | close_tab | close_and_reopen_quiz
type Interruptions = List<Interruption> where it.size <= 3

// Returns the tab that shows the form afterward.
fn interrupt(
  take first: BrowserTab,
  typist: TestClient,
  teacher: TestClient,
  quiz_id: Str,
  steps: Interruptions,
) -> BrowserTab {
  address = first.address()
  var tab = first
  for step in steps {
    wait(5s)
    match step {
      :reload => tab.reload()
      :follow_link => {
        tab.click("Classes")
        tab.visit(address)
      }
      :close_tab => {
        tab.close()
        tab = typist.open_tab(address)
      }
      :close_and_reopen_quiz => {
        teacher.send(Server.stages.close(quiz_id))
        wait(5s)
        teacher.send(Server.stages.reopen(quiz_id))
      }
    }
  }

  wait(5s)
  tab
}

test "a student's answers outlast any interruptions" (has_handed_in: Bool, steps: Interruptions)
    with test_tabs {
  set_time_limit(2m)
  play(() => {
    room = classroom()
    (ann, id) = (room.enroll("ann"), room.open_quiz())
    if has_handed_in { hand_in(ann, id, "Air") }
    first = ann.open_tab("/papers/{id}")
    first.type("Which gas goes in?", "CO2")
    first.type("Which sugar is made?", "Glucose")

    tab = interrupt(first, ann, room.teacher, id, steps)
    tab.click(if has_handed_in { "Hand in again" } else { "Hand in" })
    expect ann.send(Server.papers.mine(id)).sheet == sheet("CO2", "Glucose")
  })
}

test "a teacher's questions outlast any interruptions" (is_new: Bool, steps: Interruptions)
    with test_tabs {
  set_time_limit(2m)
  play(() => {
    room = classroom()
    (teacher, open_id) = (room.teacher, room.open_quiz())
    first = teacher.open_tab(
      if is_new { "/classes/{room.id}/new-quiz" } else { "/drafts/{room.draft_quiz()}" }
    )
    if not is_new { first.click("Remove question 1") }
    first.type("Title", "Cells")
    first.type("Question 1", "What holds the DNA?")
    first.click("Add a question")
    first.type("Question 2", "What makes proteins?")

    interrupt(first, teacher, teacher, open_id, steps).click("Save draft")
    newest = copy teacher.send(Server.home.taught())[0].quizzes[0].id
    saved = teacher.send(Server.quizzes.overview(newest)).content
    expect saved.title == "Cells"
    expect saved.questions.map(it => it.prompt) == ["What holds the DNA?", "What makes proteins?"]
  })
}

test "Cancel drops the changes to a draft" with test_tabs {
  play(() => {
    room = classroom()
    tab = room.teacher.open_tab("/drafts/{room.draft_quiz()}")
    tab.type("Title", "Cells")
    wait(5s)
    for button in ["Cancel", "Edit"] { tab.click(button) }
    expect tab.value("Title") == "Plants"
  })
}
