import test_tabs { css }
import server/scenarios { becomes_true, kill, start, wait }
import ./drafting
import ./main { play }
import ./marking
import ./quizzes
import ./samples { closed_capitals, closed_plants, marked_plants, released_plants }
import ./school { classroom, hand_in, is_refusal, plants, today_at }

with scenarios

test "a quiz closes at its deadline, which has to be ahead and can be moved" with test_tabs {
  play(() => {
    room = classroom()
    tab = room.teacher.open_tab("/quizzes/{room.draft_quiz()}")
    current_step = css("[aria-current=step]")
    tab.click("Open for answers")
    tab.type("Deadline (optional)", "2027-03-01T08:00")
    tab.click("Open quiz")
    expect tab.is_visible("That time has already passed.")
    tab.type("Deadline (optional)", "2027-03-01T09:10")
    tab.click("Open quiz")
    expect tab.has_text(css(".stage"), "Open until Mar 1, 2027, 9:10")

    tab.click("Set deadline")
    tab.type("Deadline (optional)", "2027-03-01T09:20")
    tab.click("Save")
    wait(15m)
    expect tab.texts(current_step) == ["Collect"]
    wait(5m)
    expect tab.texts(current_step) == ["Mark"]

    tab.click("Reopen")
    tab.click("Reopen quiz")
    wait(1m)
    expect tab.is_visible("Open, with no deadline")
  })
}

test "a deadline that passes while the server is down still closes the quiz" {
  play(() => {
    room = classroom()
    id = room.open_quiz(deadline: today_at("10:00"))
    kill()
    wait(2h)
    start([])
    wait(5s)
    expect room.teacher.send(Server.quizzes.overview(id)).summary.stage == :marking
  })
}

test "a screen that's behind can't open unread questions, or edit ones that are open" {
  play(() => {
    room = classroom()
    (id, edited) = (room.draft_quiz(), Content { ..plants, title: "Trees" })
    _ = room.teacher.send(Server.drafting.update(id, Edit.of(plants, edited)))
    expect room.teacher.send(Server.stages.open(id, Seen.of(plants), none)) fails e
      and e.code == "changed_elsewhere"

    room.teacher.send(Server.stages.open(id, Seen.of(edited), none))
    expect room.teacher.send(Server.drafting.update(id, Edit.of(edited, plants))) fails e
      and e.message.contains("can't be changed")
  })
}

test "only its teacher opens, closes, reopens or releases a quiz" {
  play(() => {
    room = classroom()
    id = room.open_quiz()
    sooner = Edit.of(Timing { deadline: none }, Timing { deadline: today_at("10:00") })
    for other in [room.enroll("ann"), classroom("omar").teacher] {
      expect other.send(Server.stages.open(id, Seen.of(plants), none)) fails e and is_refusal(e)
      expect other.send(Server.stages.move_deadline(id, sooner)) fails e and is_refusal(e)
      expect other.send(Server.stages.close(id)) fails e and is_refusal(e)
      expect other.send(Server.stages.reopen(id)) fails e and is_refusal(e)
      expect other.send(Server.stages.release(id)) fails e and is_refusal(e)
    }
  })
}

test "the results can't be released until the last pile is marked" with test_tabs {
  play(() => {
    quiz = closed_plants()
    teacher = quiz.tess
    quiz.give("CO2", 1)
    teacher.send(Server.marking.give_rest_zero(quiz.id, 1, ["glucose", "starch"]))
    tab = teacher.open_tab("/")
    expect tab.texts(css(".badge")) == ["2 piles to mark"]
    tab.click("Plants")
    tab.click("Give 2 to carbon dioxide")
    expect tab.is_visible("4 of 5 piles marked") and tab.is_disabled("Release results")
    expect tab.has_text(css(".stage"), "7 answers from 4 students")
    expect teacher.send(Server.stages.release(quiz.id)) fails e
      and e.message.starts_with("Every pile needs")

    for button in [
      "Next question", "Give 1 to Sucrose", "Go to the release", "Release results", "Release now",
    ] {
      tab.click(button)
    }

    expect tab.texts(css("[aria-current=step]")) == ["Release"]
  })
}

test "a list of classes that stays open follows a quiz from its marking to an appeal"
    with test_tabs {
  play(() => {
    quiz = closed_capitals()
    (tab, badge) = (quiz.tess.open_tab("/"), css(".badge"))
    expect tab.texts(badge) == ["4 piles to mark"]
    for answer in ["Lyon", "Paris", "Paris.", "Pariss"] { quiz.give(answer, 0) }
    expect becomes_true(5s, () => tab.texts(badge) == ["Ready to release"])
    quiz.release()
    expect becomes_true(5s, () => tab.texts(badge) == ["Released"])
    quiz.appeal("di")
    expect becomes_true(5s, () => tab.texts(badge) == ["1 appeal waiting"])

    tab.click("Capitals")
    expect tab.address() == "/quizzes/{quiz.id}/appeals" and tab.is_visible("So says di.")
  })
}

test "a late paper with a new answer holds up the release" {
  play(() => {
    quiz = marked_plants()
    teacher = quiz.tess
    teacher.send(Server.stages.reopen(quiz.id))
    expect teacher.send(Server.stages.release(quiz.id)) fails e and e.message.contains("is open")

    // This wording has a mark, but for the other question.
    hand_in(quiz.room.enroll("ed"), quiz.id, "", "CO2")
    teacher.send(Server.stages.close(quiz.id))
    expect teacher.send(Server.stages.release(quiz.id)) fails e
      and e.message.starts_with("Every pile needs")
  })
}

test "a released quiz can't be reopened, or quietly marked again" {
  play(() => {
    quiz = released_plants()
    expect quiz.tess.send(Server.stages.reopen(quiz.id)) fails e
      and e.message.contains("already been released")
    expect quiz.give("CO2", 0) fails e and e.message.contains("already been released")
  })
}

test "the teacher's screen hides the model answers while the quiz is open" with test_tabs {
  play(() => {
    room = classroom()
    tab = room.teacher.open_tab("/quizzes/{room.open_quiz()}")
    expect not tab.is_visible("Model answer: Glucose")
    tab.click("Show model answers")
    expect tab.is_visible("Model answer: Glucose")
  })
}

test "a release doesn't go ahead of a changed mark that was never saved" with test_tabs {
  play(() => {
    quiz = marked_plants()
    tab = quiz.open_piles()
    tab.set_network(:offline)
    tab.click("Give 2 to CO2")
    wait(20s)
    _ = try_to_release(tab)
    wait(15s)
    tab.set_network(:ok)
    wait(1m)
    expect quiz.desk().stage == :marking
  })
}

// Returns false if the page doesn't offer it.
fn try_to_release(tab: test_tabs.BrowserTab) -> Bool {
  if tab.is_disabled("Release results") { return false }
  for button in ["Release results", "Release now"] { tab.click(button) }
  true
}

// The page gives up on a call after 30 seconds, so the line is down for a little less or more.
test "whenever the line drops, the marks that are released are those that were on the screen"
    with test_tabs {
  set_time_limit(2m)
  (by_key, before_release, outage) = (each(false, true), each(0, 20, 35), each(25, 40))
  play(() => {
    quiz = marked_plants()
    tab = quiz.open_piles()
    pressed = css(".points [aria-pressed=true]")
    tab.set_network(:offline)
    if by_key {
      for key in ["k", "0"] { tab.press(key) }
    } else {
      tab.click("Give 2 to CO2")
    }

    wait(1s * before_release)
    var shown = tab.texts(pressed)
    _ = try_to_release(tab)
    wait(1s * max(outage - before_release, 0))
    tab.set_network(:ok)
    wait(1m)
    if tab.is_visible("Release results") {
      shown = tab.texts(pressed)
      expect try_to_release(tab)
    }

    released = quiz.desk()
    expect released.stage == :released
    expect released.questions[0].piles.filter_map(it => it.points.map(n => Text("{n}"))) == shown
  })
}

test "a deadline doesn't put the model answers on the projector" with test_tabs {
  play(() => {
    room = classroom()
    tab = room.teacher.open_tab("/quizzes/{room.open_quiz(deadline: today_at("09:10"))}")
    wait(10m)
    expect tab.is_visible("Reopen") and not tab.is_visible("Model answer: Glucose")
  })
}

type Move = let_time_pass | close | reopen | reload
type Moves = List<Move> where it.size <= 4

test "from the opening to the release, the questions' screen shows no model answer unasked" (
  moves: Moves,
) with test_tabs {
  play(() => {
    room = classroom()
    (teacher, id) = (room.teacher, room.open_quiz(deadline: today_at("09:02")))
    tab = teacher.open_tab("/quizzes/{id}")
    for move in moves + [Move.close] {
      match move {
        :let_time_pass => wait(2m)
        :close => _ = teacher.post_call(Server.stages.close(id))
        :reopen => _ = teacher.post_call(Server.stages.reopen(id))
        :reload => tab.reload()
      }

      wait(3s)
      expect not tab.screen().contains("Glucose")
    }

    teacher.send(Server.stages.release(id))
    wait(3s)
    expect tab.is_visible("Model answer: Glucose")
  })
}
