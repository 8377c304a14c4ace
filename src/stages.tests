import test_tabs { css }
import server/scenarios { kill, start, wait }
import ./drafting
import ./main { play }
import ./quizzes
import ./school { classroom, is_refusal, plants, today_at }

with scenarios

test "a quiz closes at its deadline, which has to be ahead and can be moved" with test_tabs {
  play(() => {
    room = classroom()
    desk = room.teacher.open_tab("/quizzes/{room.draft_quiz()}")
    current_step = css("[aria-current=step]")
    desk.click("Open for answers")
    desk.type("Deadline (optional)", "2027-03-01T08:00")
    desk.click("Open quiz")
    expect desk.is_visible("That time has already passed.")
    desk.type("Deadline (optional)", "2027-03-01T09:10")
    desk.click("Open quiz")
    expect desk.has_text(css(".stage"), "Open until Mar 1, 2027, 9:10")

    desk.click("Set deadline")
    desk.type("Deadline (optional)", "2027-03-01T09:20")
    desk.click("Save")
    wait(15m)
    expect desk.texts(current_step) == ["Collect"]
    wait(5m)
    expect desk.texts(current_step) == ["Mark"]

    desk.click("Reopen")
    wait(1m)
    expect desk.is_visible("Open, with no deadline")
  })
}

test "a deadline that passes while the server is down still closes the quiz" {
  play(() => {
    room = classroom()
    id = room.open_quiz(deadline: today_at("10:00"))
    kill()
    wait(2h)
    start([])
    wait(5s)
    expect room.teacher.send(Server.quizzes.overview(id)).summary.stage == :marking
  })
}

test "a screen that's behind can't open unread questions, or edit ones that are open" {
  play(() => {
    room = classroom()
    (id, edited) = (room.draft_quiz(), Content { ..plants, title: "Trees" })
    _ = room.teacher.send(Server.drafting.update(id, Edit.of(plants, edited)))
    expect room.teacher.send(Server.stages.open(id, Seen.of(plants), none)) fails e
      and e.code == "changed_elsewhere"

    room.teacher.send(Server.stages.open(id, Seen.of(edited), none))
    expect room.teacher.send(Server.drafting.update(id, Edit.of(edited, plants))) fails e
      and e.message.contains("can't be changed")
  })
}

test "only its teacher opens, closes or reopens a quiz" {
  play(() => {
    room = classroom()
    id = room.open_quiz()
    sooner = Edit.of(Timing { deadline: none }, Timing { deadline: today_at("10:00") })
    for other in [room.enroll("ann"), classroom("omar").teacher] {
      expect other.send(Server.stages.open(id, Seen.of(plants), none)) fails e and is_refusal(e)
      expect other.send(Server.stages.move_deadline(id, sooner)) fails e and is_refusal(e)
      expect other.send(Server.stages.close(id)) fails e and is_refusal(e)
      expect other.send(Server.stages.reopen(id)) fails e and is_refusal(e)
    }
  })
}
