// Each of these plays a scene twice, changing only a secret. It fails if any query or mutation,
// including one that's added later, then tells an outsider anything different.
import calls { Edit, Seen }
import server/scenarios { Reply, TestClient }
import server/two_worlds
import ./appeals
import ./classes
import ./drafting
import ./hearings
import ./main { play }
import ./marking
import ./papers
import ./school { classroom, closed_quiz, hand_in, plants, released_quiz, sheet }
import ./stages
import ./quizzes

with scenarios

fn post_paper(student: TestClient, quiz_id: Str, gas: Str) -> Reply {
  student.post_call(Server.papers.hand_in(quiz_id, Edit.of(sheet("", ""), sheet(gas, ""))))
}

test "a student can't tell whether a classmate is in their pile" {
  set_time_limit(5m)
  two_worlds.run(play, worlds => {
    room = classroom()
    (id, ann, bo) = (room.open_quiz(), room.enroll("ann"), room.enroll("bo"))
    hand_in(bo, id, "co2")
    _ = worlds.secretly_either(
      owner: ann,
      outsiders: [bo],
      () => post_paper(ann, id, "CO2"),
      () => post_paper(ann, id, "Air"),
    )
    room.teacher.send(Server.stages.close(id))
    room.teacher.send(Server.marking.give_rest_zero(id, 0, ["co2", "air"]))
    room.teacher.send(Server.stages.release(id))
    bo.send(Server.appeals.file(id, 0, Seen.of(0), "It's right."))
  })
}

test "neither the pile nor the teacher can tell who appealed" {
  set_time_limit(5m)
  is_decided = each(false, true)
  two_worlds.run(play, worlds => {
    quiz = released_quiz()
    (teacher, filing) =
      (quiz.room.teacher, Server.appeals.file(quiz.id, 0, Seen.of(1), "It's right."))
    _ = worlds.secretly_either(
      owner: quiz.bo,
      outsiders: [quiz.di, teacher],
      () => quiz.bo.post_call(filing),
      () => quiz.cy.post_call(filing),
    )
    if is_decided {
      teacher.send(
        Server.hearings.decide(teacher.send(Server.hearings.list(quiz.id))[0].id, 2, "So it is.")
      )
    }
  })
}

test "a student can't tell what someone in their pile argued" {
  set_time_limit(5m)
  two_worlds.run(play, worlds => {
    quiz = released_quiz()
    _ = worlds.secretly_either(
      owner: quiz.bo,
      outsiders: [quiz.cy],
      () => quiz.bo.post_call(Server.appeals.file(quiz.id, 0, Seen.of(1), "This is Bo.")),
      () => quiz.bo.post_call(Server.appeals.file(quiz.id, 0, Seen.of(1), "It's right.")),
    )
  })
}

test "a teacher can't tell who has handed in, even by removing a student" {
  set_time_limit(5m)
  is_closed = each(false, true)  // They could close it, look, and reopen it.
  two_worlds.run(play, worlds => {
    room = classroom()
    (id, ann, bo) = (room.open_quiz(), room.enroll("ann"), room.enroll("bo"))
    _ = worlds.secretly_either(
      owner: ann,
      outsiders: [room.teacher],
      () => post_paper(ann, id, "CO2"),
      () => post_paper(bo, id, "CO2"),
    )
    if is_closed { room.teacher.send(Server.stages.close(id)) }
    room.teacher.send(Server.classes.set_removed(room.id, room.student_id("bo"), true))
  })
}

test "a teacher who is marking can't tell who wrote what" {
  set_time_limit(5m)
  two_worlds.run(play, worlds => {
    room = classroom()
    (id, ann, bo) = (room.open_quiz(), room.enroll("ann"), room.enroll("bo"))
    _ = worlds.secretly_either(
      owner: ann,
      outsiders: [room.teacher],
      () => {
        hand_in(bo, id, "Air")
        post_paper(ann, id, "CO2")
      },
      () => {
        hand_in(bo, id, "CO2")
        post_paper(ann, id, "Air")
      },
    )
    room.teacher.send(Server.stages.close(id))
    room.teacher.send(
      Server.marking.give(marking.PileId { quiz_id: id, question: 0, wording: "co2" }, 2)
    )
  })
}

test "a student can't tell their mark before the release" {
  set_time_limit(5m)
  two_worlds.run(play, worlds => {
    quiz = closed_quiz()
    (teacher, pile) = (quiz.room.teacher, quiz.pile(0, "co2"))
    _ = worlds.secretly_either(
      owner: teacher,
      outsiders: [quiz.bo],
      () => teacher.post_call(Server.marking.give(pile, 2)),
      () => teacher.post_call(Server.marking.give(pile, 0)),
    )
  })
}

test "a student can't tell the model answers before the release" {
  set_time_limit(5m)
  two_worlds.run(play, worlds => {
    room = classroom()
    (teacher, id, ann) = (room.teacher, room.draft_quiz(), room.enroll("ann"))
    var other = copy plants
    other.questions[0].model_answer = "Argon"
    _ = worlds.secretly(
      owner: teacher,
      outsiders: [ann],
      () => teacher.post_call(Server.drafting.update(id, Edit.of(plants, other))),
    )
    teacher.send(
      Server.stages.open(id, Seen.of(teacher.send(Server.quizzes.overview(id)).content), none)
    )
    hand_in(ann, id, "Argon")
  })
}
