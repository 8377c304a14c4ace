import calls { Edit, Seen }
import server/access_test { Customer }
import server/scenarios { TestClient, anonymous }
import server/two_worlds
import ./account { joined, signed_in }
import ./main { play }
import ./people { invited }
import ./marking
import ./classes
import ./drafting
import ./school { Classroom, classroom, hand_in, picked_apart, plants, today_at }
import ./sitting { as_seen }
import ./stages
import ./appeals
import ./rulings
import ./hearings
import ./home
import ./joins
import ./shown_piles { PileId }

// The first two tests find each export by themselves. This one is about accounts, and fails if a
// user can see or change another's, or use what's only for teachers or admins.
test "each route keeps users apart" with scenarios {
  set_time_limit(5m)
  access_test.run(play, set_up_users, [
    :shared("/_calls/account/join"),
    :shared("/_calls/reset/*"),
    // The next test has these.
    :untested("/_calls/appeals/*"),
    :untested("/_calls/classes/*"),
    :untested("/_calls/drafting/*"),
    :untested("/_calls/gradebook/*"),
    :untested("/_calls/hearings/*"),
    :untested("/_calls/home/*"),
    :untested("/_calls/joins/*"),
    :untested("/_calls/marking/*"),
    :untested("/_calls/papers/*"),
    :untested("/_calls/quizzes/*"),
    :untested("/_calls/rulings/*"),
    :untested("/_calls/stages/*"),
  ])
}

test "each route keeps classes apart" with scenarios {
  set_time_limit(10m)
  access_test.run(play, set_up_class, [
    :shared_input("/_calls/home/join", "code"),
    // The test above has these.
    :untested("/_calls/account/*"),
    :untested("/_calls/people/*"),
    :untested("/_calls/reset/*"),
  ])
}

test "only teachers can tell what a student's email address is" with scenarios {
  set_time_limit(5m)
  two_worlds.run(play, worlds => {
    (admin, (bo, _)) = (signed_in("admin"), invited("bo"))
    _ = worlds.secretly_either(
      owner: admin,
      outsiders: [bo, anonymous()],
      () => admin.post_call(Server.people.invite("Ann", "ann@example.com", :student)),
      () => admin.post_call(Server.people.invite("Ann", "amy@example.com", :student)),
    )

    // two_worlds can't make up arguments for these.
    pile = PileId { quiz_id: "ann@example.com", question: 0, wording: "ann@example.com" }

    _ = bo.post_call(Server.rulings.correct(pile, Seen.of(0), 1, "Hm."))
    _ = bo.post_call(Server.rulings.give_full_marks(pile.quiz_id, 0, Seen.of(0), "Hm."))
    apart = picked_apart(pile.quiz_id, [pile.wording, "air"], 0)
    _ = bo.post_call(Server.joins.before_release(pile.quiz_id, apart, none, none))
    _ = bo.post_call(Server.joins.after_release(pile.quiz_id, apart, none))
    _ = bo.post_call(Server.joins.separate(Seen.of(apart.value[0]), pile.wording))
  })
}

// List what a lower role may use after `except`, so that a route that's added later is refused too.
const only_for_admins =
  "/_calls/people/* except /_calls/people/list /_calls/people/invite /_calls/people/withdraw"

// This is called for each of two users, on one server. If the test can't make an export work, it
// prints a line to add here, and a release waits for that.
fn set_up_users(name: Str) -> Customer {
  (user, signed_out, admin) = (joined(name), joined("old-{name}"), signed_in("admin"))
  expect signed_out.post("/_calls/sign_out", "").status() == 204
  ((clerk, _), (leaver, leaver_id)) =
    (invited("clerk-{name}", :teacher), invited("left-{name}", :teacher))
  Customer {
    people: [user],
    staff: [copy admin, copy clerk],  // They may see every user's data.
    staff_only: ["/_calls/people/*"],
    refused: [(signed_out, "/_calls/account/my_name"), (clerk, only_for_admins)],
    leavers: [(leaver, admin.new_call(Server.people.set_disabled(leaver_id, true)))],
  }
}

// A teacher and two students, with a quiz at each stage, so that every route has something to work
// on.
fn set_up_class(name: Str) -> Customer {
  room = classroom("teacher-{name}")
  (teacher, student) = (room.teacher, room.enroll(name))
  _ = teacher.send(Server.classes.rename(room.id, Edit.of("Science", "Science {name}")))

  released_id = marked_quiz(room, student, name)
  teacher.send(Server.stages.release(released_id))
  student.send(Server.appeals.file(released_id, 0, Seen.of(0), "Appeal {name}"))
  pile = PileId { quiz_id: released_id, question: 1, wording: name }
  teacher.send(Server.rulings.correct(pile, Seen.of(0), 1, "Reason {name}"))
  teacher.send(Server.rulings.correct(pile, Seen.of(1), 0, "Reason {name}"))

  faulty_id = marked_quiz(room, student, name)
  teacher.send(Server.stages.release(faulty_id))
  teacher.send(Server.rulings.give_full_marks(faulty_id, 1, Seen.of(0), "Reason {name}"))

  _ = marked_quiz(room, student, name)
  classmate = room.enroll("classmate-{name}")
  join_and_separate(room, student, classmate, name)
  hand_in(student, room.open_quiz(deadline: today_at("23:00")), "")
  _ = teacher.send(Server.drafting.update(room.draft_quiz(), Edit.of(plants, plants)))
  teacher.send(Server.drafting.delete(room.draft_quiz(), Seen.of(plants)))
  _ = (teacher.send(Server.hearings.list(released_id)), student.send(Server.home.attended()))
  Customer { people: [teacher, student, classmate] }
}

fn marked_quiz(room: Classroom, student: TestClient, answer: Str) -> Text {
  id = room.open_quiz()
  hand_in(student, id, answer, answer)
  room.teacher.send(Server.stages.close(id))
  room.teacher.send(Server.marking.give(PileId { quiz_id: id, question: 0, wording: answer }, 0))
  room.teacher.send(Server.marking.give_rest_zero(id, 1, [answer]))
  id
}

// This leaves piles that can be joined, before a release and after one, and one to separate.
fn join_and_separate(room: Classroom, student: TestClient, classmate: TestClient, name: Str) {
  teacher = room.teacher
  for (is_released, stays_joined) in [(false, false), (true, false), (false, true)] {
    id = room.open_quiz()
    hand_in(student, id, name)
    hand_in(classmate, id, "{name}.")
    teacher.send(Server.stages.close(id))
    teacher.send(Server.marking.give_rest_zero(id, 0, [name, "{name}."]))
    for was in ["", "Hm."] {  // The test needs one that works again when it's repeated.
      _ = teacher.send(
        Server.marking.set_comment(seen_piles(teacher, id)[0].id, Edit.of(was, "Hm."))
      )
    }

    apart = Seen.of(seen_piles(teacher, id))
    if is_released {
      teacher.send(Server.stages.release(id))
      teacher.send(Server.joins.after_release(id, apart, "Reason {name}"))
    } else {
      teacher.send(Server.joins.before_release(id, apart, 0, "Hm."))
    }

    if not stays_joined {
      teacher.send(Server.joins.separate(Seen.of(seen_piles(teacher, id)[0]), name))
    }
  }
}

fn seen_piles(teacher: TestClient, id: Str) -> List<joins.Picked> {
  teacher.send(Server.marking.desk(id)).questions[0].piles.map(as_seen)
}
