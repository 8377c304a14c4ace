// Each of these plays a scene twice, changing only a secret. It fails if any query or mutation,
// including one that's added later, then tells an outsider anything different.
import calls { Edit, Seen }
import test_tabs { css }
import server/scenarios { Reply, TestClient }
import server/two_worlds
import ./appeals
import ./classes
import ./drafting
import ./hearings
import ./joins
import ./main { play }
import ./marking
import ./papers
import ./people
import ./quizzes
import ./rulings
import ./samples { closed_plants, released_plants }
import ./school { Classroom, classroom, hand_in, picked, picked_apart, plants, sheet }
import ./shown_piles { PileId }
import ./sitting { as_seen }
import ./stages

with scenarios

fn post_paper(student: TestClient, quiz_id: Str, gas: Str, sugar: Str = "") -> Reply {
  student.post_call(Server.papers.hand_in(quiz_id, Edit.of(sheet("", ""), sheet(gas, sugar))))
}

// two_worlds can't make up arguments for these mutations, so each outsider sends them here. They're
// aimed at both piles that a secret can be in, with every mark that those can have.
fn pry(outsider: TestClient, room: Classroom, id: Str) {
  _ = outsider.post_call(Server.classes.rename(room.id, Edit.of("Science", "Art")))
  _ = outsider.post_call(Server.drafting.update(id, Edit.of(plants, plants)))
  _ = outsider.post_call(Server.drafting.delete(id, Seen.of(plants)))
  _ = outsider.post_call(Server.people.withdraw(room.student_id("ann")))
  for guess in 0..=2 {
    _ = outsider.post_call(Server.appeals.file(id, 0, Seen.of(guess), "Why?"))
  }

  for wording in ["co2", "air"] {
    pile = PileId { quiz_id: id, question: 0, wording }
    _ = outsider.post_call(Server.marking.give_rest_zero(id, 0, [wording]))
    _ = outsider.post_call(Server.marking.give(pile, if wording == "co2" { 2 } else { 0 }))
    _ = outsider.post_call(Server.marking.set_comment(pile, Edit.of("", "Hm.")))
    for guess in 0..=2 {
      _ = outsider.post_call(Server.rulings.correct(pile, Seen.of(guess), 0, "Hm."))
    }
  }

  for guess in [none, some(0), some(1), some(2)] {
    apart = picked_apart(id, ["air", "co2"], guess)
    _ = outsider.post_call(Server.joins.before_release(id, apart, none, none))
    _ = outsider.post_call(Server.joins.after_release(id, apart, "Hm."))
    _ = outsider.post_call(Server.joins.separate(Seen.of(picked(id, ["co2"], guess)), "co2"))
  }

  for revision in 0..=3 {
    _ = outsider.post_call(Server.rulings.give_full_marks(id, 0, Seen.of(revision), "Hm."))
  }
}

// At the secret's stage some of those can only be refused, and a reply that succeeds could tell
// too. So the class sits another quiz, with the same wording, in which each of them works.
fn sit_another_quiz(room: Classroom, student: TestClient) {
  (teacher, id) = (room.teacher, room.draft_quiz())
  pile = PileId { quiz_id: id, question: 0, wording: "co2" }
  teacher.send(Server.drafting.delete(room.draft_quiz(), Seen.of(plants)))
  _ = teacher.send(Server.drafting.update(id, Edit.of(plants, plants)))
  teacher.send(Server.stages.open(id, Seen.of(plants), none))
  hand_in(student, id, "CO2")
  hand_in(room.enroll("zed"), id, "Air", "Salt")
  teacher.send(Server.stages.close(id))
  teacher.send(Server.joins.before_release(id, picked_apart(id, ["air", "co2"], none), none, none))
  teacher.send(Server.joins.separate(Seen.of(picked(id, ["air", "co2"], none)), "air"))
  teacher.send(Server.marking.give_rest_zero(id, 0, ["air", "co2"]))
  teacher.send(Server.marking.give_rest_zero(id, 1, ["salt"]))
  teacher.send(Server.marking.give(pile, 0))
  _ = teacher.send(Server.marking.set_comment(pile, Edit.of("", "Hm.")))
  teacher.send(Server.stages.release(id))
  teacher.send(Server.rulings.correct(pile, Seen.of(0), 1, "Hm."))
  both = teacher.send(Server.marking.desk(id)).questions[0].piles.map(as_seen)
  teacher.send(Server.joins.after_release(id, Seen.of(both), "Hm."))
  student.send(Server.appeals.file(id, 0, Seen.of(1), "Why?"))
  teacher.send(Server.rulings.give_full_marks(id, 1, Seen.of(0), "Hm."))
}

test "a student can't tell whether a classmate is in their pile" {
  set_time_limit(20m)
  two_worlds.run(play, worlds => {
    room = classroom()
    (id, ann, bo) = (room.open_quiz(), room.enroll("ann"), room.enroll("bo"))
    hand_in(bo, id, "co2")
    _ = worlds.secretly_either(
      owner: ann,
      outsiders: [bo],
      () => post_paper(ann, id, "CO2"),
      () => post_paper(ann, id, "Air"),
    )
    room.teacher.send(Server.stages.close(id))
    room.teacher.send(Server.marking.give_rest_zero(id, 0, ["co2", "air"]))
    room.teacher.send(Server.stages.release(id))
    bo.send(Server.appeals.file(id, 0, Seen.of(0), "It's right."))
    pry(bo, room, id)
    sit_another_quiz(room, bo)
  })
}

test "neither the pile nor the teacher can tell who appealed" {
  set_time_limit(20m)
  is_decided = each(false, true)
  two_worlds.run(play, worlds => {
    quiz = released_plants()
    (teacher, filing) = (quiz.tess, Server.appeals.file(quiz.id, 0, Seen.of(1), "It's right."))
    _ = worlds.secretly_either(
      owner: quiz.students["bo"],
      outsiders: [quiz.students["di"], teacher],
      () => quiz.students["bo"].post_call(filing),
      () => quiz.students["cy"].post_call(filing),
    )
    if is_decided {
      teacher.send(
        Server.hearings.decide(teacher.send(Server.hearings.list(quiz.id))[0].id, 2, "So it is.")
      )
    }

    pry(teacher, quiz.room, quiz.id)
    pry(quiz.students["di"], quiz.room, quiz.id)
    sit_another_quiz(quiz.room, quiz.students["di"])
  })
}

test "a student can't tell what someone in their pile argued" {
  set_time_limit(20m)
  two_worlds.run(play, worlds => {
    quiz = released_plants()
    _ = worlds.secretly_either(
      owner: quiz.students["bo"],
      outsiders: [quiz.students["cy"]],
      () => quiz.students["bo"].post_call(
        Server.appeals.file(quiz.id, 0, Seen.of(1), "This is Bo.")
      ),
      () => quiz.students["bo"].post_call(
        Server.appeals.file(quiz.id, 0, Seen.of(1), "It's right.")
      ),
    )
    pry(quiz.students["cy"], quiz.room, quiz.id)
    sit_another_quiz(quiz.room, quiz.students["cy"])
  })
}

test "a student whose mark is raised by a join can't tell what their answer was joined with" {
  set_time_limit(20m)
  two_worlds.run(play, worlds => {
    room = classroom()
    (teacher, id, bo) = (room.teacher, room.open_quiz(), room.enroll("bo"))
    hand_in(bo, id, "CO2")
    for (name, gas) in [("ann", "Air"), ("cy", "Smoke"), ("di", "Smoke")] {
      hand_in(room.enroll(name), id, gas)
    }

    teacher.send(Server.stages.close(id))
    for (wording, points) in [("co2", 0), ("air", 1), ("smoke", 1)] {
      teacher.send(Server.marking.give(PileId { quiz_id: id, question: 0, wording }, points))
    }

    teacher.send(Server.stages.release(id))
    joinings = ["air", "smoke"].map(other => {
      Server.joins.after_release(
        id,
        Seen.of([picked(id, ["co2"], 0), picked(id, [other], 1)]),
        "Fine.",
      )
    })

    _ = worlds.secretly_either(
      owner: teacher,
      outsiders: [bo],
      () => teacher.post_call(joinings[0]),
      () => teacher.post_call(joinings[1]),
    )
    pry(bo, room, id)
    sit_another_quiz(room, bo)
  })
}

test "a student who already had full marks can't tell why the rest were given them" {
  set_time_limit(20m)
  two_worlds.run(play, worlds => {
    quiz = released_plants()
    teacher = quiz.tess
    _ = worlds.secretly_either(
      owner: teacher,
      outsiders: [quiz.students["ann"]],
      () => teacher.post_call(Server.rulings.give_full_marks(quiz.id, 0, Seen.of(0), "Misprint")),
      () => teacher.post_call(Server.rulings.give_full_marks(quiz.id, 0, Seen.of(0), "Unfair")),
    )
    pry(quiz.students["ann"], quiz.room, quiz.id)
    sit_another_quiz(quiz.room, quiz.students["ann"])
  })
}

// This answer holds up the release, after which the teacher is meant to see each student's total.
const never_marked = "Starch"

test "a teacher can't tell who has handed in, even by removing a student" {
  set_time_limit(20m)
  is_closed = each(false, true)  // They could close it, look, and reopen it.
  two_worlds.run(play, worlds => {
    room = classroom()
    (id, ann, bo) = (room.open_quiz(), room.enroll("ann"), room.enroll("bo"))
    _ = worlds.secretly_either(
      owner: ann,
      outsiders: [room.teacher],
      () => post_paper(ann, id, "CO2", never_marked),
      () => post_paper(bo, id, "CO2", never_marked),
    )
    if is_closed { room.teacher.send(Server.stages.close(id)) }
    room.teacher.send(Server.classes.set_removed(room.id, room.student_id("bo"), true))
    pry(room.teacher, room, id)
    sit_another_quiz(room, ann)
  })
}

test "a teacher who is marking can't tell who wrote what" {
  set_time_limit(20m)
  two_worlds.run(play, worlds => {
    room = classroom()
    (id, ann, bo) = (room.open_quiz(), room.enroll("ann"), room.enroll("bo"))
    _ = worlds.secretly_either(
      owner: ann,
      outsiders: [room.teacher],
      () => {
        hand_in(bo, id, "Air", never_marked)
        post_paper(ann, id, "CO2")
      },
      () => {
        hand_in(bo, id, "CO2", never_marked)
        post_paper(ann, id, "Air")
      },
    )
    room.teacher.send(Server.stages.close(id))
    room.teacher.send(Server.marking.give(PileId { quiz_id: id, question: 0, wording: "co2" }, 2))
    pry(room.teacher, room, id)
    sit_another_quiz(room, ann)
  })
}

test "a teacher who reopens a quiz can't tell which of two late students wrote what" {
  set_time_limit(20m)
  two_worlds.run(play, worlds => {
    room = classroom()
    (id, ann, bo) = (room.open_quiz(), room.enroll("ann"), room.enroll("bo"))
    hand_in(room.enroll("cy"), id, "CO2", never_marked)
    room.teacher.send(Server.stages.close(id))
    room.teacher.send(Server.stages.reopen(id))
    _ = worlds.secretly_either(
      owner: ann,
      outsiders: [room.teacher],
      () => {
        hand_in(bo, id, "Air")
        post_paper(ann, id, "co2")
      },
      () => {
        hand_in(bo, id, "co2")
        post_paper(ann, id, "Air")
      },
    )
    room.teacher.send(Server.stages.close(id))
    pry(room.teacher, room, id)
    sit_another_quiz(room, ann)
  })
}

// README.md gives this as a limit. If it's ever lifted, take it out there too.
test "but if only one student is late, the piles that grow are theirs, as the page warns"
    with test_tabs {
  play(() => {
    quiz = closed_plants()
    tab = quiz.open_piles()
    expect tab.texts(css(".sheets")) == ["3", "1"]
    tab.click("Reopen")
    expect tab.has_text(css("dialog"), "If only one does, the piles will show you what they wrote.")
    tab.click("Reopen quiz")

    hand_in(quiz.room.enroll("ed"), quiz.id, "Carbon dioxide")
    quiz.tess.send(Server.stages.close(quiz.id))
    tab.reload()
    expect tab.texts(css(".sheets")) == ["3", "2"]
  })
}

test "a student can't tell their mark before the release" {
  set_time_limit(20m)
  two_worlds.run(play, worlds => {
    quiz = closed_plants()
    (teacher, pile) = (quiz.tess, quiz.pile("CO2").id)
    _ = worlds.secretly_either(
      owner: teacher,
      outsiders: [quiz.students["bo"]],
      () => teacher.post_call(Server.marking.give(pile, 2)),
      () => teacher.post_call(Server.marking.give(pile, 0)),
    )
    pry(quiz.students["bo"], quiz.room, quiz.id)
    sit_another_quiz(quiz.room, quiz.students["bo"])
  })
}

test "a student can't tell the model answers before the release" {
  set_time_limit(20m)
  two_worlds.run(play, worlds => {
    room = classroom()
    (teacher, id, ann) = (room.teacher, room.draft_quiz(), room.enroll("ann"))
    var other = copy plants
    other.questions[0].model_answer = "Argon"
    _ = worlds.secretly(
      owner: teacher,
      outsiders: [ann],
      () => teacher.post_call(Server.drafting.update(id, Edit.of(plants, other))),
    )
    teacher.send(
      Server.stages.open(id, Seen.of(teacher.send(Server.quizzes.overview(id)).content), none)
    )
    hand_in(ann, id, "Argon")
    pry(ann, room, id)
    sit_another_quiz(room, ann)
  })
}

// ## What isn't hidden
// README.md gives these as limits. If one is ever hidden, take it out there too.

test "a total can show the teacher what a student wrote, and so who appealed" {
  play(() => {
    room = classroom()
    (teacher, id, ann) = (room.teacher, room.open_quiz(), room.enroll("ann"))
    hand_in(ann, id, "Air")
    for name in ["bo", "cy", "di"] { hand_in(room.enroll(name), id, "CO2") }
    teacher.send(Server.stages.close(id))
    teacher.send(Server.marking.give(PileId { quiz_id: id, question: 0, wording: "co2" }, 2))
    teacher.send(Server.marking.give_rest_zero(id, 0, ["air"]))
    teacher.send(Server.stages.release(id))
    ann.send(Server.appeals.file(id, 0, Seen.of(0), "It's in the air."))

    appealed = teacher.send(Server.hearings.list(id))[0].pile.points else panic("it's marked")
    book = teacher.send(Server.gradebook.of_quiz(id)) else panic("it's released")
    expect book.grades.filter(it => it.total == appealed).map(it => it.name) == ["ann"]
  })
}
