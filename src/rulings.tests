// Corrections and full marks on the server. ruling_screens.tests has the page's side.
import tasks
import server/scenarios { kill, start }
import ./account { signed_in }
import ./appeals
import ./classes
import ./gradebook
import ./main { play }
import ./samples { marked_faulty_quiz, marked_plants, released_faulty_quiz, released_plants }
import ./school { classroom, is_refusal }

with scenarios

test "a correction has to come from the teacher, be in range, and change the mark that they saw" {
  play(() => {
    quiz = released_plants()
    (teacher, pile) = (quiz.tess, quiz.pile("CO2").id)
    for other in [copy quiz.students["bo"], classroom("omar").teacher] {
      expect other.send(Server.rulings.correct(pile, Seen.of(1), 2, "Why")) fails e
        and is_refusal(e)
    }

    expect teacher.send(Server.rulings.correct(pile, Seen.of(1), 3, "Why")) fails e
      and e.message.contains("out of 2")
    expect teacher.send(Server.rulings.correct(pile, Seen.of(1), 1, "Why")) fails e
      and e.message.contains("already has")
    expect teacher.send(Server.rulings.correct(pile, Seen.of(0), 2, "Why")) fails e
      and e.code == "changed_elsewhere"
  })
}

test "there are no rulings before the release" {
  play(() => {
    quiz = marked_plants()
    correcting = Server.rulings.correct(quiz.pile("CO2").id, Seen.of(1), 2, "Why")
    expect quiz.tess.send(correcting) fails e and e.message.contains("haven't been released")
  })
}

// ## Full marks for a question

test "full marks corrects just the answers that rise, each from its own mark" {
  play(() => {
    quiz = released_faulty_quiz()
    untouched = ["ann", "bo", "flo", "hal"]
    (papers, second) = (untouched.map(name => quiz.paper(name)), quiz.desk().questions[1])
    quiz.give_full_marks("Misprint")
    expect quiz.history("cy") == ["correction 1 to 2: Misprint"]
    expect quiz.answer("cy").comment == "Spelling"
    for name in ["di", "ed"] { expect quiz.history(name) == ["correction 0 to 2: Misprint"] }
    expect untouched.map(name => quiz.paper(name)) == papers and quiz.paper("hal").results is none
    expect quiz.desk().questions[1] == second

    book = quiz.tess.send(Server.gradebook.of_quiz(quiz.id)) else panic("it's released")
    expect book.grades.sorted_by(it => it.name[..]).map(it => it.total) == [3, 3, 3, 3, 3, 1, none]
  })
}

test "full marks corrects a joined pile once, and keeps the join and each wording's rulings" {
  play(() => {
    quiz = released_faulty_quiz()
    quiz.join_released(["Pariss", "Lyon"], "Near enough")
    quiz.give_full_marks("Misprint")
    expect quiz.history("di") == ["correction 0 to 1: Near enough", "correction 1 to 2: Misprint"]
    expect quiz.history("cy") == ["correction 1 to 2: Misprint"]
    expect quiz.outline() == ["lyon+pariss 3 2", "paris 2 2"]

    // The reason doesn't spread to those who are joined with them later.
    quiz.join_released(["Paris", "Lyon"])
    expect quiz.history("ann").is_empty()
  })
}

test "a wording that nobody has follows its joined pile, but isn't a pile to raise by itself" {
  play(() => {
    quiz = marked_faulty_quiz()
    quiz.join(["Lyon", "Pariss"], 1)
    quiz.take_late([("di", "Nice"), ("ed", "Nice")])
    quiz.give("Nice", 0)
    quiz.take_late([("di", "Paris"), ("ed", "Paris")])
    quiz.release()
    quiz.give_full_marks("Misprint")
    expect quiz.outline() == ["paris 4 2", "lyon+pariss 1 2"]
    expect quiz.history("cy") == ["correction 1 to 2: Misprint"]
    expect quiz.give_full_marks("Again") fails e and e.message.ends_with("nothing would rise.")
  })
}

test "a removed student's answer rises too, and they see why once they're readmitted" {
  play(() => {
    quiz = released_faulty_quiz()
    cy_id = quiz.room.student_id("cy")
    quiz.tess.send(Server.classes.set_removed(quiz.room.id, cy_id, true))
    quiz.give_full_marks("Misprint")
    quiz.tess.send(Server.classes.set_removed(quiz.room.id, cy_id, false))
    expect quiz.history("cy") == ["correction 1 to 2: Misprint"]
  })
}

test "only its teacher gives full marks, after the release, and for a question that exists" {
  play(() => {
    quiz = marked_faulty_quiz()
    giving = Server.rulings.give_full_marks(quiz.id, 0, quiz.revision(), "Misprint")
    before = quiz.desk().questions
    expect quiz.tess.send(giving) fails e and e.message.contains("haven't been released")
    quiz.release()
    for other in [copy quiz.students["ann"], signed_in("admin")] {
      expect other.send(giving) fails e and is_refusal(e)
    }

    for question in [2, -1] {
      expect quiz.tess.send(
        Server.rulings.give_full_marks(quiz.id, question, Seen.of(0), "Why")
      ) fails e and e.message == "There's no such question."
    }

    expect quiz.desk().questions == before
  })
}

test "full marks waits for an open appeal on that question, and for no other" {
  play(() => {
    quiz = released_faulty_quiz()
    quiz.appeal("cy")
    before = quiz.desk()
    expect quiz.give_full_marks("Misprint") fails e and e.message.ends_with("Rule on that first.")
    expect quiz.desk() == before
    quiz.give_full_marks("Unfair", question: 1)

    quiz.decide("cy", 1, "Misspelt")
    quiz.give_full_marks("Misprint")
    expect quiz.history("cy") == ["appeal 1 to 1: Misspelt", "correction 1 to 2: Misprint"]
  })
}

type Move = lowered | swapped | changed_back | raised_on_appeal | raised_by_join | given_already

test "full marks is refused if a mark on that question has moved since it was seen" {
  play(() => {
    quiz = released_faulty_quiz()
    giving = Server.rulings.give_full_marks(quiz.id, 0, quiz.revision(), "Misprint")
    match each(Move.all) {
      :lowered => quiz.correct("Paris", 1, "Why")
      :swapped => for (answer, points) in [("Paris", 0), ("Lyon", 2)] {
        quiz.correct(answer, points, "Why")
      }
      :changed_back => for points in [2, 0] { quiz.correct("Lyon", points, "Why") }
      :raised_on_appeal => {
        quiz.appeal("di")
        quiz.decide("di", 1, "Why")
      }
      :raised_by_join => quiz.join_released(["Pariss", "Lyon"], "Why")
      :given_already => quiz.give_full_marks("Why")
    }

    before = quiz.desk()
    expect quiz.tess.send(giving) fails e and e.message == changed_since
    expect quiz.desk() == before
  })
}

test "but not for another question's marks, or a ruling, a join or a separation that moved none" {
  play(() => {
    quiz = released_faulty_quiz()
    quiz.correct("Pariss", 0, "Why")
    giving = Server.rulings.give_full_marks(quiz.id, 0, quiz.revision(), "Misprint")
    quiz.give_full_marks("Unfair", question: 1)
    quiz.appeal("di")
    quiz.decide("di", 0, "No")
    quiz.join_released(["Pariss", "Lyon"])
    if each(false, true) { quiz.separate("Lyon") }
    quiz.tess.send(giving)
    expect quiz.piles().all(pile => pile.points == 2)
  })
}

test "of full marks from two devices and an appeal, all sent at once, just one goes through" {
  set_time_limit(5m)
  play(() => {
    quiz = released_faulty_quiz()
    seen = quiz.revision()
    simulate(only: [], () => {
      replies = tasks.map_index(3, i => {
        if i == 2 {
          quiz.students["di"].post_call(Server.appeals.file(quiz.id, 0, Seen.of(0), "It's Lyon."))
        } else {
          quiz.tess.post_call(Server.rulings.give_full_marks(quiz.id, 0, seen, "Reason {i}"))
        }
      })

      expect replies.count(reply => reply.status() == 200) == 1
      expect replies.count(reply => reply.status() is 400 | 409) == 2
      first = replies.find_where(reply => reply.status() == 200) else panic("one went through")
      expect quiz.history("cy")
        == if first == 2 { [] } else { ["correction 1 to 2: Reason {first}"] }
      expect quiz.pile("Lyon").has_open_appeal == (first == 2)
    })
  })
}

test "full marks is saved whole and once, through crashes and a restart" {
  set_time_limit(5m)
  play(() => {
    quiz = released_faulty_quiz()
    giving = Server.rulings.give_full_marks(quiz.id, 0, quiz.revision(), "Misprint")
    same_call = quiz.tess.with_header("idempotency-key", "full marks")
    _ = simulate(() => same_call.post_call(giving))
    same_call.send(giving)
    kill()
    start([])
    expect quiz.history("cy") == ["correction 1 to 2: Misprint"]
    expect quiz.history("di") == ["correction 0 to 2: Misprint"]
  })
}
