// Joining and separating on the server. join_screens.tests has the page's side.
import tasks
import server/scenarios { kill, start }
import ./account { signed_in }
import ./appeals
import ./gradebook
import ./main { play }
import ./samples { closed_capitals, released_capitals }
import ./school { hand_in, is_refusal }
import ./sitting { as_seen }
import ./marking

with scenarios

// ## Before the release

test "among piles of its size, a joined pile is placed by its alphabetically first wording" {
  play(() => {
    quiz = closed_capitals()
    quiz.take_late([("di", "Aris")])
    quiz.join(["Paris", "Aris"])
    expect quiz.outline() == ["aris+paris 3 -", "lyon 3 -", "paris. 1 -"]
  })
}

test "a join takes the mark and the comment that the piles agree on, and otherwise one of theirs" {
  play(() => {
    quiz = closed_capitals()
    quiz.give("Paris", 2, "Good")
    quiz.give("Pariss", 1, "Spelling")
    quiz.give("Lyon", 1, " ")
    quiz.join(["Paris.", "Paris"])
    expect quiz.pile("Paris.").points == 2 and quiz.comments("Paris") == ["Good", "Good"]

    (both, before) = (["Paris", "Pariss"], quiz.piles())
    for points in [none, some(0)] {
      expect quiz.join(both, points, "Good") fails e
        and e.message == "Choose one of those piles' marks."
    }

    for comment in [none, some(Text("Other"))] {
      expect quiz.join(both, 1, comment) fails e
        and e.message == "Choose one of those piles' comments."
    }

    expect quiz.piles() == before
    quiz.join(both, 1, "Good")
    quiz.join(["Lyon", "Paris"])
    expect quiz.outline() == ["lyon+paris+paris.+pariss 7 1"]
    expect quiz.comments("Lyon") == List.filled(4, "Good")
  })
}

test "a join stays with its wordings through a reopening, even while nobody has one" {
  play(() => {
    quiz = closed_capitals()
    quiz.join(["Paris", "Paris."])
    quiz.give("Paris", 2)
    quiz.take_late([("ann", "Lyon"), ("bo", "Lyon")])
    expect quiz.outline() == ["lyon 5 -", "paris+paris. 1 2", "pariss 1 -"]
    quiz.give("Paris.", 1, "Nearly")
    quiz.take_late([("hal", "PARIS")])
    expect quiz.outline() == ["lyon 5 -", "paris+paris. 2 1", "pariss 1 -"]
    expect quiz.comments("Paris") == ["Nearly", "Nearly"]

    // The whole pile empties, and comes back.
    seen = quiz.pick(["Paris", "Pariss"])
    quiz.take_late([("hal", ""), ("cy", "")])
    expect quiz.outline() == ["lyon 5 -", "pariss 1 -"]
    expect quiz.tess.send(Server.joins.before_release(quiz.id, seen, none, none)) fails e
      and e.message.starts_with("Nobody's answer")
    quiz.take_late([("ann", "paris.")])
    expect quiz.outline() == ["lyon 4 -", "paris+paris. 1 1", "pariss 1 -"]
  })
}

test "giving the rest 0 marks all of a joined pile, though nobody has its first wording" {
  play(() => {
    quiz = closed_capitals()
    quiz.join(["Paris", "Paris."])
    quiz.take_late([("ann", "Lyon"), ("bo", "Lyon")])
    quiz.tess.send(Server.marking.give_rest_zero(quiz.id, 0, quiz.piles().map(it => it.id.wording)))
    expect quiz.outline() == ["lyon 5 0", "paris+paris. 1 0", "pariss 1 0"]
    quiz.release()
  })
}

test "the rest of a pile stays joined when its first wording leaves, and joins another" {
  play(() => {
    quiz = closed_capitals()
    quiz.join(["Paris", "Paris.", "Pariss"])
    quiz.separate("Paris")
    quiz.join(["Paris", "Lyon"])
    quiz.give("Paris", 1)
    expect quiz.outline() == ["lyon+paris 5 1", "paris.+pariss 2 -"]
  })
}

// ## After the release

test "a join after the release corrects just the answers that rise, each from its own mark" {
  play(() => {
    quiz = released_capitals()
    (ann, cy) = (quiz.paper("ann"), quiz.paper("cy"))
    expect quiz.join_released(["Paris", "Pariss"]) fails e and e.field == "reason"
    expect quiz.piles().size == 4
    quiz.join_released(["Paris", "Pariss"], "Spelling isn't tested")
    expect quiz.history("di") == ["correction 0 to 2: Spelling isn't tested"]
    expect quiz.answer("di").comment == "Check it"
    expect quiz.paper("ann") == ann and quiz.paper("cy") == cy
    book = quiz.tess.send(Server.gradebook.of_quiz(quiz.id)) else panic("it's released")
    expect book.grades.filter(it => it.total == 2).map(it => it.name).sorted()
      == ["ann", "bo", "di"]

    quiz.correct("Paris.", 1, "Close")
    quiz.join_released(["Lyon", "Pariss", "Paris."], "Any city")
    expect quiz.outline() == ["lyon+paris+paris.+pariss 7 2"]
    expect quiz.history("cy") == ["correction 0 to 1: Close", "correction 1 to 2: Any city"]
    expect quiz.history("ed") == ["correction 0 to 2: Any city"]
    expect quiz.history("di").size == 1 and quiz.paper("ann") == ann
  })
}

test "an open appeal needs equal marks for a join, and is then the whole pile's" {
  play(() => {
    quiz = released_capitals()
    quiz.appeal("cy")
    expect quiz.join_released(["Paris.", "Paris"], each(none, some(Text("Same")))) fails e
      and e.message.ends_with("Rule on that first.")
    quiz.join_released(["Paris.", "Pariss"])
    expect quiz.answer("di").standing == :already_open
    expect quiz.appeal("di") fails e and e.message.contains("already open")
    expect quiz.correct("Pariss", 1, "Close") fails e and e.message.contains("open appeal")
    for answer in ["Paris.", "Pariss"] {
      expect quiz.separate(answer) fails e and e.message.contains("open appeal")
    }

    quiz.decide("cy", 1, "Close enough")
    for name in ["cy", "di"] { expect quiz.history(name) == ["appeal 0 to 1: Close enough"] }
    expect quiz.answer("di").standing == :may_appeal
    expect quiz.answer("cy").standing == :heard("So says cy.")

    quiz.separate(each("Paris.", "Pariss"))
    expect quiz.outline() == ["lyon 3 0", "paris 2 2", "paris. 1 1", "pariss 1 1"]
    expect quiz.appeal("cy") fails e and e.message.contains("already appealed")
    quiz.appeal("di")
  })
}

test "a pile that's under appeal doesn't raise another by being joined to it" {
  play(() => {
    quiz = released_capitals()
    quiz.correct("Paris.", 1, "Close")
    quiz.appeal("cy")
    expect quiz.join_released(["Paris.", "Pariss"], "Same") fails e
      and e.message.ends_with("Rule on that first.")
  })
}

test "of two open appeals one is decided first, and each wording keeps its own rulings" {
  play(() => {
    quiz = released_capitals()
    for name in ["cy", "di"] { quiz.appeal(name) }
    expect quiz.join_released(["Paris.", "Pariss"]) fails e
      and e.message.ends_with("Rule on them first.")
    quiz.decide("di", 0, "Misspelt")
    quiz.join_released(["Paris.", "Pariss"])
    quiz.decide("cy", 2, "It's Paris")
    expect quiz.history("di") == ["appeal 0 to 0: Misspelt", "appeal 0 to 2: It's Paris"]
    expect quiz.history("cy") == ["appeal 0 to 2: It's Paris"] and quiz.answer("cy").comment == ""
    expect quiz.answer("cy").points == 2 and quiz.answer("di").points == 2

    (cy, di) = (quiz.paper("cy"), quiz.paper("di"))
    quiz.separate("Pariss")
    expect quiz.paper("di") == di
    quiz.correct("Pariss", 1, "Too kind")
    expect quiz.answer("di").points == 1 and quiz.paper("cy") == cy
  })
}

// ## Refusals

test "only its teacher joins a closed quiz's piles, and only different piles of one question" {
  play(() => {
    quiz = closed_capitals()
    joining = Server.joins.before_release(quiz.id, quiz.pick(["Paris", "Paris."]), none, none)
    before = quiz.piles()
    for other in [copy quiz.students["ann"], signed_in("admin")] {
      expect other.send(joining) fails e and is_refusal(e)
    }

    expect quiz.join([]) fails e and e.message == "Pick two or more piles to join."
    expect quiz.join(["Paris"]) fails e and e.message == "Pick two or more piles to join."
    expect quiz.join(["Paris", "Lyon", "Paris"]) fails e and e.message.ends_with("with itself.")
    quiz.tess.send(Server.stages.reopen(quiz.id))
    expect quiz.tess.send(joining) fails e and e.message == "This quiz is open for answers."

    hand_in(quiz.students["hal"], quiz.id, "", "Paris")
    quiz.tess.send(Server.stages.close(quiz.id))
    across = quiz.desk().questions.map(it => as_seen(it.piles[0]))
    expect quiz.tess.send(Server.joins.before_release(quiz.id, Seen.of(across), none, none)) fails e
      and e.message == "Only piles of the same question can be joined."
    expect quiz.piles() == before
  })
}

type Meanwhile = marked | commented | joined

test "a join is refused if a mark, a comment or a join of those piles has changed" {
  play(() => {
    quiz = closed_capitals()
    quiz.give("Paris", 2)
    joining = Server.joins.before_release(quiz.id, quiz.pick(["Paris", "Pariss"]), none, none)
    match each(Meanwhile.all) {
      :marked => quiz.give("Pariss", 1)
      :commented => quiz.give("Paris", 2, "Good")
      :joined => quiz.join([each("Paris", "Pariss"), "Paris."])
    }

    before = quiz.piles()
    expect quiz.tess.send(joining) fails e and e.message == changed_since
    expect quiz.piles() == before
  })
}

test "a join from a screen that missed the release doesn't lower a mark" {
  play(() => {
    quiz = closed_capitals()
    quiz.give("Paris", 2)
    quiz.tess.send(Server.marking.give_rest_zero(quiz.id, 0, ["paris.", "pariss", "lyon"]))
    expect quiz.join_released(["Paris", "Lyon"], "Early") fails e
      and e.message.contains("haven't been released")
    quiz.release()
    expect quiz.join(["Paris", "Lyon"], 0) fails e and e.message.contains("already been released")
    expect quiz.answer("ann").points == 2
  })
}

test "only its teacher separates, only a joined wording, and not while the quiz is open" {
  play(() => {
    quiz = closed_capitals()
    quiz.take_late([("hal", "PARIS")])
    expect quiz.separate("PARIS") fails e
      and e.message.starts_with("Only a wording that was joined")
    quiz.join(["Paris", "Paris."])
    (seen, before) = (Seen.of(as_seen(quiz.pile("Paris"))), quiz.piles())
    for wording in ["PARIS", "lyon", ""] {
      expect quiz.tess.send(Server.joins.separate(seen, wording)) fails e and e.kind is :invalid
    }

    separating = Server.joins.separate(seen, "paris.")
    for other in [copy quiz.students["cy"], signed_in("admin")] {
      expect other.send(separating) fails e and is_refusal(e)
    }

    quiz.tess.send(Server.stages.reopen(quiz.id))
    expect quiz.tess.send(separating) fails e and e.message == "This quiz is open for answers."
    quiz.tess.send(Server.stages.close(quiz.id))
    expect quiz.piles() == before
  })
}

test "a separation is refused if the pile's mark, comment or join has changed" {
  play(() => {
    quiz = closed_capitals()
    quiz.give("Paris", 2)
    quiz.join(["Paris", "Pariss"])
    separating = Server.joins.separate(Seen.of(as_seen(quiz.pile("Paris"))), "pariss")
    match each(Meanwhile.all) {
      :marked => quiz.give("Paris", 1)
      :commented => quiz.give("Paris", 2, "Good")
      :joined => quiz.join(["Paris", "Paris."])
    }

    before = quiz.piles()
    expect quiz.tess.send(separating) fails e and e.message == changed_since
    expect quiz.piles() == before
  })
}

// ## At once, and through crashes

test "of a join and two appeals that are sent at once, one is refused" {
  set_time_limit(5m)
  play(() => {
    quiz = released_capitals()
    joining = Server.joins.after_release(quiz.id, quiz.pick(["Paris.", "Pariss"]), none)
    filing = Server.appeals.file(quiz.id, 0, Seen.of(0), "It's Paris.")
    simulate(only: [], () => {
      replies = tasks.map_index(3, i => {
        if i == 2 {
          quiz.tess.post_call(joining)
        } else {
          quiz.students[["cy", "di"][i]].post_call(filing)
        }
      })

      expect replies.map(reply => reply.status()).sorted() == [200, 200, 400]
      appealed = quiz.piles().filter(pile => pile.has_open_appeal).map(pile => pile.size)
      expect if replies[2].status() == 200 { appealed == [2] } else { appealed == [1, 1] }
    })
  })
}

test "a join is saved whole and once, through crashes and a restart" {
  set_time_limit(5m)
  play(() => {
    quiz = released_capitals()
    joining = Server.joins.after_release(quiz.id, quiz.pick(["Paris", "Pariss"]), "Same")
    same_call = quiz.tess.with_header("idempotency-key", "join")
    _ = simulate(() => same_call.post_call(joining))
    same_call.send(joining)
    kill()
    start([])
    expect quiz.outline() == ["lyon 3 0", "paris+pariss 3 2", "paris. 1 0"]
    expect quiz.history("di") == ["correction 0 to 2: Same"]
  })
}
