import test_tabs { css }
import server/scenarios
import ./account { signed_in }
import ./capitals { as_seen, closed_capitals }
import ./main { play }
import ./school { hand_in, is_refusal }

with scenarios

// ## Before the release

test "a joined pile has the sum of the sizes, every spelling, and any part's model answer"
    with test_tabs {
  play(() => {
    quiz = closed_capitals(model_answer: "pariss")
    quiz.take_late([("hal", "PARIS")])
    quiz.join(["Pariss", "Paris.", "Paris"])
    desk = quiz.tess.open_tab("/quizzes/{quiz.id}/piles")
    expect desk.texts(css(".sheets")) == ["5", "3"] and desk.is_visible("0 of 2 piles marked")
    expect desk.texts(css(".pile .written")) == ["Paris", "Paris.", "Pariss", "Lyon"]
    expect desk.is_visible("Also typed as “PARIS”")
    expect quiz.piles().map(pile => pile.is_model_answer) == [true, false]
  })
}

test "among piles of its size, a joined pile is placed by its alphabetically first wording" {
  play(() => {
    quiz = closed_capitals()
    quiz.take_late([("di", "Aris")])
    quiz.join(["Paris", "Aris"])
    expect quiz.desk() == ["aris+paris 3 -", "lyon 3 -", "paris. 1 -"]
  })
}

test "a join takes the mark and the comment that the piles agree on, and otherwise one of theirs" {
  play(() => {
    quiz = closed_capitals()
    quiz.give("Paris", 2, "Good")
    quiz.give("Pariss", 1, "Spelling")
    quiz.give("Lyon", 1, " ")
    quiz.join(["Paris.", "Paris"])
    expect quiz.pile("Paris.").points == 2 and quiz.comments("Paris") == ["Good", "Good"]

    (both, before) = (["Paris", "Pariss"], quiz.piles())
    for points in [none, some(0)] {
      expect quiz.join(both, points, "Good") fails e
        and e.message == "Choose one of those piles' marks."
    }

    for comment in [none, some(Text("Other"))] {
      expect quiz.join(both, 1, comment) fails e
        and e.message == "Choose one of those piles' comments."
    }

    expect quiz.piles() == before
    quiz.join(both, 1, "Good")
    quiz.join(["Lyon", "Paris"])
    expect quiz.desk() == ["lyon+paris+paris.+pariss 7 1"]
    expect quiz.comments("Lyon") == List.filled(4, "Good")
  })
}

test "a join stays with its wordings through a reopening, even while nobody has one" {
  play(() => {
    quiz = closed_capitals()
    quiz.join(["Paris", "Paris."])
    quiz.give("Paris", 2)
    quiz.take_late([("ann", "Lyon"), ("bo", "Lyon")])
    expect quiz.desk() == ["lyon 5 -", "paris+paris. 1 2", "pariss 1 -"]
    quiz.give("Paris.", 1, "Nearly")
    quiz.take_late([("hal", "PARIS")])
    expect quiz.desk() == ["lyon 5 -", "paris+paris. 2 1", "pariss 1 -"]
    expect quiz.comments("Paris") == ["Nearly", "Nearly"]

    // The whole pile empties, and comes back.
    seen = quiz.pick(["Paris", "Pariss"])
    quiz.take_late([("hal", ""), ("cy", "")])
    expect quiz.desk() == ["lyon 5 -", "pariss 1 -"]
    expect quiz.tess.send(Server.joins.before_release(quiz.id, seen, none, none)) fails e
      and e.message.starts_with("Nobody's answer")
    quiz.take_late([("ann", "paris.")])
    expect quiz.desk() == ["lyon 4 -", "paris+paris. 1 1", "pariss 1 -"]
  })
}

test "giving the rest 0 marks all of a joined pile, though nobody has its first wording" {
  play(() => {
    quiz = closed_capitals()
    quiz.join(["Paris", "Paris."])
    quiz.take_late([("ann", "Lyon"), ("bo", "Lyon")])
    quiz.tess.send(Server.marking.give_rest_zero(quiz.id, 0, quiz.piles().map(it => it.id.wording)))
    expect quiz.desk() == ["lyon 5 0", "paris+paris. 1 0", "pariss 1 0"]
    quiz.tess.send(Server.stages.release(quiz.id))
  })
}

// ## Refusals

test "only its teacher joins a closed quiz's piles, and only different piles of one question" {
  play(() => {
    quiz = closed_capitals()
    joining = Server.joins.before_release(quiz.id, quiz.pick(["Paris", "Paris."]), none, none)
    before = quiz.piles()
    for other in [copy quiz.students["ann"], signed_in("admin")] {
      expect other.send(joining) fails e and is_refusal(e)
    }

    expect quiz.join([]) fails e and e.message == "Pick two or more piles to join."
    expect quiz.join(["Paris"]) fails e and e.message == "Pick two or more piles to join."
    expect quiz.join(["Paris", "Lyon", "Paris"]) fails e and e.message.ends_with("with itself.")
    quiz.tess.send(Server.stages.reopen(quiz.id))
    expect quiz.tess.send(joining) fails e and e.message == "This quiz is open for answers."

    hand_in(quiz.students["hal"], quiz.id, "", "Paris")
    quiz.tess.send(Server.stages.close(quiz.id))
    across = quiz.tess.send(Server.marking.desk(quiz.id)).questions.map(it => as_seen(it.piles[0]))
    expect quiz.tess.send(Server.joins.before_release(quiz.id, Seen.of(across), none, none)) fails e
      and e.message == "Only piles of the same question can be joined."
    expect quiz.piles() == before
  })
}

type Meanwhile = marked | commented | joined

test "a join is refused if a mark, a comment or a join of those piles has changed" {
  play(() => {
    quiz = closed_capitals()
    quiz.give("Paris", 2)
    joining = Server.joins.before_release(quiz.id, quiz.pick(["Paris", "Pariss"]), none, none)
    match each(Meanwhile.all) {
      :marked => quiz.give("Pariss", 1)
      :commented => quiz.give("Paris", 2, "Good")
      :joined => quiz.join([each("Paris", "Pariss"), "Paris."])
    }

    before = quiz.piles()
    expect quiz.tess.send(joining) fails e and e.message == changed_since
    expect quiz.piles() == before
  })
}
