import tasks
import test_tabs { css }
import server/scenarios { becomes_true, kill, start, TestClient, wait }
import ./main { play }
import ./samples { released_capitals, released_plants }
import ./school { classroom, is_refusal, plants }
import ./sitting { sit, Sitting }

with scenarios

// Bo has appealed the 1 out of 2 that he shares with Cy and Di. This gives the appeal's id too.
fn appealed_quiz() -> (Sitting, Text) {
  quiz = released_plants()
  quiz.appeal("bo", "That's its formula.")
  id = copy quiz.tess.send(Server.hearings.list(quiz.id))[0].id
  (quiz, id)
}

test "one successful appeal raises the whole pile, and each student sees why" with test_tabs {
  play(() => {
    (quiz, _) = appealed_quiz()
    (cy, tab) = (quiz.open_paper("cy"), quiz.tess.open_tab("/"))
    expect cy.is_visible("You scored 1 out of 5") and tab.is_visible("1 appeal waiting")
    tab.click("Plants")
    expect tab.texts(css(".written")) == ["CO2", "That's its formula."]
    expect tab.texts(css(".sheets")) == ["3"] and tab.texts(css(".score")) == ["1/2"]
    expect tab.texts(css("fieldset label")) == ["Keep at 1", "Raise to 2"]
    tab.click("Raise to 2")
    tab.type("Reason", "A formula is fine.")
    tab.click("Rule on the whole pile")
    expect tab.is_visible("Your ruling has gone to 3 students.")
    expect tab.is_visible("No appeals are waiting.") and tab.count(css("[role=tab] .badge")) == 0

    expect becomes_true(5s, () => cy.is_visible("You scored 2 out of 5"))
    expect cy.is_visible("Raised from 1 to 2 on appeal") and cy.is_visible("A formula is fine.")
    expect quiz.answer("ann").rulings.is_empty()
    tab.click("Results")
    expect tab.texts(css("tbody td:last-child")) == ["3 / 5", "5 / 5", "2 / 5", "2 / 5"]
  })
}

test "after an appeal is turned down, someone else in the pile may try" with test_tabs {
  play(() => {
    (quiz, id) = appealed_quiz()
    quiz.tess.send(Server.hearings.decide(id, 1, "I asked for its name."))
    bo = quiz.students["bo"].open_tab("/")
    expect not bo.is_visible("Mark changed")
    bo.click("Plants")
    expect bo.is_visible("Kept at 1 on appeal") and not bo.is_visible("Appeal question 1")
    expect quiz.appeal("bo", "Again") fails e and e.message.contains("already appealed")

    quiz.appeal("cy", "The book uses it.")
    quiz.appeal("ann", "It's a sugar.", question: 1)
    tab = quiz.tess.open_tab("/quizzes/{quiz.id}/appeals")
    expect tab.texts(css(".argument .written"))
      == ["The book uses it.", "It's a sugar.", "That's its formula."]
    expect tab.texts(css(".prompt"))[1] == "Which sugar is made?"
    expect tab.texts(css(".face .written")) == ["CO2", "Sucrose", "CO2"]
    expect tab.texts(css(".score")) == ["1/2", "1/3", "1/2"]
    expect tab.texts(css("[role=tab] .badge")) == ["2"]
  })
}

test "a correction can take back what an appeal won, and gives no second appeal" with test_tabs {
  play(() => {
    quiz = released_capitals()
    quiz.appeal("ed")
    quiz.decide("ed", 1, "It was once.")
    quiz.correct("Lyon", 0, "Not of France.")
    for name in ["ed", "flo"] {
      tab = quiz.open_paper(name)
      expect tab.texts(css(".ruling strong"))
        == ["Raised from 0 to 1 on appeal", "Corrected from 1 to 0"]
      expect tab.is_visible("Appeal question 1") == (name == "flo")
    }
  })
}

test "an appealed mark can't be lowered, go over the worth, or be corrected meanwhile" {
  play(() => {
    (quiz, id) = appealed_quiz()
    teacher = quiz.tess
    expect teacher.send(Server.hearings.decide(id, 0, "No")) fails e
      and e.message == "An appeal can't lower a mark."
    expect teacher.send(Server.hearings.decide(id, 3, "Yes")) fails e
      and e.message.contains("out of 2")
    expect quiz.correct("CO2", 0, "No") fails e and e.message.contains("open appeal")
  })
}

test "only the quiz's teacher reads or rules on its appeals" {
  play(() => {
    (quiz, id) = appealed_quiz()
    for other in [copy quiz.students["bo"], classroom("omar").teacher] {
      expect other.send(Server.hearings.list(quiz.id)) fails e and is_refusal(e)
      expect other.send(Server.hearings.decide(id, 2, "Yes")) fails e and is_refusal(e)
    }
  })
}

test "of two rulings that are sent at once, one counts" {
  play(() => {
    simulate(only: [], () => {
      (quiz, id) = appealed_quiz()
      replies =
        tasks.map_index(2, i => quiz.tess.post_call(Server.hearings.decide(id, i + 1, "So")))
      expect replies.map(reply => reply.status()).sorted() == [200, 400]
      shown = quiz.answer("di")
      expect shown.rulings.size == 1 and replies[shown.points - 1].status() == 200
    })
  })
}

test "a ruling is made once, whatever the network does" with test_tabs {
  play(() => {
    (quiz, _) = appealed_quiz()
    tab = quiz.tess.open_tab("/quizzes/{quiz.id}/appeals")
    tab.click("Raise to 2")
    tab.type("Reason", "Fine.")
    tab.set_network(
      each(:lost_request(1), :lost_reply(1), :repeat(5s)),
      only: "/_calls/hearings/decide",
    )
    tab.click("Rule on the whole pile")
    wait(45s)
    expect tab.is_visible("No appeals are waiting.")
      and not tab.has_text(css("body"), "already ruled")
    expect quiz.answer("di").rulings.size == 1
  })
}

test "a ruling is saved whole and once, through crashes and a restart" {
  play(() => {
    (quiz, id) = appealed_quiz()
    same_call = quiz.tess.with_header("idempotency-key", "ruling")
    _ = simulate(() => same_call.post_call(Server.hearings.decide(id, 2, "Fine.")))
    same_call.send(Server.hearings.decide(id, 2, "Fine."))
    kill()
    start([])
    shown = quiz.answer("bo")
    expect shown.points == 2
      and shown.rulings.size == 1
      and shown.standing == :heard("That's its formula.")
  })
}

test "the oddest answers can still be marked, released, appealed and ruled on" {
  // The last of these grows threefold when it's normalized.
  odd: List<Text> = ["a\u{0}b", "\u{200e}", "<b>=1+1", "😀".repeat(200), "\u{1d160}".repeat(200)]
  answer = each(odd)
  play(() => {
    quiz = sit(plants, [("ann", [answer, "\u{3000}"])])
    quiz.give(answer, 0)
    quiz.release()
    quiz.appeal("ann")
    quiz.decide("ann", 2, "Fine.")
    expect quiz.answer("ann").points == 2
  })
}
