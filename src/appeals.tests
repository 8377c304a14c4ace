import tasks
import test_tabs { css }
import server/scenarios { wait }
import ./main { play }
import ./school { closed_quiz, is_refusal, released_quiz }
import ./stages

with scenarios

test "a student appeals, and another in the pile learns only that an appeal is open"
    with test_tabs {
  play(() => {
    quiz = released_quiz()
    (bo, cy) = (quiz.bo.open_tab("/papers/{quiz.id}"), quiz.cy.open_tab("/papers/{quiz.id}"))
    why = "In a sentence, why does it deserve more?"
    expect not bo.is_visible("Appeal question 2")
    cy.click("Appeal question 1")
    cy.type(why, "It's the same thing.")

    bo.click("Appeal question 1")
    bo.type(why, " ")
    bo.click("Send appeal")
    expect bo.is_visible("Give a reason, in up to 300 characters.")
    bo.type(why, "That's its formula.")
    bo.click("Send appeal")
    expect bo.is_visible("Your appeal is with your teacher.")
      and bo.is_visible("That's its formula.")

    wait(2s)
    cy.click("Send appeal")
    expect cy.has_text(css("dialog"), "An appeal for that answer is already open.")
    cy.click("Cancel")
    expect cy.has_text(css(".alert"), "An appeal for this answer is open.")
    expect not cy.is_visible("Appeal question 1") and cy.is_visible("Appeal question 2")
    expect not cy.received_text().contains("formula")
  })
}

test "of three students in a pile who appeal at once, exactly one succeeds" {
  play(() => {
    simulate(only: [], () => {
      quiz = released_quiz()
      pile = [copy quiz.bo, copy quiz.cy, copy quiz.di]
      replies = tasks.map_index(
        3,
        i => pile[i].post_call(Server.appeals.file(quiz.id, 0, Seen.of(1), "Please")),
      )
      expect replies.map(reply => reply.status()).sorted() == [200, 400, 400]
    })
  })
}

test "nobody appeals full marks, a blank, a mark that they haven't seen, or twice" {
  play(() => {
    quiz = released_quiz()
    expect quiz.appeal(quiz.ann, 0, "More") fails e and e.message.contains("full marks")
    for question in [1, 2, -1] {
      expect quiz.di.send(Server.appeals.file(quiz.id, question, Seen.of(0), "More")) fails e
        and e.message.contains("blank")
    }

    expect quiz.bo.send(Server.appeals.file(quiz.id, 0, Seen.of(0), "More")) fails e
      and e.code == "changed_elsewhere"
    quiz.appeal(quiz.bo, 0, "More")
    expect quiz.appeal(quiz.bo, 0, "More") fails e and e.message.contains("already appealed")
  })
}

test "an appeal needs released results, and a paper" {
  play(() => {
    quiz = closed_quiz()
    quiz.mark_all()
    filing = Server.appeals.file(quiz.id, 0, Seen.of(1), "More")
    expect quiz.bo.send(filing) fails e and e.message == "You can appeal once the results are out."
    quiz.room.teacher.send(Server.stages.release(quiz.id))
    expect quiz.room.enroll("ed").send(filing) fails e
      and e.message == "You didn't hand this quiz in."
    expect quiz.room.teacher.send(filing) fails e and is_refusal(e)
  })
}
