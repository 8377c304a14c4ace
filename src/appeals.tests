import tasks
import test_tabs { css }
import server/scenarios { wait }
import ./main { play }
import ./samples { marked_plants, released_plants }
import ./school { is_refusal }

with scenarios

test "a student appeals, and another in the pile learns only that an appeal is open"
    with test_tabs {
  play(() => {
    quiz = released_plants()
    (bo, cy) = (quiz.open_paper("bo"), quiz.open_paper("cy"))
    why = "In a sentence, why does it deserve more?"
    expect not bo.is_visible("Appeal question 2")
    cy.click("Appeal question 1")
    cy.type(why, "It's the same thing.")

    bo.click("Appeal question 1")
    bo.type(why, " ")
    bo.click("Send appeal")
    expect bo.is_visible("Give a reason, in up to 300 characters.")
    bo.type(why, "That's its formula.")
    bo.click("Send appeal")
    expect bo.is_visible("Your appeal is with your teacher.")
      and bo.is_visible("That's its formula.")

    wait(2s)
    cy.click("Send appeal")
    expect cy.has_text(css("dialog"), "An appeal for that answer is already open.")
    cy.click("Cancel")
    expect cy.has_text(css(".alert"), "An appeal for this answer is open.")
    expect not cy.is_visible("Appeal question 1") and cy.is_visible("Appeal question 2")
    expect not cy.received_text().contains("formula")
  })
}

test "of three students in a pile who appeal at once, exactly one succeeds" {
  play(() => {
    simulate(only: [], () => {
      quiz = released_plants()
      pile = ["bo", "cy", "di"]
      replies = tasks.map_index(
        3,
        i => quiz.students[pile[i]].post_call(
          Server.appeals.file(quiz.id, 0, Seen.of(1), "Please")
        ),
      )
      expect replies.map(reply => reply.status()).sorted() == [200, 400, 400]
    })
  })
}

test "nobody appeals full marks, a blank, a mark that they haven't seen, or twice" {
  play(() => {
    quiz = released_plants()
    expect quiz.appeal("ann", "More") fails e and e.message.contains("full marks")
    for question in [1, 2, -1] {
      expect quiz.students["di"].send(
        Server.appeals.file(quiz.id, question, Seen.of(0), "More")
      ) fails e and e.message.contains("blank")
    }

    expect quiz.students["bo"].send(Server.appeals.file(quiz.id, 0, Seen.of(0), "More")) fails e
      and e.code == "changed_elsewhere"
    quiz.appeal("bo", "More")
    expect quiz.appeal("bo", "More") fails e and e.message.contains("already appealed")
  })
}

test "an appeal needs released results, and a paper" {
  play(() => {
    quiz = marked_plants()
    filing = Server.appeals.file(quiz.id, 0, Seen.of(1), "More")
    expect quiz.students["bo"].send(filing) fails e
      and e.message == "You can appeal once the results are out."
    quiz.release()
    expect quiz.room.enroll("ed").send(filing) fails e
      and e.message == "You didn't hand this quiz in."
    expect quiz.tess.send(filing) fails e and is_refusal(e)
  })
}
