import test_tabs { BrowserTab, css }
import server/scenarios { becomes_true, wait }
import ./classes
import ./drafting
import ./home
import ./main { play }
import ./quizzes
import ./school { classroom, hand_in, is_refusal, plants, sheet, today_at }
import ./stages

with scenarios

test "a student hands in, changes an answer, and then waits for the results" with test_tabs {
  play(() => {
    room = classroom()
    (id, _) = (room.open_quiz(), room.enroll("bo"))
    tab = room.enroll("ann").open_tab("/")
    expect tab.texts(css(".badge")) == ["To answer"]
    tab.click("Plants")
    tab.type("Which gas goes in?", "Oxygen")
    tab.press("enter")
    expect tab.is_focused("Which sugar is made?")
    expect tab.is_visible("1 of 2 answered") and tab.is_visible("Not handed in yet")
    tab.click("Hand in")
    expect tab.has_text(css(".status"), "Handed in Mar 1, 2027")
    tab.type("Which gas goes in?", "CO2")
    expect tab.is_visible("Your changes aren't handed in")
    tab.click("Hand in again")

    teacher_tab = room.teacher.open_tab("/quizzes/{id}")
    expect teacher_tab.is_visible("1 of 2 handed in")
    teacher_tab.click("Close and mark")
    expect teacher_tab.has_text(css("dialog"), "1 student hasn't handed in.")
    teacher_tab.click("Close quiz")
    expect becomes_true(5s, () => tab.is_visible("Left blank"))
    expect tab.texts(css(".written")) == ["CO2"]
    expect not tab.received_text().contains("Glucose")
  })
}

test "an answer that loses a zero-width space still shows as handed in" with test_tabs {
  play(() => {
    room = classroom()
    tab = room.enroll("ann").open_tab("/papers/{room.open_quiz()}")
    tab.type("Which gas goes in?", "CO2\u{200b}")
    tab.click("Hand in")
    expect tab.has_text(css(".status"), "Handed in Mar")
      and tab.value("Which gas goes in?") == "CO2"
  })
}

test "an answer that's too long is refused, and stays in its field" with test_tabs {
  play(() => {
    room = classroom()
    (ann, id) = (room.enroll("ann"), room.open_quiz())
    tab = ann.open_tab("/papers/{id}")
    tab.type("Which gas goes in?", "é".repeat(201))
    tab.click("Hand in")
    expect tab.is_visible("Keep the answer to 200 characters.")
    expect tab.value("Which gas goes in?") == "é".repeat(201)
    expect room.teacher.send(Server.quizzes.overview(id)).summary.handed_in == 0

    tab.type("Which gas goes in?", "é".repeat(200))
    tab.click("Hand in")
    expect room.teacher.send(Server.quizzes.overview(id)).summary.handed_in == 1
    expect ann.send(Server.papers.mine(id)).sheet == sheet("é".repeat(200), "")
  })
}

test "a paper that arrives after the quiz has closed is refused, and says so" with test_tabs {
  play(() => {
    room = classroom()
    id = room.open_quiz()
    tab = room.enroll("ann").open_tab("/papers/{id}")
    tab.type("Which gas goes in?", "CO2")
    tab.set_network(:late_request(3s))
    tab.click("Hand in")
    room.teacher.send(Server.stages.close(id))
    wait(5s)
    expect tab.has_text(css("body"), "This quiz has closed, so these answers weren't handed in.")
    expect tab.is_visible("This quiz closed before you handed it in.")
  })
}

test "a paper can't be changed once the deadline has passed" {
  play(() => {
    room = classroom()
    (ann, id) = (room.enroll("ann"), room.open_quiz(deadline: today_at("10:00")))
    hand_in(ann, id, "Oxygen")
    wait(1h)
    expect hand_in(ann, id, "CO2") fails e and e.message.contains("has closed")
    expect ann.send(Server.papers.mine(id)).sheet == sheet("Oxygen", "")
  })
}

test "a second device can't overwrite answers that it hasn't seen, or send the wrong questions" {
  play(() => {
    room = classroom()
    (ann, id) = (room.enroll("ann"), room.open_quiz())
    hand_in(ann, id, "CO2")
    stale = Edit.of(sheet("", ""), sheet("", "Starch"))
    expect ann.send(Server.papers.hand_in(id, stale)) fails e and e.code == "changed_elsewhere"
    backward = Edit.of(sheet("CO2", ""), Sheet { answers: sheet("a", "b").answers.reversed() })
    expect ann.send(Server.papers.hand_in(id, backward)) fails e
      and e.message.contains("don't match")
  })
}

test "students can't see a draft, and only those in the class can answer" {
  play(() => {
    room = classroom()
    (ann, draft_id, id) = (room.enroll("ann"), room.draft_quiz(), room.open_quiz())
    expect ann.send(Server.papers.mine(draft_id)) fails e and is_refusal(e)
    expect ann.send(Server.home.attended())[0].quizzes.map(quiz => quiz.id) == [id]

    room.teacher.send(Server.classes.set_removed(room.id, room.student_id("ann"), true))
    answers = Edit.of(sheet("", ""), sheet("CO2", ""))
    for other in [ann, classroom("omar").enroll("bo"), copy room.teacher] {
      expect other.send(Server.papers.mine(id)) fails e and is_refusal(e)
      expect other.send(Server.papers.hand_in(id, answers)) fails e and is_refusal(e)
    }
  })
}

test "a quiz can't be deleted once someone has handed it in" {
  play(() => {
    room = classroom()
    id = room.open_quiz()
    hand_in(room.enroll("ann"), id, "CO2")
    expect room.teacher.send(Server.drafting.delete(id, calls.Seen.of(plants))) fails e
      and e.message.contains("can't be deleted")
  })
}

test "typing outlasts a reload, and a paper outlasts a lost reply" with test_tabs {
  play(() => {
    room = classroom()
    (ann, id) = (room.enroll("ann"), room.open_quiz())
    tab = ann.open_tab("/papers/{id}")
    tab.type("Which sugar is made?", "Glucose")
    tab.reload()
    expect tab.value("Which sugar is made?") == "Glucose"
    tab.set_network(:lost_reply(1), only: "/_calls/papers/hand_in")
    tab.click("Hand in")
    wait(45s)
    expect tab.has_text(css(".status"), "Handed in Mar")
    expect ann.send(Server.papers.mine(id)).sheet == sheet("", "Glucose")
  })
}

test "a missing paper is counted, unless its student has been removed" with test_tabs {
  play(() => {
    room = classroom()
    (id, bo, _, _) = (room.open_quiz(), room.enroll("bo"), room.enroll("cy"), room.enroll("di"))
    hand_in(room.enroll("ann"), id, "CO2")
    room.teacher.send(Server.classes.set_removed(room.id, room.student_id("di"), true))
    tab = room.teacher.open_tab("/")
    expect tab.texts(css(".badge")) == ["Open · 1 handed in"]
    tab.click("Plants")
    expect tab.is_visible("1 of 3 handed in")
    room.teacher.send(Server.stages.close(id))
    expect bo.open_tab("/").texts(css(".badge")) == ["Not handed in"]
  })
}

test "a removed student's paper doesn't let the quiz close on someone with no warning"
    with test_tabs {
  play(() => {
    room = classroom()
    (id, bo) = (room.open_quiz(), room.enroll("bo"))
    hand_in(room.enroll("ann"), id, "CO2")
    room.teacher.send(Server.classes.set_removed(room.id, room.student_id("ann"), true))
    tab = room.teacher.open_tab("/quizzes/{id}")
    tab.click("Close and mark")
    expect tab.has_text(css("dialog"), "Someone in the class, or someone whom you've removed,")
    tab.click("Cancel")

    hand_in(bo, id, "Air")
    expect becomes_true(5s, () => tab.is_visible("2 of 2 handed in"))
    tab.click("Close and mark")
    expect tab.address() == "/quizzes/{id}/piles"
  })
}

fn closing_question(tab: BrowserTab) -> Text {
  wait(5s)
  tab.click("Close and mark")
  question = tab.texts(css("dialog p")).join(" ")
  tab.click("Cancel")
  question.cut_text(" You can reopen").0
}

test "after a removal, closing says how many haven't handed in at the least" with test_tabs {
  play(() => {
    room = classroom()
    (id, ann, bo, _) = (room.open_quiz(), room.enroll("ann"), room.enroll("bo"), room.enroll("cy"))
    hand_in(if each(true, false) { ann } else { bo }, id, "CO2")
    tab = room.teacher.open_tab("/quizzes/{id}")
    expect closing_question(tab) == "2 students haven't handed in."
    room.teacher.send(Server.classes.set_removed(room.id, room.student_id("ann"), true))
    expect closing_question(tab) == "At least 1 student hasn't handed in."
  })
}

// Each is a choice of who has handed in, out of four students.
const choices: List<List<Bool>> =
  List.filled_by(16, bits => List.filled_by(4, student => (bits >> student) & 1 == 1))

// What's expected depends only on how many handed in, so it can't give away who did.
test "closing gives an exact count just when it would be right whoever had handed in"
    with test_tabs {
  set_time_limit(2m)
  has_handed_in = choices[each(0..15)]  // In the last, everyone has, and nothing is asked.
  alike = choices.filter(other => other.count(it => it) == has_handed_in.count(it => it))
  play(() => {
    room = classroom()
    (id, names) = (room.open_quiz(), ["ann", "bo", "cy", "di"])
    for i, name in names {
      student = room.enroll(name)
      if has_handed_in[i] { hand_in(student, id, "CO2") }
    }

    tab = room.teacher.open_tab("/quizzes/{id}")
    for removed, name in names {
      possible = alike.map(other => other[removed..].count(it => not it)).sorted()
      count = possible[0].with_noun("student hasn't", "students haven't")
      expect closing_question(tab)
        == if possible[0] == 0 {
          "Someone in the class, or someone whom you've removed, hasn't handed in."
        } else if possible.last() == possible[0] {
          "{count} handed in."
        } else {
          "At least {count} handed in."
        }

      room.teacher.send(Server.classes.set_removed(room.id, room.student_id(name), true))
    }
  })
}

test "typing is still there when a quiz that closed on it is reopened" with test_tabs {
  play(() => {
    room = classroom()
    id = room.open_quiz(deadline: today_at("09:10"))
    tab = room.enroll("ann").open_tab("/papers/{id}")
    tab.type("Which gas goes in?", "CO2")
    wait(10m)
    expect tab.is_visible("This quiz closed before you handed it in.")
    room.teacher.send(Server.stages.reopen(id))
    wait(5s)
    expect tab.value("Which gas goes in?") == "CO2"
  })
}
