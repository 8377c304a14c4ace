// Proofs that the screens agree with each other, and with what the mutations do. Nothing calls
// these. Each calls the exports themselves, so read its body to see what's proved.
import server/backend { User }
import ./access
import ./marking
import ./stages
import ./state { State }

// `State.rules` keeps this true: each paper has one answer for each question.
spec fn do_papers_fit(db: State, id: Str) -> Bool {
  every student_id: Text {
    if db.paper(id, student_id) is some(paper) {
      db.quizzes.row(id)?.content.questions.size == paper.answers.size
    }
  }
}

// A quiz that's being marked can be released just when every pile on the teacher's desk has a mark.
pub fn release_needs_just_the_desk(teacher: User, edit db: State, id: Text) -> ProofOnly<Bool>
    fails nothing {
  proved require do_papers_fit(db, id)
  claim result

  desk = marking.desk(teacher, db, id) catch _ { return proof_only(true) }
  if desk.stage != :marking { return proof_only(true) }
  spec is_done = every shown in desk.questions {
    every pile in shown.piles { pile.points is not none }
  }

  prove if is_done { is_everyone_marked(db, id) }
  prove if is_everyone_marked(db, id) { is_done }
  proof release_checks_everyone(db, id)
  stages.release(teacher, edit db, id) catch _ { return proof_only(not is_done) }
  proof_only(is_done)
}

spec fn is_everyone_marked(db: State, id: Str) -> Bool {
  every student_id: Text, question: Int, wording: Text {
    if db.is_in_pile(student_id, (id, question, wording)) {
      db.marks.row((id, question, wording)) is not none
    }
  }
}

proof fn release_checks_everyone(db: State, id: Text) {
  claim if access.is_fully_marked(db.papers, db.marks, id) returns true {
    is_everyone_marked(db, id)
  }

  claim if access.is_fully_marked(db.papers, db.marks, id) returns false {
    not is_everyone_marked(db, id)
  }
}
