// Proofs that the screens agree with each other, and with what the mutations do. Nothing calls
// these. Each calls the exports themselves, so read its body to see what's proved.
import calls { Edit, Seen }
import server/backend { Tx, User }
import ./access
import ./gradebook
import ./hearings
import ./mark { part_key, PileKey, Points }
import ./marking
import ./matching
import ./papers
import ./results { Results }
import ./rulings
import ./shown_piles { PileId }
import ./stages
import ./state { State }
import ./texts { Reason }

// ## Handing in

// What's saved is the sheet that was sent, with each answer under its own question.
pub fn paper_is_saved_as_sent(
  student: User,
  edit db: State,
  edit tx: Tx,
  id: Text,
  shown: papers.Sheet,
  sent: papers.Sheet,
) -> ProofOnly<Bool> fails nothing {
  claim result

  _ = papers.hand_in(student, edit db, edit tx, id, Edit.of(shown, sent)) catch _ {
    return proof_only(true)
  }

  proof_only(
    db.paper(id, student.id) is some(paper) and every i,
    answer in sent.answers {
      paper.answer(i) == matching.without_zero_width_spaces(answer.text)
    },
  )
}

// ## The release

// `State.rules` keeps this true: each paper has one answer for each question.
spec fn do_papers_fit(db: State, id: Str) -> Bool {
  every student_id: Text {
    if db.paper(id, student_id) is some(paper) {
      db.quizzes.row(id)?.content.questions.size == paper.answers.size
    }
  }
}

// A quiz that's being marked can be released just when every pile on the teacher's desk has a mark.
pub fn release_needs_just_the_desk(teacher: User, edit db: State, id: Text) -> ProofOnly<Bool>
    fails nothing {
  proved require do_papers_fit(db, id) and db.does_each_pile_agree()
  claim result

  desk = marking.desk(teacher, db, id) catch _ { return proof_only(true) }
  if desk.stage != :marking { return proof_only(true) }
  spec is_done = every shown in desk.questions {
    every pile in shown.piles { pile.points is not none }
  }

  prove if is_done { is_everyone_marked(db, id) }
  prove if is_everyone_marked(db, id) { is_done }
  proof release_checks_everyone(db, id)
  stages.release(teacher, edit db, id) catch _ { return proof_only(not is_done) }
  proof_only(is_done)
}

spec fn is_everyone_marked(db: State, id: Str) -> Bool {
  every student_id: Text, question: Int, wording: Text {
    if db.wrote(student_id, (id, question, wording)) {
      db.marks.row((id, question, wording)) is not none
    }
  }
}

proof fn release_checks_everyone(db: State, id: Text) {
  claim if access.is_fully_marked(db.papers, db.marks, id) returns true {
    is_everyone_marked(db, id)
  }

  claim if access.is_fully_marked(db.papers, db.marks, id) returns false {
    not is_everyone_marked(db, id)
  }
}

// ## Marks and totals

fn results_of(student: User, db: State, id: Text) -> Results? {
  (papers.mine(student, db, id) catch _ { return none }).results
}

// Two students whose answers match are shown the same mark, comment and rulings.
pub fn matching_answers_agree(ann: User, bo: User, db: State, id: Text, question: Int) -> Bool {
  claim result

  hers = results_of(ann, db, id)?.answers.get(question) else return true
  his = results_of(bo, db, id)?.answers.get(question) else return true
  if matching.wording_of(hers.text) != matching.wording_of(his.text) { return true }
  hers.points == his.points and hers.comment == his.comment and hers.rulings == his.rulings
}

// So are two whose answers have been joined, as far as the mark goes.
pub fn joined_answers_agree(
  ann: User,
  bo: User,
  db: State,
  id: Text,
  question: Int,
) -> ProofOnly<Bool> {
  proved require db.does_each_pile_agree()
  claim result

  hers = results_of(ann, db, id)?.answers.get(question) else return proof_only(true)
  his = results_of(bo, db, id)?.answers.get(question) else return proof_only(true)
  one = part_key(id, question, hers.text) else return proof_only(true)
  other = part_key(id, question, his.text) else return proof_only(true)
  proof_only(not db.is_one_pile(one, other) or hers.points == his.points)
}

// A student's answer has a pile on the teacher's desk, with the mark that the student is shown.
pub fn desk_agrees_with_student(
  teacher: User,
  student: User,
  db: State,
  id: Text,
  question: Int,
) -> Bool fails nothing {
  proved require db.does_each_pile_agree()
  claim result

  desk = marking.desk(teacher, db, id) catch _ { return true }
  answer = results_of(student, db, id)?.answers.get(question) else return true
  wording = matching.wording_of(answer.text)
  if wording.is_empty() { return answer.points == 0 }
  shown = desk.questions.get(question) else return false
  prove db.wrote(student.id, (id, question, wording))
  prove any pile in shown.piles { pile.has_wording(wording) }
  prove every pile in shown.piles {
    if pile.has_wording(wording) {
      pile.points == db.marks.row((id, question, wording))?.points()
    }
  }

  shown.piles.first_where(pile => pile.has_wording(wording))?.points == answer.points
}

// The gradebook lists a student who has results, with the total that they're shown.
pub fn gradebook_agrees_with_student(teacher: User, student: User, db: State, id: Text) -> Bool
    fails nothing {
  claim result

  book = gradebook.of_quiz(teacher, db, id) catch _ { return true }
  paper = papers.mine(student, db, id) catch _ { return true }
  total = paper.results?.total else return true
  grades = book?.grades else return false
  paper.summary.total == total
    and grades.any(grade => grade.id == student.id)
    and grades.all(grade => grade.id != student.id or grade.total == total)
}

// ## Rulings

// A student in the pile is shown the new mark and the reason. Any other answer's mark is unchanged.
spec fn is_told(
  db: State,
  before: Results?,
  after: Results?,
  id: Str,
  pile: PileKey,
  points: Int,
  reason: Str,
) -> Bool {
  was = before else return true
  now = after else return false
  now.answers.size == was.answers.size and every i, answer in now.answers {
    if db.is_one_pile(pile, (id, i, matching.wording_of(answer.text)))
        and not matching.wording_of(answer.text).is_empty() {
      answer.points == points
        and answer.rulings.size == was.answers[i].rulings.size + 1
        and answer.rulings.last() is some(ruling)
        and ruling.from == was.answers[i].points
        and ruling.to == points
        and ruling.reason == reason
    } else {
      answer.points == was.answers[i].points and answer.rulings.size == was.answers[i].rulings.size
    }
  }
}

pub fn appeal_reaches_just_its_pile(
  teacher: User,
  student: User,
  edit db: State,
  edit tx: Tx,
  id: Text,
  appeal_id: Text,
  points: Points,
  reason: Reason,
) -> ProofOnly<Bool> fails nothing {
  claim result

  pile: PileKey = db.appeals.get(appeal_id)?.part else return proof_only(true)
  before = results_of(student, db, id)
  hearings.decide(teacher, edit db, edit tx, appeal_id, points, reason) catch _ {
    return proof_only(true)
  }

  after = results_of(student, db, id)
  proof_only(is_told(db, before, after, id, pile, points, reason))
}

pub fn correction_reaches_just_its_pile(
  teacher: User,
  student: User,
  edit db: State,
  edit tx: Tx,
  id: Text,
  pile: PileId,
  seen: Seen<Int>,
  points: Points,
  reason: Reason,
) -> ProofOnly<Bool> fails nothing {
  claim result

  before = results_of(student, db, id)
  rulings.correct(teacher, edit db, edit tx, pile, seen, points, reason) catch _ {
    return proof_only(true)
  }

  after = results_of(student, db, id)
  proof_only(is_told(db, before, after, id, pile.key(), points, reason))
}

// A student whose answer was below the question's worth is shown one more correction, up to it and
// with the reason. Any other answer keeps its mark, and is shown no new ruling.
pub fn full_marks_reaches_just_those_below(
  teacher: User,
  student: User,
  edit db: State,
  edit tx: Tx,
  id: Text,
  question: Int,
  seen: Seen<Int>,
  reason: Reason,
  position: Int,
) -> ProofOnly<Bool> fails nothing {
  proved require db.does_each_pile_agree()
  claim result

  was = results_of(student, db, id)?.answers.get(position) else return proof_only(true)
  rulings.give_full_marks(teacher, edit db, edit tx, id, question, seen, reason) catch _ {
    return proof_only(true)
  }

  now = results_of(student, db, id)?.answers.get(position) else return proof_only(false)
  is_blank = matching.wording_of(was.text).is_empty()
  if position != question or is_blank or was.points >= was.question.worth {
    return proof_only(
      now.points == was.points and now.comment == was.comment and now.rulings == was.rulings
    )
  }

  proof_only(
    now.points == was.question.worth
      and now.comment == was.comment
      and now.rulings.size == was.rulings.size + 1
      and (every i, earlier in was.rulings { now.rulings[i] == earlier })
      and now.rulings.last() is some(ruling)
      and ruling.cause == :correction
      and ruling.from == was.points
      and ruling.to == now.points
      and ruling.reason == reason
  )
}
