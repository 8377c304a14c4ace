// Changing a pile's mark after the release. Everyone in the pile is shown the reason.
import calls { Seen }
import server/backend { Tx, User }
import ./access
import ./mark { PartKey, Points, Ruling }
import ./pile_checks
import ./released_marks { is_raised, is_raised_if_below }
import ./shown_piles { PileId }
import ./stages
import ./state { State }
import ./texts { Reason }

// This is for a teacher's own mistake. `seen` is the mark that they mean to change.
export mutation correct(
  user: User,
  edit db: State,
  edit tx: Tx,
  pile: PileId,
  seen: Seen<Int>,
  points: Points,
  reason: Reason,
) {
  quiz = access.taught_quiz(db, user, pile.quiz_id).quiz
  stages.check_is_released(quiz)
  mark = db.marks.get(pile.key()) else fail calls.not_found("There's no such pile.")
  pile_checks.check_no_open_appeal(db, pile.key())
  seen.check_unchanged(mark.points())
  pile_checks.check_points(quiz, pile.question, points)
  if points == mark.points() { fail calls.invalid("The pile already has that mark.") }

  ruling = Ruling { cause: :correction, from: mark.points(), to: points, reason, at: tx.now }
  released_marks.rule_on(edit db, pile.key(), ruling)
}

// This is for a faulty question. `seen` is the `revision` of its piles that the teacher was shown.
export mutation give_full_marks(
  user: User,
  edit db: State,
  edit tx: Tx,
  id: Text,
  question: Int,
  seen: Seen<Int>,
  reason: Reason,
) {
  claim if fails { identical(db.marks, (old db).marks) }
  claim identical(db.joins, (old db).joins) and identical(db.appeals, (old db).appeals)

  // No mark is lowered or moved on another question, and the reason only goes with a rise.
  claim every part: PartKey {
    identical(db.marks.row(part), (old db).marks.row(part))
      or (part.0 == id
        and part.1 == question
        and (old db).marks.row(part) is some(was)
        and db.marks.row(part) is some(now)
        and is_raised(was, now, reason))
  }

  // No answer is left below the question's worth.
  claim every student_id: Text, wording: Text {
    if succeeds
        and (old db).does_each_pile_agree()
        and (old db).wrote(student_id, (id, question, wording)) {
      (old db).quizzes.row(id) is some(quiz)
        and is_raised_if_below(old db, db, (id, question, wording), quiz.worth(question), reason)
    }
  }

  taught = access.taught_quiz(db, user, id)
  stages.check_is_released(taught.quiz)
  worth = taught.quiz.content.questions.get(question)?.worth
    else fail calls.not_found("There's no such question.")

  current = shown_piles.question_piles(db, taught, question)
  seen.check_unchanged(current.revision, message: changed_since)
  keys = current.piles.map(pile => pile.id.key())
  rising = keys.filter(pile => db.marks.get(pile)?.points() != worth)
  prove every pile in rising { pile.0 == id and pile.1 == question }
  if rising.is_empty() {
    fail calls.invalid("No pile is below full marks, so nothing would rise.")
  }

  if rising.any(pile => db.has_open_appeal(pile)) {
    fail calls.invalid("One of this question's piles has an open appeal. Rule on that first.")
  }

  for done, pile in rising {
    invariant every part: PartKey {
      if rising[..done].any(it => db.is_one_pile(it, part)) {
        is_raised_if_below(old db, db, part, worth, reason)
      } else {
        identical(db.marks.row(part), (old db).marks.row(part))
      }
    }

    released_marks.raise(edit db, pile, worth, reason, tx.now)
  }
}

const changed_since = "This question's marks have changed since you saw them. Look again first."
