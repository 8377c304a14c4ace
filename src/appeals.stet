// A student appealing the mark of their pile.
import calls { Seen }
import server/backend { Tx, User }
import ./access { AttendedQuiz }
import ./appeal { Appeal }
import ./mark { PartKey, part_key }
import ./state { State }
import ./texts { Reason }

// Whether a student may appeal one of their answers, and if not, why. Each text is their own
// argument.
pub type Standing = may_appeal | full_marks | already_open | waiting(Text) | heard(Text)

pub fn standing(db: State, attended: AttendedQuiz, part: PartKey, points: Int) -> Standing {
  if access.own_appeal(db, attended, part) is some(own) {
    return if own.is_open() { :waiting(own.argument) } else { :heard(own.argument) }
  }

  if db.has_open_appeal(part) { return :already_open }
  if points >= attended.quiz.worth(part.1) { :full_marks } else { :may_appeal }
}

table refusal(standing: Standing) -> Str? {
  :may_appeal              => none
  :full_marks              => "That answer already has full marks."
  :already_open            => "An appeal for that answer is already open. Its ruling will count for you too."
  :waiting(_) or :heard(_) => "You've already appealed that answer."
}

// A student has one appeal for each answer, so it's only spent on the mark that they've `seen`.
export mutation file(
  user: User,
  edit db: State,
  edit tx: Tx,
  id: Text,
  question: Int,
  seen: Seen<Int>,
  argument: Reason,
) {
  attended = access.attended_quiz(db, user, id)
  if attended.quiz.stage != :released {
    fail calls.invalid("You can appeal once the results are out.")
  }

  paper = access.own_paper(db, attended) else fail calls.invalid("You didn't hand this quiz in.")
  part = part_key(id, question, paper.answer(question))
    else fail calls.invalid("A blank answer can't be appealed.")

  points = db.mark_for(id, question, paper.answer(question)).points()
  if refusal(standing(db, attended, part, points)) is some(reason) { fail calls.invalid(reason) }
  seen.check_unchanged(points)
  db.appeals.insert(tx.new_id(), Appeal(user.id, part, argument))
}
