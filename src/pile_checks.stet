// The refusals that marking, joining and ruling share.
import calls
import ./mark { PartKey, PileKey, Points }
import ./matching { Part }
import ./quiz { Quiz }
import ./state { State }

pub fn check_has_answers(parts: [PartKey], matched: [Part]) {
  if not matched.any(it => parts.any(part => part.2 == it.wording)) {
    fail calls.invalid("Nobody's answer is in that pile any more.")
  }
}

pub fn check_points(quiz: Quiz, question: Int, points: Points) {
  worth = quiz.worth(question)
  if points > worth {
    fail calls.invalid("That question is marked out of {worth}.")
  }
}

pub fn check_no_open_appeal(db: State, pile: PileKey) {
  if db.has_open_appeal(pile) {
    fail calls.invalid("This pile has an open appeal. Rule on that first.")
  }
}
