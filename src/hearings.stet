// A teacher hearing appeals, without knowing who made them.
import calls
import server/backend { Tx, User }
import ./access
import ./mark { Points, Ruling }
import ./pile_checks
import ./quiz { Question }
import ./released_marks
import ./shown_piles { ShownPile }
import ./shown_rulings { ShownRuling }
import ./state { State }
import ./texts { Reason }

pub data Hearing {
  key id: Text,
  question: Question,
  pile: ShownPile,
  argument: Text,
  ruling: ShownRuling?,
}

// The oldest appeal comes first.
export query list(user: User, db: State, id: Text) -> List<Hearing> {
  taught = access.taught_quiz(db, user, id)
  questions = shown_piles.all_piles(db, taught)
  access.appeals_of(db, taught).map(((appeal_id, appeal)) => {
    (_, position, wording) = appeal.part
    Hearing {
      id: appeal_id,
      question: questions[position].question,
      pile: questions[position].piles.first_where(pile => pile.has_wording(wording))
        else panic("an appeal comes from a pile"),
      argument: appeal.argument,
      ruling: appeal.ruling.map(shown_rulings.shown),
    }
  })
}

// To turn an appeal down, `points` is the mark that the pile already has.
export mutation decide(
  user: User,
  edit db: State,
  edit tx: Tx,
  id: Text,
  points: Points,
  reason: Reason,
) {
  (taught, appeal) = access.taught_appeal(db, user, id)
  if not appeal.is_open() { fail calls.invalid("You've already ruled on this appeal.") }
  if taught.quiz.stage != :released { panic("an appeal comes after the release") }
  mark = db.released_mark(appeal.part)
  pile_checks.check_points(taught.quiz, appeal.part.1, points)
  if points < mark.points() { fail calls.invalid("An appeal can't lower a mark.") }

  ruling = Ruling { cause: :appeal, from: mark.points(), to: points, reason, at: tx.now }
  released_marks.rule_on(edit db, appeal.part, ruling)
  db.appeals.put(id, appeal.closed_by(ruling))
}
