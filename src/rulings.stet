// Changing a pile's mark after the release. Everyone in the pile is shown the reason.
import calls { Seen }
import server/backend { Tx, User }
import ./access
import ./mark { Cause, Points, Ruling }
import ./marking { PileId }
import ./state { State }
import ./texts { Reason }

pub data ShownRuling { cause: Cause, from: Int, to: Int, reason: Text, at: Moment }

pub fn shown(ruling: Ruling) -> ShownRuling {
  Ruling { cause, from, to, reason, at } = ruling
  ShownRuling { cause, from, to, reason, at }
}

// Every ruling is there, in order and unchanged.
pub spec fn are_shown(saved: [Ruling], sent: [ShownRuling]) -> Bool {
  sent.size == saved.size and every i, it in sent {
    it.cause == saved[i].cause
      and it.from == saved[i].from
      and it.to == saved[i].to
      and it.reason == saved[i].reason
      and it.at == saved[i].at
  }
}

// This is for a teacher's own mistake. `seen` is the mark that they mean to change.
export mutation correct(
  user: User,
  edit db: State,
  edit tx: Tx,
  pile: PileId,
  seen: Seen<Int>,
  points: Points,
  reason: Reason,
) {
  quiz = access.taught_quiz(db, user, pile.quiz_id).quiz
  if quiz.stage != :released { fail calls.invalid("The results haven't been released yet.") }
  mark = db.marks.get(pile.key()) else fail calls.not_found("There's no such pile.")
  check_no_open_appeal(db, pile)
  seen.check_unchanged(mark.points())
  marking.check_points(quiz, pile.question, points)
  if points == mark.points() { fail calls.invalid("The pile already has that mark.") }

  ruling = Ruling { cause: :correction, from: mark.points(), to: points, reason, at: tx.now }
  db.rule_on(pile.key(), ruling)
}

pub fn check_no_open_appeal(db: State, pile: PileId) {
  if db.has_open_appeal(pile.key()) {
    fail calls.invalid("This pile has an open appeal. Rule on that first.")
  }
}
