// A teacher marking the piles of a quiz that has closed. Nothing here knows who wrote what.
import calls { Edit }
import server/backend { User }
import ./access
import ./mark { Mark, PartKey, PileKey, Points }
import ./pile_checks
import ./quiz { Stage }
import ./shown_piles { PileId, QuestionPiles }
import ./stages
import ./state { State }
import ./texts { Comment }

// There are no questions here until the quiz has closed.
pub data Desk { stage: Stage, questions: List<QuestionPiles> }

export query desk(user: User, db: State, id: Text) -> Desk {
  claim if succeeds {
    every shown in result.questions { shown_piles.is_largest_first(shown.piles) }
  }

  taught = access.taught_quiz(db, user, id)
  Desk { stage: taught.quiz.stage, questions: shown_piles.all_piles(db, taught) }
}

export mutation give(user: User, edit db: State, pile: PileId, points: Points) {
  claim every part: PartKey {
    if succeeds and db.is_one_pile(pile.key(), part) { db.marks.row(part)?.points() == points }
  }

  claim every other: PartKey {
    db.is_one_pile(pile.key(), other) or identical(db.marks.row(other), (old db).marks.row(other))
  }

  taught = access.taught_quiz(db, user, pile.quiz_id)
  stages.check_is_marking(taught.quiz)
  pile_checks.check_has_answers(
    db.parts_of(pile.key()),
    access.answers_by_wording(db, taught, pile.question),
  )
  pile_checks.check_points(taught.quiz, pile.question, points)
  comment = db.marks.get(pile.key())?.comment else ""
  db.set_mark(pile.key(), Mark { given: points, comment })
}

// This is for the long tail of wrong answers. It takes the wordings that the teacher was shown, and
// leaves alone any pile that has appeared or been marked since.
export mutation give_rest_zero(
  user: User,
  edit db: State,
  id: Text,
  question: Int,
  wordings: List<Text>,
) {
  claim only_zeroes(old db, db, id, question, wordings)

  taught = access.taught_quiz(db, user, id)
  stages.check_is_marking(taught.quiz)
  for matched in access.answers_by_wording(db, taught, question) {
    invariant only_zeroes(old db, db, id, question, wordings)
    invariant every a: PartKey, b: PartKey {
      if db.is_one_pile(a, b) and not identical(db.marks.row(a), (old db).marks.row(a)) {
        db.marks.row(b) == Mark { given: 0 }
      }
    }

    pile: PileKey = (id, question, matched.wording)
    parts = db.parts_of(pile)
    if parts.any(part => wordings.has(part.2)) and not parts.any(part => db.marks.has(part)) {
      db.set_mark(pile, Mark { given: 0 })
    }
  }
}

// Each mark that has changed is for one of these piles, which had none, and now has 0.
spec fn only_zeroes(before: State, after: State, id: Str, question: Int, wordings: [Text]) -> Bool {
  every part: PartKey {
    identical(after.marks.row(part), before.marks.row(part))
      or (wordings.any(wording => before.is_one_pile((id, question, wording), part))
        and before.marks.row(part) is none
        and after.marks.row(part) == Mark { given: 0 })
  }
}

export mutation set_comment(
  user: User,
  edit db: State,
  pile: PileId,
  change: Edit<Comment>,
) -> Comment {
  claim every key: PartKey {
    db.marks.row(key)?.points() == (old db).marks.row(key)?.points()
  }

  stages.check_is_marking(access.taught_quiz(db, user, pile.quiz_id).quiz)
  mark = db.marks.get(pile.key()) else fail calls.invalid("Give that pile a mark first.")
  comment = change.over(mark.comment)
  for part in db.parts_of(pile.key()) {
    invariant every key: PartKey {
      db.marks.row(key)?.rulings == (old db).marks.row(key)?.rulings
    }

    invariant every key: PartKey {
      key.0 == pile.quiz_id or identical(db.marks.row(key), (old db).marks.row(key))
    }

    _ = db.marks.update(part, it => { it.comment = comment })
  }

  comment
}
