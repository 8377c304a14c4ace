// A teacher marking the piles of a quiz that has closed. Nothing here knows who wrote what.
import calls { Edit }
import server/backend { User }
import ./access { TaughtQuiz }
import ./mark { Mark, PartKey, PileKey, Points }
import ./matching { Part }
import ./quiz { Question, Quiz, Stage }
import ./rulings { ShownRuling }
import ./stages
import ./state { State }
import ./texts { Comment }

// The page's form of a PileKey.
pub data PileId { quiz_id: Text, question: Int, wording: Text }

pub fn PileId.key(self) -> PileKey { (@quiz_id, @question, @wording) }
pub fn PileId.part(self, wording: Str) -> PartKey { (@quiz_id, @question, wording) }

// The answers in a pile that have one wording. After a reopening, a joined pile may have a part
// with none, which is spelled as its wording.
pub data ShownPart {
  wording: Text,
  size: Int,
  spellings: List<Text>,
  comment: Comment,
  rulings: List<ShownRuling>,
}

// Only a joined pile has several parts. They're in alphabetical order, and `id` is the first's.
pub data ShownPile {
  id: PileId,
  size: Int,
  is_model_answer: Bool,
  points: Points?,
  has_open_appeal: Bool,
  parts: List<ShownPart>,
}

pub fn ShownPile.has_wording(self, wording: Str) -> Bool {
  @parts.any(part => part.wording == wording)
}

// `revision` counts the times that an answer's mark has moved since the release. So it tells
// whether a screen is out of date, even if a mark was changed back, and is small however many piles
// there are.
pub data QuestionPiles { question: Question, piles: List<ShownPile>, blanks: Int, revision: Int }

// There are no questions here until the quiz has closed.
pub data Desk { stage: Stage, questions: List<QuestionPiles> }

export query desk(user: User, db: State, id: Text) -> Desk {
  claim if succeeds {
    every shown in result.questions { is_largest_first(shown.piles) }
  }

  taught = access.taught_quiz(db, user, id)
  Desk { stage: taught.quiz.stage, questions: all_piles(db, taught) }
}

pub fn all_piles(db: State, taught: TaughtQuiz) -> List<QuestionPiles> {
  claim result.size == if taught.quiz.is_closed() { taught.quiz.content.questions.size } else { 0 }
  claim every i, shown in result {
    has_every_pile(db, taught.id, i, shown.piles)
      and every pile in shown.piles { is_true_to(db, taught.id, i, pile) }
  }

  claim every shown in result { is_largest_first(shown.piles) }

  if not taught.quiz.is_closed() { return [] }
  List.filled_by(
    taught.quiz.content.questions.size,
    position => question_piles(db, taught, position),
  )
}

pub fn question_piles(db: State, taught: TaughtQuiz, position: Int) -> QuestionPiles {
  claim every pile in result.piles { is_true_to(db, taught.id, position, pile) }
  claim if taught.quiz.is_closed() { has_every_pile(db, taught.id, position, result.piles) }
  claim is_largest_first(result.piles)

  question = taught.quiz.content.questions[position]
  model_wording = matching.wording_of(matching.without_zero_width_spaces(question.model_answer))
  matched = access.answers_by_wording(db, taught, position)
  firsts = first_parts(db, taught.id, position, matched)
  unsorted = firsts.map(first => shown_pile(db, first, matched, model_wording))
  prove every pile in unsorted { is_true_to(db, taught.id, position, pile) }
  prove if taught.quiz.is_closed() { has_every_pile(db, taught.id, position, unsorted) }
  shown = largest_first(unsorted)
  blanks = db.papers.count_under(taught.id) - shown.sum(pile => pile.size)
  QuestionPiles { question, piles: shown, blanks, revision: shown.sum(moves) }
}

fn moves(pile: ShownPile) -> Int {
  pile.parts.sum(part => part.size * part.rulings.count(ruling => ruling.to != ruling.from))
}

// The first part of each pile that has any of these answers.
fn first_parts(db: State, quiz_id: Str, question: Int, matched: [Part]) -> List<PartKey> {
  claim every first in result {
    any part in matched { db.is_one_pile((quiz_id, question, part.wording), first) }
  }

  claim every part in matched {
    any first in result { db.is_one_pile((quiz_id, question, part.wording), first) }
  }

  Set.of(matched.map(part => db.parts_of((quiz_id, question, part.wording))[0])).into_list()
}

fn largest_first(take shown: List<ShownPile>) -> List<ShownPile> {
  claim is_largest_first(result) and is_permutation(result, shown)

  shown.sort_by(pile => pile.id.wording[..])
  shown.sort_by(pile => -pile.size)
  shown
}

fn shown_pile(db: State, first: PartKey, matched: [Part], model_wording: Str) -> ShownPile {
  claim result.id.key() == first and result.points == db.marks.row(first)?.points()
  claim every wording: Text {
    result.has_wording(wording) == db.is_one_pile(first, (first.0, first.1, wording))
  }

  parts = db.parts_of(first).map(key => {
    mark = db.marks.get(key)
    found = matched.first_where(part => part.wording == key.2)
    ShownPart {
      wording: key.2,
      size: found?.answers.size else 0,
      spellings: found?.spellings() else [key.2],
      comment: mark?.comment else "",
      rulings: (mark?.rulings else []).map(rulings.shown),
    }
  })

  ShownPile {
    id: PileId { quiz_id: first.0, question: first.1, wording: first.2 },
    size: parts.sum(part => part.size),
    is_model_answer: parts.any(part => part.wording == model_wording),
    points: db.marks.get(first)?.points(),
    has_open_appeal: db.has_open_appeal(first),
    parts,
  }
}

// Someone is in this pile, and it's shown with just its wordings and the mark that's saved for it.
pub spec fn is_true_to(db: State, quiz_id: Str, question: Int, pile: ShownPile) -> Bool {
  pile.id.quiz_id == quiz_id
    and pile.id.question == question
    and pile.points == db.marks.row((quiz_id, question, pile.id.wording))?.points()
    and (every wording: Text {
      pile.has_wording(wording)
        == db.is_one_pile((quiz_id, question, pile.id.wording), (quiz_id, question, wording))
    })
    and any student_id: Text, part: PartKey {
      db.wrote(student_id, part) and db.is_one_pile(part, (quiz_id, question, pile.id.wording))
    }
}

pub spec fn has_every_pile(db: State, quiz_id: Str, question: Int, shown: [ShownPile]) -> Bool {
  every student_id: Text, wording: Text {
    if db.wrote(student_id, (quiz_id, question, wording)) {
      any pile in shown {
        db.is_one_pile((quiz_id, question, wording), (quiz_id, question, pile.id.wording))
      }
    }
  }
}

spec fn is_largest_first(shown: [ShownPile]) -> Bool {
  every i in 1..shown.size { shown[i - 1].size >= shown[i].size }
}

export mutation give(user: User, edit db: State, pile: PileId, points: Points) {
  claim every part: PartKey {
    if succeeds and db.is_one_pile(pile.key(), part) { db.marks.row(part)?.points() == points }
  }

  claim every other: PartKey {
    db.is_one_pile(pile.key(), other) or identical(db.marks.row(other), (old db).marks.row(other))
  }

  taught = access.taught_quiz(db, user, pile.quiz_id)
  stages.check_is_marking(taught.quiz)
  check_has_answers(db.parts_of(pile.key()), access.answers_by_wording(db, taught, pile.question))
  check_points(taught.quiz, pile.question, points)
  comment = db.marks.get(pile.key())?.comment else ""
  db.set_mark(pile.key(), Mark { given: points, comment })
}

pub fn check_has_answers(parts: [PartKey], matched: [Part]) {
  if not matched.any(it => parts.any(part => part.2 == it.wording)) {
    fail calls.invalid("Nobody's answer is in that pile any more.")
  }
}

// This is for the long tail of wrong answers. It takes the wordings that the teacher was shown, and
// leaves alone any pile that has appeared or been marked since.
export mutation give_rest_zero(
  user: User,
  edit db: State,
  id: Text,
  question: Int,
  wordings: List<Text>,
) {
  claim only_zeroes(old db, db, id, question, wordings)

  taught = access.taught_quiz(db, user, id)
  stages.check_is_marking(taught.quiz)
  for matched in access.answers_by_wording(db, taught, question) {
    invariant only_zeroes(old db, db, id, question, wordings)
    invariant every a: PartKey, b: PartKey {
      if db.is_one_pile(a, b) and not identical(db.marks.row(a), (old db).marks.row(a)) {
        db.marks.row(b) == Mark { given: 0 }
      }
    }

    pile: PileKey = (id, question, matched.wording)
    parts = db.parts_of(pile)
    if parts.any(part => wordings.has(part.2)) and not parts.any(part => db.marks.has(part)) {
      db.set_mark(pile, Mark { given: 0 })
    }
  }
}

// Each mark that has changed is for one of these piles, which had none, and now has 0.
spec fn only_zeroes(before: State, after: State, id: Str, question: Int, wordings: [Text]) -> Bool {
  every part: PartKey {
    identical(after.marks.row(part), before.marks.row(part))
      or (wordings.any(wording => before.is_one_pile((id, question, wording), part))
        and before.marks.row(part) is none
        and after.marks.row(part) == Mark { given: 0 })
  }
}

export mutation set_comment(
  user: User,
  edit db: State,
  pile: PileId,
  change: Edit<Comment>,
) -> Comment {
  claim every key: PartKey {
    db.marks.row(key)?.points() == (old db).marks.row(key)?.points()
  }

  stages.check_is_marking(access.taught_quiz(db, user, pile.quiz_id).quiz)
  mark = db.marks.get(pile.key()) else fail calls.invalid("Give that pile a mark first.")
  comment = change.over(mark.comment)
  for part in db.parts_of(pile.key()) {
    invariant every key: PartKey {
      db.marks.row(key)?.rulings == (old db).marks.row(key)?.rulings
    }

    invariant every key: PartKey {
      key.0 == pile.quiz_id or identical(db.marks.row(key), (old db).marks.row(key))
    }

    _ = db.marks.update(part, it => { it.comment = comment })
  }

  comment
}

pub fn check_points(quiz: Quiz, question: Int, points: Points) {
  worth = quiz.worth(question)
  if points > worth {
    fail calls.invalid("That question is marked out of {worth}.")
  }
}
