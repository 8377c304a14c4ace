// A closed quiz's piles, as its teacher is shown them. Nothing here knows who wrote what.
import ./access { TaughtQuiz }
import ./mark { PartKey, PileKey, Points }
import ./matching { Part }
import ./quiz { Question }
import ./shown_rulings { ShownRuling }
import ./state { State }
import ./texts { Comment }

// The page's form of a PileKey.
pub data PileId { quiz_id: Text, question: Int, wording: Text }

pub fn PileId.key(self) -> PileKey { (@quiz_id, @question, @wording) }
pub fn PileId.part(self, wording: Str) -> PartKey { (@quiz_id, @question, wording) }

// The answers in a pile that have one wording. After a reopening, a joined pile may have a part
// with none, which is spelled as its wording.
pub data ShownPart {
  wording: Text,
  size: Int,
  spellings: List<Text>,
  comment: Comment,
  rulings: List<ShownRuling>,
}

// Only a joined pile has several parts. They're in alphabetical order, and `id` is the first's.
pub data ShownPile {
  id: PileId,
  size: Int,
  is_model_answer: Bool,
  points: Points?,
  has_open_appeal: Bool,
  parts: List<ShownPart>,
}

pub fn ShownPile.has_wording(self, wording: Str) -> Bool {
  @parts.any(part => part.wording == wording)
}

// `revision` counts the times that an answer's mark has moved since the release. So it tells
// whether a screen is out of date, even if a mark was changed back, and is small however many piles
// there are.
pub data QuestionPiles { question: Question, piles: List<ShownPile>, blanks: Int, revision: Int }

pub fn all_piles(db: State, taught: TaughtQuiz) -> List<QuestionPiles> {
  claim result.size == if taught.quiz.is_closed() { taught.quiz.content.questions.size } else { 0 }
  claim every i, shown in result {
    has_every_pile(db, taught.id, i, shown.piles)
      and every pile in shown.piles { is_true_to(db, taught.id, i, pile) }
  }

  claim every shown in result { is_largest_first(shown.piles) }

  if not taught.quiz.is_closed() { return [] }
  List.filled_by(
    taught.quiz.content.questions.size,
    position => question_piles(db, taught, position),
  )
}

pub fn question_piles(db: State, taught: TaughtQuiz, position: Int) -> QuestionPiles {
  claim every pile in result.piles { is_true_to(db, taught.id, position, pile) }
  claim if taught.quiz.is_closed() { has_every_pile(db, taught.id, position, result.piles) }
  claim is_largest_first(result.piles)

  question = taught.quiz.content.questions[position]
  model_wording = matching.wording_of(matching.without_zero_width_spaces(question.model_answer))
  matched = access.answers_by_wording(db, taught, position)
  firsts = first_parts(db, taught.id, position, matched)
  unsorted = firsts.map(first => shown_pile(db, first, matched, model_wording))
  prove every pile in unsorted { is_true_to(db, taught.id, position, pile) }
  prove if taught.quiz.is_closed() { has_every_pile(db, taught.id, position, unsorted) }
  shown = largest_first(unsorted)
  blanks = db.papers.count_under(taught.id) - shown.sum(pile => pile.size)
  QuestionPiles { question, piles: shown, blanks, revision: shown.sum(moves) }
}

fn moves(pile: ShownPile) -> Int {
  pile.parts.sum(part => part.size * part.rulings.count(ruling => ruling.to != ruling.from))
}

// The first part of each pile that has any of these answers.
fn first_parts(db: State, quiz_id: Str, question: Int, matched: [Part]) -> List<PartKey> {
  claim every first in result {
    any part in matched { db.is_one_pile((quiz_id, question, part.wording), first) }
  }

  claim every part in matched {
    any first in result { db.is_one_pile((quiz_id, question, part.wording), first) }
  }

  Set.of(matched.map(part => db.parts_of((quiz_id, question, part.wording))[0])).into_list()
}

fn largest_first(take shown: List<ShownPile>) -> List<ShownPile> {
  claim is_largest_first(result) and is_permutation(result, shown)

  shown.sort_by(pile => pile.id.wording[..])
  shown.sort_by(pile => -pile.size)
  shown
}

fn shown_pile(db: State, first: PartKey, matched: [Part], model_wording: Str) -> ShownPile {
  claim result.id.key() == first and result.points == db.marks.row(first)?.points()
  claim every wording: Text {
    result.has_wording(wording) == db.is_one_pile(first, (first.0, first.1, wording))
  }

  parts = db.parts_of(first).map(key => {
    mark = db.marks.get(key)
    found = matched.first_where(part => part.wording == key.2)
    ShownPart {
      wording: key.2,
      size: found?.answers.size else 0,
      spellings: found?.spellings() else [key.2],
      comment: mark?.comment else "",
      rulings: (mark?.rulings else []).map(shown_rulings.shown),
    }
  })

  ShownPile {
    id: PileId { quiz_id: first.0, question: first.1, wording: first.2 },
    size: parts.sum(part => part.size),
    is_model_answer: parts.any(part => part.wording == model_wording),
    points: db.marks.get(first)?.points(),
    has_open_appeal: db.has_open_appeal(first),
    parts,
  }
}

// Someone is in this pile, and it's shown with just its wordings and the mark that's saved for it.
pub spec fn is_true_to(db: State, quiz_id: Str, question: Int, pile: ShownPile) -> Bool {
  pile.id.quiz_id == quiz_id
    and pile.id.question == question
    and pile.points == db.marks.row((quiz_id, question, pile.id.wording))?.points()
    and (every wording: Text {
      pile.has_wording(wording)
        == db.is_one_pile((quiz_id, question, pile.id.wording), (quiz_id, question, wording))
    })
    and any student_id: Text, part: PartKey {
      db.wrote(student_id, part) and db.is_one_pile(part, (quiz_id, question, pile.id.wording))
    }
}

pub spec fn has_every_pile(db: State, quiz_id: Str, question: Int, shown: [ShownPile]) -> Bool {
  every student_id: Text, wording: Text {
    if db.wrote(student_id, (quiz_id, question, wording)) {
      any pile in shown {
        db.is_one_pile((quiz_id, question, wording), (quiz_id, question, pile.id.wording))
      }
    }
  }
}

pub spec fn is_largest_first(shown: [ShownPile]) -> Bool {
  every i in 1..shown.size { shown[i - 1].size >= shown[i].size }
}
