// A student's own results. Nothing here depends on anyone else's paper.
import ./access { AttendedQuiz }
import ./appeals { Standing }
import ./mark { Mark, part_key }
import ./matching
import ./quiz { Question }
import ./shown_rulings { ShownRuling }
import ./state { State }

pub data MarkedAnswer {
  question: Question,
  text: Text,
  points: Int,
  comment: Text,
  rulings: List<ShownRuling>,
  standing: Standing?,  // A blank answer has none.
}

pub spec fn MarkedAnswer.shows(self, mark: Mark) -> Bool {
  @points == mark.points()
    and @comment == mark.comment
    and shown_rulings.are_shown(mark.rulings, @rulings)
}

pub data Results { total: Int, full_marks: Int, answers: List<MarkedAnswer> }

pub fn Results.has_changed(self) -> Bool {
  @answers.any(answer => answer.rulings.any(ruling => ruling.to != ruling.from))
}

// Returns none before the release, and for someone who handed nothing in.
pub fn own(db: State, attended: AttendedQuiz) -> Results? {
  claim if attended.quiz.stage != :released { result is none }

  // An answer is shown the mark that's saved under its wording, whoever wrote it.
  claim if result is some(results) {
    every i, answer in results.answers {
      matching.wording_of(answer.text).is_empty()
        or db.marks.row((attended.id, i, matching.wording_of(answer.text)))?.points()
          == answer.points
    }
  }

  // Each question is there, with the student's own answer and all of its pile's rulings.
  spec own_paper = access.own_paper(db, attended)
  claim (result is none) == (attended.quiz.stage != :released or own_paper is none)
  claim if result is some(results) and own_paper is some(handed_in) {
    results.answers.size == attended.quiz.content.questions.size
      and every i, answer in results.answers {
        answer.question == attended.quiz.content.questions[i]
          and answer.text == handed_in.answer(i)
          and answer.shows(db.saved_mark(attended.id, i, answer.text))
      }
  }

  // The total is the sum of the marks that are shown. `State.rules` sees to it that the sizes
  // agree.
  claim if result is some(results) and own_paper?.answers.size == results.answers.size {
    results.total == results.answers.sum(answer => answer.points)
  }

  if attended.quiz.stage != :released { return none }
  paper = try access.own_paper(db, attended)
  Results {
    total: db.total_for(attended.id, paper),
    full_marks: attended.quiz.full_marks(),
    answers: List.filled_by(
      attended.quiz.content.questions.size,
      i => marked_answer(db, attended, i, paper.answer(i)),
    ),
  }
}

fn marked_answer(db: State, attended: AttendedQuiz, position: Int, text: Str) -> MarkedAnswer {
  mark = db.mark_for(attended.id, position, text)
  MarkedAnswer {
    question: attended.quiz.content.questions[position],
    text,
    points: mark.points(),
    comment: mark.comment,
    rulings: mark.rulings.map(shown_rulings.shown),
    standing: part_key(attended.id, position, text)
      .map(part => appeals.standing(db, attended, part, mark.points())),
  }
}
