// A student answering a quiz.
import calls { Edit }
import server/backend { Tx, User }
import server/private_rows { Private }
import ./access { AttendedQuiz }
import ./matching
import ./quiz { Stage }
import ./results { Results }
import ./state { Paper, State }
import ./texts { AnswerText }

pub data Summary {
  key id: Text,
  title: Text,
  stage: Stage,
  deadline: Moment?,
  question_count: Int,
  full_marks: Int,
  handed_in: Moment?,
  total: Int?,
  has_mark_changed: Bool,
}

// A question without its model answer.
pub data Asked { prompt: Text, worth: Int }

pub data Answer { key question: Int, text: AnswerText }
pub data Sheet { answers: List<Answer> }
pub data OwnPaper { summary: Summary, questions: List<Asked>, sheet: Sheet, results: Results? }

pub fn summarize(db: State, attended: AttendedQuiz) -> Summary {
  quiz = attended.quiz
  marked = results.own(db, attended)
  Summary {
    id: attended.id,
    title: quiz.content.title,
    stage: quiz.stage,
    deadline: quiz.deadline,
    question_count: quiz.content.questions.size,
    full_marks: quiz.full_marks(),
    handed_in: access.own_paper(db, attended)?.handed_in,
    total: marked?.total,
    has_mark_changed: marked?.has_changed() else false,
  }
}

export query mine(user: User, db: State, id: Text) -> OwnPaper {
  attended = access.attended_quiz(db, user, id)
  OwnPaper {
    summary: summarize(db, attended),
    questions: attended.quiz.content.questions.map(it => Asked {
      prompt: it.prompt,
      worth: it.worth,
    }),
    sheet: saved_sheet(db, attended),
    results: results.own(db, attended),
  }
}

// The sheet is blank until a paper has been handed in.
fn saved_sheet(db: State, attended: AttendedQuiz) -> Sheet {
  paper = access.own_paper(db, attended)
  count = attended.quiz.content.questions.size
  Sheet {
    answers: List.filled_by(count, question => Answer {
      question,
      text: paper?.answer(question) else "",
    }),
  }
}

// Handing in again replaces the earlier paper.
export mutation hand_in(
  user: User,
  edit db: State,
  edit tx: Tx,
  id: Text,
  change: Edit<Sheet>,
) -> Sheet {
  attended = access.attended_quiz(db, user, id)
  if not attended.quiz.takes_answers(tx.now) {
    fail calls.invalid("This quiz has closed, so these answers weren't handed in.")
  }

  saved = saved_sheet(db, attended)
  sheet = change.over(saved)
  if sheet.answers.map(it => it.question) != saved.answers.map(it => it.question) {
    fail calls.invalid("Those answers don't match this quiz's questions.")
  }

  answers = sheet.answers.map(it => AnswerText(matching.without_zero_width_spaces(it.text)))
  db.papers.put((id, user.id), Private(user.id, Paper { answers, handed_in: tx.now }))
  saved_sheet(db, attended)
}
