// A released quiz's results, for its teacher. Names go with totals, and never with answers.
import fields
import server/backend { User }
import ./access
import ./classes
import ./shown_piles
import ./state { State }

// `total` is none for someone who handed nothing in.
pub data Grade { id: Text, name: Text, email: Text, total: Int? }

pub Grade is fields.Fields

// These are summed over all the papers.
pub data QuestionTally { prompt: Text, earned: Int, possible: Int }

pub data Gradebook {
  title: Text,
  full_marks: Int,
  grades: List<Grade>,
  questions: List<QuestionTally>,
}

// Returns none before the release.
export query of_quiz(user: User, db: State, id: Text) -> Gradebook? {
  taught = access.taught_quiz(db, user, id)
  if taught.quiz.stage != :released { return none }
  Gradebook {
    title: taught.quiz.content.title,
    full_marks: taught.quiz.full_marks(),
    grades: grades(db, taught),
    questions: shown_piles.all_piles(db, taught).map(marked => QuestionTally {
      prompt: marked.question.prompt,
      earned: marked.piles.sum(
        pile => pile.size * (pile.points else panic("it has been released"))
      ),
      possible: marked.question.worth * db.papers.count_under(id),
    }),
  }
}

// Someone who has been removed from the class is only listed if they handed in.
fn grades(db: State, taught: access.TaughtQuiz) -> List<Grade> {
  claim every grade in result { grade.total == access.total_of(db, taught, grade.id) }
  claim every student_id: Text {
    if db.attends(student_id, taught.quiz.class_id) {
      any grade in result { grade.id == student_id }
    }
  }

  classes.students_of(db, taught.quiz.class_id).filter_map(student => {
    total = access.total_of(db, taught, student.id)
    if student.is_removed and total is none { return none }
    some(Grade { id: student.id, name: student.name, email: student.email, total })
  })
}
