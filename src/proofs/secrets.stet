// Each part of a student's screens is the same in two states that look alike to them.
part of secrets

proof fn same_results(a: State, b: State, attended: AttendedQuiz) {
  require look_alike(a, b, attended.student_id) and appeals_once(a, attended.student_id)
  require a.quizzes.row(attended.id)?.stage == attended.quiz.stage
  claim if results.own(a, attended) returns x and results.own(b, attended) returns y {
    identical(x, y)
  }

  prove every part: PartKey, points: Int {
    if may_see_mark(a, attended.student_id, part)
        and appeals.standing(a, attended, part, points) returns x
        and appeals.standing(b, attended, part, points) returns y {
      identical(x, y)
    }
  }

  if results.own(a, attended) returns some(x) and results.own(b, attended) returns some(y) {
    prove x.total == y.total
    prove x.answers.size == y.answers.size
    prove every i, answer in x.answers { identical(answer, y.answers[i]) }
  }
}

proof fn same_summary(a: State, b: State, attended: AttendedQuiz) {
  require look_alike(a, b, attended.student_id) and appeals_once(a, attended.student_id)
  require a.quizzes.row(attended.id)?.stage == attended.quiz.stage
  claim if papers.summarize(a, attended) returns x and papers.summarize(b, attended) returns y {
    identical(x, y)
  }

  same_results(a, b, attended)
}

proof fn same_summaries(a: State, b: State, user: User, class_id: Text) {
  require look_alike(a, b, user.id) and appeals_once(a, user.id)
  claim if home.quizzes_in(a, user, class_id) returns x
      and home.quizzes_in(b, user, class_id) returns y {
    identical(x, y)
  }

  if access.attended_quizzes(a, user, class_id) returns all {
    prove every quiz in all {
      if papers.summarize(a, quiz) returns x and papers.summarize(b, quiz) returns y {
        identical(x, y)
      }
    } by {
      same_summary(a, b, quiz)
    }
  }
}
