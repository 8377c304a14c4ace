// Who may see and do what. Queries and mutations get their rows from here, and don't test the user
// themselves. A stranger is told that there's no such thing, so they can't tell what exists.
import calls
import server/backend { User }
import ./quiz { Quiz }
import ./roles { Role }
import ./state { Class, State }

pub fn is_teacher(user: User) -> Bool { user.role >= Role.teacher.rank() }

pub fn check_is_teacher(user: User) {
  if not is_teacher(user) { fail calls.forbidden("That's only for teachers.") }
}

// ## Classes

// Someone who is no longer a teacher loses their classes until they're made one again.
pub fn classes_taught(db: State, user: User) -> List<(Text, Class)> {
  if not is_teacher(user) { return [] }
  db.classes.all_with_key(it => it.teacher, user.id).to_list()
}

pub fn classes_attended(db: State, user: User) -> List<(Text, Class)> {
  keys = db.enrollments.all_with_key(it => it.student, user.id).keys()
  keys.filter_map(((id, _)) => some((copy id, try db.classes.get(id))))
}

pub fn taught_class(db: State, user: User, id: Str) -> Class {
  claim succeeds == (is_teacher(user) and db.teaches(user.id, id))

  check_is_teacher(user)
  if db.classes.get(id) is some(class) and class.teacher_id == user.id { return class }
  fail calls.not_found("That isn't one of your classes.")
}

// ## Quizzes

// A quiz that the caller teaches. Only this module can make one, so the check can't be skipped.
pub check TaughtQuiz { pub readonly id: Text, pub readonly quiz: Quiz }

pub fn taught_quiz(db: State, user: User, id: Str) -> TaughtQuiz {
  claim succeeds
    == (is_teacher(user)
      and db.quizzes.row(id) is some(saved)
      and db.teaches(user.id, saved.class_id))

  check_is_teacher(user)
  if db.quizzes.get(id) is some(quiz) and db.teaches(user.id, quiz.class_id) {
    return TaughtQuiz { id, quiz }
  }

  fail calls.not_found(no_such_quiz)
}

// The newest comes first.
pub fn taught_quizzes(db: State, user: User, class_id: Str) -> List<TaughtQuiz> {
  ids = db.quizzes.all_with_key(it => it.class, class_id).reversed().keys()
  ids.map(id => taught_quiz(db, user, id))
}

const no_such_quiz = "That quiz isn't in any of your classes."
