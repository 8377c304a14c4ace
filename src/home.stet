// The first screen: the classes that someone teaches or attends, and joining another.
import calls
import server/backend { Tx, User }
import ./access
import ./account
import ./class_codes
import ./classes
import ./papers
import ./quizzes
import ./state { Enrollment, State }

pub data TaughtClass {
  key id: Text,
  name: Text,
  code: Text,
  student_count: Int,
  quizzes: List<quizzes.Summary>,
}

pub data AttendedClass { key id: Text, name: Text, teacher: Text, quizzes: List<papers.Summary> }

export query taught(user: User, db: State) -> List<TaughtClass> {
  access.classes_taught(db, user).map(((id, class)) => TaughtClass {
    id,
    name: class.name,
    code: class.code,
    student_count: classes.size_of(db, id),
    quizzes: access.taught_quizzes(db, user, id).map(quiz => quizzes.summarize(db, quiz)),
  })
}

export query attended(user: User, db: State) -> List<AttendedClass> {
  access.classes_attended(db, user).map(((id, class)) => AttendedClass {
    id,
    name: class.name,
    teacher: account.name_of(db, class.teacher_id),
    quizzes: quizzes_in(db, user, id),
  })
}

pub fn quizzes_in(db: State, user: User, class_id: Str) -> List<papers.Summary> {
  access.attended_quizzes(db, user, class_id).map(quiz => papers.summarize(db, quiz))
}

export mutation join(user: User, edit db: State, edit tx: Tx, code: Text) {
  (class_id, class) = db.classes.find(it => it.code, class_codes.tidy(code))
    else fail calls.invalid("No class has that code. Check it with your teacher.", field: "code")
  if class.teacher_id == user.id { fail calls.invalid("You teach that class.", field: "code") }

  if db.enrollments.get((class_id, user.id))?.is_removed == true {
    fail calls.forbidden("You were removed from that class. Ask its teacher to let you back in.")
  }

  if db.attends(user.id, class_id) {
    fail calls.invalid("You're already in that class.", field: "code")
  }

  email = tx.members.get(user.id)?.name else panic("a user has an account")
  db.enrollments.insert((class_id, user.id), Enrollment { email })
}
