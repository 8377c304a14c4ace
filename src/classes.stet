// A teacher's classes, and who is in them.
import calls { Edit }
import fields
import server/backend { Tx, User }
import ./access
import ./account
import ./class_codes
import ./state { Class, Enrollment, State }
import ./texts { Title }

pub data Student { key id: Text, name: Text, email: Text, is_removed: Bool }
pub Student is fields.Fields

pub data Roster { name: Title, code: Text, students: List<Student> }

export query roster(user: User, db: State, id: Text) -> Roster {
  class = access.taught_class(db, user, id)
  Roster { name: class.name, code: class.code, students: students_of(db, id) }
}

// This includes those who have been removed.
pub fn students_of(db: State, class_id: Str) -> List<Student> {
  claim every student_id: Text {
    if db.attends(student_id, class_id) {
      any student in result { student.id == student_id and not student.is_removed }
    }
  }

  db.enrollments.all().under(class_id).to_list().map(row => {
    ((_, id), Enrollment { email, is_removed }) = row
    Student { id, name: account.name_of(db, id), email, is_removed }
  })
}

pub fn size_of(db: State, class_id: Str) -> Int {
  db.enrollments.all().under(class_id).values().count(it => not it.is_removed)
}

export mutation add(user: User, edit db: State, edit tx: Tx, name: Title) -> Text {
  access.check_is_teacher(user)
  (id, code) = (tx.new_id(), class_codes.from_id(tx.new_id()))
  db.classes.insert(id, Class { teacher_id: user.id, name, code })
  id
}

export mutation rename(user: User, edit db: State, id: Text, change: Edit<Title>) -> Title {
  class = access.taught_class(db, user, id)
  name = change.over(class.name)
  db.classes.put(id, Class { ..class, name })
  name
}

export mutation replace_code(user: User, edit db: State, edit tx: Tx, id: Text) {
  class = access.taught_class(db, user, id)
  db.classes.put(id, Class { ..class, code: class_codes.from_id(tx.new_id()) })
}

export mutation set_removed(
  user: User,
  edit db: State,
  id: Text,
  student_id: Text,
  is_removed: Bool,
) {
  _ = access.taught_class(db, user, id)
  is_found = db.enrollments.update((id, student_id), it => { it.is_removed = is_removed })
  if not is_found { fail calls.not_found("That student isn't in this class.") }
}
