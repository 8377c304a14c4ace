// Who may see and do what. Queries and mutations get their rows from here, and don't test the user
// themselves. A stranger is told that there's no such thing, so they can't tell what exists.
import calls
import server/backend { User }
import server/private_rows { Private }
import server/saved_state { Tx }
import server/store
import ./appeal { Appeal }
import ./mark { Mark, PartKey, part_key }
import ./matching { Part }
import ./quiz { Quiz }
import ./roles { Role }
import ./state { Class, Paper, PaperKey, State }

pub fn is_teacher(user: User) -> Bool { user.role >= Role.teacher.rank() }

pub fn check_is_teacher(user: User) {
  if not is_teacher(user) { fail calls.forbidden("That's only for teachers.") }
}

// ## Classes

// Someone who is no longer a teacher loses their classes until they're made one again.
pub fn classes_taught(db: State, user: User) -> List<(Text, Class)> {
  if not is_teacher(user) { return [] }
  db.classes.all_with_key(it => it.teacher, user.id).to_list()
}

pub fn classes_attended(db: State, user: User) -> List<(Text, Class)> {
  keys = db.enrollments.all_with_key(it => it.student, user.id).keys()
  keys.filter_map(((id, _)) => some((copy id, try db.classes.get(id))))
}

pub fn taught_class(db: State, user: User, id: Str) -> Class {
  claim succeeds == (is_teacher(user) and db.teaches(user.id, id))

  check_is_teacher(user)
  if db.classes.get(id) is some(class) and class.teacher_id == user.id { return class }
  fail calls.not_found("That isn't one of your classes.")
}

// ## Quizzes

// A quiz that the caller teaches. Only this module can make one, so the check can't be skipped.
pub check TaughtQuiz { pub readonly id: Text, pub readonly quiz: Quiz }

pub fn taught_quiz(db: State, user: User, id: Str) -> TaughtQuiz {
  claim succeeds
    == (is_teacher(user)
      and db.quizzes.row(id) is some(saved)
      and db.teaches(user.id, saved.class_id))

  check_is_teacher(user)
  if db.quizzes.get(id) is some(quiz) and db.teaches(user.id, quiz.class_id) {
    return TaughtQuiz { id, quiz }
  }

  fail calls.not_found(no_such_quiz)
}

// The newest comes first.
pub fn taught_quizzes(db: State, user: User, class_id: Str) -> List<TaughtQuiz> {
  ids = db.quizzes.all_with_key(it => it.class, class_id).reversed().keys()
  ids.map(id => taught_quiz(db, user, id))
}

// A quiz that has been opened in one of the caller's classes.
pub check AttendedQuiz {
  pub readonly id: Text,
  pub readonly quiz: Quiz,
  pub readonly student_id: Text,
}

pub fn attended_quiz(db: State, user: User, id: Str) -> AttendedQuiz {
  claim succeeds
    == (db.quizzes.row(id) is some(saved)
      and saved.stage != :draft
      and db.attends(user.id, saved.class_id))
  claim if succeeds { result.student_id == user.id }

  find_attended(db, user, id) else fail calls.not_found(no_such_quiz)
}

// The newest comes first.
pub fn attended_quizzes(db: State, user: User, class_id: Str) -> List<AttendedQuiz> {
  claim every found in result {
    found.student_id == user.id and db.quizzes.row(found.id) == found.quiz
  }

  ids = db.quizzes.all_with_key(it => it.class, class_id).reversed().keys()
  ids.filter_map(id => find_attended(db, user, id))
}

fn find_attended(db: State, user: User, id: Str) -> AttendedQuiz? {
  quiz = try db.quizzes.get(id)
  if quiz.stage == :draft or not db.attends(user.id, quiz.class_id) { return none }
  AttendedQuiz { id, quiz, student_id: user.id }
}

const no_such_quiz = "That quiz isn't in any of your classes."

// ## Papers
// main.stet lists the functions that can look inside one.

pub fn own_paper(db: State, attended: AttendedQuiz) -> Paper? {
  claim if result is not none {
    db.papers.row((attended.id, attended.student_id))?.owner == attended.student_id
  }

  claim if db.papers.row((attended.id, attended.student_id))?.owner == attended.student_id {
    result is not none and result == db.paper(attended.id, attended.student_id)
  }

  stored = try db.papers.get((attended.id, attended.student_id))
  stored.read(private_rows.read_as(attended.student_id))
}

pub fn did_caller_write(db: State, tx: Tx, part: PartKey) -> Bool {
  (quiz_id, question, _) = part
  stored = db.papers.get((quiz_id, tx.user_id)) else return false
  paper = stored.read(private_rows.read_as(tx.user_id)) else return false
  part_key(quiz_id, question, paper.answer(question)) == part
}

// This tells nothing about the answers.
pub fn fits_quiz(stored: Private<Paper>, quiz: Quiz) -> Bool {
  stored.read(private_rows.read_as(stored.owner))?.answers.size == quiz.content.questions.size
}

// This is all that a teacher sees of the answers. There are none while the quiz is open, when
// watching a pile grow would show what a student had just handed in.
pub fn answers_by_wording(db: State, taught: TaughtQuiz, question: Int) -> List<Part> {
  claim if taught.quiz.stage is :draft | :open { result.is_empty() }
  claim every i in 1..result.size { result[i - 1].answers.size >= result[i].answers.size }

  // Once it has closed, these are just the wordings that someone wrote.
  claim every part in result {
    any student_id: Text { db.wrote(student_id, (taught.id, question, part.wording)) }
  }

  claim every student_id: Text, wording: Text {
    if taught.quiz.is_closed() and db.wrote(student_id, (taught.id, question, wording)) {
      any part in result { part.wording == wording }
    }
  }

  if not taught.quiz.is_closed() { return [] }
  keys = db.papers.all().under(taught.id).keys()
  answers = keys.map(key => answer_at(db, key, question))
  prove every key in keys { key.0 == taught.id }
  prove every student_id: Text {
    if db.paper(taught.id, student_id) is not none { keys.has((taught.id, student_id)) }
  }

  matching.gather(answers)
}

fn answer_at(db: State, key: PaperKey, question: Int) -> Text {
  claim result == (db.paper(key.0, key.1)?.answer(question) else "")

  db.papers.read(key, stored => {
    Text(stored.read(private_rows.read_as(stored.owner))?.answer(question) else "")
  }) else ""
}

// This is the only thing that a teacher learns about one student's paper.
pub fn total_of(db: State, taught: TaughtQuiz, student_id: Str) -> Int? {
  claim if taught.quiz.stage != :released { result is none }

  if taught.quiz.stage != :released { return none }
  stored = try db.papers.get((taught.id, student_id))
  db.total_for(taught.id, try stored.read(private_rows.read_as(student_id)))
}

// This reads every paper of the quiz, but tells nothing about any one of them.
pub fn is_fully_marked(
  papers: store.Table<PaperKey, Private<Paper>>,
  marks: store.Table<PartKey, Mark>,
  quiz_id: Str,
) -> Bool {
  claim result == every student_id: Text {
    if papers.row((quiz_id, student_id)) is some(row) {
      row.read(private_rows.read_as(row.owner)) is some(handed_in)
        and has_every_mark(handed_in, marks, quiz_id)
    }
  }

  papers.all().under(quiz_id).keys().all(key => {
    papers.get(key) is some(stored)
      and stored.read(private_rows.read_as(stored.owner)) is some(paper)
      and is_marked(paper, marks, quiz_id)
  })
}

spec fn has_every_mark(paper: Paper, marks: store.Table<PartKey, Mark>, quiz_id: Str) -> Bool {
  every i, text in paper.answers {
    matching.wording_of(text).is_empty()
      or marks.row((quiz_id, i, matching.wording_of(text))) is not none
  }
}

fn is_marked(paper: Paper, marks: store.Table<PartKey, Mark>, quiz_id: Str) -> Bool {
  claim result == has_every_mark(paper, marks, quiz_id)

  for question, answer in paper.answers {
    if part_key(quiz_id, question, answer) is some(key) and not marks.has(key) { return false }
  }

  true
}

// ## Appeals

pub fn own_appeal(db: State, attended: AttendedQuiz, part: PartKey) -> Appeal? {
  claim if result is some(appeal) { appeal.is_by(attended.student_id) }

  claim if result is some(appeal) {
    appeal.part == part and any id: Text { db.appeals.row(id) == appeal }
  }

  claim every id: Text {
    if db.appeals.row(id) is some(appeal)
        and appeal.part == part
        and appeal.is_by(attended.student_id) {
      result is not none
    }
  }

  ids = db.appeals.all_with_key(it => it.part, part).keys()
  own_id = try ids.first_where(id => db.appeals.get(id)?.is_by(attended.student_id) == true)
  db.appeals.get(own_id)
}

pub fn appeals_of(db: State, taught: TaughtQuiz) -> List<(Text, Appeal)> {
  db.appeals.all_with_key(it => it.quiz, taught.id).to_list()
}

pub fn taught_appeal(db: State, user: User, id: Str) -> (TaughtQuiz, Appeal) {
  check_is_teacher(user)
  appeal = db.appeals.get(id) else fail calls.not_found(no_such_quiz)
  (taught_quiz(db, user, appeal.quiz_id()), appeal)
}
