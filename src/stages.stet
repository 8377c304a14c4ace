// Moving a quiz from one stage to the next.
import calls { Edit, Seen }
import server/backend { Now, User }
import server/jobs
import server/saved_state
import ./access
import ./quiz { Content, Quiz }
import ./state { database, State }

// The questions are fixed from here on, so they have to be the ones that the teacher is looking at.
export mutation open(
  user: User,
  now: Now,
  edit db: State,
  id: Text,
  seen: Seen<Content>,
  deadline: Moment?,
) {
  quiz = access.taught_quiz(db, user, id).quiz
  if quiz.stage != :draft { fail calls.invalid("This quiz has already been opened.") }
  seen.check_unchanged(quiz.content)
  check_is_ahead(deadline, now)
  db.quizzes.put(id, Quiz { ..quiz, stage: :open, deadline })
}

pub data Timing { deadline: Moment? }

export mutation move_deadline(
  user: User,
  now: Now,
  edit db: State,
  id: Text,
  change: Edit<Timing>,
) -> Timing {
  quiz = access.taught_quiz(db, user, id).quiz
  if quiz.stage != :open { fail calls.invalid("This quiz isn't open.") }
  Timing { deadline } = change.over(Timing { deadline: quiz.deadline })
  check_is_ahead(deadline, now)
  db.quizzes.put(id, Quiz { ..quiz, deadline })
  Timing { deadline }
}

fn check_is_ahead(deadline: Moment?, now: Moment) {
  if deadline is some(moment) and moment <= now {
    fail calls.invalid("That time has already passed.")
  }
}

export mutation close(user: User, edit db: State, id: Text) {
  quiz = access.taught_quiz(db, user, id).quiz
  if quiz.stage != :open { fail calls.invalid("This quiz isn't open.") }
  db.quizzes.put(id, quiz.closed())
}

export mutation reopen(user: User, edit db: State, id: Text) {
  quiz = access.taught_quiz(db, user, id).quiz
  check_is_marking(quiz)
  db.quizzes.put(id, Quiz { ..quiz, stage: :open })
}

export mutation release(user: User, edit db: State, id: Text) {
  quiz = access.taught_quiz(db, user, id).quiz
  check_is_marking(quiz)
  if not access.is_fully_marked(db.papers, db.marks, id) {
    fail calls.invalid("Every pile needs a mark before the results can be released.")
  }

  db.quizzes.put(id, Quiz { ..quiz, stage: :released })
}

pub fn check_is_marking(quiz: Quiz) {
  match quiz.stage {
    :draft => fail calls.invalid("This quiz hasn't been opened yet.")
    :open => fail calls.invalid("This quiz is open for answers.")
    :marking => {}
    :released => fail calls.invalid("This quiz's results have already been released.")
  }
}

pub fn check_is_released(quiz: Quiz) {
  if quiz.stage != :released { fail calls.invalid("The results haven't been released yet.") }
}

// This runs until the server stops. It may be late, so handing in checks the deadline too.
pub fn close_at_deadlines() {
  jobs.when_due(database, db => db.quizzes.times(it => it.deadline), close_if_overdue)
}

fn close_if_overdue(edit db: State, edit tx: saved_state.Tx, id: Str) {
  if db.quizzes.get(id) is some(quiz) and quiz.is_overdue(tx.now) {
    db.quizzes.put(id, quiz.closed())
  }
}
