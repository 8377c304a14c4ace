// Writing a quiz, before any student has seen it.
import calls { Edit, Seen }
import server/backend { Tx, User }
import ./access
import ./quiz { Content, Quiz }
import ./state { State }

export mutation add(
  user: User,
  edit db: State,
  edit tx: Tx,
  class_id: Text,
  content: Content,
) -> Text {
  _ = access.taught_class(db, user, class_id)
  id = tx.new_id()
  db.quizzes.insert(id, Quiz { class_id, content })
  id
}

export mutation update(user: User, edit db: State, id: Text, change: Edit<Content>) -> Content {
  quiz = access.taught_quiz(db, user, id).quiz
  if quiz.stage != :draft {
    fail calls.invalid("This quiz has been opened, so its questions can't be changed.")
  }

  content = change.over(quiz.content)
  db.quizzes.put(id, Quiz { ..quiz, content })
  content
}

export mutation delete(user: User, edit db: State, id: Text, seen: Seen<Content>) {
  seen.check_unchanged(access.taught_quiz(db, user, id).quiz.content)
  if db.papers.count_under(id) > 0 {
    fail calls.invalid("Someone has handed this quiz in, so it can't be deleted.")
  }

  db.quizzes.remove(id)
}
