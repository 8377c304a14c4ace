// A class and its quizzes, on the first screen.
import icons { Icon }
import ../../src/home { AttendedClass, TaughtClass }
import ../../src/papers
import ../../src/quizzes
import ./phrases
import ./quiz_frame

pub view TaughtCard(taught: TaughtClass) {
  <article class="card stack">
    <header class="row">
      <hgroup>
        <h2>{taught.name}</h2>
        <p>
          "{taught.student_count.with_noun("student", "students")} · Code "
          <code>{taught.code}</code>
        </p>
      </hgroup>
      <a
        class="button ghost end"
        href="/classes/{taught.id}"
        aria-label="Students in {taught.name}"
      >
        <Icon name={icons.users}/>"Students"
      </a>
      <a
        class="button"
        href="/classes/{taught.id}/new-quiz"
        aria-label="New quiz for {taught.name}"
      >
        <Icon name={icons.plus}/>"New quiz"
      </a>
    </header>
    if taught.quizzes.is_empty() {
      <p class="muted">"No quizzes yet. Write one while your students join."</p>
    } else {
      <ul class="list">
        for quiz in taught.quizzes { <TaughtQuizRow quiz={quiz}/> }
      </ul>
    }
  </article>
}

view TaughtQuizRow(quiz: quizzes.Summary) {
  <li>
    <div>
      <a href={quiz_frame.link_to(quiz)}>{quiz.title}</a>
      <small>{phrases.quiz_size(quiz.question_count, quiz.full_marks)}</small>
    </div>
    match quiz.stage {
      :draft => <span class="badge">"Draft"</span>
      :open => <span class="badge primary">"Open · {quiz.handed_in} handed in"</span>
      :marking if quiz.progress.unmarked == 0 => <span class="badge warning">
        "Ready to release"
      </span>
      :marking => <span class="badge warning">
        "{quiz.progress.unmarked.with_noun("pile", "piles")} to mark"
      </span>
      :released if quiz.open_appeals > 0 => <span class="badge warning">
        "{quiz.open_appeals.with_noun("appeal", "appeals")} waiting"
      </span>
      :released => <span class="badge success">"Released"</span>
    }
  </li>
}

pub view AttendedCard(attended: AttendedClass) {
  <article class="card stack">
    <hgroup><h2>{attended.name}</h2><p>"Taught by {attended.teacher}"</p></hgroup>
    if attended.quizzes.is_empty() {
      <p class="muted">"Quizzes will appear here as your teacher opens them."</p>
    } else {
      <ul class="list">
        for quiz in attended.quizzes { <AttendedQuizRow quiz={quiz}/> }
      </ul>
    }
  </article>
}

view AttendedQuizRow(quiz: papers.Summary) {
  <li>
    <div>
      <a href="/papers/{quiz.id}">{quiz.title}</a>
      <small>
        {phrases.quiz_size(quiz.question_count, quiz.full_marks)}
        if quiz.deadline is not none { " · {phrases.open_until(quiz.deadline)}" }
      </small>
    </div>
    if quiz.has_mark_changed { <span class="badge primary">"Mark changed"</span> }
    match (quiz.stage, quiz.handed_in) {
      (:open, none) => <span class="badge primary">"To answer"</span>
      (:open, _) => <span class="badge success">"Handed in"</span>
      (_, none) => <span class="badge">"Not handed in"</span>
      _ if quiz.total is some(total) => <span class="total">"{total} / {quiz.full_marks}"</span>
      else => <span class="badge">"Being marked"</span>
    }
  </li>
}
