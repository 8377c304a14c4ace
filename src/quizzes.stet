// A quiz as its teacher sees it.
import server/backend { User }
import ./access { TaughtQuiz }
import ./classes
import ./quiz { Content, Stage }
import ./shown_piles
import ./state { State }

// These are only counted while a quiz is being marked.
pub data Progress { answers: Int = 0, piles: Int = 0, unmarked: Int = 0 }

pub data Summary {
  key id: Text,
  title: Text,
  stage: Stage,
  deadline: Moment?,
  question_count: Int,
  full_marks: Int,
  handed_in: Int,
  not_handed_in: Int,       // at the least
  may_count_removed: Bool,  // whether a removed student's paper may be among those handed in
  may_be_missing: Bool,
  progress: Progress,
  open_appeals: Int,
}

pub data Overview { summary: Summary, class_id: Text, class_name: Text, content: Content }

// The papers are counted without asking whose they are, or removing a student would show whether
// they had handed in. So a removed student's paper can make up for one that's missing.
pub fn summarize(db: State, taught: TaughtQuiz) -> Summary {
  quiz = taught.quiz
  handed_in = db.papers.count_under(taught.id)
  attending = classes.size_of(db, quiz.class_id)
  ever_joined = db.enrollments.count_under(quiz.class_id)
  Summary {
    id: taught.id,
    title: quiz.content.title,
    stage: quiz.stage,
    deadline: quiz.deadline,
    question_count: quiz.content.questions.size,
    full_marks: quiz.full_marks(),
    handed_in,
    not_handed_in: max(attending - handed_in, 0),
    may_count_removed: handed_in > 0 and attending < ever_joined,
    may_be_missing: handed_in < ever_joined,
    progress: if quiz.stage == :marking { progress(db, taught) } else { Progress {} },
    open_appeals: access.appeals_of(db, taught).count(((_, appeal)) => appeal.is_open()),
  }
}

fn progress(db: State, taught: TaughtQuiz) -> Progress {
  all = shown_piles.all_piles(db, taught).flat_map(question => question.piles)
  Progress {
    answers: all.sum(pile => pile.size),
    piles: all.size,
    unmarked: all.count(pile => pile.points is none),
  }
}

export query overview(user: User, db: State, id: Text) -> Overview {
  taught = access.taught_quiz(db, user, id)
  Overview {
    summary: summarize(db, taught),
    class_id: taught.quiz.class_id,
    class_name: access.taught_class(db, user, taught.quiz.class_id).name,
    content: taught.quiz.content,
  }
}
