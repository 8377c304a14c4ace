// What the server saves, and the rules that it follows. Rows are held in memory, and each change is
// synced to a log on disk before the reply is sent.
import server/members
import server/private_rows { Private }
import server/saved_state
import server/store
import ./appeal { Appeal, AppealIndexes }
import ./mark { Mark, PartKey, PileKey, part_key }
import ./matching
import ./quiz { Quiz }
import ./roles { Role }
import ./rules
import ./texts { AnswerText, Title, UserName }

// Students join a class by typing its code.
pub data Class { teacher_id: Text, name: Title, code: Text }

pub data ClassIndexes { teacher: store.Index<Text>, code: store.Index<Text> }

pub ClassIndexes is store.Indexes<Text, Class> {
  fn add_keys(edit self, _id: Text, class: Class) {
    @teacher.add(class.teacher_id)
    @code.add_unique(class.code)
  }
}

// A student who is removed keeps their row, so that the code doesn't let them back in.
pub data Enrollment { email: Text, is_removed: Bool = false }

// The ids of a class and of a student.
pub type EnrollmentKey = (Text, Text)

pub data EnrollmentIndexes { student: store.Index<Text> }

pub EnrollmentIndexes is store.Indexes<EnrollmentKey, Enrollment> {
  fn add_keys(edit self, key: EnrollmentKey, enrollment: Enrollment) {
    if not enrollment.is_removed { @student.add(key.1) }
  }
}

pub data QuizIndexes { class: store.Index<Text>, deadline: store.Due }

pub QuizIndexes is store.Indexes<Text, Quiz> {
  fn add_keys(edit self, _id: Text, quiz: Quiz) {
    @class.add(quiz.class_id)
    if quiz.stage == :open { @deadline.add(quiz.deadline) }
  }
}

// A student's answers, in the order of the questions. A paper holds no marks, since those belong to
// piles.
pub data Paper { answers: List<AnswerText>, handed_in: Moment }

pub fn Paper.answer(self, question: Int) -> AnswerText {
  claim if 0 <= question < @answers.size { result == @answers[question] } else { result.is_empty() }

  @answers.get(question) else ""
}

// The ids of a quiz and of a student.
pub type PaperKey = (Text, Text)

// The wordings of a question that have the same Join are one pile. Each still has a Mark of its
// own, since its students keep their comment and rulings, and aren't shown the others'.
pub data Join { id: Text }

pub data JoinIndexes { pile: store.Index<(Text, Int, Text)> }

pub JoinIndexes is store.Indexes<PartKey, Join> {
  fn add_keys(edit self, key: PartKey, join: Join) { @pile.add((key.0, key.1, join.id)) }
}

pub type State {
  pub names: store.Table<Text, UserName> = store.Table(),  // by user id
  pub classes: store.Table<Text, Class, store.InMemory, ClassIndexes> = store.Table(),
  pub enrollments: store.Table<EnrollmentKey, Enrollment, store.InMemory, EnrollmentIndexes> =
    store.Table(),
  pub quizzes: store.Table<Text, Quiz, store.InMemory, QuizIndexes> = store.Table(),
  pub papers: store.Table<PaperKey, Private<Paper>> = store.Table(),
  pub marks: store.Table<PartKey, Mark> = store.Table(),
  pub joins: store.Table<PartKey, Join, store.InMemory, JoinIndexes> = store.Table(),
  pub appeals: store.Table<Text, Appeal, store.InMemory, AppealIndexes> = store.Table(),
}

pub State is store.Tables

pub fn State.teaches(self, user_id: Str, class_id: Str) -> Bool {
  claim result == (@classes.row(class_id) is some(class) and class.teacher_id == user_id)

  @classes.get(class_id)?.teacher_id == user_id
}

pub fn State.attends(self, user_id: Str, class_id: Str) -> Bool {
  claim result == (@enrollments.row((class_id, user_id)) is some(place) and not place.is_removed)

  @enrollments.get((class_id, user_id))?.is_removed == false
}

// These are for claims, which may look inside any paper.
pub spec fn State.paper(self, quiz_id: Str, student_id: Str) -> Paper? {
  stored = try @papers.row((quiz_id, student_id))
  stored.read(private_rows.read_as(stored.owner))
}

pub spec fn State.wrote(self, student_id: Str, part: PartKey) -> Bool {
  (quiz_id, question, wording) = part
  @paper(quiz_id, student_id) is some(paper)
    and not wording.is_empty()
    and matching.wording_of(paper.answer(question)) == wording
}

// This gives an unmarked pile 0, where `mark_for` panics.
pub spec fn State.saved_mark(self, quiz_id: Str, question: Int, answer: Str) -> Mark {
  wording = matching.wording_of(answer)
  if wording.is_empty() { return Mark { given: 0 } }
  @marks.row((quiz_id, question, wording)) else Mark { given: 0 }
}

// This is only for a quiz that has been released. A blank answer gets 0.
pub fn State.mark_for(self, quiz_id: Str, question: Int, answer: Str) -> Mark {
  claim result == @saved_mark(quiz_id, question, answer)

  key = part_key(quiz_id, question, answer) else return Mark { given: 0 }
  @released_mark(key)
}

pub fn State.released_mark(self, part: PartKey) -> Mark {
  @marks.get(part) else panic("a released quiz has no unmarked pile")
}

pub fn State.total_for(self, quiz_id: Str, paper: Paper) -> Int {
  claim result
    == range_list(0, paper.answers.size).sum(i => @saved_mark(quiz_id, i, paper.answer(i)).points())

  var total = 0
  for question, answer in paper.answers { total += @mark_for(quiz_id, question, answer).points() }
  total
}

pub spec fn State.is_one_pile(self, a: PartKey, b: PartKey) -> Bool {
  a == b or (a.0 == b.0 and a.1 == b.1 and @joins.row(a) is some(join) and @joins.row(b) == join)
}

// `State.invariants` keeps this true.
pub spec fn State.does_each_pile_agree(self) -> Bool {
  every a: PartKey, b: PartKey {
    if @is_one_pile(a, b) { @marks.row(a)?.points() == @marks.row(b)?.points() }
  }
}

// This wording and all that it's joined with, in alphabetical order.
pub fn State.parts_of(self, pile: PileKey) -> List<PartKey> {
  claim every part: PartKey { result.has(part) == @is_one_pile(pile, part) }
  claim every i, a in result {
    every j, b in result { i == j or a != b }
  }

  join = @joins.get(pile) else return [pile]
  @joins.all_with_key(it => it.pile, (pile.0, pile.1, join.id)).keys()
}

pub fn State.has_open_appeal(self, pile: PileKey) -> Bool {
  claim result == any part: PartKey { @is_one_pile(pile, part) and @is_part_appealed(part) }

  @parts_of(pile).any(part => @is_part_appealed(part))
}

pub fn State.is_part_appealed(self, part: PartKey) -> Bool {
  @appeals.count_by(it => it.open, part) > 0
}

pub fn State.has_two_appealed_parts(self, pile: PileKey) -> Bool {
  claim result == any a: PartKey, b: PartKey {
    a != b
      and @is_one_pile(pile, a)
      and @is_one_pile(pile, b)
      and @is_part_appealed(a)
      and @is_part_appealed(b)
  }

  parts = @parts_of(pile)
  first = parts.first_where(part => @is_part_appealed(part)) else return false
  parts.any(part => part != first and @is_part_appealed(part))
}

// This is only for a quiz that's being marked. released_marks.stet is for after that.
pub fn State.set_mark(edit self, pile: PileKey, mark: Mark) {
  claim every part: PartKey {
    identical(
      @marks.row(part),
      if @is_one_pile(pile, part) { some(mark) } else { (old @marks).row(part) },
    )
  }

  parts = @parts_of(pile)
  for done, part in parts {
    invariant every key: PartKey {
      identical(
        @marks.row(key),
        if parts[..done].has(key) { some(mark) } else { (old @marks).row(key) },
      )
    }

    @marks.put(part, mark)
  }
}

pub const database = saved_state.Database<State>.new()

// Users sign in with an email address that they've shown is theirs. Their session is in a cookie.
pub const store_options: saved_state.Options = saved_state.Options {
  members: members.Options {
    token_transport: :cookie,
    names: :confirmed_emails,
    // So that an admin who leaves can be removed by another. Any admin can then demote or disable
    // the rest.
    top_role: Role.admin.rank(),
  },
}

pub State is saved_state.Stored {
  keeps_members = true
  keeps_jobs = true
  staff_role = Role.teacher.rank()  // The lowest rank for an export that takes `Staff`.

  // This runs after every change, and nothing is saved if a rule is broken. Each `proved require`
  // has `stet prove` show that no mutation or job can break that rule.
  fn rules(before: State, after: State, edit tx: saved_state.Tx) {
    // A new table won't compile until it's listed here, as a reminder to give it a rule.
    State {
      names,
      classes: _,
      enrollments: _,
      quizzes: _,
      papers: _,
      marks: _,
      joins: _,
      appeals: _,
    } = after

    only_own_name = names.all_changes(before.names, (member_id, _, _) => member_id == tx.user_id)
    kept_names = tx.keeps_rule(
      "only a teacher can set someone else's name",
      only_own_name or tx.role >= Role.teacher.rank(),
    )
    proved require kept_names

    kept_classes = tx.keeps_rule(
      "only its teacher changes a class",
      rules.only_teacher_changes_class(before, after, tx.user_id),
    )
    proved require kept_classes

    kept_enrollments = tx.keeps_rule(
      "students enroll themselves, and only their teacher removes them",
      rules.enrollment_is_allowed(before, after, tx.user_id),
    )
    proved require kept_enrollments

    kept_quizzes = tx.keeps_rule(
      "only its teacher changes a quiz, unless its deadline closes it",
      rules.only_teacher_changes_quiz(before, after, tx.user_id, tx.now),
    )
    proved require kept_quizzes

    kept_questions = tx.keeps_rule(
      "the questions don't change once a quiz has been opened",
      rules.opened_quiz_is_fixed(before, after),
    )
    proved require kept_questions

    kept_papers = tx.keeps_rule(
      "a student hands in only their own paper, and only while the quiz is open",
      rules.paper_is_own_and_on_time(before, after, tx.user_id, tx.now),
    )
    proved require kept_papers

    kept_fit = tx.keeps_rule(
      "a paper has one answer for each question",
      rules.paper_fits_quiz(before, after),
    )
    proved require kept_fit

    kept_answered = tx.keeps_rule(
      "a quiz that has papers isn't deleted",
      rules.answered_quiz_stays(before, after),
    )
    proved require kept_answered

    kept_marks = tx.keeps_rule(
      "only its teacher marks a quiz, and never above a question's worth",
      rules.mark_is_allowed(before, after, tx.user_id),
    )
    proved require kept_marks

    kept_stages = tx.keeps_rule(
      "marks wait for the quiz to close, and rulings for its release",
      rules.mark_suits_stage(before, after),
    )
    proved require kept_stages

    kept_joins = tx.keeps_rule(
      "only its teacher joins or separates a quiz's piles, and only while it's closed",
      rules.join_is_allowed(before, after, tx.user_id),
    )
    proved require kept_joins

    kept_released =
      tx.keeps_rule("a release is never undone", rules.release_is_final(before, after))
    proved require kept_released

    kept_reasons = tx.keeps_rule(
      "after the release, a mark changes only by a ruling",
      rules.released_mark_needs_ruling(before, after),
    )
    proved require kept_reasons

    kept_one_appeal =
      tx.keeps_rule("a pile has at most one open appeal", rules.one_open_appeal(before, after))
    proved require kept_one_appeal

    kept_standing = tx.keeps_rule(
      "only a student in a pile appeals it, and only after the release",
      rules.appeal_is_from_pile(before, after, tx),
    )
    proved require kept_standing

    kept_open = tx.keeps_rule("a new appeal has no ruling", rules.appeal_starts_open(before, after))
    proved require kept_open

    kept_once = tx.keeps_rule(
      "a student appeals each answer only once",
      rules.answer_is_appealed_once(before, after, tx.user_id),
    )
    proved require kept_once

    kept_whole_pile = tx.keeps_rule(
      "an appeal ends only in a ruling on its whole pile",
      rules.appeal_ends_in_ruling(before, after),
    )
    proved require kept_whole_pile

    kept_corrections = tx.keeps_rule(
      "a pile isn't corrected while its appeal is open",
      rules.correction_waits_for_appeal(before, after),
    )
    proved require kept_corrections

    kept_hearings = tx.keeps_rule(
      "a ruling on appeal closes an appeal of that pile",
      rules.ruling_on_appeal_closes_one(before, after),
    )
    proved require kept_hearings
  }

  // This also runs on all the rows when a new build starts. So one that words answers differently
  // doesn't start, where it would otherwise fail to find marks that have been released.
  fn invariants(before: State, after: State, edit checks: saved_state.Checks) {
    kept_release = checks.keeps_rule(
      "a quiz can't be released while a pile is unmarked",
      rules.released_quiz_is_marked(before, after),
    )
    proved require kept_release

    kept_one_mark = checks.keeps_rule(
      "all the answers in a pile carry the same mark",
      rules.pile_has_one_mark(before, after),
    )
    proved require kept_one_mark
    proved require if before.does_each_pile_agree() and checks.have_passed() {
      after.does_each_pile_agree()
    }
  }
}
