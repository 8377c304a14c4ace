// What each rule in `State.rules` tests. They compare the State before a change with the one after.
import server/saved_state { Tx }
import ./access
import ./mark { Cause, Mark, PartKey, PileKey }
import ./state { State }

pub fn only_teacher_changes_class(before: State, after: State, user_id: Str) -> Bool {
  after.classes.all_changes(before.classes, (_, old_class, new_class) => {
    new_class?.teacher_id == user_id and (old_class is none or old_class?.teacher_id == user_id)
  })
}

// A row is never deleted, which would drop the student's paper from the gradebook.
pub fn enrollment_is_allowed(before: State, after: State, user_id: Str) -> Bool {
  after.enrollments.all_changes(before.enrollments, (key, old_enrollment, new_enrollment) => {
    if new_enrollment is none { return false }
    (class_id, student_id) = key
    if old_enrollment is none { student_id == user_id } else { before.teaches(user_id, class_id) }
  })
}

pub fn only_teacher_changes_quiz(before: State, after: State, user_id: Str, now: Moment) -> Bool {
  after.quizzes.all_changes(before.quizzes, (_, old_quiz, new_quiz) => {
    if old_quiz is some(quiz) and quiz.is_overdue(now) and new_quiz == quiz.closed() { return true }
    if old_quiz is some(quiz) and not before.teaches(user_id, quiz.class_id) { return false }
    if new_quiz is some(quiz) { before.teaches(user_id, quiz.class_id) } else { true }
  })
}

pub fn opened_quiz_is_fixed(before: State, after: State) -> Bool {
  after.quizzes.all_changes(before.quizzes, (_, old_quiz, new_quiz) => {
    (some(was), some(now)) = (old_quiz, new_quiz) else return true
    was.stage == :draft
      or (now.stage != :draft and now.content == was.content and now.class_id == was.class_id)
  })
}

pub fn paper_is_own_and_on_time(before: State, after: State, user_id: Str, now: Moment) -> Bool {
  after.papers.all_changes(before.papers, (key, _, new_paper) => {
    (quiz_id, student_id) = key
    quiz = after.quizzes.get(quiz_id) else return false
    is_own = student_id == user_id and new_paper?.owner == user_id
    is_own and before.attends(user_id, quiz.class_id) and quiz.takes_answers(now)
  })
}

// An extra answer would be in no pile that the teacher is shown, and would hold up the release.
pub fn paper_fits_quiz(before: State, after: State) -> Bool {
  after.papers.all_changes(before.papers, (key, _, new_paper) => {
    stored = new_paper else return true
    after.quizzes.get(key.0) is some(quiz) and access.fits_quiz(stored, quiz)
  })
}

pub fn answered_quiz_stays(before: State, after: State) -> Bool {
  after.quizzes.all_changes(before.quizzes, (id, _, new_quiz) => {
    new_quiz is not none or after.papers.count_under(id) == 0
  })
}

// A mark is never taken away either, so a pile that has been marked stays marked.
pub fn mark_is_allowed(before: State, after: State, user_id: Str) -> Bool {
  after.marks.all_changes(before.marks, (key, old_mark, new_mark) => {
    (quiz_id, question, _) = key
    quiz = before.quizzes.get(quiz_id) else return false
    mark = new_mark else return false
    is_in_range = mark.points() <= quiz.worth(question) or mark.points() == old_mark?.points()
    before.teaches(user_id, quiz.class_id) and is_in_range
  })
}

// A draft's questions can still change, so a mark on one could end up above its question's worth.
pub fn mark_suits_stage(before: State, after: State) -> Bool {
  after.marks.all_changes(before.marks, (key, old_mark, new_mark) => {
    match before.quizzes.get(key.0)?.stage {
      some(:marking) => added_cause(old_mark, new_mark) is none
      some(:released) => true
      else => false
    }
  })
}

pub fn join_is_allowed(before: State, after: State, user_id: Str) -> Bool {
  after.joins.all_changes(before.joins, (key, _, _) => {
    quiz = before.quizzes.get(key.0) else return false
    before.teaches(user_id, quiz.class_id) and quiz.is_closed()
  })
}

// This can be broken by a mark or by a join.
pub fn pile_has_one_mark(before: State, after: State) -> Bool {
  marks_agree = after.marks.all_changes(before.marks, (part, old_mark, new_mark) => {
    old_mark?.points() == new_mark?.points() or has_one_mark(after, part)
  })

  joins_agree = after.joins.all_changes(before.joins, (part, _, _) => has_one_mark(after, part))
  is_start = before.quizzes.size() == 0 and before.joins.size() == 0
  marks_agree and joins_agree and (not is_start or do_all_joins_agree(after))
}

// This is for a start, when `before` is empty, so that proofs can rely on the stored rows too.
fn do_all_joins_agree(db: State) -> Bool {
  claim result == db.does_each_pile_agree()

  db.joins.all().keys().all(pile => has_one_mark(db, pile))
}

fn has_one_mark(db: State, pile: PileKey) -> Bool {
  claim result == every part: PartKey {
    if db.is_one_pile(pile, part) { db.marks.row(part)?.points() == db.marks.row(pile)?.points() }
  }

  points = db.marks.get(pile)?.points()
  db.parts_of(pile).all(part => db.marks.get(part)?.points() == points)
}

pub fn released_quiz_is_marked(before: State, after: State) -> Bool {
  after.quizzes.all_changes(before.quizzes, (id, _, new_quiz) => {
    new_quiz?.stage != :released or access.is_fully_marked(after.papers, after.marks, id)
  })
}

pub fn release_is_final(before: State, after: State) -> Bool {
  after.quizzes.all_changes(before.quizzes, (_, old_quiz, new_quiz) => {
    old_quiz?.stage != :released or new_quiz is none or new_quiz?.stage == :released
  })
}

pub fn released_mark_needs_ruling(before: State, after: State) -> Bool {
  after.marks.all_changes(before.marks, (key, old_mark, new_mark) => {
    if before.quizzes.get(key.0)?.stage != :released { return true }
    (some(was), some(now)) = (old_mark, new_mark) else return false
    now.rulings.last() is some(ruling) and ruling.from == was.points() and now == was.after(ruling)
  })
}

// This asks for exactly one, since an index that missed the open appeals would count none.
pub fn one_open_appeal(before: State, after: State) -> Bool {
  after.appeals.all_changes(before.appeals, (_, _, new_appeal) => {
    appeal = new_appeal else return true
    if appeal.ruling is not none { return true }
    after.appeals.count_by(it => it.open, appeal.part) == 1
      and not after.has_two_appealed_parts(appeal.part)
  })
    and after.joins.all_changes(
      before.joins,
      (part, _, _) => not after.has_two_appealed_parts(part),
    )
}

pub fn appeal_is_from_pile(before: State, after: State, tx: Tx) -> Bool {
  after.appeals.all_changes(before.appeals, (_, old_appeal, new_appeal) => {
    (none, some(appeal)) = (old_appeal, new_appeal) else return true
    quiz = before.quizzes.get(appeal.quiz_id()) else return false
    appeal.is_by(tx.user_id)
      and quiz.stage == :released
      and before.attends(tx.user_id, quiz.class_id)
      and access.did_caller_write(before, tx, appeal.part)
  })
}

pub fn appeal_starts_open(before: State, after: State) -> Bool {
  after.appeals.all_changes(before.appeals, (_, old_appeal, new_appeal) => {
    (none, some(appeal)) = (old_appeal, new_appeal) else return true
    appeal.ruling is none
  })
}

// A new appeal is the caller's, and is open, so one change can't add two to a pile.
pub fn answer_is_appealed_once(before: State, after: State, user_id: Str) -> Bool {
  after.appeals.all_changes(before.appeals, (_, old_appeal, new_appeal) => {
    (none, some(appeal)) = (old_appeal, new_appeal) else return true
    earlier = before.appeals.all_with_key(it => it.part, appeal.part).values()
    not earlier.any(it => it.is_by(user_id))
  })
}

pub fn appeal_ends_in_ruling(before: State, after: State) -> Bool {
  after.appeals.all_changes(before.appeals, (_, old_appeal, new_appeal) => {
    appeal = old_appeal else return true
    ruling = new_appeal?.ruling else return false
    reaches_pile = before.parts_of(appeal.part).all(part => {
      mark = before.marks.get(part) else return false
      after.marks.get(part) == mark.after(ruling) and ruling.to >= mark.points()
    })

    appeal.is_open() and new_appeal == appeal.closed_by(ruling) and reaches_pile
  })
}

pub fn correction_waits_for_appeal(before: State, after: State) -> Bool {
  after.marks.all_changes(before.marks, (part, old_mark, new_mark) => {
    added_cause(old_mark, new_mark) != :correction
      or not (before.has_open_appeal(part) or after.has_open_appeal(part))
  })
}

pub fn ruling_on_appeal_closes_one(before: State, after: State) -> Bool {
  after.marks.all_changes(before.marks, (key, old_mark, new_mark) => {
    if added_cause(old_mark, new_mark) != :appeal { return true }
    before.parts_of(key).any(part => {
      were_open = before.appeals.all_with_key(it => it.open, part).keys()
      were_open.any(id => after.appeals.get(id)?.ruling is not none)
    })
  })
}

// The cause of the ruling that a change adds to a mark, if it adds one.
fn added_cause(old_mark: Mark?, new_mark: Mark?) -> Cause? {
  now = try new_mark
  if old_mark is some(was) and was.rulings == now.rulings { return none }
  now.rulings.last()?.cause
}
