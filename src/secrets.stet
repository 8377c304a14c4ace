// Proofs that a reply doesn't depend on what its caller may not know. Nothing calls these. Each
// makes one call in two states, and compares the replies or the refusals. A new export needs its
// own. secrets.tests tries every export, and has the other secrets too.
part proofs/secrets

import calls { Edit, Seen }
import server/backend { Tx, User }
import server/private_rows { Private }
import ./access { AttendedQuiz }
import ./appeal { Appeal }
import ./appeals
import ./gradebook
import ./hearings
import ./home
import ./mark { PartKey, PileKey }
import ./marking
import ./papers
import ./quizzes
import ./results
import ./state { Paper, PaperKey, State }
import ./texts { Reason }

type Outcome<T, E> = replied(T) | refused(E)

fn outcome<T, E>(call: fn() -> T fails E) -> Outcome<T, E> {
  :replied(call() catch refusal { return :refused(refusal) })
}

// ## What a student is sent

// A student's screen for a quiz is the same whatever anyone else has handed in, and whether or not
// they have.
pub fn hides_other_papers(
  user: User,
  edit db: State,
  id: Text,
  other: PaperKey,
  replacement: Private<Paper>?,
) -> ProofOnly<Bool> fails nothing {
  claim result

  if other.1 == user.id { return proof_only(true) }
  before = outcome(() => papers.mine(user, db, id))
  if replacement is some(paper) { db.papers.put(other, paper) } else { db.papers.remove(other) }
  after = outcome(() => papers.mine(user, db, id))
  proof_only(identical(before, after))
}

// This lists all that a student's replies may depend on. So the two states can differ in anyone
// else's paper, in who else appealed and what they argued, in what's joined with what, in the
// marks, comments and rulings of other wordings, and in any mark that hasn't been released.
spec fn look_alike(a: State, b: State, user_id: Str) -> Bool {
  has_same_papers = every id: Text {
    identical(a.papers.row((id, user_id)), b.papers.row((id, user_id)))
  }

  has_same_appeals = every id: Text {
    identical(appeal_by(a, user_id, id), appeal_by(b, user_id, id))
  }

  has_same_marks = every part: PartKey {
    if may_see_mark(a, user_id, part) {
      identical(a.marks.row(part), b.marks.row(part))
        and is_appealed(a, part) == is_appealed(b, part)
    }
  }

  is_same_school(a, b) and has_same_papers and has_same_appeals and has_same_marks
}

spec fn is_same_school(a: State, b: State) -> Bool {
  identical(a.names, b.names)
    and identical(a.classes, b.classes)
    and identical(a.enrollments, b.enrollments)
    and identical(a.quizzes, b.quizzes)
}

spec fn is_appealed(db: State, pile: PileKey) -> Bool {
  any part: PartKey {
    db.is_one_pile(pile, part) and db.appeals.count_by(it => it.open, part) > 0
  }
}

spec fn may_see_mark(db: State, user_id: Str, part: PartKey) -> Bool {
  db.quizzes.row(part.0)?.stage == :released and db.wrote(user_id, part)
}

spec fn appeal_by(db: State, user_id: Str, id: Str) -> Appeal? {
  appeal = try db.appeals.row(id)
  if appeal.is_by(user_id) { appeal } else { none }
}

// `State.rules` keeps this true: a student appeals each answer only once.
spec fn appeals_once(db: State, user_id: Str) -> Bool {
  every id: Text, other_id: Text {
    if appeal_by(db, user_id, id) is some(one)
        and appeal_by(db, user_id, other_id)?.part == one.part {
      id == other_id
    }
  }
}

pub fn quiz_screen_tells_nothing(user: User, a: State, b: State, id: Text) -> ProofOnly<Bool>
    fails nothing {
  proved require look_alike(a, b, user.id) and appeals_once(a, user.id)
  claim result

  if outcome(() => access.attended_quiz(a, user, id)) is :replied(attended) {
    proof same_results(a, b, attended)
  }

  one = outcome(() => papers.mine(user, a, id))
  other = outcome(() => papers.mine(user, b, id))
  proof_only(identical(one, other))
}

pub fn first_screen_tells_nothing(user: User, a: State, b: State) -> ProofOnly<Bool> fails nothing {
  proved require look_alike(a, b, user.id) and appeals_once(a, user.id)
  claim result

  prove every id: Text {
    if home.quizzes_in(a, user, id) returns x and home.quizzes_in(b, user, id) returns y {
      identical(x, y)
    }
  } by {
    same_summaries(a, b, user, id)
  }

  one = home.attended(user, a) catch _ { return proof_only(false) }
  other = home.attended(user, b) catch _ { return proof_only(false) }
  proof_only(identical(one, other))
}

pub fn appealing_tells_nothing(
  user: User,
  edit a: State,
  edit b: State,
  edit tx: Tx,
  id: Text,
  question: Int,
  seen: Seen<Int>,
  argument: Reason,
) -> ProofOnly<Bool> fails nothing {
  proved require look_alike(a, b, user.id) and appeals_once(a, user.id)
  claim result

  one = outcome(() => appeals.file(user, edit a, edit tx, id, question, seen, argument))
  other = outcome(() => appeals.file(user, edit b, edit tx, id, question, seen, argument))
  proof_only(identical(one, other))
}

pub fn handing_in_tells_nothing(
  user: User,
  edit a: State,
  edit b: State,
  edit tx: Tx,
  id: Text,
  change: Edit<papers.Sheet>,
) -> ProofOnly<Bool> fails nothing {
  proved require look_alike(a, b, user.id)
  claim result

  one = outcome(() => papers.hand_in(user, edit a, edit tx, id, change))
  other = outcome(() => papers.hand_in(user, edit b, edit tx, id, change))
  proof_only(identical(one, other))
}

// ## What a teacher is sent

// While a quiz is open, its screens depend on how many papers it has, and not on whose they are or
// what's in them. That holds whoever has been removed from the class.
pub fn open_quiz_tells_only_a_count(user: User, a: State, b: State, id: Text) -> ProofOnly<Bool>
    fails nothing {
  proved require is_same_school(a, b) and identical(a.appeals, b.appeals)
  proved require a.quizzes.row(id)?.stage == :open
  claim result

  if a.papers.count_under(id) != b.papers.count_under(id) { return proof_only(true) }
  overviews =
    (outcome(() => quizzes.overview(user, a, id)), outcome(() => quizzes.overview(user, b, id)))
  desks = (outcome(() => marking.desk(user, a, id)), outcome(() => marking.desk(user, b, id)))
  books =
    (outcome(() => gradebook.of_quiz(user, a, id)), outcome(() => gradebook.of_quiz(user, b, id)))
  dockets = (outcome(() => hearings.list(user, a, id)), outcome(() => hearings.list(user, b, id)))
  proof_only(
    identical(overviews.0, overviews.1)
      and identical(desks.0, desks.1)
      and identical(books.0, books.1)
      and identical(dockets.0, dockets.1)
  )
}
