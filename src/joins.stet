// A teacher joining piles that mean the same, and separating them again.
import calls { Seen }
import server/backend { Tx, User }
import ./access { TaughtQuiz }
import ./mark { Mark, PileKey, Points, Ruling }
import ./marking { PileId }
import ./rulings
import ./stages
import ./state { Join, State }
import ./texts { Comment, Reason }

// What the teacher saw of a pile, and decided on. The first part's comment stands for them all,
// since they're the same until the release, and can't change after it.
pub data Picked { id: PileId, wordings: List<Text>, points: Points?, comment: Comment }

// `points` and `comment` are the teacher's choices, and are only needed where the piles differ.
export mutation before_release(
  user: User,
  edit db: State,
  edit tx: Tx,
  id: Text,
  seen: Seen<List<Picked>>,
  points: Points?,
  comment: Comment?,
) {
  taught = access.taught_quiz(db, user, id)
  stages.check_is_marking(taught.quiz)
  check_can_join(db, taught, seen)
  parts = unite(edit db, seen.value, Join { id: tx.new_id() })
  marks = parts.filter_map(part => db.marks.get(part))
  given = settle("marks", marks.map(mark => mark.points()), points) else return
  comments = marks.map(mark => mark.comment).filter(it => not it.is_blank())
  mark = Mark { given, comment: settle("comments", comments, comment) else "" }
  marking.check_points(taught.quiz, seen.value[0].id.question, given)
  for part in parts { db.marks.put(part, mark) }
}

// The value that was chosen, or else the one that all agree on. It's none if there aren't any.
fn settle<T: Equal + Copy + Owned>(noun: Str, values: [T], chosen: T?) -> T? {
  if chosen is some(value) and values.has(value) { return value }
  if chosen is none and values.all(it => it == values[0]) { return values.first() }
  fail calls.invalid("Choose one of those piles' {noun}.")
}

// The pile takes the highest mark. `reason` is only needed if that raises an answer.
export mutation after_release(
  user: User,
  edit db: State,
  edit tx: Tx,
  id: Text,
  seen: Seen<List<Picked>>,
  reason: Reason?,
) {
  taught = access.taught_quiz(db, user, id)
  if taught.quiz.stage != :released { fail calls.invalid("The results haven't been released yet.") }
  check_can_join(db, taught, seen)
  parts = unite(edit db, seen.value, Join { id: tx.new_id() })
  highest = parts.map(part => db.released_mark(part).points()).max() else panic("a pile has a part")
  rising = parts.filter(part => db.released_mark(part).points() < highest)
  if parts.first_where(part => db.is_part_appealed(part)) is some(appealed) {
    if parts.any(part => part != appealed and db.is_part_appealed(part)) {
      fail calls.invalid("More than one of those piles has an open appeal. Rule on them first.")
    }

    if not rising.is_empty() {
      fail calls.invalid(
        "Those piles have different marks, and one has an open appeal. Rule on that first."
      )
    }
  }

  marking.check_points(taught.quiz, seen.value[0].id.question, highest)
  for part in rising {
    mark = db.released_mark(part)
    ruling = Ruling {
      cause: :correction,
      from: mark.points(),
      to: highest,
      reason: reason
        else fail calls.invalid("Give a reason, since this raises a mark.", field: "reason"),
      at: tx.now,
    }

    db.marks.put(part, mark.after(ruling))
  }
}

// The wording has a Mark of its own, so it keeps its mark, comment and rulings.
export mutation separate(user: User, edit db: State, seen: Seen<Picked>, wording: Text) {
  pile = seen.value.id
  quiz = access.taught_quiz(db, user, pile.quiz_id).quiz
  if quiz.stage != :released { stages.check_is_marking(quiz) }
  seen.check_unchanged(as_it_is(db, pile), message: changed_since)
  (parts, part) = (db.parts_of(pile.key()), PileId { ..pile, wording }.key())
  if parts.size < 2 or not parts.has(part) {
    fail calls.invalid("Only a wording that was joined can be separated.")
  }

  rulings.check_no_open_appeal(db, pile)
  db.joins.remove(part)
}

fn check_can_join(db: State, taught: TaughtQuiz, seen: Seen<List<Picked>>) {
  picked = seen.value
  if picked.size < 2 { fail calls.invalid("Pick two or more piles to join.") }
  question = picked[0].id.question
  if picked.any(pile => pile.id.quiz_id != taught.id or pile.id.question != question) {
    fail calls.invalid("Only piles of the same question can be joined.")
  }

  if Set.of(picked.map(pile => pile.id.key())).size < picked.size {
    fail calls.invalid("A pile can't be joined with itself.")
  }

  seen.check_unchanged(picked.map(pile => as_it_is(db, pile.id)), message: changed_since)
  matched = access.piles_of(db, taught, question)
  for pile in picked {
    marking.check_has_answers(db.parts_of(pile.id.key()), matched)
  }
}

// The id here is the first part's, so one pile can't pass for two by going under two of its
// wordings.
fn as_it_is(db: State, pile: PileId) -> Picked {
  parts = db.parts_of(pile.key())
  Picked {
    id: PileId { ..pile, wording: parts[0].2 },
    wordings: parts.map(part => part.2),
    points: db.marks.get(parts[0])?.points(),
    comment: db.marks.get(parts[0])?.comment else "",
  }
}

const changed_since =
  "A mark, a comment or a join there has changed since you saw it. Look again first."

// Makes one pile of these, and returns its parts. The caller has to give them one mark, or fail.
fn unite(edit db: State, picked: [Picked], join: Join) -> List<PileKey> {
  first = picked[0].id.key()
  if db.joins.count_by(it => it.pile, (first.0, first.1, join.id)) > 0 { panic("the id is new") }
  for part in picked.flat_map(pile => db.parts_of(pile.id.key())) { db.joins.put(part, join) }
  db.parts_of(first)
}
