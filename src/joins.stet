// A teacher joining piles that mean the same, and separating them again.
import calls { Seen }
import server/backend { Tx, User }
import ./access { TaughtQuiz }
import ./mark { Mark, PartKey, PileKey, Points }
import ./pile_checks
import ./released_marks { is_raised }
import ./shown_piles { PileId }
import ./stages
import ./state { Join, State }
import ./texts { Comment, Reason }

// What the teacher saw of a pile, and decided on. The first part's comment stands for them all,
// since they're the same until the release, and can't change after it.
pub data Picked { id: PileId, wordings: List<Text>, points: Points?, comment: Comment }

// `points` and `comment` are the teacher's choices, and are only needed where the piles differ.
export mutation before_release(
  user: User,
  edit db: State,
  edit tx: Tx,
  id: Text,
  seen: Seen<List<Picked>>,
  points: Points?,
  comment: Comment?,
) {
  claim if succeeds { joins_just(old db, db, seen.value) }
  claim if succeeds { takes_one_of_their_marks(old db, db, seen.value) }

  // A mark that was given only changes if the teacher chose another.
  claim every part: PartKey {
    if succeeds and was_picked(old db, seen.value, part) and (old db).marks.row(part) is some(was) {
      db.marks.row(part)?.points() == (points else was.points())
    }
  }

  taught = access.taught_quiz(db, user, id)
  stages.check_is_marking(taught.quiz)
  check_can_join(db, taught, seen)
  pile = unite(edit db, seen.value, Join { id: tx.new_id() })
  marks = db.parts_of(pile).filter_map(part => db.marks.get(part))
  all_points = marks.map(mark => mark.points())
  prove every part: PartKey {
    if db.is_one_pile(pile, part) and db.marks.row(part) is some(was) {
      all_points.has(was.points())
    }
  }

  given = settle("marks", all_points, points) else return

  comments = marks.map(mark => mark.comment).filter(it => not it.is_blank())
  mark = Mark { given, comment: settle("comments", comments, comment) else "" }
  pile_checks.check_points(taught.quiz, pile.1, given)
  db.set_mark(pile, mark)
}

// The value that was chosen, or else the one that all agree on. It's none if there aren't any.
fn settle<T: Equal + Copy + Owned>(noun: Str, values: [T], chosen: T?) -> T? {
  claim if succeeds {
    if result is some(value) { values.has(value) } else { values.is_empty() }
  }

  claim if succeeds {
    every value in values { result == (chosen else value) }
  }

  if chosen is some(value) and values.has(value) { return value }
  if chosen is none and values.all(it => it == values[0]) { return values.first() }
  fail calls.invalid("Choose one of those piles' {noun}.")
}

// The pile takes the highest mark. `reason` is only needed if that raises an answer.
export mutation after_release(
  user: User,
  edit db: State,
  edit tx: Tx,
  id: Text,
  seen: Seen<List<Picked>>,
  reason: Reason?,
) {
  claim if succeeds { joins_just(old db, db, seen.value) }
  claim if succeeds { takes_one_of_their_marks(old db, db, seen.value) }

  // No mark is lowered, and nobody loses a comment or a ruling, or gets another wording's.
  claim every part: PartKey {
    if succeeds and (old db).marks.row(part) is some(was) {
      db.marks.row(part) is some(now) and (now == was or is_raised(was, now, reason))
    }
  }

  taught = access.taught_quiz(db, user, id)
  stages.check_is_released(taught.quiz)
  check_can_join(db, taught, seen)
  pile = unite(edit db, seen.value, Join { id: tx.new_id() })
  parts = db.parts_of(pile)
  best = parts.max_by(part => db.released_mark(part).points()) else panic("a pile has a part")
  highest = db.released_mark(best).points()
  prove was_picked(old db, seen.value, best)

  if parts.any(part => db.marks.get(part)?.points() != highest) {
    if db.has_open_appeal(pile) {
      fail calls.invalid(
        "Those piles have different marks, and one has an open appeal. Rule on that first."
      )
    }

    why = reason
      else fail calls.invalid("Give a reason, since this raises a mark.", field: "reason")
    pile_checks.check_points(taught.quiz, pile.1, highest)
    released_marks.raise(edit db, pile, highest, why, tx.now)
  }

  prove every part: PartKey {
    if db.is_one_pile(pile, part) { db.marks.row(part)?.points() == highest }
  }
}

// The wording has a Mark of its own, so it keeps its mark, comment and rulings.
export mutation separate(user: User, edit db: State, seen: Seen<Picked>, wording: Text) {
  claim identical(db.marks, (old db).marks) and identical(db.appeals, (old db).appeals)

  // That wording is left by itself, and all the others are joined just as they were.
  spec leaver = seen.value.id.part(wording)
  claim every a: PartKey, b: PartKey {
    if succeeds and a != b {
      db.is_one_pile(a, b) == ((old db).is_one_pile(a, b) and a != leaver and b != leaver)
    }
  }

  pile = seen.value.id
  quiz = access.taught_quiz(db, user, pile.quiz_id).quiz
  if quiz.stage != :released { stages.check_is_marking(quiz) }
  seen.check_unchanged(as_it_is(db, pile), message: changed_since)
  (parts, part) = (db.parts_of(pile.key()), pile.part(wording))
  if parts.size < 2 or not parts.has(part) {
    fail calls.invalid("Only a wording that was joined can be separated.")
  }

  pile_checks.check_no_open_appeal(db, pile.key())
  db.joins.remove(part)
}

fn check_can_join(db: State, taught: TaughtQuiz, seen: Seen<List<Picked>>) {
  claim if succeeds {
    is_one_question(seen.value) and seen.value[0].id.quiz_id == taught.id
  }

  picked = seen.value
  if picked.size < 2 { fail calls.invalid("Pick two or more piles to join.") }
  question = picked[0].id.question
  if picked.any(pile => pile.id.quiz_id != taught.id or pile.id.question != question) {
    fail calls.invalid("Only piles of the same question can be joined.")
  }

  if Set.of(picked.map(pile => pile.id.key())).size < picked.size {
    fail calls.invalid("A pile can't be joined with itself.")
  }

  seen.check_unchanged(picked.map(pile => as_it_is(db, pile.id)), message: changed_since)
  matched = access.answers_by_wording(db, taught, question)
  for pile in picked {
    pile_checks.check_has_answers(db.parts_of(pile.id.key()), matched)
  }
}

// The id here is the first part's, so one pile can't pass for two by going under two of its
// wordings.
fn as_it_is(db: State, pile: PileId) -> Picked {
  parts = db.parts_of(pile.key())
  Picked {
    id: PileId { ..pile, wording: parts[0].2 },
    wordings: parts.map(part => part.2),
    points: db.marks.get(parts[0])?.points(),
    comment: db.marks.get(parts[0])?.comment else "",
  }
}

const changed_since =
  "A mark, a comment or a join there has changed since you saw it. Look again first."

// Makes one pile of these, and returns it. The caller has to give it one mark, or fail.
fn unite(edit db: State, picked: [Picked], join: Join) -> PileKey {
  proved require is_one_question(picked)
  claim if succeeds {
    result == picked[0].id.key() and joins_just(old db, db, picked)
  }

  claim every part: PartKey {
    if succeeds {
      db.is_one_pile(result, part) == was_picked(old db, picked, part)
    }
  }

  first = picked[0].id.key()
  if db.joins.count_by(it => it.pile, (first.0, first.1, join.id)) > 0 { panic("the id is new") }
  parts = picked.flat_map(pile => db.parts_of(pile.id.key()))
  prove every key: PartKey { parts.has(key) == was_picked(db, picked, key) }
  prove every key: PartKey {
    if key.0 == first.0 and key.1 == first.1 { db.joins.row(key) != join }
  }

  for done, part in parts {
    invariant every key: PartKey {
      identical(
        db.joins.row(key),
        if parts[..done].has(key) { some(join) } else { (old db).joins.row(key) },
      )
    }

    db.joins.put(part, join)
  }

  if db.has_two_appealed_parts(first) {
    fail calls.invalid("More than one of those piles has an open appeal. Rule on them first.")
  }

  first
}

// ## What a join claims

spec fn is_one_question(picked: [Picked]) -> Bool {
  picked.size > 0 and every pile in picked {
    pile.id.quiz_id == picked[0].id.quiz_id and pile.id.question == picked[0].id.question
  }
}

spec fn was_picked(before: State, picked: [Picked], part: PartKey) -> Bool {
  any pile in picked { before.is_one_pile(pile.id.key(), part) }
}

// The picked piles are now one. No other pile's wordings or marks have changed, and no appeal.
spec fn joins_just(before: State, after: State, picked: [Picked]) -> Bool {
  keeps_the_rest = every part: PartKey {
    was_picked(before, picked, part)
      or (identical(after.marks.row(part), before.marks.row(part))
        and identical(after.joins.row(part), before.joins.row(part)))
  }

  has_one_appeal_at_most = every a: PartKey, b: PartKey {
    if was_picked(before, picked, a) and was_picked(before, picked, b) and a != b {
      not (after.is_part_appealed(a) and after.is_part_appealed(b))
    }
  }

  joins_no_others = every a: PartKey, b: PartKey {
    after.is_one_pile(a, b)
      == (before.is_one_pile(a, b)
        or (was_picked(before, picked, a) and was_picked(before, picked, b)))
  }

  keeps_the_rest
    and has_one_appeal_at_most
    and joins_no_others
    and identical(after.appeals, before.appeals)
}

spec fn takes_one_of_their_marks(before: State, after: State, picked: [Picked]) -> Bool {
  first = picked.first() else return false
  points = after.marks.row(first.id.key())?.points()
  is_shared = every part: PartKey {
    if was_picked(before, picked, part) { after.marks.row(part)?.points() == points }
  }

  is_shared and any source: PartKey {
    was_picked(before, picked, source) and before.marks.row(source)?.points() == points
  }
}
