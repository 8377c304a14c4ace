// The two ways to change a pile's mark after the release. Use `rule_on` for a decision about that
// pile, which all its students are told of, even if it moves nothing. Use `raise` to bring answers
// up to a mark that some may have already, since only those who rise may be told why.
import ./mark { Mark, PartKey, PileKey, Points, Ruling }
import ./state { State }
import ./texts { Reason }

pub fn rule_on(edit db: State, pile: PileKey, ruling: Ruling) {
  claim every part: PartKey {
    if db.is_one_pile(pile, part) {
      is_ruled(old db, db, part, ruling)
    } else {
      identical(db.marks.row(part), (old db).marks.row(part))
    }
  }

  if db.parts_of(pile).any(part => db.released_mark(part).points() != ruling.from) {
    panic("a pile has one mark")
  }

  add_rulings(edit db, pile, _ => some(copy ruling))
}

// The parts may have different marks, as they do partway through a join.
pub fn raise(edit db: State, pile: PileKey, to: Points, reason: Reason, at: Moment) {
  claim every part: PartKey {
    if db.is_one_pile(pile, part) {
      is_raised_if_below(old db, db, part, to, reason)
    } else {
      identical(db.marks.row(part), (old db).marks.row(part))
    }
  }

  if db.parts_of(pile).any(part => db.released_mark(part).points() > to) {
    panic("no part is above the mark that its pile rises to")
  }

  add_rulings(edit db, pile, from => {
    if from < to { Ruling { cause: :correction, from, to, reason, at } } else { none }
  })
}

// `ruling_for` is given each part's mark, and returns none to leave that part as it is.
fn add_rulings(edit db: State, pile: PileKey, ruling_for: fn(Points) -> Ruling?) {
  claim every part: PartKey {
    if db.is_one_pile(pile, part) {
      (old db).marks.row(part) is some(was) and gains(old db, db, part, ruling_for(was.points()))
    } else {
      identical(db.marks.row(part), (old db).marks.row(part))
    }
  }

  parts = db.parts_of(pile)
  for done, part in parts {
    invariant every key: PartKey {
      if parts[..done].has(key) {
        (old db).marks.row(key) is some(was) and gains(old db, db, key, ruling_for(was.points()))
      } else {
        identical(db.marks.row(key), (old db).marks.row(key))
      }
    }

    mark = db.released_mark(part)
    if ruling_for(mark.points()) is some(ruling) { db.marks.put(part, mark.after(ruling)) }
  }
}

// ## What they claim

spec fn gains(before: State, after: State, part: PartKey, added: Ruling?) -> Bool {
  ruling = added else return identical(after.marks.row(part), before.marks.row(part))
  before.marks.row(part) is some(was)
    and after.marks.row(part) is some(now)
    and now == was.after(ruling)
    and now.rulings == was.rulings + [ruling]
}

spec fn is_ruled(before: State, after: State, part: PartKey, ruling: Ruling) -> Bool {
  before.marks.row(part) is some(was)
    and was.points() == ruling.from
    and after.marks.row(part) is some(now)
    and now == was.after(ruling)
    and now.rulings.size == was.rulings.size + 1
    and now.rulings.last() == ruling
    and now.points() == ruling.to
}

pub spec fn is_raised(was: Mark, now: Mark, reason: Reason?) -> Bool {
  ruling = now.rulings.last() else return false
  now == was.after(ruling)
    and now.comment == was.comment
    and now.rulings == was.rulings + [ruling]
    and ruling.cause == :correction
    and ruling.reason == reason
    and ruling.from == was.points()
    and now.points() > was.points()
}

pub spec fn is_raised_if_below(
  before: State,
  after: State,
  part: PartKey,
  to: Points,
  reason: Reason,
) -> Bool {
  was = before.marks.row(part) else return false
  now = after.marks.row(part) else return false
  now.points() == to
    and if was.points() < to { is_raised(was, now, reason) } else { identical(now, was) }
}
