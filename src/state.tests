// These tests break each rule in `State.rules` on purpose. The mutations never do, so nothing else
// would notice if a rule were weakened or removed.
import ./mark { Ruling }
import ./quiz { Content, Question, Stage }
import ./released_marks { rule_on }

const science = Class { teacher_id: "tess", name: "Science", code: "AAAA-AAAA" }

const content = Content {
  title: "Plants",
  questions: [Question { id: 1, prompt: "Gas?", worth: 2 }],
}

// Tess teaches Science to Ann and Bo, and has removed Cy. The class has one quiz, at this stage.
fn school(stage: Stage = :draft) -> State {
  var db = State {}
  db.quizzes.insert("plants", Quiz { class_id: "science", content, stage })
  db.classes.insert("science", science)
  for id in ["ann", "bo", "cy"] {
    db.enrollments.insert(("science", id), Enrollment { email: "", is_removed: id == "cy" })
  }

  db
}

// Returns the name of the first rule that stops `user_id` from making this edit, or "".
fn broken_rule(
  before: State,
  user_id: Str,
  role: Role = :student,
  make_edit: fn(edit State),
) -> Text {
  var after = copy before, tx = saved_state.fake_tx(user_id, Moment.epoch(), role.rank())
  make_edit(edit after)
  saved_state.run_rules(before, after, edit tx)
  if tx.broken_rule is some(rule) { "{rule.text()}" } else { "" }
}

test "only a teacher can set someone else's name" {
  rule = "only a teacher can set someone else's name"
  expect broken_rule(school(), "ann", db => db.names.put("ann", "Ann")) == ""
  expect broken_rule(school(), "tess", :teacher, db => db.names.put("ann", "Ann")) == ""
  expect broken_rule(school(), "bo", db => db.names.put("ann", "Ann")) == rule
}

test "only its teacher changes a class" {
  rule = "only its teacher changes a class"
  (renamed, taken) = (Class { ..science, name: "Art" }, Class { ..science, teacher_id: "omar" })
  expect broken_rule(school(), "tess", db => db.classes.put("science", renamed)) == ""
  expect broken_rule(school(), "omar", db => db.classes.put("science", renamed)) == rule
  expect broken_rule(school(), each("omar", "tess"), db => db.classes.put("science", taken)) == rule
}

fn enroll(edit db: State, id: Str) {
  db.enrollments.put(("science", id), Enrollment { email: "" })
}

test "students enroll themselves, and only their teacher removes them" {
  rule = "students enroll themselves, and only their teacher removes them"
  expect broken_rule(school(), "di", db => enroll(edit db, "di")) == ""
  expect broken_rule(school(), "tess", db => enroll(edit db, "cy")) == ""
  expect broken_rule(school(), "ann", db => enroll(edit db, "di")) == rule
  expect broken_rule(school(), "cy", db => enroll(edit db, "cy")) == rule
  expect broken_rule(school(), each("ann", "tess"), db => db.enrollments.remove(("science", "bo")))
    == rule
}

fn retitle(edit db: State) {
  _ = db.quizzes.update("plants", quiz => { quiz.content.title = "Trees" })
}

test "only its teacher changes a quiz, unless its deadline closes it" {
  rule = "only its teacher changes a quiz, unless its deadline closes it"
  another = Quiz { class_id: "science", content }
  expect broken_rule(school(), "tess", db => retitle(edit db)) == ""
  expect broken_rule(school(), "ann", db => retitle(edit db)) == rule
  expect broken_rule(school(), "ann", db => db.quizzes.remove("plants")) == rule
  expect broken_rule(school(), "ann", db => db.quizzes.put("another", another)) == rule

  for (time_left, expected) in [(0s, ""), (1s, rule)] {
    var timed = school(:open)
    quiz = Quiz { ..another, stage: :open, deadline: Moment.epoch() + time_left }
    timed.quizzes.put("plants", quiz)
    expect broken_rule(timed, "", db => db.quizzes.put("plants", quiz.closed())) == expected
  }
}

fn set_stage(edit db: State, stage: Stage) {
  _ = db.quizzes.update("plants", quiz => { quiz.stage = stage })
}

test "the questions don't change once a quiz has been opened" {
  rule = "the questions don't change once a quiz has been opened"
  opened = school(each(:open, :marking, :released))
  expect broken_rule(opened, "tess", db => retitle(edit db)) == rule
  expect broken_rule(opened, "tess", db => set_stage(edit db, :draft)) == rule
}

fn answer(edit db: State, student_id: Str, text: AnswerText) {
  paper = Paper { answers: [text], handed_in: Moment.epoch() }
  db.papers.put(("plants", student_id), Private(student_id, paper))
}

test "a student hands in only their own paper, and only while the quiz is open" {
  rule = "a student hands in only their own paper, and only while the quiz is open"
  expect broken_rule(school(:open), "ann", db => answer(edit db, "ann", "Air")) == ""
  expect broken_rule(school(:open), each("bo", "tess"), db => answer(edit db, "ann", "Air")) == rule
  expect broken_rule(school(:open), "cy", db => answer(edit db, "cy", "Air")) == rule
  shut = school(each(:draft, :marking, :released))
  expect broken_rule(shut, "ann", db => answer(edit db, "ann", "Air")) == rule
}

test "a paper has one answer for each question" {
  paper = Paper { answers: List.filled(each(0, 2), "Air"), handed_in: Moment.epoch() }
  expect broken_rule(
    school(:open),
    "ann",
    db => db.papers.put(("plants", "ann"), Private("ann", paper)),
  ) == "a paper has one answer for each question"
}

test "a paper that has been handed in is never removed" {
  var answered = school(:open)
  answer(edit answered, "ann", "Air")
  expect broken_rule(answered, "ann", db => db.papers.remove(("plants", "ann"))) != ""
  expect broken_rule(answered, "tess", db => db.quizzes.remove("plants"))
    == "a quiz that has papers isn't deleted"
}

const air: PartKey = ("plants", 0, "air")

test "only its teacher marks a quiz, and never above a question's worth" {
  rule = "only its teacher marks a quiz, and never above a question's worth"
  var closed = school(:marking)
  closed.marks.put(air, Mark { given: 0 })
  expect broken_rule(closed, "tess", db => db.marks.put(air, Mark { given: 2 })) == ""
  expect broken_rule(closed, "tess", db => db.marks.put(air, Mark { given: 3 })) == rule
  expect broken_rule(closed, "ann", db => db.marks.put(air, Mark { given: 2 })) == rule
  expect broken_rule(closed, "tess", db => db.marks.remove(air)) == rule
}

test "a quiz can't be released while a pile is unmarked" {
  var closed = school(:marking)
  answer(edit closed, "ann", "")
  answer(edit closed, "bo", " AIR")
  expect broken_rule(closed, "tess", db => set_stage(edit db, :released))
    == "a quiz can't be released while a pile is unmarked"
  closed.marks.put(air, Mark { given: 0 })
  expect broken_rule(closed, "tess", db => set_stage(edit db, :released)) == ""
}

test "a release is never undone" {
  expect broken_rule(school(:released), "tess", db => set_stage(edit db, each(:open, :marking)))
    == "a release is never undone"
}

// Ann, Bo and Cy all wrote "air", which got 0.
fn results_day(stage: Stage = :released) -> State {
  var db = school(stage)
  for id in ["ann", "bo", "cy"] { answer(edit db, id, "Air") }
  db.marks.put(air, Mark { given: 0 })
  db
}

const raise = Ruling { cause: :appeal, from: 0, to: 1, reason: "Close.", at: Moment.epoch() }
const correction = Ruling { ..raise, cause: :correction }

test "after the release, a mark changes only by a ruling" {
  ruled = Mark { given: 0, rulings: [correction] }
  expect broken_rule(results_day(), "tess", db => db.marks.put(air, ruled)) == ""
  quiet = each(Mark { given: 1 }, Mark { given: 0, rulings: [Ruling { ..raise, from: 1 }] })
  expect broken_rule(results_day(), "tess", db => db.marks.put(air, quiet))
    == "after the release, a mark changes only by a ruling"
}

test "marks wait for the quiz to close, and rulings for its release" {
  rule = "marks wait for the quiz to close, and rulings for its release"
  early = school(each(:draft, :open))
  expect broken_rule(early, "tess", db => db.marks.put(air, Mark { given: 0 })) == rule
  ruled = Mark { given: 0, rulings: [correction] }
  expect broken_rule(results_day(:marking), "tess", db => db.marks.put(air, ruled)) == rule
}

fn appeal_air(edit db: State, student_id: Str) {
  db.appeals.put(student_id, Appeal(student_id, air, "It's in the air."))
}

fn appealed() -> State {
  var db = results_day()
  appeal_air(edit db, "ann")
  db
}

test "a pile has at most one open appeal" {
  expect broken_rule(results_day(), "bo", db => appeal_air(edit db, "bo")) == ""
  expect broken_rule(appealed(), "bo", db => appeal_air(edit db, "bo"))
    == "a pile has at most one open appeal"
}

test "only a student in a pile appeals it, and only after the release" {
  rule = "only a student in a pile appeals it, and only after the release"
  expect broken_rule(results_day(), "bo", db => appeal_air(edit db, "ann")) == rule
  expect broken_rule(results_day(:marking), "ann", db => appeal_air(edit db, "ann")) == rule

  // Cy is removed.
  expect broken_rule(results_day(), "cy", db => appeal_air(edit db, "cy")) == rule
  var elsewhere = results_day()
  answer(edit elsewhere, "bo", "Water")
  expect broken_rule(elsewhere, "bo", db => appeal_air(edit db, "bo")) == rule
}

fn close_appeal(edit db: State, ruling: Ruling) {
  _ = db.appeals.update("ann", it => { it = it.closed_by(ruling) })
}

fn add_ruling(edit db: State, part: PartKey, ruling: Ruling) {
  _ = db.marks.update(part, it => it.rulings.push(ruling))
}

fn rule_on_air(edit db: State, ruling: Ruling) {
  close_appeal(edit db, ruling)
  add_ruling(edit db, air, ruling)
}

test "an appeal ends only in a ruling on its whole pile" {
  rule = "an appeal ends only in a ruling on its whole pile"
  expect broken_rule(appealed(), "tess", db => rule_on_air(edit db, raise)) == ""
  expect broken_rule(appealed(), "tess", db => close_appeal(edit db, raise)) == rule
  expect broken_rule(appealed(), "tess", db => db.appeals.remove("ann")) == rule

  var generous = appealed()
  generous.marks.put(air, Mark { given: 1 })
  lower = Ruling { ..raise, cause: :correction, from: 1, to: 0 }
  expect broken_rule(generous, "tess", db => rule_on_air(edit db, lower)) == rule
}

test "a new appeal has no ruling" {
  decided = Appeal("ann", air, "It's in the air.").closed_by(raise)
  expect broken_rule(results_day(), "ann", db => db.appeals.put("ann", decided))
    == "a new appeal has no ruling"
}

// Ann's appeal has raised the pile to 1.
fn heard() -> State {
  var db = appealed()
  rule_on_air(edit db, raise)
  db
}

test "a student appeals each answer only once" {
  expect broken_rule(heard(), "bo", db => appeal_air(edit db, "bo")) == ""
  expect broken_rule(heard(), "ann", db => db.appeals.put("again", Appeal("ann", air, "More.")))
    == "a student appeals each answer only once"
}

const water: PartKey = ("plants", 0, "water")

fn with_water(take db: State) -> State {
  db.marks.put(water, Mark { given: 0 })
  db
}

test "a pile isn't corrected while its appeal is open" {
  rule = "a pile isn't corrected while its appeal is open"
  waiting = with_water(appealed())
  expect broken_rule(waiting, "tess", db => add_ruling(edit db, air, correction)) == rule
  expect broken_rule(waiting, "tess", db => rule_on_air(edit db, correction)) == rule
  expect broken_rule(waiting, "tess", db => add_ruling(edit db, water, correction)) == ""
  later = Ruling { ..correction, from: 1, to: 0 }
  expect broken_rule(heard(), "tess", db => add_ruling(edit db, air, later)) == ""
}

test "a ruling on appeal closes an appeal of that pile" {
  rule = "a ruling on appeal closes an appeal of that pile"
  expect broken_rule(results_day(), "tess", db => add_ruling(edit db, air, raise)) == rule
  expect broken_rule(appealed(), "tess", db => add_ruling(edit db, air, raise)) == rule
  again = Ruling { ..raise, from: 1, to: 2 }
  expect broken_rule(heard(), "tess", db => add_ruling(edit db, air, again)) == rule

  on_two_piles = broken_rule(with_water(appealed()), "tess", db => {
    rule_on_air(edit db, raise)
    add_ruling(edit db, water, raise)
  })

  expect on_two_piles == rule
}

// ## Joined piles

fn join_water(edit db: State) {
  for part in [air, water] { db.joins.put(part, Join { id: "both" }) }
}

// Bo wrote "water" instead, which also got 0, and is joined with "air".
fn joined(take db: State) -> State {
  answer(edit db, "bo", "Water")
  join_water(edit db)
  with_water(db)
}

test "only its teacher joins or separates a quiz's piles, and only while it's closed" {
  rule = "only its teacher joins or separates a quiz's piles, and only while it's closed"
  expect broken_rule(school(each(:marking, :released)), "tess", db => join_water(edit db)) == ""
  expect broken_rule(school(each(:draft, :open)), "tess", db => join_water(edit db)) == rule
  expect broken_rule(school(:marking), "ann", db => join_water(edit db)) == rule
  expect broken_rule(joined(results_day()), "tess", db => db.joins.remove(air)) == ""
  expect broken_rule(joined(results_day()), "ann", db => db.joins.remove(air)) == rule
}

test "all the answers in a pile carry the same mark" {
  rule = "all the answers in a pile carry the same mark"
  closed = results_day(:marking)
  expect broken_rule(closed, "tess", db => join_water(edit db)) == rule
  expect broken_rule(with_water(heard()), "tess", db => join_water(edit db)) == rule
  expect broken_rule(joined(closed), "tess", db => db.marks.put(air, Mark { given: 1 })) == rule

  released = joined(results_day())
  expect broken_rule(released, "tess", db => add_ruling(edit db, water, correction)) == rule
  expect broken_rule(released, "tess", db => rule_on(edit db, water, correction)) == ""
}

test "a joined pile has at most one open appeal" {
  rule = "a pile has at most one open appeal"
  second = Appeal("bo", water, "It's in water.")
  expect broken_rule(joined(results_day()), "bo", db => db.appeals.put("bo", second)) == ""
  expect broken_rule(joined(appealed()), "bo", db => db.appeals.put("bo", second)) == rule

  var apart = with_water(appealed())
  expect broken_rule(apart, "tess", db => join_water(edit db)) == ""
  apart.appeals.put("bo", second)
  expect broken_rule(apart, "tess", db => join_water(edit db)) == rule
}

test "a ruling has to reach each wording of a joined pile, even if it turns the appeal down" {
  (waiting, keep) = (joined(appealed()), Ruling { ..raise, to: 0 })
  expect broken_rule(waiting, "tess", db => rule_on_air(edit db, keep))
    == "an appeal ends only in a ruling on its whole pile"
  on_both = broken_rule(waiting, "tess", db => {
    close_appeal(edit db, keep)
    rule_on(edit db, air, keep)
  })

  expect on_both == ""
}

test "a join doesn't raise answers into a pile whose appeal is open" {
  var waiting = with_water(appealed())
  waiting.marks.put(air, Mark { given: 1 })
  raised = broken_rule(waiting, "tess", db => {
    join_water(edit db)
    add_ruling(edit db, water, correction)
  })

  expect raised == "a pile isn't corrected while its appeal is open"
}
