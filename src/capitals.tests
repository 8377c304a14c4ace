// The quiz that the scenes about joining and about full marks share.
import calls { Edit, Seen }
import server/scenarios { TestClient }
import ./appeals
import ./hearings
import ./joins { Picked }
import ./marking { Desk, PileId, ShownPile }
import ./papers { OwnPaper }
import ./piles
import ./quiz { Content, Question }
import ./results { MarkedAnswer }
import ./rulings
import ./school { Classroom, classroom, hand_in }
import ./stages

pub data Capitals { room: Classroom, tess: TestClient, id: Text, students: Map<Text, TestClient> }

pub const answers: List<(Text, Text)> = [
  ("ann", "Paris"), ("bo", "Paris"), ("cy", "Paris."), ("di", "Pariss"),
  ("ed", "Lyon"), ("flo", "Lyon"), ("gus", "Lyon"),
]

// Everyone but Hal has handed in, with the second question blank, and the quiz has closed.
pub fn closed_capitals(model_answer: Str = "") -> Capitals {
  sit_capitals(answers, model_answer, second_answer: "")
}

pub const towns: List<Text> = [
  "Brest", "Lyon", "Lyon.", "Nice", "Nice.", "Paris", "Paris.", "Pariss",
]

// The first question has a pile of one for each of those, and so three suggestions.
pub fn closed_towns() -> Capitals {
  written = List.filled_by(towns.size, i => (Text("student{i}"), copy towns[i]))
  sit_capitals(written, "", second_answer: "")
}

fn sit_capitals(first_answers: [(Text, Text)], model_answer: Str, second_answer: Str) -> Capitals {
  room = classroom()
  content = Content {
    title: "Capitals",
    questions: [
      Question { id: 1, prompt: "What's the capital of France?", model_answer, worth: 2 },
      Question { id: 2, prompt: "Where's the Louvre?", worth: 2 },
    ],
  }

  id = room.open_quiz(content)
  var students = Map<Text, TestClient>()
  students["hal"] = room.enroll("hal")
  for (name, answer) in first_answers {
    students[name] = room.enroll(name)
    hand_in(students[name], id, answer, second_answer)
  }

  room.teacher.send(Server.stages.close(id))
  Capitals { tess: room.teacher, room, id, students }
}

// Reopens the quiz for these students' answers, and closes it again.
pub fn Capitals.take_late(self, late: [(Str, Str)]) {
  @tess.send(Server.stages.reopen(@id))
  for (name, answer) in late { hand_in(@students[name], @id, answer) }
  @tess.send(Server.stages.close(@id))
}

pub fn Capitals.piles(self) -> List<ShownPile> {
  @tess.send(Server.marking.desk(@id)).questions[0].piles
}

// Each pile's wordings, size and mark, as in "paris+pariss 3 -".
pub fn Capitals.desk(self) -> List<Text> {
  @piles().map(pile => {
    wordings = pile.parts.map(part => part.wording).join("+")
    "{wordings} {pile.size} {pile.points.map(n => "{n}") else "-"}"
  })
}

pub fn Capitals.pile(self, answer: Str) -> ShownPile {
  @piles().first_where(it => it.has_wording(piles.wording_of(answer)))
    else panic("no pile has {answer}")
}

pub fn Capitals.comments(self, answer: Str) -> List<Text> {
  @pile(answer).parts.map(part => Text(part.comment))
}

pub fn Capitals.give(self, answer: Str, points: Int, comment: Str? = none) {
  pile = @pile(answer)
  @tess.send(Server.marking.give(pile.id, points))
  if comment is some(text) {
    _ = @tess.send(Server.marking.set_comment(pile.id, Edit.of(pile.parts[0].comment, text)))
  }
}

pub fn as_seen(pile: ShownPile) -> Picked {
  wordings = pile.parts.map(part => part.wording)
  Picked { id: pile.id, wordings, points: pile.points, comment: pile.parts[0].comment }
}

pub fn Capitals.pick(self, picked: [Str]) -> Seen<List<Picked>> {
  Seen.of(picked.map(answer => as_seen(@pile(answer))))
}

pub fn Capitals.join(self, picked: [Str], points: Int? = none, comment: Text? = none) {
  @tess.send(Server.joins.before_release(@id, @pick(picked), points, comment))
}

pub fn Capitals.separate(self, answer: Str) {
  @tess.send(Server.joins.separate(Seen.of(as_seen(@pile(answer))), piles.wording_of(answer)))
}

// ## After the release

// "Paris" has 2 and the rest have 0, and "Pariss" has a comment.
pub fn released_capitals() -> Capitals {
  quiz = closed_capitals()
  quiz.give("Paris", 2)
  quiz.give("Paris.", 0)
  quiz.give("Pariss", 0, "Check it")
  quiz.give("Lyon", 0)
  quiz.tess.send(Server.stages.release(quiz.id))
  quiz
}

pub fn Capitals.join_released(self, picked: [Str], reason: Text? = none) {
  @tess.send(Server.joins.after_release(@id, @pick(picked), reason))
}

pub fn Capitals.paper(self, name: Str) -> OwnPaper { @students[name].send(Server.papers.mine(@id)) }

pub fn Capitals.answer(self, name: Str) -> MarkedAnswer {
  (@paper(name).results else panic("there are no results")).answers[0]
}

pub fn Capitals.history(self, name: Str) -> List<Text> {
  @answer(name).rulings.map(it => "{it.cause.name} {it.from} to {it.to}: {it.reason}")
}

pub fn Capitals.appeal(self, name: Str) {
  @students[name].send(
    Server.appeals.file(@id, 0, Seen.of(@answer(name).points), "So says {name}.")
  )
}

pub fn Capitals.decide(self, name: Str, points: Int, reason: Str) {
  hearing = @tess.send(Server.hearings.list(@id))
      .first_where(it => it.argument == "So says {name}.")
    else panic("{name} hasn't appealed")
  @tess.send(Server.hearings.decide(hearing.id, points, reason))
}

pub fn Capitals.correct(self, answer: Str, points: Int, reason: Str) {
  pile = @pile(answer)
  seen = Seen.of(Int(pile.points else panic("it's marked")))
  @tess.send(Server.rulings.correct(pile.id, seen, points, reason))
}

// ## With a faulty question

// On the first question, "Paris" has 2, "Pariss" 1 and "Lyon" 0. On the second, everyone has 1.
pub fn marked_faulty_quiz() -> Capitals {
  written: List<(Text, Text)> = [
    ("ann", "Paris"), ("bo", "Paris"), ("cy", "Pariss"), ("di", "Lyon"), ("ed", "Lyon"),
    ("flo", ""),
  ]
  quiz = sit_capitals(written, "", second_answer: "Seine")
  quiz.give("Paris", 2)
  quiz.give("Pariss", 1, "Spelling")
  quiz.give("Lyon", 0)
  quiz.tess.send(Server.marking.give(PileId { quiz_id: quiz.id, question: 1, wording: "seine" }, 1))
  quiz
}

pub fn faulty_quiz() -> Capitals {
  quiz = marked_faulty_quiz()
  quiz.tess.send(Server.stages.release(quiz.id))
  quiz
}

pub fn Capitals.whole_desk(self) -> Desk { @tess.send(Server.marking.desk(@id)) }

pub fn Capitals.revision(self, question: Int = 0) -> Seen<Int> {
  Seen.of(@whole_desk().questions[question].revision)
}

pub fn Capitals.give_full_marks(self, reason: Str, question: Int = 0) {
  @tess.send(Server.rulings.give_full_marks(@id, question, @revision(question), reason))
}
