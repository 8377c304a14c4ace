// A quiz that a class has sat, and the steps that a scene takes with it. samples.tests has some to
// start from. A pile goes by any answer that's in it, and a student by their name. Each step is
// about the first question, unless it's given another.
import calls { Edit, Seen }
import test_tabs { BrowserTab }
import server/scenarios { TestClient }
import ./appeals
import ./hearings
import ./joins { Picked }
import ./marking { Desk }
import ./matching
import ./papers { OwnPaper }
import ./quiz { Content }
import ./results { MarkedAnswer }
import ./rulings
import ./school { Classroom, classroom, hand_in, hand_in_all }
import ./shown_piles { ShownPile }
import ./stages

pub data Sitting { room: Classroom, tess: TestClient, id: Text, students: Map<Text, TestClient> }

// Each student hands in their answers, apart from those who are absent, and the quiz closes.
pub fn sit(content: Content, written: [(Text, List<Text>)], absent: [Text] = []) -> Sitting {
  room = classroom()
  id = room.open_quiz(content)
  var students = Map<Text, TestClient>()
  for name in absent { students[name] = room.enroll(name) }
  for (name, answers) in written {
    students[name] = room.enroll(name)
    hand_in_all(students[name], id, answers)
  }

  room.teacher.send(Server.stages.close(id))
  Sitting { tess: room.teacher, room, id, students }
}

// Reopens the quiz for these students' answers, and closes it again.
pub fn Sitting.take_late(self, late: [(Str, Str)]) {
  @tess.send(Server.stages.reopen(@id))
  for (name, answer) in late { hand_in(@students[name], @id, answer) }
  @tess.send(Server.stages.close(@id))
}

pub fn Sitting.release(self) { @tess.send(Server.stages.release(@id)) }

// ## What the teacher sees

pub fn Sitting.open_piles(self) -> BrowserTab { @tess.open_tab("/quizzes/{@id}/piles") }

pub fn Sitting.desk(self) -> Desk { @tess.send(Server.marking.desk(@id)) }

pub fn Sitting.piles(self, question: Int = 0) -> List<ShownPile> {
  @desk().questions[question].piles
}

pub fn Sitting.pile(self, answer: Str, question: Int = 0) -> ShownPile {
  @piles(question).first_where(it => it.has_wording(matching.wording_of(answer)))
    else panic("no pile has {answer}")
}

// Each pile's wordings, size and mark, as in "paris+pariss 3 -".
pub fn Sitting.outline(self) -> List<Text> {
  @piles().map(pile => {
    wordings = pile.parts.map(part => part.wording).join("+")
    "{wordings} {pile.size} {pile.points.map(n => "{n}") else "-"}"
  })
}

pub fn Sitting.comments(self, answer: Str) -> List<Text> {
  @pile(answer).parts.map(part => Text(part.comment))
}

// ## What a student sees

pub fn Sitting.open_paper(self, name: Str) -> BrowserTab {
  @students[name].open_tab("/papers/{@id}")
}

pub fn Sitting.paper(self, name: Str) -> OwnPaper { @students[name].send(Server.papers.mine(@id)) }

pub fn Sitting.answer(self, name: Str, question: Int = 0) -> MarkedAnswer {
  (@paper(name).results else panic("there are no results")).answers[question]
}

pub fn Sitting.history(self, name: Str) -> List<Text> {
  @answer(name).rulings.map(it => "{it.cause.name} {it.from} to {it.to}: {it.reason}")
}

// ## Marking and joining

pub fn Sitting.give(self, answer: Str, points: Int, comment: Str? = none, question: Int = 0) {
  pile = @pile(answer, question)
  @tess.send(Server.marking.give(pile.id, points))
  if comment is some(text) {
    _ = @tess.send(Server.marking.set_comment(pile.id, Edit.of(pile.parts[0].comment, text)))
  }
}

pub fn as_seen(pile: ShownPile) -> Picked {
  wordings = pile.parts.map(part => part.wording)
  Picked { id: pile.id, wordings, points: pile.points, comment: pile.parts[0].comment }
}

pub fn Sitting.pick(self, picked: [Str]) -> Seen<List<Picked>> {
  Seen.of(picked.map(answer => as_seen(@pile(answer))))
}

pub fn Sitting.join(self, picked: [Str], points: Int? = none, comment: Text? = none) {
  @tess.send(Server.joins.before_release(@id, @pick(picked), points, comment))
}

pub fn Sitting.join_released(self, picked: [Str], reason: Text? = none) {
  @tess.send(Server.joins.after_release(@id, @pick(picked), reason))
}

pub fn Sitting.separate(self, answer: Str) {
  @tess.send(Server.joins.separate(Seen.of(as_seen(@pile(answer))), matching.wording_of(answer)))
}

// ## Appeals and rulings

// Appeals the mark that the student's answer has now.
pub fn Sitting.appeal(self, name: Str, argument: Text? = none, question: Int = 0) {
  seen = Seen.of(@answer(name, question).points)
  @students[name].send(Server.appeals.file(@id, question, seen, argument else usual_argument(name)))
}

fn usual_argument(name: Str) -> Text { "So says {name}." }

// The teacher isn't told who appealed, so this only finds an appeal with the usual argument.
pub fn Sitting.decide(self, name: Str, points: Int, reason: Str) {
  hearing = @tess.send(Server.hearings.list(@id))
      .first_where(it => it.argument == usual_argument(name))
    else panic("{name} hasn't appealed")
  @tess.send(Server.hearings.decide(hearing.id, points, reason))
}

pub fn Sitting.correct(self, answer: Str, points: Int, reason: Str) {
  pile = @pile(answer)
  seen = Seen.of(Int(pile.points else panic("it's marked")))
  @tess.send(Server.rulings.correct(pile.id, seen, points, reason))
}

pub fn Sitting.revision(self, question: Int = 0) -> Seen<Int> {
  Seen.of(@desk().questions[question].revision)
}

pub fn Sitting.give_full_marks(self, reason: Str, question: Int = 0) {
  @tess.send(Server.rulings.give_full_marks(@id, question, @revision(question), reason))
}
