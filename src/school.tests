// A class, and its steps until a quiz closes. sitting.tests has those that follow.
import calls { CallError, Edit, Seen }
import time
import server/scenarios { TestClient }
import ./account { joined }
import ./classes
import ./drafting
import ./home
import ./joins { Picked }
import ./papers { Answer, Sheet }
import ./people { invited }
import ./quiz { Content, Question }
import ./shown_piles { PileId }
import ./stages

pub data Classroom { teacher: TestClient, id: Text, code: Text }

// Tess teaches Science.
pub fn classroom(teacher_name: Str = "tess") -> Classroom {
  (teacher, _) = invited(teacher_name, :teacher)
  id = teacher.send(Server.classes.add("Science"))
  Classroom { teacher, id, code: teacher.send(Server.classes.roster(id)).code }
}

pub fn Classroom.enroll(self, name: Str) -> TestClient {
  student = joined(name)
  student.send(Server.home.join(@code))
  student
}

pub fn Classroom.student_id(self, name: Str) -> Text {
  students = @teacher.send(Server.classes.roster(@id)).students
  students.first_where(it => it.name == name)?.id else panic("{name} isn't in the class")
}

// Whether a call was turned away because of who made it.
pub fn is_refusal(error: CallError) -> Bool { error.kind is :forbidden | :not_found }

pub const plants = Content {
  title: "Plants",
  questions: [
    Question { id: 1, prompt: "Which gas goes in?", model_answer: "Carbon dioxide", worth: 2 },
    Question { id: 2, prompt: "Which sugar is made?", model_answer: "Glucose", worth: 3 },
  ],
}

pub fn Classroom.draft_quiz(self, content: Content = plants) -> Text {
  @teacher.send(Server.drafting.add(@id, content))
}

pub fn Classroom.open_quiz(self, content: Content = plants, deadline: Moment? = none) -> Text {
  id = @draft_quiz(content)
  @teacher.send(Server.stages.open(id, Seen.of(content), deadline))
  id
}

// A scene starts just after 09:00 on this day.
pub fn today_at(clock: Str) -> Moment {
  time.parse("2027-03-01T{clock}:00Z") else panic("not a time")
}

pub fn sheet(first: Str, second: Str) -> Sheet { sheet_of([first, second]) }

fn sheet_of(answers: [Text]) -> Sheet {
  Sheet { answers: List.filled_by(answers.size, i => Answer { question: i, text: answers[i] }) }
}

// Most scenes have a quiz of two questions.
pub fn hand_in(student: TestClient, quiz_id: Str, first: Str, second: Str = "") {
  hand_in_all(student, quiz_id, [first, second])
}

pub fn hand_in_all(student: TestClient, quiz_id: Str, answers: [Text]) {
  saved = student.send(Server.papers.mine(quiz_id)).sheet
  _ = student.send(Server.papers.hand_in(quiz_id, Edit.of(saved, sheet_of(answers))))
}

// How a teacher sees a pile of the first question that has these wordings, and no comment.
pub fn picked(quiz_id: Str, wordings: [Str], points: Int?) -> Picked {
  Picked {
    id: PileId { quiz_id, question: 0, wording: wordings[0] },
    wordings: wordings.map(wording => Text(wording)),
    points,
    comment: "",
  }
}

pub fn picked_apart(quiz_id: Str, wordings: [Str], points: Int?) -> Seen<List<Picked>> {
  Seen.of(wordings.map(wording => picked(quiz_id, [wording], points)))
}
