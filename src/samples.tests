// The quizzes that scenes start from, each at the stages that they need.
import ./quiz { Content, Question }
import ./school { plants }
import ./sitting { sit, Sitting }

// ## Plants, with piles on both questions

// Four students have handed in. There are five piles and one blank.
pub fn closed_plants() -> Sitting {
  sit(plants, [
    ("ann", ["carbon  dioxide", "Sucrose"]),
    ("bo", ["CO2", "glucose"]),
    ("cy", [" co 2", "Starch"]),
    ("di", ["CO2", " "]),
  ])
}

// Out of 5, Ann gets 2 + 1, Bo 1 + 3, Cy 1 + 0, and Di 1 and a blank.
pub fn marked_plants() -> Sitting {
  quiz = closed_plants()
  quiz.give("Carbon dioxide", 2)
  quiz.give("CO2", 1)
  quiz.give("Glucose", 3, question: 1)
  quiz.give("Sucrose", 1, question: 1)
  quiz.give("Starch", 0, question: 1)
  quiz
}

pub fn released_plants() -> Sitting {
  quiz = marked_plants()
  quiz.release()
  quiz
}

// ## Capitals, with piles to join

// Hal is in the class too, and hands nothing in.
fn sit_capitals(first: [(Text, Text)], second: Text = "", model_answer: Str = "") -> Sitting {
  content = Content {
    title: "Capitals",
    questions: [
      Question { id: 1, prompt: "What's the capital of France?", model_answer, worth: 2 },
      Question { id: 2, prompt: "Where's the Louvre?", worth: 2 },
    ],
  }

  written: List<(Text, List<Text>)> = first.map(((name, answer)) => (name, [answer, second]))
  sit(content, written, absent: ["hal"])
}

pub const capitals: List<(Text, Text)> = [
  ("ann", "Paris"), ("bo", "Paris"), ("cy", "Paris."), ("di", "Pariss"),
  ("ed", "Lyon"), ("flo", "Lyon"), ("gus", "Lyon"),
]

// Those are the answers to the first question, and the second is left blank.
pub fn closed_capitals(model_answer: Str = "") -> Sitting {
  sit_capitals(capitals, model_answer: model_answer)
}

// "Paris" has 2 and the rest have 0, and "Pariss" has a comment.
pub fn released_capitals() -> Sitting {
  quiz = closed_capitals()
  quiz.give("Paris", 2)
  quiz.give("Paris.", 0)
  quiz.give("Pariss", 0, "Check it")
  quiz.give("Lyon", 0)
  quiz.release()
  quiz
}

pub const towns: List<Text> = [
  "Brest", "Lyon", "Lyon.", "Nice", "Nice.", "Paris", "Paris.", "Pariss",
]

// The first question has a pile of one for each of those, and so three suggestions.
pub fn closed_towns() -> Sitting {
  sit_capitals(List.filled_by(towns.size, i => (Text("student{i}"), copy towns[i])))
}

// ## Capitals, with a faulty question

// On the first question, "Paris" has 2, "Pariss" 1 and "Lyon" 0. On the second, everyone has 1.
pub fn marked_faulty_quiz() -> Sitting {
  written: List<(Text, Text)> = [
    ("ann", "Paris"), ("bo", "Paris"), ("cy", "Pariss"), ("di", "Lyon"), ("ed", "Lyon"),
    ("flo", ""),
  ]
  quiz = sit_capitals(written, second: "Seine")
  quiz.give("Paris", 2)
  quiz.give("Pariss", 1, "Spelling")
  quiz.give("Lyon", 0)
  quiz.give("Seine", 1, question: 1)
  quiz
}

pub fn released_faulty_quiz() -> Sitting {
  quiz = marked_faulty_quiz()
  quiz.release()
  quiz
}
