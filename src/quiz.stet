// A quiz, as it's saved.
import ./texts { AnswerText, Prompt, Title }

pub type Worth = Int where 1 <= it <= 9, "Choose from 1 to 9 marks."

// `id` only tells the editor's rows apart. Elsewhere a question goes by its position, which can't
// change once the quiz has been opened.
pub data Question { key id: Int, prompt: Prompt, model_answer: AnswerText = "", worth: Worth = 1 }

pub type Questions = List<Question>
  where 1 <= it.size <= 50 and Set.of(it.map(question => question.id)).size == it.size,
    "A quiz has from 1 to 50 different questions."

// The part of a quiz that its teacher writes.
pub data Content { title: Title, questions: Questions }

pub type Stage = draft | open | marking | released

pub data Quiz { class_id: Text, content: Content, stage: Stage = :draft, deadline: Moment? = none }

pub fn Quiz.full_marks(self) -> Int { @content.questions.sum(question => question.worth) }

// A question that doesn't exist is worth nothing.
pub fn Quiz.worth(self, question: Int) -> Int { @content.questions.get(question)?.worth else 0 }

pub fn Quiz.is_closed(self) -> Bool { @stage is :marking | :released }

// Whether it's still open although its time is up.
pub fn Quiz.is_overdue(self, now: Moment) -> Bool {
  @stage == :open and @deadline is some(deadline) and deadline <= now
}

pub fn Quiz.takes_answers(self, now: Moment) -> Bool {
  claim if result { @stage == :open }
  claim if result and @deadline is some(deadline) { now < deadline }

  @stage == :open and not @is_overdue(now)
}

pub fn Quiz.closed(self) -> Quiz { Quiz { ..self, stage: :marking, deadline: none } }

test "two questions can't have one id" {
  expect Questions.of([Question { id: 1, prompt: "A?" }, Question { id: 1, prompt: "B?" }]) is none
}
