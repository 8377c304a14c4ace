// How questions and answers are shown.
import ../../src/quiz { Question }
import ./phrases

pub view QuestionText(position: Int, question: Question, shows_answer: Bool = true) {
  <div>
    <p class="eyebrow">{phrases.question_heading(position, question.worth)}</p>
    <p class="prompt">{question.prompt}</p>
    if shows_answer and not question.model_answer.is_blank() {
      <p class="muted">"Model answer: " <strong>{question.model_answer}</strong></p>
    }
  </div>
}

// What a student wrote.
pub view Written(text: Str) {
  if text.is_blank() { <p class="muted">"Left blank"</p> } else { <p class="written">{text}</p> }
}
