// How questions and answers are shown.
import ../../src/quiz { Question }
import ./phrases

pub view QuestionText(position: Int, question: Question, shows_answer: Bool = true) {
  <div>
    <NumberedPrompt position={position} prompt={question.prompt} worth={question.worth}/>
    if shows_answer and not question.model_answer.is_blank() {
      <p class="muted">"Model answer: " <strong>{question.model_answer}</strong></p>
    }
  </div>
}

// A student who is waiting for their results is sent only this much of a question.
pub view NumberedPrompt(position: Int, prompt: Str, worth: Int) {
  <p class="eyebrow">{phrases.question_heading(position, worth)}</p>
  <p class="prompt">{prompt}</p>
}

// What a student wrote.
pub view Written(text: Str) {
  if text.is_blank() { <p class="muted">"Left blank"</p> } else { <p class="written">{text}</p> }
}
