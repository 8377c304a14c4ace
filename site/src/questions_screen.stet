// A quiz's questions and model answers, for its teacher.
import ../../src/quizzes
import ./question_text { QuestionText }
import ./quiz_frame { QuizFrame }

view QuestionsScreen(id: Text) at "/quizzes/{id}" in QuizFrame {
  live overview = await Server.quizzes.overview(id)

  // This screen may well be on the projector, and a quiz that has closed can still be reopened.
  live is_secret = @overview.summary.stage is :open | :marking
  var is_revealed = false

  if @is_secret {
    <label>
      <input type="checkbox" role="switch" checked={edit @is_revealed} data-never-store=""/>
      "Show model answers"
    </label>
  }
  <ol class="list">
    for i, question in @overview.content.questions key i {
      <li>
        <QuestionText
          position={i}
          question={question}
          shows_answer={@is_revealed or not @is_secret}
        />
      </li>
    }
  </ol>
}
