// A quiz's questions and model answers, for its teacher.
import ../../src/quizzes
import ./question_text { QuestionText }
import ./quiz_frame { QuizFrame }

view QuestionsScreen(id: Text) at "/quizzes/{id}" in QuizFrame {
  live overview = await Server.quizzes.overview(id)

  <ol class="list">
    for i, question in @overview.content.questions key i {
      <li>
        <QuestionText position={i} question={question}/>
      </li>
    }
  </ol>
}
