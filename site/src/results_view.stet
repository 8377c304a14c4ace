// A student's marked paper.
import ../../src/results { MarkedAnswer, Results }
import ./appeal_box { AppealBox }
import ./credit { Score }
import ./question_text { QuestionText, Written }
import ./ruling_views { RulingNote }

pub view ResultsView(quiz_id: Text, results: Results) {
  <p class="total" role="status">
    "You scored " <strong>"{results.total}"</strong> " out of {results.full_marks}"
  </p>
  for i, answer in results.answers key i {
    <AnswerCard quiz_id={quiz_id} position={i} answer={answer}/>
  }
}

view AnswerCard(quiz_id: Text, position: Size, answer: MarkedAnswer) {
  <article class="card stack long-form">
    <QuestionText position={position} question={answer.question}/>
    <div class="answer">
      <div>
        <p class="eyebrow">"You wrote"</p>
        <Written text={answer.text}/>
        if not answer.comment.is_blank() { <p class="comment">"Your teacher: {answer.comment}"</p> }
      </div>
      <Score points={answer.points} worth={answer.question.worth}/>
    </div>
    for i, ruling in answer.rulings key i { <RulingNote ruling={ruling}/> }
    <AppealBox quiz_id={quiz_id} position={position} answer={answer}/>
  </article>
}
