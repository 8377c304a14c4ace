// A student's screen for one quiz, which follows it from stage to stage.
import icons { Icon }
import ../../src/papers { OwnPaper }
import ./answer_form { AnswerForm }
import ./layout { BackLink, Shell }
import ./phrases
import ./question_text { NumberedPrompt, Written }
import ./results_view { ResultsView }

view PaperScreen(id: Text) at "/papers/{id}" in Shell {
  live paper = await Server.papers.mine(id)
  live quiz = @paper.summary

  <title>{@quiz.title}</title>
  <header>
    <hgroup>
      <BackLink/>
      <h1>{@quiz.title}</h1>
      <p>
        {phrases.quiz_size(@quiz.question_count, @quiz.full_marks)}
        if @quiz.deadline is not none { " · {phrases.open_until(@quiz.deadline)}" }
      </p>
    </hgroup>
  </header>
  if @quiz.stage == :open {
    <AnswerForm id={id} paper={@paper}/>
  } else if @paper.results is some(results) {
    <ResultsView quiz_id={id} results={results}/>
  } else if @quiz.handed_in is none {
    <div class="empty">
      <Icon name={icons.lock}/><p>"This quiz closed before you handed it in."</p>
    </div>
  } else {
    <AwaitingResults paper={@paper}/>
  }
}

view AwaitingResults(paper: OwnPaper) {
  <p class="alert">
    <Icon name={icons.hourglass}/>"Your teacher is marking. Your results will appear here."
  </p>
  <ol class="list">
    for i, question in paper.questions key i {
      <li>
        <div>
          <NumberedPrompt position={i} prompt={question.prompt} worth={question.worth}/>
          <Written text={paper.sheet.answers[i].text}/>
        </div>
      </li>
    }
  </ol>
}
