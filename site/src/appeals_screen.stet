// A quiz's appeals, for its teacher to rule on.
import icons { Icon }
import widgets/toasts
import ../../src/hearings { Hearing }
import ./credit { Credit, Score }
import ./pile_parts
import ./pile_row { PileFace }
import ./question_text { QuestionText }
import ./quiz_frame { QuizFrame }
import ./ruling_views { PileRuling, ReasonField }

view AppealsScreen(id: Text) at "/quizzes/{id}/appeals" in QuizFrame {
  live all = await Server.hearings.list(id)
  live waiting = @all.filter(hearing => hearing.ruling is none)
  live decided = @all.filter(hearing => hearing.ruling is not none).reversed()

  for hearing in @waiting { <HearingCard hearing={hearing}/> }
  if @waiting.is_empty() {
    <div class="empty"><Icon name={icons.gavel}/><p>"No appeals are waiting."</p></div>
  }
  if not @decided.is_empty() { <h2>"Already decided"</h2> }
  for hearing in @decided { <HearingCard hearing={hearing}/> }
}

view HearingCard(hearing: Hearing) {
  live pile = hearing.pile
  live points = @pile.points else panic("an appealed pile has a mark")

  <article class="card stack">
    <QuestionText position={@pile.id.question} question={hearing.question}/>
    <div class="appealed credit-{Credit(@points, hearing.question.worth).name}">
      <PileFace pile={@pile}/>
      <Score points={@points} worth={hearing.question.worth}/>
    </div>
    <div class="argument">
      <p class="eyebrow">"A student in this pile argues"</p>
      <p class="written">{hearing.argument}</p>
    </div>
    if hearing.ruling is some(ruling) {
      <PileRuling pile={@pile} ruling={ruling}/>
    } else {
      for i, earlier in pile_parts.history(@pile) key i {
        <PileRuling pile={@pile} ruling={earlier}/>
      }
      <RulingForm hearing={hearing} points={@points}/>
    }
  </article>
}

view RulingForm(hearing: Hearing, points: Int) {
  <form
    on.submit={
      students = hearing.pile.size.with_noun("student", "students")
      await Server.hearings.decide(hearing.id, form)
      toasts.show("Your ruling has gone to {students}.", kind: :success)
    }
  >
    <fieldset>
      <legend>"Your ruling"</legend>
      <div class="row">
        for choice in points..=hearing.question.worth {
          <label>
            <input type="radio" name="points" value="{choice}" required/>
            if choice == points { "Keep at {choice}" } else { "Raise to {choice}" }
          </label>
        }
      </div>
    </fieldset>
    <ReasonField/>
    <div><button class="primary">"Rule on the whole pile"</button></div>
  </form>
}
