// A teacher marks one question at a time, from its largest pile to its smallest.
import icons { Icon }
import widgets/tabs
import ../../src/marking { QuestionPiles }
import ./pile_row { PileRow }
import ./question_text { QuestionText }
import ./quiz_frame { QuizFrame }

view MarkingScreen(id: Text, edit question: Int = 1) at "/quizzes/{id}/piles" in QuizFrame {
  live desk = await Server.marking.desk(id)
  live position = min(max(@question, 1), @desk.questions.size) - 1

  if @desk.questions.get(@position) is some(current) {
    <div class="desk">
      <QuestionTabs
        questions={@desk.questions}
        position={@position}
        on.select={@question = value + 1}
      />
      <tabs.Panel id="questions">
        <QuestionDesk key={@position} position={@position} current={current}/>
      </tabs.Panel>
    </div>
  } else {
    <div class="empty">
      <Icon name={icons.layers}/>
      <p>"The answers are sorted into piles when the quiz closes."</p>
    </div>
  }
}

view QuestionTabs(questions: List<QuestionPiles>, position: Int, on.select: Int) {
  <tabs.Tabs
    id="questions"
    class="question-tabs"
    aria-label="Questions to mark"
    is_vertical={true}
    items={List.filled_by(questions.size, i => Int(i))}
    selected={position}
    on.select={on.select(value)}
  >
    view label(i) {
      left = questions[i].piles.count(pile => pile.points is none)
      <span>"Question {i + 1} "</span>
      if left == 0 {
        <span class="badge success">"Done"</span>
      } else {
        <span class="badge">"{left} left"</span>
      }
    }
  </tabs.Tabs>
}

view QuestionDesk(position: Int, current: QuestionPiles) {
  <div class="stack">
    <QuestionText position={position} question={current.question}/>
    <ol class="piles" aria-label="Piles, largest first">
      for pile in current.piles key pile.id.wording {
        <PileRow pile={pile} worth={current.question.worth}/>
      }
    </ol>
    if current.piles.is_empty() { <p class="empty">"Nobody answered this question."</p> }
    if current.blanks > 0 {
      <p class="muted">"{current.blanks.with_noun("blank answer gets", "blank answers get")} 0."</p>
    }
  </div>
}
