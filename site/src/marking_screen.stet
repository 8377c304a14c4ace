// A teacher marks one question at a time, from its largest pile to its smallest.
import icons { Icon }
import widgets/shortcuts { Command }
import widgets/tabs
import ../../src/marking
import ../../src/shown_piles { QuestionPiles }
import ./join_keys
import ./page_keys { PageKeys }
import ./pile_row { shown_points }
import ./question_desk { QuestionDesk }
import ./quiz_frame { QuizFrame }

type Shortcut = give(Int) | down | up | next_question

fn commands(worth: Int) -> List<Command<Shortcut>> {
  var all: List<Command<Shortcut>> = [
    Command { id: :down, label: "Pile below", keys: "j" },
    Command { id: :up, label: "Pile above", keys: "k" },
    Command { id: :next_question, label: "Next question", keys: "n" },
  ]
  for points in 0..=worth {
    all.push(Command { id: :give(points), label: "Give {points}", keys: "{points}" })
  }

  all
}

view MarkingScreen(id: Text, edit question: Int = 1) at "/quizzes/{id}/piles" in QuizFrame {
  live desk = await Server.marking.desk(id)
  live position = min(max(@question, 1), @desk.questions.size) - 1
  live piles = @desk.questions.get(@position)?.piles else []
  live is_finished = @desk.stage == :marking and @desk.questions.all(it => piles_left(it) == 0)
  live joins_made = join_keys.own_joins()
  var listener = shortcuts.Listener()

  // The keys mark the largest pile that's left, unless the teacher has moved to another. That
  // goes by its wording, since a join can change the order.
  var moved_to: Text? = none
  live cursor: Int = @piles.find_where(pile => pile.parts.any(part => part.wording == @moved_to))
    else @piles.find_where(pile => shown_points(pile) is none)
    else @piles.size

  fn show(wanted: Int) {
    if wanted >= @desk.questions.size { return }
    (@question, @moved_to) = (wanted + 1, none)
    Window.scroll_into_view("desk")
  }

  fn press(key: KeyEvent) {
    if @desk.stage != :marking { return }
    shortcut = @listener.press(key, commands(@desk.questions[@position].question.worth)) else return
    match shortcut {
      :give(_) if key.repeat => {}  // A key that's held down would mark piles unread.
      :give(points) => {
        if @piles.get(@cursor) is some(pile) { Server.marking.give(pile.id, points) }
        @moved_to = none
      }
      :down => @moved_to = @piles.get(min(@cursor + 1, @piles.size - 1))?.id.wording
      :up => @moved_to = @piles.get(max(@cursor - 1, 0))?.id.wording
      :next_question => show(@position + 1)
    }

    if 0 <= @cursor < @piles.size { Window.scroll_into_view("pile-{@cursor}") }
  }

  <PageKeys on.press={press(value)}/>
  <div>
    // This takes the focus from the tab that led here, so that Tab goes on to the piles.
    <h2 id="desk" class="sr-only" tabindex="-1" autofocus={@desk.stage == :marking}>
      "Piles of answers"
    </h2>
    if @desk.questions.get(@position) is some(current) {
      <div class="desk">
        <QuestionTabs questions={@desk.questions} position={@position} on.select={show(value)}/>
        <tabs.Panel id="questions" class="stack">
          <QuestionDesk
            key={@position}
            quiz_id={id}
            position={@position}
            current={current}
            cursor={@cursor}
            is_marking={@desk.stage == :marking}
            has_next={@position + 1 < @desk.questions.size}
            joins_made={@joins_made}
            on.next={show(@position + 1)}
          />
          if @is_finished {
            <p class="alert success">
              <Icon name={icons.check}/>
              <span>
                "Every pile has a mark. "
                <button class="link" on.click={Window.focus("release")}>"Go to the release"</button>
              </span>
            </p>
          }
        </tabs.Panel>
      </div>
    } else {
      <div class="empty">
        <Icon name={icons.layers}/>
        <p>"The answers are sorted into piles when the quiz closes."</p>
      </div>
    }
  </div>
}

fn piles_left(question: QuestionPiles) -> Int { question.piles.count(pile => pile.points is none) }

view QuestionTabs(questions: List<QuestionPiles>, position: Int, on.select: Int) {
  <tabs.Tabs
    id="questions"
    class="question-tabs"
    aria-label="Questions to mark"
    is_vertical={true}
    items={List.filled_by(questions.size, i => Int(i))}
    selected={position}
    on.select={on.select(value)}
  >
    view label(i) {
      left = piles_left(questions[i])
      <span>"Question {i + 1} "</span>
      if left == 0 {
        <span class="badge success">"Done"</span>
      } else {
        <span class="badge">"{left} left"</span>
      }
    }
  </tabs.Tabs>
}
