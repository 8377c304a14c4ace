// One question's piles.
import icons { Icon }
import widgets/shortcuts { KeyCaps }
import ../../src/marking
import ../../src/shown_piles { QuestionPiles, ShownPile }
import ./full_marks { FullMarksButton }
import ./join_controls { JoinBar }
import ./join_keys { own_joins }
import ./pile_row { PileRow, shown_points }
import ./question_text { QuestionText }
import ./suggestions { Suggestions }

pub view QuestionDesk(
  quiz_id: Text,
  position: Int,
  current: QuestionPiles,
  cursor: Int,
  is_marking: Bool,
  has_next: Bool,
  joins_made: own_joins,
  on.next,
) {
  live unmarked = current.piles.filter(pile => shown_points(pile) is none)

  // Picks go by wording, so that one follows its pile into a join that's made on another device.
  var picks = Set<Text>()
  live picked = current.piles.filter(pile => pile.parts.any(part => @picks.has(part.wording)))

  fn pick(pile: ShownPile, is_picked: Bool) {
    @picks.retain(wording => not pile.parts.any(part => part.wording == wording))
    if is_picked { @picks.add(pile.id.wording) }
  }

  <div class="stack">
    <QuestionText position={position} question={current.question}/>
    if is_marking and not current.piles.is_empty() { <KeyHints worth={current.question.worth}/> }
    if not is_marking {
      <FullMarksButton quiz_id={quiz_id} position={position} current={current}/>
    }
    if current.piles.size > 1 {
      <p class="eyebrow">
        "Tick piles that mean the same to join them."
        <span class="wide-only">" From a tick box, "<KeyCaps keys="enter"/>" goes to Join."</span>
      </p>
    }
    <Suggestions piles={current.piles} is_marking={is_marking} joins_made={joins_made}/>
    <ol aria-label="Piles, largest first">
      for i, pile in current.piles key pile.id.wording {
        <PileRow
          id="pile-{i}"
          pile={pile}
          worth={current.question.worth}
          is_marking={is_marking}
          is_picked={
            if current.piles.size > 1 { @picked.any(it => it.id == pile.id) } else { none }
          }
          aria-current={if is_marking and i == cursor { "true" }}
          on.pick={pick(pile, value)}
        />
      }
    </ol>
    if not @picked.is_empty() {
      <JoinBar
        picked={@picked}
        is_marking={is_marking}
        joins_made={joins_made}
        on.clear={@picks.clear()}
        on.joined={for pile in value { pick(pile, false) }}
      />
    }
    if current.piles.is_empty() { <p class="empty">"Nobody answered this question."</p> }
    <div class="row">
      <p class="muted blanks">
        if current.blanks > 0 {
          "{current.blanks.with_noun("blank answer gets", "blank answers get")} 0."
        }
      </p>
      if @unmarked.size > 1 {
        <button
          on.click={
            await Server.marking.give_rest_zero(
              quiz_id,
              position,
              @unmarked.map(pile => pile.id.wording),
            )
          }
        >
          "Give 0 to the {@unmarked.size} piles left"
        </button>
      }
      if has_next {
        <button on.click={on.next()}>"Next question" <Icon name={icons.arrow_right}/></button>
      }
    </div>
  </div>
}

view KeyHints(worth: Int) {
  <p class="eyebrow wide-only hints">
    <span><KeyCaps keys="0"/>" to "<KeyCaps keys="{worth}"/>" marks the outlined pile"</span>
    <span><KeyCaps keys="j"/>" "<KeyCaps keys="k"/>" down and up"</span>
    <span><KeyCaps keys="n"/>" next question"</span>
  </p>
}
