// Giving every pile of a faulty question full marks, after the release.
import calls
import icons { Icon }
import widgets/toasts
import ../../src/rulings
import ../../src/shown_piles { QuestionPiles, ShownPile }
import ../../src/texts { Reason }
import ./layout { FormButtons, FormDialog }
import ./phrases
import ./ruling_views { ReasonField }

fn below_full_marks(current: QuestionPiles) -> List<ShownPile> {
  current.piles.filter(pile => pile.points != current.question.worth)
}

pub view FullMarksButton(quiz_id: Text, position: Int, current: QuestionPiles) {
  var is_asking = false

  if not below_full_marks(current).is_empty() {
    <div>
      <button on.click={@is_asking = true}>
        <Icon name={icons.check_check}/>"Give every pile full marks"
      </button>
    </div>
  }

  // This stays open if another device gets there first, so that the teacher learns why it's
  // refused.
  if @is_asking {
    <FullMarksDialog
      quiz_id={quiz_id}
      position={position}
      current={current}
      on.close={@is_asking = false}
    />
  }
}

// The teacher decides on the figures here, so a change from before this opened doesn't stop them.
view FullMarksDialog(quiz_id: Text, position: Int, current: QuestionPiles, on.close) {
  live decision = calls.deciding_on(current.revision)
  live rising = below_full_marks(current)
  live answers = @rising.sum(pile => pile.size).with_noun("answer", "answers")

  fn give(reason: Reason) {
    await Server.rulings.give_full_marks(quiz_id, position, @decision.seen, reason)
    toasts.show("Every pile now has full marks.", kind: :success)
    await on.close()
    Window.focus("desk")  // The button that had the focus is gone.
  }

  <FormDialog title="Full marks for question {position + 1}" on.close={on.close()}>
    <form on.submit={await give(form)}>
      <div role="status">
        <p>"{@answers} will rise to {phrases.marks(current.question.worth)}."</p>
        <p>"{current.blanks.with_noun("blank answer", "blank answers")} will stay at 0."</p>
      </div>
      if @rising.any(pile => pile.has_open_appeal) {
        <p class="alert warning">
          <Icon name={icons.hourglass}/>
          <span>
            "This has to wait until you've ruled on this question's "
            <a href="/quizzes/{quiz_id}/appeals">"open appeals"</a>"."
          </span>
        </p>
      }
      <ReasonField readers="The students whose marks rise"/>
      <FormButtons submit="Give full marks" on.cancel={on.close()}/>
    </form>
  </FormDialog>
}
