// What a student can do about the mark for one answer.
import calls
import icons { Icon }
import ../../src/appeals
import ../../src/results { MarkedAnswer }
import ./layout { FormButtons, FormDialog }

pub view AppealBox(quiz_id: Text, position: Size, answer: MarkedAnswer) {
  live decision = calls.deciding_on(answer.points)
  var is_writing = false

  match answer.standing {
    some(:may_appeal) => <div>
      <button aria-label="Appeal question {position + 1}" on.click={@is_writing = true}>
        <Icon name={icons.hand}/>"Appeal"
      </button>
    </div>
    some(:already_open) => <p class="alert warning">
      <Icon name={icons.hourglass}/>
      "An appeal for this answer is open. Its ruling will count for you too."
    </p>
    some(:waiting(argument)) => <div class="alert warning">
      <Icon name={icons.hourglass}/>
      <div><p>"Your appeal is with your teacher."</p><p class="comment">{argument}</p></div>
    </div>
    some(:heard(argument)) => <p class="muted">
      "You argued: " <span class="comment">{argument}</span>
    </p>
    some(:full_marks) | none => {}
  }

  // This stays open if someone else appeals first, so that the writer learns why they can't.
  if @is_writing {
    <FormDialog title="Appeal “{answer.text}”" on.close={@is_writing = false}>
      <form
        on.submit={
          await Server.appeals.file(quiz_id, position, @decision.seen, form)
          @is_writing = false
        }
      >
        <div>
          <label>
            "In a sentence, why does it deserve more?"
            <textarea name="argument" required autofocus></textarea>
          </label>
        </div>
        <p class="muted">
          "Your name isn't shown with it, and an appeal can't lower the mark. The ruling counts for everyone who wrote this answer. You can appeal it once."
        </p>
        <FormButtons submit="Send appeal" on.cancel={@is_writing = false}/>
      </form>
    </FormDialog>
  }
}
