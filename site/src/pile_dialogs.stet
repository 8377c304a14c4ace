// What a teacher writes to everyone in a pile: a comment before the release, or a correction after.
import calls
import editing { Draft }
import ../../src/marking
import ../../src/rulings
import ../../src/shown_piles { ShownPile }
import ./layout { FormButtons, FormDialog }
import ./pile_parts
import ./ruling_views { ReasonField }

pub view CommentDialog(pile: ShownPile, on.close) {
  var draft = Draft.of(pile.parts[0].comment)  // Until the release, each part has the same one.

  <FormDialog title="“{pile_parts.name(pile)}”" on.close={on.close()}>
    <form
      edits={edit @draft}
      key={pile.id.wording}
      on.submit={
        await Server.marking.set_comment(pile.id, form)
        on.close()
      }
    >
      <label>
        "Comment for everyone who wrote this" <textarea value={edit @draft} autofocus></textarea>
      </label>
      <FormButtons submit="Save" on.cancel={on.close()}/>
    </form>
  </FormDialog>
}

pub view CorrectButton(pile: ShownPile, points: Int, worth: Int) {
  live decision = calls.deciding_on(points)
  var is_open = false

  <button
    class="ghost small"
    aria-label="Change the mark for {pile_parts.name(pile)}"
    on.click={@is_open = true}
  >
    "Change"
  </button>
  if @is_open {
    <FormDialog title="“{pile_parts.name(pile)}”" on.close={@is_open = false}>
      <form
        on.submit={
          await Server.rulings.correct(pile.id, @decision.seen, form)
          @is_open = false
        }
      >
        <label>
          "New mark"
          <select name="points">
            for choice in 0..=worth if choice != points {
              <option value="{choice}">"{choice} out of {worth}"</option>
            }
          </select>
        </label>
        <ReasonField/>
        <FormButtons submit="Change mark" on.cancel={@is_open = false}/>
      </form>
    </FormDialog>
  }
}
