// One pile on the teacher's desk.
import calls
import icons { Icon }
import ../../src/joins
import ../../src/marking
import ../../src/shown_piles { ShownPile }
import ./credit { Credit, Score }
import ./phrases
import ./pile_dialogs { CommentDialog, CorrectButton }
import ./pile_parts
import ./ruling_views { PileRuling }

// A mark shows as soon as it's given, and goes back by itself if it's refused.
pub fn shown_points(pile: ShownPile) -> Int? {
  Server.marking.give.pending_for(pile.id)?.points else pile.points
}

// `is_picked` is none if there's no other pile to join it with.
pub view PileRow(
  pile: ShownPile,
  worth: Int,
  is_marking: Bool,
  is_picked: Bool?,
  on.pick: Bool,
  ...li,
) {
  live decision = calls.deciding_on(pile_parts.as_picked(pile))

  <li class="pile credit-{Credit(shown_points(pile), worth).name}" ...>
    if is_picked is some(is_ticked) {
      <label class="pick">
        <input
          type="checkbox"
          aria-label="Pick {pile_parts.name(pile)}"
          checked={is_ticked}
          on.change={on.pick(checked)}
          on.keydown.enter.prevent={Window.focus("join")}
        />
      </label>
    }
    <PileFace
      pile={pile}
      can_separate={true}
      on.separate={await Server.joins.separate(@decision.seen, value)}
    />
    if is_marking {
      <MarkButtons pile={pile} worth={worth}/>
    } else if pile.points is some(points) {
      <CorrectButton pile={pile} points={points} worth={worth}/>
      <Score points={points} worth={worth}/>
    }
    for i, ruling in pile_parts.history(pile) key i { <PileRuling pile={pile} ruling={ruling}/> }
  </li>
}

view MarkButtons(pile: ShownPile, worth: Int) {
  live answer = pile_parts.name(pile)
  var is_commenting = false

  <div class="points" role="group" aria-label="Mark for {@answer}">
    for choice in 0..=worth {
      <button
        aria-label="Give {choice} to {@answer}"
        aria-pressed={shown_points(pile) == choice}
        on.click={Server.marking.give(pile.id, choice)}
      >
        "{choice}"
      </button>
    }
  </div>
  <button
    class="ghost icon"
    aria-label="Comment on {@answer}"
    data-tip="Comment"
    disabled={shown_points(pile) is none}
    on.click={@is_commenting = true}
  >
    <Icon name={icons.message_square}/>
  </button>
  if @is_commenting {
    <CommentDialog pile={pile} on.close={@is_commenting = false}/>
  }
}

// A stack of sheets, which is deeper for a larger pile, and what's written on them.
pub view PileFace(pile: ShownPile, can_separate: Bool = false, on.separate: Text) {
  <div class="face">
    <span
      class="sheets"
      class.several={pile.size > 1}
      class.many={pile.size > 4}
      role="img"
      aria-label={pile.size.with_noun("answer", "answers")}
    >
      "{pile.size}"
    </span>
    <div>
      for part in pile_parts.largest_first(pile) key part.wording {
        <div class="part">
          <p class="written">{part.spellings[0]}</p>
          if pile.parts.size > 1 {
            <span class="eyebrow">{part.size.with_noun("answer", "answers")}</span>
            if can_separate {
              <button
                class="ghost small"
                aria-label="Separate {part.spellings[0]}"
                disabled={pile_parts.is_being_marked(pile)}
                on.click={await on.separate(part.wording)}
              >
                <Icon name={icons.split}/>"Separate"
              </button>
            }
          }
        </div>
        if part.spellings.size > 1 {
          <p class="eyebrow">"Also typed as {phrases.quoted(part.spellings[1..])}"</p>
        }
      }
      for comment in pile_parts.comments([pile]) {
        <p>
          if pile_parts.audience(pile, part => part.comment == comment) is some(audience) {
            <span class="eyebrow audience">"{audience}: "</span>
          }
          <span class="comment">{comment}</span>
        </p>
      }
      if pile.is_model_answer { <span class="badge success">"Matches your answer"</span> }
    </div>
  </div>
}
