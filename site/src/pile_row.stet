// One pile on the teacher's desk.
import ../../src/marking { ShownPile }
import ./credit { Credit }

// A mark shows as soon as it's given, and goes back by itself if it's refused.
pub view PileRow(pile: ShownPile, worth: Int, ...li) {
  live points = Server.marking.give.pending_for(pile.id)?.points else pile.points

  <li class="pile credit-{Credit(@points, worth).name}" ...>
    <PileFace pile={pile}/>
    <div class="points" role="group" aria-label="Mark for {pile.spellings[0]}">
      for choice in 0..=worth {
        <button
          aria-label="Give {choice} to {pile.spellings[0]}"
          aria-pressed={@points == choice}
          on.click={Server.marking.give(pile.id, choice)}
        >
          "{choice}"
        </button>
      }
    </div>
  </li>
}

// A stack of sheets, which is deeper for a larger pile, and what's written on them.
pub view PileFace(pile: ShownPile) {
  <div class="face">
    <span
      class="sheets"
      class.several={pile.size > 1}
      class.many={pile.size > 4}
      role="img"
      aria-label={pile.size.with_noun("answer", "answers")}
    >
      "{pile.size}"
    </span>
    <div>
      <p class="written">{pile.spellings[0]}</p>
      if pile.spellings.size > 1 {
        <p class="eyebrow">"Also typed as {pile.spellings[1..].map(it => "“{it}”").join(", ")}"</p>
      }
      if pile.is_model_answer { <span class="badge success">"Matches your answer"</span> }
    </div>
  </div>
}
