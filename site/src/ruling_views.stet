// Making a ruling, and showing one.
import icons { Icon }
import widgets/relative_time { RelativeTime }
import ../../src/shown_piles { ShownPile }
import ../../src/shown_rulings { ShownRuling }
import ./pile_parts

pub view RulingNote(ruling: ShownRuling, audience: Text? = none) {
  <div class="ruling" class.raised={ruling.to > ruling.from}>
    <Icon name={icons.gavel}/>
    <div>
      <p>
        <strong>{headline(ruling)}</strong> " "
        <RelativeTime class="eyebrow" at={ruling.at} is_past={true}/>
      </p>
      <p class="comment">{ruling.reason}</p>
      if audience is some(text) { <p class="eyebrow audience">{text}</p> }
    </div>
  </div>
}

// A teacher is also told which of a joined pile's wordings it reached.
pub view PileRuling(pile: ShownPile, ruling: ShownRuling) {
  <RulingNote
    ruling={ruling}
    audience={pile_parts.audience(pile, part => part.rulings.has(ruling))}
  />
}

fn headline(ruling: ShownRuling) -> Text {
  match ruling.cause {
    :correction => "Corrected from {ruling.from} to {ruling.to}"
    :appeal if ruling.to > ruling.from => "Raised from {ruling.from} to {ruling.to} on appeal"
    :appeal => "Kept at {ruling.to} on appeal"
  }
}

pub view ReasonField(readers: Str = "Everyone in the pile") {
  <div>
    <label>
      "Reason"
      <textarea name="reason" aria-label="Reason" required></textarea>
      <small>"{readers} will read this."</small>
    </label>
  </div>
}
