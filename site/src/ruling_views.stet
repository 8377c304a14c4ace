// Making a ruling, and showing one.
import icons { Icon }
import widgets/relative_time { RelativeTime }
import ../../src/rulings { ShownRuling }

pub view RulingNote(ruling: ShownRuling) {
  <div class="ruling" class.raised={ruling.to > ruling.from}>
    <Icon name={icons.gavel}/>
    <div>
      <p>
        <strong>{headline(ruling)}</strong> " "
        <RelativeTime class="eyebrow" at={ruling.at} is_past={true}/>
      </p>
      <p class="comment">{ruling.reason}</p>
    </div>
  </div>
}

fn headline(ruling: ShownRuling) -> Text {
  match ruling.cause {
    :correction => "Corrected from {ruling.from} to {ruling.to}"
    :appeal if ruling.to > ruling.from => "Raised from {ruling.from} to {ruling.to} on appeal"
    :appeal => "Kept at {ruling.to} on appeal"
  }
}

pub view ReasonField() {
  <div>
    <label>
      "Reason"
      <textarea name="reason" aria-label="Reason" required></textarea>
      <small>"Everyone in the pile will read this."</small>
    </label>
  </div>
}
