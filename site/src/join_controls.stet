// The buttons that join piles.
import calls
import icons { Icon }
import widgets/toasts
import ../../src/joins
import ../../src/shown_piles { ShownPile }
import ./join_dialog { JoinPilesDialog, Terms }
import ./join_keys { join_key, own_joins }
import ./pile_parts

// Joins go one at a time, since each changes the piles that the next would be made from.
live is_joining =
  Server.joins.before_release.pending.size > 0 or Server.joins.after_release.pending.size > 0

// This stays in sight while the teacher scrolls through the piles.
pub view JoinBar(
  picked: List<ShownPile>,
  is_marking: Bool,
  joins_made: own_joins,
  on.clear,
  on.joined: List<ShownPile>,
) {
  live fresh = join_key(picked, joins_made)

  <div class="card row join-bar">
    <p role="status">
      if @is_joining {
        "Joining…"
      } else if picked.size == 1 {
        "Pick another pile to join with this one."
      } else {
        "{picked.size} piles picked"
      }
    </p>
    <button class="ghost" on.click={on.clear()}>"Clear"</button>
    <JoinButton
      key={@fresh.value}
      id="join"
      class="primary"
      piles={picked}
      is_marking={is_marking}
      joins_made={joins_made}
      on.joined={on.joined(value)}
    />
  </div>
}

// Take its `key` from `join_key`.
pub view JoinButton(
  piles: List<ShownPile>,
  is_marking: Bool,
  joins_made: own_joins,
  on.joined: List<ShownPile>,
  ...button,
) {
  live decision = calls.deciding_on(piles.map(pile_parts.as_picked))
  var is_asking = false

  fn join(terms: Terms) {
    sent = copy piles  // Others may be ticked while these are on their way.
    quiz_id = copy sent[0].id.quiz_id
    match terms {
      :before_release(points, comment) =>
        await Server.joins.before_release(quiz_id, @decision.seen, points, comment)
      :after_release(reason) => await Server.joins.after_release(quiz_id, @decision.seen, reason)
    }

    @is_asking = false
    toasts.show("Those piles are now one.", kind: :success)
    await on.joined(sent)
    joins_made.add(sent)
  }

  <button
    disabled={@is_joining or piles.size < 2 or piles.any(pile => pile_parts.is_being_marked(pile))}
    on.click={
      if join_dialog.unasked_terms(piles, is_marking) is some(terms) {
        await join(terms)
      } else {
        @is_asking = true
      }
    }
    ...
  >
    <Icon name={icons.merge}/>"Join"
  </button>
  if @is_asking {
    <JoinPilesDialog
      piles={piles}
      is_marking={is_marking}
      on.join={await join(value)}
      on.close={@is_asking = false}
    />
  }
}
