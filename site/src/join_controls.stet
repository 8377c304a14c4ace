// Joining piles. The teacher is only asked something if there's a choice to make or a reason to
// give.
import calls
import icons { Icon }
import widgets/toasts
import ../../src/joins
import ../../src/mark { Points }
import ../../src/shown_piles { PileId, ShownPile }
import ../../src/texts { Comment, Reason }
import ./layout { FormButtons, FormDialog }
import ./phrases
import ./pile_parts
import ./ruling_views { ReasonField }

// Joins go one at a time, since each changes the piles that the next would be made from.
live is_joining =
  Server.joins.before_release.pending.size > 0 or Server.joins.after_release.pending.size > 0

// This stays in sight while the teacher scrolls through the piles.
pub view JoinBar(picked: List<ShownPile>, is_marking: Bool, on.clear, on.joined: List<ShownPile>) {
  <div class="card row join-bar">
    <p role="status">
      if @is_joining {
        "Joining…"
      } else if picked.size == 1 {
        "Pick another pile to join with this one."
      } else {
        "{picked.size} piles picked"
      }
    </p>
    <button class="ghost" on.click={on.clear()}>"Clear"</button>
    <JoinButton
      id="join"
      class="primary"
      piles={picked}
      is_marking={is_marking}
      on.joined={on.joined(value)}
    />
  </div>
}

// The piles of the last join that was made on this page.
var last_joined: List<PileId> = []

// A change to its piles stops a Join once, in case the teacher missed it. They know of a join that
// they've just made with another button, so this one starts over if that took in one of its piles.
pub view JoinButton(
  piles: List<ShownPile>,
  is_marking: Bool,
  on.joined: List<ShownPile>,
  ...button,
) {
  var round = 0

  task start_over {
    restart on @last_joined

    if piles.any(pile => @last_joined.has(pile.id)) { @round += 1 }
  }

  <JoinDecision
    key={@round}
    piles={piles}
    is_marking={is_marking}
    on.joined={on.joined(value)}
    ...
  />
}

view JoinDecision(piles: List<ShownPile>, is_marking: Bool, on.joined: List<ShownPile>, ...button) {
  live decision = calls.deciding_on(piles.map(pile_parts.as_picked))
  live quiz_id = piles[0].id.quiz_id
  live marks = Set.of(piles.filter_map(pile => pile.points)).into_list().sorted()
  live comments = pile_parts.comments(piles)
  live rising = piles.filter(pile => pile.points != @marks.last()).sum(pile => pile.size)

  // The server refuses a rise while an appeal is open, and says why, so no reason is asked for.
  live has_question = if is_marking {
    @marks.size > 1 or @comments.size > 1
  } else {
    @rising > 0 and not piles.any(pile => pile.has_open_appeal)
  }

  var is_asking = false

  fn join_marked(points: Points?, comment: Comment?) {
    sent = copy piles
    await Server.joins.before_release(@quiz_id, @decision.seen, points, comment)
    await finish(sent)
  }

  fn join_released(reason: Reason?) {
    sent = copy piles
    await Server.joins.after_release(@quiz_id, @decision.seen, reason)
    await finish(sent)
  }

  // By now `piles` may have others, which were ticked while these were on their way.
  fn finish(sent: List<ShownPile>) {
    @is_asking = false
    toasts.show("Those piles are now one.", kind: :success)
    await on.joined(sent)
    @last_joined = sent.map(pile => pile.id)
  }

  <button
    disabled={@is_joining or piles.size < 2 or piles.any(pile => pile_parts.is_being_marked(pile))}
    on.click={
      if @has_question {
        @is_asking = true
      } else if is_marking {
        await join_marked(none, none)
      } else {
        await join_released(none)
      }
    }
    ...
  >
    <Icon name={icons.merge}/>"Join"
  </button>
  if @is_asking {
    <FormDialog title="Join {piles.size} piles" on.close={@is_asking = false}>
      <p class="written">{phrases.quoted(piles.map(pile_parts.name))}</p>
      if is_marking {
        <form on.submit={await join_marked(form)}>
          if @marks.size > 1 {
            <fieldset>
              <legend>"Which mark should they all have?"</legend>
              for choice in @marks {
                <label>
                  <input type="radio" name="points" value="{choice}" required/>
                  {phrases.marks(choice)}
                </label>
              }
            </fieldset>
          }
          if @comments.size > 1 {
            <fieldset>
              <legend>"Which comment should they all have?"</legend>
              for choice in @comments {
                <label>
                  <input type="radio" name="comment" value={choice} required/>
                  <span class="comment">{choice}</span>
                </label>
              }
            </fieldset>
          }
          <FormButtons submit="Join piles" on.cancel={@is_asking = false}/>
        </form>
      } else {
        <form on.submit={await join_released(form)}>
          if @rising > 0 and @marks.last() is some(highest) {
            <p>"{@rising.with_noun("answer", "answers")} will rise to {phrases.marks(highest)}."</p>
            <ReasonField readers="The students whose marks rise"/>
          }
          <FormButtons submit="Join piles" on.cancel={@is_asking = false}/>
        </form>
      }
    </FormDialog>
  }
}
