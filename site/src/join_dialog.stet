// What a teacher is asked about a join: to choose a mark or a comment before the release, and to
// give a reason after it.
import ../../src/mark { Points }
import ../../src/shown_piles { ShownPile }
import ../../src/texts { Comment, Reason }
import ./layout { FormButtons, FormDialog }
import ./phrases
import ./pile_parts
import ./ruling_views { ReasonField }

// The server has a call for each of these.
pub type Terms = before_release(Points?, Comment?) | after_release(Reason?)

// Returns none if the teacher has to be asked.
pub fn unasked_terms(piles: [ShownPile], is_marking: Bool) -> Terms? {
  if is_marking {
    has_choice = marks(piles).size > 1 or pile_parts.comments(piles).size > 1
    return if has_choice { none } else { :before_release(none, none) }
  }

  // The server refuses a rise while an appeal is open, and says why, so no reason is asked for.
  needs_reason = rising(piles) > 0 and not piles.any(pile => pile.has_open_appeal)
  if needs_reason { none } else { :after_release(none) }
}

// The different marks that these piles have, from the lowest to the highest.
fn marks(piles: [ShownPile]) -> List<Points> {
  Set.of(piles.filter_map(pile => pile.points)).into_list().sorted()
}

// How many of their answers are below the highest.
fn rising(piles: [ShownPile]) -> Int {
  highest = marks(piles).last()
  piles.filter(pile => pile.points != highest).sum(pile => pile.size)
}

pub view JoinPilesDialog(piles: List<ShownPile>, is_marking: Bool, on.join: Terms, on.close) {
  <FormDialog title="Join {piles.size} piles" on.close={on.close()}>
    <p class="written">{phrases.quoted(piles.map(pile_parts.name))}</p>
    if is_marking {
      <ChoiceForm piles={piles} on.join={await on.join(value)} on.cancel={on.close()}/>
    } else {
      <ReasonForm piles={piles} on.join={await on.join(value)} on.cancel={on.close()}/>
    }
  </FormDialog>
}

view ChoiceForm(piles: List<ShownPile>, on.join: Terms, on.cancel) {
  live given = marks(piles)
  live comments = pile_parts.comments(piles)

  fn join(points: Points?, comment: Comment?) { await on.join(:before_release(points, comment)) }

  <form on.submit={await join(form)}>
    if @given.size > 1 {
      <fieldset>
        <legend>"Which mark should they all have?"</legend>
        for choice in @given {
          <label>
            <input type="radio" name="points" value="{choice}" required/>
            {phrases.marks(choice)}
          </label>
        }
      </fieldset>
    }
    if @comments.size > 1 {
      <fieldset>
        <legend>"Which comment should they all have?"</legend>
        for choice in @comments {
          <label>
            <input type="radio" name="comment" value={choice} required/>
            <span class="comment">{choice}</span>
          </label>
        }
      </fieldset>
    }
    <FormButtons submit="Join piles" on.cancel={on.cancel()}/>
  </form>
}

view ReasonForm(piles: List<ShownPile>, on.join: Terms, on.cancel) {
  live count = rising(piles)

  fn join(reason: Reason?) { await on.join(:after_release(reason)) }

  <form on.submit={await join(form)}>
    if @count > 0 and marks(piles).last() is some(highest) {
      <p>"{@count.with_noun("answer", "answers")} will rise to {phrases.marks(highest)}."</p>
      <ReasonField readers="The students whose marks rise"/>
    }
    <FormButtons submit="Join piles" on.cancel={on.cancel()}/>
  </form>
}
