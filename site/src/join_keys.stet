// A change to its piles stops a Join once, in case the teacher missed it. They know of their own
// joins, but `calls.deciding_on` only excuses the button that was pressed. So any other that had
// one of those piles gets a new key, and starts over.
import ../../src/shown_piles { PileId, ShownPile }

// This belongs to the screen, since a slow join may arrive after the teacher has left its question.
pub helper own_joins() {
  pub var latest = List<PileId>()

  pub fn add(joined: [ShownPile]) { @latest = joined.map(pile => pile.id) }
}

// The key for a button that would join these piles.
pub helper join_key(piles: List<ShownPile>, made: own_joins) {
  pub var value = 0

  task renew {
    restart on made.latest

    if piles.any(pile => made.latest.has(pile.id)) { @value += 1 }
  }
}
