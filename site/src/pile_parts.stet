// What the page works out from a pile's parts, of which a joined pile has several.
import ../../src/joins { Picked }
import ../../src/marking
import ../../src/shown_piles { ShownPart, ShownPile }
import ../../src/shown_rulings { ShownRuling }
import ./phrases

pub fn largest_first(pile: ShownPile) -> List<ShownPart> {
  pile.parts.sorted_by(part => -part.size)
}

pub fn name(pile: ShownPile) -> Text { largest_first(pile)[0].spellings[0] }

// The different comments that these piles have.
pub fn comments(piles: [ShownPile]) -> List<Text> {
  all = piles.flat_map(pile => pile.parts.map(part => Text(part.comment)))
  Set.of(all.filter(comment => not comment.is_blank())).into_list()
}

// Each ruling is here once, however many parts it reached, and the oldest is first.
pub fn history(pile: ShownPile) -> List<ShownRuling> {
  var all = List<ShownRuling>()
  for part in pile.parts { all += part.rulings.filter(ruling => not all.has(ruling)) }
  all.sorted_by(ruling => ruling.at)
}

// Says which parts have a comment or a ruling. It's none unless the pile is joined.
pub fn audience(pile: ShownPile, has_it: fn(ShownPart) -> Bool) -> Text? {
  if pile.parts.size == 1 { return none }
  names = largest_first(pile).filter(has_it).map(part => part.spellings[0])
  if names.size == pile.parts.size { "For the whole pile" } else { "For {phrases.quoted(names)}" }
}

pub fn as_picked(pile: ShownPile) -> Picked {
  wordings = pile.parts.map(part => part.wording)
  Picked { id: pile.id, wordings, points: pile.points, comment: pile.parts[0].comment }
}

// A join or a separation waits for a mark that's on its way, which would make it out of date.
pub fn is_being_marked(pile: ShownPile) -> Bool {
  Server.marking.give.pending_for(pile.id) is not none
}
