// Piles that probably mean the same. Nothing is joined until the teacher accepts.
import ../../src/shown_piles { ShownPile }
import ./join_controls { JoinButton }
import ./join_keys { join_key, own_joins }
import ./phrases
import ./pile_parts

pub view Suggestions(piles: List<ShownPile>, is_marking: Bool, joins_made: own_joins) {
  live groups = near_matches(piles.map(pile => pile.parts.map(part => part.wording)))
    .map(positions => positions.map(i => piles[i]))

  if not @groups.is_empty() {
    <ul aria-label="Suggested joins">
      for group in @groups key group.map(pile => pile.id.wording).sorted().join("\n") {
        <Suggestion piles={group} is_marking={is_marking} joins_made={joins_made}/>
      }
    </ul>
  }
}

view Suggestion(piles: List<ShownPile>, is_marking: Bool, joins_made: own_joins) {
  live names = phrases.quoted(piles.map(pile_parts.name))
  live fresh = join_key(piles, joins_made)

  <li class="suggestion">
    <p><span class="muted">"These may mean the same: "</span>{@names}</p>
    <JoinButton
      key={@fresh.value}
      aria-label="Join {@names}"
      piles={piles}
      is_marking={is_marking}
      joins_made={joins_made}
    />
  </li>
}

// Takes each pile's wordings, and gives the positions of each group of piles to suggest.
fn near_matches(piles: [List<Text>]) -> List<List<Int>> {
  var groups = Map<Text, Set<Int>>()
  for i, wordings in piles {
    for text in wordings { groups.get_or_insert(plain_form(text), Set<Int>()).add(i) }
  }

  Set.of(groups.values().filter(group => group.size > 1).map(group => group.keys())).into_list()
}

// A wording with straight quotes, and no full stops at its end.
fn plain_form(text: Str) -> Text {
  var plain = ""
  for character in text.chars {
    plain.push_char(match character {
      '‘' | '’' | '‚' | '‛' => '\''
      '“' | '”' | '„' | '\u{201f}' => '"'
      else => character
    })
  }

  while plain.ends_with(".") { plain.truncate(plain.size - 1) }
  plain
}
