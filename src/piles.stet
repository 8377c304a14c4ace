// Which answers match, and gathering them into piles.
import unicode

// Two answers match if they have the same wording, which is what's left without their capitals and
// spacing. A gap between two digits stays, since "1 1/2" and "11/2" are different numbers.
pub fn wording_of(answer: Str) -> Text {
  claim if answer.is_empty() { result.is_empty() }

  if answer.is_empty() { return "" }
  var joined = "", follows_digit = false
  for word in unicode.words(answer) {
    (first_digits, _) = unicode.split_prefix_where(word, unicode.is_digit)
    (_, last_digits) = unicode.split_suffix_where(word, unicode.is_digit)
    if follows_digit and not first_digits.is_empty() { joined.push(' ') }
    joined.add(word)
    follows_digit = not last_digits.is_empty()
  }

  unicode.name_key(joined)
}

// Answers are saved in this form, since `wording_of` only knows spaces that have a width. Persian's
// half-space keeps two letters from joining, so it becomes the thinnest of those. The joiner is
// part of a spelling, unless there's nothing for it to join.
pub fn without_zero_width_spaces(answer: Str) -> Text {
  var kept = ""
  for character in answer.chars {
    match character {
      '\u{200b}' | '\u{2060}' | '\u{feff}' => {}
      '\u{200c}' => kept.push_char('\u{200a}')
      '\u{200d}' if answer.is_blank() => {}
      else => kept.push_char(character)
    }
  }

  kept
}

pub data Pile { wording: Text, answers: List<Text> }

// Blank answers are in no pile. The result doesn't depend on the order of the answers, which could
// give away who wrote them.
pub fn gather(answers: [Text]) -> List<Pile> {
  claim every i in 1..result.size { result[i - 1].answers.size >= result[i].answers.size }

  // Each answer that isn't blank has a pile, and only one.
  claim every answer in answers {
    wording_of(answer).is_empty() or any pile in result { pile.wording == wording_of(answer) }
  }

  claim every i, a in result {
    every j, b in result { i == j or a.wording != b.wording }
  }

  // A pile has all the answers with its wording, and no others.
  claim every pile in result {
    not pile.wording.is_empty()
      and not pile.answers.is_empty()
      and is_permutation(pile.answers, answers.filter(it => wording_of(it) == pile.wording))
  }

  in_order = answers.sorted()
  var by_wording = Map<Text, List<Text>>()
  for at, answer in in_order {
    invariant every done in in_order[..at] {
      wording_of(done).is_empty() or by_wording.has(wording_of(done))
    }

    invariant every key, matching in by_wording {
      not key.is_empty()
        and not matching.is_empty()
        and matching == in_order[..at].filter(it => wording_of(it) == key)
    }

    wording = wording_of(answer)
    prove if not wording.is_empty() and not by_wording.has(wording) {
      in_order[..at].filter(it => wording_of(it) == wording).is_empty()
    }

    if not wording.is_empty() { by_wording.get_or_insert(wording, []).push(answer) }
  }

  prove every answer in answers {
    wording_of(answer).is_empty() or by_wording.has(wording_of(answer))
  }

  var piles = by_wording.map((wording, matching) => Pile { wording, answers: matching })
  prove every key, _ in by_wording {
    any pile in piles { pile.wording == key }
  }

  prove every pile in piles {
    is_permutation(pile.answers, answers.filter(it => wording_of(it) == pile.wording))
  } by {
    permutation_filter(in_order, answers, it => wording_of(it) == pile.wording)
  }

  piles.sort_by(pile => pile.wording[..])
  prove every key, _ in by_wording {
    any pile in piles { pile.wording == key }
  }

  piles.sort_by(pile => -pile.answers.size)
  prove every key, _ in by_wording {
    any pile in piles { pile.wording == key }
  }

  piles
}

// The different ways in which the pile's answers were typed, from the most common to the least.
pub fn Pile.spellings(self) -> List<Text> {
  var counts = Map<Text, Int>()
  for answer in @answers {
    counts.get_or_insert(unicode.words(answer).join(" "), 0) += 1
  }

  counts.keys().sorted_by(spelling => -counts[spelling])
}
