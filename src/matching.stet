// Which answers match, and gathering those that do.
import unicode

// Two answers match if they have the same wording, which is what's left without their capitals and
// spacing. A gap between two digits stays, since "1 1/2" and "11/2" are different numbers.
pub fn wording_of(answer: Str) -> Text {
  claim if answer.is_empty() { result.is_empty() }

  if answer.is_empty() { return "" }
  var joined = "", follows_digit = false
  for word in unicode.words(answer) {
    (first_digits, _) = unicode.split_prefix_where(word, unicode.is_digit)
    (_, last_digits) = unicode.split_suffix_where(word, unicode.is_digit)
    if follows_digit and not first_digits.is_empty() { joined.push(' ') }
    joined.add(word)
    follows_digit = not last_digits.is_empty()
  }

  unicode.name_key(joined)
}

// Answers are saved in this form, since `wording_of` only knows spaces that have a width. Persian's
// half-space keeps two letters from joining, so it becomes the thinnest of those. The joiner is
// part of a spelling, unless there's nothing for it to join.
pub fn without_zero_width_spaces(answer: Str) -> Text {
  var kept = ""
  for character in answer.chars {
    match character {
      '\u{200b}' | '\u{2060}' | '\u{feff}' => {}
      '\u{200c}' => kept.push_char('\u{200a}')
      '\u{200d}' if answer.is_blank() => {}
      else => kept.push_char(character)
    }
  }

  kept
}

// The answers that have one wording. A pile is one part, or several that a teacher has joined.
pub data Part { wording: Text, answers: List<Text> }

// Blank answers are in no part. The result doesn't depend on the order of the answers, which could
// give away who wrote them.
pub fn gather(answers: [Text]) -> List<Part> {
  claim every i in 1..result.size { result[i - 1].answers.size >= result[i].answers.size }

  // Each answer that isn't blank has a part, and only one.
  claim every answer in answers {
    wording_of(answer).is_empty() or any part in result { part.wording == wording_of(answer) }
  }

  claim every i, a in result {
    every j, b in result { i == j or a.wording != b.wording }
  }

  // A part has all the answers with its wording, and no others.
  claim every part in result {
    not part.wording.is_empty()
      and not part.answers.is_empty()
      and is_permutation(part.answers, answers.filter(it => wording_of(it) == part.wording))
  }

  in_order = answers.sorted()
  var by_wording = Map<Text, List<Text>>()
  for at, answer in in_order {
    invariant every done in in_order[..at] {
      wording_of(done).is_empty() or by_wording.has(wording_of(done))
    }

    invariant every key, alike in by_wording {
      not key.is_empty()
        and not alike.is_empty()
        and alike == in_order[..at].filter(it => wording_of(it) == key)
    }

    wording = wording_of(answer)
    prove if not wording.is_empty() and not by_wording.has(wording) {
      in_order[..at].filter(it => wording_of(it) == wording).is_empty()
    }

    if not wording.is_empty() { by_wording.get_or_insert(wording, []).push(answer) }
  }

  prove every answer in answers {
    wording_of(answer).is_empty() or by_wording.has(wording_of(answer))
  }

  var parts = by_wording.map((wording, alike) => Part { wording, answers: alike })
  prove every key, _ in by_wording {
    any part in parts { part.wording == key }
  }

  prove every part in parts {
    is_permutation(part.answers, answers.filter(it => wording_of(it) == part.wording))
  } by {
    permutation_filter(in_order, answers, it => wording_of(it) == part.wording)
  }

  parts.sort_by(part => part.wording[..])
  prove every key, _ in by_wording {
    any part in parts { part.wording == key }
  }

  parts.sort_by(part => -part.answers.size)
  prove every key, _ in by_wording {
    any part in parts { part.wording == key }
  }

  parts
}

// The different ways in which the part's answers were typed, from the most common to the least.
pub fn Part.spellings(self) -> List<Text> {
  var counts = Map<Text, Int>()
  for answer in @answers {
    counts.get_or_insert(unicode.words(answer).join(" "), 0) += 1
  }

  counts.keys().sorted_by(spelling => -counts[spelling])
}
