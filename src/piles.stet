// Which answers match, and gathering them into piles.
import unicode

// Two answers match if they have the same wording, which is what's left without their capitals and
// spacing. A gap between two digits stays, since "1 1/2" and "11/2" are different numbers.
pub fn wording_of(answer: Str) -> Text {
  var joined = "", follows_digit = false
  for word in unicode.words(answer) {
    (first_digits, _) = unicode.split_prefix_where(word, unicode.is_digit)
    (_, last_digits) = unicode.split_suffix_where(word, unicode.is_digit)
    if follows_digit and not first_digits.is_empty() { joined.push(' ') }
    joined.add(word)
    follows_digit = not last_digits.is_empty()
  }

  unicode.name_key(joined)
}

pub data Pile { wording: Text, answers: List<Text> }

// Blank answers are in no pile. The result doesn't depend on the order of the answers, which could
// give away who wrote them.
pub fn gather(answers: [Text]) -> List<Pile> {
  claim every i in 1..result.size { result[i - 1].answers.size >= result[i].answers.size }

  var by_wording = Map<Text, List<Text>>()
  for answer in answers.sorted() {
    wording = wording_of(answer)
    if not wording.is_empty() { by_wording.get_or_insert(wording, []).push(answer) }
  }

  var piles = by_wording.map((wording, matching) => Pile { wording, answers: matching })
  piles.sort_by(pile => pile.wording[..])
  piles.sort_by(pile => -pile.answers.size)
  piles
}

// The different ways in which the pile's answers were typed, from the most common to the least.
pub fn Pile.spellings(self) -> List<Text> {
  var counts = Map<Text, Int>()
  for answer in @answers {
    counts.get_or_insert(unicode.words(answer).join(" "), 0) += 1
  }

  counts.keys().sorted_by(spelling => -counts[spelling])
}
