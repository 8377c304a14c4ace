fn are_matching(a: Str, b: Str) -> Bool { wording_of(a) == wording_of(b) }

test "capitals and spacing don't matter" {
  expect are_matching(
    "Carbon dioxide",
    each(" CARBON   DIOXIDE ", "carbondioxide", "carbon\u{a0}dioxide\n"),
  )
  expect are_matching("2x + 1", "2 X+1")
  expect are_matching("CO2", "co 2")
  expect are_matching("ÉCOLE", "e\u{301}cole")
  expect are_matching("ΟΔΌΣ ΜΟΥ", "οδός μου")
}

test "everything else does, and so does a gap between two digits" {
  expect not are_matching("1 1/2", "11/2")
  expect are_matching("1 1/2", "1   1 / 2")
  expect not are_matching("15", each("1.5", "-15", "1 5", "15."))
  expect not are_matching("ou", "où")
  expect not are_matching("10²", "102")
}

test "an answer looks the same without its zero-width spaces" {
  expect without_zero_width_spaces(each("1\u{200b}5", "1\u{feff}5")) == "15"
  expect without_zero_width_spaces("می\u{200c}رود") == "می\u{200a}رود"
  for kept in [" 1  1/2 ", "ශ්\u{200d}රී", "👩\u{200d}🔬"] {
    expect without_zero_width_spaces(kept) == kept
  }
}

test "the largest pile is first, ties are alphabetical, and blanks are left out" {
  parts = gather(["Water", "oxygen", "", "air", " Oxygen ", "\u{a0}", "oxygen", "Oxygen", "oxygen"])
  expect parts.map(part => "{part.answers.size} {part.spellings().join("|")}")
    == ["5 oxygen|Oxygen", "1 air", "1 Water"]
  expect gather([]).is_empty()
}

type Meant = air | oxygen | water
data Typed { meant: Meant, is_capitals: Bool, gap: u8 }

fn Typed.text(self) -> Text {
  word: Text = if @is_capitals { @meant.name.upper_ascii() } else { @meant.name }
  at = Int(@gap) % word.size
  "{word[..at]} {word[at..]}"
}

test "each pile has just the answers that meant the same, in any order" (typed: List<Typed>) {
  answers = typed.map(it => it.text())
  parts = gather(answers)
  expect parts == gather(answers.reversed())
  expect parts.size == Meant.all.count(meant => typed.any(it => it.meant == meant))
  for part in parts {
    expect part.answers
      == typed.filter(it => it.meant.name == part.wording).map(it => it.text()).sorted()
  }
}

// ## Answers in any script, with any spacing

// A symbol can be typed in either of its forms, and no two symbols match.
table Symbol   | small: Str | capital: Str | is_digit: Bool {
  one          | "1"        | "1"          | true
  arabic_three | "٣"        | "٣"          | true
  e            | "e"        | "E"          | false
  e_acute      | "é"        | "E\u{301}"   | false
  final_sigma  | "ς"        | "Σ"          | false
  sharp_s      | "ß"        | "SS"         | false
  point        | "."        | "."          | false
  squared      | "²"        | "²"          | false
}

table Gap  | text: Str {
  touching | ""
  space    | " "
  several  | " \t\r\n"
  no_break | "\u{a0}"
  wide     | "\u{3000}"
}

data Stroke { gap: Gap, symbol: Symbol, is_capital: Bool }
type Strokes = List<Stroke> where it.size <= 3
data Written { strokes: Strokes, ending: Gap }

fn Written.text(self) -> Text {
  typed = @strokes.map(
    it => "{it.gap.text}{if it.is_capital { it.symbol.capital } else { it.symbol.small }}"
  )
  "{typed.join("")}{@ending.text}"
}

// This comes from README.md, and never looks at the text: the symbols, and any gap between digits.
fn Written.meaning(self) -> List<(Symbol, Bool)> {
  List.filled_by(@strokes.size, i => {
    is_between_digits = i > 0 and @strokes[i - 1].symbol.is_digit and @strokes[i].symbol.is_digit
    (@strokes[i].symbol, is_between_digits and @strokes[i].gap != :touching)
  })
}

test "two answers share a pile just when they mean the same" (class: List<Written>) {
  parts = gather(class.map(it => it.text()))
  for a in class {
    home = parts.first_where(part => part.answers.has(a.text()))
    expect (home is none) == a.strokes.is_empty()
    if home is some(part) {
      expect part.answers
        == class.filter(b => b.meaning() == a.meaning()).map(b => b.text()).sorted()
    }
  }

  expect parts == parts.sorted_by(part => (-part.answers.size, part.wording[..]))
  expect parts == gather(class.reversed().map(it => it.text()))
}

test "every pair of symbols matches itself across any gap, unless both are digits" {
  for a in Symbol.all {
    for b in Symbol.all {
      for gap in Gap.all {
        is_two_numbers = a.is_digit and b.is_digit and gap != :touching
        spaced = "{gap.text}{a.capital}{gap.text}{b.capital}{gap.text}"
        expect are_matching(spaced, "{a.small}{b.small}") == not is_two_numbers
      }
    }
  }
}

// Turkish pairs ı with I, which other languages pair with i. README.md gives that as a limit.
test "every letter in Unicode matches its capital and its small form, apart from ı" {
  var exceptions = ""
  for code in 0..0x20000 {
    letter = "{Char.of(code) else continue}"
    if not are_matching(letter, unicode.upper(letter))
        or not are_matching(letter, unicode.lower(letter)) {
      exceptions.add(letter)
    }
  }

  expect exceptions == "ı"
}

test "only an answer that's all spacing is blank" (answer: Text) {
  expect wording_of(answer).is_empty() == unicode.trim(answer).is_empty()
}
