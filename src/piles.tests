fn are_matching(a: Str, b: Str) -> Bool { wording_of(a) == wording_of(b) }

test "capitals and spacing don't matter" {
  expect are_matching(
    "Carbon dioxide",
    each(" CARBON   DIOXIDE ", "carbondioxide", "carbon\u{a0}dioxide\n"),
  )
  expect are_matching("2x + 1", "2 X+1")
  expect are_matching("CO2", "co 2")
  expect are_matching("ÉCOLE", "e\u{301}cole")
  expect are_matching("ΟΔΌΣ ΜΟΥ", "οδός μου")
}

test "everything else does, and so does a gap between two digits" {
  expect not are_matching("1 1/2", "11/2")
  expect are_matching("1 1/2", "1   1 / 2")
  expect not are_matching("15", each("1.5", "-15", "1 5", "15."))
  expect not are_matching("ou", "où")
  expect not are_matching("10²", "102")
}

test "the largest pile is first, ties are alphabetical, and blanks are left out" {
  piles = gather(["Water", "oxygen", "", "air", " Oxygen ", "\u{a0}", "oxygen", "Oxygen", "oxygen"])
  expect piles.map(pile => "{pile.answers.size} {pile.spellings().join("|")}")
    == ["5 oxygen|Oxygen", "1 air", "1 Water"]
  expect gather([]).is_empty()
}

type Meant = air | oxygen | water
data Typed { meant: Meant, is_capitals: Bool, gap: u8 }

fn Typed.text(self) -> Text {
  word: Text = if @is_capitals { @meant.name.upper_ascii() } else { @meant.name }
  at = Int(@gap) % word.size
  "{word[..at]} {word[at..]}"
}

test "each pile has just the answers that meant the same, in any order" (typed: List<Typed>) {
  answers = typed.map(it => it.text())
  piles = gather(answers)
  expect piles == gather(answers.reversed())
  expect piles.size == Meant.all.count(meant => typed.any(it => it.meant == meant))
  for pile in piles {
    expect pile.answers
      == typed.filter(it => it.meant.name == pile.wording).map(it => it.text()).sorted()
  }
}
