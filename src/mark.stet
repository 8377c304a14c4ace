// A pile's mark, as it's saved.
import ./matching
import ./texts { Comment, Reason }

// One wording of a question, by the quiz's id, the question's position and that wording. A mark is
// saved under this, and not with any student, so matching answers can't carry different marks.
pub type PartKey = (Text, Int, Text)

// A whole pile, by the key of any one of its parts. `State.parts_of` finds the rest.
pub type PileKey = PartKey

// Returns none for a blank answer.
pub fn part_key(quiz_id: Str, question: Int, answer: Str) -> PartKey? {
  wording = matching.wording_of(answer)
  if wording.is_empty() { none } else { (quiz_id, question, wording) }
}

pub type Points = Int where 0 <= it <= 9, "Choose a mark from 0 to 9."

pub type Cause = appeal | correction

// An appeal can't lower a mark, since the rest of the pile never asked for it.
pub data Ruling { cause: Cause, from: Points, to: Points, reason: Reason, at: Moment }
  where cause == :correction or to >= from

// `given` is the mark at the release, and the rulings since then are in order.
pub data Mark { given: Points, comment: Comment = "", rulings: List<Ruling> = [] }

pub fn Mark.points(self) -> Points {
  claim if @rulings.is_empty() { result == @given }

  @rulings.last()?.to else @given
}

pub fn Mark.after(self, ruling: Ruling) -> Mark {
  claim result.points() == ruling.to and result.rulings == @rulings + [ruling]
  claim result.rulings.last() == ruling and result.comment == @comment

  var ruled = copy self
  ruled.rulings.push(ruling)
  ruled
}
