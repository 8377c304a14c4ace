// A pile's mark, as it's saved.
import ./piles
import ./texts { Comment }

// A quiz's id, a question's position and a wording. A mark is saved under this, and not with any
// student, so matching answers have no way to carry different marks.
pub type PileKey = (Text, Int, Text)

// Returns none for a blank answer.
pub fn pile_key(quiz_id: Str, question: Int, answer: Str) -> PileKey? {
  wording = piles.wording_of(answer)
  if wording.is_empty() { none } else { (quiz_id, question, wording) }
}

pub type Points = Int where 0 <= it <= 9, "Choose a mark from 0 to 9."

pub data Mark { given: Points, comment: Comment = "" }

pub fn Mark.points(self) -> Points { @given }
