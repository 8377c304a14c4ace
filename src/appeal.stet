// An appeal, as it's saved.
import server/store
import ./mark { PileKey, Ruling }
import ./texts { Reason }

// Other modules can't read who made it, but can ask `is_by`. It's open until it has a ruling.
pub type Appeal {
  student_id: Text,
  pub readonly pile: PileKey,
  pub readonly argument: Reason,
  pub readonly ruling: Ruling? = none,
}

pub Appeal is store.Row

pub fn Appeal.new(student_id: Str, pile: PileKey, argument: Reason) -> Appeal {
  // The rules and the proofs of secrets both ask `is_by` whose an appeal is.
  claim every user_id: Text { result.is_by(user_id) == (user_id == student_id) }

  Appeal { student_id, pile, argument }
}

pub fn Appeal.closed_by(self, ruling: Ruling) -> Appeal { Appeal { ..self, ruling } }

pub fn Appeal.is_by(self, user_id: Str) -> Bool { @student_id == user_id }
pub fn Appeal.is_open(self) -> Bool { @ruling is none }
pub fn Appeal.quiz_id(self) -> Str { @pile.0 }

pub data AppealIndexes {
  quiz: store.Index<Text>,
  pile: store.Index<PileKey>,
  open: store.Index<PileKey>,
}

pub AppealIndexes is store.Indexes<Text, Appeal> {
  fn add_keys(edit self, _id: Text, appeal: Appeal) {
    @quiz.add(appeal.quiz_id())
    @pile.add(appeal.pile)
    if appeal.is_open() { @open.add(appeal.pile) }
  }
}
