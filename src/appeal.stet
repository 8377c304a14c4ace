// An appeal, as it's saved.
import server/store
import ./mark { PartKey, Ruling }
import ./texts { Reason }

// Other modules can't read who made it, but can ask `is_by`. It's open until it has a ruling.
// `part` is its writer's own wording, but the appeal counts for the whole pile.
pub type Appeal {
  student_id: Text,
  pub readonly part: PartKey,
  pub readonly argument: Reason,
  pub readonly ruling: Ruling? = none,
}

pub Appeal is store.Row { part as "pile" }

pub fn Appeal.new(student_id: Str, part: PartKey, argument: Reason) -> Appeal {
  // The rules and the proofs of secrets both ask `is_by` whose an appeal is.
  claim every user_id: Text { result.is_by(user_id) == (user_id == student_id) }

  Appeal { student_id, part, argument }
}

pub fn Appeal.closed_by(self, ruling: Ruling) -> Appeal { Appeal { ..self, ruling } }

pub fn Appeal.is_by(self, user_id: Str) -> Bool { @student_id == user_id }
pub fn Appeal.is_open(self) -> Bool { @ruling is none }
pub fn Appeal.quiz_id(self) -> Str { @part.0 }

pub data AppealIndexes {
  quiz: store.Index<Text>,
  part: store.Index<PartKey>,
  open: store.Index<PartKey>,
}

pub AppealIndexes is store.Indexes<Text, Appeal> {
  fn add_keys(edit self, _id: Text, appeal: Appeal) {
    @quiz.add(appeal.quiz_id())
    @part.add(appeal.part)
    if appeal.is_open() { @open.add(appeal.part) }
  }
}
