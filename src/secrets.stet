// A proof that a student learns nothing of other papers. secrets.tests tests the other secrets.
import server/backend { User }
import server/private_rows { Private }
import ./papers
import ./state { Paper, PaperKey, State }

type Outcome<T, E> = replied(T) | refused(E)

fn outcome<T, E>(call: fn() -> T fails E) -> Outcome<T, E> {
  :replied(call() catch refusal { return :refused(refusal) })
}

// Nothing calls this. It proves that a student's screen for a quiz is the same whatever anyone else
// has handed in, and whether or not they have.
pub fn hides_other_papers(
  user: User,
  edit db: State,
  id: Text,
  other: PaperKey,
  replacement: Private<Paper>?,
) -> ProofOnly<Bool> fails nothing {
  claim result

  if other.1 == user.id { return proof_only(true) }
  before = outcome(() => papers.mine(user, db, id))
  if replacement is some(paper) { db.papers.put(other, paper) } else { db.papers.remove(other) }
  after = outcome(() => papers.mine(user, db, id))
  proof_only(identical(before, after))
}
