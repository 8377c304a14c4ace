// A ruling, as a student or a teacher is shown it.
import ./mark { Cause, Ruling }

pub data ShownRuling { cause: Cause, from: Int, to: Int, reason: Text, at: Moment }

pub fn shown(ruling: Ruling) -> ShownRuling {
  Ruling { cause, from, to, reason, at } = ruling
  ShownRuling { cause, from, to, reason, at }
}

// Every ruling is there, in order and unchanged.
pub spec fn are_shown(saved: [Ruling], sent: [ShownRuling]) -> Bool {
  sent.size == saved.size and every i, it in sent {
    it.cause == saved[i].cause
      and it.from == saved[i].from
      and it.to == saved[i].to
      and it.reason == saved[i].reason
      and it.at == saved[i].at
  }
}
