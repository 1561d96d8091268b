// Proves that why a change was declined makes no difference to what another clerk is sent. Nothing
// calls this code.
import server/backend { User }
import server/private_rows { Private }
import ./changes
import ./records { Change, Reason }
import ./state { State }

// main.stet says that a reason is only read by way of `changes.shown`.
pub fn reason_makes_no_difference(
  edit db: State,
  user: User,
  shown_id: Str,
  shown: Change,
  declined_id: Str,
  other_reason: Reason,
) -> ProofOnly<Bool> fails nothing {
  claim result

  // This doesn't call access.stet, or a mistake there would change the rule along with the code.
  owner = db.reasons.get(declined_id)?.owner else return proof_only(true)
  if user.id == owner or user.role >= 1 { return proof_only(true) }

  before = changes.shown(db, user, shown_id, shown)
  db.reasons.put(declined_id, Private(owner, other_reason))
  after = changes.shown(db, user, shown_id, shown)
  proof_only(identical(before, after))
}
