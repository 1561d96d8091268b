// Proves that a waiting change makes no difference to which places a lookup lists, or to the office
// that it gives. Nothing calls this code.
import server/backend { User }
import ../share/asking { Answer }
import ./lookup { Said }
import ./records { Change }
import ./state { State }

pub fn change_makes_no_difference(
  edit db: State,
  user: User,
  said: Said,
  answers: List<Answer>,
  change_id: Str,
  change: Change,
) -> ProofOnly<Bool> fails nothing {
  claim result

  before = lookup.find(user, db, said, answers) catch _ { return proof_only(true) }
  db.changes.put(change_id, change)
  after = lookup.find(user, db, said, answers) catch _ { return proof_only(false) }
  proof_only(
    identical(before.places, after.places) and identical(before.found?.payout, after.found?.payout)
  )
}
