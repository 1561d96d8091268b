// Who may do what. Everyone who is signed in works for the company, and may read the directory. An
// export that's only for editors takes `Staff`, and every other test of the user is here.
import calls
import server/backend { User }
import server/private_rows { Private }
import ./records { Change, Place, Reason }
import ./roles { Role }
import ./state { State }

pub fn may_approve(rank: Int) -> Bool { rank >= Role.editor.rank() }

pub fn place(db: State, id: Str) -> Place {
  db.places.get(id) else fail calls.not_found("There's no such place.")
}

pub fn change(db: State, id: Str) -> Change {
  db.changes.get(id) else fail calls.not_found("There's no such change.")
}

pub fn is_author(user: User, saved: Change) -> Bool { saved.proposal.author_id == user.id }

pub fn own_change(db: State, user: User, id: Str) -> Change {
  if db.changes.get(id) is some(saved) and is_author(user, saved) { return saved }
  fail calls.not_found("You have no such change.")
}

// Returns none if the change was someone else's, unless the user is an editor.
pub fn reason(user: User, stored: Private<Reason>) -> read Reason? {
  from stored

  claim if result is not none { stored.owner == user.id or user.role >= 1 }

  if stored.owner != user.id and not may_approve(user.role) { return none }
  stored.read(private_rows.read_as(stored.owner))
}
