// Proposing a change to the directory, and taking it back.
import calls { Edit }
import server/backend { Tx, User }
import ../share/entries { Entry }
import ./access
import ./approvals
import ./duplicates
import ./records { Change, Note, Proposal }
import ./review
import ./state { State }
import ./vetting

// Returns the new place's id, which is also that of the change that adds it.
// allow(mass-assignment): anyone may propose every field of an entry
export mutation add_place(
  user: User,
  edit db: State,
  edit tx: Tx,
  entry: Entry,
  note: Note,
) -> Text {
  wanted = vetting.vetted(db, entry, none)
  id = tx.new_id()
  if db.places.has(id) { panic("an id is never given out twice") }
  submit(edit db, tx, id, Proposal {
    place_id: id,
    was: none,
    wanted,
    note,
    author_id: user.id,
    at: tx.now,
  })

  id
}

// allow(mass-assignment): anyone may propose every field of an entry
export mutation correct(
  user: User,
  edit db: State,
  edit tx: Tx,
  place_id: Text,
  change: Edit<Entry>,
  note: Note,
) -> Entry {
  // It's refused if the place isn't as the form showed it.
  claim if succeeds {
    (old db).places.row(place_id) is some(place) and change.over(place.entry) returns _
  }

  was = access.place(db, place_id).entry
  wanted = vetting.vetted(db, change.over(was), was)
  proposal = Proposal { place_id, was, wanted, note, author_id: user.id, at: tx.now }
  if approvals.outcome_of(proposal, was) == was {
    fail calls.invalid("You haven't changed anything.")
  }

  id = tx.new_id()
  submit(edit db, tx, id, proposal)
  access.place(db, place_id).entry
}

export mutation withdraw(user: User, edit db: State, id: Text) {
  change = access.own_change(db, user, id)
  review.check_is_waiting(change)
  db.changes.put(id, Change { ..change, outcome: :withdrawn })
}

// An editor's own change needs nobody else's approval.
fn submit(edit db: State, tx: Tx, id: Str, proposal: Proposal) {
  after = approvals.outcome_of(proposal, proposal.was)
  duplicates.check_is_no_duplicate(db, proposal.place_id, proposal.was, after)
  if access.may_approve(tx.role) {
    db.changes.insert(id, Change { proposal })
    approvals.put_into_effect(edit db, tx, id, proposal)
  } else if is_already_waiting(db, proposal) {
    fail calls.invalid("The same change is already waiting for the editor.")
  } else {
    db.changes.insert(id, Change { proposal })
  }
}

fn is_already_waiting(db: State, proposal: Proposal) -> Bool {
  db.changes.all_by(it => it.waiting).values().any(change => {
    other = change.proposal
    (other.was, other.wanted) == (proposal.was, proposal.wanted)
      and (other.was is none or other.place_id == proposal.place_id)
  })
}
