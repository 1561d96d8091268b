// An editor's decision on a change that's waiting.
import calls { Seen }
import server/backend { Staff, Tx }
import server/private_rows { Private }
import ../share/entries { Entry }
import ./access
import ./approvals
import ./duplicates
import ./records { Change, Reason, Refusal }
import ./state { State }

// A proposal is never rewritten, so all that an approval depends on is the entry that it changes.
pub data Case { change_id: Text, current: Entry? }

// allow(mass-assignment): the entry is only compared
export mutation approve(_: Staff, edit db: State, edit tx: Tx, seen: Seen<Case>) {
  spec case = seen.value
  spec saved = (old db).changes.row(case.change_id)
  spec is_as_seen = saved is some(it)
    and it.outcome is :waiting
    and (old db).places.row(it.proposal.place_id)?.entry == case.current

  spec names_a_closed_office = saved?.proposal.wanted.office_id is some(office_id)
    and case.current?.office_id != office_id
    and (old db).offices.row(office_id)?.is_open != true

  // It approves the change that the editor saw, to the place as they saw it, and no other.
  claim if succeeds {
    is_as_seen
      and db.changes.row(case.change_id)?.outcome is some(:approved(approval))
      and approval.before == case.current
      and db.changes.differs_only_at((old db).changes, case.change_id)
  }

  // The only other reasons to refuse are that it would list a place twice, or give it an office
  // that isn't open.
  claim if fails and is_as_seen {
    duplicates.check_is_no_duplicate failed _ or names_a_closed_office
  }

  // A change that's refused goes on waiting.
  claim if fails { identical(db, old db) }

  id = seen.value.change_id
  change = access.change(db, id)
  check_is_waiting(change)
  current = db.places.get(change.proposal.place_id)?.entry
  seen.check_unchanged(Case { change_id: id, current })
  approvals.put_into_effect(edit db, tx, id, change.proposal)
}

export mutation decline(_: Staff, edit db: State, edit tx: Tx, id: Text, reason: Reason) {
  change = access.change(db, id)
  check_is_waiting(change)
  refusal = Refusal { editor_id: tx.user_id, at: tx.now }
  db.changes.put(id, Change { ..change, outcome: :declined(refusal) })
  db.reasons.insert(id, Private(change.proposal.author_id, reason))
}

pub fn check_is_waiting(change: Change) {
  match change.outcome {
    :waiting => {}
    :approved(_) => fail calls.invalid("That change has already been approved.")
    :declined(_) => fail calls.invalid("That change has already been declined.")
    :withdrawn => fail calls.invalid("That change has been withdrawn.")
  }
}
