// An editor's decision on a change.
import calls { Seen }
import server/backend { Staff, Tx }
import server/private_rows { Private }
import ../share/entries { Entry }
import ./access
import ./duplicates
import ./merging
import ./on_record
import ./records { Approval, Change, Note, Place, Proposal, Reason, Refusal }
import ./row_rules
import ./state { State }
import ./vetting

// A proposal is never rewritten, so all that an approval depends on is the entry that it changes.
pub data Case { change_id: Text, current: Entry? }

// One of several changes that an editor makes together, and the place that it was worked out from.
pub data Correction { place_id: Text, before: Place, after: Entry }
  where after.keeps_names_of(before.entry) and (after.kind is :village or after.town is none)

// allow(mass-assignment): the entry is only compared
export mutation approve(_: Staff, edit db: State, edit tx: Tx, seen: Seen<Case>) {
  spec case = seen.value
  spec saved = (old db).changes.row(case.change_id)
  spec is_as_seen = saved is some(it)
    and it.outcome is :waiting
    and (old db).places.row(it.proposal.place_id)?.entry == case.current

  spec names_a_closed_office = saved?.proposal.wanted.office_id is some(office_id)
    and case.current?.office_id != office_id
    and (old db).offices.row(office_id)?.is_open != true

  // It approves the change that the editor saw, to the place as they saw it, and no other.
  claim if succeeds {
    is_as_seen
      and db.changes.row(case.change_id)?.outcome is some(:approved(approval))
      and approval.before == case.current
      and db.changes.differs_only_at((old db).changes, case.change_id)
  }

  // The only other reasons to refuse are that it would list a place twice, or give it an office
  // that isn't open.
  claim if fails and is_as_seen {
    duplicates.check_is_no_duplicate failed _ or names_a_closed_office
  }

  // A change that's refused goes on waiting.
  claim if fails { identical(db, old db) }

  id = seen.value.change_id
  change = access.change(db, id)
  check_is_waiting(change)
  current = db.places.get(change.proposal.place_id)?.entry
  seen.check_unchanged(Case { change_id: id, current })
  put_into_effect(edit db, tx, id, change.proposal)
}

export mutation decline(_: Staff, edit db: State, edit tx: Tx, id: Text, reason: Reason) {
  change = access.change(db, id)
  check_is_waiting(change)
  refusal = Refusal { editor_id: tx.user_id, at: tx.now }
  db.changes.put(id, Change { ..change, outcome: :declined(refusal) })
  db.reasons.insert(id, Private(change.proposal.author_id, reason))
}

pub fn check_is_waiting(change: Change) {
  match change.outcome {
    :waiting => {}
    :approved(_) => fail calls.invalid("That change has already been approved.")
    :declined(_) => fail calls.invalid("That change has already been declined.")
    :withdrawn => fail calls.invalid("That change has been withdrawn.")
  }
}

// What the place's entry would be if the proposal were approved.
pub fn outcome_of(proposal: Proposal, current: Entry?) -> Entry {
  claim if current is some(entry) { result.keeps_names_of(entry) }
  claim if result.kind is :town { result.town is none }
  claim if row_rules.is_as_proposed(proposal, current, result) returns is_so { is_so }

  wanted = proposal.wanted
  entry = current else return Entry { ..wanted, town: wanted.kind.town_if_any(wanted.town) }
  merging.merged(entry, proposal.was else entry, wanted)
}

pub fn put_into_effect(edit db: State, tx: Tx, change_id: Str, proposal: Proposal) {
  claim if succeeds { on_record.has_no_new_twins(old db, db) }

  before = db.places.get(proposal.place_id)?.entry
  after = outcome_of(proposal, before)
  vetting.check_office(db, before, after)
  duplicates.check_is_no_duplicate(db, proposal.place_id, before, after)

  approval = Approval(tx.user_id, tx.now, before, after)
  db.changes.put(change_id, Change { proposal, outcome: :approved(approval) })
  db.places.put(proposal.place_id, Place { entry: after, change_id })
}

// Adds a new place in one step, as an import does, or returns false if it's a duplicate. Its change
// has the same id.
pub fn add_approved(edit db: State, tx: Tx, proposal: Proposal) -> Bool {
  claim on_record.has_no_new_twins(old db, db)

  id = proposal.place_id
  after = outcome_of(proposal, none)
  vetting.check_office(db, none, after)
  if duplicates.would_become_a_duplicate(db, id, none, after) { return false }

  approval = Approval(tx.user_id, tx.now, none, after)
  db.changes.insert(id, Change { proposal, outcome: :approved(approval) })
  db.places.insert(id, Place { entry: after, change_id: id })
  true
}

// Makes each as the editor's own correction. Duplicates are judged once all have been made, so that
// two places can swap towns.
pub fn correct_together(edit db: State, edit tx: Tx, corrections: [Correction], note: Note) {
  claim if succeeds { on_record.has_no_new_twins(old db, db) }

  // Each of these places goes from what it was planned from to what was planned, and no other
  // changes.
  claim if succeeds {
    every it in corrections {
      (old db).places.row(it.place_id) == it.before
        and db.places.row(it.place_id)?.entry == it.after
    }
  }

  claim every id: Text {
    identical(db.places.row(id), (old db).places.row(id))
      or (any it in corrections { it.place_id == id })
  }

  // A change that was waiting goes on waiting.
  claim every id: Text {
    if (old db).changes.row(id) is some(change) { identical(db.changes.row(id), some(change)) }
  }

  original = copy db
  var done = Set<Text>()
  for correction in corrections {
    // Each change so far is the record of its own place, which `State.rules` needs to know.
    invariant every id: Text {
      if not done.has(id) { identical(db.places.row(id), original.places.row(id)) }
    }

    invariant every id: Text {
      if not identical(db.changes.row(id), original.changes.row(id)) {
        original.changes.row(id) is none
          and db.changes.row(id) is some(change)
          and change.outcome is :approved(approval)
          and done.has(change.proposal.place_id)
          and identical(change.proposal.was, original.places.row(change.proposal.place_id)?.entry)
          and approval.before is not none
          and identical(approval.before, change.proposal.was)
          and identical(approval.after, change.proposal.wanted)
          and db.places.row(change.proposal.place_id) is some(place)
          and place.change_id == id
          and identical(place.entry, approval.after)
      }
    }

    invariant every id in done {
      db.places.row(id) is some(place)
        and original.changes.row(place.change_id) is none
        and db.changes.row(place.change_id)?.proposal.place_id == id
    }

    Correction { place_id, before, after } = correction
    if original.places.get(place_id) != before or done.has(place_id) {
      panic("a plan has each place once, as it is")
    }

    done.add(place_id)
    vetting.check_office(db, before.entry, after)
    change_id = tx.new_id()
    was = before.entry
    proposal = Proposal { place_id, was, wanted: after, note, author_id: tx.user_id, at: tx.now }
    approval = Approval(tx.user_id, tx.now, was, after)
    db.changes.insert(change_id, Change { proposal, outcome: :approved(approval) })
    db.places.put(place_id, Place { entry: after, change_id })
  }

  if corrections.any(it => duplicates.has_become_a_duplicate(original, db, it.place_id)) {
    fail calls.invalid("That would list a place twice.")
  }
}
