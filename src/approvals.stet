// The only code that changes a place. It saves each change with its approval, whether that's an
// editor's decision, their own change, an import or a file of corrections.
import calls
import server/backend { Tx }
import ../share/entries { Entry }
import ./duplicates
import ./merging
import ./on_record
import ./records { Approval, Change, Note, Place, Proposal }
import ./row_rules
import ./state { State }
import ./vetting

// What the place's entry would be if the proposal were approved.
pub fn outcome_of(proposal: Proposal, current: Entry?) -> Entry {
  claim if current is some(entry) { result.keeps_names_of(entry) }
  claim if result.kind is :town { result.town is none }
  claim if row_rules.is_as_proposed(proposal, current, result) returns is_so { is_so }

  wanted = proposal.wanted
  entry = current else return Entry { ..wanted, town: wanted.kind.town_if_any(wanted.town) }
  merging.merged(entry, proposal.was else entry, wanted)
}

pub fn put_into_effect(edit db: State, tx: Tx, change_id: Str, proposal: Proposal) {
  claim if succeeds { on_record.has_no_new_twins(old db, db) }

  before = db.places.get(proposal.place_id)?.entry
  after = outcome_of(proposal, before)
  vetting.check_office(db, before, after)
  duplicates.check_is_no_duplicate(db, proposal.place_id, before, after)

  approval = Approval(tx.user_id, tx.now, before, after)
  db.changes.put(change_id, Change { proposal, outcome: :approved(approval) })
  db.places.put(proposal.place_id, Place { entry: after, change_id })
}

// Adds a new place in one step, as an import does, or returns false if it's a duplicate. Its change
// has the same id.
pub fn add_approved(edit db: State, tx: Tx, proposal: Proposal) -> Bool {
  claim on_record.has_no_new_twins(old db, db)

  id = proposal.place_id
  after = outcome_of(proposal, none)
  vetting.check_office(db, none, after)
  if duplicates.would_become_a_duplicate(db, id, none, after) { return false }

  approval = Approval(tx.user_id, tx.now, none, after)
  db.changes.insert(id, Change { proposal, outcome: :approved(approval) })
  db.places.insert(id, Place { entry: after, change_id: id })
  true
}

// One of several changes that an editor makes together, and the place that it was worked out from.
pub data Correction { place_id: Text, before: Place, after: Entry }
  where after.keeps_names_of(before.entry) and (after.kind is :village or after.town is none)

// Makes each as the editor's own correction. Duplicates are judged once all have been made, so that
// two places can swap towns.
pub fn correct_together(edit db: State, edit tx: Tx, corrections: [Correction], note: Note) {
  claim if succeeds { on_record.has_no_new_twins(old db, db) }

  // Each of these places goes from what it was planned from to what was planned, and no other
  // changes.
  claim if succeeds {
    every it in corrections {
      (old db).places.row(it.place_id) == it.before
        and db.places.row(it.place_id)?.entry == it.after
    }
  }

  claim every id: Text {
    identical(db.places.row(id), (old db).places.row(id))
      or (any it in corrections { it.place_id == id })
  }

  // A change that was waiting goes on waiting.
  claim every id: Text {
    if (old db).changes.row(id) is some(change) { identical(db.changes.row(id), some(change)) }
  }

  original = copy db
  var done = Set<Text>()
  for correction in corrections {
    // Each change so far is the record of its own place, which `State.rules` needs to know.
    invariant every id: Text {
      if not done.has(id) { identical(db.places.row(id), original.places.row(id)) }
    }

    invariant every id: Text {
      if not identical(db.changes.row(id), original.changes.row(id)) {
        original.changes.row(id) is none
          and db.changes.row(id) is some(change)
          and change.outcome is :approved(approval)
          and done.has(change.proposal.place_id)
          and identical(change.proposal.was, original.places.row(change.proposal.place_id)?.entry)
          and approval.before is not none
          and identical(approval.before, change.proposal.was)
          and identical(approval.after, change.proposal.wanted)
          and db.places.row(change.proposal.place_id) is some(place)
          and place.change_id == id
          and identical(place.entry, approval.after)
      }
    }

    invariant every id in done {
      db.places.row(id) is some(place)
        and original.changes.row(place.change_id) is none
        and db.changes.row(place.change_id)?.proposal.place_id == id
    }

    Correction { place_id, before, after } = correction
    if original.places.get(place_id) != before or done.has(place_id) {
      panic("a plan has each place once, as it is")
    }

    done.add(place_id)
    vetting.check_office(db, before.entry, after)
    change_id = tx.new_id()
    was = before.entry
    proposal = Proposal { place_id, was, wanted: after, note, author_id: tx.user_id, at: tx.now }
    approval = Approval(tx.user_id, tx.now, was, after)
    db.changes.insert(change_id, Change { proposal, outcome: :approved(approval) })
    db.places.put(place_id, Place { entry: after, change_id })
  }

  if corrections.any(it => duplicates.has_become_a_duplicate(original, db, it.place_id)) {
    fail calls.invalid("That would list a place twice.")
  }
}
