// The tests that `State.rules` makes of each row that a write has changed.
import ./records { Change, Place }
import ./state { State }

// Whether this write has approved a change that gives the place exactly this entry.
pub fn is_newly_approved(before: State, after: State, place_id: Str, place: Place) -> Bool {
  change = after.changes.get(place.change_id) else return false
  :approved(approval) = change.outcome else return false
  change.proposal.place_id == place_id
    and approval.after == place.entry
    and (before.changes.get(place.change_id)?.outcome else :waiting) is :waiting
}

pub fn keeps_its_names(old_place: Place?, new_place: Place?) -> Bool {
  earlier = old_place else return true
  new_place is some(later) and later.entry.keeps_names_of(earlier.entry)
}

pub fn keeps_its_proposal(old_change: Change?, new_change: Change?, user_id: Str) -> Bool {
  later = new_change else return false
  match old_change {
    some(earlier) => later.proposal == earlier.proposal
    none => later.proposal.author_id == user_id
  }
}

pub fn is_rightly_decided(
  old_change: Change?,
  new_change: Change?,
  user_id: Str,
  is_editor: Bool,
) -> Bool {
  if old_change is some(earlier) and earlier.outcome is not :waiting { return false }
  later = new_change else return true
  match later.outcome {
    :waiting => true
    :approved(approval) => is_editor and approval.editor_id == user_id
    :declined(refusal) => is_editor and refusal.editor_id == user_id
    :withdrawn => later.proposal.author_id == user_id
  }
}
