// The tests that `State.rules` makes of each row that a write has changed.
import ../share/entries { Entry, Name, has_name }
import ./records { Change, Place, Proposal }
import ./state { State }

// Whether this write has approved a change that gives the place exactly this entry.
pub fn is_newly_approved(before: State, after: State, place_id: Str, place: Place) -> Bool {
  change = after.changes.get(place.change_id) else return false
  :approved(approval) = change.outcome else return false
  change.proposal.place_id == place_id
    and approval.after == place.entry
    and (before.changes.get(place.change_id)?.outcome else :waiting) is :waiting
}

// Whether an approval that this write has made says just what happened to the place.
pub fn is_a_true_record(before: State, after: State, change_id: Str, change: Change?) -> Bool {
  Change { proposal, outcome } = change else return true
  :approved(approval) = outcome else return true
  approval.before == before.places.get(proposal.place_id)?.entry
    and after.places.get(proposal.place_id) == Place { entry: approval.after, change_id }
}

pub fn approves_what_was_proposed(change: Change?) -> Bool {
  Change { proposal, outcome } = change else return true
  :approved(approval) = outcome else return true
  is_as_proposed(proposal, approval.before, approval.after)
}

pub fn is_as_proposed(proposal: Proposal, before: Entry?, after: Entry) -> Bool {
  earlier = before else return is_added(after, proposal.wanted)
  is_corrected(earlier, after, proposal.was else earlier, proposal.wanted)
}

pub fn is_added(after: Entry, wanted: Entry) -> Bool {
  after == Entry { ..wanted, town: if wanted.kind is :town { none } else { wanted.town } }
}

// Whether `before` differs from `after` in just the ways that `was` does from `wanted`. This
// doesn't call merging.stet, or a mistake there would be in the rule too.
fn is_corrected(before: Entry, after: Entry, was: Entry, wanted: Entry) -> Bool {
  // A new detail won't compile until it's listed here.
  Entry { name, kind, town, province, landmark, nicknames, old_names, office_id, is_listed } = after
  follows(before.name, name, was.name, wanted.name)
    and follows(before.kind, kind, was.kind, wanted.kind)
    and (kind is :town or follows(before.town, town, was.town, wanted.town))
    and follows(before.province, province, was.province, wanted.province)
    and follows(before.landmark, landmark, was.landmark, wanted.landmark)
    and follows(before.office_id, office_id, was.office_id, wanted.office_id)
    and follows(before.is_listed, is_listed, was.is_listed, wanted.is_listed)
    and nicknames_follow(before.nicknames, nicknames, was.nicknames, wanted.nicknames)
    and old_names_follow(before, name, old_names, wanted.old_names)
}

fn follows<T: Equal>(before: T, after: T, was: T, wanted: T) -> Bool {
  if was == wanted { after == before } else { after == wanted }
}

fn nicknames_follow(before: [Name], after: [Name], was: [Name], wanted: [Name]) -> Bool {
  before.all(it => after.has(it) == (wanted.has(it) or not was.has(it)))
    and wanted.all(it => was.has(it) or has_name(after, it))
    and after.all(it => before.has(it) or (wanted.has(it) and not was.has(it)))
}

fn old_names_follow(before: Entry, name: Name, after: [Name], wanted: [Name]) -> Bool {
  wanted.all(it => has_name([copy name], it) or has_name(after, it))
    and after.all(it => it == before.name or before.old_names.has(it) or wanted.has(it))
}

pub fn keeps_its_names(old_place: Place?, new_place: Place?) -> Bool {
  earlier = old_place else return true
  new_place is some(later) and later.entry.keeps_names_of(earlier.entry)
}

pub fn gets_no_closed_office(after: State, old_place: Place?, new_place: Place?) -> Bool {
  id = new_place?.entry.office_id else return true
  old_place?.entry.office_id == id or after.offices.get(id)?.is_open != false
}

pub fn keeps_its_proposal(old_change: Change?, new_change: Change?, user_id: Str) -> Bool {
  later = new_change else return false
  match old_change {
    some(earlier) => later.proposal == earlier.proposal
    none => later.proposal.author_id == user_id
  }
}

// What a correction changes is told from `was`, so a wrong one would undo other people's work. A
// new place has its change's id, so that no two changes can add the same one.
pub fn starts_from_the_place(before: State, change_id: Str, change: Change?) -> Bool {
  if before.changes.has(change_id) { return true }
  proposal = change?.proposal else return true
  proposal.was == before.places.get(proposal.place_id)?.entry
    and (proposal.was is not none or proposal.place_id == change_id)
}

pub fn is_rightly_decided(
  old_change: Change?,
  new_change: Change?,
  user_id: Str,
  is_editor: Bool,
) -> Bool {
  if old_change is some(earlier) and earlier.outcome is not :waiting { return false }
  later = new_change else return true
  match later.outcome {
    :waiting => true
    :approved(approval) => is_editor and approval.editor_id == user_id
    :declined(refusal) => is_editor and refusal.editor_id == user_id
    :withdrawn => later.proposal.author_id == user_id
  }
}
