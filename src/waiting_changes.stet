// What the changes that are waiting for the editor would do to a lookup. They only bring cautions.
// `entries` has the places that the lookup's readings find now, by id.
import ../share/entries { Entry }
import ./approvals
import ./candidates
import ./narrowing { Clue }
import ./readings { Reading }
import ./state { State }
import ./summaries { Summary }

pub fn has_any(db: State, place_id: Str) -> Bool {
  db.changes
    .all_with_key(it => it.place, place_id)
    .values()
    .any(change => change.outcome is :waiting)
}

// How many would add a match, if they were approved.
pub fn count_namesakes(db: State, entries: Map<Text, Entry>, readings: [Reading]) -> Int {
  db.changes.all_by(it => it.waiting).values().count(change => {
    place_id = change.proposal.place_id
    if entries.has(place_id) { return false }
    after = approvals.outcome_of(change.proposal, db.places.get(place_id)?.entry)
    readings.any(it => it.finds(after))
  })
}

// The matches, other than the one that's left, that would remain if one of their waiting
// corrections were approved. Each is given as it's recorded now.
pub fn may_return(
  db: State,
  entries: Map<Text, Entry>,
  left_id: Str,
  readings: [Reading],
  clues: [Clue],
) -> List<Summary> {
  var places = Map<Text, Summary>()
  for change in db.changes.all_by(it => it.waiting).values() {
    id = change.proposal.place_id
    entry = entries.get(id) else continue
    if id == left_id or places.has(id) { continue }
    after = approvals.outcome_of(change.proposal, entry)
    if would_remain(db, id, after, readings, clues) { places[id] = Summary(id, entry) }
  }

  summaries.in_order(places.values())
}

fn would_remain(db: State, id: Str, after: Entry, readings: [Reading], clues: [Clue]) -> Bool {
  // A town that's corrected to a village mustn't be taken for its own town.
  var others = copy db

  // allow(lost-edit): this is a dry run
  others.places.remove(id)
  readings.any(it => it.finds(after))
    and not narrowing.remaining([candidates.candidate_for_any(others, id, after, readings)], clues)
      .is_empty()
}
