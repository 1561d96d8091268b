// Changes as they're shown: the ones that are waiting, a person's own, and the history.
import server/backend { User }
import server/store
import ../share/entries { Entry }
import ./access
import ./account
import ./approvals
import ./differences { Difference }
import ./duplicates
import ./look_alikes
import ./records { Change }
import ./review { Case }
import ./state { State }
import ./summaries { Summary }

pub type Status = waiting | approved | declined | withdrawn

pub data Decision { editor: Text, at: Moment, reason: Text? }

// What an editor needs in order to decide.
pub data Review { case: Case, is_duplicate: Bool, alike: List<Summary> }

pub data ShownChange {
  key id: Text,
  place: Summary,
  is_new_place: Bool,
  differences: List<Difference>,
  note: Text,
  author: Text,
  proposed_at: Moment,
  status: Status,
  is_own: Bool,
  decision: Decision?,
  review: Review?,  // for an editor, while it's waiting
}

pub type Shelf = waiting | mine | decided

// `next` is the cursor of the following page, if there is one.
pub data ChangePage { shelf: Shelf, changes: List<ShownChange>, next: Text? }

const page_size = 20

export query count_waiting(_: User, db: State) -> Int {
  db.changes.all_by(it => it.waiting).count()
}

export query count_decided(_: User, db: State) -> Int {
  db.changes.all_by(it => it.decided).count()
}

// Those that are waiting come oldest first, as a queue does, and the others newest first.
export query list(user: User, db: State, shelf: Shelf?, cursor: Text) -> ChangePage {
  chosen = shelf else if access.may_approve(user.role) { Shelf.waiting } else { Shelf.mine }
  page: store.Page<ShownChange> = match chosen {
    :waiting => db.changes
      .all_by(it => it.waiting)
      .page(cursor, page_size, (id, change) => some(shown(db, user, id, change)))
    :mine => db.changes
      .all_with_key(it => it.author, user.id)
      .reversed()
      .page(cursor, page_size, (id, change) => some(shown(db, user, id, change)))
    :decided => db.changes
      .all_by(it => it.decided)
      .reversed()
      .page(cursor, page_size, (id, change) => some(shown(db, user, id, change)))
  }

  ChangePage { shelf: chosen, changes: page.items, next: page.next }
}

// What one of the user's own changes would make of the place now, so that they can revise it.
export query wanted(user: User, db: State, id: Text?) -> Entry? {
  proposal = access.own_change(db, user, id else return none).proposal
  approvals.outcome_of(proposal, db.places.get(proposal.place_id)?.entry)
}

pub fn shown(db: State, user: User, id: Str, change: Change) -> ShownChange {
  // An editor decides on the same entry that they're shown the differences from, and those are the
  // differences that approving would make.
  claim if result.review is some(Review { case, .. }) {
    case == Case { change_id: id, current: db.places.row(change.proposal.place_id)?.entry }
      and result.differences == differences.between(
        db,
        case.current,
        approvals.outcome_of(change.proposal, case.current),
        change.proposal.was,
      )
  }

  proposal = change.proposal
  (before, after) = versions(db, change)
  is_to_review = change.outcome is :waiting and access.may_approve(user.role)
  ShownChange {
    id,
    place: Summary(proposal.place_id, before else after),
    is_new_place: before is none,
    differences: differences.between(db, before, after, proposal.was),
    note: proposal.note,
    author: account.name_of(db, proposal.author_id),
    proposed_at: proposal.at,
    status: status_of(change.outcome),
    is_own: access.is_author(user, change),
    decision: decision_on(db, user, id, change),
    review: if is_to_review {
      Review {
        case: Case { change_id: id, current: before },
        is_duplicate: duplicates.would_become_a_duplicate(db, proposal.place_id, before, after),
        alike: look_alikes.namesakes(db, proposal.place_id, after).alike,
      }
    } else {
      none
    },
  }
}

// The entry before the change and after it. One that's waiting is shown as it would turn out now.
fn versions(db: State, change: Change) -> (Entry?, Entry) {
  proposal = change.proposal
  match change.outcome {
    :approved(approval) => (approval.before, approval.after)
    :waiting => {
      current = db.places.get(proposal.place_id)?.entry
      (current, approvals.outcome_of(proposal, current))
    }
    :declined(_) | :withdrawn => (proposal.was, proposal.wanted)
  }
}

table status_of(outcome: records.Outcome) -> Status {
  :waiting     => :waiting
  :approved(_) => :approved
  :declined(_) => :declined
  :withdrawn   => :withdrawn
}

fn decision_on(db: State, user: User, id: Str, change: Change) -> Decision? {
  (editor_id, at) = try change.outcome.decider()
  reason = if db.reasons.get(id) is some(stored) {
    access.reason(user, stored).map(it => Text(it))
  } else {
    none
  }

  Decision { editor: account.name_of(db, editor_id), at, reason }
}
