// These tests break each rule in `State.rules` on purpose. The mutations never do, so nothing else
// would notice if a rule were weakened or removed.
import ../share/entries { Entry }
import ./records { Approval, Outcome, Proposal, Refusal }

const first = Entry { name: "San Isidro", old_names: ["Tabuk"] }
const moved = Entry { ..first, town: "Palo" }
const ormoc = Office { name: "Ormoc", address: "Real Street" }

fn proposal_by(author_id: Str) -> Proposal {
  Proposal { place_id: "place", was: first, wanted: moved, author_id, at: Moment.epoch() }
}

fn approved_by(editor_id: Str, after: Entry) -> Outcome {
  :approved(Approval { editor_id, at: Moment.epoch(), before: first, after })
}

fn declined_by(editor_id: Str) -> Outcome { :declined(Refusal { editor_id, at: Moment.epoch() }) }

fn decide(edit db: State, id: Str, outcome: Outcome) {
  db.changes.put(id, Change { proposal: proposal_by("carlo"), outcome })
}

// Approves Carlo's waiting change, without any of the mutation's checks.
fn approve(edit db: State, editor_id: Str, entry: Entry) {
  decide(edit db, "waiting", approved_by(editor_id, entry))
  db.places.put("place", Place { entry, change_id: "waiting" })
}

// There's one place. Carlo has a change to it that's waiting, one that was approved long ago, and
// one that was declined.
fn sample_state() -> State {
  var sample = State {}
  sample.offices.insert("ormoc", ormoc)
  sample.places.insert("place", Place { entry: first, change_id: "first" })
  decide(edit sample, "waiting", :waiting)
  decide(edit sample, "earlier", approved_by("edna", moved))
  decide(edit sample, "declined", declined_by("edna"))
  sample.reasons.insert("declined", Private("carlo", Reason("No.")))
  sample
}

// Returns whether the rules let this person make the edit. Edna is an editor, and the rest are
// clerks.
fn is_allowed(user_id: Str, make_edit: fn(edit State)) -> Bool {
  before = sample_state()
  role = if user_id == "edna" { Role.editor } else { Role.clerk }
  var after = copy before, tx = saved_state.fake_tx(user_id, Moment.epoch(), role.rank())
  make_edit(edit after)
  saved_state.run_rules(before, after, edit tx)
  tx.broken_rule is none
}

test "only an editor can set someone else's name" {
  expect is_allowed(each("carlo", "edna"), db => db.names.put("carlo", "Carlo"))
  expect not is_allowed("bea", db => db.names.put("carlo", "Carlo"))
}

test "only an editor changes an office, and none is deleted" {
  closed = Office { ..ormoc, is_open: false }
  expect is_allowed("edna", db => db.offices.put(each("ormoc", "new"), closed))
  expect not is_allowed("carlo", db => db.offices.put(each("ormoc", "new"), closed))
  expect not is_allowed("edna", db => db.offices.remove("ormoc"))
}

test "a place only changes as an editor has approved" {
  expect is_allowed("edna", db => approve(edit db, "edna", moved))
  expect not is_allowed("carlo", db => approve(edit db, each("carlo", "edna"), moved))
  expect not is_allowed("edna", db => {
    db.places.put("place", Place { entry: moved, change_id: each("waiting", "earlier", "unknown") })
  })

  expect not is_allowed("edna", db => {
    approve(edit db, "edna", moved)
    db.places.put("place", Place { entry: Entry { ..moved, town: "Dulag" }, change_id: "waiting" })
  })

  expect not is_allowed("edna", db => {
    approve(edit db, "edna", moved)
    db.places.put("another", Place { entry: moved, change_id: "waiting" })
  })
}

test "a place keeps every name that it has had" {
  expect is_allowed("edna", db => {
    approve(edit db, "edna", Entry { name: "Mabini", old_names: ["Tabuk", "San Isidro"] })
  })

  expect not is_allowed("edna", db => {
    approve(edit db, "edna", Entry { name: "Mabini", old_names: [each("Tabuk", "San Isidro")] })
  })

  expect not is_allowed("edna", db => db.places.remove("place"))
}

test "a town has no town of its own" {
  expect is_allowed("edna", db => approve(edit db, "edna", Entry { ..first, kind: :town }))
  expect not is_allowed("edna", db => approve(edit db, "edna", Entry { ..moved, kind: :town }))
}

test "a proposal is its author's, and is never rewritten" {
  expect is_allowed("carlo", db => decide(edit db, "new", :waiting))
  expect not is_allowed(each("bea", "edna"), db => decide(edit db, "new", :waiting))

  rewritten = Change { proposal: Proposal { ..proposal_by("carlo"), wanted: first } }
  expect not is_allowed(each("carlo", "edna"), db => db.changes.put("waiting", rewritten))
  expect not is_allowed(each("carlo", "edna"), db => db.changes.remove("waiting"))
}

test "a change is decided once, by someone who may" {
  expect is_allowed("edna", db => decide(edit db, "waiting", declined_by("edna")))
  expect not is_allowed("edna", db => decide(edit db, "waiting", declined_by("bea")))
  expect not is_allowed("edna", db => approve(edit db, "bea", moved))
  expect not is_allowed("bea", db => decide(edit db, "waiting", declined_by("bea")))
  expect not is_allowed("bea", db => decide(edit db, "waiting", approved_by("bea", moved)))
  expect is_allowed("carlo", db => decide(edit db, "waiting", :withdrawn))
  expect not is_allowed(each("bea", "edna"), db => decide(edit db, "waiting", :withdrawn))
  expect not is_allowed("edna", db => decide(edit db, each("earlier", "declined"), :waiting))
}

test "only an editor gives a reason, and it's never rewritten" {
  reason = Private("carlo", Reason("It's in Cebu."))
  expect is_allowed("edna", db => db.reasons.put("waiting", reason))
  expect not is_allowed("carlo", db => db.reasons.put("waiting", reason))
  expect not is_allowed("edna", db => db.reasons.put("declined", reason))
}

test "a place's office exists" {
  expect is_allowed("edna", db => approve(edit db, "edna", Entry { ..first, office_id: "ormoc" }))
  expect not is_allowed("edna", db => approve(edit db, "edna", Entry { ..first, office_id: "x" }))
}
