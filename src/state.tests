// These tests break each rule in `State.rules` on purpose. The mutations never do, so nothing else
// would notice if a rule were weakened or removed. Each names the rule that has to refuse the edit,
// since another might refuse it too.
import ../share/entries { Entry }
import ./records { Approval, Outcome, Proposal, Refusal }

const first = Entry { name: "San Isidro", nicknames: ["Ibaba", "Sentro"], old_names: ["Tabuk"] }
const moved = Entry { ..first, town: "Palo" }
const ormoc = Office { name: "Ormoc", address: "Real Street" }

// Carlo's correction of the one place.
const proposal = Proposal {
  place_id: "place",
  was: first,
  wanted: moved,
  author_id: "carlo",
  at: Moment.epoch(),
}

fn wanting(wanted: Entry) -> Proposal { Proposal { ..proposal, wanted } }

fn approved_by(editor_id: Str, before: Entry?, after: Entry) -> Outcome {
  :approved(Approval(editor_id, Moment.epoch(), before, after))
}

fn declined_by(editor_id: Str) -> Outcome { :declined(Refusal { editor_id, at: Moment.epoch() }) }

fn decide(edit db: State, id: Str, outcome: Outcome) {
  db.changes.put(id, Change { proposal: db.changes.get(id)?.proposal else proposal, outcome })
}

// Approves Carlo's waiting change, without any of the mutation's checks.
fn approve(edit db: State, editor_id: Str, entry: Entry) {
  place_id = db.changes.get("waiting")?.proposal.place_id else panic("the sample has that change")
  decide(edit db, "waiting", approved_by(editor_id, db.places.get(place_id)?.entry, entry))
  db.places.put(place_id, Place { entry, change_id: "waiting" })
}

// There's one place. Carlo has a change that's waiting, one that was approved long ago, and one
// that was declined.
fn sample_state(waiting: Proposal) -> State {
  var sample = State {}
  sample.offices.insert("ormoc", ormoc)
  sample.places.insert("place", Place { entry: first, change_id: "first" })
  sample.changes.insert("waiting", Change { proposal: waiting })
  decide(edit sample, "earlier", approved_by("edna", first, moved))
  decide(edit sample, "declined", declined_by("edna"))
  sample.reasons.insert("declined", Private("carlo", Reason("No.")))
  sample
}

// Returns the first rule that stops this person from making the edit. Edna is an editor, and the
// rest are clerks.
fn broken(user_id: Str, make_edit: fn(edit State), waiting: Proposal = proposal) -> Text? {
  before = sample_state(waiting)
  role = if user_id == "edna" { Role.editor } else { Role.clerk }
  var after = copy before, tx = saved_state.fake_tx(user_id, Moment.epoch(), role.rank())
  make_edit(edit after)
  saved_state.run_rules(before, after, edit tx)
  tx.broken_rule.map(error => "{error.text()}")
}

// The same, if Edna approves a proposal and the place becomes `entry`.
fn broken_by_approving(waiting: Proposal, entry: Entry) -> Text? {
  broken("edna", db => approve(edit db, "edna", entry), waiting: waiting)
}

fn broken_by_granting(wanted: Entry) -> Text? { broken_by_approving(wanting(wanted), wanted) }

test "only an editor can set someone else's name" {
  rule = "only an editor can set someone else's name"
  expect broken(each("carlo", "edna"), db => db.names.put("carlo", "Carlo")) is none
  expect broken("bea", db => db.names.put("carlo", "Carlo")) == rule
}

test "only an editor changes an office, and none is deleted" {
  rule = "only an editor changes an office, and none is deleted"
  closed = Office { ..ormoc, is_open: false }
  expect broken("edna", db => db.offices.put(each("ormoc", "new"), closed)) is none
  expect broken("carlo", db => db.offices.put(each("ormoc", "new"), closed)) == rule
  expect broken("edna", db => db.offices.remove("ormoc")) == rule
}

test "a place only changes as an editor has approved" {
  rule = "a place only changes as an editor has approved"
  expect broken("edna", db => approve(edit db, "edna", moved)) is none
  expect broken("carlo", db => approve(edit db, each("carlo", "edna"), moved)) == rule
  expect broken("edna", db => db.places.remove("place")) == rule
  expect rule == broken("edna", db => {
    db.places.put("place", Place { entry: moved, change_id: each("waiting", "earlier", "unknown") })
  })

  expect rule == broken("edna", db => {
    approve(edit db, "edna", moved)
    db.places.put("place", Place { entry: Entry { ..moved, town: "Dulag" }, change_id: "waiting" })
  })

  expect rule == broken("edna", db => {
    approve(edit db, "edna", moved)
    db.places.put("another", Place { entry: moved, change_id: "waiting" })
  })
}

test "an approval records what its place was, and is now" {
  rule = "an approval records what its place was, and is now"
  expect broken("edna", db => decide(edit db, "waiting", approved_by("edna", first, moved))) == rule
  expect rule == broken("edna", db => {
    approve(edit db, "edna", moved)
    decide(edit db, "waiting", approved_by("edna", each(none, some(moved)), moved))
  })

  // Two approvals can't take the credit for one change.
  expect rule == broken("edna", db => {
    approve(edit db, "edna", moved)
    decide(edit db, "another", approved_by("edna", first, moved))
  })
}

const as_proposed = "an approval changes just what was proposed"

// Each of these differs from `first` in one way.
const variations: List<Entry> = [
  Entry { ..first, name: "Mabini", old_names: ["Tabuk", "San Isidro"] },
  Entry { ..first, kind: :town },
  Entry { ..first, town: "Dulag" },
  Entry { ..first, province: :cebu },
  Entry { ..first, landmark: "Pier" },
  Entry { ..first, nicknames: ["Ibaba"] },
  Entry { ..first, nicknames: ["Ibaba", "Sentro", "Ilaya"] },
  Entry { ..first, old_names: ["Tabuk", "Luna"] },
  Entry { ..first, office_id: "ormoc" },
  Entry { ..first, is_listed: false },
]

test "an approval makes each change that was proposed, and no other" {
  varied = variations[each(0..variations.size)]
  expect broken_by_granting(varied) is none
  expect broken_by_approving(wanting(varied), first) == as_proposed
  expect broken_by_approving(wanting(first), varied) == as_proposed
}

test "an approval doesn't undo what has changed since it was proposed" {
  // A place can't have had an old name that it lacks now.
  for stale in variations.filter(entry => entry.old_names == first.old_names) {
    overtaken = Proposal { ..proposal, was: stale, wanted: stale }
    expect broken_by_approving(overtaken, first) is none
    expect broken_by_approving(overtaken, stale) == as_proposed
  }
}

test "a new place is added just as it was proposed" {
  new = Proposal { ..proposal, place_id: "new", was: none, wanted: first }
  expect broken_by_approving(new, first) is none
  expect broken_by_approving(new, variations[each(0..variations.size)]) == as_proposed
}

test "a place keeps every name that it has had" {
  expect broken_by_granting(Entry { name: "Mabini", old_names: ["Tabuk", "San Isidro"] }) is none
  expect broken_by_granting(Entry { name: "Mabini", old_names: [each("Tabuk", "San Isidro")] })
    == "a place keeps every name that it has had"
}

test "a town has no town of its own" {
  expect broken_by_granting(Entry { ..first, kind: :town }) is none
  expect broken_by_granting(Entry { ..moved, kind: :town }) == "a town has no town of its own"
}

test "no place is newly given an office that's closed" {
  rule = "no place is newly given an office that's closed"
  closed = Office { ..ormoc, is_open: false }
  given = Entry { ..first, office_id: "ormoc" }
  new = Proposal { ..proposal, place_id: "new", was: none, wanted: given }
  expect rule == broken("edna", db => {
    db.offices.put("ormoc", closed)
    approve(edit db, "edna", given)
  }, waiting: each(wanting(given), new))
}

test "a proposal is its author's, and is never rewritten" {
  rule = "a proposal is its author's, and is never rewritten"
  expect broken("carlo", db => decide(edit db, "new", :waiting)) is none
  expect broken(each("bea", "edna"), db => decide(edit db, "new", :waiting)) == rule

  rewritten = Change { proposal: wanting(first) }
  expect broken(each("carlo", "edna"), db => db.changes.put("waiting", rewritten)) == rule
  expect broken(each("carlo", "edna"), db => db.changes.remove("waiting")) == rule
}

test "a proposal starts from the place as it is" {
  rule = "a proposal starts from the place as it is"
  new = Proposal { ..proposal, place_id: "new", was: none }
  expect broken("carlo", db => db.changes.put("new", Change { proposal: new })) is none

  untrue = each(
    Proposal { ..proposal, was: none },
    Proposal { ..proposal, was: moved },
    Proposal { ..new, was: first },
    Proposal { ..new, place_id: "another" },
  )

  expect broken("carlo", db => db.changes.put("new", Change { proposal: untrue })) == rule
}

test "a change is decided once, by someone who may" {
  rule = "a change is decided once, by someone who may"
  expect broken("edna", db => decide(edit db, "waiting", declined_by("edna"))) is none
  expect broken("edna", db => decide(edit db, "waiting", declined_by("bea"))) == rule
  expect broken("edna", db => approve(edit db, "bea", moved)) == rule
  expect broken("bea", db => decide(edit db, "waiting", declined_by("bea"))) == rule
  expect broken("carlo", db => decide(edit db, "waiting", :withdrawn)) is none
  expect broken(each("bea", "edna"), db => decide(edit db, "waiting", :withdrawn)) == rule
  expect broken("edna", db => decide(edit db, each("earlier", "declined"), :waiting)) == rule

  // A clerk's approval breaks an earlier rule too, so this one is asked directly.
  by_clerk = Change { proposal, outcome: approved_by("bea", first, moved) }
  expect broken("bea", db => db.changes.put("waiting", by_clerk)) is not none
  expect not row_rules.is_rightly_decided(Change { proposal }, by_clerk, "bea", false)
}

fn decline(edit db: State, reason: Private<Reason>) {
  decide(edit db, "waiting", declined_by("edna"))
  db.reasons.put("waiting", reason)
}

test "a reason belongs to the declined change's author" {
  rule = "a reason belongs to the declined change's author"
  expect broken("edna", db => decline(edit db, Private(each("bea", "edna"), Reason("No.")))) == rule
  reason = Private("carlo", Reason("No."))
  expect broken("edna", db => db.reasons.put(each("waiting", "earlier", "unknown"), reason)) == rule
}

test "only an editor gives a reason, and it's never rewritten" {
  rule = "only an editor gives a reason, and it's never rewritten"
  reason = Private("carlo", Reason("It's in Cebu."))
  expect broken("edna", db => decline(edit db, reason)) is none
  expect broken("carlo", db => db.reasons.put("waiting", reason)) == rule
  expect broken("edna", db => db.reasons.put("declined", reason)) == rule
}

test "a place's office exists" {
  expect broken_by_granting(Entry { ..first, office_id: "ormoc" }) is none
  expect broken_by_granting(Entry { ..first, office_id: "x" }) == "a place's office exists"
}
