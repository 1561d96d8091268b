// What the server saves. Rows are held in memory, and each change is synced to a log on disk before
// the reply is sent.
import server/members
import server/private_rows { Private }
import server/saved_state
import server/store
import ../share/office { Office }
import ./records { Change, ChangeIndexes, Place, PlaceIndexes, Reason }
import ./roles { Role }
import ./row_rules

// A form shows the message that follows each `where`.
pub type UserName = Text
  where not it.is_blank() and it.char_count() <= 100, "Enter a name of up to 100 characters."

pub type State {
  // By user id. Show these to others, and not email addresses.
  pub names: store.Table<Text, UserName> = store.Table(),
  pub offices: store.Table<Text, Office> = store.Table(),  // by id
  pub places: store.Table<Text, Place, store.InMemory, PlaceIndexes> = store.Table(),
  pub changes: store.Table<Text, Change, store.InMemory, ChangeIndexes> = store.Table(),

  // Why a change was declined, by its id. That's between its author, who owns the row, and editors.
  pub reasons: store.Table<Text, Private<Reason>> = store.Table(),
}

pub State is store.Tables

pub const database = saved_state.Database<State>.new()

// Users sign in with an email address that they've shown is theirs. Their session is in a cookie.
pub const store_options: saved_state.Options = saved_state.Options {
  members: members.Options {
    token_transport: :cookie,
    names: :confirmed_emails,
    top_role: Role.admin.rank(),  // so that an admin who leaves can be removed by another
  },
}

pub State is saved_state.Stored {
  keeps_members = true
  keeps_jobs = true
  staff_role = Role.editor.rank()  // The lowest rank for an export that takes `Staff`.

  // This runs after every write. If a rule is broken, nothing is saved.
  fn rules(before: State, after: State, edit tx: saved_state.Tx) {
    State { names, offices, places, changes, reasons } = after
    is_editor = tx.role >= Role.editor.rank()

    only_own_name = names.all_changes(before.names, (member_id, _, _) => member_id == tx.user_id)
    kept_own_name =
      tx.keeps_rule("only an editor can set someone else's name", only_own_name or is_editor)
    proved require kept_own_name

    offices_stay =
      offices.all_changes(before.offices, (_, _, office) => { is_editor and office is not none })

    kept_offices =
      tx.keeps_rule("only an editor changes an office, and none is deleted", offices_stay)
    proved require kept_offices

    are_approved = places.all_changes(before.places, (id, _, place) => {
      is_editor
        and place is some(changed)
        and row_rules.is_newly_approved(before, after, id, changed)
    })

    kept_approvals = tx.keeps_rule("a place only changes as an editor has approved", are_approved)
    proved require kept_approvals

    are_true_records = changes.all_changes(before.changes, (id, _, change) => {
      row_rules.is_a_true_record(before, after, id, change)
    })

    kept_records =
      tx.keeps_rule("an approval records what its place was, and is now", are_true_records)
    proved require kept_records

    are_as_proposed = changes.all_changes(before.changes, (_, _, change) => {
      row_rules.approves_what_was_proposed(change)
    })

    kept_corrections = tx.keeps_rule("an approval changes just what was proposed", are_as_proposed)
    proved require kept_corrections

    names_stay = places.all_changes(before.places, (_, old_place, new_place) => {
      row_rules.keeps_its_names(old_place, new_place)
    })

    kept_names = tx.keeps_rule("a place keeps every name that it has had", names_stay)
    proved require kept_names

    // This isn't an invariant, since an earlier release could save such a place.
    are_in_no_town = places.all_changes(before.places, (_, _, place) => {
      place?.entry.kind != :town or place?.entry.town is none
    })

    kept_towns = tx.keeps_rule("a town has no town of its own", are_in_no_town)
    proved require kept_towns

    get_open_offices = places.all_changes(before.places, (_, old_place, new_place) => {
      row_rules.gets_no_closed_office(after, old_place, new_place)
    })

    kept_open = tx.keeps_rule("no place is newly given an office that's closed", get_open_offices)
    proved require kept_open

    proposals_stay = changes.all_changes(before.changes, (_, old_change, new_change) => {
      row_rules.keeps_its_proposal(old_change, new_change, tx.user_id)
    })

    kept_proposals =
      tx.keeps_rule("a proposal is its author's, and is never rewritten", proposals_stay)
    proved require kept_proposals

    start_from_places = changes.all_changes(before.changes, (id, _, change) => {
      row_rules.starts_from_the_place(before, id, change)
    })

    kept_starts = tx.keeps_rule("a proposal starts from the place as it is", start_from_places)
    proved require kept_starts

    are_decided_once = changes.all_changes(before.changes, (_, old_change, new_change) => {
      row_rules.is_rightly_decided(old_change, new_change, tx.user_id, is_editor)
    })

    kept_decisions = tx.keeps_rule("a change is decided once, by someone who may", are_decided_once)
    proved require kept_decisions

    reasons_stay =
      reasons.all_changes(before.reasons, (_, old_reason, _) => is_editor and old_reason is none)
    kept_reasons =
      tx.keeps_rule("only an editor gives a reason, and it's never rewritten", reasons_stay)
    proved require kept_reasons

    are_the_authors = reasons.all_changes(before.reasons, (id, _, reason) => {
      changes.get(id) is some(change)
        and change.outcome is :declined(_)
        and reason?.owner == change.proposal.author_id
    })

    kept_owners = tx.keeps_rule("a reason belongs to the declined change's author", are_the_authors)
    proved require kept_owners
  }

  fn invariants(before: State, after: State, edit checks: saved_state.Checks) {
    offices_exist = after.places.all_new_values(
      before.places,
      place => place.entry.office_id,
      office_id => if office_id is some(id) { after.offices.has(id) } else { true },
    )

    checks.guard_rule("a place's office exists", offices_exist)
  }
}
