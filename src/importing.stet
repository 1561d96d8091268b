// Adding many places at once, from a file or from the sample.
import calls
import server/backend { Staff, Tx }
import ../share/entries { Entry, has_name }
import ../share/spelling
import ./approvals
import ./import_file { NewPlace }
import ./records { Note, Proposal }
import ./row_rules
import ./sample
import ./state { State }

// `rows_to_check` were skipped, but say something that isn't on record, so each may be another
// place.
pub data Imported { added: Int = 0, skipped: Int = 0, rows_to_check: List<Int> = [] }

// If any row is wrong, nothing is added. A place that's already listed is skipped.
export mutation from_file(
  _: Staff,
  edit db: State,
  edit tx: Tx,
  file: calls.Upload<1_000_000>,
) -> Imported {
  text = file.bytes.utf8()
    else fail calls.invalid("Save the file as “CSV UTF-8”, and try again.", field: "file")
  add_all(edit db, edit tx, import_file.new_places(db, text), "Imported from a spreadsheet.")
}

// The sample's offices are made up, so it mustn't be mixed with real ones.
export mutation load_sample(_: Staff, edit db: State, edit tx: Tx) -> Imported {
  if db.places.size() > 0 or db.offices.size() > 0 {
    fail calls.invalid("The sample can only be loaded into an empty directory.")
  }

  for office in sample.offices() { db.offices.insert(tx.new_id(), office) }
  add_all(edit db, edit tx, import_file.new_places(db, sample.places), "From the sample.")
}

fn add_all(edit db: State, edit tx: Tx, places: [NewPlace], note: Note) -> Imported {
  var imported = Imported {}
  for place in places {
    // Each change so far adds its row as it is, which `State.rules` needs to know.
    invariant every change_id: Text {
      if db.changes.row(change_id) is some(change)
          and not identical(some(change), (old db).changes.row(change_id)) {
        change.outcome is :approved(approval)
          and approval.before is none
          and row_rules.is_added(approval.after, change.proposal.wanted)
      }
    }

    (id, wanted) = (tx.new_id(), place.entry)
    proposal = Proposal { place_id: id, was: none, wanted, note, author_id: tx.user_id, at: tx.now }
    if approvals.add_approved(edit db, tx, proposal) {
      imported.added += 1
    } else {
      imported.skipped += 1
      if not is_on_record(db, wanted) { imported.rows_to_check.push(place.row_number) }
    }
  }

  imported
}

// Whether a listed place goes by the row's name, and has each detail that the row gives.
fn is_on_record(db: State, row: Entry) -> Bool {
  name_key = spelling.key(row.name)
  namesakes = db.places.all_with_key(it => it.town_and_name, (records.town_key(row), copy name_key))
  namesakes.values().any(place => {
    listed = place.entry
    spelling.key(listed.name) == name_key
      and (listed.kind, listed.province) == (row.kind, row.province)
      and (row.office_id is none or row.office_id == listed.office_id)
      and (row.landmark is none
        or spelling.key(row.landmark else "") == spelling.key(listed.landmark else ""))
      and row.all_names().all(name => has_name(listed.all_names(), name))
  })
}
