// Adding many places at once, from a spreadsheet or from the sample.
import calls
import server/backend { Staff, Tx }
import ../share/entries { Entry }
import ./records { Note, Proposal }
import ./review
import ./row_rules
import ./sample
import ./sheet
import ./state { State }

pub data Imported { added: Int = 0, skipped: Int = 0 }

// If any row is wrong, nothing is added. A place that's already listed is skipped, so it's safe to
// import a file again.
export mutation from_file(
  _: Staff,
  edit db: State,
  edit tx: Tx,
  file: calls.Upload<1_000_000>,
) -> Imported {
  text = file.bytes.utf8()
    else fail calls.invalid("Save the file as “CSV UTF-8”, and try again.", field: "file")
  add_all(edit db, edit tx, sheet.read(db, text), "Imported from a spreadsheet.")
}

// The sample's offices are made up, so it mustn't be mixed with real ones.
export mutation load_sample(_: Staff, edit db: State, edit tx: Tx) -> Imported {
  if db.places.size() > 0 or db.offices.size() > 0 {
    fail calls.invalid("The sample can only be loaded into an empty directory.")
  }

  for office in sample.offices() { db.offices.insert(tx.new_id(), office) }
  add_all(edit db, edit tx, sheet.read(db, sample.places), "From the sample.")
}

fn add_all(edit db: State, edit tx: Tx, rows: [Entry], note: Note) -> Imported {
  var imported = Imported {}
  for wanted in rows {
    // Each change so far adds its row as it is, which `State.rules` needs to know.
    invariant every change_id: Text {
      if db.changes.row(change_id) is some(change)
          and not identical(some(change), (old db).changes.row(change_id)) {
        change.outcome is :approved(approval)
          and approval.before is none
          and row_rules.is_added(approval.after, change.proposal.wanted)
      }
    }

    id = tx.new_id()
    proposal = Proposal { place_id: id, was: none, wanted, note, author_id: tx.user_id, at: tx.now }
    is_added = review.add_approved(edit db, tx, proposal)
    if is_added { imported.added += 1 } else { imported.skipped += 1 }
  }

  imported
}
