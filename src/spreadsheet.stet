// Correcting many places at once: an editor downloads them, edits the file and brings it back.
// Adding new places from a file is importing.stet's job.
import calls
import csv
import extra/data_table { Query }
import server/backend { Staff, Tx }
import ../share/files
import ./access
import ./approvals
import ./corrections_file
import ./directory
import ./downloaded
import ./place_file { FileKind }
import ./planning { Plan }
import ./previews { Preview }
import ./records { Note }
import ./state { State }

const max_download_bytes = 1_000_000

// Excel needs this to show accents properly.
const byte_order_mark = "\u{feff}"

// The text of a CSV file, with the places on all of the query's pages.
export query download(_: Staff, db: State, query: Query) -> Text {
  file_of(db, directory.all_ids(db, query))
}

pub fn file_of(db: State, ids: [Text]) -> Text {
  headings = FileKind.of_corrections.headings()
  var writer = csv.Writer.for_people(',', List.filled(headings.size, csv.ColumnFormat.words))
  writer.write_row(headings)
  for id in ids {
    writer.write_row(downloaded.row_for(db, access.place(db, id)))
    if byte_order_mark.size + writer.pending_bytes() > max_download_bytes {
      fail calls.invalid(
        "That download would be over 1 MB. Use narrower filters, such as one province."
      )
    }
  }

  byte_order_mark + writer.take_text()
}

// `file` is the text of a download that has come back, and `ticks` are the clashes to take.
export query preview(_: Staff, db: State, file: Text, ticks: List<Text>) -> Preview {
  Preview(db, plan_for(db, file, ticks))
}

// `shown` is the preview's fingerprint. Returns how many places were changed.
export mutation confirm(
  _: Staff,
  edit db: State,
  edit tx: Tx,
  file: Text,
  ticks: List<Text>,
  shown: Text,
  note: Note,
) -> Int {
  // It makes the corrections of a plan that has no mistake and the preview's fingerprint, or none.
  claim before approvals.correct_together(_, _, corrections, _) {
    last plan_for returned planned
      and planned.mistakes.is_empty()
      and identical(corrections, planned.corrections)
      and last previews.fingerprint(corrections) returned shown
  }

  plan = plan_for(db, file, ticks)
  if not plan.mistakes.is_empty() or previews.fingerprint(plan.corrections) != shown {
    fail calls.invalid("Nothing was changed. Look at a fresh preview.").with_code(files.out_of_date)
  }

  approvals.correct_together(edit db, edit tx, plan.corrections, note)
  plan.corrections.size
}

fn plan_for(db: State, file: Str, ticks: [Text]) -> Plan {
  if file.size > files.max_file_bytes { fail place_file.refusal(files.too_large) }
  planning.plan(db, corrections_file.rows_of(file), ticks)
}
