// A file's plan, in words.
import codec
import json
import sha256
import ./approvals { Correction }
import ./differences { Difference }
import ./planning { EditedRow, Mistake, Plan }
import ./state { State }
import ./summaries { Summary }

// A detail that the file and someone else have both changed. A value is none if it's blank.
pub data Clash { key label: Text, downloaded: Text?, present: Text?, in_file: Text? }

// `differences` is what the row would change, and `tick` is what to send for a clash to be taken.
pub data ShownRow {
  number: Int,
  place: Summary,
  differences: List<Difference>,
  clashes: List<Clash>,
  tick: Text,
}

// `to_change` counts the places that confirming would change, with the clashes that are ticked.
pub data Preview {
  rows: List<ShownRow>,
  staying: Int,
  mistakes: List<Mistake>,
  to_change: Int,
  fingerprint: Text,
}

pub fn Preview.new(db: State, plan: Plan) -> Preview {
  Preview {
    rows: plan.edited.map(row => shown(db, row)),
    staying: plan.staying,
    mistakes: plan.mistakes,
    to_change: plan.corrections.size,
    fingerprint: fingerprint(plan.corrections),
  }
}

// This stands for the corrections, which may be too many to send back. It differs if one of their
// places has changed at all, or would become anything else.
pub fn fingerprint(corrections: [Correction]) -> Text {
  var hash = sha256.Sha256.new()
  for correction in corrections {
    hash.add("{correction.before.change_id} {json.encode(correction.after)}\n")
  }

  codec.hex(hash.digest())
}

fn shown(db: State, row: EditedRow) -> ShownRow {
  present = row.present.entry
  ShownRow {
    number: row.number,
    place: Summary(row.place_id, present),
    differences: differences.between(db, present, row.correction?.after else present, none),
    clashes: row.clashes.map(column => Clash {
      label: column.label,
      downloaded: differences.value_of(db, row.was, column),
      present: differences.value_of(db, present, column),
      in_file: differences.value_of(db, row.wanted, column),
    }),
    tick: row.present.change_id,
  }
}
