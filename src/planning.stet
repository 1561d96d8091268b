// What confirming a file would do to the directory as it is now. A preview shows this plan, and
// confirming works it out again.
import calls
import fields
import ../share/entries { Entry }
import ./access
import ./approvals { Correction }
import ./columns { Column }
import ./corrections_file
import ./downloaded { Downloaded }
import ./duplicates
import ./file_rules
import ./merging
import ./offices { OfficeIds }
import ./place_file { Row }
import ./records { Place }
import ./state { State }
import ./vetting

// A row that would change its place, or that clashes. `was` is the entry as it was downloaded, and
// `wanted` is what the row made of that. A clash has no correction if it would make no difference.
pub data EditedRow {
  number: Int,
  place_id: Text,
  present: Place,
  was: Entry,
  wanted: Entry,
  clashes: List<Column>,
  correction: Correction?,
}

pub data Mistake { number: Int, reason: Text }

pub Mistake is fields.Fields

// `staying` counts the other rows. `corrections` is what confirming would make.
pub data Plan {
  edited: List<EditedRow> = [],
  staying: Int = 0,
  mistakes: List<Mistake> = [],
  corrections: List<Correction> = [],
}

// A tick names the change that its place was at, so it lapses if the place changes again.
pub fn plan(db: State, rows: [Row], ticks: [Text]) -> Plan {
  claim every correction in result.corrections {
    any row in rows {
      file_rules.asks_for(db, row, correction, is_ticked: ticks.has(correction.before.change_id))
    }
  }

  office_ids = OfficeIds(db)
  var edited = List<EditedRow>(), mistakes = List<Mistake>(), staying = 0
  var first_rows = Map<Text, Int>()
  for row in rows {
    invariant every it in edited {
      any source in rows { comes_from(db, it, source) }
    }

    judged = judge(db, row, start_of(db, row, edit first_rows), office_ids) catch e {
      mistakes.push(Mistake { number: row.number, reason: e.message })
      continue
    }

    if judged is some(it) { edited.push(it) } else { staying += 1 }
  }

  ticked = Set.of(ticks)
  corrections = edited
    .filter(row => row.clashes.is_empty() or ticked.has(row.present.change_id))
    .filter_map(row => copy row.correction)

  reason = "It would be a duplicate of another place. If it isn't one, give each a landmark."
  for id in duplicates_after(db, corrections) {
    mistakes.push(Mistake { number: first_rows[id], reason })
  }

  mistakes.sort_by(mistake => mistake.number)
  Plan { edited, staying, mistakes, corrections }
}

spec fn comes_from(db: State, edited: EditedRow, row: Row) -> Bool {
  correction = edited.correction else return true
  correction.before.change_id == edited.present.change_id
    and file_rules.asks_for(db, row, correction, is_ticked: not edited.clashes.is_empty())
}

// `first_rows` has the number of the first row for each place so far.
fn start_of(db: State, row: Row, edit first_rows: Map<Text, Int>) -> Downloaded {
  claim if succeeds { identical(file_rules.start_of(db, row), some(result)) }

  if row.ref.is_empty() {
    fail calls.invalid("It has no ref. New places go by Import.")
  }

  start = downloaded.by_ref(db, row.ref)
    else fail calls.invalid("Its ref is unknown. Leave each ref as it was downloaded.")
  if first_rows.get(start.place_id) is some(number) {
    fail calls.invalid("Row {number} already has this place.")
  }

  first_rows[start.place_id] = row.number
  start
}

// Returns none if the row leaves its place as it is.
fn judge(db: State, row: Row, start: Downloaded, office_ids: OfficeIds) -> EditedRow? {
  claim if succeeds and result is some(edited) and edited.correction is some(correction) {
    correction.place_id == start.place_id
      and identical(correction.before, edited.present)
      and file_rules.changes_only_what_was_edited(start, row.cells, correction)
      and (not edited.clashes.is_empty() or file_rules.undoes_nothing(start, correction))
  }

  // A row that wasn't edited is no change, no clash and no mistake.
  claim if file_rules.is_unedited(start, row) and db.places.row(start.place_id) is not none {
    succeeds and result is none
  }

  if row.has_stray_cell { fail calls.invalid("It has a cell that's under no column.") }
  (place_id, was, wanted) =
    (start.place_id, start.entry, corrections_file.wanted(start, row.cells, office_ids))
  present = access.place(db, place_id)
  if wanted == Entry { ..was, old_names: [] } { return none }

  after = merging.merged(present.entry, was, wanted)
  vetting.check_office(db, present.entry, after)
  clashes = Column.all.filter(column => clashes_in(column, was, present.entry, wanted))

  // Any correction tidies a few things, such as a town that an earlier release saved with a town.
  // That alone is no reason to change a place.
  is_a_change =
    after != present.entry and after != merging.merged(present.entry, present.entry, present.entry)
  if clashes.is_empty() and not is_a_change { return none }
  correction = if is_a_change {
    some(Correction { place_id, before: present, after })
  } else {
    none
  }

  EditedRow { number: row.number, place_id, present, was, wanted, clashes, correction }
}

fn clashes_in(column: Column, was: Entry, current: Entry, wanted: Entry) -> Bool {
  match column {
    :place_name => all_differ(was.name, current.name, wanted.name)
    :town => all_differ(was.town, current.town, wanted.town)
    :province => all_differ(was.province, current.province, wanted.province)
    :landmark => all_differ(was.landmark, current.landmark, wanted.landmark)
    :office => all_differ(was.office_id, current.office_id, wanted.office_id)
    :kind | :listed => false  // Each has just two values.
    :nicknames | :old_names => false
  }
}

fn all_differ<T: Equal>(a: T, b: T, c: T) -> Bool { a != b and b != c and a != c }

// The ids of the places that these would make duplicates.
fn duplicates_after(db: State, corrections: [Correction]) -> List<Text> {
  var confirmed = copy db
  for correction in corrections {
    // allow(lost-edit): this is a dry run
    confirmed.places.put(correction.place_id, Place {
      ..correction.before,
      entry: correction.after,
    })
  }

  corrections
    .map(it => copy it.place_id)
    .filter(id => duplicates.has_become_a_duplicate(db, confirmed, id))
}
