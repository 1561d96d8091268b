// What confirming a file would do to the directory as it is now. A preview shows this plan, and
// confirming works it out again.
import calls
import fields
import ../share/entries { Entry }
import ./access
import ./downloaded { Column, Downloaded }
import ./edits { Row }
import ./merging
import ./offices { OfficeIds }
import ./records { Place }
import ./review { Correction }
import ./state { State }
import ./vetting

// A row that would change its place, or that clashes. `was` is the entry as it was downloaded, and
// `wanted` is what the row made of that.
pub data EditedRow {
  number: Int,
  was: Entry,
  wanted: Entry,
  clashes: List<Column>,
  correction: Correction,
}

pub data Mistake { number: Int, reason: Text }

pub Mistake is fields.Fields

// `staying` counts the other rows. `corrections` is what confirming would make.
pub data Plan {
  edited: List<EditedRow> = [],
  staying: Int = 0,
  mistakes: List<Mistake> = [],
  corrections: List<Correction> = [],
}

// A tick names the change that its place was at, so it lapses if the place changes again.
pub fn plan(db: State, rows: [Row], ticks: [Text]) -> Plan {
  office_ids = OfficeIds(db)
  var made = Plan {}, first_rows = Map<Text, Int>()
  for row in rows {
    judged = judge(db, row, start_of(db, row, edit first_rows), office_ids) catch e {
      made.mistakes.push(Mistake { number: row.number, reason: e.message })
      continue
    }

    if judged is some(edited) { made.edited.push(edited) } else { made.staying += 1 }
  }

  ticked = Set.of(ticks)
  taken = made.edited.filter(row => row.is_taken(ticked))
  made.mistakes.append(duplicates_among(db, taken))
  made.mistakes.sort_by(mistake => mistake.number)
  made.corrections = taken.map(row => copy row.correction)
  made
}

// `first_rows` has the number of the first row for each place so far.
fn start_of(db: State, row: Row, edit first_rows: Map<Text, Int>) -> Downloaded {
  if row.ref.is_empty() {
    fail calls.invalid("It has no ref. New places go by Import.")
  }

  start = downloaded.by_ref(db, row.ref)
    else fail calls.invalid("Its ref is unknown. Leave each ref as it was downloaded.")
  if first_rows.get(start.place_id) is some(number) {
    fail calls.invalid("Row {number} already has this place.")
  }

  first_rows[start.place_id] = row.number
  start
}

// Returns none if the row leaves its place as it is.
fn judge(db: State, row: Row, start: Downloaded, office_ids: OfficeIds) -> EditedRow? {
  if row.has_stray_cell { fail calls.invalid("It has a cell that's under no column.") }
  (was, wanted) = (start.entry, edits.wanted(start, row.cells, office_ids))
  before = access.place(db, start.place_id)
  after = corrected(before.entry, was, wanted)
  vetting.check_office(db, before.entry, after)
  clashes = Column.all.filter(column => clashes_in(column, was, before.entry, wanted))
  if clashes.is_empty() and after == before.entry { return none }
  correction = Correction { place_id: start.place_id, before, after }
  EditedRow { number: row.number, was, wanted, clashes, correction }
}

// Any correction tidies a few things, such as a town that an earlier release saved with a town.
// That alone is no reason to change a place.
fn corrected(current: Entry, was: Entry, wanted: Entry) -> Entry {
  after = merging.merged(current, was, wanted)
  if after == merging.merged(current, was, Entry { ..was, old_names: [] }) {
    copy current
  } else {
    after
  }
}

fn clashes_in(column: Column, was: Entry, current: Entry, wanted: Entry) -> Bool {
  match column {
    :place_name => all_differ(was.name, current.name, wanted.name)
    :town => all_differ(was.town, current.town, wanted.town)
    :province => all_differ(was.province, current.province, wanted.province)
    :landmark => all_differ(was.landmark, current.landmark, wanted.landmark)
    :office => all_differ(was.office_id, current.office_id, wanted.office_id)
    :kind | :listed => false  // Each has just two values.
    :nicknames | :old_names => false
  }
}

fn all_differ<T: Equal>(a: T, b: T, c: T) -> Bool { a != b and b != c and a != c }

fn EditedRow.is_taken(self, ticked: Set<Text>) -> Bool {
  before = @correction.before
  @correction.after != before.entry and (@clashes.is_empty() or ticked.has(before.change_id))
}

fn duplicates_among(db: State, rows: [EditedRow]) -> List<Mistake> {
  var confirmed = copy db
  for row in rows {
    Correction { place_id, before, after } = row.correction

    // allow(lost-edit): this is a dry run
    confirmed.places.put(place_id, Place { ..before, entry: after })
  }

  reason = "It would be a duplicate of another place. If it isn't one, give each a landmark."
  rows
    .filter(row => vetting.has_become_a_duplicate(db, confirmed, row.correction.place_id))
    .map(row => Mistake { number: row.number, reason })
}
