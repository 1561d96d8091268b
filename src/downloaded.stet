// A place as a download has it: its cells, and the ref by which they're known when it comes back.
import codec
import sha256
import ../share/entries { Entry, Name }
import ./columns { Column }
import ./differences
import ./records { Place }
import ./state { State }

pub fn row_for(db: State, place: Place) -> List<Text> {
  office = office_cell(db, place.entry)
  [ref_for(place.change_id, mark_of(office))]
    + Column.all.map(column => cell_of(place.entry, office, column))
}

// An entry has only its office's id, so the caller says what stands for the office.
fn cell_of(entry: Entry, office: Str, column: Column) -> Text {
  match column {
    :place_name => Text(entry.name)
    :kind => Text(entry.kind.name)
    :town => Text(entry.kind.town_if_any(entry.town) else "")
    :province => Text(entry.province?.label else "")
    :landmark => Text(entry.landmark else "")
    :nicknames => entry.nicknames.map(written).join("; ")
    :old_names => entry.old_names.map(written).join("; ")
    :office => Text(office)
    :listed => Text(if entry.is_listed { "yes" } else { "no" })
  }
}

// One name among several. Only a semicolon would make it read as two.
pub fn written(name: Name) -> Text {
  if name.has(';') { differences.quoted_if_needed(name) } else { Text(name) }
}

fn office_cell(db: State, entry: Entry) -> Text {
  id = entry.office_id else return ""
  office = db.offices.get(id) else panic("an office is never deleted")
  office.name.trim()
}

// The change that made an entry says what it was, but nothing keeps an office's earlier names, so a
// ref has a mark of the one that it had. Its last part shows up a ref that has been altered, as by
// a spreadsheet's fill handle.
fn ref_for(change_id: Str, office_mark: Str) -> Text {
  start = "p-{change_id}-{office_mark}"
  "{start}-{mark_of(start)[..4]}"
}

fn mark_of(text: Str) -> Text { codec.hex(sha256.sha256(text)[..8]) }

pub data Downloaded { place_id: Text, entry: Entry, office_mark: Text }

// Returns none if no download could have had this ref.
pub fn by_ref(db: State, ref: Str) -> Downloaded? {
  [_, change_id, office_mark, _] = ref.split('-').list() else return none
  if ref != ref_for(change_id, office_mark) { return none }
  change = try db.changes.get(change_id)
  :approved(approval) = change.outcome else return none
  Downloaded { place_id: change.proposal.place_id, entry: approval.after, office_mark }
}

// The column's cell, if the row has one and it isn't as it was downloaded.
pub fn Downloaded.edited(self, cells: Map<Column, Text>, column: Column) -> Text? {
  cell = try cells.get(column)
  was = cell_of(@entry, @office_mark, column)
  is_the_same = if column is :office { mark_of(cell) == was } else { cell == was.trim() }
  if is_the_same { none } else { copy cell }
}
