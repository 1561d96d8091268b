// Reads places from a CSV file, whose first row names its columns.
import calls
import csv
import ../share/entries { Entry, Kind, Name }
import ../share/provinces { Province }
import ../share/spelling
import ./offices { OfficeIds }
import ./state { State }
import ./vetting

const columns: List<Text> = [
  "name", "kind", "town", "province", "landmark", "nicknames", "old names", "office",
]

// One row's cells, by their column's name. A blank cell is left out.
type Cells = Map<Text, Text>

// `number` is what a spreadsheet shows beside it.
pub data Row { number: Int, entry: Entry }

pub fn read(db: State, text: Str) -> List<Row> {
  var reader = csv.reader(text, ',')
  header = read_header(edit reader)
  check_header(header, columns)

  office_ids = OfficeIds(db)
  var rows = List<Row>()
  while next_row(edit reader) {
    number = reader.row_number
    if reader.row.size > header.size {
      fail refusal("Row {number}: It has more cells than there are columns.")
    }

    cells = cells_of(header, reader.row)
    if cells.size == 0 { continue }
    entry = vetting.vetted(db, entry_from(cells, office_ids), none) catch e {
      fail refusal("Row {number}: {e.message}")
    }

    rows.push(Row { number, entry })
  }

  rows
}

pub fn read_header(edit reader: csv.Reader) -> List<Text> {
  if not next_row(edit reader) { fail refusal("That file is empty.") }
  reader.row.map(cell => cell.trim().lower_ascii())
}

pub fn next_row(edit reader: csv.Reader) -> Bool {
  reader.next() catch e { fail refusal("That file isn't CSV: {e}.") }
}

pub fn refusal(message: Str) -> calls.CallError { calls.invalid(message, field: "file") }

// A column that's misspelled would otherwise leave that detail blank in every place.
pub fn check_header(header: [Text], known: [Text]) {
  for column in header {
    if not known.has(column) {
      fail refusal("“{column.first_bytes(40)}” isn't a column. They are: {known.join(", ")}.")
    }

    if header.count(other => other == column) > 1 {
      fail refusal("There are two “{column}” columns.")
    }
  }
}

fn cells_of(header: [Text], row: [Text]) -> Cells {
  var cells = Map<Text, Text>()
  for at, column in header {
    if row.get(at) is some(cell) and not cell.is_blank() { cells[column] = cell.trim() }
  }

  cells
}

fn entry_from(cells: Cells, office_ids: OfficeIds) -> Entry {
  Entry {
    name: name_from(cells.get("name") else fail calls.invalid("It has no name.")),
    town: cells.get("town").map(cell => name_from(cell)),
    province: cells.get("province").map(cell => province_from(cell)),
    landmark: cells.get("landmark").map(cell => name_from(cell)),
    nicknames: names_from(cells.get("nicknames") else ""),
    old_names: names_from(cells.get("old names") else ""),
    office_id: cells.get("office").map(cell => office_from(cell, office_ids)),
    kind: kind_from(cells.get("kind") else "", has_town: cells.has("town")),
  }
}

pub fn province_from(cell: Str) -> Province {
  name = cell.first_bytes(80)
  if spelling.is_a_city(cell) {
    fail calls.invalid("“{name}” is a city, and not a province.")
  }

  Province.named(cell) else fail calls.invalid("There's no province called “{name}”.")
}

pub fn office_from(cell: Str, office_ids: OfficeIds) -> Text {
  name = cell.first_bytes(80)
  match office_ids.named(cell) {
    [id] => copy id
    [] => fail calls.invalid("There's no office called “{name}”. Add it first.")
    else => fail calls.invalid("Several offices are called “{name}”. Rename all but one.")
  }
}

// A kind is never blank on record, so a wrong guess would let a true answer rule the place out.
pub fn kind_from(cell: Str, has_town: Bool) -> Kind {
  match cell.lower_ascii() {
    "" if has_town => :village
    "" => fail calls.invalid("It has no town, so give its kind: “village” or “town”.")
    "village" | "barangay" | "sitio" => :village
    "town" | "municipality" | "city" => :town
    else => fail calls.invalid("Its kind has to be “village” or “town”.")
  }
}

pub fn name_from(cell: Str) -> Name {
  Name.of(Text(cell)) else fail calls.invalid(
    "“{cell.first_bytes(80)}” isn't a name of up to 80 characters. If it isn't known, leave it blank."
  )
}

pub fn names_from(cell: Str) -> List<Name> {
  cell.split(';').list().filter(part => not part.is_blank()).map(part => name_from(part))
}
