// A CSV file of places, whose first row names its columns. An import and a file of corrections are
// both read into rows here, and import_file.stet and corrections_file.stet say what those mean.
import calls
import csv
import ./columns { Column }

pub type FileKind = for_import | of_corrections

// A column that was left out has no cell, and one that's blank has "".
pub type Cells = Map<Column, Text>

// `number` is what a spreadsheet shows beside it. A stray cell is one that's under no column. An
// import has no refs, so there `ref` is "".
pub data Row { number: Int, ref: Text, cells: Cells, has_stray_cell: Bool }

// Skips the empty rows. Each of the others goes to `from_row` as it's read, so if that fails, the
// rest of the file isn't looked at.
pub fn read<T: Owned>(
  text: Str,
  kind: FileKind,
  from_row: fn(take Row) -> T fails calls.CallError,
) -> List<T> {
  var reader = csv.reader(text, ',')
  if not next_row(edit reader) { fail refusal("That file is empty.") }
  header = reader.row.map(cell => cell.trim().lower_ascii())
  kind.check_header(header)
  ref_at = header.find("ref")
  positions = Column.all.filter_map(column => header.find(column.heading).map(at => (column, at)))

  var rows = List<T>()
  while next_row(edit reader) {
    has_stray_cell = kind.has_stray_cell(header, reader.row)
    if not has_stray_cell and reader.row.all(cell => cell.is_blank()) { continue }
    rows.push(from_row(Row {
      number: reader.row_number,
      ref: ref_at.map(at => kind.cell_at(reader.row, at)) else "",
      cells: Map.of(positions, ((column, at)) => (column, kind.cell_at(reader.row, at))),
      has_stray_cell,
    }))
  }

  rows
}

fn next_row(edit reader: csv.Reader) -> Bool {
  reader.next() catch e { fail refusal("That file isn't CSV: {e}.") }
}

pub fn refusal(message: Str) -> calls.CallError { calls.invalid(message, field: "file") }

// ## Where the two kinds differ

pub fn FileKind.headings(self) -> List<Text> {
  match self {
    :for_import => Column.all.filter(it => it is not :listed).map(it => Text(it.heading))
    :of_corrections => ["ref"] + Column.all.map(it => Text(it.heading))
  }
}

// A column that's misspelled would otherwise leave that detail blank in every place.
fn FileKind.check_header(self, header: [Text]) {
  known = @headings()
  for heading in header {
    // A spreadsheet leaves a blank heading where a column of a download was cleared.
    if self is :of_corrections and heading.is_empty() { continue }
    if not known.has(heading) {
      fail refusal("“{heading.first_bytes(40)}” isn't a column. They are: {known.join(", ")}.")
    }

    if header.count(other => other == heading) > 1 {
      fail refusal("There are two “{heading}” columns.")
    }
  }

  if self is :of_corrections and not header.has("ref") {
    fail refusal("That file has no “ref” column. Start from a download of the directory.")
  }
}

// In an import, even an empty cell can be one too many.
fn FileKind.has_stray_cell(self, header: [Text], row: [Text]) -> Bool {
  if self is :for_import { return row.size > header.size }
  for at, cell in row {
    if not cell.is_blank() and (header.get(at) else "").is_empty() { return true }
  }

  false
}

// A download puts a ' before a formula, so only there is that no part of the cell.
fn FileKind.cell_at(self, row: [Text], at: Int) -> Text {
  cell = row.get(at) else return ""
  match self {
    :for_import => if cell.is_blank() { "" } else { cell.trim() }
    :of_corrections => csv.unescape_formula(cell).trim()
  }
}
