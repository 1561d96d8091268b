// Reads a download that has come back, and tells what was edited in each of its rows.
import calls
import csv
import ../share/entries { Entry, Name }
import ./columns { Column }
import ./downloaded { Downloaded }
import ./file_rules
import ./offices { OfficeIds }
import ./sheet
import ./vetting

// A column that was left out has no cell, and one that was emptied has "".
pub type Cells = Map<Column, Text>

// `number` is what a spreadsheet shows beside it. A stray cell is one that's under no column.
pub data Row { number: Int, ref: Text, cells: Cells, has_stray_cell: Bool }

pub fn read(text: Str) -> List<Row> {
  var reader = csv.reader(text, ',')
  header = sheet.read_header(edit reader)

  // A spreadsheet leaves a blank heading where a column was cleared.
  sheet.check_header(header.filter(heading => not heading.is_empty()), downloaded.headings())
  ref_at = header.find("ref") else fail sheet.refusal(
    "That file has no “ref” column. Start from a download of the directory."
  )
  positions = Column.all.filter_map(column => header.find(column.heading).map(at => (column, at)))

  var rows = List<Row>()
  while sheet.next_row(edit reader) {
    if reader.row.all(cell => cell.is_blank()) { continue }
    rows.push(Row {
      number: reader.row_number,
      ref: cell_at(reader.row, ref_at),
      cells: Map.of(positions, ((column, at)) => (column, cell_at(reader.row, at))),
      has_stray_cell: has_stray_cell(header, reader.row),
    })
  }

  rows
}

fn cell_at(row: [Text], at: Int) -> Text { csv.unescape_formula(row.get(at) else "").trim() }

fn has_stray_cell(header: [Text], row: [Text]) -> Bool {
  for at, cell in row {
    if not cell.is_blank() and (header.get(at) else "").is_empty() { return true }
  }

  false
}

// The entry as it was downloaded, with the row's edits. Its old names are just those that were
// added, since none can be dropped.
pub fn wanted(start: Downloaded, cells: Cells, office_ids: OfficeIds) -> Entry {
  claim if succeeds { file_rules.has_only_the_edits(start, cells, result) }
  claim if fails {
    any column: Column { file_rules.is_edited(start, cells, column) }
  }

  was = start.entry
  var entry = copy was
  if start.edited(cells, :place_name) is some(cell) {
    entry.name = name_if_any(cell) else fail calls.invalid("It has no name.")
  }

  if start.edited(cells, :town) is some(cell) { entry.town = name_if_any(cell) }
  if start.edited(cells, :kind) is some(cell) {
    entry.kind = sheet.kind_from(cell, has_town: entry.town is not none)
  }

  // A town that's only lost to a new kind wasn't edited, so it can't clash.
  if entry.town != was.town { entry.town = entry.kind.town_if_any(entry.town) }

  if start.edited(cells, :province) is some(cell) {
    entry.province = if cell.is_empty() { none } else { sheet.province_from(cell) }
  }

  if start.edited(cells, :landmark) is some(cell) { entry.landmark = name_if_any(cell) }
  if start.edited(cells, :nicknames) is some(cell) {
    entry.nicknames = names_from(cell, was.nicknames)
  }

  entry.old_names = if start.edited(cells, :old_names) is some(cell) {
    names_from(cell, was.old_names).filter(name => not was.old_names.has(name))
  } else {
    []
  }

  if start.edited(cells, :office) is some(cell) {
    entry.office_id = if cell.is_empty() { none } else { sheet.office_from(cell, office_ids) }
  }

  if start.edited(cells, :listed) is some(cell) { entry.is_listed = yes_or_no(cell) }
  entry
}

fn name_if_any(cell: Str) -> Name? {
  if cell.is_empty() { none } else { vetting.tidy(sheet.name_from(cell)) }
}

// An import would split a `saved` name at its semicolon, so those that are left as they were
// downloaded are taken out first.
fn names_from(cell: Str, saved: [Name]) -> List<Name> {
  var rest = between_semicolons(cell), kept = List<Name>()
  for name in saved.filter(it => it.has(';')) {
    whole = between_semicolons(downloaded.written(name))
    if rest.contains(whole) {
      kept.push(name)
      rest = rest.replace(whole, ";")
    }
  }

  names = kept + sheet.names_from(rest)
  vetting.check_count(names, saved)
  vetting.tidy_all(names, saved)
}

fn between_semicolons(cell: Str) -> Text {
  ";" + cell.split(';').list().map(part => Text(part.trim())).join(";") + ";"
}

fn yes_or_no(cell: Str) -> Bool {
  match cell.lower_ascii() {
    "yes" => true
    "no" => false
    else => fail calls.invalid("Its “listed” has to be “yes” or “no”.")
  }
}
