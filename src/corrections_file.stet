// A file of corrections is a download that has come back. This tells what was edited in each row.
import calls
import ../share/entries { Entry, Name }
import ./cell_values
import ./columns { Column }
import ./downloaded { Downloaded }
import ./file_rules
import ./offices { OfficeIds }
import ./place_file { Cells, Row }
import ./vetting

pub fn rows_of(text: Str) -> List<Row> { place_file.read(text, :of_corrections, row => row) }

// The entry as it was downloaded, with the row's edits. Its old names are just those that were
// added, since none can be dropped.
pub fn wanted(start: Downloaded, cells: Cells, office_ids: OfficeIds) -> Entry {
  claim if succeeds { file_rules.has_only_the_edits(start, cells, result) }
  claim if fails {
    any column: Column { file_rules.is_edited(start, cells, column) }
  }

  was = start.entry
  var entry = copy was
  if start.edited(cells, :place_name) is some(cell) {
    entry.name = name_if_any(cell) else fail calls.invalid("It has no name.")
  }

  if start.edited(cells, :town) is some(cell) { entry.town = name_if_any(cell) }
  if start.edited(cells, :kind) is some(cell) {
    entry.kind = cell_values.kind_from(cell, has_town: entry.town is not none)
  }

  // A town that's only lost to a new kind wasn't edited, so it can't clash.
  if entry.town != was.town { entry.town = entry.kind.town_if_any(entry.town) }

  if start.edited(cells, :province) is some(cell) {
    entry.province = if cell.is_empty() { none } else { cell_values.province_from(cell) }
  }

  if start.edited(cells, :landmark) is some(cell) { entry.landmark = name_if_any(cell) }
  if start.edited(cells, :nicknames) is some(cell) {
    entry.nicknames = edited_names(cell, was.nicknames)
  }

  entry.old_names = if start.edited(cells, :old_names) is some(cell) {
    edited_names(cell, was.old_names).filter(name => not was.old_names.has(name))
  } else {
    []
  }

  if start.edited(cells, :office) is some(cell) {
    entry.office_id = if cell.is_empty() { none } else { cell_values.office_from(cell, office_ids) }
  }

  if start.edited(cells, :listed) is some(cell) { entry.is_listed = yes_or_no(cell) }
  entry
}

fn name_if_any(cell: Str) -> Name? {
  if cell.is_empty() { none } else { vetting.tidy(cell_values.name_from(cell)) }
}

// An import would split a `saved` name at its semicolon, so those that are left as they were
// downloaded are taken out first.
fn edited_names(cell: Str, saved: [Name]) -> List<Name> {
  var rest = between_semicolons(cell), kept = List<Name>()
  for name in saved.filter(it => it.has(';')) {
    whole = between_semicolons(downloaded.written(name))
    if rest.contains(whole) {
      kept.push(name)
      rest = rest.replace(whole, ";")
    }
  }

  names = kept + cell_values.names_from(rest)
  vetting.check_count(names, saved)
  vetting.tidy_all(names, saved)
}

fn between_semicolons(cell: Str) -> Text {
  ";" + cell.split(';').list().map(part => Text(part.trim())).join(";") + ";"
}

fn yes_or_no(cell: Str) -> Bool {
  match cell.lower_ascii() {
    "yes" => true
    "no" => false
    else => fail calls.invalid("Its “listed” has to be “yes” or “no”.")
  }
}
