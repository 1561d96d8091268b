// The places that an import would add.
import calls
import ../share/entries { Entry }
import ./cell_values { kind_from, name_from, names_from, office_from, province_from }
import ./columns { Column }
import ./offices { OfficeIds }
import ./place_file { Row }
import ./state { State }
import ./vetting

pub data NewPlace { row_number: Int, entry: Entry }

// Refuses the file for its first mistake.
pub fn new_places(db: State, text: Str) -> List<NewPlace> {
  office_ids = OfficeIds(db)
  place_file.read(text, :for_import, row => {
    entry = vetting.vetted(db, entry_from(row, office_ids), none) catch e {
      fail place_file.refusal("Row {row.number}: {e.message}")
    }

    NewPlace { row_number: row.number, entry }
  })
}

fn entry_from(row: Row, office_ids: OfficeIds) -> Entry {
  if row.has_stray_cell {
    fail calls.invalid("It has more cells than there are columns.")
  }

  Entry {
    name: name_from(filled(row, :place_name) else fail calls.invalid("It has no name.")),
    town: filled(row, :town).map(cell => name_from(cell)),
    province: filled(row, :province).map(cell => province_from(cell)),
    landmark: filled(row, :landmark).map(cell => name_from(cell)),
    nicknames: names_from(filled(row, :nicknames) else ""),
    old_names: names_from(filled(row, :old_names) else ""),
    office_id: filled(row, :office).map(cell => office_from(cell, office_ids)),
    kind: kind_from(filled(row, :kind) else "", has_town: filled(row, :town) is not none),
  }
}

// A blank cell is the same as a column that was left out.
fn filled(row: Row, column: Column) -> Str? {
  cell = try row.cells.get(column)
  if cell.is_empty() { none } else { cell[..] }
}
