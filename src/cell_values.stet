// What a cell's text stands for, in an import or in a file of corrections.
import calls
import ../share/entries { Kind, Name }
import ../share/provinces { Province }
import ../share/spelling
import ./offices { OfficeIds }

pub fn name_from(cell: Str) -> Name {
  Name.of(Text(cell)) else fail calls.invalid(
    "“{cell.first_bytes(80)}” isn't a name of up to 80 characters. If it isn't known, leave it blank."
  )
}

pub fn names_from(cell: Str) -> List<Name> {
  cell.split(';').list().filter(part => not part.is_blank()).map(part => name_from(part))
}

// A kind is never blank on record, so a wrong guess would let a true answer rule the place out.
pub fn kind_from(cell: Str, has_town: Bool) -> Kind {
  match cell.lower_ascii() {
    "" if has_town => :village
    "" => fail calls.invalid("It has no town, so give its kind: “village” or “town”.")
    "village" | "barangay" | "sitio" => :village
    "town" | "municipality" | "city" => :town
    else => fail calls.invalid("Its kind has to be “village” or “town”.")
  }
}

pub fn province_from(cell: Str) -> Province {
  name = cell.first_bytes(80)
  if spelling.is_a_city(cell) {
    fail calls.invalid("“{name}” is a city, and not a province.")
  }

  Province.named(cell) else fail calls.invalid("There's no province called “{name}”.")
}

pub fn office_from(cell: Str, office_ids: OfficeIds) -> Text {
  name = cell.first_bytes(80)
  match office_ids.named(cell) {
    [id] => copy id
    [] => fail calls.invalid("There's no office called “{name}”. Add it first.")
    else => fail calls.invalid("Several offices are called “{name}”. Rename all but one.")
  }
}
