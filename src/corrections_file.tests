import ../share/office { OfficeName }
import ./file_helpers { directory_with, ref_in }
import ./helpers { as_name }
import ./spreadsheet

const luna = Entry {
  name: "Luna",
  town: "Palo",
  province: :leyte,
  landmark: "Pier",
  nicknames: ["Ibaba", "Luma; Bago"],
  old_names: ["Tabuk"],
  office_id: "north",
}

// What's wanted of Luna by a file that has these columns after `ref`.
fn wanted_by(headings: Str, cells: Str) -> Entry fails calls.CallError {
  db = directory_with(luna)
  row = copy rows_of("ref,{headings}\n{ref_in(db)},{cells}")[0]
  wanted(downloaded.by_ref(db, row.ref) else panic("that's its ref"), row.cells, OfficeIds(db))
}

const same = Entry { ..luna, old_names: [] }

test "an edited cell is read as in an import, and the rest is as it was downloaded" {
  cases: List<(Str, Str, Entry)> = [
    ("name", " Luna ", same),
    (" NAME ", "San  Jose", Entry { ..same, name: "San Jose" }),
    ("name", "'=1+1", Entry { ..same, name: "=1+1" }),
    ("province,office,listed", "LEYTE,north,Yes", same),
    ("office,province", "south,cebu", Entry { ..same, office_id: "south", province: :cebu }),
    ("town,province", ",", Entry { ..same, town: none, province: none }),
    (
      "listed,landmark,office",
      "no",
      Entry { ..same, is_listed: false, landmark: none, office_id: none },
    ),
    ("kind", "", same),
    ("kind,town", "city,Palo", Entry { ..same, kind: :town }),
    ("kind,town", "town,Jaro", Entry { ..same, kind: :town, town: none }),
    ("nicknames", "", Entry { ..same, nicknames: [] }),
    ("nicknames", "Luma; Bago; LUMA", Entry { ..same, nicknames: ["Luma", "Bago"] }),
    ("nicknames", `"Uno; ""Luma; Bago"""`, Entry { ..same, nicknames: ["Luma; Bago", "Uno"] }),
    ("old names", "", same),
    ("old names", "Tabuk; Ilaya", Entry { ..same, old_names: ["Ilaya"] }),
  ]

  for (headings, cells, entry) in cases { expect wanted_by(headings, cells) == entry }
}

test "an edited cell is refused as an import's or a form's would be" {
  thirteen = List.filled_by(13, n => "Purok {n}").join(";")
  mistakes: List<(Str, Str, Str)> = [
    ("name", "", "It has no name."),
    ("landmark", "?", "“?” isn't a name"),
    ("province", "Letye", "There's no province called “Letye”."),
    ("office", "East", "There's no office called “East”."),
    ("kind", "island", "Its kind has to be"),
    ("kind,town", ",", "It has no town, so give its kind"),
    ("listed", "", "Its “listed” has to be"),
    ("listed", "true", "Its “listed” has to be"),
    ("nicknames", thirteen, "A place can have up to 12"),
    ("old names", thirteen, "A place can have up to 12"),
  ]

  for (headings, cells, message) in mistakes {
    expect wanted_by(headings, cells) fails e and e.message.starts_with(message)
  }
}

test "a file is refused if its columns can't be told" {
  expect rows_of("") fails e and e.message == "That file is empty."
  expect rows_of("name\nLuna") fails e and e.message.starts_with("That file has no “ref” column.")
  expect rows_of("ref,city") fails e and e.message.starts_with("“city” isn't a column.")
  expect rows_of("ref,town,Town") fails e and e.message == "There are two “town” columns."
  expect rows_of("ref\n\"p-") fails e and e.message.starts_with("That file isn't CSV")
}

test "empty rows and columns are skipped, but a cell under no column is noticed" {
  rows = rows_of("\u{feff}name,,ref,\r\nLuna,,a,,\r\n\r\n,,,\r\nIpil,x,b\r\nPili,,c,,x")
  expect rows.map(row => (row.number, row.ref[..], row.has_stray_cell))
    == [(2, "a", false), (5, "b", true), (6, "c", true)]
}

test "a ref is unknown once any of its characters is altered" {
  db = directory_with(luna)
  ref = ref_in(db)
  expect downloaded.by_ref(db, ref)?.entry == luna
  for at in 0..ref.size {
    altered = ref[..at] + (if ref[at] == '1' { "2" } else { "1" }) + ref[at + 1..]
    expect downloaded.by_ref(db, altered) is none
  }
}

// These are what a CSV file, a spreadsheet or a list of names gives a meaning to.
const pieces: List<Text> = [
  "a", "7", "ñ", "=", "-", "@", "'", "\"", ";", ",", " ", "\t", "\n", "\r",
]

type Piece = Int where 0 <= it < 14
type Pieces = List<Piece> where it.size <= 6

fn spelled(chosen: Pieces) -> Text { chosen.map(at => copy pieces[at]).join("") }

fn odd_name(before: Pieces, after: Pieces) -> Name { as_name("{spelled(before)}1{spelled(after)}") }

test "no cell of a download reads as edited, whatever its names have in them" (
  a: Pieces,
  b: Pieces,
) {
  (one, other) = (odd_name(a, b), odd_name(b, a))
  entry = Entry { ..luna, name: one, town: other, landmark: one, nicknames: [copy one, copy other] }
  db = directory_with(entry, OfficeName.of(Text(other)) else panic("a name suits an office"))
  [row] = rows_of(spreadsheet.file_of(db, ["1"])) else panic("it has one place")
  start = downloaded.by_ref(db, row.ref) else panic("that's its ref")
  expect row.cells.size == 9 and Column.all.all(column => start.edited(row.cells, column) is none)
}
