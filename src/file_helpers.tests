// What the tests of a file of corrections share.
import calls
import csv
import extra/data_table { Query }
import server/scenarios { TestClient }
import ../share/entries { Entry }
import ../share/office { Office, OfficeName }
import ./downloaded
import ./helpers { add, entry_of, village, with_two_offices }
import ./places
import ./previews { Preview }
import ./records { Approval, Change, Note, Place, Proposal }
import ./spreadsheet
import ./state { State }

// ## Directories to start from

// Two Pilis that use North, and a Luna that uses South. Apart from the editor, these are ids.
pub data Leyte { editor: TestClient, north: Text, south: Text, dulag: Text, jaro: Text, luna: Text }

pub fn Leyte.new() -> Leyte {
  (editor, north, south) = with_two_offices()
  dulag = add(editor, Entry { ..village("Pili", "Dulag", :leyte, north), landmark: "Chapel" })
  jaro = add(editor, Entry { ..village("Pili", "Jaro", :leyte, north), landmark: "Bridge" })
  luna = add(editor, village("Luna", "Palo", :leyte, south))
  Leyte { editor, north, south, dulag, jaro, luna }
}

pub fn Leyte.offices(self) -> List<Text?> {
  [@dulag[..], @jaro[..], @luna[..]].map(id => entry_of(@editor, id).office_id)
}

pub fn Leyte.both_pilis_south(self) -> Sheet {
  Sheet.downloaded(@editor).setting(3, "office", "South").setting(4, "office", "South")
}

// A directory with one place, which may be one that only an earlier release could save.
pub fn directory_with(entry: Entry, office: OfficeName = "North") -> State {
  var db = State {}
  db.offices.insert("north", Office { name: office, address: "Pier 1" })
  db.offices.insert("south", Office { name: "South", address: "Pier 2" })
  at = Moment.epoch()
  proposal = Proposal { place_id: "1", was: none, wanted: entry, author_id: "edna", at }
  db.changes.insert("1", Change { proposal, outcome: :approved(Approval("edna", at, none, entry)) })
  db.places.insert("1", Place { entry, change_id: "1" })
  db
}

pub fn ref_in(db: State) -> Text {
  copy downloaded.row_for(db, db.places.get("1") else panic("it has that place"))[0]
}

// ## A file

// A file as a spreadsheet holds it. The first row has the headings.
pub data Sheet { rows: List<List<Text>> }

pub fn Sheet.read(text: Str) -> Sheet {
  Sheet { rows: csv.rows(text, ',') catch e { panic("{e}") } }
}

pub fn Sheet.downloaded(editor: TestClient, query: Query = Query {}) -> Sheet {
  Sheet.read(editor.send(Server.spreadsheet.download(query)))
}

pub fn Sheet.column(self, heading: Str) -> List<Text> {
  at = @rows[0].find(Text(heading)) else panic("there's no such column")
  @rows[1..].map(row => copy row[at])
}

// `number` is the row's, as a spreadsheet shows it.
pub fn Sheet.setting(self, number: Int, heading: Str, cell: Str) -> Sheet {
  var edited = copy self
  at = @rows[0].find(Text(heading)) else panic("there's no such column")
  edited.rows[number - 1][at] = Text(cell)
  edited
}

pub fn Sheet.text(self) -> Text {
  var writer = csv.Writer.for_programs(',')
  for row in @rows { writer.write_row(row) }
  writer.take_text()
}

pub fn Sheet.preview(self, editor: TestClient, ticks: List<Text> = []) -> Preview {
  editor.send(Server.spreadsheet.preview(@text(), ticks))
}

pub fn Sheet.confirmation(
  self,
  shown: Preview,
  ticks: List<Text> = [],
  note: Note = "",
) -> calls.ExportCall<Int> {
  Server.spreadsheet.confirm(@text(), ticks, shown.fingerprint, note)
}

// Previews it, and confirms that at once.
pub fn Sheet.confirm(self, editor: TestClient, ticks: List<Text> = []) -> Int {
  editor.send(@confirmation(@preview(editor, ticks), ticks))
}

// ## What it came to

// Each row that changes or clashes, with what it would change.
pub fn said_by(preview: Preview) -> List<Text> {
  preview.rows.map(row => {
    changes = row.differences.map(it => "{it.label} {it.before else "-"} > {it.after else "-"}")
    "{row.number}{if row.clashes.is_empty() { "" } else { " clashes" }}: {changes.join(", ")}"
  })
}

pub fn mistakes_in(preview: Preview) -> List<Text> {
  preview.mistakes.map(mistake => "{mistake.number}: {mistake.reason}")
}

pub fn has_nothing_to_change(preview: Preview) -> Bool {
  preview.rows.is_empty() and preview.mistakes.is_empty() and preview.to_change == 0
}

// The notes of a place's changes, newest first.
pub fn notes_on(person: TestClient, id: Str) -> List<Text> {
  person.send(Server.places.page(id)).history.map(change => copy change.note)
}
