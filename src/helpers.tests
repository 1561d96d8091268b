// What the tests of several features share. Their people come from account.tests and people.tests.
import calls { Edit, Seen }
import test_tabs { BrowserTab, css }
import server/scenarios { TestClient }
import ../share/asking { Answer, Detail }
import ../share/entries { Entry, Name }
import ../share/office { Office, OfficeName }
import ../share/provinces { Province }
import ./account { signed_in }
import ./changes { Shelf, ShownChange }
import ./importing { Imported }
import ./lookup { Lookup, Said }
import ./offices
import ./places
import ./proposals
import ./review

// ## Values

pub fn as_name(text: Str) -> Name { Name.of(Text(text)) else panic("“{text}” isn't a name") }
pub fn as_said(text: Str) -> Said { Said.of(Text(text)) else panic("“{text}” is too long") }

pub fn saying(detail: Detail, value: Str) -> Answer { Answer { detail, value: Text(value) } }

pub fn village(name: Name, town: Name?, province: Province?, office_id: Text? = none) -> Entry {
  Entry { name, town, province, office_id }
}

pub fn puroks(count: Size) -> List<Name> { List.filled_by(count, n => as_name("Purok {n}")) }

// ## Offices

// Returns the new office's id.
pub fn add_office(editor: TestClient, name: Str) -> Text {
  editor.send(Server.offices.add(Office { name, address: "1 Rizal Street" }))
}

pub fn close_office(editor: TestClient, name: Str) { set_open(editor, name, false) }

pub fn set_open(editor: TestClient, name: Str, is_open: Bool) {
  all = editor.send(Server.offices.list())
  listed = all.first_where(it => it.office.name == name) else panic("there's no such office")
  change = Edit.of(listed.office, Office { ..listed.office, is_open })
  _ = editor.send(Server.offices.update(listed.id, change))
}

pub fn rename_office(editor: TestClient, name: Str, new_name: OfficeName) {
  listed = editor.send(Server.offices.list()).first_where(it => it.office.name == name)
    else panic("there's no such office")
  renamed = Office { ..listed.office, name: new_name }
  _ = editor.send(Server.offices.update(listed.id, Edit.of(listed.office, renamed)))
}

// ## Places and changes

// Returns the place's id, which is also the change's.
pub fn add(person: TestClient, entry: Entry) -> Text {
  person.send(Server.proposals.add_place(entry, ""))
}

pub fn entry_of(person: TestClient, id: Str) -> Entry { person.send(Server.places.entry(id)) }

pub fn amend(person: TestClient, id: Str, make_edit: fn(edit Entry)) {
  was = entry_of(person, id)
  var wanted = copy was
  make_edit(edit wanted)
  _ = person.send(Server.proposals.correct(id, Edit.of(was, wanted), ""))
}

pub fn listed(person: TestClient, shelf: Shelf) -> List<ShownChange> {
  person.send(Server.changes.list(shelf, "")).changes
}

pub fn approve(editor: TestClient, change: ShownChange) {
  case = change.review?.case else panic("an editor is sent a review")
  editor.send(Server.review.approve(Seen.of(case)))
}

pub fn upload(text: [u8]) -> calls.Upload<1_000_000> {
  calls.Upload { client_file_name: "places.csv", client_content_type: "text/csv", bytes: text }
}

pub fn import_text(person: TestClient, text: [u8]) -> Imported {
  person.send(Server.importing.from_file(upload(text)))
}

// ## Directories to start from

// Returns an editor, and the ids of the open offices North and South.
pub fn with_two_offices() -> (TestClient, Text, Text) {
  editor = signed_in("admin")
  (north, south) = (add_office(editor, "North"), add_office(editor, "South"))
  (editor, north, south)
}

// Returns an editor, who has loaded the sample.
pub fn with_sample() -> TestClient {
  editor = signed_in("admin")
  _ = editor.send(Server.importing.load_sample())
  editor
}

// Returns the editor of a directory that has three San Roques, an Obrero, a Mabini and a Rizal.
pub fn with_san_roques() -> TestClient {
  (editor, north, south) = with_two_offices()
  _ = add(editor, village("San Roque", "Palo", :leyte, north))
  _ = add(editor, village("San Roque", "Jaro", :leyte, south))
  _ = add(editor, village("San Roque", "Baclayon", :bohol, south))
  _ = add(editor, village("Obrero", "Dulag", :leyte, north))
  _ = add(editor, Entry { ..village("Mabini", "Palo", :leyte, south), old_names: ["Luna"] })
  _ = add(editor, village("Jose P. Rizal", "Jaro", :leyte, north))
  editor
}

// Twenty that are numbered, and then fifty that aren't.
pub fn add_poblacions(editor: TestClient) {
  numbered = List.filled_by(20, n => "Poblacion {n + 1},Palo,Leyte")
  plain = List.filled_by(50, n => "Poblacion,Town {n},Bohol")
  _ = import_text(editor, (["name,town,province"] + numbered + plain).join("\n"))
}

// Each is in another town of Leyte.
pub fn add_lunas(editor: TestClient, count: Size) {
  rows = List.filled_by(count, n => "Luna,Town {n},Leyte")
  _ = import_text(editor, "name,town,province\n" + rows.join("\n"))
}

// ## Looking a place up

pub fn look_up(person: TestClient, said: Str, answers: List<Answer> = []) -> Lookup {
  person.send(Server.lookup.find(as_said(said), answers))
}

pub fn ids_in(lookup: Lookup) -> List<Text> { lookup.places.map(place => copy place.id) }

pub fn place_names_in(lookup: Lookup) -> List<Text> {
  lookup.places.map(place => copy place.name).sorted()
}

pub fn towns_in(lookup: Lookup) -> List<Text> { lookup.places.map(place => place.town else "?") }

pub fn office_in(lookup: Lookup) -> Text? {
  if lookup.found?.payout is some(:at(given)) { Text(given.name) } else { none }
}

// ## The lookup's screen

pub fn search(tab: BrowserTab, said: Str) {
  tab.type("What the sender said", said)
  tab.click("Search")
}

pub fn payout_on(tab: BrowserTab) -> Text { tab.texts(css(".payout h2")).join("") }
pub fn cautions_on(tab: BrowserTab) -> List<Text> { tab.texts(css(".alert")) }

// How many places were left at first, and after each answer.
pub fn trail_on(tab: BrowserTab) -> List<Text> { tab.texts(css(".trail b")) }
