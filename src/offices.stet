// The list of payout offices, which everyone reads and editors keep.
import calls { Edit }
import text_search
import unicode
import server/backend { Staff, Tx, User }
import ../share/office { Office }
import ./state { State }

// `places` is how many have it as their nearest.
pub data ListedOffice { key id: Text, office: Office, places: Int }

export query list(_: User, db: State) -> List<ListedOffice> {
  offices = db.offices.all().map(row => ListedOffice {
    id: row.key(),
    office: row.value(),
    places: db.places.count_by(it => it.office, row.key()),
  })

  offices.sorted_by(listed => text_search.fold(listed.office.name))
}

// allow(mass-assignment): an editor sets every field of an office
export mutation add(_: Staff, edit db: State, edit tx: Tx, office: Office) -> Text {
  id = tx.new_id()
  check_name_is_free(db, office.name)
  db.offices.insert(id, office)
  id
}

// allow(mass-assignment): an editor sets every field of an office
export mutation update(_: Staff, edit db: State, id: Text, change: Edit<Office>) -> Office {
  saved = db.offices.get(id) else fail calls.not_found("There's no such office.")
  office = change.over(saved)
  if name_key(office.name) != name_key(saved.name) { check_name_is_free(db, office.name) }
  db.offices.put(id, office)
  office
}

// Clerks choose an office by its name, so two with the same one would get mixed up.
fn check_name_is_free(db: State, name: Str) {
  if not OfficeIds(db).named(name).is_empty() {
    fail calls.invalid("Another office has that name.", field: "name")
  }
}

// This leaves out case, accents, and whatever a page wouldn't show, such as a second space.
fn name_key(name: Str) -> Text {
  var shown = ""
  for char in name.chars {
    if not unicode.is_default_ignorable(char) { shown.push_char(char) }
  }

  unicode.words(text_search.fold(shown)).join(" ")
}

pub type OfficeIds { by_name: Map<Text, List<Text>> }

pub fn OfficeIds.new(db: State) -> OfficeIds {
  var by_name = Map<Text, List<Text>>()
  for row in db.offices.all() {
    by_name.get_or_insert(name_key(row.value().name), []).push(row.key())
  }

  OfficeIds { by_name }
}

// An earlier release could save several offices with one name.
pub fn OfficeIds.named(self, name: Str) -> List<Text> { @by_name.get(name_key(name)) else [] }
