// The list of payout offices, which everyone reads and editors keep.
import calls { Edit }
import text_search
import server/backend { Staff, Tx, User }
import ../share/office { Office }
import ./state { State }

// `places` is how many have it as their nearest.
pub data ListedOffice { key id: Text, office: Office, places: Int }

export query list(_: User, db: State) -> List<ListedOffice> {
  offices = db.offices.all().map(row => ListedOffice {
    id: row.key(),
    office: row.value(),
    places: db.places.count_by(it => it.office, row.key()),
  })

  offices.sorted_by(listed => text_search.fold(listed.office.name))
}

// allow(mass-assignment): an editor sets every field of an office
export mutation add(_: Staff, edit db: State, edit tx: Tx, office: Office) -> Text {
  id = tx.new_id()
  check_name_is_free(db, id, office.name)
  db.offices.insert(id, office)
  id
}

// allow(mass-assignment): an editor sets every field of an office
export mutation update(_: Staff, edit db: State, id: Text, change: Edit<Office>) -> Office {
  saved = db.offices.get(id) else fail calls.not_found("There's no such office.")
  office = change.over(saved)
  check_name_is_free(db, id, office.name)
  db.offices.put(id, office)
  office
}

// Clerks choose an office by its name, so two with the same one would get mixed up.
fn check_name_is_free(db: State, id: Str, name: Str) {
  if OfficeIds(db).named(name) is some(other_id) and other_id != id {
    fail calls.invalid("Another office has that name.", field: "name")
  }
}

// Finds offices by name, whatever its case or accents.
pub type OfficeIds { by_name: Map<Text, Text> }

pub fn OfficeIds.new(db: State) -> OfficeIds {
  all = db.offices.all().to_list()
  OfficeIds { by_name: Map.of(all, ((id, saved)) => (text_search.fold(saved.name.trim()), id)) }
}

pub fn OfficeIds.named(self, name: Str) -> Text? { @by_name.get(text_search.fold(name.trim())) }
