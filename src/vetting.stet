// What's checked of an entry when it's proposed. Its office is checked again at its approval.
import calls
import unicode
import ../share/entries { Entry, Name, has_name }
import ../share/spelling
import ./records
import ./state { State }

const max_other_names = 12

// Returns the entry without stray spaces or repeated names, or refuses it. `was` is the entry that
// it corrects, whose office may have closed since.
pub fn vetted(db: State, entry: Entry, was: Entry?) -> Entry {
  check_count(entry.nicknames, was?.nicknames else [])
  check_count(entry.old_names, was?.old_names else [])
  check_office(db, was, entry)
  Entry {
    ..entry,
    name: tidy(entry.name),
    town: entry.kind.town_if_any(entry.town.map(tidy)),
    landmark: entry.landmark.map(tidy),
    nicknames: tidy_all(entry.nicknames, was?.nicknames else []),
    old_names: tidy_all(entry.old_names, was?.old_names else []),
  }
}

pub fn check_count(names: [Name], saved: [Name]) {
  if names.size > max(max_other_names, saved.size) {
    fail calls.invalid("A place can have up to {max_other_names} nicknames, and as many old names.")
  }
}

// A place may keep an office that has closed, but can't be given one.
pub fn check_office(db: State, current: Entry?, entry: Entry) {
  claim fails
    == (entry.office_id is some(id)
      and current?.office_id != id
      and db.offices.row(id)?.is_open != true)

  if entry.office_id is some(id) and entry.office_id != current?.office_id {
    office =
      db.offices.get(id) else fail calls.invalid("There's no such office.", field: "office_id")
    if not office.is_open {
      fail calls.invalid("{office.name} has closed.", field: "office_id")
    }
  }
}

pub fn tidy(name: Name) -> Name {
  Name.of(unicode.words(name).join(" ")) else panic("dropping spaces leaves a name's letters")
}

// Two `saved` names may have come to be spellings of one, and a correction mustn't drop either.
pub fn tidy_all(names: [Name], saved: [Name]) -> List<Name> {
  var distinct = List<Name>()
  for name in names {
    is_repeat = if saved.has(name) { distinct.has(name) } else { has_name(distinct, name) }
    if not is_repeat { distinct.push(tidy(name)) }
  }

  distinct
}
