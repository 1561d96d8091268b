// What the directory has on record about a place, and so what an answer rules out. The lookup's
// claims are written in these terms. None of this is run, and none of it calls the code that it
// judges. `name_key` is what was searched for.
import ../share/asking { Detail }
import ../share/entries { Entry, Name }
import ../share/spelling { has_run, key_of }
import ./state { State }

// Whether `key` is a true answer about this detail of the place.
pub spec fn has(db: State, entry: Entry, name_key: Str, detail: Detail, key: [u8]) -> Bool {
  names = [entry.name] + entry.old_names + entry.nicknames
  match detail {
    :province => entry.province is some(province) and key_of(province.label) == key
    :islands => entry.province is some(province) and key_of(province.islands.label) == key
    :kind => key_of(entry.kind.label) == key
    :landmark => entry.landmark is some(landmark) and key_of(landmark) == key
    :town => is_its_town(db, entry, key)
    :full_name => any name in names { has_run(name, name_key) and key_of(name) == key }
    :nickname => entry.nicknames.size > 0
      and (any name in names { not has_run(name, name_key) and key_of(name) == key })
  }
}

pub spec fn is_its_town(db: State, entry: Entry, key: [u8]) -> Bool {
  if entry.kind is :town { return entry.was_ever_called(key) }
  town = entry.town else return false
  key_of(town) == key or (any id: Text { is_its_town_renamed(db, entry, town, id, key) })
}

// Whether the place with this id may be the village's town, and has also been called `key`.
pub spec fn is_its_town_renamed(db: State, village: Entry, town: Name, id: Str, key: [u8]) -> Bool {
  other = db.places.row(id)?.entry else return false
  other.is_renamed_town(key_of(town))
    and other.was_ever_called(key)
    and (village.province is none or other.province is none or village.province == other.province)
}
