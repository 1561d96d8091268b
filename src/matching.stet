// Which places have a name that's searched for. A name is given by its key (share/spelling.stet).
import ../share/entries { Entry }
import ../share/spelling
import ./state { State }

pub spec fn is_any_found(db: State, key: [u8]) -> Bool {
  any id: Text {
    db.places.row(id) is some(place) and place.entry.is_found_by(key)
  }
}

pub fn finds_any(db: State, key: Str) -> Bool {
  claim result == is_any_found(db, key)

  db.places.count_by(it => it.name, key) > 0
}

pub fn is_a_whole_name(db: State, key: Str) -> Bool {
  entries_for(db, key).any((_, entry) => is_named_in_full(entry, key))
}

// Whether the key is all of one of its names, with or without the middle initials.
pub fn is_named_in_full(entry: Entry, key: Str) -> Bool {
  entry.all_names().any(name => spelling.whole_keys(name).has(key))
}

// The listed places that a key finds, by id.
pub fn entries_for(db: State, name_key: Str) -> Map<Text, Entry> {
  claim every id, entry in result {
    db.places.row(id)?.entry == entry and entry.is_found_by(name_key)
  }

  claim every id: Text {
    if db.places.row(id) is some(place) and place.entry.is_found_by(name_key) { result.has(id) }
  }

  var found = Map<Text, Entry>()
  for row in db.places.all_with_key(it => it.name, name_key) {
    found[row.key()] = row.value().entry
  }

  found
}
