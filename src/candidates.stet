// Makes a saved place into a candidate, which has the facts by which it could be told from the
// rest.
import ../share/asking { Detail }
import ../share/entries { Entry, Name }
import ../share/spelling
import ./narrowing { Candidate, Clue, Fact }
import ./on_record
import ./readings { Reading, keys_of }
import ./state { State }

pub fn for_each(db: State, entries: Map<Text, Entry>, readings: [Reading]) -> List<Candidate> {
  proved require every id, entry in entries {
    db.places.row(id)?.entry == entry and (any key in keys_of(readings) { entry.is_found_by(key) })
  }

  claim result.map(it => it.id) == entries.entry_list().map(it => it.key)
  claim every place in result { is_faithful(db, place, keys_of(readings)) }

  entries.map((id, entry) => candidate_for_any(db, id, entry, readings))
}

// Whether an answer rules the candidate out just when it should rule out the saved place.
pub spec fn is_faithful(db: State, place: Candidate, name_keys: [Text]) -> Bool {
  entry = db.places.row(place.id)?.entry else return false
  is_ruled_out_as(place, db, entry, name_keys)
}

spec fn is_ruled_out_as(place: Candidate, db: State, entry: Entry, name_keys: [Text]) -> Bool {
  every detail: Detail {
    every key: Text {
      narrowing.rules_out(Clue { detail, key }, place)
        == on_record.rules_out_for_all(db, entry, name_keys, detail, key)
    }
  }
}

// Which of its names are full names depends on the reading. So if several find it, an answer may
// fit by any of them.
pub fn candidate_for_any(db: State, id: Str, entry: Entry, readings: [Reading]) -> Candidate {
  claim if (any name_key in keys_of(readings) { entry.is_found_by(name_key) }) {
    is_ruled_out_as(result, db, entry, keys_of(readings))
  }

  claim result.id == id

  var place = candidate(db, id, entry, readings[0].name_key)
  for at in 1..readings.size {
    invariant place.id == id
    invariant if entry.is_listed {
      place.is_blank(:full_name)
        != (any done in keys_of(readings)[..at] { entry.is_found_by(done) })
    }

    invariant if entry.is_listed and not place.is_blank(:full_name) {
      is_ruled_out_as(place, db, entry, keys_of(readings)[..at])
    }

    other = candidate(db, id, entry, readings[at].name_key)
    if other.is_blank(:full_name) { continue }  // This reading finds none of its names.
    place = if place.is_blank(:full_name) { other } else { narrowing.either(place, other) }
  }

  place
}

pub fn candidate(db: State, id: Str, entry: Entry, name_key: Str) -> Candidate {
  claim every detail: Detail {
    every key: Text {
      result.has(detail, key) == on_record.has(db, entry, name_key, detail, key)
    }
  }

  claim every detail: Detail {
    every key: Text {
      narrowing.rules_out(Clue { detail, key }, result)
        == on_record.rules_out(db, entry, name_key, detail, key)
    }
  }

  // A detail that's blank in the entry has no facts, so nothing can rule the place out by it.
  claim if entry.province is none { result.is_blank(:province) and result.is_blank(:islands) }
  claim if entry.kind is :village and entry.town is none { result.is_blank(:town) }
  claim if entry.landmark is none { result.is_blank(:landmark) }
  claim if entry.nicknames.is_empty() { result.is_blank(:nickname) }
  claim if entry.is_listed { result.is_blank(:full_name) != entry.is_found_by(name_key) }
  claim result.id == id

  // A sender doesn't know which of a place's names is official. So the ones that have what they
  // said answer "What's its full name?", and all the others answer "Does it go by another name?".
  (matched, others) = split(entry.all_names(), name_key)
  place = Candidate {
    id,
    province: if entry.province is some(province) { [fact(province.label)] } else { [] },
    town: facts(town_names(db, entry)),
    islands: if entry.province is some(province) { [fact(province.islands.label)] } else { [] },
    full_name: facts(matched),
    kind: [fact(entry.kind.label)],
    landmark: if entry.landmark is some(landmark) { [fact(landmark)] } else { [] },
    nickname: if entry.nicknames.is_empty() { [] } else { facts(others) },
  }

  prove every key: Text {
    place.has(:province, key) == on_record.has(db, entry, name_key, :province, key)
  }

  prove every key: Text {
    place.has(:islands, key) == on_record.has(db, entry, name_key, :islands, key)
  }

  prove every key: Text {
    place.has(:kind, key) == on_record.has(db, entry, name_key, :kind, key)
  }

  prove every key: Text {
    place.has(:landmark, key) == on_record.has(db, entry, name_key, :landmark, key)
  }

  prove every key: Text {
    place.has(:town, key) == on_record.has(db, entry, name_key, :town, key)
  }

  prove every name: Name {
    matched.has(name)
      == (([entry.name] + entry.old_names + entry.nicknames).has(name)
        and spelling.has_run(name, name_key))
  }

  prove every key: Text {
    place.has(:full_name, key) == (any name in matched { spelling.key_of(name) == key })
  }

  prove every key: Text {
    place.has(:full_name, key) == on_record.has(db, entry, name_key, :full_name, key)
  }

  prove every key: Text {
    place.has(:nickname, key) == on_record.has(db, entry, name_key, :nickname, key)
  }

  prove every detail: Detail {
    if place.facts(detail).size > 0 {
      on_record.has(db, entry, name_key, detail, place.facts(detail)[0].key)
    }
  }

  place
}

// Returns the names that the key finds, and then the rest.
fn split(names: [Name], name_key: Str) -> (List<Name>, List<Name>) {
  claim every name: Name {
    result.0.has(name) == (names.has(name) and spelling.has_run(name, name_key))
  }

  claim every name: Name {
    result.1.has(name) == (names.has(name) and not spelling.has_run(name, name_key))
  }

  matched = names.filter(name => spelling.finds(name_key, name))
  others = names.filter(name => not matched.has(name))
  (matched, others)
}

fn fact(label: Str) -> Fact {
  claim result.key == spelling.key_of(label)

  Fact { key: spelling.key(label), label }
}

fn facts(names: [Name]) -> List<Fact> {
  claim result.size == names.size
  claim every key: Text {
    result.any(it => it.key == key) == (any name in names { spelling.key_of(name) == key })
  }

  names.map(name => fact(name))
}

// A town is its own town. If a village's town has been renamed, either name is a true answer,
// whichever of them the village's entry has.
fn town_names(db: State, entry: Entry) -> List<Name> {
  claim if entry.kind is :village and entry.town is none { result.is_empty() }
  claim every key: Text {
    (any name in result { spelling.key_of(name) == key }) == on_record.is_its_town(db, entry, key)
  }

  if entry.kind is :town { return entry.official_names() }
  town = entry.town else return []
  var names: List<Name> = [copy town]
  towns =
    renamed_towns(db, spelling.key(town)).filter(other => may_be_in_one_province(entry, other))
  for at, renamed in towns {
    invariant every key: Text {
      (any name in names { spelling.key_of(name) == key })
        == (spelling.key_of(town) == key or (any done in towns[..at] { done.was_ever_called(key) }))
    }

    names.extend(renamed.official_names())
  }

  names
}

fn may_be_in_one_province(a: Entry, b: Entry) -> Bool {
  a.province is none or b.province is none or a.province == b.province
}

fn renamed_towns(db: State, key: Str) -> List<Entry> {
  claim every town in result {
    town.is_renamed_town(key) and (any id: Text { db.places.row(id)?.entry == town })
  }

  claim every id: Text {
    if db.places.row(id) is some(place) and place.entry.is_renamed_town(key) {
      result.has(place.entry)
    }
  }

  db.places.all_with_key(it => it.renamed_town, key).values().map(place => place.entry)
}
