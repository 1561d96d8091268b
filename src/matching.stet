// Finds the places that have a name, and the facts by which each could be told from the rest.
import ../share/entries { Entry, Name }
import ../share/spelling
import ./narrowing { Candidate, Fact }
import ./state { State }

// What a sender said, as the key of a name and then any other words, such as a province.
pub data Phrase { name_key: Text, extra_words: List<Text> = [] }

// A comma ends the name, if what comes before it is one. Otherwise words are only split off if no
// name has them all, and what comes before them is a place's whole name.
pub fn parse(db: State, said: Str) -> Phrase {
  spec typed = spelling.words_of(said)

  // The harm would be that a shorter name hides a place that has all of the words.
  claim every id: Text {
    if db.places.row(id) is some(place) and place.entry.has_words(typed) {
      place.entry.is_found_by(result.name_key)
    }
  }

  // It never searches for something that wasn't said, nor for less than it has to.
  claim result.name_key == spelling.key_of(said)
    or (said.cut(',') is (name, some(_)) and result.name_key == spelling.key_of(name))
    or ((any end in 1..typed.size { result.name_key == typed[..end].join("") })
      and not is_any_found(db, spelling.key_of(said)))

  words = spelling.words(said)
  whole = Phrase { name_key: words.join("") }
  if words.size > 0 {
    proof first_words_find(db, typed, words.size)
  }

  if said.cut(',') is (name, some(rest)) and finds_any(db, spelling.key(name)) {
    // A word such as Barrio only counts if it stands alone, and then it isn't one of `words`.
    name_words = spelling.words(name)
    is_first = name_words.size > 0 and words.starts_with(name_words)
    if not is_first and finds_any(db, whole.name_key) {
      return Phrase { ..whole, extra_words: name_words }
    }

    if is_first {
      proof first_words_find(db, typed, name_words.size)
    }

    return Phrase { name_key: name_words.join(""), extra_words: spelling.words(rest) }
  }

  if finds_any(db, whole.name_key) { return whole }
  for end in reverse 1..words.size {
    name_key = words[..end].join("")
    if is_a_whole_name(db, name_key) { return Phrase { name_key, extra_words: copy words[end..] } }
  }

  whole
}

proof fn first_words_find(db: State, typed: [Text], count: Int) {
  require 0 < count <= typed.size
  claim every id: Text {
    if db.places.row(id) is some(place) and place.entry.has_words(typed) {
      place.entry.is_found_by(typed[..count].join(""))
    }
  }

  prove every name: Text {
    if spelling.has_words(name, typed) { spelling.has_run(name, typed[..count].join("")) }
  } by {
    spelling.first_words_find(name, typed, count)
  }
}

spec fn is_any_found(db: State, key: [u8]) -> Bool {
  any id: Text {
    db.places.row(id) is some(place) and place.entry.is_found_by(key)
  }
}

fn finds_any(db: State, key: Str) -> Bool {
  claim result == is_any_found(db, key)

  db.places.count_by(it => it.name, key) > 0
}

fn is_a_whole_name(db: State, key: Str) -> Bool {
  matches(db, key).any((_, entry) => entry.all_names().any(name => spelling.key(name) == key))
}

// The listed places that a key finds, by id.
pub fn matches(db: State, name_key: Str) -> Map<Text, Entry> {
  claim every id, entry in result {
    db.places.row(id)?.entry == entry and entry.is_found_by(name_key)
  }

  claim every id: Text {
    if db.places.row(id) is some(place) and place.entry.is_found_by(name_key) { result.has(id) }
  }

  var found = Map<Text, Entry>()
  for row in db.places.all_with_key(it => it.name, name_key) {
    found[row.key()] = row.value().entry
  }

  found
}

pub fn candidate(db: State, id: Str, entry: Entry, name_key: Str) -> Candidate {
  // A detail that's blank in the entry has no facts, so nothing can rule the place out by it.
  claim if entry.province is none { result.is_blank(:province) and result.is_blank(:islands) }
  claim if entry.kind is :village and entry.town is none { result.is_blank(:town) }
  claim if entry.landmark is none { result.is_blank(:landmark) }
  claim if entry.nicknames.is_empty() { result.is_blank(:nickname) }
  claim result.id == id

  // A sender doesn't know which of a place's names is official. So the ones that have what they
  // said answer "What's its full name?", and all the others answer "Does it go by another name?".
  names = entry.all_names()
  matched = names.filter(name => spelling.keys_in(name).has(name_key))
  Candidate {
    id,
    province: if entry.province is some(province) { [fact(province.label)] } else { [] },
    town: town_names(db, entry).map(name => fact(name)),
    islands: if entry.province is some(province) { [fact(province.islands.label)] } else { [] },
    full_name: matched.map(name => fact(name)),
    kind: [fact(entry.kind.label)],
    landmark: if entry.landmark is some(landmark) { [fact(landmark)] } else { [] },
    nickname: if entry.nicknames.is_empty() {
      []
    } else {
      names.filter(name => not matched.has(name)).map(name => fact(name))
    },
  }
}

fn fact(label: Str) -> Fact { Fact { key: spelling.key(label), label } }

// A town is its own town. If a village's town has been renamed, either name is a true answer,
// whichever of them the village's entry has.
fn town_names(db: State, entry: Entry) -> List<Name> {
  claim if entry.kind is :village and entry.town is none { result.is_empty() }

  if entry.kind is :town { return entry.official_names() }
  town = entry.town else return []
  var names: List<Name> = [copy town]
  for row in db.places.all_with_key(it => it.renamed_town, spelling.key(town)) {
    renamed = row.value().entry
    if entry.province is none or renamed.province is none or entry.province == renamed.province {
      names.extend(renamed.official_names())
    }
  }

  names
}
