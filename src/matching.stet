// Finds the places that have a name, and the facts by which each could be told from the rest.
import ../share/asking { Detail }
import ../share/entries { Entry, Name }
import ../share/spelling { Word }
import ./lead_ins
import ./narrowing { Candidate, Clue, Fact }
import ./on_record
import ./state { State }

// What a sender said, as the key of a name and then any other words, such as a province.
// `lead_in` is what was passed over to reach the name, which may include a purok or a zone.
pub data Phrase {
  name_key: Text,
  extra_words: List<Word> = [],
  lead_in: Text? = none,
  is_after_zone: Bool = false,
}

// All that was said, and then what follows each lead-in. A lookup lists what any of these finds,
// since the Zone 1 of "Zone 1, Palo" may be the very village that the sender means.
pub fn readings(db: State, said: Str) -> List<Phrase> {
  claim every phrase in result {
    phrase.name_key == parse(db, said).name_key
      or (any split in lead_ins.splits(said) { phrase.name_key == parse(db, split.rest).name_key })
  }

  claim result.size > 0 and result[0].name_key == parse(db, said).name_key
  claim every split in lead_ins.splits(said) {
    any phrase in result { phrase.name_key == parse(db, split.rest).name_key }
  }

  // No place that has all of the words after a lead-in is hidden by a shorter name.
  claim every split in lead_ins.splits(said) {
    every id: Text {
      if db.places.row(id) is some(place) and place.entry.has_words(spelling.words_of(split.rest)) {
        place.entry.is_found_by(parse(db, split.rest).name_key)
      }
    }
  }

  [parse(db, said)] + lead_ins.splits(said)
    .map(it => Phrase { ..parse(db, it.rest), lead_in: it.lead_in, is_after_zone: it.has_zone })
}

// A comma ends the name, if what comes before it is one, and that hides no place. Otherwise words
// are only split off if no name has them all, and what comes before them is a place's whole name.
pub fn parse(db: State, said: Str) -> Phrase {
  spec typed = spelling.words_of(said)

  // The harm would be that a shorter name hides a place that has all of the words.
  claim every id: Text {
    if db.places.row(id) is some(place) and place.entry.has_words(typed) {
      place.entry.is_found_by(result.name_key)
    }
  }

  // It searches for all that was said, or what's before a comma, or failing those, the first words.
  claim result.name_key == spelling.key_of(said)
    or (at_comma(said) is (name, some(_)) and result.name_key == spelling.key_of(name))
    or ((any end in 1..typed.size { result.name_key == typed[..end].join("") })
      and not is_any_found(db, spelling.key_of(said)))

  words = spelling.words(said)
  whole = Phrase { name_key: words.join("") }
  if words.size > 0 {
    proof first_words_find(db, typed, words.size)
  }

  if at_comma(said) is (name, some(rest)) and finds_any(db, spelling.key(name)) {
    // A word such as Barrio only counts if it stands alone, and then it isn't one of `words`.
    name_words = spelling.words(name)
    is_first = name_words.size > 0 and words.starts_with(name_words)
    if not is_first and finds_any(db, whole.name_key) {
      return Phrase { ..whole, extra_words: spelling.marked_words(name) }
    }

    if is_first {
      proof first_words_find(db, typed, name_words.size)
    }

    return Phrase { name_key: name_words.join(""), extra_words: spelling.marked_words(rest) }
  }

  if finds_any(db, whole.name_key) { return whole }
  for end in reverse 1..words.size {
    name_key = words[..end].join("")
    if is_a_whole_name(db, name_key) {
      return Phrase { name_key, extra_words: spelling.marked_words(said)[end..] }
    }
  }

  whole
}

// One at the very start doesn't count, so that a text reads the same alone as after a lead-in.
fn at_comma(said: Str) -> (Str, Str?) { lead_ins.after_separators(said).cut(',') }

proof fn first_words_find(db: State, typed: [Text], count: Int) {
  require 0 < count <= typed.size
  claim every id: Text {
    if db.places.row(id) is some(place) and place.entry.has_words(typed) {
      place.entry.is_found_by(typed[..count].join(""))
    }
  }

  prove every name: Text {
    if spelling.has_words(name, typed) { spelling.has_run(name, typed[..count].join("")) }
  } by {
    spelling.first_words_find(name, typed, count)
  }
}

spec fn is_any_found(db: State, key: [u8]) -> Bool {
  any id: Text {
    db.places.row(id) is some(place) and place.entry.is_found_by(key)
  }
}

fn finds_any(db: State, key: Str) -> Bool {
  claim result == is_any_found(db, key)

  db.places.count_by(it => it.name, key) > 0
}

fn is_a_whole_name(db: State, key: Str) -> Bool {
  matches(db, key).any((_, entry) => is_named_in_full(entry, key))
}

// Whether the key is all of one of its names, with or without the middle initials.
pub fn is_named_in_full(entry: Entry, key: Str) -> Bool {
  entry.all_names().any(name => spelling.whole_keys(name).has(key))
}

// The listed places that any of these keys finds, by id.
pub fn matches_of_any(db: State, name_keys: [Text]) -> Map<Text, Entry> {
  claim every id, entry in result {
    db.places.row(id)?.entry == entry and (any key in name_keys { entry.is_found_by(key) })
  }

  claim every id: Text {
    if db.places.row(id) is some(place)
        and (any key in name_keys { place.entry.is_found_by(key) }) {
      result.has(id)
    }
  }

  var found = Map<Text, Entry>()
  for key in name_keys {
    for id, entry in matches(db, key) { found[id] = entry }
  }

  found
}

// The listed places that a key finds, by id.
pub fn matches(db: State, name_key: Str) -> Map<Text, Entry> {
  claim every id, entry in result {
    db.places.row(id)?.entry == entry and entry.is_found_by(name_key)
  }

  claim every id: Text {
    if db.places.row(id) is some(place) and place.entry.is_found_by(name_key) { result.has(id) }
  }

  var found = Map<Text, Entry>()
  for row in db.places.all_with_key(it => it.name, name_key) {
    found[row.key()] = row.value().entry
  }

  found
}

pub fn candidates(db: State, matches: Map<Text, Entry>, name_keys: [Text]) -> List<Candidate> {
  proved require every id, entry in matches {
    db.places.row(id)?.entry == entry and (any key in name_keys { entry.is_found_by(key) })
  }

  claim result.map(it => it.id) == matches.entry_list().map(it => it.key)
  claim every place in result { is_faithful(db, place, name_keys) }

  matches.map((id, entry) => candidate_for_any(db, id, entry, name_keys))
}

// Whether an answer rules the candidate out just when it should rule out the saved place.
pub spec fn is_faithful(db: State, place: Candidate, name_keys: [Text]) -> Bool {
  entry = db.places.row(place.id)?.entry else return false
  is_ruled_out_as(place, db, entry, name_keys)
}

spec fn is_ruled_out_as(place: Candidate, db: State, entry: Entry, name_keys: [Text]) -> Bool {
  every detail: Detail {
    every key: Text {
      narrowing.rules_out(Clue { detail, key }, place)
        == on_record.rules_out_for_all(db, entry, name_keys, detail, key)
    }
  }
}

// Which of its names are full names depends on the key. So if several find it, an answer may fit
// by any of them.
pub fn candidate_for_any(db: State, id: Str, entry: Entry, name_keys: [Text]) -> Candidate {
  claim if (any name_key in name_keys { entry.is_found_by(name_key) }) {
    is_ruled_out_as(result, db, entry, name_keys)
  }

  claim result.id == id

  var place = candidate(db, id, entry, name_keys[0])
  for at in 1..name_keys.size {
    invariant place.id == id
    invariant if entry.is_listed {
      place.is_blank(:full_name) != (any done in name_keys[..at] { entry.is_found_by(done) })
    }

    invariant if entry.is_listed and not place.is_blank(:full_name) {
      is_ruled_out_as(place, db, entry, name_keys[..at])
    }

    other = candidate(db, id, entry, name_keys[at])
    if other.is_blank(:full_name) { continue }  // This key finds none of its names.
    place = if place.is_blank(:full_name) { other } else { narrowing.either(place, other) }
  }

  place
}

pub fn candidate(db: State, id: Str, entry: Entry, name_key: Str) -> Candidate {
  claim every detail: Detail {
    every key: Text {
      result.has(detail, key) == on_record.has(db, entry, name_key, detail, key)
    }
  }

  claim every detail: Detail {
    every key: Text {
      narrowing.rules_out(Clue { detail, key }, result)
        == on_record.rules_out(db, entry, name_key, detail, key)
    }
  }

  // A detail that's blank in the entry has no facts, so nothing can rule the place out by it.
  claim if entry.province is none { result.is_blank(:province) and result.is_blank(:islands) }
  claim if entry.kind is :village and entry.town is none { result.is_blank(:town) }
  claim if entry.landmark is none { result.is_blank(:landmark) }
  claim if entry.nicknames.is_empty() { result.is_blank(:nickname) }
  claim if entry.is_listed { result.is_blank(:full_name) != entry.is_found_by(name_key) }
  claim result.id == id

  // A sender doesn't know which of a place's names is official. So the ones that have what they
  // said answer "What's its full name?", and all the others answer "Does it go by another name?".
  (matched, others) = split(entry.all_names(), name_key)
  place = Candidate {
    id,
    province: if entry.province is some(province) { [fact(province.label)] } else { [] },
    town: facts(town_names(db, entry)),
    islands: if entry.province is some(province) { [fact(province.islands.label)] } else { [] },
    full_name: facts(matched),
    kind: [fact(entry.kind.label)],
    landmark: if entry.landmark is some(landmark) { [fact(landmark)] } else { [] },
    nickname: if entry.nicknames.is_empty() { [] } else { facts(others) },
  }

  prove every key: Text {
    place.has(:province, key) == on_record.has(db, entry, name_key, :province, key)
  }

  prove every key: Text {
    place.has(:islands, key) == on_record.has(db, entry, name_key, :islands, key)
  }

  prove every key: Text {
    place.has(:kind, key) == on_record.has(db, entry, name_key, :kind, key)
  }

  prove every key: Text {
    place.has(:landmark, key) == on_record.has(db, entry, name_key, :landmark, key)
  }

  prove every key: Text {
    place.has(:town, key) == on_record.has(db, entry, name_key, :town, key)
  }

  prove every key: Text {
    place.has(:full_name, key) == on_record.has(db, entry, name_key, :full_name, key)
  }

  prove every key: Text {
    place.has(:nickname, key) == on_record.has(db, entry, name_key, :nickname, key)
  }

  prove every detail: Detail {
    if place.facts(detail).size > 0 {
      on_record.has(db, entry, name_key, detail, place.facts(detail)[0].key)
    }
  }

  place
}

// Returns the names that the key finds, and then the rest.
fn split(names: [Name], name_key: Str) -> (List<Name>, List<Name>) {
  claim every name: Name {
    result.0.has(name) == (names.has(name) and spelling.has_run(name, name_key))
  }

  claim every name: Name {
    result.1.has(name) == (names.has(name) and not spelling.has_run(name, name_key))
  }

  matched = names.filter(name => spelling.keys_in(name).has(name_key))
  others = names.filter(name => not matched.has(name))
  (matched, others)
}

fn fact(label: Str) -> Fact {
  claim result.key == spelling.key_of(label)

  Fact { key: spelling.key(label), label }
}

fn facts(names: [Name]) -> List<Fact> {
  claim result.size == names.size
  claim every key: Text {
    result.any(it => it.key == key) == (any name in names { spelling.key_of(name) == key })
  }

  names.map(name => fact(name))
}

// A town is its own town. If a village's town has been renamed, either name is a true answer,
// whichever of them the village's entry has.
fn town_names(db: State, entry: Entry) -> List<Name> {
  claim if entry.kind is :village and entry.town is none { result.is_empty() }
  claim every key: Text {
    (any name in result { spelling.key_of(name) == key }) == on_record.is_its_town(db, entry, key)
  }

  if entry.kind is :town { return entry.official_names() }
  town = entry.town else return []
  var names: List<Name> = [copy town]
  towns =
    renamed_towns(db, spelling.key(town)).filter(other => may_be_in_one_province(entry, other))
  for at, renamed in towns {
    invariant every key: Text {
      (any name in names { spelling.key_of(name) == key })
        == (spelling.key_of(town) == key or (any done in towns[..at] { done.was_ever_called(key) }))
    }

    names.extend(renamed.official_names())
  }

  names
}

fn may_be_in_one_province(a: Entry, b: Entry) -> Bool {
  a.province is none or b.province is none or a.province == b.province
}

fn renamed_towns(db: State, key: Str) -> List<Entry> {
  claim every town in result {
    town.is_renamed_town(key) and (any id: Text { db.places.row(id)?.entry == town })
  }

  claim every id: Text {
    if db.places.row(id) is some(place) and place.entry.is_renamed_town(key) {
      result.has(place.entry)
    }
  }

  db.places.all_with_key(it => it.renamed_town, key).values().map(place => place.entry)
}
