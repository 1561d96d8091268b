// The ways to read what a sender said: where the name starts, and where it ends.
import ../share/entries { Entry }
import ../share/spelling { Word }
import ./lead_ins { LeadIn }
import ./matching
import ./state { State }

// What was said, as the lead-in that's passed over, the key of a name, and then any other words,
// such as a province.
pub data Reading { lead_in: LeadIn? = none, name_key: Text, extra_words: List<Word> = [] }

pub fn Reading.finds(self, entry: Entry) -> Bool {
  claim result == entry.is_found_by(@name_key)

  entry.is_listed and entry.all_names().any(name => spelling.finds(@name_key, name))
}

// The claims only need to know which names were searched for.
pub spec fn keys_of(readings: [Reading]) -> [Text] { readings.map(it => it.name_key) }

// All that was said, and then what follows each lead-in. A lookup lists what any of these finds,
// since the Zone 1 of "Zone 1, Palo" may be the very village that the sender means.
pub fn readings_of(db: State, said: Str) -> List<Reading> {
  claim every reading in result {
    reading.name_key == parse(db, said).name_key
      or (any split in lead_ins.splits(said) { reading.name_key == parse(db, split.rest).name_key })
  }

  claim result.size > 0 and result[0].name_key == parse(db, said).name_key
  claim every split in lead_ins.splits(said) {
    any reading in result { reading.name_key == parse(db, split.rest).name_key }
  }

  [parse(db, said)]
    + lead_ins.splits(said).map(it => Reading { ..parse(db, it.rest), lead_in: it.lead_in })
}

// A comma ends the name, if what comes before it is one, and that hides no place. Otherwise words
// are only split off if no name has them all, and what comes before them is a place's whole name.
pub fn parse(db: State, said: Str) -> Reading {
  spec typed = spelling.words_of(said)

  // The harm would be that a shorter name hides a place that has all of the words.
  claim every id: Text {
    if db.places.row(id) is some(place) and place.entry.has_words(typed) {
      place.entry.is_found_by(result.name_key)
    }
  }

  // It searches for all that was said, or what's before a comma, or failing those, the first words.
  claim result.name_key == spelling.key_of(said)
    or (at_comma(said) is (name, some(_)) and result.name_key == spelling.key_of(name))
    or ((any end in 1..typed.size { result.name_key == typed[..end].join("") })
      and not matching.is_any_found(db, spelling.key_of(said)))

  words = spelling.words(said)
  whole = Reading { name_key: words.join("") }
  if words.size > 0 {
    proof first_words_find(db, typed, words.size)
  }

  if at_comma(said) is (name, some(rest)) and matching.finds_any(db, spelling.key(name)) {
    // A word such as Barrio only counts if it stands alone, and then it isn't one of `words`.
    name_words = spelling.words(name)
    is_first = name_words.size > 0 and words.starts_with(name_words)
    if not is_first and matching.finds_any(db, whole.name_key) {
      return Reading { ..whole, extra_words: spelling.marked_words(name) }
    }

    if is_first {
      proof first_words_find(db, typed, name_words.size)
    }

    return Reading { name_key: name_words.join(""), extra_words: spelling.marked_words(rest) }
  }

  if matching.finds_any(db, whole.name_key) { return whole }
  for end in reverse 1..words.size {
    name_key = words[..end].join("")
    if matching.is_a_whole_name(db, name_key) {
      return Reading { name_key, extra_words: spelling.marked_words(said)[end..] }
    }
  }

  whole
}

// One at the very start doesn't count, so that a text reads the same alone as after a lead-in.
fn at_comma(said: Str) -> (Str, Str?) { lead_ins.after_separators(said).cut(',') }

proof fn first_words_find(db: State, typed: [Text], count: Int) {
  require 0 < count <= typed.size
  claim every id: Text {
    if db.places.row(id) is some(place) and place.entry.has_words(typed) {
      place.entry.is_found_by(typed[..count].join(""))
    }
  }

  prove every name: Text {
    if spelling.has_words(name, typed) { spelling.has_run(name, typed[..count].join("")) }
  } by {
    spelling.first_words_find(name, typed, count)
  }
}

// The listed places that any of the readings finds, by id.
pub fn entries_found_by(db: State, readings: [Reading]) -> Map<Text, Entry> {
  claim every id, entry in result {
    db.places.row(id)?.entry == entry and (any key in keys_of(readings) { entry.is_found_by(key) })
  }

  claim every id: Text {
    if db.places.row(id) is some(place)
        and (any key in keys_of(readings) { place.entry.is_found_by(key) }) {
      result.has(id)
    }
  }

  var found = Map<Text, Entry>()
  for reading in readings {
    for id, entry in matching.entries_for(db, reading.name_key) { found[id] = entry }
  }

  found
}

// The lead-in of the last reading that adds a match, or else of the last of all. So there's none if
// "Zone 1 Poblacion" finds only the place of that name.
pub fn passed_over(db: State, readings: [Reading]) -> Text? {
  var seen = Set<Text>(), lead_in = readings.last()?.lead_in
  for reading in readings {
    for id in db.places.all_with_key(it => it.name, reading.name_key).keys() {
      if seen.add(id) { lead_in = reading.lead_in }
    }
  }

  lead_in?.text
}
