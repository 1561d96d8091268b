// What the directory has on record about a place, and so what an answer rules out. The claims about
// lookups and duplicates are written in these terms. None of this is run, and none of it calls the
// code that it judges. `name_key` is what was searched for, and after a lead-in there are several.
import ../share/asking { Answer, Detail }
import ../share/entries { Entry, Name }
import ../share/spelling { has_run, key_of }
import ./state { State }

// Whether a lookup should list the place with this id, after these answers.
pub spec fn remains(db: State, id: Str, name_keys: [Text], answers: [Answer]) -> Bool {
  entry = db.places.row(id)?.entry else return false
  (any name_key in name_keys { entry.is_found_by(name_key) }) and not answers.any(answer => {
    answer.value is some(value)
      and key_of(value).size > 0
      and not is_a_city_for_a_province(answer)
      and rules_out_for_all(db, entry, name_keys, answer.detail, key_of(value))
  })
}

// A city says nothing of the province, since Quezon City isn't in Quezon.
pub spec fn is_a_city_for_a_province(answer: Answer) -> Bool {
  answer.detail is :province and answer.value is some(value) and spelling.names_a_city(value)
}

// Whether a sender who means this place, and makes no mistake, could have said all of this.
pub spec fn may_be_meant(db: State, id: Str, said: Str, name_key: Str, answers: [Answer]) -> Bool {
  entry = db.places.row(id)?.entry else return false
  entry.has_words(spelling.words_of(said))
    and (every answer in answers {
      if answer.value is some(value) and not is_a_city_for_a_province(answer) {
        has(db, entry, name_key, answer.detail, key_of(value)) or is_blank(entry, answer.detail)
      }
    })
}

spec fn is_blank(entry: Entry, detail: Detail) -> Bool {
  match detail {
    :province | :islands => entry.province is none
    :town => entry.kind is :village and entry.town is none
    :landmark => entry.landmark is none
    :nickname => entry.nicknames.size == 0
    :full_name | :kind => false
  }
}

// Whether some answer about this detail would leave at least `count` of these places.
pub spec fn may_leave(
  db: State,
  ids: [Text],
  name_keys: [Text],
  detail: Detail,
  count: Int,
) -> Bool {
  opaque

  any key: Text { left_by(db, ids, name_keys, detail, key) >= count }
}

pub spec fn left_by(db: State, ids: [Text], name_keys: [Text], detail: Detail, key: Str) -> Int {
  ids.count(
    id => db.places.row(id) is some(place)
      and not rules_out_for_all(db, place.entry, name_keys, detail, key)
  )
}

// Whether an answer rules the place out, whichever of the keys that find it was meant.
pub spec fn rules_out_for_all(
  db: State,
  entry: Entry,
  name_keys: [Text],
  detail: Detail,
  key: [u8],
) -> Bool {
  every name_key in name_keys {
    if entry.is_found_by(name_key) { rules_out(db, entry, name_key, detail, key) }
  }
}

// An answer rules a place out if something else is on record for that detail, and it isn't.
pub spec fn rules_out(db: State, entry: Entry, name_key: Str, detail: Detail, key: [u8]) -> Bool {
  opaque

  (any other: Text { has(db, entry, name_key, detail, other) })
    and not has(db, entry, name_key, detail, key)
}

// Whether `key` is a true answer about this detail of the place.
pub spec fn has(db: State, entry: Entry, name_key: Str, detail: Detail, key: [u8]) -> Bool {
  opaque

  claim if is_blank(entry, detail) { not result }

  names = [entry.name] + entry.old_names + entry.nicknames
  match detail {
    :province => entry.province is some(province) and key_of(province.label) == key
    :islands => entry.province is some(province) and key_of(province.islands.label) == key
    :kind => key_of(entry.kind.label) == key
    :landmark => entry.landmark is some(landmark) and key_of(landmark) == key
    :town => is_its_town(db, entry, key)
    :full_name => any name in names { has_run(name, name_key) and key_of(name) == key }
    :nickname => entry.nicknames.size > 0
      and (any name in names { not has_run(name, name_key) and key_of(name) == key })
  }
}

pub spec fn is_its_town(db: State, entry: Entry, key: [u8]) -> Bool {
  if entry.kind is :town { return entry.was_ever_called(key) }
  town = entry.town else return false
  key_of(town) == key or (any id: Text { is_its_town_renamed(db, entry, town, id, key) })
}

// Whether the place with this id may be the village's town, and has also been called `key`.
pub spec fn is_its_town_renamed(db: State, village: Entry, town: Name, id: Str, key: [u8]) -> Bool {
  other = db.places.row(id)?.entry else return false
  other.is_renamed_town(key_of(town))
    and other.was_ever_called(key)
    and (village.province is none or other.province is none or village.province == other.province)
}

// Whether these are listed under one name and address, with no landmarks to tell them apart.
pub spec fn are_twins(a: Entry, b: Entry) -> Bool {
  a.is_listed
    and b.is_listed
    and key_of(a.name) == key_of(b.name)
    and a.kind == b.kind
    and a.province is not none
    and a.province == b.province
    and (a.kind is :town
      or (a.town is some(ours) and b.town is some(theirs) and key_of(ours) == key_of(theirs)))
    and not (a.landmark is some(near_a)
      and b.landmark is some(near_b)
      and key_of(near_a) != key_of(near_b))
}

pub spec fn are_twins_in(db: State, id: Str, other_id: Str) -> Bool {
  id != other_id
    and db.places.row(id) is some(place)
    and db.places.row(other_id) is some(other)
    and are_twins(place.entry, other.entry)
}

// Whether each pair of twins was one before, as an earlier release could leave them.
pub spec fn has_no_new_twins(before: State, after: State) -> Bool {
  every id: Text {
    every other_id: Text {
      if are_twins_in(after, id, other_id) { are_twins_in(before, id, other_id) }
    }
  }
}
