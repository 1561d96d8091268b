// What's checked of an entry when it's proposed. Its office and duplicates are checked again at
// its approval.
import calls
import unicode
import ../share/entries { Entry, Name, has_name }
import ../share/spelling
import ./on_record { are_twins }
import ./records
import ./state { State }

const max_other_names = 12

// Returns the entry without stray spaces or repeated names, or refuses it. `was` is the entry that
// it corrects, whose office may have closed since.
pub fn vetted(db: State, entry: Entry, was: Entry?) -> Entry {
  check_count(entry.nicknames, was?.nicknames else [])
  check_count(entry.old_names, was?.old_names else [])
  check_office(db, was, entry)
  Entry {
    ..entry,
    name: tidy(entry.name),
    town: entry.kind.town_if_any(entry.town.map(tidy)),
    landmark: entry.landmark.map(tidy),
    nicknames: tidy_all(entry.nicknames, was?.nicknames else []),
    old_names: tidy_all(entry.old_names, was?.old_names else []),
  }
}

pub fn check_count(names: [Name], saved: [Name]) {
  if names.size > max(max_other_names, saved.size) {
    fail calls.invalid("A place can have up to {max_other_names} nicknames, and as many old names.")
  }
}

// A place may keep an office that has closed, but can't be given one.
pub fn check_office(db: State, current: Entry?, entry: Entry) {
  claim fails
    == (entry.office_id is some(id)
      and current?.office_id != id
      and db.offices.row(id)?.is_open != true)

  if entry.office_id is some(id) and entry.office_id != current?.office_id {
    office =
      db.offices.get(id) else fail calls.invalid("There's no such office.", field: "office_id")
    if not office.is_open {
      fail calls.invalid("{office.name} has closed.", field: "office_id")
    }
  }
}

pub fn tidy(name: Name) -> Name {
  Name.of(unicode.words(name).join(" ")) else panic("dropping spaces leaves a name's letters")
}

// Two `saved` names may have come to be spellings of one, and a correction mustn't drop either.
pub fn tidy_all(names: [Name], saved: [Name]) -> List<Name> {
  var distinct = List<Name>()
  for name in names {
    is_repeat = if saved.has(name) { distinct.has(name) } else { has_name(distinct, name) }
    if not is_repeat { distinct.push(tidy(name)) }
  }

  distinct
}

// A place that's listed twice could never be narrowed to one.
pub fn check_is_no_duplicate(db: State, place_id: Str, current: Entry?, entry: Entry) {
  if is_duplicate(db, place_id, current, entry) {
    fail calls.invalid(
      "That place is already in the directory. If this is another one, give each a landmark."
    )
  }
}

// Whether going from `current` to `entry` would make it a copy of another place.
pub fn is_duplicate(db: State, place_id: Str, current: Entry?, entry: Entry) -> Bool {
  claim every id: Text {
    if id != place_id and db.places.row(id) is some(other) and are_twins(entry, other.entry) {
      result or (current is some(earlier) and are_twins(earlier, other.entry))
    }
  }

  // The other harm would be to keep a place out for one that's elsewhere, or never had its name.
  claim if result {
    any id: Text {
      id != place_id
        and db.places.row(id) is some(other)
        and records.is_filed_under(
          other.entry,
          records.town_key_of(entry),
          spelling.key_of(entry.name),
        )
        and (other.entry.kind, other.entry.province) == (entry.kind, entry.province)
    }
  }

  address = (records.town_key(entry), spelling.key(entry.name))
  prove every other: Entry {
    if are_twins(entry, other) {
      records.is_filed_under(other, address.0, address.1)
        and other.is_listed
        and is_located(other)
        and address.1 == spelling.key_of(other.name)
    }
  }

  for row in db.places.all_with_key(it => it.town_and_name, address) {
    other = row.value().entry

    // A copy that's there already can still be corrected, but not renamed into a closer one.
    was_so_already = current is some(earlier)
      and spelling.key(earlier.name) == address.1
      and is_same_place(earlier, other)
    if row.key() != place_id and is_same_place(entry, other) and not was_so_already { return true }
  }

  false
}

// The same, for one of several places that changed together. Two changes that would each make the
// copy alone mustn't excuse one another, as when both take away a landmark.
pub fn has_become_a_duplicate(before: State, after: State, place_id: Str) -> Bool {
  // If it passes, it was already the twin of each that it now has, and of what that one used to be
  // if it's the twin of that too.
  claim every id: Text {
    if not result and on_record.are_twins_in(after, place_id, id) {
      before.places.row(place_id) is some(was)
        and after.places.row(place_id) is some(now)
        and after.places.row(id) is some(other)
        and are_twins(was.entry, other.entry)
        and (if before.places.row(id) is some(other_was) and are_twins(now.entry, other_was.entry) {
          are_twins(was.entry, other_was.entry)
        })
    }
  }

  earlier = before.places.get(place_id)?.entry
  entry = after.places.get(place_id)?.entry else return false
  is_duplicate(after, place_id, none, entry)
    and (is_duplicate(after, place_id, earlier, entry)
      or is_duplicate(before, place_id, earlier, entry))
}

// Two entries with blanks may well be two places. To refuse one would hide it from lookups, and
// give its money to the other's office, so those are only the same if nothing at all differs.
fn is_same_place(entry: Entry, other: Entry) -> Bool {
  claim are_twins(entry, other)
    == (result
      and other.is_listed
      and is_located(other)
      and spelling.key_of(entry.name) == spelling.key_of(other.name))

  if not entry.is_listed { return false }
  landmarks_differ = entry.landmark is some(ours)
    and other.landmark is some(theirs)
    and spelling.key(ours) != spelling.key(theirs)

  entry == other
    or (is_located(entry)
      and (entry.kind, entry.province) == (other.kind, other.province)
      and records.town_key(entry) == records.town_key(other)
      and has_name(other.official_names(), entry.name)
      and not landmarks_differ)
}

fn is_located(entry: Entry) -> Bool {
  entry.province is not none and (entry.kind is :town or entry.town is not none)
}
