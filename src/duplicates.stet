// The rule that no place is listed twice, since a lookup could never narrow the two to one.
//
// An entry is a *duplicate* of a listed place if `is_duplicate_of` says so, and no change may make
// one. The claims use the narrower term *twins* (on_record.stet), for two that have one present
// name and no blank in their address. So twins are always duplicates. An entry with another's old
// name, or one that's just like another with a blank, is a duplicate too, but that's only tested.
import calls
import ../share/entries { Entry, has_name }
import ../share/spelling
import ./on_record { are_twins }
import ./records
import ./state { State }

pub fn check_is_no_duplicate(db: State, place_id: Str, current: Entry?, entry: Entry) {
  if would_become_a_duplicate(db, place_id, current, entry) {
    fail calls.invalid(
      "That place is already in the directory. If this is another one, give each a landmark."
    )
  }
}

// Whether going from `current` to `entry` would make it a duplicate of another place.
pub fn would_become_a_duplicate(db: State, place_id: Str, current: Entry?, entry: Entry) -> Bool {
  claim every id: Text {
    if id != place_id and db.places.row(id) is some(other) and are_twins(entry, other.entry) {
      result or (current is some(earlier) and are_twins(earlier, other.entry))
    }
  }

  // The other harm would be to keep a place out for one that's elsewhere, or never had its name.
  claim if result {
    any id: Text {
      id != place_id
        and db.places.row(id) is some(other)
        and records.is_filed_under(
          other.entry,
          records.town_key_of(entry),
          spelling.key_of(entry.name),
        )
        and (other.entry.kind, other.entry.province) == (entry.kind, entry.province)
    }
  }

  address = (records.town_key(entry), spelling.key(entry.name))
  prove every other: Entry {
    if are_twins(entry, other) {
      records.is_filed_under(other, address.0, address.1)
        and other.is_listed
        and is_located(other)
        and address.1 == spelling.key_of(other.name)
    }
  }

  for row in db.places.all_with_key(it => it.town_and_name, address) {
    other = row.value().entry

    // A duplicate that's saved already can still be corrected, but not renamed into a closer one.
    was_so_already = current is some(earlier)
      and spelling.key(earlier.name) == address.1
      and is_duplicate_of(earlier, other)
    if row.key() != place_id and is_duplicate_of(entry, other) and not was_so_already {
      return true
    }
  }

  false
}

// The same, for one of several places that changed together. Two changes that would each make the
// duplicate alone mustn't excuse one another, as when both take away a landmark.
pub fn has_become_a_duplicate(before: State, after: State, place_id: Str) -> Bool {
  // If it passes, it was already the twin of each that it now has, and of what that one used to be
  // if it's the twin of that too.
  claim every id: Text {
    if not result and on_record.are_twins_in(after, place_id, id) {
      before.places.row(place_id) is some(was)
        and after.places.row(place_id) is some(now)
        and after.places.row(id) is some(other)
        and are_twins(was.entry, other.entry)
        and (if before.places.row(id) is some(other_was) and are_twins(now.entry, other_was.entry) {
          are_twins(was.entry, other_was.entry)
        })
    }
  }

  earlier = before.places.get(place_id)?.entry
  entry = after.places.get(place_id)?.entry else return false
  would_become_a_duplicate(after, place_id, none, entry)
    and (would_become_a_duplicate(after, place_id, earlier, entry)
      or would_become_a_duplicate(before, place_id, earlier, entry))
}

// Two entries with blanks may well be two places. To refuse one would hide it from lookups, and
// give its money to the other's office, so one is only a duplicate if nothing at all differs.
fn is_duplicate_of(entry: Entry, other: Entry) -> Bool {
  claim are_twins(entry, other)
    == (result
      and other.is_listed
      and is_located(other)
      and spelling.key_of(entry.name) == spelling.key_of(other.name))

  if not entry.is_listed { return false }
  landmarks_differ = entry.landmark is some(ours)
    and other.landmark is some(theirs)
    and spelling.key(ours) != spelling.key(theirs)

  entry == other
    or (is_located(entry)
      and (entry.kind, entry.province) == (other.kind, other.province)
      and records.town_key(entry) == records.town_key(other)
      and has_name(other.official_names(), entry.name)
      and not landmarks_differ)
}

fn is_located(entry: Entry) -> Bool {
  entry.province is not none and (entry.kind is :town or entry.town is not none)
}
