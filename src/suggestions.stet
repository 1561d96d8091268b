// Names to offer while a clerk types, and when what they typed matches nothing.
import server/backend { User }
import ../share/spelling
import ./lead_ins
import ./lookup { Said }
import ./state { State }

pub data Suggestion { key name: Text, places: Int }

const max_suggestions = 8

// The names that the most places share come first. If no name goes on from what's been typed, this
// gives those that are spelled much like it. A name may also start after a lead-in.
export query list(_: User, db: State, typed: Said) -> List<Suggestion> {
  texts = [Text(typed)] + lead_ins.splits(typed).map(split => copy split.rest)
  typed_keys = texts
    .map(text => spelling.key_starts(text.cut(',').0))
    .filter(starts => starts[0].size >= 2)
    .flat_map(starts => copy starts)
  if typed_keys.is_empty() { return [] }

  var keys = typed_keys.flat_map(typed_key => keys_starting_with(db, typed_key))
  if keys.is_empty() {
    keys =
      keys_starting_with(db, "").filter(key => typed_keys.any(it => spelling.is_close(key, it)))
  }

  keys.sort_by(key => -count(db, key))

  var names = Map<Text, Suggestion>()
  for key in keys {
    name = a_name_with(db, key)
    name_key = spelling.key(name)
    names[name_key] = Suggestion { name, places: count(db, name_key) }
    if names.size == max_suggestions { break }
  }

  names.values().sorted_by(suggestion => -suggestion.places)
}

fn count(db: State, key: Str) -> Int { db.places.count_by(it => it.name, key) }

// This steps from each key to the next, past all the places that share it.
fn keys_starting_with(db: State, prefix: Str) -> List<Text> {
  var keys = List<Text>()
  var next = db.places.all_by(it => it.name).from(prefix).limit(1).map(row => row.walk_key())
  while next.pop() is some(key) and key.starts_with(prefix) {
    next = db.places.all_by(it => it.name).after(key).limit(1).map(row => row.walk_key())
    keys.push(key)
  }

  keys
}

// The shortest name that the key finds, among the first few places.
fn a_name_with(db: State, key: Str) -> Text {
  places = db.places.all_with_key(it => it.name, key).limit(20).values()
  names = places
    .flat_map(place => place.entry.all_names())
    .filter(name => spelling.keys_in(name).has(key))
  Text(
    names.min_by(name => name.char_count()) else panic("a key comes from one of a place's names")
  )
}
