// Names to offer while a clerk types, and when what they typed matches nothing.
import server/backend { User }
import ../share/entries { Name }
import ../share/near_spellings { key_starts }
import ../share/spelling
import ./lead_ins
import ./lookup { Said }
import ./state { State }
import ./wording

pub data Suggestion { key name: Text, places: Int }

const max_suggestions = 8

// The whole names that go on from what's been typed, with those that find the most places first. If
// there are none, it may be misspelled.
export query list(user: User, db: State, typed: Said) -> List<Suggestion> {
  starts = Set.of(names_in(typed).flat_map(name => key_starts(name))).into_list()
  var names = Set<Name>()
  for start in starts {
    // A key has only letters and digits, which come before this sign.
    for row in db.places.all_by(it => it.name).from(start).before("{start}~") {
      names.extend(row.value().entry.all_names())
    }
  }

  var by_key = Map<Text, Suggestion>()
  for name in names {
    if not spelling.keys_in(name).any(key => starts.any(it => key.starts_with(it))) { continue }
    key = spelling.key(name)
    edit kept = by_key.get_or_insert(key, Suggestion { name, places: count(db, key) })
    if name.char_count() < kept.name.char_count() { kept.name = name }
  }

  if by_key.size == 0 { return respellings(user, db, typed) }
  var suggested = by_key.values().sorted_by(suggestion => -suggestion.places)
  suggested.truncate(max_suggestions)
  suggested
}

// A key that may have been meant. It has no slips if it only goes on from what was typed.
data Guess { key: Text, slips: Int, words_typed: Int, ids: Set<Text> }

fn Guess.finds_all_of(self, other: Guess) -> Bool { other.ids.all(id => @ids.has(id)) }

// The words that may have been meant, which needn't be any place's whole name. "Santa Crus" gives
// Santa Cruz, since offering Santa Cruz Sur would hide Santa Cruz Norte.
export query respellings(_: User, db: State, said: Said) -> List<Suggestion> {
  var taken = List<Guess>(), offered = List<Suggestion>()
  for guess in guesses(db, names_in(said)) {
    name = name_to_offer(db, guess, taken) else continue
    taken.push(guess)
    offered.push(Suggestion { name, places: guess.ids.size })
    if offered.size == max_suggestions { break }
  }

  offered
}

// Returns none if the guess isn't worth offering beside those that are already `taken`. One that
// finds no more than another does could hide a namesake, so it has to be closer to what was typed,
// and add no word to that. For "Poblacon 7", Poblacion 7 then follows Poblacion.
fn name_to_offer(db: State, guess: Guess, taken: [Guess]) -> Text? {
  wider = taken.filter(other => other.finds_all_of(guess))
  if wider.is_empty() { return wording.for_key(db, guess.key) }

  is_closer = wider.all(other => guess.slips < other.slips)
  if not is_closer { return none }
  name = try wording.for_key(db, guess.key)
  adds_a_word = spelling.words(name).size > guess.words_typed
  if adds_a_word { none } else { name }
}

// Those that find the most places come first.
fn guesses(db: State, typed_names: [Text]) -> List<Guess> {
  if typed_names.is_empty() { return [] }
  keys = all_keys(db)
  all = typed_names.flat_map(typed => {
    (typed_key, starts) = (spelling.key(typed), key_starts(typed))
    words_typed = spelling.words(typed).size
    keys.filter_map(key => {
      goes_on = starts.any(start => key.starts_with(start))
      slips = if goes_on { 0 } else { try near_spellings.slips(key, typed_key, typed_key.size) }
      ids = Set.of(db.places.all_with_key(it => it.name, key).keys())
      Guess { key, slips, words_typed, ids }
    })
  })

  all.sorted_by(guess => (-guess.ids.size, guess.slips, guess.key.size))
}

// A name ends at a comma, and may start after a lead-in. One letter is too little to go by.
fn names_in(typed: Str) -> List<Text> {
  texts = [Text(typed)] + lead_ins.splits(typed).map(split => copy split.rest)
  texts.map(text => Text(text.cut(',').0)).filter(name => key_starts(name)[0].size >= 2)
}

fn count(db: State, key: Str) -> Int { db.places.count_by(it => it.name, key) }

// This steps from each key to the next, past all the places that share it.
fn all_keys(db: State) -> List<Text> {
  var keys = List<Text>()
  var next = db.places.all_by(it => it.name).limit(1).map(row => row.walk_key())
  while next.pop() is some(key) {
    next = db.places.all_by(it => it.name).after(key).limit(1).map(row => row.walk_key())
    keys.push(key)
  }

  keys
}
