// Turns a key back into words that a clerk can be offered.
import text_search
import unicode
import ../share/numerals
import ../share/spelling
import ./lead_ins
import ./state { State }

// What to type in order to search for just this key. That's how a place's record has it, unless
// plain words would find more: "Zone 1 Poblacion" also finds every Poblacion, since it starts with
// a lead-in, and "Zone I (Pob.)" doesn't.
pub fn for_key(db: State, key: Str) -> Text? {
  recorded = try as_recorded(db, key)
  plain = spelling.words(recorded).map(word => capitalized(word)).join(" ")
  has_more_lead_ins = lead_ins.splits(plain).size > lead_ins.splits(recorded).size
  if has_more_lead_ins and spelling.key(plain) == key { plain } else { recorded }
}

// A whole name if one has this key, or else part of one. It has no comma, which would end the name.
fn as_recorded(db: State, key: Str) -> Text? {
  places = db.places.all_with_key(it => it.name, key).values()
  names = Set.of(places.flat_map(place => place.entry.all_names())).into_list()
  whole = names.filter(name => spelling.key(name) == key and not name.has(','))
  if whole.min_by(name => name.char_count()) is some(name) { return Text(name) }
  for name in names {
    if excerpt(name, key) is some(part) { return part }
  }

  none
}

// The words of a name that spell this key, written so that they have that key by themselves. The i
// of Tab-i can't be.
fn excerpt(name: Str, wanted: Str) -> Text? {
  for all in spelling.word_lists(name) {
    for start in 0..all.size {
      for end in start + 1..=all.size {
        if all[start..end].join("") != wanted { continue }
        spaced = all[start..end].map(word => written_in(name, word)).join(" ")
        return [spaced, capitalized(wanted)].first_where(text => spelling.key(text) == wanted)
      }
    }
  }

  none
}

// A word as the name has it, with its accents or as a numeral, unless that's a short form.
fn written_in(name: Str, word: Str) -> Text {
  for piece in unicode.split_where(name, c => not unicode.is_word_char(c)) {
    folded = text_search.fold(piece)
    if folded == word or numerals.in_digits(folded) == word { return Text(piece) }
  }

  capitalized(word)
}

fn capitalized(word: Str) -> Text { word[..1].upper_ascii() + word[1..] }
