// How names are compared. People write the same name in many ways, so "Brgy. Sto. Niño", "santo
// nino" and "Santo-Nino" all have one key.
import text_search
import ./numerals

// ## Words

// If it was written as a Roman numeral, `text` has its digits and `numeral` has its letters.
// `may_be_barrio` marks a "Bo" that means Barrio if a name starts there, unlike that of "Bo-ol".
// The last two mark the Quezon of "Quezon City" and "City of Quezon", since City doesn't count.
pub data Word {
  text: Text,
  numeral: Text? = none,
  may_be_barrio: Bool = false,
  is_before_city: Bool = false,
  is_after_city_of: Bool = false,
}

pub fn Word.as_written(self) -> Str {
  if @numeral is some(letters) { letters } else { @text }
}

// The words that count, in lower case and without accents, abbreviations or Roman numerals.
pub fn words(text: Str) -> List<Text> { texts(marked_words(text)) }

fn texts(all: [Word]) -> List<Text> { all.map(word => copy word.text) }

pub fn marked_words(text: Str) -> List<Word> {
  var all = all_words(text)
  if not all.all(word => is_filler(word.text)) { all.retain(word => not is_filler(word.text)) }
  all
}

// Its key can't tell, since Quezon City has the same one as Quezon.
pub fn is_a_city(text: Str) -> Bool {
  claim result == names_a_city(text)

  all_words(text).any(word => word.text == "city")
}

// Every word, even one that doesn't count, with each of the rules below applied to it.
fn all_words(text: Str) -> List<Word> {
  folded = text_search.fold(text)
  pieces = pieces_of(folded)
  name_start = start_of_name(pieces)
  List.filled_by(pieces.size, at => {
    piece = pieces[at]
    in_full = if at < name_start and piece.may_be_barrio() {
      "barrio"
    } else {
      spelled_out(piece.text)
    }

    digits = if is_a_joined_i(pieces, at) { none } else { numerals.in_digits(piece.text) }
    Word {
      numeral: if digits is none { none } else { Text(piece.text) },
      text: digits else Text(in_full),
      may_be_barrio: piece.may_be_barrio(),
      is_before_city: is_before_city(pieces, at),
      is_after_city_of: is_after_city_of(pieces, at),
    }
  })
}

// A run of letters and digits, and the gap between it and the next. The last one's gap is "".
data Piece { text: Str, gap: Str }

const word_bytes = ascii_set_where(c => c is 'a'..='z' | '0'..='9')

fn pieces_of(folded: Str) -> List<Piece> {
  var pieces = List<Piece>(), start = next_piece(folded, 0)
  while start < folded.size {
    end = folded.bytes.skip(start, word_bytes)
    next = next_piece(folded, end)
    pieces.push(Piece {
      text: folded[start..end],
      gap: if next < folded.size { folded[end..next] } else { "" },
    })

    start = next
  }

  pieces
}

// Where the first piece at or after `from` starts, or else the text's end.
fn next_piece(text: Str, from: Int) -> Int {
  if text.bytes[from..].find_in(word_bytes) is some(offset) { from + offset } else { text.size }
}

// Whether another piece follows it, with no comma between.
fn Piece.goes_on(self) -> Bool { not @gap.is_empty() and not @gap.has(',') }

// ## The rules for a word

table spelled_out(word: Str) -> Str {
  "sto"  => "santo"
  "sta"  => "santa"
  "sn"   => "san"
  "gen"  => "general"
  "pres" => "president"
  "pob"  => "poblacion"
  "mt"   => "mount"
  else   => word
}

// These say what sort of place it is, and people add them or leave them out as they like.
fn is_filler(word: Str) -> Bool {
  word is "barangay" | "brgy" | "bgy" | "barrio" | "sitio" | "city" | "municipality" | "of"
}

fn Piece.may_be_barrio(self) -> Bool {
  @text == "bo" and @goes_on() and (@gap[0] == '.' or @gap[0].is_space())
}

// "Bo." only means Barrio before this, as in "Brgy. Bo. Obrero" and not in "Tam Bo Norte".
fn start_of_name(pieces: [Piece]) -> Int {
  pieces.find_where(piece => not (is_filler(piece.text) or piece.may_be_barrio())) else pieces.size
}

// The i of Tab-i is a letter, and not a numeral.
fn is_a_joined_i(pieces: [Piece], at: Int) -> Bool {
  pieces[at].text == "i" and (pieces[at].gap == "-" or (at > 0 and pieces[at - 1].gap == "-"))
}

fn is_before_city(pieces: [Piece], at: Int) -> Bool {
  pieces[at..] is [piece, next, ..] and piece.goes_on() and next.text == "city"
}

fn is_after_city_of(pieces: [Piece], at: Int) -> Bool {
  pieces[..at] is [.., city, of] and city.text == "city" and of.text == "of" and of.goes_on()
}

// ## Keys

// A key has no spaces, since "Lapu-Lapu" is also written "Lapulapu".
pub fn key(text: Str) -> Text {
  claim result == key_of(text)

  words(text).join("")
}

fn without_initials(all: [Word]) -> List<Text> {
  claim result == shortened(all)

  if all.size < 3 { return texts(all) }
  last = all.size - 1
  middle = all[1..last].filter(it => it.as_written().size != 1 or it.as_written()[0].is_digit())
  texts(all[..1] + middle + all[last..])
}

// The words of the whole name, with its middle initials and then without them.
pub fn word_lists(text: Str) -> List<List<Text>> {
  all = marked_words(text)
  [texts(all), without_initials(all)]
}

pub fn whole_keys(text: Str) -> List<Text> { word_lists(text).map(all => all.join("")) }

// All the keys that find this name.
pub fn keys_in(text: Str) -> List<Text> {
  claim every wanted: Text { result.has(wanted) == has_run(text, wanted) }

  marked = marked_words(text)
  (all, fewer) = (texts(marked), without_initials(marked))
  if fewer == all { runs(all) } else { runs(all) + runs(fewer) }
}

// The key of each run of whole words.
fn runs(all: [Text]) -> List<Text> {
  claim every wanted: Text { result.has(wanted) == is_run_of(all, wanted) }

  var keys = List<Text>()
  for start in 0..all.size {
    invariant every wanted: Text {
      keys.has(wanted) == (any earlier in 0..start { has_run_from(all, earlier, all.size, wanted) })
    }

    spec before = keys
    for last in start..all.size {
      invariant every wanted: Text {
        keys.has(wanted) == (before.has(wanted) or has_run_from(all, start, last, wanted))
      }

      keys.push(all[start..last + 1].join(""))
    }
  }

  keys
}

// Whether the key is one of those that find this name.
pub fn finds(wanted: Str, text: Str) -> Bool {
  claim result == has_run(text, wanted)

  marked = marked_words(text)
  is_a_run(texts(marked), wanted) or is_a_run(without_initials(marked), wanted)
}

// Every lookup asks this of every waiting change, and a long name has hundreds of runs. Each is
// part of the whole, which is much quicker to look in.
fn is_a_run(all: [Text], wanted: Str) -> Bool {
  claim result == is_run_of(all, wanted)

  prove every start in 0..all.size {
    every last in start..all.size { all.join("").contains(all[start..last + 1].join("")) }
  } by {
    a_run_is_in_the_whole(all, start, last + 1)
  }

  all.join("").contains(wanted) and runs(all).has(wanted)
}

// ## What the claims mean

// Claims use these in place of `words` and `key`, which a proof doesn't know to return. So they
// hold however a text is split into words, and that's left to the tests.
pub spec fn words_of(text: Str) -> [Text] { words_if_any(text) else [] }

pub spec fn key_of(text: Str) -> [u8] {
  opaque

  words_of(text).join("")
}

fn words_if_any(text: Str) -> List<Text>? { words(text) }

pub spec fn names_a_city(text: Str) -> Bool {
  opaque

  (all_words_if_any(text) else []).any(word => word.text == "city")
}

fn all_words_if_any(text: Str) -> List<Word>? { all_words(text) }

spec fn marked_words_of(text: Str) -> [Word] { marked_words_if_any(text) else [] }

fn marked_words_if_any(text: Str) -> List<Word>? { marked_words(text) }

// A middle initial is a single letter that's neither the first word nor the last. It may be a
// numeral too, as in Pio V. Corpuz.
spec fn shortened(all: [Word]) -> [Text] {
  if all.size <= 2 { return all.map(word => word.text) }
  middle = all[1..all.size - 1].filter(word => {
    not (word.as_written().size == 1 and not word.as_written()[0].is_digit())
  })

  ([all[0]] + middle + [all[all.size - 1]]).map(word => word.text)
}

// Whether some of the text's words, whole and in a row, spell this key, with its middle initials or
// without them.
pub spec fn has_run(text: Str, key: [u8]) -> Bool {
  opaque

  is_run_of(words_of(text), key) or is_run_of(shortened(marked_words_of(text)), key)
}

spec fn is_run_of(all: [Text], key: [u8]) -> Bool {
  any start in 0..all.size { has_run_from(all, start, all.size, key) }
}

spec fn has_run_from(all: [Text], start: Int, limit: Int, key: [u8]) -> Bool {
  0 <= start
    and limit <= all.size
    and (any last in start..limit { all[start..last + 1].join("") == key })
}

// Whether the text has these very words in a row, with its middle initials or without them.
pub spec fn has_words(text: Str, typed: [Text]) -> Bool {
  opaque

  claim if result { typed.size > 0 }

  are_in_a_row(words_of(text), typed) or are_in_a_row(shortened(marked_words_of(text)), typed)
}

spec fn are_in_a_row(all: [Text], typed: [Text]) -> Bool {
  typed.size > 0
    and (any start in 0..=all.size - typed.size { all[start..start + typed.size] == typed })
}

// A name that has some words is found by the first few of them, or by all.
pub proof fn first_words_find(text: Str, typed: [Text], count: Int) {
  require has_words(text, typed) and 0 < count <= typed.size
  claim has_run(text, typed[..count].join(""))

  if are_in_a_row(words_of(text), typed) {
    first_words_are_a_run(words_of(text), typed, count)
  } else {
    first_words_are_a_run(shortened(marked_words_of(text)), typed, count)
  }
}

proof fn first_words_are_a_run(all: [Text], typed: [Text], count: Int) {
  require are_in_a_row(all, typed) and 0 < count <= typed.size
  claim is_run_of(all, typed[..count].join(""))

  prove every start in 0..=all.size - typed.size {
    if all[start..start + typed.size] == typed {
      all[start..start + count] == typed[..count]
        and has_run_from(all, start, all.size, typed[..count].join(""))
    }
  }
}

proof fn a_run_is_in_the_whole(all: [Text], start: Int, end: Int) {
  require 0 <= start <= end <= all.size
  claim all.join("").contains(all[start..end].join(""))

  (before, run) = (all[..start].join(""), all[start..end].join(""))
  prove all == all[..end] + all[end..]
  prove all[..end] == all[..start] + all[start..end]
  prove all.join("") == all[..end].join("") + all[end..].join("")
  prove all[..end].join("") == before + run
  prove all.join("")[before.size..before.size + run.size] == run
}
