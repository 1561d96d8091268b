// What a sender said after a place's name, as in "Luna, Palo, Southern Leyte". Only a whole detail
// counts, since Southern Leyte isn't Leyte, and the Norte of Davao del Norte isn't San Isidro's.
import ../share/asking { Answer, Detail }
import ../share/entries { Entry }
import ../share/provinces { Province }
import ../share/spelling { Word }
import ./narrowing { Candidate, Question }

// These are offered and not applied, since "Quezon" may be a province or any of six towns.
pub fn mentioned(questions: [Question], words: [Word]) -> List<Answer> {
  if words.is_empty() { return [] }
  labels = questions.flat_map(question => question.choices.map(choice => copy choice.label))
  keys = terms(words, labels.map(label => spelling.key(label))).flat_map(term => {
    said = key_of(term)
    [spelling.key(Province.named(said)?.label else said), said]
  })

  questions.flat_map(question => {
    named = question.choices.filter(choice => keys.has(spelling.key(choice.label)))
    named.map(choice => Answer { detail: question.detail, value: choice.label })
  })
}

// The words that aren't on the place's record. `name_key` is what it was found by.
pub fn stray_words(place: Candidate, entry: Entry, name_key: Str, words: [Word]) -> List<Text> {
  var known = Detail.all.flat_map(detail => place.facts(detail).map(fact => copy fact.key))
  known.extend(entry.all_names().map(name => spelling.key(name)))
  known.extend((entry.province?.all_names() else []).map(name => spelling.key(name)))
  known.push(entry.kind.name)

  // They may be the rest of its name, as in "Poblacion, Norte".
  for name in place.full_name {
    spelled = spelling.whole_keys(name.label).first_where(key => key.contains(name_key))
      else panic("a full name is one that the search found")
    (before, after) = spelled.cut_text(name_key)
    known.extend([Text(before), Text(after else "")])
  }

  strays = terms(words, known).filter(term => not known.has(key_of(term)))
  strays.flat_map(term => term.map(word => copy word.text))
}

fn key_of(term: [Word]) -> Text { term.map(word => word.text[..]).join("") }

// Splits the words into the longest runs that spell one of these keys or a province. Any other word
// is a term by itself, apart from a "Bo." that starts another name.
fn terms(words: [Word], keys: [Text]) -> List<List<Word>> {
  provinces = Province.all.flat_map(province => province.all_names())
  known = Set.of(keys + provinces.map(name => spelling.key(name)))
  texts = words.map(word => word.text[..])
  var found = List<List<Word>>(), start = 0
  while start < words.size {
    var end: Int = words.size
    while end > start + 1 and not known.has(texts[start..end].join("")) { end -= 1 }
    if end > start + 1 or not words[start].may_be_barrio { found.push(words[start..end]) }
    start = end
  }

  found
}
