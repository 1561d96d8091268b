// What a sender said after a place's name, as in "Luna, Palo, Southern Leyte". Only a whole detail
// counts, since Southern Leyte isn't Leyte, and the Norte of Davao del Norte isn't San Isidro's.
import ../share/asking { Answer, Detail }
import ../share/entries { Entry }
import ../share/provinces { Province }
import ../share/spelling
import ./narrowing { Candidate, Question }

// These are offered and not applied, since "Quezon" may be a province or any of six towns.
pub fn mentioned(questions: [Question], words: [Text]) -> List<Answer> {
  if words.is_empty() { return [] }
  labels = questions.flat_map(question => question.choices.map(choice => copy choice.label))
  keys = terms(words, labels.map(label => spelling.key(label))).flat_map(term => {
    said = term.join("")
    [spelling.key(Province.named(said)?.label else said), said]
  })

  questions.flat_map(question => {
    named = question.choices.filter(choice => keys.has(spelling.key(choice.label)))
    named.map(choice => Answer { detail: question.detail, value: choice.label })
  })
}

// The words that aren't on the place's record. `name_key` is what it was found by.
pub fn stray_words(place: Candidate, entry: Entry, name_key: Str, words: [Text]) -> List<Text> {
  var known = Detail.all.flat_map(detail => place.facts(detail).map(fact => copy fact.key))
  known.extend(entry.all_names().map(name => spelling.key(name)))
  known.extend((entry.province?.all_names() else []).map(name => spelling.key(name)))
  known.push(entry.kind.name)

  // They may be the rest of its name, as in "Poblacion, Norte".
  for name in place.full_name {
    (before, after) = name.key.cut_text(name_key)
    known.extend([Text(before), Text(after else "")])
  }

  terms(words, known).filter(term => not known.has(term.join(""))).flat_map(term => copy term)
}

// Splits the words into the longest runs that spell one of these keys or a province. Any other word
// is a term by itself.
fn terms(words: [Text], keys: [Text]) -> List<List<Text>> {
  provinces = Province.all.flat_map(province => province.all_names())
  known = Set.of(keys + provinces.map(name => spelling.key(name)))
  var found = List<List<Text>>(), start = 0
  while start < words.size {
    var end: Int = words.size
    while end > start + 1 and not known.has(words[start..end].join("")) { end -= 1 }
    found.push(words[start..end])
    start = end
  }

  found
}
