// What a sender said after a place's name, as in "Luna, Palo, Southern Leyte". Only a whole detail
// counts, since Southern Leyte isn't Leyte, and the Norte of Davao del Norte isn't San Isidro's.
import ../share/asking { Answer, Detail }
import ../share/entries { Entry }
import ../share/provinces { Province }
import ../share/spelling { Word }
import ./candidates
import ./narrowing { Candidate, Question }
import ./readings { Reading }
import ./state { State }

// The answers that the sender may have given already. These are offered and not applied, since
// "Quezon" may be a province or any of six towns.
//
// The words after a name are only about the places that have it. So in "Zone 1, Palo", Palo may be
// the town of a Zone 1, but isn't offered as the full name of a Palo.
pub fn mentioned(
  questions: [Question],
  left: [Candidate],
  entries: Map<Text, Entry>,
  readings: [Reading],
) -> List<Answer> {
  var offered = Set<Answer>()
  for reading in readings {
    for answer in choices_named(questions, reading.extra_words) {
      key = spelling.key(answer.value else panic("each is a choice"))
      is_true_of_one =
        left.any(place => place.has(answer.detail, key) and reading.finds(entries[place.id]))

      if is_true_of_one { offered.add(answer) }
    }
  }

  offered.into_list()
}

fn choices_named(questions: [Question], words: [Word]) -> List<Answer> {
  if words.is_empty() { return [] }
  labels = questions.flat_map(question => question.choices.map(choice => copy choice.label))
  said = terms(words, labels.map(label => spelling.key(label)))
  towns = said.filter(term => is_a_town(term)).map(term => key_of(term))
  others = said.filter(term => not is_a_town(term)).flat_map(term => {
    key = key_of(term)
    if Province.named(key) is some(province) { [spelling.key(province.label), key] } else { [key] }
  })

  questions.flat_map(question => {
    named = question.choices.filter(choice => {
      key = spelling.key(choice.label)
      others.has(key) or (question.detail is :town and towns.has(key))
    })

    named.map(choice => Answer { detail: question.detail, value: choice.label })
  })
}

fn is_a_town(term: [Word]) -> Bool {
  term.first()?.is_after_city_of == true or term.last()?.is_before_city == true
}

// The words after the name that aren't on the record of a place that this reading finds.
pub fn stray_words(db: State, id: Str, entry: Entry, reading: Reading) -> List<Text> {
  name_key = reading.name_key
  place = candidates.candidate(db, id, entry, name_key)
  var known = Detail.all.flat_map(detail => place.facts(detail).map(fact => copy fact.key))
  known.extend(entry.all_names().map(name => spelling.key(name)))
  known.extend((entry.province?.all_names() else []).map(name => spelling.key(name)))
  known.push(entry.kind.name)

  // They may be the rest of its name, as in "Poblacion, Norte".
  for name in place.full_name {
    spelled = spelling.whole_keys(name.label).first_where(key => key.contains(name_key))
      else panic("a full name is one that the search found")
    (before, after) = spelled.cut_text(name_key)
    known.extend([Text(before), Text(after else "")])
  }

  strays = terms(reading.extra_words, known).filter(term => {
    not (if is_a_town(term) { place.has(:town, key_of(term)) } else { known.has(key_of(term)) })
  })

  strays.flat_map(term => term.map(word => quoted(word)))
}

fn quoted(word: Word) -> Text {
  text = word.as_written()
  if word.is_before_city { return "{text} city" }
  if word.is_after_city_of { "city of {text}" } else { Text(text) }
}

fn key_of(term: [Word]) -> Text { term.map(word => word.text[..]).join("") }

// This is the one city whose name starts with a province's, and goes on.
const cagayan_de_oro = spelling.key("Cagayan de Oro")

// Splits the words into the longest runs that spell one of these keys or a province. Any other word
// is a term by itself, apart from a "Bo." that starts another name.
fn terms(words: [Word], keys: [Text]) -> List<List<Word>> {
  provinces = Set.of(Province.all.flat_map(it => it.all_names()).map(name => spelling.key(name)))
  known = Set.of(keys + [copy cagayan_de_oro])
  var found = List<List<Word>>(), start = 0
  while start < words.size {
    var end: Int = words.size
    while end > start + 1 {
      key = key_of(words[start..end])
      spans_city = words[start..end - 1].any(word => word.is_before_city)
        or words[start + 1..end].any(word => word.is_after_city_of)
      if (if provinces.has(key) { not spans_city } else { known.has(key) }) { break }
      end -= 1
    }

    if end > start + 1 or not words[start].may_be_barrio { found.push(words[start..end]) }
    start = end
  }

  found
}
