// Finding the place that a sender means. Nothing is saved: the page sends what was said and each
// answer so far, so a lookup always goes by the directory as it is now.
part lookup_proofs

import calls
import server/backend { User }
import ../share/asking { Answer, Detail }
import ../share/entries { Entry }
import ../share/spelling
import ./candidates
import ./last_place { Found }
import ./lead_ins
import ./narrowing { Candidate, Clue, Question }
import ./on_record { may_leave }
import ./readings { entries_found_by, keys_of, parse, passed_over, readings_of }
import ./remarks
import ./state { State }
import ./summaries { Summary }
import ./waiting_changes

pub type Said = Text where it.char_count() <= 200, "That's too long for the name of a place."

// An answer, and how many places were left after it.
pub data Step { answer: Answer, left: Int }

pub data Lookup {
  said: Said,
  passed_over: Text?,  // a lead-in, as it was typed
  matched: Int,
  steps: List<Step>,
  places: List<Summary>,      // those that remain
  questions: List<Question>,  // The first is the one to ask.
  mentioned: List<Answer>,    // The sender may have given these already, along with the name.
  waiting_namesakes: Int,     // changes that would add a match, if they were approved
  found: Found?,
}

spec fn Lookup.ids(self) -> [Text] { @places.map(place => place.id) }
spec fn Lookup.worst_case(self) -> Int { @questions.first()?.worst_case else @places.size }

export query find(_: User, db: State, said: Said, answers: List<Answer>) -> Lookup {
  spec searched = keys_of(readings_of(db, said))
  claim fails == (answers.size > Detail.all.size)

  // It lists each place that has the name and that no answer rules out, once, and no other.
  claim if succeeds {
    every id: Text {
      result.ids().has(id) == on_record.remains(db, id, searched, answers)
    }
  }

  claim if succeeds { result.ids().all_distinct(id => id) }

  // The harm would be to lose the place that the sender means, or to settle on another. That can't
  // happen if it has the words that they said, and each answer is true of it or meets a blank.
  // `lead_ins_lose_no_place` carries this over to words that follow a lead-in.
  claim every id: Text {
    if succeeds and on_record.may_be_meant(db, id, said, parse(db, said).name_key, answers) {
      result.ids().has(id) and (if result.found is some(one) { one.place.id == id })
    }
  }

  // Each question is still open, and its worst case is the most that any answer would leave.
  claim if succeeds {
    every offered in result.questions {
      not answers.any(answer => answer.detail == offered.detail)
        and may_leave(db, result.ids(), searched, offered.detail, offered.worst_case)
        and not may_leave(db, result.ids(), searched, offered.detail, offered.worst_case + 1)
    }
  }

  // No open question does better than the first, or than asking nothing if none is offered.
  claim every detail: Detail {
    if succeeds and not answers.any(answer => answer.detail == detail) {
      may_leave(db, result.ids(), searched, detail, result.worst_case())
    }
  }

  claim if succeeds { (result.found is not none) == (result.places.size == 1) }
  claim if succeeds and result.found is some(one) { one.place.id == result.places[0].id }

  // The harm would be to send the money to another place's office, or to one that has closed.
  claim if succeeds and result.found is some(one) and one.payout is :at(given) {
    db.places.row(one.place.id)?.entry.office_id is some(office_id)
      and db.offices.row(office_id) == given
      and given.is_open
  }

  // If that place has an office that's open, it is given.
  claim if succeeds
      and result.found is some(one)
      and db.places.row(one.place.id)?.entry.office_id is some(office_id) {
    (one.payout is :at(_)) == (db.offices.row(office_id)?.is_open == true)
  }

  if answers.size > Detail.all.size { fail calls.invalid("There aren't that many questions.") }
  readings = readings_of(db, said)
  entries = entries_found_by(db, readings)
  matches = candidates.for_each(db, entries, readings)
  clues = answers.map(clue)
  left = narrowing.remaining(matches, clues)
  questions = narrowing.questions(left, clues)
  places = listing(left, entries)
  spec name_keys = keys_of(readings)
  proof leaves_the_right_places(db, name_keys, matches, answers, clues, left)
  proof the_meant_place_remains(db, said, parse(db, said).name_key, name_keys, answers)
  proof counts_agree(db, name_keys, left, places.map(place => place.id))
  prove places.size == left.size
  prove if left.size == 1 { places[0].id == left[0].id }
  prove every id: Text {
    places.map(it => it.id).has(id) == left.map(it => it.id).has(id)
  }

  prove every detail: Detail {
    narrowing.is_asked(detail, clues) == answers.any(answer => answer.detail == detail)
  }

  Lookup {
    said,
    passed_over: passed_over(db, readings),
    matched: matches.size,
    steps: List.filled_by(answers.size, i => Step {
      answer: answers[i],
      left: narrowing.remaining(matches, clues[..i + 1]).size,
    }),
    places,
    mentioned: remarks.mentioned(questions, left, entries, readings),
    questions,
    waiting_namesakes: waiting_changes.count_namesakes(db, entries, readings),
    found: if left is [only] { Found(db, only, entries, readings, answers, clues) } else { none },
  }
}

fn clue(answer: Answer) -> Clue {
  claim stands_for(result, answer)

  value = answer.value else return Clue { detail: answer.detail, key: none }
  key = spelling.key(value)
  says_nothing = key.is_empty() or (answer.detail is :province and spelling.is_a_city(value))
  Clue { detail: answer.detail, key: if says_nothing { none } else { key } }
}

spec fn stands_for(clue: Clue, answer: Answer) -> Bool {
  if clue.detail != answer.detail { return false }
  if answer.value is some(value)
      and spelling.key_of(value).size > 0
      and not on_record.is_a_city_for_a_province(answer) {
    clue.key is some(key) and key == spelling.key_of(value)
  } else {
    clue.key is none
  }
}

fn listing(left: [Candidate], entries: Map<Text, Entry>) -> List<Summary> {
  claim is_permutation(result.map(it => it.id), left.map(it => it.id))

  unsorted = left.map(place => Summary(place.id, entries[place.id]))
  prove unsorted.map(it => it.id) == left.map(it => it.id)
  summaries.in_order(unsorted)
}
