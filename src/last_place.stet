// What a lookup gives once only one place remains: its office, and the cautions.
import ../share/asking { Answer }
import ../share/entries { Entry }
import ../share/office { Office }
import ./candidates
import ./matching
import ./narrowing { Candidate, Clue }
import ./readings { Reading }
import ./remarks
import ./state { State }
import ./summaries { Summary }
import ./waiting_changes

pub type Payout = at(Office) | closed(name: Text) | unknown

// The one place that remains, and any reasons for the clerk to read it back to the sender.
pub data Found {
  place: Summary,
  payout: Payout,
  unchecked: List<Answer>,  // The place has a blank for these.
  stray_words: List<Text>,  // The sender said these after its name, and they aren't on its record.
  doubtful_lead_in: Text?,  // This was passed over, but may be part of the village's name.
  has_waiting_change: Bool,
  may_return: List<Summary>,  // These were ruled out, but a waiting correction would leave each in.
}

pub fn Found.new(
  db: State,
  place: Candidate,
  entries: Map<Text, Entry>,
  readings: [Reading],
  answers: [Answer],
  clues: [Clue],
) -> Found {
  entry = entries[place.id]
  finding = readings.filter(it => it.finds(entry))

  // The last reading leaves out the most, so that a purok is never a stray word.
  last = finding.last() else panic("one of them found it")
  Found {
    place: Summary(place.id, entry),
    payout: payout(db, entry),
    unchecked: answers.filter(answer => answer.value is not none and place.is_blank(answer.detail)),
    stray_words: remarks.stray_words(db, place.id, entry, last),
    doubtful_lead_in: doubtful_lead_in(entry, finding),
    has_waiting_change: waiting_changes.has_any(db, place.id),
    may_return: waiting_changes.may_return(db, entries, place.id, readings, clues),
  }
}

fn payout(db: State, entry: Entry) -> Payout {
  claim (result is :at(_)) == (entry.office_id is some(id) and db.offices.row(id)?.is_open == true)
  claim if result is :at(given) { entry.office_id is some(id) and db.offices.row(id) == given }

  nearest = db.offices.get(entry.office_id else return :unknown) else return :unknown
  if nearest.is_open { :at(nearest) } else { :closed(nearest.name) }
}

// A sender who says "Zone 4, Palo" may mean a village called Zone 4 that isn't listed. `finding`
// has the readings that found the place, of which the first passed over the least.
fn doubtful_lead_in(entry: Entry, finding: [Reading]) -> Text? {
  lead_in = try finding[0].lead_in
  is_village_in_full =
    entry.kind is :village and finding.any(it => matching.is_named_in_full(entry, it.name_key))
  if lead_in.has_zone and not is_village_in_full { lead_in.text } else { none }
}
