// Narrows the places that match a name, and finds what's best to ask next. These are pure functions
// on keys (share/spelling.stet), and know nothing of the store.
import ../share/asking { Detail }

// One answer that would be true of a place.
pub data Fact { key: Text, label: Text }

// A place that a sender may mean. A detail that has no facts is blank, and one can have several, as
// a town does that has been renamed.
pub data Candidate {
  id: Text,
  province: List<Fact> = [],
  town: List<Fact> = [],
  islands: List<Fact> = [],
  full_name: List<Fact> = [],
  kind: List<Fact> = [],
  landmark: List<Fact> = [],
  nickname: List<Fact> = [],
}

// What the sender said about one detail. `key` is none if they don't know.
pub data Clue { detail: Detail, key: Text? }

// An answer that's on record, and how many places it would leave.
pub data Choice { label: Text, left: Int }

// `blanks` is how many places every answer leaves, and `worst_case` is the most that any does.
pub data Question { key detail: Detail, choices: List<Choice>, blanks: Int, worst_case: Int }

pub fn Candidate.facts(self, detail: Detail) -> [Fact] {
  match detail {
    :province => @province
    :town => @town
    :islands => @islands
    :full_name => @full_name
    :kind => @kind
    :landmark => @landmark
    :nickname => @nickname
  }
}

pub fn Candidate.is_blank(self, detail: Detail) -> Bool { @facts(detail).is_empty() }

pub fn Candidate.has(self, detail: Detail, key: Str) -> Bool {
  @facts(detail).any(fact => fact.key == key)
}

fn Candidate.fits(self, detail: Detail, key: Str) -> Bool { @is_blank(detail) or @has(detail, key) }

// ## What remains

// The rule in the brief's own terms, apart from the code that it checks.
pub spec fn rules_out(clue: Clue, place: Candidate) -> Bool {
  clue.key is some(said)
    and place.facts(clue.detail).size > 0
    and (every fact in place.facts(clue.detail) { fact.key != said })
}

pub fn remaining(matches: [Candidate], clues: [Clue]) -> List<Candidate> {
  claim result == matches.filter(place => not clues.any(clue => rules_out(clue, place)))

  // The harm would be to lose the place that the sender means. That can't happen while each of
  // their answers is true of it, or is about something that the directory doesn't know.
  claim every meant in matches {
    if (every clue in clues {
      clue.key is none
        or meant.is_blank(clue.detail)
        or (any fact in meant.facts(clue.detail) { fact.key == clue.key })
    }) {
      result.has(meant)
    }
  }

  matches.filter(place => clues.all(clue => place.survives(clue)))
}

fn Candidate.survives(self, clue: Clue) -> Bool {
  claim result == not rules_out(clue, self)

  @fits(clue.detail, clue.key else return true)
}

// One place that's been found in two ways, which an answer only rules out if it does so in both.
pub fn either(take a: Candidate, b: Candidate) -> Candidate {
  claim result.id == a.id
  claim every detail: Detail {
    result.is_blank(detail) == (a.is_blank(detail) or b.is_blank(detail))
  }

  claim every clue: Clue {
    rules_out(clue, result) == (rules_out(clue, a) and rules_out(clue, b))
  }

  Candidate {
    id: a.id,
    province: pooled(a.province, b.province),
    town: pooled(a.town, b.town),
    islands: pooled(a.islands, b.islands),
    full_name: pooled(a.full_name, b.full_name),
    kind: pooled(a.kind, b.kind),
    landmark: pooled(a.landmark, b.landmark),
    nickname: pooled(a.nickname, b.nickname),
  }
}

fn pooled(a: [Fact], b: [Fact]) -> List<Fact> {
  if a.is_empty() or b.is_empty() { [] } else { a + b }
}

// ## What to ask

// The questions that could narrow these places, with the best one first.
pub fn questions(places: [Candidate], clues: [Clue]) -> List<Question> {
  claim every offered in result {
    offered == question(places, offered.detail) and not is_asked(offered.detail, clues)
  }

  // No question that's still open has a smaller worst case than the one that's suggested. If none
  // is suggested, then no question is sure to rule anything out.
  claim every detail: Detail {
    is_asked(detail, clues)
      or (result.first()?.worst_case else places.size) <= question(places, detail).worst_case
  }

  // The same two, in terms of what an answer could leave.
  claim every offered in result {
    may_leave(places, offered.detail, offered.worst_case)
      and not may_leave(places, offered.detail, offered.worst_case + 1)
  }

  claim every detail: Detail {
    is_asked(detail, clues)
      or may_leave(places, detail, result.first()?.worst_case else places.size)
  } by {
    // The answer that gives its own worst case leaves at least that many.
    prove may_leave(places, detail, question(places, detail).worst_case)
  }

  var useful = List<Question>()
  for at, detail in Detail.all {
    invariant every offered in useful {
      offered == question(places, offered.detail) and not is_asked(offered.detail, clues)
    }

    invariant every done in Detail.all[..at] {
      is_asked(done, clues)
        or not question(places, done).can_narrow(places.size)
        or useful.has(question(places, done))
    }

    if is_asked(detail, clues) { continue }
    possible = question(places, detail)
    if possible.can_narrow(places.size) { useful.push(possible) }
  }

  useful.sort_by(possible => possible.worst_case)
  useful
}

pub fn is_asked(detail: Detail, clues: [Clue]) -> Bool { clues.any(clue => clue.detail == detail) }

// Whether it's sure to leave fewer than `count` places, or at least may, without leaving none.
fn Question.can_narrow(self, count: Int) -> Bool {
  @worst_case < count
    or @choices.any(choice => choice.left < count)
    or (@detail.takes_other and 0 < @blanks < count)
}

fn question(places: [Candidate], detail: Detail) -> Question {
  // Whatever the sender answers, it leaves no more than the worst case, and some answer leaves that
  // many.
  claim every said: Text { left_by(places, detail, said) <= result.worst_case }
  claim any said: Text { left_by(places, detail, said) == result.worst_case }
  claim every count: Int {
    may_leave(places, detail, count) == (count <= result.worst_case)
  }

  claim result.detail == detail
  claim result.worst_case <= places.size

  blanks = places.count(place => place.is_blank(detail))
  found = tallies(places, detail)

  // An answer leaves the places that have it, and all of those with a blank.
  prove every said: Text {
    left_by(places, detail, said) == count_of(found, said) + blanks
  }

  (_commonest, largest) = most_common(found)

  choices = found.map((_, tally) => Choice { label: tally.label, left: tally.count + blanks })
  Question { detail, choices, blanks, worst_case: largest + blanks }
}

// Whether some answer would leave at least `count` of the places.
pub spec fn may_leave(places: [Candidate], detail: Detail, count: Int) -> Bool {
  opaque

  any said: Text { left_by(places, detail, said) >= count }
}

pub spec fn left_by(places: [Candidate], detail: Detail, said: Text) -> Int {
  places.count(place => not rules_out(Clue { detail, key: said }, place))
}

data Tally { label: Text, count: Size = 0 }

fn count_of(found: Map<Text, Tally>, key: Str) -> Size { found.get(key)?.count else 0 }

// How many places have each key. Thousands of them are called Poblacion, so this takes one pass.
fn tallies(places: [Candidate], detail: Detail) -> Map<Text, Tally> {
  claim every key: Text {
    count_of(result, key) == places.count(place => place.has(detail, key))
  }

  var found = Map<Text, Tally>()
  for at, place in places {
    invariant every key: Text {
      count_of(found, key) == places[..at].count(earlier => earlier.has(detail, key))
    }

    count_once(edit found, place.facts(detail))
  }

  found
}

// A place counts once for a key, even if two of its names have it.
fn count_once(edit found: Map<Text, Tally>, facts: [Fact]) {
  claim every key: Text {
    count_of(found, key)
      == count_of(old found, key) + (if facts.any(it => it.key == key) { 1 } else { 0 })
  }

  for at, fact in facts {
    if facts[..at].any(it => it.key == fact.key) { continue }
    found.get_or_insert(fact.key, Tally { label: fact.label }).count += 1
  }
}

// Returns a key that has the highest count, and that count.
fn most_common(found: Map<Text, Tally>) -> (Text, Size) {
  claim count_of(found, result.0) == result.1
  claim every key: Text { count_of(found, key) <= result.1 }

  key = found.keys().max_by(key => count_of(found, key)) else ""
  (copy key, count_of(found, key))
}

// Whether there's a question that's sure to rule out one of these two, whichever the sender means.
pub fn can_tell_apart(a: Candidate, b: Candidate) -> Bool {
  Detail.all.any(detail => {
    not a.is_blank(detail)
      and not b.is_blank(detail)
      and not a.facts(detail).any(fact => b.has(detail, fact.key))
  })
}
