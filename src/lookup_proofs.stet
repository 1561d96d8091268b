// The lemmas that take what's proved of candidates, in narrowing.stet, to the saved places,
// and the proof that compares two lookups. Nothing calls that.
part of lookup

proof fn leaves_the_right_places(
  db: State,
  name_keys: [Text],
  matches: [Candidate],
  answers: [Answer],
  clues: [Clue],
  left: [Candidate],
) {
  require every place in matches { candidates.is_faithful(db, place, name_keys) }
  require every id: Text {
    matches.map(it => it.id).has(id) == on_record.remains(db, id, name_keys, [])
  }

  require matches.map(it => it.id).all_distinct(id => id)
  require clues.size == answers.size
    and (every i in 0..clues.size { stands_for(clues[i], answers[i]) })
  require left == matches.filter(place => not clues.any(clue => narrowing.rules_out(clue, place)))
  claim every id: Text {
    left.map(it => it.id).has(id) == on_record.remains(db, id, name_keys, answers)
  }

  claim left.map(it => it.id).all_distinct(id => id)

  prove every place in matches {
    clues.any(clue => narrowing.rules_out(clue, place))
      != on_record.remains(db, place.id, name_keys, answers)
  }
}

proof fn counts_agree(db: State, name_keys: [Text], left: [Candidate], ids: [Text]) {
  require every place in left { candidates.is_faithful(db, place, name_keys) }
  require is_permutation(ids, left.map(it => it.id))
  claim every detail: Detail {
    every count: Int {
      on_record.may_leave(db, ids, name_keys, detail, count)
        == narrowing.may_leave(left, detail, count)
    }
  }

  prove every detail: Detail {
    every key: Text {
      on_record.left_by(db, ids, name_keys, detail, key) == narrowing.left_by(left, detail, key)
    }
  }
}

// The place that the sender means remains, whichever other names are searched for too.
proof fn the_meant_place_remains(
  db: State,
  said: Str,
  name_key: Str,
  name_keys: [Text],
  answers: [Answer],
) {
  require name_keys.size > 0 and name_keys[0] == name_key
  require every id: Text {
    if db.places.row(id) is some(place) and place.entry.has_words(spelling.words_of(said)) {
      place.entry.is_found_by(name_key)
    }
  }

  claim every id: Text {
    if on_record.may_be_meant(db, id, said, name_key, answers) {
      on_record.remains(db, id, name_keys, answers)
    }
  }
}

proof fn fewer_keys_leave_no_more(db: State, fewer: [Text], all: [Text], answers: [Answer]) {
  require every key in fewer { all.has(key) }
  claim every id: Text {
    if on_record.remains(db, id, fewer, answers) { on_record.remains(db, id, all, answers) }
  }
}

// Whatever `rest` lists by itself is listed after any lead-ins too, with the same answers, and no
// other place is settled on.
pub fn lead_ins_lose_no_place(
  user: User,
  db: State,
  said: Said,
  rest: Said,
  answers: List<Answer>,
) -> ProofOnly<Bool> fails nothing {
  claim result

  splits = lead_ins.splits(said)
  if not splits.any(split => split.rest == rest) { return proof_only(true) }
  alone = find(user, db, rest, answers) catch _ { return proof_only(true) }
  after_lead_ins = find(user, db, said, answers) catch _ { return proof_only(false) }

  (fewer, all) = (readings_of(db, rest), readings_of(db, said))
  inner = lead_ins.splits(rest)
  prove every split in inner { splits.any(it => it.rest == split.rest) }
  prove every reading in fewer { all.any(it => it.name_key == reading.name_key) }
  proof fewer_keys_leave_no_more(db, keys_of(fewer), keys_of(all), answers)
  proof_only(
    every id in alone.ids() {
      after_lead_ins.ids().has(id) and (if after_lead_ins.found is some(one) { one.place.id == id })
    }
  )
}
