// The lemmas that take what's proved of candidates, in narrowing.stet, to the saved places.
part of lookup

proof fn leaves_the_right_places(
  db: State,
  name_keys: [Text],
  matches: [Candidate],
  answers: [Answer],
  clues: [Clue],
  left: [Candidate],
) {
  require every place in matches { matching.is_faithful(db, place, name_keys) }
  require every id: Text {
    matches.map(it => it.id).has(id) == on_record.remains(db, id, name_keys, [])
  }

  require matches.map(it => it.id).all_distinct(id => id)
  require clues.size == answers.size
    and (every i in 0..clues.size { stands_for(clues[i], answers[i]) })
  require left == matches.filter(place => not clues.any(clue => narrowing.rules_out(clue, place)))
  claim every id: Text {
    left.map(it => it.id).has(id) == on_record.remains(db, id, name_keys, answers)
  }

  claim left.map(it => it.id).all_distinct(id => id)

  prove every place in matches {
    clues.any(clue => narrowing.rules_out(clue, place))
      != on_record.remains(db, place.id, name_keys, answers)
  }
}

proof fn counts_agree(db: State, name_keys: [Text], left: [Candidate], ids: [Text]) {
  require every place in left { matching.is_faithful(db, place, name_keys) }
  require is_permutation(ids, left.map(it => it.id))
  claim every detail: Detail {
    every count: Int {
      on_record.may_leave(db, ids, name_keys, detail, count)
        == narrowing.may_leave(left, detail, count)
    }
  }

  prove every detail: Detail {
    every key: Text {
      on_record.left_by(db, ids, name_keys, detail, key) == narrowing.left_by(left, detail, key)
    }
  }
}
