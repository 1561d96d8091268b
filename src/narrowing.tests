fn facts(labels: Str) -> List<Fact> {
  labels.words().list().map(label => Fact { key: label, label })
}

fn village(id: Str, province: Str, town: Str, landmark: Str = "") -> Candidate {
  Candidate { id, province: facts(province), town: facts(town), landmark: facts(landmark) }
}

fn ranking(places: [Candidate], clues: [Clue] = []) -> List<(Detail, Int)> {
  questions(places, clues).map(it => (it.detail, it.worst_case))
}

test "neither a blank nor a sender who doesn't know rules a place out" {
  places = [village("1", "leyte", "palo"), village("2", "leyte", ""), village("3", "cebu", "bogo")]
  expect remaining(places, [Clue { detail: :town, key: "palo" }]).map(it => it.id) == ["1", "2"]
  expect remaining(places, [Clue { detail: :town, key: "other" }]).map(it => it.id) == ["2"]
  expect remaining(places, [Clue { detail: :town, key: none }]).size == 3
}

test "blanks count against a question, even if its recorded answers are all different" {
  places = [
    village("1", "leyte", "palo"),
    village("2", "leyte", ""),
    village("3", "cebu", ""),
    village("4", "cebu", "bogo"),
  ]

  expect ranking(places) == [(:province, 2), (:town, 3)]
}

test "the worst case decides, and not the number of answers" {
  places = [
    village("1", "leyte", "palo"),
    village("2", "leyte", "palo"),
    village("3", "leyte", "roxas"),
    village("4", "cebu", "roxas"),
    village("5", "bohol", "pilar"),
    village("6", "abra", "pilar"),
  ]

  expect ranking(places) == [(:town, 2), (:province, 3)]
}

test "a tie goes to the province, and nothing is asked twice" {
  places = [village("1", "leyte", "palo"), village("2", "cebu", "bogo")]
  expect ranking(places) == [(:province, 1), (:town, 1)]
  expect ranking(places, [Clue { detail: :province, key: none }]) == [(:town, 1)]
}

test "a town that may rule out a place is worth asking for, but a lone landmark isn't" {
  expect ranking([village("1", "leyte", "palo"), village("2", "leyte", "")]) == [(:town, 2)]
  expect ranking([village("1", "leyte", "palo", "pier"), village("2", "leyte", "palo")]).is_empty()
}

test "there's nothing to ask about no places, or one" {
  expect ranking([]).is_empty() and ranking([village("1", "leyte", "palo")]).is_empty()
}

test "two places are told apart only by a detail that both have" {
  palo = village("1", "leyte", "palo")
  expect can_tell_apart(palo, village("2", "", "bogo"))
  expect not can_tell_apart(palo, village("2", "leyte", each("", "palo", "bogo palo"), "pier"))
}

type Word = ash | elm | oak

fn spelled(words: [Word]) -> Text { words.map(word => word.name).join(" ") }

test "each choice says how many places it really leaves" (rows: List<(List<Word>, List<Word>)>) {
  places = rows.map(((province, town)) => village("", spelled(province), spelled(town)))
  for offered in questions(places, []) {
    for choice in offered.choices {
      clue = Clue { detail: offered.detail, key: choice.label }
      expect choice.left == remaining(places, [clue]).size
    }

    for word in Word.all {
      is_on_record = places.any(place => place.has(offered.detail, word.name))
      expect offered.choices.count(it => it.label == word.name)
        == (if is_on_record { 1 } else { 0 })
    }
  }
}
