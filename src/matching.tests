import ./records { Place }

fn is_found(entry: Entry, said: Str) -> Bool {
  var db = State {}
  db.places.insert("meant", Place { entry, change_id: "" })
  matches(db, parse(db, said).name_key).has("meant")
}

test "a place is found by any of its names, whatever is in them" (name: Name) {
  expect is_found(Entry { name }, name)
  expect is_found(Entry { name: "Mabini", old_names: [copy name] }, name)
  expect is_found(Entry { name: "Mabini", nicknames: [copy name] }, name)
}

table Part | written: Str | is_letter: Bool {
  jose     | "Jose"       | false
  rizal    | "Rizal"      | false
  p        | "P."         | true
  l        | "L"          | true
  v        | "V."         | true
  one      | "1"          | false
  two      | "II"         | false
}

type Parts = List<Part> where 1 <= it.size <= 5

fn written(parts: [Part]) -> Name {
  Name.of(parts.map(part => part.written).join(" ")) else panic("each is a short name")
}

test "a name is found by any of its words in a row, with or without its middle initials" (
  parts: Parts,
) {
  var short = List<Part>()
  for at, part in parts {
    if at == 0 or at == parts.size - 1 or not part.is_letter { short.push(part) }
  }

  name = written(parts)
  for all in [parts[..], short[..]] {
    for start in 0..all.size {
      for end in start + 1..=all.size {
        said = written(all[start..end])
        expect is_found(Entry { name }, said)
        expect is_found(Entry { name: "Mabini", old_names: [copy name] }, said)
        expect is_found(Entry { name: "Mabini", nicknames: [copy name] }, said)
      }
    }
  }
}

test "a comma that doesn't follow a name is only a slip" {
  expect is_found(
    Entry { name: "San Isidro" },
    each("Brgy, San Isidro", ", San Isidro", "San Isidro Palo, Leyte"),
  )
}

test "a name that starts with a comma is found" { expect is_found(Entry { name: ",a" }, ",a") }

test "a place that's only called Barrio doesn't hide the name after a comma" {
  var db = State {}
  db.places.insert("meant", Place { entry: Entry { name: "Barrio, Luz" }, change_id: "" })
  db.places.insert("other", Place { entry: Entry { name: "Barrio" }, change_id: "" })
  expect parse(db, "Barrio, Luz")
    == Phrase { name_key: "luz", extra_words: [Word { text: "barrio" }] }
  expect parse(db, "Barrio, Palo")
    == Phrase { name_key: "barrio", extra_words: [Word { text: "palo" }] }
}
