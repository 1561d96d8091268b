import ./records { Place }

fn is_found(entry: Entry, said: Str) -> Bool {
  var db = State {}
  db.places.insert("meant", Place { entry, change_id: "" })
  matches(db, parse(db, said).name_key).has("meant")
}

test "a place is found by any of its names, whatever is in them" (name: Name) {
  expect is_found(Entry { name }, name)
  expect is_found(Entry { name: "Mabini", old_names: [copy name] }, name)
  expect is_found(Entry { name: "Mabini", nicknames: [copy name] }, name)
}

test "a comma that doesn't follow a name is only a slip" {
  expect is_found(
    Entry { name: "San Isidro" },
    each("Brgy, San Isidro", ", San Isidro", "San Isidro Palo, Leyte"),
  )
}

test "a name that starts with a comma is found" { expect is_found(Entry { name: ",a" }, ",a") }

test "a place that's only called Barrio doesn't hide the name after a comma" {
  var db = State {}
  db.places.insert("meant", Place { entry: Entry { name: "Barrio, Luz" }, change_id: "" })
  db.places.insert("other", Place { entry: Entry { name: "Barrio" }, change_id: "" })
  expect parse(db, "Barrio, Luz")
    == Phrase { name_key: "luz", extra_words: [Word { text: "barrio" }] }
  expect parse(db, "Barrio, Palo")
    == Phrase { name_key: "barrio", extra_words: [Word { text: "palo" }] }
}
