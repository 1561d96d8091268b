import ../share/entries { Name }
import ./helpers { as_name }
import ./records { Place }

fn is_found(entry: Entry, said: Str) -> Bool {
  var db = State {}
  db.places.insert("meant", Place { entry, change_id: "" })
  matching.entries_for(db, parse(db, said).name_key).has("meant")
}

test "a place is found by any of its names, whatever is in them" (name: Name) {
  expect is_found(Entry { name }, name)
  expect is_found(Entry { name: "Mabini", old_names: [copy name] }, name)
  expect is_found(Entry { name: "Mabini", nicknames: [copy name] }, name)
}

table Part | written: Str | is_letter: Bool {
  jose     | "Jose"       | false
  rizal    | "Rizal"      | false
  p        | "P."         | true
  l        | "L"          | true
  v        | "V."         | true
  one      | "1"          | false
  two      | "II"         | false
}

type Parts = List<Part> where 1 <= it.size <= 5

fn written(parts: [Part]) -> Name { as_name(parts.map(part => part.written).join(" ")) }

test "a name is found by any of its words in a row, with or without its middle initials" (
  parts: Parts,
) {
  var short = List<Part>()
  for at, part in parts {
    if at == 0 or at == parts.size - 1 or not part.is_letter { short.push(part) }
  }

  name = written(parts)
  for all in [parts[..], short[..]] {
    for start in 0..all.size {
      for end in start + 1..=all.size {
        said = written(all[start..end])
        expect is_found(Entry { name }, said)
        expect is_found(Entry { name: "Mabini", old_names: [copy name] }, said)
        expect is_found(Entry { name: "Mabini", nicknames: [copy name] }, said)
      }
    }
  }
}

test "a comma that doesn't follow a name is only a slip" {
  expect is_found(
    Entry { name: "San Isidro" },
    each("Brgy, San Isidro", ", San Isidro", "San Isidro Palo, Leyte"),
  )
}

test "a comma at the very start doesn't change where the name ends" {
  var db = State {}
  db.places.insert("meant", Place { entry: Entry { name: "Luna Norte" }, change_id: "" })
  expect parse(db, ", Luna, Norte") == parse(db, "Luna, Norte")
}

test "a name that starts with a comma is found" { expect is_found(Entry { name: ",a" }, ",a") }

test "a place that's only called Barrio doesn't hide the name after a comma" {
  var db = State {}
  db.places.insert("meant", Place { entry: Entry { name: "Barrio, Luz" }, change_id: "" })
  db.places.insert("other", Place { entry: Entry { name: "Barrio" }, change_id: "" })
  expect parse(db, "Barrio, Luz")
    == Reading { name_key: "luz", extra_words: [Word { text: "barrio" }] }
  expect parse(db, "Barrio, Palo")
    == Reading { name_key: "barrio", extra_words: [Word { text: "palo" }] }
}

// These make names and addresses, which may have a lead-in or stray punctuation anywhere.
table Bit | written: Str {
  taga    | "taga "
  zone    | "Zone 1 "
  luna    | "Luna "
  norte   | "Norte "
  joined  | "Lunanorte "
  comma   | ", "
}

type Bits = List<Bit> where it.size <= 5

fn text_of(bits: [Bit]) -> Text { bits.map(bit => bit.written).join("") }

fn found_by(db: State, said: Str) -> List<Text> {
  entries_found_by(db, readings_of(db, said)).keys()
}

test "a lead-in before any text loses no place that the text alone finds" (
  names: List<Bits>,
  said: Bits,
) {
  var db = State {}
  for name in names.map(bits => text_of(bits)) + Bit.all.map(bit => Text(bit.written)) {
    entry = Entry { name: Name.of(name) else continue }
    db.places.put(name, Place { entry, change_id: "" })
  }

  for text in [text_of(said), ", {text_of(said)}", ", Luna, {text_of(said)}"] {
    for lead_in in ["taga ", "Purok 3, ", "Zone 1 ", "taga Prk. 2-", "Zone 1, Purok 3, taga "] {
      with_it = found_by(db, "{lead_in}{text}")
      expect found_by(db, text).all(id => with_it.has(id))
    }
  }
}
