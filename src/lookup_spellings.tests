// Looking up a name that's written in another way than its record.
import server/scenarios
import ../share/entries { Entry, Name }
import ./account { signed_in }
import ./helpers { add, as_name, look_up, office_in, saying, towns_in, village, with_two_offices }
import ./main { play }

with scenarios

test "Bo. is Barrio, typed or on record, and Bo-ol is still Bool" {
  play(() => {
    editor = signed_in("admin")
    _ = add(editor, village("Barrio Obrero", "Dulag", :leyte))
    _ = add(editor, village("Bo. Obrero", "Jaro", :leyte))
    _ = add(editor, village("Bool", "Tagbilaran City", :bohol))
    for said in ["Bo. Obrero", "bo obrero", "Barrio Obrero", "Brgy. Bo. Obrero Leyte"] {
      expect towns_in(look_up(editor, said)) == ["Dulag", "Jaro"]
    }

    expect towns_in(look_up(editor, "Bo-ol")) == ["Tagbilaran City"]
  })
}

// ## Middle initials

test "a place is found without its middle initials, which make no duplicate" {
  play(() => {
    (editor, north, south) = with_two_offices()
    _ = add(editor, village("Jose P. Rizal", "Dulag", :leyte, north))
    _ = add(editor, village("Jose Rizal", "Jaro", :leyte, south))
    _ = add(editor, village("San Isidro Norte", "Jaro", :leyte))
    both = look_up(editor, "Jose Rizal")
    expect towns_in(both) == ["Dulag", "Jaro"] and both.found is none
    narrowed = look_up(editor, "Jose Rizal", [saying(:town, "Dulag")])
    expect office_in(narrowed) == "North"
    expect narrowed.found is some(one) and one.unchecked.is_empty() and one.stray_words.is_empty()
    expect towns_in(look_up(editor, each("Jose P. Rizal", "P. Rizal"))) == ["Dulag"]
    expect look_up(editor, "San Norte").matched == 0

    _ = add(editor, village("Jose Rizal", "Dulag", :leyte))
    _ = add(editor, village("Jose P. Rizal", "Jaro", :leyte))
    expect look_up(editor, "Jose Rizal").matched == 4
  })
}

test "words may follow a name whose middle initials were left out" {
  play(() => {
    editor = signed_in("admin")
    _ = add(editor, village("Jose P. Rizal Norte", "Dulag", :leyte))
    said = each("Jose Rizal Norte Leyte", "Jose Rizal, Norte", "Jose P. Rizal, Norte, Dulag")
    expect look_up(editor, said).found?.stray_words.is_empty() == true
  })
}

// ## Roman numerals

test "a number is found whether it's in digits or in Roman numerals" {
  play(() => {
    (editor, north, south) = with_two_offices()
    _ = add(editor, village("Poblacion II", "Palo", :leyte, north))
    _ = add(editor, village("Poblacion 2", "Jaro", :leyte, south))
    said = each("Poblacion 2", "poblacion ii")
    expect towns_in(look_up(editor, said)) == ["Jaro", "Palo"]
    expect look_up(editor, said).questions.map(it => it.detail) == [:town]
    in_palo = look_up(editor, said, [saying(:town, "Palo")])
    expect office_in(in_palo) == "North" and in_palo.found?.place.name == "Poblacion II"
    expect look_up(editor, "Poblacion 11").matched == 0
    expect add(editor, village("Poblacion 2", "Palo", :leyte)) fails e
      and e.message.starts_with("That place is already in the directory.")
  })
}

fn in_roman(number: Int) -> Text {
  units = ["", "I", "II", "III", "IV", "V", "VI", "VII", "VIII", "IX"]
  "X".repeat(number / 10) + units[number % 10]
}

fn numbered(number: Str) -> Entry {
  Entry {
    name: as_name("Poblacion {number}"),
    town: as_name("Pio {number}"),
    province: :leyte,
    landmark: as_name("Gate {number}, North"),
    nicknames: [as_name("Luna {number} (Sur)")],
    old_names: [as_name("Brgy. {number}")],
  }
}

test "wherever names are compared, each number up to 20 is the same written either way" {
  set_time_limit(2m)
  play(() => {
    editor = signed_in("admin")
    number = each(1..=20)
    (digits, roman) = ("{number}", in_roman(number))
    (recorded, said) = if each(true, false) { (digits, roman) } else { (roman, digits) }
    entry = numbered(recorded)
    id = add(editor, entry)
    _ = add(editor, numbered("{number % 20 + 1}"))

    spoken = numbered(said)
    for name in spoken.all_names() { expect look_up(editor, name).found?.place.id == id }

    answers = [
      saying(:full_name, spoken.name),
      saying(:nickname, spoken.nicknames[0]),
      saying(:town, spoken.town else ""),
      saying(:landmark, spoken.landmark else ""),
    ]

    for answer in answers {
      expect look_up(editor, "Poblacion", [answer]).found?.place.id == id
      address = "{entry.name}, {answer.value else ""}"
      expect look_up(editor, address).found?.stray_words.is_empty() == true
    }

    expect add(editor, spoken) fails e and e.message.starts_with("That place is already")
  })
}

test "a numeral may still be an initial, and the i of Tab-i is a letter" {
  play(() => {
    editor = signed_in("admin")
    cases: List<(Name, List<Str>)> = [
      ("Zone I (Pob.)", ["Zone 1", "Zone I"]),
      ("Pio V. Corpuz", ["Pio Corpuz", "Pio V. Corpuz"]),
      ("Tab-i", ["Tabi", "Tab-i"]),
    ]

    for (name, _) in cases { _ = add(editor, village(name, "Palo", :leyte)) }
    for (name, ways) in cases {
      for said in ways { expect look_up(editor, said).found?.place.name == Text(name) }
    }

    expect look_up(editor, "Tabi, V. Luna").found?.stray_words == ["v", "luna"]
  })
}
