import extra/data_table { Query }
import server/scenarios { anonymous }
import ../share/entries { Name }
import ./account { joined, signed_in }
import ./directory
import ./helpers {
  add, add_office, amend, as_name, close_office, entry_of, listed, look_up, office_in,
  place_names_in, saying, towns_in, village, with_san_roques, with_two_offices,
}
import ./main { play }

with scenarios

test "a place is matched by its name, a nickname or an old name, in whole words" {
  play(() => {
    editor = signed_in("admin")
    _ = add(editor, village("Santo Niño", "Alangalang", :leyte))
    _ = add(editor, village("Sto. Niño Norte", "Burauen", :leyte))
    _ = add(editor, Entry { ..village("Luna", "Carigara", :leyte), nicknames: ["Santo Nino"] })
    renamed = add(editor, village("Santo Niño", "Dulag", :leyte))
    amend(editor, renamed, entry => entry.name = "Mabini")
    amend(editor, renamed, entry => entry.name = "Rizal")
    _ = add(editor, village("Santo Ninong", "Hilongos", :leyte))
    unlisted = add(editor, village("Santo Niño", "Isabel", :leyte))
    amend(editor, unlisted, entry => entry.is_listed = false)
    _ = add(joined("carlo"), village("Santo Niño", "Jaro", :leyte))

    lookup = look_up(editor, "Brgy. sto nino")
    expect towns_in(lookup) == ["Alangalang", "Burauen", "Carigara", "Dulag"]
    expect lookup.waiting_namesakes == 1
    expect towns_in(look_up(editor, "Mabini")) == ["Dulag"]
    expect look_up(editor, each("", " , ", "Santo Ni")).matched == 0
    expect look_up(anonymous(), "Mabini") fails e and e.kind is :signed_out
  })
}

test "no office is sent until exactly one place remains, even if they all share it" {
  play(() => {
    editor = signed_in("admin")
    tacloban = add_office(editor, "Tacloban")
    _ = add(editor, village("San Isidro", "Palo", :leyte, tacloban))
    _ = add(editor, village("San Isidro", "Dulag", :leyte, tacloban))
    reply = editor.post_call(Server.lookup.find("San Isidro", []))
    expect reply.contains("Dulag")
      and not reply.contains("Tacloban")
      and not reply.contains(tacloban)
    expect look_up(editor, "San Isidro", [saying(:town, "Jaro")]).found is none
    expect office_in(look_up(editor, "San Isidro", [saying(:town, "palo")])) == "Tacloban"

    close_office(editor, "Tacloban")
    expect look_up(editor, "San Isidro", [saying(:town, "Palo")]).found?.payout
      == :closed("Tacloban")
  })
}

test "a blank is never ruled out, and the clerk is told what couldn't be checked" {
  play(() => {
    editor = signed_in("admin")
    _ = add(editor, village("San Isidro", "Palo", :leyte))
    _ = add(editor, village("San Isidro", none, none))
    expect towns_in(look_up(editor, "San Isidro", [saying(:town, "Palo")])) == ["Palo", "?"]

    answer = saying(each(:province, :islands, :town), "Elsewhere")
    lookup = look_up(editor, "San Isidro", [Answer { detail: :kind, value: none }, copy answer])
    expect lookup.steps.map(step => step.left) == [2, 1]
    expect lookup.found?.unchecked == [answer] and lookup.found?.payout == :unknown
  })
}

test "an answer is only cautioned about a correction while that waits" {
  play(() => {
    (editor, carlo) = (signed_in("admin"), joined("carlo"))
    id = add(editor, village("San Isidro", "Palo", :leyte))
    amend(carlo, id, entry => entry.town = "Dulag")
    expect look_up(editor, "San Isidro").found?.has_waiting_change == true
    editor.send(Server.review.decline(listed(editor, :waiting)[0].id, "It isn't."))
    expect look_up(editor, "San Isidro").found?.has_waiting_change == false
  })
}

test "a place that was ruled out is named if one correction by itself would leave it in" {
  play(() => {
    (editor, carlo) = (signed_in("admin"), joined("carlo"))
    _ = add(editor, Entry { ..village("Pili", "Jaro", :leyte), landmark: "Bridge" })
    id = add(editor, Entry {
      ..village("Luna", "Bogo", :cebu),
      nicknames: ["Pili"],
      landmark: "Pier",
    })

    answers: List<Answer> = [saying(:province, "Leyte"), saying(:town, "Jaro")]
    amend(carlo, id, entry => entry.town = "Jaro")
    amend(carlo, id, entry => entry.province = :leyte)
    amend(carlo, id, entry => (entry.town, entry.province, entry.is_listed) = (none, none, false))
    amend(carlo, id, entry => (entry.town, entry.province, entry.nicknames) = (none, none, []))
    expect look_up(editor, "Pili", answers).found?.may_return.is_empty() == true

    amend(carlo, id, entry => (entry.town, entry.province) = (none, none))
    amend(carlo, id, entry => (entry.town, entry.province) = ("Jaro", :leyte))
    expect look_up(editor, "Pili", answers).found?.may_return == [Summary(id, entry_of(editor, id))]
  })
}

test "a town that a correction would make a village no longer answers to its own names" {
  play(() => {
    editor = signed_in("admin")
    _ = add(editor, village("Pili", "Pili", :leyte))
    id = add(editor, Entry { name: "Pili", kind: :town, old_names: ["Jaro"] })
    amend(joined("carlo"), id, entry => (entry.kind, entry.town) = (:village, "Jaro"))
    town = each("Jaro", "Pili")
    lookup = look_up(editor, "Pili", [saying(:kind, "Village"), saying(:town, town)])
    expect lookup.found?.may_return.size == (if town == "Jaro" { 1 } else { 0 })
  })
}

test "a waiting change counts as a namesake by what it would make of the place now" {
  play(() => {
    editor = signed_in("admin")
    id = add(editor, Entry { name: "Mabini", nicknames: ["Ibaba"], is_listed: false })
    amend(joined("carlo"), id, entry => entry.is_listed = true)
    amend(editor, id, entry => entry.nicknames = ["San Isidro"])
    expect look_up(editor, "San Isidro").waiting_namesakes == 1
    expect look_up(editor, "Ibaba").waiting_namesakes == 0
  })
}

test "a village is found under either name of a town that has been renamed" {
  play(() => {
    editor = signed_in("admin")
    town = add(editor, Entry { name: "Bumbaran", kind: :town, province: :lanao_del_sur })
    _ = add(editor, village("Poblacion", "Bumbaran", :lanao_del_sur))
    _ = add(editor, village("Poblacion", "Bumbaran", :cebu))
    amend(editor, town, entry => entry.name = "Amai Manabilang")

    by_new_name = look_up(editor, "Poblacion", [saying(:town, "Amai Manabilang")])
    expect by_new_name.found?.place.province == :lanao_del_sur
    expect look_up(editor, "Poblacion", [saying(:town, "Bumbaran")]).places.size == 2
    expect look_up(editor, "Bumbaran", [saying(:town, "Bumbaran")]).found?.place.id == town
  })
}

test "the full name tells a place from one whose name only includes it" {
  play(() => {
    editor = signed_in("admin")
    _ = add(editor, village("San Isidro", "Palo", :leyte))
    _ = add(editor, village("San Isidro Norte", "Palo", :leyte))
    expect look_up(editor, "San Isidro").questions.map(it => it.detail) == [:full_name]
    expect look_up(editor, "San Isidro", [saying(:full_name, "San Isidro")]).found?.place.name
      == "San Isidro"
  })
}

test "a sender who gives a place's official name as its other name doesn't rule it out" {
  play(() => {
    editor = signed_in("admin")
    _ = add(editor, Entry { ..village("Mabini", "Palo", :leyte), nicknames: ["Ibaba", "Sentro"] })
    _ = add(editor, Entry { ..village("Ibaba", "Dulag", :leyte), nicknames: ["Mabini"] })
    _ = add(editor, Entry { ..village("Ibaba", "Jaro", :leyte), nicknames: ["Pantalan"] })
    expect towns_in(look_up(editor, "Ibaba", [saying(:nickname, "Mabini")])) == ["Dulag", "Palo"]
  })
}

test "words after the name are offered as answers, and rule nothing out by themselves" {
  play(() => {
    editor = signed_in("admin")
    _ = add(editor, village("San Isidro", "Quezon", :bukidnon))
    _ = add(editor, village("San Isidro", "Lopez", :quezon))
    _ = add(editor, village("Malinao", "Monkayo", :davao_de_oro))
    lookup = look_up(editor, each("San Isidro, Quezon", "san isidro quezon"))
    expect lookup.places.size == 2
    expect lookup.mentioned == [saying(:province, "Quezon"), saying(:town, "Quezon")]
    expect look_up(editor, "Malinao, Monkayo, Aklan").found?.stray_words == ["aklan"]
    expect look_up(editor, "San Pedro").matched == 0
  })
}

test "a word isn't on a place's record because it's part of something else there" {
  play(() => {
    editor = signed_in("admin")
    _ = add(editor, village("San Isidro", "Panabo", :davao_del_norte))
    _ = add(editor, village("Magsaysay", "Liloan", :southern_leyte))
    expect look_up(editor, "San Isidro Norte").found?.stray_words == ["norte"]
    expect look_up(editor, "Magsaysay, Leyte").found?.stray_words == ["leyte"]
  })
}

test "a sender who says Southern Leyte isn't taken to have said Leyte" {
  play(() => {
    editor = signed_in("admin")
    _ = (add(editor, village("Luna", "Palo", :leyte)), add(editor, village("Luna", "Bogo", :cebu)))
    expect look_up(editor, "Luna, Southern Leyte").mentioned.is_empty()
  })
}

test "Bo. is Barrio, typed or on record, and Bo-ol is still Bool" {
  play(() => {
    editor = signed_in("admin")
    _ = add(editor, village("Barrio Obrero", "Dulag", :leyte))
    _ = add(editor, village("Bo. Obrero", "Jaro", :leyte))
    _ = add(editor, village("Bool", "Tagbilaran City", :bohol))
    for said in ["Bo. Obrero", "bo obrero", "Barrio Obrero", "Brgy. Bo. Obrero Leyte"] {
      expect towns_in(look_up(editor, said)) == ["Dulag", "Jaro"]
    }

    expect towns_in(look_up(editor, "Bo-ol")) == ["Tagbilaran City"]
  })
}

test "a place is found without its middle initials, which make no duplicate" {
  play(() => {
    (editor, north, south) = with_two_offices()
    _ = add(editor, village("Jose P. Rizal", "Dulag", :leyte, north))
    _ = add(editor, village("Jose Rizal", "Jaro", :leyte, south))
    _ = add(editor, village("San Isidro Norte", "Jaro", :leyte))
    both = look_up(editor, "Jose Rizal")
    expect towns_in(both) == ["Dulag", "Jaro"] and both.found is none
    narrowed = look_up(editor, "Jose Rizal", [saying(:town, "Dulag")])
    expect office_in(narrowed) == "North"
    expect narrowed.found is some(one) and one.unchecked.is_empty() and one.stray_words.is_empty()
    expect towns_in(look_up(editor, each("Jose P. Rizal", "P. Rizal"))) == ["Dulag"]
    expect look_up(editor, "San Norte").matched == 0

    _ = add(editor, village("Jose Rizal", "Dulag", :leyte))
    _ = add(editor, village("Jose P. Rizal", "Jaro", :leyte))
    expect look_up(editor, "Jose Rizal").matched == 4
  })
}

test "words may follow a name whose middle initials were left out" {
  play(() => {
    editor = signed_in("admin")
    _ = add(editor, village("Jose P. Rizal Norte", "Dulag", :leyte))
    said = each("Jose Rizal Norte Leyte", "Jose Rizal, Norte", "Jose P. Rizal, Norte, Dulag")
    expect look_up(editor, said).found?.stray_words.is_empty() == true
  })
}

test "a number is found whether it's in digits or in Roman numerals" {
  play(() => {
    (editor, north, south) = with_two_offices()
    _ = add(editor, village("Poblacion II", "Palo", :leyte, north))
    _ = add(editor, village("Poblacion 2", "Jaro", :leyte, south))
    said = each("Poblacion 2", "poblacion ii")
    expect towns_in(look_up(editor, said)) == ["Jaro", "Palo"]
    expect look_up(editor, said).questions.map(it => it.detail) == [:town]
    in_palo = look_up(editor, said, [saying(:town, "Palo")])
    expect office_in(in_palo) == "North" and in_palo.found?.place.name == "Poblacion II"
    expect look_up(editor, "Poblacion 11").matched == 0
    expect add(editor, village("Poblacion 2", "Palo", :leyte)) fails e
      and e.message.starts_with("That place is already in the directory.")
  })
}

fn in_roman(number: Int) -> Text {
  units = ["", "I", "II", "III", "IV", "V", "VI", "VII", "VIII", "IX"]
  "X".repeat(number / 10) + units[number % 10]
}

test "wherever names are compared, each number up to 20 is the same written either way" {
  set_time_limit(2m)
  play(() => {
    editor = signed_in("admin")
    number = each(1..=20)
    (digits, roman) = ("{number}", in_roman(number))
    (recorded, said) = if each(true, false) { (digits, roman) } else { (roman, digits) }
    entry = numbered(recorded)
    id = add(editor, entry)
    _ = add(editor, numbered("{number % 20 + 1}"))

    spoken = numbered(said)
    for name in spoken.all_names() { expect look_up(editor, name).found?.place.id == id }

    answers = [
      saying(:full_name, spoken.name),
      saying(:nickname, spoken.nicknames[0]),
      saying(:town, spoken.town else ""),
      saying(:landmark, spoken.landmark else ""),
    ]

    for answer in answers {
      expect look_up(editor, "Poblacion", [answer]).found?.place.id == id
      address = "{entry.name}, {answer.value else ""}"
      expect look_up(editor, address).found?.stray_words.is_empty() == true
    }

    expect add(editor, spoken) fails e and e.message.starts_with("That place is already")
  })
}

fn numbered(number: Str) -> Entry {
  Entry {
    name: as_name("Poblacion {number}"),
    town: as_name("Pio {number}"),
    province: :leyte,
    landmark: as_name("Gate {number}, North"),
    nicknames: [as_name("Luna {number} (Sur)")],
    old_names: [as_name("Brgy. {number}")],
  }
}

test "a numeral may still be an initial, and the i of Tab-i is a letter" {
  play(() => {
    editor = signed_in("admin")
    cases: List<(Name, List<Str>)> = [
      ("Zone I (Pob.)", ["Zone 1", "Zone I"]),
      ("Pio V. Corpuz", ["Pio Corpuz", "Pio V. Corpuz"]),
      ("Tab-i", ["Tabi", "Tab-i"]),
    ]

    for (name, _) in cases { _ = add(editor, village(name, "Palo", :leyte)) }
    for (name, ways) in cases {
      for said in ways { expect look_up(editor, said).found?.place.name == Text(name) }
    }

    expect look_up(editor, "Tabi, V. Luna").found?.stray_words == ["v", "luna"]
  })
}

test "something followed by City is a town, for the caution and for the answers offered" {
  play(() => {
    (editor, north, south) = with_two_offices()
    _ = add(editor, village("Bagong Silang", "Lopez", :quezon, north))
    _ = add(editor, village("Luna", "Tacloban", :leyte, south))
    said = each("Bagong Silang, Quezon City", "Brgy. Bagong Silang quezon CITY")
    expect office_in(look_up(editor, said)) == "North"
    expect look_up(editor, said).found?.stray_words == ["quezon city"]
    for fitting in ["Bagong Silang, Quezon", "Luna, Tacloban City", "Luna City, Leyte"] {
      expect look_up(editor, fitting).found?.stray_words.is_empty() == true
    }

    _ = add(editor, village("Bagong Silang", "Quezon City", :metro_manila))
    expect towns_in(look_up(editor, said)) == ["Quezon City", "Lopez"]
    expect look_up(editor, said).mentioned == [saying(:town, "Quezon City")]
  })
}

test "so is something that follows City of" {
  play(() => {
    (editor, north, _) = with_two_offices()
    _ = add(editor, village("Luna", "Echague", :isabela, north))
    said = each("Luna, City of Isabela", "Luna city of Isabela")
    expect office_in(look_up(editor, said)) == "North"
    expect look_up(editor, said).found?.stray_words == ["city of isabela"]
    expect look_up(editor, "Luna, Isabela City").found?.stray_words == ["isabela city"]
    for fitting in ["Luna, Isabela", "Luna, City of Echague Isabela"] {
      expect look_up(editor, fitting).found?.stray_words.is_empty() == true
    }
  })
}

// ## An address that starts with a lead-in

test "a lead-in is passed over, and the rest is looked up as if it had been typed alone" {
  play(() => {
    editor = with_san_roques()
    alone = look_up(editor, "San Roque")
    expect alone.matched == 3 and alone.passed_over is none
    cases: List<(Said, Text)> = [
      ("Purok 3, San Roque", "Purok 3"),
      ("taga San Roque", "taga"),
      ("Taga-San Roque", "Taga"),
      ("PRK. 12 san roque", "PRK. 12"),
      ("taga Zone 4, San Roque", "taga Zone 4"),
    ]

    for (said, lead_in) in cases {
      expect look_up(editor, said) == Lookup { ..alone, said, passed_over: lead_in }
    }
  })
}

test "the words after the name are offered as answers, and the purok isn't" {
  play(() => {
    editor = with_san_roques()
    said = "Purok 3, Brgy. San Roque, Palo, Leyte"
    offered = [saying(:town, "Palo"), saying(:province, "Leyte")]
    expect look_up(editor, said).matched == 3 and look_up(editor, said).mentioned == offered
    in_leyte = look_up(editor, said, [saying(:province, "Leyte")])
    expect towns_in(in_leyte) == ["Jaro", "Palo"] and in_leyte.found is none

    amend(editor, in_leyte.places[0].id, entry => entry.landmark = "Purok 3")
    amend(editor, in_leyte.places[1].id, entry => entry.landmark = "Chapel")
    expect look_up(editor, said).mentioned == offered
  })
}

test "nothing else is passed over, and the directory's search passes over nothing" {
  play(() => {
    editor = with_san_roques()
    for said in ["Purok 3, Mabuhay", "Purok Malinis, Obrero", "Purok III, Obrero"] {
      expect look_up(editor, said).matched == 0
    }

    later = look_up(editor, "Obrero, Purok 3")
    expect office_in(later) == "North" and later.passed_over is none
    expect later.found?.stray_words == ["purok", "3"]
    expect editor.send(Server.directory.list(Query { search: "San Roque" })).total == 3
    expect editor.send(Server.directory.list(Query { search: "taga San Roque" })).total == 0
  })
}

test "a name that starts like a lead-in is still found, beside those that the rest finds" {
  play(() => {
    editor = signed_in("admin")
    _ = add(editor, village("Zone 1 Poblacion", "Dulag", :leyte))
    _ = add(editor, village("Tagaytay", "Jaro", :leyte))
    by_itself = look_up(editor, each("Zone 1 Poblacion", "Zone 1", "Taga-ytay"))
    expect by_itself.found?.stray_words.is_empty() == true and by_itself.passed_over is none

    _ = add(editor, village("Poblacion", "Palo", :leyte))
    both = look_up(editor, "Zone 1 Poblacion")
    expect towns_in(both) == ["Dulag", "Palo"] and both.passed_over == "Zone 1"
    expect look_up(editor, "taga Zone 1").passed_over == "taga"
    expect towns_in(look_up(editor, "Purok 3, Zone 1 Poblacion")) == ["Dulag", "Palo"]
  })
}

test "any number of lead-ins are passed over, and each reading's places are listed" {
  play(() => {
    (editor, north, south) = with_two_offices()
    _ = add(editor, village("Zone 1 Poblacion", "Dulag", :leyte, north))
    _ = add(editor, village("Poblacion", "Jaro", :leyte, south))
    _ = add(editor, village("San Roque", "Palo", :leyte, south))
    both = look_up(editor, "Purok 3, Zone 1 Poblacion")
    expect place_names_in(both) == ["Poblacion", "Zone 1 Poblacion"] and both.found is none
    expect place_names_in(look_up(editor, "Purok 3, Zone 1, San Roque"))
      == ["San Roque", "Zone 1 Poblacion"]

    in_palo = look_up(editor, "Purok 3, Zone 1, San Roque", [saying(:town, "Palo")])
    alone = look_up(editor, "Purok 3, Zone 2, San Roque")
    expect alone.passed_over == "Purok 3, Zone 2"
    for lookup in [in_palo, alone] {
      expect office_in(lookup) == "South"
      expect lookup.found == look_up(editor, "San Roque").found
    }
  })
}

test "a village called Zone 1 isn't taken for its town, and doesn't hide the name after it" {
  play(() => {
    editor = signed_in("admin")
    _ = add(editor, village("Zone 1", "Palo", :leyte))
    _ = add(editor, Entry { name: "Palo", kind: :town, province: :leyte })
    _ = add(editor, village("Palo Alto", "Calamba", :laguna))
    said = each("Zone 1, Palo, Leyte", "taga Zone 1, Palo, Leyte")
    expect place_names_in(look_up(editor, said)) == ["Palo", "Palo Alto", "Zone 1"]
    expect look_up(editor, said).mentioned == [saying(:province, "Leyte"), saying(:town, "Palo")]
    for name in ["Zone 1", "Palo"] {
      one = look_up(editor, said, [saying(:full_name, name)]).found
      expect one?.place.name == name and one?.stray_words.is_empty() == true
    }

    expect look_up(editor, "Zone 1, Mabuhay").found?.stray_words == ["mabuhay"]
  })
}

test "a place that two readings find by different names fits an answer by either" {
  play(() => {
    editor = signed_in("admin")
    _ = add(editor, Entry { name: "Zone 1", nicknames: ["Luna Norte", "Ibaba"] })
    for name in ["Zone 1", "Luna Norte"] {
      answer = saying(each(:full_name, :nickname), name)
      expect look_up(editor, "Zone 1, Luna", [answer]).found?.stray_words.is_empty() == true
    }

    expect look_up(editor, "Zone 1, Luna", [saying(:full_name, "Ibaba")]).places.is_empty()
    expect look_up(editor, "Zone 1, Luna", [saying(:nickname, "Sentro")]).places.is_empty()
  })
}

test "waiting changes bring their cautions after a lead-in too" {
  play(() => {
    (editor, carlo) = (with_san_roques(), joined("carlo"))
    _ = add(carlo, village("Obrero", "Palo", :leyte))
    expect look_up(editor, "Purok 3, Obrero").waiting_namesakes == 1

    jaro = look_up(editor, "San Roque", [saying(:town, "Jaro")]).places
    amend(carlo, jaro[0].id, entry => entry.town = none)
    expect look_up(editor, "taga San Roque", [saying(:town, "Palo")]).found?.may_return == jaro
  })
}
