// Looking up an address that starts with a lead-in.
import extra/data_table { Query }
import server/scenarios
import ../share/entries { Entry }
import ./account { signed_in }
import ./directory
import ./helpers {
  add, amend, look_up, office_in, place_names_in, saying, towns_in, village, with_san_roques,
  with_two_offices,
}
import ./lookup { Lookup, Said }
import ./main { play }

with scenarios

test "a lead-in is passed over, and the rest is looked up as if it had been typed alone" {
  play(() => {
    editor = with_san_roques()
    alone = look_up(editor, "San Roque")
    expect alone.matched == 3 and alone.passed_over is none
    cases: List<(Said, Text)> = [
      ("Purok 3, San Roque", "Purok 3"),
      ("taga San Roque", "taga"),
      ("Taga-San Roque", "Taga"),
      ("PRK. 12 san roque", "PRK. 12"),
      ("taga Zone 4, San Roque", "taga Zone 4"),
    ]

    for (said, lead_in) in cases {
      expect look_up(editor, said) == Lookup { ..alone, said, passed_over: lead_in }
    }
  })
}

test "any number of lead-ins are passed over, and each reading's places are listed" {
  play(() => {
    (editor, north, south) = with_two_offices()
    _ = add(editor, village("Zone 1 Poblacion", "Dulag", :leyte, north))
    _ = add(editor, village("Poblacion", "Jaro", :leyte, south))
    _ = add(editor, village("San Roque", "Palo", :leyte, south))
    both = look_up(editor, "Purok 3, Zone 1 Poblacion")
    expect place_names_in(both) == ["Poblacion", "Zone 1 Poblacion"] and both.found is none
    expect place_names_in(look_up(editor, "Purok 3, Zone 1, San Roque"))
      == ["San Roque", "Zone 1 Poblacion"]

    in_palo = look_up(editor, "Purok 3, Zone 1, San Roque", [saying(:town, "Palo")])
    alone = look_up(editor, "Purok 3, Zone 2, San Roque")
    expect alone.passed_over == "Purok 3, Zone 2"
    for lookup in [in_palo, alone] {
      expect office_in(lookup) == "South"
      expect lookup.found == look_up(editor, "San Roque").found
    }
  })
}

test "the words after the name are offered as answers, and the purok isn't" {
  play(() => {
    editor = with_san_roques()
    said = "Purok 3, Brgy. San Roque, Palo, Leyte"
    offered = [saying(:town, "Palo"), saying(:province, "Leyte")]
    expect look_up(editor, said).matched == 3 and look_up(editor, said).mentioned == offered
    in_leyte = look_up(editor, said, [saying(:province, "Leyte")])
    expect towns_in(in_leyte) == ["Jaro", "Palo"] and in_leyte.found is none

    amend(editor, in_leyte.places[0].id, entry => entry.landmark = "Purok 3")
    amend(editor, in_leyte.places[1].id, entry => entry.landmark = "Chapel")
    expect look_up(editor, said).mentioned == offered
  })
}

test "nothing else is passed over, and the directory's search passes over nothing" {
  play(() => {
    editor = with_san_roques()
    for said in ["Purok 3, Mabuhay", "Purok Malinis, Obrero", "Purok III, Obrero"] {
      expect look_up(editor, said).matched == 0
    }

    later = look_up(editor, "Obrero, Purok 3")
    expect office_in(later) == "North" and later.passed_over is none
    expect later.found?.stray_words == ["purok", "3"]
    expect editor.send(Server.directory.list(Query { search: "San Roque" })).total == 3
    expect editor.send(Server.directory.list(Query { search: "taga San Roque" })).total == 0
  })
}

// ## Names that start like a lead-in

test "a name that starts like a lead-in is still found, beside those that the rest finds" {
  play(() => {
    editor = signed_in("admin")
    _ = add(editor, village("Zone 1 Poblacion", "Dulag", :leyte))
    _ = add(editor, village("Tagaytay", "Jaro", :leyte))
    by_itself = look_up(editor, each("Zone 1 Poblacion", "Zone 1", "Taga-ytay"))
    expect by_itself.found?.stray_words.is_empty() == true and by_itself.passed_over is none

    _ = add(editor, village("Poblacion", "Palo", :leyte))
    both = look_up(editor, "Zone 1 Poblacion")
    expect towns_in(both) == ["Dulag", "Palo"] and both.passed_over == "Zone 1"
    expect look_up(editor, "taga Zone 1").passed_over == "taga"
    expect towns_in(look_up(editor, "Purok 3, Zone 1 Poblacion")) == ["Dulag", "Palo"]
  })
}

test "a village called Zone 1 isn't taken for its town, and doesn't hide the name after it" {
  play(() => {
    editor = signed_in("admin")
    _ = add(editor, village("Zone 1", "Palo", :leyte))
    _ = add(editor, Entry { name: "Palo", kind: :town, province: :leyte })
    _ = add(editor, village("Palo Alto", "Calamba", :laguna))
    said = each("Zone 1, Palo, Leyte", "taga Zone 1, Palo, Leyte")
    expect place_names_in(look_up(editor, said)) == ["Palo", "Palo Alto", "Zone 1"]
    expect look_up(editor, said).mentioned == [saying(:province, "Leyte"), saying(:town, "Palo")]
    for name in ["Zone 1", "Palo"] {
      one = look_up(editor, said, [saying(:full_name, name)]).found
      expect one?.place.name == name and one?.stray_words.is_empty() == true
    }

    expect look_up(editor, "Zone 1, Mabuhay").found?.stray_words == ["mabuhay"]
  })
}

test "a place that two readings find by different names fits an answer by either" {
  play(() => {
    editor = signed_in("admin")
    _ = add(editor, Entry { name: "Zone 1", nicknames: ["Luna Norte", "Ibaba"] })
    for name in ["Zone 1", "Luna Norte"] {
      answer = saying(each(:full_name, :nickname), name)
      expect look_up(editor, "Zone 1, Luna", [answer]).found?.stray_words.is_empty() == true
    }

    expect look_up(editor, "Zone 1, Luna", [saying(:full_name, "Ibaba")]).places.is_empty()
    expect look_up(editor, "Zone 1, Luna", [saying(:nickname, "Sentro")]).places.is_empty()
  })
}
