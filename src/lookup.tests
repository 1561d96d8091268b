import server/scenarios { anonymous }
import ../share/entries { Entry }
import ./account { joined, signed_in }
import ./helpers {
  add, add_office, amend, close_office, look_up, office_in, saying, towns_in, village,
}
import ./main { play }

with scenarios

test "a place is matched by its name, a nickname or an old name, in whole words" {
  play(() => {
    editor = signed_in("admin")
    _ = add(editor, village("Santo Niño", "Alangalang", :leyte))
    _ = add(editor, village("Sto. Niño Norte", "Burauen", :leyte))
    _ = add(editor, Entry { ..village("Luna", "Carigara", :leyte), nicknames: ["Santo Nino"] })
    renamed = add(editor, village("Santo Niño", "Dulag", :leyte))
    amend(editor, renamed, entry => entry.name = "Mabini")
    amend(editor, renamed, entry => entry.name = "Rizal")
    _ = add(editor, village("Santo Ninong", "Hilongos", :leyte))
    unlisted = add(editor, village("Santo Niño", "Isabel", :leyte))
    amend(editor, unlisted, entry => entry.is_listed = false)
    _ = add(joined("carlo"), village("Santo Niño", "Jaro", :leyte))

    lookup = look_up(editor, "Brgy. sto nino")
    expect towns_in(lookup) == ["Alangalang", "Burauen", "Carigara", "Dulag"]
    expect lookup.waiting_namesakes == 1
    expect towns_in(look_up(editor, "Mabini")) == ["Dulag"]
    expect look_up(editor, each("", " , ", "Santo Ni")).matched == 0
    expect look_up(anonymous(), "Mabini") fails e and e.kind is :signed_out
  })
}

test "no office is sent until exactly one place remains, even if they all share it" {
  play(() => {
    editor = signed_in("admin")
    tacloban = add_office(editor, "Tacloban")
    _ = add(editor, village("San Isidro", "Palo", :leyte, tacloban))
    _ = add(editor, village("San Isidro", "Dulag", :leyte, tacloban))
    reply = editor.post_call(Server.lookup.find("San Isidro", []))
    expect reply.contains("Dulag")
      and not reply.contains("Tacloban")
      and not reply.contains(tacloban)
    expect look_up(editor, "San Isidro", [saying(:town, "Jaro")]).found is none
    expect office_in(look_up(editor, "San Isidro", [saying(:town, "palo")])) == "Tacloban"

    close_office(editor, "Tacloban")
    expect look_up(editor, "San Isidro", [saying(:town, "Palo")]).found?.payout
      == :closed("Tacloban")
  })
}

test "a blank is never ruled out, and the clerk is told what couldn't be checked" {
  play(() => {
    editor = signed_in("admin")
    _ = add(editor, village("San Isidro", "Palo", :leyte))
    _ = add(editor, village("San Isidro", none, none))
    expect towns_in(look_up(editor, "San Isidro", [saying(:town, "Palo")])) == ["Palo", "?"]

    answer = saying(each(:province, :islands, :town), "Elsewhere")
    lookup = look_up(editor, "San Isidro", [Answer { detail: :kind, value: none }, copy answer])
    expect lookup.steps.map(step => step.left) == [2, 1]
    expect lookup.found?.unchecked == [answer] and lookup.found?.payout == :unknown
  })
}

test "a village is found under either name of a town that has been renamed" {
  play(() => {
    editor = signed_in("admin")
    town = add(editor, Entry { name: "Bumbaran", kind: :town, province: :lanao_del_sur })
    _ = add(editor, village("Poblacion", "Bumbaran", :lanao_del_sur))
    _ = add(editor, village("Poblacion", "Bumbaran", :cebu))
    amend(editor, town, entry => entry.name = "Amai Manabilang")

    by_new_name = look_up(editor, "Poblacion", [saying(:town, "Amai Manabilang")])
    expect by_new_name.found?.place.province == :lanao_del_sur
    expect look_up(editor, "Poblacion", [saying(:town, "Bumbaran")]).places.size == 2
    expect look_up(editor, "Bumbaran", [saying(:town, "Bumbaran")]).found?.place.id == town
  })
}

test "the full name tells a place from one whose name only includes it" {
  play(() => {
    editor = signed_in("admin")
    _ = add(editor, village("San Isidro", "Palo", :leyte))
    _ = add(editor, village("San Isidro Norte", "Palo", :leyte))
    expect look_up(editor, "San Isidro").questions.map(it => it.detail) == [:full_name]
    expect look_up(editor, "San Isidro", [saying(:full_name, "San Isidro")]).found?.place.name
      == "San Isidro"
  })
}

test "a sender who gives a place's official name as its other name doesn't rule it out" {
  play(() => {
    editor = signed_in("admin")
    _ = add(editor, Entry { ..village("Mabini", "Palo", :leyte), nicknames: ["Ibaba", "Sentro"] })
    _ = add(editor, Entry { ..village("Ibaba", "Dulag", :leyte), nicknames: ["Mabini"] })
    _ = add(editor, Entry { ..village("Ibaba", "Jaro", :leyte), nicknames: ["Pantalan"] })
    expect towns_in(look_up(editor, "Ibaba", [saying(:nickname, "Mabini")])) == ["Dulag", "Palo"]
  })
}
