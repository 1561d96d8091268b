import server/scenarios
import ./account { joined, signed_in }
import ./helpers { add, add_office, amend, village }
import ./main { play }
import ./records { Place }

with scenarios

test "a place isn't listed twice, but a namesake that may be another is let in" {
  play(() => {
    editor = signed_in("admin")
    palo = Entry { ..village("Santo Niño", "Palo", :leyte), landmark: "Pier" }
    id = add(editor, palo)
    expect add(editor, village("Sto. Nino", "PALO", :leyte)) fails e
      and e.message.starts_with("That place is already in the directory.")

    _ = add(editor, Entry { ..palo, landmark: "Market" })
    _ = add(editor, village("Santo Niño", "Palo", :cebu))
    _ = add(editor, village("Santo Niño", none, :leyte, add_office(editor, "Ormoc")))
    vague = add(editor, village("Santo Niño", none, :leyte))
    expect amend(editor, vague, entry => entry.town = "Palo") fails e and e.kind is :invalid

    amend(editor, id, entry => entry.is_listed = false)
    _ = add(editor, palo)
    expect amend(editor, id, entry => entry.is_listed = true) fails e and e.kind is :invalid
  })
}

test "a place can't be renamed into a duplicate of one that used to have its name" {
  play(() => {
    editor = signed_in("admin")
    id = add(editor, village("San Isidro", "Palo", :leyte))
    _ = add(editor, Entry { ..village("Mabini", "Palo", :leyte), old_names: ["San Isidro"] })
    amend(editor, id, entry => entry.nicknames = ["Ibaba"])
    expect amend(editor, id, entry => entry.name = "Mabini") fails e
      and e.message.starts_with("That place is already in the directory.")
  })
}

test "a place with a blank may be renamed to a namesake's name, since its old name still differs" {
  play(() => {
    editor = signed_in("admin")
    _ = add(editor, village("Luna", none, :leyte))
    id = add(editor, village("Mabini", none, :leyte))
    amend(
      if each(true, false) { editor } else { joined("carlo") },
      id,
      entry => entry.name = "Luna",
    )
  })
}

// ## Places that an earlier release saved

test "a town that an earlier release saved with a town can't be added again" {
  town = Entry { name: "San Isidro", kind: :town, province: :leyte }
  var db = State {}
  db.places.insert("old", Place { entry: Entry { ..town, town: "Palo" }, change_id: "" })
  expect would_become_a_duplicate(db, "new", none, town)
}

test "two saved places that have come to share a name can be corrected, but get no third" {
  first = Entry { name: "Barrio Obrero", town: "Dulag", province: :leyte }
  second = Entry { ..first, name: "Bo. Obrero" }
  var db = State {}
  db.places.insert("first", Place { entry: first, change_id: "" })
  db.places.insert("second", Place { entry: second, change_id: "" })
  for (id, entry) in [("first", copy first), ("second", copy second)] {
    expect not would_become_a_duplicate(db, id, entry, Entry { ..entry, landmark: "Chapel" })
    expect not would_become_a_duplicate(db, id, entry, Entry { ..entry, name: "Obrero" })
    expect would_become_a_duplicate(db, "new", none, entry)
  }
}
