import ./records { Place }

test "a town that an earlier release saved with a town can't be added again" {
  town = Entry { name: "San Isidro", kind: :town, province: :leyte }
  var db = State {}
  db.places.insert("old", Place { entry: Entry { ..town, town: "Palo" }, change_id: "" })
  expect is_duplicate(db, "new", none, town)
}

test "two saved places that have come to share a name can be corrected, but get no third" {
  first = Entry { name: "Barrio Obrero", town: "Dulag", province: :leyte }
  second = Entry { ..first, name: "Bo. Obrero" }
  var db = State {}
  db.places.insert("first", Place { entry: first, change_id: "" })
  db.places.insert("second", Place { entry: second, change_id: "" })
  for (id, entry) in [("first", copy first), ("second", copy second)] {
    expect not is_duplicate(db, id, entry, Entry { ..entry, landmark: "Chapel" })
    expect not is_duplicate(db, id, entry, Entry { ..entry, name: "Obrero" })
    expect is_duplicate(db, "new", none, entry)
  }
}

test "a correction leaves alone two saved nicknames that have come to be one" {
  was = Entry { name: "Luna", nicknames: ["Barrio Obrero", "Bo. Obrero"] }
  wanted = Entry { ..was, landmark: "Chapel" }
  expect vetted(State {}, wanted, was) == wanted
  repeated = Entry { ..was, nicknames: was.nicknames + [each("Obrero", "Bo. Obrero")] }
  expect vetted(State {}, repeated, was) == was
}
