import ./records { Place }

test "a town that an earlier release saved with a town can't be added again" {
  town = Entry { name: "San Isidro", kind: :town, province: :leyte }
  var db = State {}
  db.places.insert("old", Place { entry: Entry { ..town, town: "Palo" }, change_id: "" })
  expect is_duplicate(db, "new", none, town)
}
