import ../share/office { Office }

test "an import doesn't guess between offices that an earlier release saved with one name" {
  var db = State {}
  db.offices.insert("a", Office { name: "Cebu Colon", address: "Colon Street" })
  db.offices.insert("b", Office { name: "Cebu  Colon", address: "Pier 1" })
  expect new_places(db, "name,office\nLuna,Cebu Colon") fails e
    and e.message.starts_with("Row 2: Several offices are called “Cebu Colon”.")
}
