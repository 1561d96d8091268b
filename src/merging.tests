const first = Entry { name: "San Isidro", town: "Palo", nicknames: ["Ibaba", "Crossing"] }

fn renamed(entry: Entry, name: Name) -> Entry { merged(entry, entry, Entry { ..entry, name }) }

test "a place that's renamed keeps each name that it had" {
  expect renamed(renamed(first, "Mabini"), "Rizal").old_names == ["San Isidro", "Mabini"]
}

test "a place that takes back its old name isn't listed as formerly itself" {
  expect renamed(renamed(first, "Mabini"), "San Isidro").old_names == ["Mabini"]
}

test "a new spelling isn't shown as a rename" {
  respelled = renamed(Entry { name: "sto nino" }, "Santo Niño")
  expect respelled.name == "Santo Niño" and respelled.former_names().is_empty()
}

test "an old name can be added, but not dropped" {
  mabini = renamed(first, "Mabini")
  wanted = Entry { ..mabini, old_names: ["Tabuk"] }
  expect merged(mabini, mabini, wanted).old_names == ["San Isidro", "Tabuk"]
}

test "two corrections of different details both stand" {
  current = Entry { ..renamed(first, "Mabini"), nicknames: ["Ibaba", "Crossing", "Ilaya"] }
  wanted = Entry { ..first, town: none, nicknames: ["Crossing", "ILAYA", "Sentro"] }
  expect merged(current, first, wanted) == Entry {
    name: "Mabini",
    old_names: ["San Isidro"],
    nicknames: ["Crossing", "Ilaya", "Sentro"],
  }
}

test "a nickname can be respelled, and one that someone else removed stays gone" {
  wanted = Entry { ..first, nicknames: ["Ibabá", "Crossing"] }
  expect merged(first, first, wanted).nicknames == ["Crossing", "Ibabá"]
  expect merged(Entry { ..first, nicknames: ["Ibaba"] }, first, wanted).nicknames == ["Ibabá"]
}

test "a correction that was proposed earlier doesn't list a place again" {
  unlisted = Entry { ..first, is_listed: false }
  expect not merged(unlisted, first, Entry { ..first, town: "Tanauan" }).is_listed
}

test "any correction mends a town that was saved with a town" {
  saved = Entry { ..first, kind: :town }
  expect merged(saved, saved, Entry { ..saved, landmark: "Pier" }).town is none
}
