test "the ways to write one name have one key" {
  expect key(each("Santo Niño", "Brgy. Sto. Niño", " santo  nino ", "STO-NINO")) == "santonino"
  expect key("Santo Nin\u{303}o") == "santonino"
  expect key(each("Lapu-Lapu City", "City of Lapulapu")) == "lapulapu"
  expect key(each("Barangay 12", "bgy 12")) == "12"
}

test "Bo means Barrio at the start of a name, before a full stop or a space and another word" {
  expect key(each("Barrio Obrero", "Bo. Obrero", "bo obrero", " BO.Obrero", "Bo\u{a0}Obrero"))
    == "obrero"
  expect key("Brgy. Bo. Obrero") == "obrero"
  expect key(each("Bo-ol", "Bool", "Bo'ol", "Brgy. Bo-ol")) == "bool"
  expect key(each("Bo", "Bo.", "Bo ", "Barrio Bo")) == "bo"
  expect key(each("Bo, Leyte", "Bo., Leyte")) == "boleyte"
  expect key("Tam Bo Norte") == "tambonorte"
}

test "Bo. and Barrio are the same before any name" (name: Text) {
  rest = "x{name}"
  expect words("Bo. {rest}") == words("Barrio {rest}")
}

test "a word that's a Roman numeral from I to XX is a number, apart from an i joined by a hyphen" {
  expect key(each("Poblacion II", "Pob. ii", "Poblacion-II", "Poblacion (2)")) == "poblacion2"
  expect key(each("Zone I", "Zone - I", "Zone I-", "Zone 1")) == "zone1"
  expect key(each("Barangay XIX-A", "19A")) == "19a"
  expect key(each("Tab-i", "TAB-I", "Tab\u{2011}i", "Tabi")) == "tabi"
  expect key("I-ba") == "iba" and key("-I Ba") == "1ba"
  expect words("XXI IIII L Dos Vic") == ["xxi", "iiii", "l", "dos", "vic"]
}

test "only a numeral of one letter is also a middle initial" {
  expect whole_keys("Pio V. Corpuz") == ["pio5corpuz", "piocorpuz"]
  expect not keys_in(each("Pio 5 Corpuz", "Pio VI Corpuz")).has("piocorpuz")
}

test "a name that's only filler keeps its words" {
  expect key("Barangay") == "barangay"
  expect key(each("", " ", "?!")) == ""
}

test "a name is found by any run of its whole words" {
  expect keys_in("San Isidro (Pob.)")
    == ["san", "sanisidro", "sanisidropoblacion", "isidro", "isidropoblacion", "poblacion"]
}

test "a name is also found with all of its middle initials left out, and with no other gap" {
  expect keys_in("Jose P. Rizal").has("joserizal") and key("Jose P. Rizal") == "joseprizal"
  expect keys_in("Gen. Jose P. L. Rizal Norte").has(each("joserizal", "joseplrizal"))
  expect not keys_in("Jose P. L. Rizal").has(each("joseprizal", "joselrizal"))
  expect whole_keys("J. P. Rizal B") == ["jprizalb", "jrizalb"]
  expect not keys_in(each("San Isidro Norte", "San 1 Norte", "San de Norte")).has("sannorte")
}

test "every name is found by its own key" (name: Text) {
  expect key(name).is_empty() or keys_in(name).has(key(name))
}
