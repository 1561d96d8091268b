import server/scenarios
import ./account { joined, signed_in }
import ./directory
import ./file_helpers { Sheet }
import ./helpers { add, add_office, entry_of, ids_in, import_text, look_up }
import ./main { play }

with scenarios

test "a file's columns may come in any order, and importing it again adds nothing" {
  play(() => {
    editor = signed_in("admin")
    office_id = add_office(editor, "Ormoc")
    text = "\u{feff}Office,Name,Old names,Nicknames,Province,Town,Landmark\r\n"
      + "ormoc,Mabini,San Isidro,Ibaba; Sentro,Compostela Valley,Maco,\"Pier, old\"\r\n,,,,,,\r\n,Luna,,,,Palo,\r\n"
    expect import_text(editor, text) == Imported { added: 2 }
    expect import_text(editor, text) == Imported { skipped: 2 }

    id = look_up(editor, "San Isidro").places[0].id
    expect entry_of(editor, id) == Entry {
      name: "Mabini",
      town: "Maco",
      province: :davao_de_oro,
      landmark: "Pier, old",
      nicknames: ["Ibaba", "Sentro"],
      old_names: ["San Isidro"],
      office_id,
    }
  })
}

test "a file that has a mistake adds nothing, and says where it is" {
  play(() => {
    editor = signed_in("admin")
    mistakes: List<(Str, Str)> = [
      (
        "name,town,province\nLuna,Palo,Leyte\nLuna,Jaro,Leyt",
        "Row 3: There's no province called “Leyt”.",
      ),
      (
        "name,town,province\nLuna,Palo,Leyte\n\n\nLuna,Jaro,Leyt",
        "Row 5: There's no province called “Leyt”.",
      ),
      ("name,town,office\nLuna,Palo,\nLuna,Jaro,Ormoc", "Row 3: There's no office called “Ormoc”."),
      ("name,town\nLuna,?", "Row 2: “?” isn't a name"),
      ("name,town\nLuna,Jaro\n,Palo", "Row 3: It has no name."),
      ("name,kind\nLuna,island", "Row 2: Its kind has to be"),
      ("name,city\nLuna,Palo", "“city” isn't a column."),
      ("name,town,town\nLuna,Palo,Jaro", "There are two “town” columns."),
      ("name,town\nLuna,Palo,Leyte", "Row 2: It has more cells"),
      ("name\n\"Luna", "That file isn't CSV"),
      ("", "That file is empty."),
    ]

    for (text, message) in mistakes {
      expect import_text(editor, text) fails e and e.message.starts_with(message)
    }

    expect import_text(editor, [0xf1]) fails e and e.message.contains("CSV UTF-8")
    expect look_up(editor, "Luna").matched == 0
  })
}

test "an import has no blank or listed column, and no cell past its last, even an empty one" {
  play(() => {
    editor = signed_in("admin")
    columns = "They are: name, kind, town, province, landmark, nicknames, old names, office."
    heading = each("", "listed", "ref")
    expect import_text(editor, "name,town,{heading}\nIpil,Palo") fails e
      and e.message == "“{heading}” isn't a column. {columns}"
    expect import_text(editor, "name,town\n{each("Ipil,Palo,", ",,")}") fails e
      and e.message == "Row 2: It has more cells than there are columns."
  })
}

test "an import is refused for its first mistake, even if it later stops being CSV" {
  play(() => {
    expect import_text(signed_in("admin"), "name,town\n,Palo\n\"Luna") fails e
      and e.message == "Row 2: It has no name."
  })
}

test "an imported cell keeps its apostrophe, and is blank if it has only spaces of any kind" {
  play(() => {
    editor = signed_in("admin")
    _ = import_text(editor, "name,town,landmark,province\nIpil,Palo,'=1+1,\u{a0}")
    expect entry_of(editor, ids_in(look_up(editor, "Ipil"))[0])
      == Entry { name: "Ipil", town: "Palo", landmark: "'=1+1" }
  })
}

test "a city in the province column is a mistake, and in the town column it's a town" {
  play(() => {
    editor = signed_in("admin")
    start = "name,town,province\nBagong Silang,Quezon City,"
    city = each("Quezon City", "City of Isabela", "Cebu City")
    expect import_text(editor, "{start}{city}\nLuna,Palo,Leyte") fails e
      and e.message == "Row 2: “{city}” is a city, and not a province."
    expect editor.send(Server.directory.size()) == 0

    expect import_text(editor, "{start}NCR\nBagong Silang,Lopez,Quezon") == Imported { added: 2 }
    saved = look_up(editor, "Bagong Silang").places
    expect saved.map(place => "{place.town else ""}, {place.province?.label else ""}")
      == ["Quezon City, Metro Manila", "Lopez, Quezon"]
  })
}

test "a row with neither a kind nor a town is refused, and one with just a town is a village" {
  play(() => {
    editor = signed_in("admin")
    start = "name,kind,town,province\nPili,,Dulag,Leyte\n"
    expect import_text(editor, start + each("Luna,,,Leyte", "Luna, , ,Leyte", "Luna")) fails e
      and e.message == "Row 3: It has no town, so give its kind: “village” or “town”."
    expect import_text(editor, "name\nLuna") fails e
      and e.message.starts_with("Row 2: It has no town")
    expect editor.send(Server.directory.size()) == 0

    expect import_text(editor, start + "Luna,town,,Leyte") == Imported { added: 2 }
    expect look_up(editor, "Pili").found?.place.kind == :village
    expect look_up(editor, "Luna").found?.place.kind == :town
  })
}

test "a barangay or sitio is a village, and a municipality or city is a town with no town" {
  play(() => {
    editor = signed_in("admin")
    _ = import_text(editor, """
      name,kind,town,province
      Ipil,Barangay,Palo,Leyte
      Luna,sitio,Palo,Leyte
      Jaro,Municipality,,Leyte
      Ormoc,city,Palo,Leyte
      """)

    expect Sheet.downloaded(editor).rows[1..].map(row => row[1..4].join("|"))
      == ["Ipil|village|Palo", "Jaro|town|", "Luna|village|Palo", "Ormoc|town|"]
  })
}

test "only an editor imports, and the sample only goes in an empty directory" {
  play(() => {
    clerk = joined("carlo")
    expect import_text(clerk, "name\nLuna") fails e and e.kind is :forbidden
    expect clerk.send(Server.importing.load_sample()) fails e and e.kind is :forbidden

    editor = signed_in("admin")
    expect editor.send(Server.importing.load_sample()) == Imported { added: 51 }
    expect editor.send(Server.importing.load_sample()) fails e and e.kind is :invalid
  })
}

test "one real place or office is enough to keep the sample out" {
  play(() => {
    editor = signed_in("admin")
    _ = if each(true, false) {
      add_office(editor, "Real")
    } else {
      add(editor, Entry { name: "Real" })
    }

    expect editor.send(Server.importing.load_sample()) fails e
      and e.message == "The sample can only be loaded into an empty directory."
  })
}
