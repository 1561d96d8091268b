import server/scenarios
import ./account { signed_in }
import ./file_helpers {
  Leyte, Sheet, directory_with, has_nothing_to_change, mistakes_in, ref_in, said_by,
}
import ./helpers { add, add_office, amend, close_office, rename_office, village }
import ./main { play }
import ./previews { Clash, Preview }
import ./records { Approval }
import ./spreadsheet

with scenarios

test "an unedited file changes nothing, whatever has happened to places and offices" {
  play(() => {
    leyte = Leyte()
    editor = leyte.editor
    _ = add(editor, Entry {
      ..village("Santo Niño", "Palo", :leyte),
      landmark: "=1+1",
      nicknames: ["Luma; Bago"],
    })

    sheet = Sheet.downloaded(editor)
    expect sheet.rows.all(row => row.all(cell => not cell.starts_with("=")))
    amend(editor, leyte.luna, entry => entry.name = "Mabini")
    rename_office(editor, "North", "North Pier")
    rename_office(editor, "South", "North")
    close_office(editor, "North Pier")
    expect has_nothing_to_change(sheet.preview(editor)) and sheet.preview(editor).staying == 4
    expect said_by(sheet.setting(5, "town", "Tanauan").preview(editor))
      == ["5: Town Palo > Tanauan"]
  })
}

test "a file doesn't change a place just to tidy what an earlier release saved" {
  db = directory_with(Entry { name: "Palo", kind: :town, town: "Jaro", nicknames: ["Uno", "Dos"] })
  cells = each(",Uno; Dos", ",Dos; Uno", "Dulag,Uno; Dos")
  expect plan(db, corrections_file.rows_of("ref,town,nicknames\n{ref_in(db)},{cells}"), [])
    == Plan { staying: 1 }
}

test "a file of corrections may have an empty last column, and a formula loses its apostrophe" {
  play(() => {
    editor = signed_in("admin")
    _ = add(editor, village("Luna", "Palo", :leyte))
    sheet = Sheet.downloaded(editor)
    file = "{each("ref,town,", "ref,town")}\n{sheet.column("ref")[0]},Jaro,"
    preview = editor.send(Server.spreadsheet.preview(file, []))
    expect said_by(preview) == ["2: Town Palo > Jaro"] and preview.mistakes.is_empty()
    expect said_by(sheet.setting(2, "landmark", "'=1+1").preview(editor))
      == ["2: Landmark - > =1+1"]
  })
}

test "a detail that the file and someone else have changed differently is a clash" {
  play(() => {
    leyte = Leyte()
    editor = leyte.editor
    sheet = Sheet.downloaded(editor)
      .setting(2, "landmark", "Pier")
      .setting(2, "office", "North")
      .setting(3, "office", "South")
    amend(editor, leyte.dulag, entry => entry.landmark = "School")
    amend(editor, leyte.luna, entry => entry.landmark = "Market")
    preview = sheet.preview(editor)
    expect said_by(preview) == [
      "2 clashes: Landmark Market > Pier, Payout office South > North",
      "3: Payout office North > South",
    ]

    expect preview.rows[0].clashes
      == [Clash { label: "Landmark", downloaded: none, present: "Market", in_file: "Pier" }]
    expect (preview.staying, preview.to_change) == (1, 1)

    ticks = [copy preview.rows[0].tick]
    expect sheet.preview(editor, ticks).to_change == 2
    amend(editor, leyte.luna, entry => entry.landmark = "Plaza")
    expect sheet.preview(editor, ticks).to_change == 1
    amend(editor, leyte.luna, entry => entry.landmark = "Pier")
    expect said_by(sheet.preview(editor))[0] == "2: Payout office South > North"
  })
}

test "a clash names its detail" {
  play(() => {
    leyte = Leyte()
    (sheet, east) = (Sheet.downloaded(leyte.editor), add_office(leyte.editor, "East"))
    amend(leyte.editor, leyte.luna, entry => {
      entry = Entry {
        ..village("Rizal", "Jaro", :abra, east),
        landmark: "Pier",
        nicknames: ["Uno"],
      }
    })

    row = "Mabini,,Cebu,Market,Dos,Tabuk,North"
    header = "ref,name,town,province,landmark,nicknames,old names,office"
    preview = Sheet.read("{header}\n{sheet.column("ref")[0]},{row}").preview(leyte.editor)
    expect preview.rows[0].clashes == [
      Clash { label: "Name", downloaded: "Luna", present: "Rizal", in_file: "Mabini" },
      Clash { label: "Town", downloaded: "Palo", present: "Jaro", in_file: none },
      Clash { label: "Province", downloaded: "Leyte", present: "Abra", in_file: "Cebu" },
      Clash { label: "Landmark", downloaded: none, present: "Pier", in_file: "Market" },
      Clash { label: "Payout office", downloaded: "South", present: "East", in_file: "North" },
    ]

    expect said_by(preview)[0]
      .contains("Nicknames Uno > Uno; Dos, Old names Luna > Luna; Rizal; Tabuk")
  })
}

test "a closed office is a mistake only where the file would newly give it" {
  play(() => {
    leyte = Leyte()
    sheet = Sheet.downloaded(leyte.editor)
      .setting(2, "landmark", "Pier")
      .setting(3, "office", "South")
      .setting(4, "office", "South")
    amend(leyte.editor, leyte.dulag, entry => entry.office_id = leyte.south)
    close_office(leyte.editor, "South")
    preview = sheet.preview(leyte.editor)
    expect mistakes_in(preview) == ["4: South has closed."]
    expect said_by(preview) == ["2: Landmark - > Pier"] and preview.staying == 1
  })
}

test "two downloads of one place can't both be in a file, and nor can a made-up ref" {
  play(() => {
    leyte = Leyte()
    first = Sheet.downloaded(leyte.editor).column("ref")
    amend(leyte.editor, leyte.luna, entry => entry.landmark = "Pier")
    second = Sheet.downloaded(leyte.editor).column("ref")
    file = "ref,listed\n{first[0]},maybe\n{second[0]},yes\n{leyte.jaro},yes\n{first[1]},yes,x"
    expect mistakes_in(Sheet.read(file).preview(leyte.editor)) == [
      "2: Its “listed” has to be “yes” or “no”.",
      "3: Row 2 already has this place.",
      "4: Its ref is unknown. Leave each ref as it was downloaded.",
      "5: It has a cell that's under no column.",
    ]
  })
}

fn rows_with_mistakes(preview: Preview) -> List<Int> { preview.mistakes.map(it => it.number) }

test "two rows can't make duplicates between them" {
  play(() => {
    leyte = Leyte()
    amend(leyte.editor, leyte.jaro, entry => entry.town = "Dulag")
    cell = each("", "Pier")
    sheet = Sheet.downloaded(leyte.editor).setting(3, "landmark", cell).setting(4, "landmark", cell)
    expect rows_with_mistakes(sheet.preview(leyte.editor)) == [3, 4]
  })
}

test "duplicates that an earlier release saved can still be corrected, but not by both moving" {
  var db = directory_with(village("Bo. Obrero", "Palo", :leyte))
  db.places.insert("2", Place { entry: village("Barrio Obrero", "Palo", :leyte), change_id: "2" })
  var second = db.changes.get("1") else panic("it has that change")
  second.proposal.place_id = "2"
  second.outcome = :approved(Approval("edna", Moment.epoch(), none, access.place(db, "2").entry))
  db.changes.insert("2", second)

  file = spreadsheet.file_of(db, ["1", "2"])
  given_south = plan(db, corrections_file.rows_of(file.replace(",yes", "South,yes")), [])
  expect given_south.corrections.size == 2 and given_south.mistakes.is_empty()
  expect plan(db, corrections_file.rows_of(file.replace("Palo", "Jaro")), []).mistakes.size == 2
}

test "a duplicate is the mistake of the row that makes it, and depends on the ticks" {
  play(() => {
    leyte = Leyte()
    editor = leyte.editor
    _ = add(editor, village("Luna", "Jaro", :leyte))
    moved = Sheet.downloaded(editor).setting(2, "town", "Palo")
    expect rows_with_mistakes(moved.setting(3, "office", "North").preview(editor)) == [2]

    swapped = moved.setting(3, "town", "Jaro").setting(3, "office", "North")
    amend(editor, leyte.luna, entry => entry.office_id = none)
    preview = swapped.preview(editor)
    expect rows_with_mistakes(preview) == [2]
    expect rows_with_mistakes(swapped.preview(editor, [copy preview.rows[1].tick])) == []
  })
}

test "a file may have 2 MB, even if each byte of it has to be escaped" {
  set_time_limit(2m)
  play(() => {
    editor = Leyte().editor
    file = "ref\n" + "\u{1}".repeat(1_999_996)
    expect editor.send(Server.spreadsheet.preview(file, [])).mistakes.size == 1
    expect editor.send(Server.spreadsheet.preview(file + "x", [])) fails e
      and e.message.starts_with("That file is over 2 MB.")
  })
}
