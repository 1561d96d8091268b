// Importing places and loading the sample, through the page.
import test_tabs { css }
import extra/data_table { Query }
import server/scenarios { TestClient, wait }
import ../share/entries { Entry }
import ./account { joined, signed_in }
import ./directory
import ./helpers { add_office, entry_of }
import ./main { play }

with scenarios, test_tabs

test "an empty directory offers the sample to an editor, and not to a clerk" {
  play(() => {
    clerk = joined("carlo").open_tab("/")
    expect clerk.is_visible("The directory is empty") and not clerk.is_visible("Load a sample")
    tab = signed_in("admin").open_tab("/")
    tab.click("Load a sample")
    tab.click("Load it")
    wait(1s)
    expect tab.is_visible("51 places are on record.")
      and clerk.is_visible("51 places are on record.")
  })
}

test "an editor imports a file, after being told of its mistake" {
  play(() => {
    tab = signed_in("admin").open_tab("/import")
    expect tab.has_text(css("dl"), "A row with neither is a mistake.")
    expect tab.has_text(css("form .warning"), "Importing a file again may bring back places")
    tab.add_file("bad.csv", "text/csv", "name,province\nLuna,Leyt")
    tab.add_file("good.csv", "text/csv", "name,kind\nLuna,town\nRizal,village\nLuna,town")
    tab.type("A CSV file of up to 1 MB", "bad.csv")
    tab.click("Import")
    expect tab.is_visible("Row 2: There's no province called “Leyt”.")
    tab.type("A CSV file of up to 1 MB", "good.csv")
    tab.click("Import")
    expect tab.is_visible("Added 2 places, and skipped 1 already listed.")
  })
}

// ## Rows to check

// Returns the numbers of the rows that the page asks the editor to check.
fn rows_to_check(editor: TestClient, sheet: Text) -> List<Text> {
  tab = editor.open_tab("/import")
  tab.add_file("places.csv", "text/csv", sheet)
  tab.type("A CSV file of up to 1 MB", "places.csv")
  tab.click("Import")
  expect tab.has_text(css(".alert.success"), "Added")
  tab.texts(css(".rows-to-check")).flat_map(text => text.split_text(", ").map(it => Text(it)))
}

test "an editor is told of a skipped row that may be another place" {
  play(() => {
    editor = signed_in("admin")
    _ = (add_office(editor, "Ormoc"), add_office(editor, "Tacloban"))
    sheet = """
      name,town,province,old names,office
      Ilaya,Jaro,Leyte,,Ormoc
      Ilaya,Jaro,Leyte,,Tacloban
      ILAYA,Jaro,Leyte,,Ormoc
      Mabini,Jaro,Leyte,Tugop,Ormoc
      Tugop,Jaro,Leyte,,Ormoc
      """

    expect rows_to_check(editor, sheet) == ["3", "6"]
  })
}

type Word = luna | ipil

data Line {
  name: Word,
  town: Word?,
  landmark: Word?,
  nickname: Word?,
  old_name: Word?,
  office: Word?,
}

type Lines = List<Line> where it.size <= 5

fn Line.written(self) -> Text {
  cells = [some(@name), @town, @landmark, @nickname, @old_name, @office]
  cells.map(cell => Text(cell?.name else "")).join(",") + ",Leyte,village"
}

fn Line.is_all_in(self, entry: Entry, office_ids: Map<Text, Text>) -> Bool {
  names = [copy entry.name] + entry.nicknames + entry.old_names
  entry.name == @name.name
    and (entry.town else "") == (@town?.name else "")
    and (@landmark is none or (entry.landmark else "") == (@landmark?.name else ""))
    and [@nickname, @old_name].all(other => other is none or names.any(it => it == other?.name))
    and (@office is none or entry.office_id == office_ids.get(@office?.name else ""))
}

test "each row of an import ends up on record, or else the editor is told of it" (lines: Lines) {
  set_time_limit(2m)
  play(() => {
    editor = signed_in("admin")
    office_ids = Map.of(Word.all, word => (Text(word.name), add_office(editor, word.name)))
    header = "name,town,landmark,nicknames,old names,office,province,kind\n"
    told = rows_to_check(editor, header + lines.map(line => line.written()).join("\n"))

    saved = editor.send(Server.directory.list(Query {})).rows.map(row => entry_of(editor, row.id))
    for at, line in lines {
      expect told.has("{at + 2}") or saved.any(entry => line.is_all_in(entry, office_ids))
    }

    // The first row, and an exact repeat of it, need no checking.
    for at, line in lines { expect line != lines[0] or not told.has("{at + 2}") }
  })
}
