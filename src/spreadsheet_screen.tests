// Bringing a file back, through the page.
import test_tabs { BrowserTab, css }
import extra/data_table { Query }
import server/scenarios { TestClient, wait }
import ./account { joined }
import ./file_helpers { Leyte, Sheet, notes_on }
import ./helpers { add, amend, close_office, entry_of, import_text, village }
import ./main { play }
import ./spreadsheet

with scenarios, test_tabs

fn bring_back(tab: BrowserTab, contents: [u8]) {
  tab.add_file("places.csv", "text/csv", contents)
  tab.type("A CSV file of up to 2 MB", "places.csv")
  tab.click("Preview")
}

fn previewing(editor: TestClient, sheet: Sheet) -> BrowserTab {
  tab = editor.open_tab("/spreadsheet")
  bring_back(tab, sheet.text())
  tab
}

// How many would change, clash, stay and are mistakes.
fn counts(tab: BrowserTab) -> Text { tab.texts(css(".stats dd")).join(" ") }

fn cells(tab: BrowserTab, table: Str) -> List<Text> {
  tab.texts(css("table[aria-label={table}] tbody td"))
}

test "an editor downloads places, brings them back and confirms once, whatever the network does" {
  set_time_limit(2m)
  play(() => {
    leyte = Leyte()
    close_office(leyte.editor, "North")
    tab = leyte.editor.open_tab("/places?filter=office:{leyte.north}")
    tab.click("Download")
    edited = tab.downloads()[0].text().replace("North", "South")
    tab.click("Bring a file back")
    bring_back(tab, edited)
    expect counts(tab) == "2 0 0 0" and tab.is_visible("2 places will change.")
    expect cells(tab, "Changes") == [
      "2", "Pili Dulag, Leyte", "Payout office North (closed) → South",
      "3", "Pili Jaro, Leyte", "Payout office North (closed) → South",
    ]

    tab.type("Note (optional)", "North closed")
    tab.set_network(each(:ok, :lost_reply(1)))
    tab.click("Confirm")
    wait(1m)
    expect tab.is_visible("Changed 2 places.") and not tab.is_visible("Confirm")
    expect notes_on(leyte.editor, leyte.jaro) == ["North closed", ""]

    bring_back(tab, edited)
    expect counts(tab) == "0 0 2 0" and tab.is_visible("There's nothing to change.")
    expect tab.is_disabled("Confirm")
  })
}

test "pressing Confirm again after a long outage doesn't correct a place twice" {
  set_time_limit(2m)
  play(() => {
    leyte = Leyte()
    tab = previewing(leyte.editor, leyte.both_pilis_south())
    tab.set_network(:lost_reply(1_000))
    tab.click("Confirm")
    wait(5m)
    tab.set_network(:ok)
    wait(1m)
    tab.click("Confirm")
    expect tab.is_visible("Changed 2 places.") and notes_on(leyte.editor, leyte.jaro).size == 2
  })
}

test "a clash shows its three values, and its row is taken once it's ticked" {
  set_time_limit(2m)
  play(() => {
    leyte = Leyte()
    sheet = Sheet.downloaded(leyte.editor)
      .setting(2, "landmark", "Pier")
      .setting(2, "office", "North")
      .setting(3, "office", "South")
    amend(leyte.editor, leyte.luna, entry => entry.landmark = "Market")
    tab = previewing(leyte.editor, sheet)
    expect counts(tab) == "1 1 1 0" and tab.is_visible("1 place will change.")
    expect tab.texts(css(".clash dd")) == ["blank", "Market", "Pier"]
    expect tab.texts(css("table[aria-label=Clashes] ins")) == ["Pier", "North"]

    tab.click("Take row 2")
    expect tab.is_visible("2 places will change.") and tab.count(css(".alert.warning")) == 0
    is_ticked = each(true, false)
    if not is_ticked { tab.click("Take row 2") }
    tab.click("Confirm")
    expect entry_of(leyte.editor, leyte.luna).landmark == if is_ticked { "Pier" } else { "Market" }
    expect entry_of(leyte.editor, leyte.dulag).office_id == leyte.south
  })
}

test "a tick isn't taken for a value that the editor hasn't seen" {
  set_time_limit(2m)
  play(() => {
    leyte = Leyte()
    sheet = Sheet.downloaded(leyte.editor).setting(2, "landmark", "Pier")
    amend(leyte.editor, leyte.luna, entry => entry.landmark = "Market")
    tab = previewing(leyte.editor, sheet)
    is_ticked_first = each(true, false)
    if is_ticked_first { tab.click("Take row 2") }
    amend(leyte.editor, leyte.luna, entry => entry.landmark = "Plaza")
    tab.click(if is_ticked_first { "Confirm" } else { "Take row 2" })
    expect tab.has_text(css(".alert.warning"), "fresh") and not tab.is_checked("Take row 2")
    expect tab.texts(css(".clash dd")) == ["blank", "Plaza", "Pier"]
    expect entry_of(leyte.editor, leyte.luna).landmark == "Plaza"
  })
}

test "a preview that's out of date is replaced, and the note is kept" {
  set_time_limit(2m)
  play(() => {
    leyte = Leyte()
    tab = previewing(leyte.editor, leyte.both_pilis_south())
    tab.type("Note (optional)", "Moved")
    amend(leyte.editor, leyte.jaro, entry => entry.landmark = "School")
    tab.double_click("Confirm")
    expect tab.has_text(css(".alert.warning"), "changed nothing")
    expect entry_of(leyte.editor, leyte.dulag).office_id == leyte.north

    wait(2s)
    tab.click("Confirm")
    expect tab.is_visible("Changed 2 places.") and notes_on(leyte.editor, leyte.dulag)[0] == "Moved"
  })
}

test "a file can't be confirmed while it has a mistake, which a tick may do away with" {
  set_time_limit(2m)
  play(() => {
    leyte = Leyte()
    editor = leyte.editor
    tab = previewing(editor, leyte.both_pilis_south())
    close_office(editor, "South")
    tab.click("Confirm")
    expect cells(tab, "Mistakes") == ["3", "South has closed.", "4", "South has closed."]
    expect counts(tab) == "0 0 1 2" and tab.is_disabled("Confirm")

    _ = add(editor, village("Luna", "Jaro", :leyte))
    swapped = Sheet.downloaded(editor).setting(2, "town", "Palo").setting(3, "town", "Jaro")
    amend(editor, leyte.luna, entry => entry.office_id = none)
    bring_back(tab, swapped.setting(3, "office", "North").text())
    expect counts(tab) == "0 1 2 1" and tab.is_disabled("Confirm")
    tab.click("Take row 3")
    expect counts(tab) == "1 1 2 0"
    tab.click("Confirm")
    expect tab.is_visible("Changed 2 places.")
  })
}

test "on a phone, each clash, change and mistake is headed by Row and its number" {
  set_time_limit(2m)
  play(() => {
    leyte = Leyte()
    sheet = Sheet.downloaded(leyte.editor)
      .setting(2, "landmark", "Pier")
      .setting(3, "office", "South")
      .setting(4, "office", "Nowhere")
    amend(leyte.editor, leyte.luna, entry => entry.landmark = "Market")
    tab = previewing(leyte.editor, sheet)
    tab.resize(390, 800)
    expect tab.texts(css("td.row-number")) == ["Row 4", "Row 2", "Row 3"]
    tab.resize(1200, 800)
    expect tab.texts(css("td.row-number")) == ["4", "2", "3"]
  })
}

test "a file that can't be read is refused, and the last preview goes" {
  set_time_limit(2m)
  play(() => {
    leyte = Leyte()
    tab = previewing(leyte.editor, leyte.both_pilis_south())
    bring_back(tab, [0xf1])
    expect tab.has_text(css(".field-error"), "CSV UTF-8") and not tab.is_visible("Confirm")
    bring_back(tab, "name\nLuna")
    expect tab.has_text(css(".field-error"), "That file has no “ref” column.")
    bring_back(tab, "x".repeat(2_000_001))
    expect tab.has_text(css(".form-error"), "That file is over 2 MB.")
  })
}

test "a preview of thousands of rows is shown a page at a time, and can be searched" {
  set_time_limit(5m)
  play(() => {
    editor = Leyte().editor
    rows = List.filled_by(2_000, n => "Purok {n.zero_pad(4)},Palo,Cebu,North")
    _ = import_text(editor, "name,town,province,office\n" + rows.join("\n"))
    text = editor.send(Server.spreadsheet.download(Query { filter: "province:cebu" }))
    tab = editor.open_tab("/spreadsheet")
    bring_back(tab, text.replace("North", "South").replace("Purok 1500", "Mabini"))
    expect counts(tab) == "2,000 0 0 0" and tab.count(css("tbody tr")) == 25
    tab.type(css("input[type=search]"), "old names")
    wait(1s)
    expect tab.texts(css("tbody ins")) == ["Mabini", "Purok 1500", "South"]
    tab.click("Confirm")
    expect tab.is_visible("Changed 2,000 places.")
  })
}

test "a clerk isn't offered any of this" {
  play(() => {
    tab = joined("carlo").open_tab("/places")
    expect not tab.is_visible("Bring a file back")
    tab.visit("/spreadsheet")
    expect tab.is_visible("Only an editor can correct places in a spreadsheet.")
    expect not tab.is_visible("Preview")
  })
}
