import test_tabs { css }
import extra/data_table { Query }
import server/scenarios
import ./account { joined, signed_in }
import ./file_helpers { Leyte, Sheet, has_nothing_to_change }
import ./helpers {
  add, add_office, amend, close_office, import_text, look_up, village, with_sample,
}
import ./main { play }
import ./spreadsheet

with scenarios

test "a download has a ref, the import's columns and whether each place is listed" {
  play(() => {
    leyte = Leyte()
    close_office(leyte.editor, "North")
    amend(leyte.editor, leyte.luna, entry => {
      (entry.name, entry.nicknames, entry.is_listed) = ("Niño", ["Ibaba", "Luma; Bago"], false)
    })

    _ = add(leyte.editor, Entry { name: "Tanauan", kind: :town })
    text = leyte.editor.send(Server.spreadsheet.download(Query {}))
    expect text.starts_with("\u{feff}ref,")
    sheet = Sheet.read(text)
    expect sheet.rows.map(row => row[1..].join("|")) == [
      "name|kind|town|province|landmark|nicknames|old names|office|listed",
      `Niño|village|Palo|Leyte||Ibaba; "Luma; Bago"|Luna|South|no`,
      "Pili|village|Dulag|Leyte|Chapel|||North|yes",
      "Pili|village|Jaro|Leyte|Bridge|||North|yes",
      "Tanauan|town|||||||yes",
    ]

    expect sheet.column("ref").all(ref => ref.starts_with("p-"))
  })
}

test "a download has what the search and the filters let through, on all pages" {
  play(() => {
    editor = with_sample()
    expect Sheet.downloaded(editor, Query { page: 2 }).column("ref").size == 51
    query = Query { search: "san isidro", filter: "province:isabela", sort: "-name" }
    expect Sheet.downloaded(editor, query).column("name") == ["San Isidro", "Bagong Silang"]
    expect Sheet.downloaded(editor, Query { search: "nowhere" }).rows.size == 1
  })
}

test "no cell of a download runs as a formula" {
  play(() => {
    editor = signed_in("admin")
    _ = add(editor, Entry {
      name: "=A1",
      town: "+A1",
      landmark: "=1+1",
      nicknames: ["-A1"],
      old_names: ["@A1"],
      office_id: add_office(editor, " =B2"),
    })

    expect Sheet.downloaded(editor).rows[1][1..]
      == ["'=A1", "village", "'+A1", "", "'=1+1", "'-A1", "'@A1", "'=B2", "yes"]
  })
}

test "a nickname's quotes are doubled on its page, and left as they are in a download"
    with test_tabs {
  play(() => {
    editor = signed_in("admin")
    id = add(editor, Entry {
      ..village("Luna", "Palo", :leyte),
      nicknames: [`Luma "Uno"`, "Ibaba"],
    })

    expect editor.open_tab("/places/{id}").texts(css(".record dd")).has(`"Luma ""Uno"""; Ibaba`)
    sheet = Sheet.downloaded(editor)
    expect sheet.column("nicknames") == [`Luma "Uno"; Ibaba`]
    expect has_nothing_to_change(sheet.preview(editor))
  })
}

test "a download may have 1 MB, and not a byte more" with test_tabs {
  set_time_limit(2m)
  play(() => {
    editor = signed_in("admin")
    long = List.filled_by(12, n => "{n.zero_pad(2)}{"x".repeat(78)}").join(";")
    rows = List.filled_by(400, n => "Purok {n.zero_pad(3)},Palo,{long},{long}")
    _ = import_text(editor, "name,town,nicknames,old names\n" + rows.join("\n"))
    room = 1_000_000 - editor.send(Server.spreadsheet.download(Query {})).size

    // These fill the room exactly. Each takes 91 bytes, and its landmark.
    count = room / 130
    landmarks = List.filled_by(count, n => "x".repeat((room - 91 * count + n) / count))
    fillers = List.filled_by(count, n => "Sitio {n.zero_pad(4)},Palo,{landmarks[n]}")
    _ = import_text(editor, "name,town,landmark\n" + fillers.join("\n"))
    expect editor.send(Server.spreadsheet.download(Query {})).size == 1_000_000

    id = look_up(editor, "Sitio 0000").places[0].id
    amend(editor, id, entry => entry.town = "Palos")
    tab = editor.open_tab("/places")
    tab.click("Download")
    expect tab.screen().contains("Use narrower filters") and tab.downloads().is_empty()
  })
}

test "a clerk is refused a download" {
  play(() => {
    expect Sheet.downloaded(joined("carlo")) fails e and e.kind is :forbidden
  })
}
