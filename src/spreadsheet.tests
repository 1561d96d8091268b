import tasks
import server/scenarios { kill, start }
import ../share/entries { Entry }
import ./account { joined }
import ./file_helpers { Leyte, Sheet, has_nothing_to_change, mistakes_in, notes_on, said_by }
import ./helpers {
  add, add_office, amend, approve, close_office, entry_of, ids_in, listed, look_up, office_in,
  rename_office, saying, village,
}
import ./main { play }
import ./people { invited }
import ./places

with scenarios

test "a closed office's places are given another, with one correction each" {
  play(() => {
    leyte = Leyte()
    (editor, clerk) = (copy leyte.editor, joined("carlo"))
    close_office(editor, "North")
    downloaded_rows = Sheet.downloaded(editor, Query { filter: "office:{leyte.north}" })
    expect downloaded_rows.column("town") == ["Dulag", "Jaro"]
    sheet = downloaded_rows.setting(2, "office", "South").setting(3, "office", "South")
    shown = sheet.preview(editor)
    expect said_by(shown)
      == ["2: Payout office North (closed) > South", "3: Payout office North (closed) > South"]

    expect sheet.preview(clerk) fails e and e.kind is :forbidden
    expect clerk.send(sheet.confirmation(shown)) fails e and e.kind is :forbidden
    expect office_in(look_up(clerk, "Pili", [saying(:town, "Dulag")])) is none

    expect editor.send(sheet.confirmation(shown, note: "North closed")) == 2
    expect office_in(look_up(clerk, "Pili", [saying(:town, "Dulag")])) == "South"
    expect [leyte.dulag[..], leyte.jaro[..], leyte.luna[..]].map(id => notes_on(clerk, id))
      == [["North closed", ""], ["North closed", ""], [""]]

    newest = copy clerk.send(Server.places.page(leyte.jaro)).history[0]
    expect newest.status is :approved and newest.author == "Admin"
    expect newest.decision?.editor == "Admin"
    expect has_nothing_to_change(sheet.preview(editor))
  })
}

test "the details that weren't edited are kept as they are" {
  play(() => {
    leyte = Leyte()
    editor = leyte.editor
    nino = Entry {
      ..village("Santo Niño", "Palo", :leyte),
      landmark: "=1+1",
      nicknames: ["Luma; Bago"],
    }

    id = add(editor, nino)
    sheet = Sheet.downloaded(editor).setting(5, "town", "Tanauan")
    amend(editor, leyte.luna, entry => entry.name = "Mabini")
    rename_office(editor, "North", "North Pier")
    rename_office(editor, "South", "North")
    before = leyte.offices()
    expect sheet.confirm(editor) == 1
    expect entry_of(editor, id) == Entry { ..nino, town: "Tanauan" }
    expect entry_of(editor, leyte.luna).name == "Mabini" and leyte.offices() == before
  })
}

test "a clash's whole row is left out, unless it's ticked" {
  play(() => {
    leyte = Leyte()
    editor = leyte.editor
    sheet = Sheet.downloaded(editor)
      .setting(2, "landmark", "Pier")
      .setting(2, "office", "North")
      .setting(3, "office", "South")
    amend(editor, leyte.dulag, entry => entry.landmark = "School")
    amend(editor, leyte.luna, entry => entry.landmark = "Market")
    expect sheet.confirm(editor) == 1
    (pili, luna) = (entry_of(editor, leyte.dulag), entry_of(editor, leyte.luna))
    expect pili.landmark == "School" and pili.office_id == leyte.south
    expect luna.landmark == "Market" and luna.office_id == leyte.south

    expect sheet.confirm(editor, [copy sheet.preview(editor).rows[0].tick]) == 1
    expect entry_of(editor, leyte.luna)
      == Entry { ..luna, landmark: "Pier", office_id: leyte.north }
  })
}

test "nothing changes if a place that would has changed since the preview" {
  play(() => {
    leyte = Leyte()
    (editor, sheet, before) = (copy leyte.editor, leyte.both_pilis_south(), leyte.offices())
    shown = sheet.preview(editor)
    amend(editor, leyte.jaro, entry => entry.landmark = "School")
    is_changed_back = each(false, true)
    if is_changed_back {
      amend(editor, leyte.jaro, entry => entry.landmark = "Bridge")
    }

    expect editor.send(sheet.confirmation(shown)) fails e and e.code == files.out_of_date
    expect leyte.offices() == before

    // Luna wouldn't change, so what happens to it doesn't matter.
    fresh = sheet.preview(editor)
    amend(editor, leyte.luna, entry => entry.landmark = "Market")
    expect editor.send(sheet.confirmation(fresh)) == 2
    expect leyte.offices().all(id => id == leyte.south)
    expect entry_of(editor, leyte.jaro).landmark
      == if is_changed_back { "Bridge" } else { "School" }
  })
}

test "nothing changes if a row has become a mistake since the preview" {
  play(() => {
    leyte = Leyte()
    (editor, sheet, before) = (copy leyte.editor, leyte.both_pilis_south(), leyte.offices())
    shown = sheet.preview(editor)
    close_office(editor, "South")
    expect editor.send(sheet.confirmation(shown)) fails e and e.code == files.out_of_date
    expect leyte.offices() == before
    expect mistakes_in(sheet.preview(editor)) == ["3: South has closed.", "4: South has closed."]
  })
}

test "nothing changes if the file's office has come to mean another, or a duplicate has come in" {
  play(() => {
    leyte = Leyte()
    (editor, before) = (copy leyte.editor, leyte.offices())
    sheet = leyte.both_pilis_south().setting(2, "town", "Tanauan")
    shown = sheet.preview(editor)
    if each(true, false) {
      rename_office(editor, "South", "Old South")
      _ = add_office(editor, "South")
    } else {
      _ = add(editor, village("Luna", "Tanauan", :leyte))
    }

    expect editor.send(sheet.confirmation(shown)) fails e and e.code == files.out_of_date
    expect leyte.offices() == before
  })
}

test "a file's mistakes are listed together, and it can't be confirmed" {
  play(() => {
    leyte = Leyte()
    [luna, dulag, jaro] = Sheet.downloaded(leyte.editor).column("ref") else panic("there are three")
    sheet = Sheet.read("""
      ref,name,province,landmark
      {dulag},Pili,Letye,Chapel
      {jaro},,Leyte,Bridge
      {luna},Luna,Leyte,Pier
      ,Ipil,,
      {luna},Luna,Leyte,Pier
      """)

    expect mistakes_in(sheet.preview(leyte.editor)) == [
      "2: There's no province called “Letye”.",
      "3: It has no name.",
      "5: It has no ref. New places go by Import.",
      "6: Row 4 already has this place.",
    ]

    expect sheet.confirm(leyte.editor) fails e and e.kind is :invalid
    expect entry_of(leyte.editor, leyte.luna).landmark is none
  })
}

test "a province that's edited to a city is a mistake" {
  play(() => {
    editor = Leyte().editor
    city = each("Quezon City", "City of Isabela", "Cebu City", "Leyte City")
    sheet = Sheet.downloaded(editor).setting(2, "province", city).setting(3, "province", "NCR")
    expect mistakes_in(sheet.preview(editor)) == ["2: “{city}” is a city, and not a province."]
    expect said_by(sheet.preview(editor)) == ["3: Province Leyte > Metro Manila"]
  })
}

fn Sheet.in_each_order(self) -> Sheet {
  if each(true, false) { copy self } else { Sheet { rows: @rows[..1] + @rows[1..].reversed() } }
}

test "duplicates are judged on what confirming would leave, whatever the rows' order" {
  play(() => {
    leyte = Leyte()
    editor = leyte.editor
    other = add(editor, village("Luna", "Jaro", :leyte))
    moved = Sheet.downloaded(editor).setting(2, "town", "Palo")
    alone = moved.in_each_order()
    expect alone.preview(editor).mistakes is [only] and only.reason.contains("duplicate")
    expect alone.confirm(editor) fails e and e.kind is :invalid

    if each(true, false) {
      expect moved.setting(3, "town", "Jaro").in_each_order().confirm(editor) == 2
      expect entry_of(editor, leyte.luna).town == "Jaro" and entry_of(editor, other).town == "Palo"
    } else {
      expect moved.setting(3, "listed", "no").in_each_order().confirm(editor) == 2
      expect ids_in(look_up(editor, "Luna")) == [other]
    }
  })
}

test "a file follows a correction's rules, and leaves a clerk's change waiting" {
  play(() => {
    leyte = Leyte()
    editor = leyte.editor
    amend(joined("carlo"), leyte.luna, entry => entry.nicknames.push("Ilaya"))
    ref = copy Sheet.downloaded(editor).column("ref")[0]
    expect Sheet.read("name,ref\nMabini,{ref}").confirm(editor) == 1
    found = look_up(editor, "Luna").found else panic("one place was Luna")
    expect found.place.name == "Mabini" and found.place.town == "Palo" and found.has_waiting_change
    expect office_in(look_up(editor, "Luna", [saying(:town, "Palo")])) == "South"
    expect editor.send(Server.directory.list(Query {})).rows[0].former_names == "Luna"

    approve(editor, listed(editor, :waiting)[0])
    mabini = entry_of(editor, leyte.luna)
    expect mabini.name == "Mabini" and mabini.nicknames == ["Ilaya"]
    sheet = Sheet.downloaded(editor).setting(2, "old names", "")
    expect has_nothing_to_change(sheet.preview(editor))
    expect sheet.setting(2, "kind", "town").confirm(editor) == 1
    expect entry_of(editor, leyte.luna) == Entry { ..mabini, kind: :town, town: none }
  })
}

test "all of a file is saved once or none of it is, even if the server crashes or its disk fails" {
  play(() => {
    leyte = Leyte()
    sheet = leyte.both_pilis_south()
    confirmation = sheet.confirmation(sheet.preview(leyte.editor), note: "Moved")
    same_call = leyte.editor.with_header("idempotency-key", "confirmation")
    _ = simulate(() => same_call.post_call(confirmation))
    kill()
    start([])
    expect leyte.offices()[0] == leyte.offices()[1]
    expect same_call.send(confirmation) == 2
    for id in [leyte.dulag[..], leyte.jaro[..]] {
      expect notes_on(leyte.editor, id) == ["Moved", ""]
    }
  })
}

test "when two editors confirm files that share a place at once, just one file is saved" {
  play(() => {
    leyte = Leyte()
    editors = [copy leyte.editor, invited("edna", :editor).0]
    sheets = [
      leyte.both_pilis_south(),
      Sheet.downloaded(leyte.editor).setting(2, "office", "").setting(3, "office", ""),
    ]

    confirmations = sheets.map(sheet => sheet.confirmation(sheet.preview(leyte.editor)))
    simulate(only: [], () => {
      replies = tasks.map_index(2, i => editors[i].post_call(confirmations[i]))
      first = replies.find_where(reply => reply.status() == 200) else panic("one is saved")
      expect replies[1 - first].text_at("code") == files.out_of_date
      (north, south) = (some(leyte.north), some(leyte.south))
      expect leyte.offices() == if first == 0 { [south, south, south] } else { [none, north, none] }
    })
  })
}
