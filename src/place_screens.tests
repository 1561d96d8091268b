// Adding and correcting places, through the page.
import test_tabs { css }
import server/scenarios { becomes_true, wait }
import ../share/entries { Entry }
import ./account { joined, signed_in }
import ./helpers {
  add, add_lunas, add_office, amend, close_office, entry_of, listed, look_up, search, village,
}
import ./main { play }
import ./review

with scenarios, test_tabs

test "a clerk adds a place that a lookup didn't find, and finds it once it's approved" {
  play(() => {
    editor = signed_in("admin")
    _ = (add_office(editor, "Ormoc"), add_office(editor, "Ormoc Pier"))
    close_office(editor, "Ormoc Pier")
    tab = joined("carlo").open_tab("/")
    search(tab, "Ipil")
    tab.click("Add it to the directory")
    expect tab.value("Name") == "Ipil" and tab.is_visible("No other place has this name.")
    tab.type("Town", "Ormoc City")
    tab.type("Province", "leyte")
    tab.type("Nearest payout office", "orm")
    expect tab.texts(css("[role=option]")) == ["Ormoc"]
    tab.click(css("[role=option]"))
    tab.type("Nicknames", "Pantalan")
    tab.press_in("Nicknames", "enter")
    tab.type("How do you know?", "I grew up there.")
    tab.click("Send to the editor")
    expect tab.address() == "/changes" and tab.is_visible("I grew up there.")
    expect tab.texts(css("dd"))
      == ["Ipil", "Village", "Ormoc City", "Leyte", "blank", "Pantalan", "blank", "Ormoc"]

    tab.visit("/?said=Pantalan")
    expect tab.is_visible("One with that name is waiting for the editor's approval.")
    editor.open_tab("/changes").click("Approve Ipil")
    expect becomes_true(2s, () => tab.texts(css(".payout h2")) == ["Ormoc"])
  })
}

test "a place that's renamed through the form shows its old name, and its history" {
  play(() => {
    editor = signed_in("admin")
    ormoc = add_office(editor, "Ormoc")
    id = add(editor, Entry { ..village("San Isidro", "Palo", :leyte, ormoc), old_names: ["Tabuk"] })
    close_office(editor, "Ormoc")
    tab = editor.open_tab("/places/{id}")
    tab.click("Correct this place")
    tab.click("Save")
    expect tab.is_visible("You haven't changed anything.")
    tab.type("Name", "Mabini")
    tab.type("Province", "")
    tab.type("Old names", "Lumang Bayan")
    tab.press_in("Old names", "enter")
    tab.click("Save")
    expect tab.texts(css(".record dd")) == [
      "Mabini",
      "Village",
      "Palo",
      "blank",
      "blank",
      "blank",
      "Tabuk; San Isidro; Lumang Bayan",
      "Ormoc (closed)",
    ]
    expect tab.texts(css(".change .eyebrow")) == ["Correction", "New place"]
  })
}

test "the form warns of a look-alike until a detail tells them apart" {
  play(() => {
    editor = signed_in("admin")
    _ = (add(editor, village("Luna", "Palo", :leyte)), add(editor, village("Luna", "Bogo", :cebu)))
    tab = joined("carlo").open_tab("/places/new?name=Luna")
    expect tab.texts(css(".namesakes")) == ["2 other places have this name."]
    tab.type("Province", "leyte")
    expect tab.texts(css(".look-alikes li")) == ["Luna Palo, Leyte"]
    tab.type("Town", "Palo")
    tab.click("Send to the editor")
    expect tab.has_text(css("form.card"), "That place is already in the directory.")
    tab.type("Town", "Dulag")
    expect tab.is_visible("These details tell it from all the others.")
  })
}

test "the form counts all of a place's namesakes, and lists five that look like it" {
  play(() => {
    editor = signed_in("admin")
    add_lunas(editor, 30)
    tab = editor.open_tab("/places/new?name=Luna")
    expect tab.texts(css(".namesakes")) == ["30 other places have this name."]
    expect tab.is_visible("No question is sure to tell it from:")
    expect tab.count(css(".look-alikes li")) == 5
  })
}

test "the form's warning follows other people's changes, and catches up after an outage" {
  set_time_limit(2m)
  play(() => {
    editor = signed_in("admin")
    id = add(editor, village("Luna", "Palo", :leyte))
    tab = joined("carlo").open_tab("/places/new?name=Luna")
    expect tab.texts(css(".look-alikes li")) == ["Luna Palo, Leyte"]
    amend(editor, id, entry => entry.town = "Jaro")
    expect becomes_true(2s, () => tab.texts(css(".look-alikes li")) == ["Luna Jaro, Leyte"])

    tab.set_network(:offline)
    tab.type("Town", "Dulag")
    wait(1m)
    tab.set_network(:ok)
    expect becomes_true(10s, () => tab.is_visible("These details tell it from all the others."))
  })
}

test "a clerk revises a place that was declined, and it's sent once though the reply is lost" {
  play(() => {
    (editor, carlo) = (signed_in("admin"), joined("carlo"))
    id = add(carlo, village("Luna", "Palo", :leyte, add_office(editor, "Ormoc")))
    editor.send(Server.review.decline(id, "It's in Dulag."))
    tab = carlo.open_tab("/changes")
    tab.click("Revise Luna")
    expect tab.value("Town") == "Palo" and tab.value("Nearest payout office") == "Ormoc"
    tab.type("Town", "Dulag")
    tab.set_network(:lost_reply(1))
    tab.click("Send to the editor")
    wait(20s)
    expect tab.address() == "/changes"
    expect listed(editor, :waiting).map(change => change.place.town else "") == ["Dulag"]
  })
}

test "a form that was open during someone else's change doesn't undo it" {
  play(() => {
    (editor, carlo) = (signed_in("admin"), joined("carlo"))
    id = add(editor, village("Luna", "Palo", :leyte))
    tab = carlo.open_tab("/places/{id}/correct")
    tab.click("Include it in lookups")
    amend(editor, id, entry => entry.town = "Dulag")
    expect becomes_true(2s, () => tab.value("Town") == "Dulag")
    wait(1s)
    tab.click("Send to the editor")  // The first press is stopped, to point out the new town.
    expect listed(editor, :waiting).is_empty()
    tab.click("Send to the editor")
    expect tab.texts(css("dt")) == ["In lookups"] and entry_of(carlo, id).is_listed
  })
}

test "a correction that was declined is revised from the place as it is now" {
  play(() => {
    (editor, carlo) = (signed_in("admin"), joined("carlo"))
    id = add(editor, village("Luna", "Palo", :leyte))
    amend(carlo, id, entry => entry.landmark = "Peir")
    editor.send(Server.review.decline(listed(editor, :waiting)[0].id, "Check the spelling."))
    amend(editor, id, entry => entry.town = "Dulag")
    tab = carlo.open_tab("/changes")
    tab.click("Revise Luna")
    expect tab.value("Landmark") == "Peir" and tab.value("Town") == "Dulag"
    tab.type("Landmark", "Pier")
    tab.click("Send to the editor")
    expect tab.texts(css("dd")) == ["blank → Pier", "blank → Peir"]
  })
}

test "a form that has a nickname is still filled in after a look at a namesake, or a reload" {
  set_time_limit(2m)
  play(() => {
    editor = signed_in("admin")
    _ = (add_office(editor, "Ormoc"), add(editor, village("Luna", none, :leyte)))
    id = add(editor, village("Ipil", none, none))
    tab = joined("carlo").open_tab(each("/places/new", "/places/{id}/correct"))
    tab.type("Name", "Luna")
    tab.type("Province", "leyte")
    tab.type("Nearest payout office", "orm")
    tab.click(css("[role=option]"))
    tab.type("Nicknames", "Pantalan")
    tab.press_in("Nicknames", "enter")
    wait(2s)
    if each(true, false) {
      tab.click(css(".look-alikes a"))
      wait(2s)
      tab.back()
    } else {
      tab.reload()
    }

    wait(2s)
    expect tab.value("Name") == "Luna" and tab.value("Province") == "leyte"
    expect tab.value("Nearest payout office") == "Ormoc" and tab.is_visible("Pantalan")
  })
}

test "a form starts afresh once it has been sent or canceled" {
  set_time_limit(2m)
  play(() => {
    id = add(signed_in("admin"), village("Ipil", none, none))
    address: Text = each("/places/new", "/places/{id}/correct")
    tab = joined("carlo").open_tab(address)
    tab.type("Name", "Luna")
    tab.type("Town", "Palo")
    wait(2s)
    tab.click(each("Send to the editor", "Cancel"))
    wait(2s)
    tab.visit(address)
    wait(2s)
    expect tab.value("Town") == "" and not tab.has_text(css("main"), "Palo")
  })
}

test "one press sends a name that was typed without Enter" {
  set_time_limit(2m)
  play(() => {
    (editor, carlo) = (signed_in("admin"), joined("carlo"))
    tab = carlo.open_tab("/places/new")
    tab.type("Name", "Ipil")
    tab.type("Town", "Dulag")
    tab.type("Nicknames", "Pantalan")
    tab.click("Send to the editor")
    expect listed(editor, :waiting).map(change => change.place.nicknames) == [["Pantalan"]]

    id = copy listed(editor, :waiting)[0].id
    editors_tab = editor.open_tab("/changes")
    editors_tab.click("Approve Ipil")
    editors_tab.visit("/places/{id}/correct")
    editors_tab.type("Old names", "Luma")
    editors_tab.click("Save")
    expect look_up(carlo, "Luma").found?.place.name == "Ipil"
  })
}

table Typed | label: Str  | text: Str  | shown: Str {
  name      | "Name"      | "Mabini"   | "Mabini"
  kind      | "Kind"      | "town"     | "Town or city"
  town      | "Town"      | "Dulag"    | "Dulag"
  province  | "Province"  | "leyte"    | "Leyte"
  landmark  | "Landmark"  | "Chapel"   | "Chapel"
  nickname  | "Nicknames" | "Pantalan" | "Pantalan"
  old_name  | "Old names" | "Luma"     | "Luma"
}

// What a form's screen asks the server for.
table Slow | call: Str {
  preview  | "look_alikes/preview"
  offices  | "offices/list"
}

test "one press sends a form once, whichever field came last and whatever is still loading" (
  last: Typed,
  slow: Slow,
  is_correction: Bool,
  is_editor: Bool,
) {
  set_time_limit(2m)
  play(() => {
    editor = signed_in("admin")
    id = add(editor, village("Ipil", none, none))
    author = if is_editor { copy editor } else { joined("carlo") }
    tab = author.open_tab(if is_correction { "/places/{id}" } else { "/?said=Luna" })
    if slow is :offices { tab.set_network(:late_reply(1s), only: slow.call) }
    tab.click(if is_correction { "Correct this place" } else { "Add it to the directory" })
    expect becomes_true(2s, () => tab.is_visible("Cancel"))
    if slow is :preview { tab.set_network(:late_reply(1s), only: slow.call) }
    tab.type(last.label, last.text)
    tab.click(if is_editor { "Save" } else { "Send to the editor" })
    wait(5s)

    sent = listed(author, :mine).filter(change => change.id != id)
    expect sent.map(change => change.is_new_place) == [not is_correction]
    expect sent[0].differences.any(it => it.after == last.shown)
  })
}
