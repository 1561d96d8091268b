import server/scenarios
import ./account { joined, signed_in }
import ./helpers {
  add, add_office, amend, approve, close_office, entry_of, listed, puroks, village,
}
import ./main { play }

with scenarios

test "a clerk's change waits, and an editor's takes effect at once" {
  play(() => {
    (editor, clerk) = (signed_in("admin"), joined("carlo"))
    proposed = add(clerk, village("San Isidro", "Palo", :leyte))
    expect entry_of(clerk, proposed) fails e and e.kind is :not_found

    id = add(editor, village("San Isidro", "Dulag", :leyte))
    amend(clerk, id, entry => entry.town = "Tanauan")
    expect entry_of(clerk, id).town == "Dulag"
    amend(editor, id, entry => entry.town = "Tolosa")
    expect entry_of(clerk, id).town == "Tolosa"
  })
}

test "an entry is tidied" {
  play(() => {
    editor = signed_in("admin")
    untidy = Entry {
      name: " San  Isidro ",
      kind: :town,
      town: "Palo",
      landmark: "Old  pier ",
      nicknames: ["Isid ", "ISID"],
    }

    expect entry_of(editor, add(editor, untidy))
      == Entry { name: "San Isidro", kind: :town, landmark: "Old pier", nicknames: ["Isid"] }
  })
}

test "a proposal is refused if it changes nothing, or repeats one that's waiting" {
  play(() => {
    (editor, clerk) = (signed_in("admin"), joined("carlo"))
    id = add(editor, village("San Isidro", "Palo", :leyte))
    expect amend(clerk, id, entry => entry.name = "San Isidro ") fails e
      and e.message == "You haven't changed anything."

    amend(clerk, id, entry => entry.town = "Dulag")
    expect amend(joined("bea"), id, entry => entry.town = "Dulag") fails e
      and e.message == "The same change is already waiting for the editor."
  })
}

test "a correction from a form that's out of date is refused" {
  play(() => {
    editor = signed_in("admin")
    first = village("San Isidro", "Palo", :leyte)
    id = add(editor, first)
    amend(editor, id, entry => entry.town = "Dulag")
    late = Server.proposals.correct(id, Edit.of(first, Entry { ..first, landmark: "Pier" }), "")
    expect joined("carlo").send(late) fails e and e.code == "changed_elsewhere"
  })
}

test "a place can't be given an office that has closed, but may keep one" {
  play(() => {
    editor = signed_in("admin")
    ormoc = add_office(editor, "Ormoc")
    id = add(editor, village("San Isidro", "Palo", :leyte, ormoc))
    close_office(editor, "Ormoc")
    amend(editor, id, entry => entry.landmark = "Pier")
    expect add(editor, village("Luna", none, none, ormoc)) fails e
      and e.message == "Ormoc has closed."
    expect add(editor, village("Luna", none, none, "x")) fails e
      and e.message == "There's no such office."
  })
}

test "a place can't have endless nicknames or old names" {
  play(() => {
    entry = each(
      Entry { name: "Luna", nicknames: puroks(13) },
      Entry { name: "Luna", old_names: puroks(13) },
    )
    expect add(signed_in("admin"), entry) fails e and e.message.contains("up to 12 nicknames")
  })
}

test "a place that has come to have too many names can still be corrected" {
  play(() => {
    editor = signed_in("admin")
    id = add(editor, Entry { name: "Luna", nicknames: puroks(11), old_names: puroks(12) })
    amend(joined("carlo"), id, entry => entry.nicknames.push("Ibaba"))
    amend(editor, id, entry => (entry.name, entry.nicknames) = ("Mabini", puroks(12)))
    approve(editor, listed(editor, :waiting)[0])

    amend(editor, id, entry => entry.town = "Palo")
    saved = entry_of(editor, id)
    expect (saved.nicknames.size, saved.old_names.size) == (13, 13) and saved.town == "Palo"
  })
}
