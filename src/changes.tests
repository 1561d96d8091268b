import calls { Edit }
import server/scenarios
import ./account { joined, signed_in }
import ./helpers { add, add_office, amend, approve, as_name, entry_of, listed, village }
import ./main { play }
import ./places
import ./proposals

with scenarios

fn in_words(change: ShownChange) -> List<Text> {
  change.differences.map(it => {
    "{it.label}: {it.before else "-"} > {it.after else "-"}{if it.overrides { " !" } else { "" }}"
  })
}

test "a correction that another has overtaken is shown afresh, and keeps the other's work" {
  play(() => {
    (editor, carlo, bea) = (signed_in("admin"), joined("carlo"), joined("bea"))
    id = add(editor, village("San Isidro", "Palo", :leyte))
    amend(carlo, id, entry => (entry.name, entry.town) = ("Mabini", "Dulag"))
    amend(bea, id, entry => (entry.town, entry.landmark) = ("Jaro", "Pier"))
    [carlos, beas] = listed(editor, :waiting) else panic("two are waiting")
    expect in_words(carlos)
      == ["Name: San Isidro > Mabini", "Town: Palo > Dulag", "Old names: - > San Isidro"]

    approve(editor, carlos)
    expect approve(editor, beas) fails e and e.code == "changed_elsewhere"
    afresh = copy listed(editor, :waiting)[0]
    expect in_words(afresh) == ["Town: Dulag > Jaro !", "Landmark: - > Pier"]
    approve(editor, afresh)
    expect entry_of(bea, id)
      == Entry { ..village("Mabini", "Jaro", :leyte), landmark: "Pier", old_names: ["San Isidro"] }
    expect listed(bea, :decided).map(it => it.author) == ["bea", "carlo", "Admin"]
  })
}

test "an editor is shown every detail that a correction would change" {
  play(() => {
    (editor, carlo) = (signed_in("admin"), joined("carlo"))
    first = village("San Isidro", "Palo", :leyte, add_office(editor, "Ormoc"))
    id = add(editor, Entry { ..first, nicknames: ["Ibaba"] })
    wanted = Entry {
      name: "Mabini",
      kind: :town,
      province: :cebu,
      landmark: "Pier",
      nicknames: ["Ibaba", "Sentro"],
      old_names: ["Tabuk"],
      office_id: add_office(editor, "Bogo"),
      is_listed: false,
    }

    _ = carlo.send(
      Server.proposals.correct(id, Edit.of(entry_of(carlo, id), wanted), "I was there.")
    )
    [shown] = listed(editor, :waiting) else panic("one is waiting")
    expect shown.note == "I was there."
    expect in_words(shown) == [
      "Name: San Isidro > Mabini",
      "Kind: Village > Town or city",
      "Town: Palo > -",
      "Province: Leyte > Cebu",
      "Landmark: - > Pier",
      "Nicknames: Ibaba > Ibaba; Sentro",
      "Old names: - > San Isidro; Tabuk",
      "Payout office: Ormoc > Bogo",
      "In lookups: Yes > No",
    ]
  })
}

test "a place's history has what each change came to, and leaves out only those withdrawn" {
  play(() => {
    (editor, carlo) = (signed_in("admin"), joined("carlo"))
    id = add(editor, village("San Isidro", "Palo", :leyte))
    towns: [entries.Name] = ["Dulag", "Jaro", "Tolosa", "Burauen"]
    for town in towns { amend(carlo, id, entry => entry.town = town) }
    amend(editor, id, entry => entry.town = "Tanauan")
    [dulag, jaro, tolosa, _] = listed(editor, :waiting) else panic("four are waiting")
    approve(editor, dulag)
    editor.send(Server.review.decline(jaro.id, "It isn't."))
    carlo.send(Server.proposals.withdraw(tolosa.id))

    history = carlo.send(Server.places.page(id)).history
    expect history.map(it => (it.status, it.author, it.decision?.editor else "")) == [
      (:approved, "Admin", "Admin"),
      (:waiting, "carlo", ""),
      (:declined, "carlo", "Admin"),
      (:approved, "carlo", "Admin"),
      (:approved, "Admin", "Admin"),
    ]

    expect history[..4].flat_map(in_words) == [
      "Town: Palo > Tanauan",
      "Town: Dulag > Burauen !",
      "Town: Palo > Jaro",
      "Town: Tanauan > Dulag !",
    ]
  })
}

test "a village that becomes a town has no town, whichever correction is approved first" {
  play(() => {
    (editor, carlo, bea) = (signed_in("admin"), joined("carlo"), joined("bea"))
    id = add(editor, village("San Isidro", each(some("Palo"), none), :leyte))
    amend(carlo, id, entry => entry.kind = :town)
    amend(bea, id, entry => entry.town = "Dulag")
    approve(editor, listed(editor, :waiting)[each(0, 1)])
    approve(editor, listed(editor, :waiting)[0])

    town = Entry { name: "San Isidro", kind: :town, province: :leyte }
    expect entry_of(bea, id) == town
    expect add(editor, town) fails e
      and e.message.starts_with("That place is already in the directory.")
  })
}

test "a reason is read by the change's author and by editors, and by no other clerk" {
  play(() => {
    (editor, carlo, bea) = (signed_in("admin"), joined("carlo"), joined("bea"))
    id = add(carlo, village("San Isidro", "Palo", :leyte))
    expect listed(bea, :waiting)[0].review is none and listed(bea, :mine).is_empty()
    editor.send(Server.review.decline(id, "Check your spelling."))
    expect listed(carlo, :mine)[0].decision?.reason == "Check your spelling."
    expect listed(editor, :decided)[0].decision?.reason == "Check your spelling."
    expect listed(bea, :decided)[0].decision?.reason is none
    expect bea.send(Server.changes.wanted(id)) fails e and e.kind is :not_found
  })
}

test "the editor is warned of a place that no question could tell from another" {
  play(() => {
    (editor, carlo) = (signed_in("admin"), joined("carlo"))
    palo = add(editor, village("San Isidro", "Palo", :leyte))
    _ = add(editor, village("San Isidro", "Bogo", :cebu))
    _ = add(carlo, village("San Isidro", none, :leyte))
    _ = add(carlo, village("San Isidro", "Dulag", :leyte))
    alike = listed(editor, :waiting).map(change => (change.review?.alike else []).map(it => it.id))
    expect alike == [[palo], []]
  })
}

test "the queue is oldest first, and its second page starts where the first ends" {
  play(() => {
    (editor, carlo) = (signed_in("admin"), joined("carlo"))
    for number in 1..=22 { _ = add(carlo, Entry { name: as_name("Purok {number}") }) }

    first = editor.send(Server.changes.list(none, ""))
    second = editor.send(Server.changes.list(none, first.next else ""))
    expect first.changes.size == 20 and first.changes[0].place.name == "Purok 1"
    expect second.changes.map(it => it.place.name) == ["Purok 21", "Purok 22"]
      and second.next is none
    expect editor.send(Server.changes.count_waiting()) == 22
  })
}

test "an editor is shown that a nickname is split in two" {
  play(() => {
    editor = signed_in("admin")
    id = add(editor, Entry { name: "Luna", nicknames: ["Ibaba; Sentro"] })
    amend(joined("carlo"), id, entry => entry.nicknames = ["Ibaba", "Sentro"])
    expect in_words(listed(editor, :waiting)[0]) == ["Nicknames: \"Ibaba; Sentro\" > Ibaba; Sentro"]
  })
}

test "an editor is shown an old name that would find the place by another word" {
  play(() => {
    _ = add(joined("carlo"), Entry { name: "Palompon", old_names: ["Palo Mpon"] })
    expect in_words(listed(signed_in("admin"), :waiting)[0]).has("Old names: - > Palo Mpon")
  })
}
