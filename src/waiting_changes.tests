// What a lookup says of changes that are waiting for the editor.
import server/scenarios
import ../share/asking { Answer }
import ../share/entries { Entry }
import ./account { joined, signed_in }
import ./helpers { add, amend, entry_of, listed, look_up, saying, village, with_san_roques }
import ./main { play }
import ./review
import ./summaries { Summary }

with scenarios

test "an answer is only cautioned about a correction while that waits" {
  play(() => {
    (editor, carlo) = (signed_in("admin"), joined("carlo"))
    id = add(editor, village("San Isidro", "Palo", :leyte))
    amend(carlo, id, entry => entry.town = "Dulag")
    expect look_up(editor, "San Isidro").found?.has_waiting_change == true
    editor.send(Server.review.decline(listed(editor, :waiting)[0].id, "It isn't."))
    expect look_up(editor, "San Isidro").found?.has_waiting_change == false
  })
}

test "a place that was ruled out is named if one correction by itself would leave it in" {
  play(() => {
    (editor, carlo) = (signed_in("admin"), joined("carlo"))
    _ = add(editor, Entry { ..village("Pili", "Jaro", :leyte), landmark: "Bridge" })
    id = add(editor, Entry {
      ..village("Luna", "Bogo", :cebu),
      nicknames: ["Pili"],
      landmark: "Pier",
    })

    answers: List<Answer> = [saying(:province, "Leyte"), saying(:town, "Jaro")]
    amend(carlo, id, entry => entry.town = "Jaro")
    amend(carlo, id, entry => entry.province = :leyte)
    amend(carlo, id, entry => (entry.town, entry.province, entry.is_listed) = (none, none, false))
    amend(carlo, id, entry => (entry.town, entry.province, entry.nicknames) = (none, none, []))
    expect look_up(editor, "Pili", answers).found?.may_return.is_empty() == true

    amend(carlo, id, entry => (entry.town, entry.province) = (none, none))
    amend(carlo, id, entry => (entry.town, entry.province) = ("Jaro", :leyte))
    expect look_up(editor, "Pili", answers).found?.may_return == [Summary(id, entry_of(editor, id))]
  })
}

test "a town that a correction would make a village no longer answers to its own names" {
  play(() => {
    editor = signed_in("admin")
    _ = add(editor, village("Pili", "Pili", :leyte))
    id = add(editor, Entry { name: "Pili", kind: :town, old_names: ["Jaro"] })
    amend(joined("carlo"), id, entry => (entry.kind, entry.town) = (:village, "Jaro"))
    town = each("Jaro", "Pili")
    lookup = look_up(editor, "Pili", [saying(:kind, "Village"), saying(:town, town)])
    expect lookup.found?.may_return.size == (if town == "Jaro" { 1 } else { 0 })
  })
}

test "a waiting change counts as a namesake by what it would make of the place now" {
  play(() => {
    editor = signed_in("admin")
    id = add(editor, Entry { name: "Mabini", nicknames: ["Ibaba"], is_listed: false })
    amend(joined("carlo"), id, entry => entry.is_listed = true)
    amend(editor, id, entry => entry.nicknames = ["San Isidro"])
    expect look_up(editor, "San Isidro").waiting_namesakes == 1
    expect look_up(editor, "Ibaba").waiting_namesakes == 0
  })
}

test "waiting changes bring their cautions after a lead-in too" {
  play(() => {
    (editor, carlo) = (with_san_roques(), joined("carlo"))
    _ = add(carlo, village("Obrero", "Palo", :leyte))
    expect look_up(editor, "Purok 3, Obrero").waiting_namesakes == 1

    jaro = look_up(editor, "San Roque", [saying(:town, "Jaro")]).places
    amend(carlo, jaro[0].id, entry => entry.town = none)
    expect look_up(editor, "taga San Roque", [saying(:town, "Palo")]).found?.may_return == jaro
  })
}
