// Deciding on changes, through the page.
import test_tabs { css }
import server/scenarios { becomes_true, wait }
import ./account { joined, signed_in }
import ./changes
import ./helpers {
  add, add_office, amend, close_office, entry_of, listed, puroks, village, with_two_offices,
}
import ./main { play }
import ./people { invited }
import ./proposals

with scenarios, test_tabs

test "an editor sees what a correction alters, and approves it once whatever the network does" {
  play(() => {
    ((edna, _), carlo) = (invited("edna", :editor), joined("carlo"))
    (ormoc, tacloban) = (add_office(edna, "Ormoc"), add_office(edna, "Tacloban"))
    id = add(edna, village("San Isidro", none, :leyte, ormoc))
    amend(carlo, id, entry => (entry.town, entry.office_id) = ("Palo", tacloban))

    tab = edna.open_tab("/changes")
    expect tab.texts(css("nav .badge")) == ["1"]
    expect tab.texts(css("dt")) == ["Town", "Payout office"]
    expect tab.texts(css("dd")) == ["blank → Palo", "Ormoc → Tacloban"]
    tab.set_network(each(:ok, :lost_request(1), :lost_reply(1), :repeat(5s)))
    tab.click("Approve San Isidro")
    wait(20s)
    expect tab.is_visible("Nothing is waiting for the editor.")
      and tab.count(css("nav .badge")) == 0
    expect not tab.has_text(css("body"), "already been approved")
    expect entry_of(carlo, id).office_id == tacloban and listed(edna, :decided).size == 2

    tab.click("Decided")
    expect tab.texts(css(".byline"))[0].contains("Approved by edna")
  })
}

test "an editor is told that another town makes no difference to what's now a town" {
  play(() => {
    editor = signed_in("admin")
    id = add(editor, village("San Isidro", "Palo", :leyte))
    amend(joined("carlo"), id, entry => entry.town = "Dulag")
    amend(editor, id, entry => entry.kind = :town)
    tab = editor.open_tab("/changes")
    expect tab.is_visible("This makes no difference to the place.") and tab.count(css("dd")) == 0
  })
}

test "an editor is told which office has closed, and the change stays in the queue" {
  play(() => {
    (editor, _, south) = with_two_offices()
    _ = add(joined("carlo"), village("Ipil", "Dulag", :leyte, south))
    close_office(editor, "South")
    tab = editor.open_tab("/changes")
    tab.click("Approve Ipil")
    expect tab.has_text(css("body"), "South has closed.")
    expect tab.texts(css(".change > header > .badge")) == ["Waiting"]
  })
}

test "an editor whose screen has changed under them is stopped once" {
  play(() => {
    (admin, (edna, _)) = (signed_in("admin"), invited("edna", :editor))
    id = add(admin, village("San Isidro", "Palo", :leyte))
    amend(joined("carlo"), id, entry => entry.town = "Dulag")
    tab = edna.open_tab("/changes")
    amend(admin, id, entry => entry.town = "Jaro")
    expect becomes_true(2s, () => tab.is_visible("Changed since it was proposed"))
    wait(1s)

    tab.click("Approve San Isidro")
    expect tab.has_text(css("body"), "has changed since") and entry_of(admin, id).town == "Jaro"
    tab.click("Approve San Isidro")
    expect entry_of(admin, id).town == "Dulag"
  })
}

test "a clerk is told why their change was declined, and can withdraw another" {
  play(() => {
    carlo = joined("carlo")
    _ = add(carlo, village("Luna", "Palo", :leyte))
    _ = add(carlo, village("Rizal", "Palo", :leyte))
    mine = carlo.open_tab("/changes")
    expect mine.texts(css(".change h3")) == ["Rizal", "Luna"]
      and not mine.is_visible("Approve Luna")

    queue = signed_in("admin").open_tab("/changes")
    expect queue.texts(css(".change h3")) == ["Luna", "Rizal"]
    queue.click("Decline Luna")
    queue.type("Reason", " ")
    queue.click("Decline it")
    expect queue.is_visible("Say why, in up to 500 characters.")
    queue.type("Reason", "It's in Dulag.")
    queue.click("Decline it")
    expect becomes_true(2s, () => mine.is_visible("Why it was declined: It's in Dulag."))

    wait(1s)
    mine.click("Withdraw Rizal")
    mine.click(css("dialog button", text: "Withdraw"))
    expect mine.texts(css(".change > header > .badge")) == ["Withdrawn", "Declined"]
    expect becomes_true(2s, () => queue.is_visible("Nothing is waiting for the editor."))
  })
}

test "the queue marks a duplicate, and a place that would be hard to tell from another" {
  play(() => {
    (editor, carlo) = (signed_in("admin"), joined("carlo"))
    _ = add(carlo, village("Sto. Niño", "Palo", :leyte))
    _ = add(carlo, village("Santo Nino", none, :leyte))
    _ = add(editor, village("Santo Niño", "Palo", :leyte))
    tab = editor.open_tab("/changes")
    expect tab.is_disabled("Approve Sto. Niño") and tab.is_enabled("Approve Santo Nino")
    expect tab.texts(css(".look-alikes li")) == ["Santo Niño Palo, Leyte"]
  })
}

test "an editor who clears the queue's last page isn't told that nothing is waiting" {
  play(() => {
    (editor, carlo) = (signed_in("admin"), joined("carlo"))
    for name in puroks(21) { _ = add(carlo, village(name, "Palo", :leyte)) }
    tab = editor.open_tab("/changes")
    tab.click("Next page")
    tab.click("Approve Purok 20")
    expect tab.texts(css("nav .badge")) == ["20"]
    expect tab.texts(css(".empty")) == ["There are no more on this page."]
  })
}

test "the queue says that nothing is waiting only if its first page is empty" {
  play(() => {
    (editor, carlo) = (signed_in("admin"), joined("carlo"))
    ids = puroks(21).map(name => add(carlo, village(name, "Palo", :leyte)))
    cursor = editor.send(Server.changes.list(:waiting, "")).next else panic("there are two pages")
    left = each(0, 1, 20, 21)
    for id in ids[left..] { carlo.send(Server.proposals.withdraw(id)) }

    for after in ["", cursor[..]] {
      tab = editor.open_tab("/changes?after={after}")
      expect tab.is_visible("Nothing is waiting for the editor.") == (left == 0 and after == "")
    }
  })
}

test "with nothing waiting, a wide screen says so in its middle" {
  play(() => {
    tab = signed_in("admin").open_tab("/changes")
    tab.resize(1600, 700)
    (message, page) = (tab.bounding_box(css(".empty")), tab.bounding_box(css("main")))
    expect ((message.x + message.width / 2.0) - (page.x + page.width / 2.0)).abs() < 1.0
  })
}
