import tasks
import server/scenarios { kill, start }
import ./account { joined, signed_in }
import ./helpers {
  add, add_office, amend, approve, close_office, entry_of, listed, look_up, office_in, set_open,
  village, with_two_offices,
}
import ./main { play }
import ./people { invited }
import ./proposals

with scenarios

fn approval_of_new(change_id: Str) -> calls.ExportCall<()> {
  Server.review.approve(Seen.of(Case { change_id, current: none }))
}

test "a clerk can't approve or decline, even their own change" {
  play(() => {
    clerk = joined("carlo")
    id = add(clerk, village("San Isidro", "Palo", :leyte))
    expect clerk.send(approval_of_new(id)) fails e and e.kind is :forbidden
    expect clerk.send(Server.review.decline(id, "No.")) fails e and e.kind is :forbidden

    invited("edna", :editor).0.send(approval_of_new(id))
    expect entry_of(clerk, id).town == "Palo"
  })
}

test "only its author withdraws a change, and it can't be approved after that" {
  play(() => {
    (editor, clerk) = (signed_in("admin"), joined("carlo"))
    id = add(clerk, village("San Isidro", "Palo", :leyte))
    for other in [copy editor, joined("bea")] {
      expect other.send(Server.proposals.withdraw(id)) fails e and e.kind is :not_found
    }

    clerk.send(Server.proposals.withdraw(id))
    expect editor.send(approval_of_new(id)) fails e
      and e.message == "That change has been withdrawn."
  })
}

test "when two editors and the author all decide at once, exactly one does" {
  play(() => {
    (admin, (edna, _), clerk) = (signed_in("admin"), invited("edna", :editor), joined("carlo"))
    id = add(clerk, village("San Isidro", "Palo", :leyte))
    simulate(only: [], () => {
      statuses = tasks.map_index(3, i => match i {
        0 => admin.post_call(approval_of_new(id)).status()
        1 => edna.post_call(Server.review.decline(id, "It's in Cebu.")).status()
        else => clerk.post_call(Server.proposals.withdraw(id)).status()
      })

      expect statuses.count(status => status == 200) == 1
      expect (entry_of(clerk, id) fails _) == (statuses[0] != 200)
    })
  })
}

test "when two editors approve corrections of one place at once, the later is stopped" {
  play(() => {
    (editors, clerk) = ([signed_in("admin"), invited("edna", :editor).0], joined("carlo"))
    seen = village("San Isidro", "Palo", :leyte)
    id = add(editors[0], seen)
    wanted = [Entry { ..seen, town: "Dulag" }, Entry { ..seen, landmark: "Pier" }]
    for entry in wanted { amend(clerk, id, it => it = entry) }
    cases = listed(clerk, :waiting).map(change => Case { change_id: change.id, current: seen })
    simulate(only: [], () => {
      approvals = cases.map(case => Server.review.approve(Seen.of(case)))
      replies = tasks.map_index(2, i => editors[i].post_call(approvals[i]))
      first = replies.find_where(reply => reply.status() == 200) else panic("one is approved")
      expect replies[1 - first].text_at("code") == "changed_elsewhere"
      expect entry_of(clerk, id) == wanted[first]
    })
  })
}

test "if two clerks propose the same place, only one can be approved" {
  play(() => {
    editor = signed_in("admin")
    first = add(joined("carlo"), village("Santo Niño", "Palo", :leyte))
    second = add(joined("bea"), village("Sto. Nino", "Palo", :leyte))
    editor.send(approval_of_new(first))
    expect editor.send(approval_of_new(second)) fails e
      and e.message.starts_with("That place is already in the directory.")
  })
}

test "a change goes on waiting while the office that it gives is closed" {
  play(() => {
    (editor, north, south) = with_two_offices()
    clerk = joined("carlo")
    pili = add(editor, village("Pili", "Dulag", :leyte, north))
    amend(clerk, pili, entry => entry.office_id = south)
    ipil = add(clerk, village("Ipil", "Dulag", :leyte, south))
    close_office(editor, "South")
    for change in listed(editor, :waiting) {
      expect approve(editor, change) fails e and e.message == "South has closed."
    }

    expect listed(editor, :waiting).size == 2
    expect office_in(look_up(clerk, "Pili")) == "North"

    set_open(editor, "South", true)
    for change in listed(editor, :waiting) { approve(editor, change) }
    expect [pili, ipil].all(id => entry_of(clerk, id).office_id == south)

    close_office(editor, "South")
    amend(clerk, pili, entry => entry.landmark = "Chapel")
    approve(editor, listed(editor, :waiting)[0])
    expect entry_of(clerk, pili).landmark == "Chapel"
  })
}

test "a closed office doesn't stop a correction to a place that has since been given it" {
  play(() => {
    (editor, _, south) = with_two_offices()
    id = add(editor, village("Pili", "Dulag", :leyte))
    amend(joined("carlo"), id, entry => (entry.town, entry.office_id) = ("Jaro", south))
    amend(editor, id, entry => entry.office_id = south)
    close_office(editor, "South")
    approve(editor, listed(editor, :waiting)[0])
    expect entry_of(editor, id).town == "Jaro"
  })
}

test "when an office closes as a change that gives it is approved, that's saved or goes on waiting" {
  play(() => {
    (admin, (edna, _), clerk) = (signed_in("admin"), invited("edna", :editor), joined("carlo"))
    id = add(clerk, village("Ipil", "Dulag", :leyte, add_office(admin, "South")))
    simulate(only: [], () => {
      refusals = tasks.map_index(2, i => {
        if i == 0 {
          edna.send(approval_of_new(id)) catch e { return some(e.message) }
        } else {
          close_office(admin, "South")
        }

        none
      })

      is_refused = refusals[0] == "South has closed."
      expect is_refused or refusals[0] is none
      expect listed(admin, :waiting).size == (if is_refused { 1 } else { 0 })
      expect (entry_of(clerk, id) fails _) == is_refused
    })
  })
}

test "an approval is saved once, even if the server crashes or its disk fails" {
  play(() => {
    (editor, clerk) = (signed_in("admin"), joined("carlo"))
    id = add(clerk, village("San Isidro", "Palo", :leyte))
    same_call = editor.with_header("idempotency-key", "approval")
    _ = simulate(() => same_call.post_call(approval_of_new(id)))
    same_call.send(approval_of_new(id))
    kill()
    start([])
    expect entry_of(clerk, id).town == "Palo"
    expect clerk.send(Server.proposals.withdraw(id)) fails e
      and e.message == "That change has already been approved."
  })
}
