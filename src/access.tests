import server/access_test { Customer }
import server/scenarios { TestClient, anonymous }
import server/two_worlds
import ../share/entries { Name }
import ./account { joined, signed_in }
import ./helpers { add, add_office, upload, village }
import ./main { play }
import ./people { invited }
import ./review
import ./spreadsheet
import ./importing

// This fails if a user can see or change what's another's, or use what's only for staff. It finds
// each export by itself. The directory is the same for everyone, so what reads it is `:shared`.
test "each route keeps users apart" with scenarios {
  set_time_limit(5m)
  access_test.run(play, set_up_users, [
    :shared("/_calls/account/join"),
    :shared("/_calls/reset/*"),
    :shared("/_calls/changes/count_decided"),
    :shared("/_calls/changes/count_waiting"),
    :shared("/_calls/changes/list"),
    :shared("/_calls/directory/*"),
    :shared("/_calls/look_alikes/*"),
    :shared("/_calls/lookup/*"),
    :shared("/_calls/offices/list"),
    :shared("/_calls/places/*"),
    :shared("/_calls/proposals/add_place"),
    :shared("/_calls/proposals/correct"),
    :shared("/_calls/suggestions/*"),
  ])
}

// The test above lets a `:shared` route send anything. This one plays a scene twice, changing only
// a secret, and fails if any route then sends an outsider something different. Copy it for each
// thing that your app hides, such as a private title or a bid.
test "only editors can tell what a clerk's email address is" with scenarios {
  set_time_limit(5m)
  two_worlds.run(play, worlds => {
    (admin, (bo, _)) = (signed_in("admin"), invited("bo"))
    outsiders = [bo, anonymous()]
    _ = worlds.secretly_either(
      owner: admin,
      outsiders: outsiders,
      () => admin.post_call(Server.people.invite("Ann", "ann@example.com", :clerk)),
      () => admin.post_call(Server.people.invite("Ann", "amy@example.com", :clerk)),
    )

    for outsider in outsiders { try_to_send_files(outsider) }
  })
}

test "no other clerk can tell why a change was declined" with scenarios {
  set_time_limit(5m)
  two_worlds.run(play, worlds => {
    (admin, carlo, bea) = (signed_in("admin"), joined("carlo"), joined("bea"))
    _ = add(admin, village("Luna", "Palo", :leyte))
    id = add(carlo, village("San Isidro", "Palo", :leyte))
    outsiders = [bea, anonymous()]
    _ = worlds.secretly_either(
      owner: admin,
      outsiders: outsiders,
      () => admin.post_call(Server.review.decline(id, "Careless")),
      () => admin.post_call(Server.review.decline(id, "Unproven")),
    )

    for outsider in outsiders { try_to_send_files(outsider) }
  })
}

// two_worlds can't make up these calls by itself.
fn try_to_send_files(person: TestClient) {
  _ = person.post_call(Server.importing.from_file(upload("name,town\nSan Isidro,Palo")))
  _ = person.post_call(Server.importing.load_sample())
  _ = person.post_call(Server.spreadsheet.confirm("ref", [], "", ""))
}

// List what a lower role may use after `except`, so that a route that's added later is refused too.
const only_for_admins = """
  /_calls/people/* except /_calls/people/list /_calls/people/invite /_calls/people/withdraw
  /_calls/people/set_disabled
  """

// `leavers` lets someone go on using what's shared, which here is the whole directory.
const only_for_members = """
  /_calls/* except /_calls/account/join /_calls/account/sign_in /_calls/reset/* /_calls/sign_out
  """

// This is called for each of two users, on one server. If the test can't make an export work, it
// prints a line to add here, and a release waits for that.
fn set_up_users(name: Str) -> Customer {
  (user, signed_out, admin) = (joined(name), joined("old-{name}"), signed_in("admin"))
  expect signed_out.post("/_calls/sign_out", "").status() == 204
  ((editor, _), (leaver, leaver_id)) =
    (invited("editor-{name}", :editor), invited("left-{name}", :editor))
  (disabled, disabled_id) = invited("disabled-{name}", :editor)
  admin.send(Server.people.set_disabled(disabled_id, true))
  office_id = add_office(admin, "Office of {name}")
  _ = add(user, village("San Isidro", Name.of(name), :leyte, office_id))
  Customer {
    people: [user],
    staff: [copy admin, copy editor],  // They may see every user's data.
    staff_only: [
      "/_calls/people/*", "/_calls/offices/add", "/_calls/offices/update", "/_calls/review/*",
      "/_calls/importing/*", "/_calls/spreadsheet/*",
    ],
    refused: [
      (signed_out, only_for_members),
      (disabled, only_for_members),
      (editor, only_for_admins),
    ],
    leavers: [(leaver, admin.new_call(Server.people.set_disabled(leaver_id, true)))],
  }
}
