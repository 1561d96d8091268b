// The cautions that come with an answer, as a clerk sees them.
// These run in Chromium, which can be slow to start, so each has a longer time limit.
import test_tabs { css }
import server/scenarios { becomes_true }
import ../share/entries { Entry }
import ./account { joined }
import ./helpers {
  add, amend, cautions_on, close_office, listed, look_up, payout_on, search, trail_on, village,
  with_sample, with_san_roques, with_two_offices,
}
import ./main { play }
import ./review

with scenarios, test_tabs

test "a stray word is pointed out beside the only match" {
  set_time_limit(2m)
  play(() => {
    _ = with_sample()
    tab = joined("carlo").open_tab("/")
    search(tab, "Bagong Silang, Cebu")
    expect cautions_on(tab) == ["The sender also said “cebu”, which isn't on this place's record."]
  })
}

test "a short form brings no caution, and nor does Municipality of" {
  set_time_limit(2m)
  play(() => {
    (editor, north, south) = with_two_offices()
    _ = add(editor, village("Mount Carmel", "Palo", :leyte, north))
    _ = add(editor, village("President Roxas", "Jaro", :leyte, south))
    _ = add(editor, village("General Luna II", "Dulag", :leyte, north))
    cases = [
      ("Mt. Carmel", "North"),
      ("Sitio Pres. Roxas", "South"),
      ("Purok 3, Bo. Gen. Luna 2, Municipality of Dulag", "North"),
    ]

    tab = editor.open_tab("/")
    for (said, office) in cases {
      search(tab, said)
      expect payout_on(tab) == office and cautions_on(tab).is_empty()
    }
  })
}

// ## Lead-ins

test "a lead-in before a village's full name brings no caution, and a stray word still does" {
  set_time_limit(2m)
  play(() => {
    tab = with_san_roques().open_tab("/")
    cases = [
      ("Zone 2, Bo. Obrero", "Obrero", "North"),
      ("taga Luna", "Mabini", "South"),
      ("Purok 7 Jose Rizal", "Jose P. Rizal", "North"),
    ]

    for (said, name, office) in cases {
      search(tab, said)
      expect tab.texts(css(".answer h2")) == [name, office] and cautions_on(tab).is_empty()
    }

    for said in ["Purok 1, Obrero, Bohol", "Obrero, Bohol"] {
      search(tab, said)
      expect tab.texts(css(".answer h2")) == ["Obrero", "North"]
      expect cautions_on(tab)
        == ["The sender also said “bohol”, which isn't on this place's record."]
    }
  })
}

test "a zone that was passed over brings a caution, unless a village's full name follows" {
  set_time_limit(2m)
  play(() => {
    (editor, north, south) = with_two_offices()
    _ = add(editor, village("Zone 1 Poblacion", "Digos", :davao_del_sur, north))
    _ = add(editor, Entry { name: "Palo", kind: :town, province: :leyte, office_id: south })
    _ = add(editor, village("Obrero", "Dulag", :leyte, north))
    _ = add(joined("carlo"), village("Zone 4", "Palo", :leyte, north))
    cases: List<(Str, Str, Str?)> = [
      ("Zone 2 Poblacion", "North", "Zone 2"),
      ("Zone 2 Poblacion, Digos", "North", "Zone 2"),
      ("Zone 4, Palo", "South", "Zone 4"),
      ("Zone 1 Poblacion", "North", none),
      ("taga Palo", "South", none),
      ("Purok 3, Obrero", "North", none),
      ("Purok 3, Brgy. Obrero, Dulag", "North", none),
    ]

    tab = editor.open_tab("/")
    for (said, office, quoted) in cases {
      search(tab, said)
      expect payout_on(tab) == office
      expect cautions_on(tab)
        == (if quoted is some(zone) {
          [
            "“{zone}” was passed over, but may be part of the village's name. Read this place back to the sender.",
          ]
        } else {
          []
        })
    }
  })
}

test "one caution quotes the least that had to be passed over, and another has the stray word" {
  set_time_limit(2m)
  play(() => {
    (editor, north, _) = with_two_offices()
    _ = add(editor, village("Zone 1 Poblacion", "Digos", :davao_del_sur, north))
    tab = editor.open_tab("/")
    for (zone, quoted) in [("Zone 1", "Purok 3"), ("Zone 2", "Purok 3, Zone 2")] {
      search(tab, "Purok 3, {zone}, Poblacion, Cebu")
      expect payout_on(tab) == "North"
      expect cautions_on(tab) == [
        "“{quoted}” was passed over, but may be part of the village's name. Read this place back to the sender.",
        "The sender also said “cebu”, which isn't on this place's record.",
      ]
    }
  })
}

// ## Waiting changes

test "an answer on the screen follows what the editor and other clerks do" {
  set_time_limit(2m)
  play(() => {
    (editor, bea) = (with_sample(), joined("bea"))
    tab = joined("carlo").open_tab("/?said=Bagong+Silang")
    expect payout_on(tab) == "Santiago"

    id = look_up(bea, "Bagong Silang").places[0].id
    amend(bea, id, entry => entry.office_id = none)
    expect becomes_true(
      2s,
      () => cautions_on(tab) == ["A correction to this place is waiting for the editor."],
    )
    _ = add(bea, village("Bagong Silang", "Lopez", :quezon))
    expect becomes_true(2s, () => cautions_on(tab).size == 2) and payout_on(tab) == "Santiago"

    close_office(editor, "Santiago")
    expect becomes_true(2s, () => payout_on(tab) == "Its office has closed")
    _ = add(editor, village("Bagong Silang", "Labo", :camarines_norte))
    expect becomes_true(2s, () => tab.is_visible("2 places it could be")) and payout_on(tab) == ""
  })
}

test "a caution names a place that was ruled out, while a correction would leave it in" {
  set_time_limit(2m)
  play(() => {
    (editor, north, south) = with_two_offices()
    carlo = joined("carlo")
    id = add(editor, Entry { ..village("Pili", "Dulag", :leyte, north), landmark: "Chapel" })
    _ = add(editor, Entry { ..village("Pili", "Jaro", :leyte, south), landmark: "Bridge" })
    amend(carlo, id, entry => entry.town = "Jaro")
    tab = carlo.open_tab("/?said=Pili&answers=town:Jaro")
    expect payout_on(tab) == "South" and trail_on(tab) == ["2", "1"]
    expect cautions_on(tab) == [
      "Pili (Dulag, Leyte, landmark Chapel) was ruled out, but would remain if a waiting correction to it were approved.",
    ]

    editor.send(Server.review.decline(listed(editor, :waiting)[0].id, "It's in Dulag."))
    expect becomes_true(2s, () => cautions_on(tab).is_empty())
    amend(carlo, id, entry => entry.landmark = "School")
    tab.reload()
    expect payout_on(tab) == "South" and cautions_on(tab).is_empty()
  })
}

test "each place that may return is named by where it's recorded, in the order of a list" {
  set_time_limit(2m)
  play(() => {
    (editor, north, _) = with_two_offices()
    carlo = joined("carlo")
    _ = add(editor, village("Pili", "Jaro", :leyte, north))
    others = [Entry { name: "Pili", kind: :town, province: :cebu }, village("Pili", none, :bohol)]
    for other in others {
      amend(carlo, add(editor, other), entry => entry.province = :leyte)
    }

    tab = carlo.open_tab("/?said=Pili&answers=province:Leyte")
    may_return = "was ruled out, but would remain if a waiting correction to it were approved."
    expect payout_on(tab) == "North"
    expect cautions_on(tab)
      == ["Pili (town not known, Bohol) {may_return}", "Pili (a town in Cebu) {may_return}"]
  })
}
