// The lookup, as a clerk uses it. The figures are worked out by hand from sample.csv.
// These run in Chromium, which can be slow to start, so each has a longer time limit.
import test_tabs { BrowserTab, css }
import server/scenarios { becomes_true, wait }
import ../share/entries { Entry }
import ./account { joined }
import ./helpers {
  add, add_poblacions, amend, close_office, listed, look_up, search, village, with_sample,
  with_san_roques, with_two_offices,
}
import ./main { play }
import ./review

with scenarios, test_tabs

fn after_searching(said: Str) -> BrowserTab {
  _ = with_sample()
  tab = joined("carlo").open_tab("/")
  search(tab, said)
  tab
}

fn question(tab: BrowserTab) -> Text { tab.texts(css(".question h2")).join("") }
fn payout(tab: BrowserTab) -> Text { tab.texts(css(".payout h2")).join("") }
fn trail(tab: BrowserTab) -> List<Text> { tab.texts(css(".trail b")) }

fn ranking(tab: BrowserTab) -> List<Text> {
  worst_cases = tab.texts(css(".ranking b"))
  labels = tab.texts(css(".ranking button > span:first-child"))
  List.filled_by(labels.size, i => "{labels[i]} {worst_cases[i]}")
}

test "a clerk narrows 22 San Isidros to one, and only then sees an office" {
  set_time_limit(2m)
  play(() => {
    tab = after_searching("Brgy. San Isidro")
    expect tab.is_visible("22 places it could be") and question(tab) == "Which province is it in?"
    expect ranking(tab) == [
      "Province 5",
      "Landmark 7",
      "Town 9",
      "Island group 11",
      "Town or village 14",
      "Other name 18",
      "Full name 20",
    ]

    tab.click("Leyte, leaves 5")
    expect question(tab) == "What landmark is it near?" and payout(tab) == ""
    expect tab.texts(css(".whereabouts")) == [
      "Baybay City, Leyte",
      "Dulag, Leyte",
      "Palo, Leyte",
      "Town in Leyte",
      "town not known, Leyte",
    ]

    tab.click("Rice mill, leaves 1")
    expect trail(tab) == ["22", "5", "1"] and payout(tab) == "Tacloban"
    expect tab.is_visible("Palo, Leyte") and tab.has_text(css(".alert"), "This goes by a landmark")
    tab.click("Copy the address")
    expect tab.copied() == "Tacloban office, Justice Romualdez Street, Tacloban City, Leyte"

    tab.reload()
    expect payout(tab) == "Tacloban"
    tab.click("Take back Landmark")
    expect payout(tab) == "" and tab.is_visible("5 places it could be")
    tab.click("Next sender")
    expect tab.value("What the sender said") == "" and tab.address() == "/"
  })
}

test "a sender who doesn't know is asked something else, and a blank stays in the list" {
  set_time_limit(2m)
  play(() => {
    tab = after_searching("San Isidro, Leyte")
    tab.click("Province: Leyte")
    tab.click("They don't know")
    expect question(tab) == "Which town or city is it in?" and trail(tab) == ["22", "5", "5"]
    expect tab.is_visible("1 place has a blank here, so no answer rules it out.")
    expect tab.attribute(css(".ranking [aria-pressed=true] .bar > span"), "style") is some(style)
      and style.contains("40%")

    tab.click("Palo, leaves 2")
    expect tab.texts(css(".whereabouts")) == ["Palo, Leyte", "town not known, Leyte"]
    expect question(tab) == "There's nothing left to ask" and payout(tab) == ""
    tab.click("Ask again: What landmark is it near?")
    tab.click("Hanging bridge, leaves 1")
    expect payout(tab) == "Ormoc"
    expect tab.has_text(
      css(".answer"),
      "“Palo” couldn't be checked, since this place's town is blank.",
    )
  })
}

test "a clerk asks another question, and types an answer that's on no record" {
  set_time_limit(2m)
  play(() => {
    tab = after_searching("Santo Niño")
    tab.click("Ask by Province: 3 left at worst")
    tab.type("Their answer", "compostela")
    tab.click("Davao de Oro, leaves 1")
    expect payout(tab) == "None is on record"

    search(tab, "San Roque")
    tab.type("Their answer", "Tolos")
    tab.press_in("Their answer", "enter")
    expect trail(tab) == ["6"]
    tab.click("Another town: Tolos")
    expect tab.is_visible("No place fits all of those answers")
    tab.click("Take back “Tolos”")
    tab.type("Their answer", "tolosa")
    tab.press_in("Their answer", "enter")
    expect payout(tab) == "Tacloban" and tab.count(css(".alert")) == 0
  })
}

test "a city that's typed as the province offers none, and Enter records nothing" {
  set_time_limit(2m)
  play(() => {
    (editor, north, south) = with_two_offices()
    _ = add(editor, village("Bagong Silang", "Quezon City", :metro_manila, north))
    _ = add(editor, village("Bagong Silang", "Lopez", :quezon, south))
    tab = editor.open_tab("/?said=Bagong+Silang")
    expect question(tab) == "Which province is it in?"
    for city in ["Quezon City", "City of Quezon", "Cebu City"] {
      tab.type("Their answer", city)
      expect tab.count(css(".choices button")) == 0
      expect tab.has_text(css(".question"), "“{city}” is a city, and not a province.")
      tab.press_in("Their answer", "enter")
      expect trail(tab) == ["2"] and payout(tab) == ""
    }

    tab.type("Their answer", "Quezon")
    tab.press_in("Their answer", "enter")
    expect payout(tab) == "South"

    tab.click("Take back Province")
    tab.click("Ask by Town: 1 left at worst")
    tab.type("Their answer", "Quezon City")
    tab.press_in("Their answer", "enter")
    expect payout(tab) == "North"
  })
}

test "a name is suggested while it's typed, and after it's misspelled" {
  set_time_limit(2m)
  play(() => {
    tab = after_searching("San Rokue")
    expect tab.is_visible("No place is called “San Rokue”")
    tab.click("San Roque")
    expect trail(tab) == ["6"]

    tab.type("What the sender said", "sta c")
    tab.click(css("[role=option]"))
    expect trail(tab) == ["4"] and tab.value("What the sender said") == "Santa Cruz"
  })
}

fn did_they_mean(tab: BrowserTab) -> List<Text> { tab.texts(css(".dead-end button")) }

test "what's offered for a misspelling lists all of its namesakes" {
  set_time_limit(2m)
  play(() => {
    (editor, north, south) = with_two_offices()
    _ = add(editor, village("Santa Cruz Norte", "Palo", :leyte, north))
    _ = add(editor, village("Santa Cruz Sur", "Jaro", :leyte, south))
    add_poblacions(editor)
    tab = editor.open_tab("/")
    for said in ["Santa Crus", "Santa Cru", "Santa Cruzs"] {
      search(tab, said)
      expect did_they_mean(tab) == ["Santa Cruz"]
      tab.click("Santa Cruz")
      expect trail(tab) == ["2"] and payout(tab) == ""
    }

    for said in ["Poblasyon", "Poblacon"] {
      search(tab, said)
      expect did_they_mean(tab) == ["Poblacion"]
      tab.click("Poblacion")
      expect trail(tab) == ["70"]
    }
  })
}

test "an answer on the screen follows what the editor and other clerks do" {
  set_time_limit(2m)
  play(() => {
    (editor, bea) = (with_sample(), joined("bea"))
    tab = joined("carlo").open_tab("/?said=Bagong+Silang")
    expect payout(tab) == "Santiago"

    id = look_up(bea, "Bagong Silang").places[0].id
    amend(bea, id, entry => entry.office_id = none)
    expect becomes_true(
      2s,
      () => tab.texts(css(".alert")) == ["A correction to this place is waiting for the editor."],
    )
    _ = add(bea, village("Bagong Silang", "Lopez", :quezon))
    expect becomes_true(2s, () => tab.count(css(".alert")) == 2) and payout(tab) == "Santiago"

    close_office(editor, "Santiago")
    expect becomes_true(2s, () => payout(tab) == "Its office has closed")
    _ = add(editor, village("Bagong Silang", "Labo", :camarines_norte))
    expect becomes_true(2s, () => tab.is_visible("2 places it could be")) and payout(tab) == ""
  })
}

test "the last sender's office isn't left on the screen while the network is slow" {
  set_time_limit(2m)
  play(() => {
    tab = after_searching("Santa Cruz")
    tab.click("Leyte, leaves 1")
    expect payout(tab) == "Tacloban"
    tab.set_network(:late_request(5s), only: "lookup/find")
    if each(true, false) { search(tab, "San Roque") } else { tab.click("Take back Province") }
    expect payout(tab) == ""
    wait(20s)
    expect question(tab) != ""
  })
}

test "an address that has been tampered with still shows the lookup" {
  set_time_limit(2m)
  play(() => {
    tab = with_sample().open_tab("/?said=San+Roque&answers=town&answers=town&answers=color:red")
    expect trail(tab) == ["6", "6", "6"]
  })
}

test "a stray word is pointed out beside the only match" {
  set_time_limit(2m)
  play(() => {
    tab = after_searching("Bagong Silang, Cebu")
    expect tab.texts(css(".alert"))
      == ["The sender also said “cebu”, which isn't on this place's record."]
  })
}

test "a caution names a place that was ruled out, while a correction would leave it in" {
  set_time_limit(2m)
  play(() => {
    (editor, north, south) = with_two_offices()
    carlo = joined("carlo")
    id = add(editor, Entry { ..village("Pili", "Dulag", :leyte, north), landmark: "Chapel" })
    _ = add(editor, Entry { ..village("Pili", "Jaro", :leyte, south), landmark: "Bridge" })
    amend(carlo, id, entry => entry.town = "Jaro")
    tab = carlo.open_tab("/?said=Pili&answers=town:Jaro")
    expect payout(tab) == "South" and trail(tab) == ["2", "1"]
    expect tab.texts(css(".alert")) == [
      "Pili (Dulag, Leyte, landmark Chapel) was ruled out, but would remain if a waiting correction to it were approved.",
    ]

    editor.send(Server.review.decline(listed(editor, :waiting)[0].id, "It's in Dulag."))
    expect becomes_true(2s, () => tab.count(css(".alert")) == 0)
    amend(carlo, id, entry => entry.landmark = "School")
    tab.reload()
    expect payout(tab) == "South" and tab.count(css(".alert")) == 0
  })
}

fn passed_over(tab: BrowserTab) -> Text { tab.texts(css(".passed-over")).join("") }

test "the page says what it passed over, and keeps all that was typed" {
  set_time_limit(2m)
  play(() => {
    tab = with_san_roques().open_tab("/")
    search(tab, "Purok 3, San Roque")
    expect tab.texts(css(".whereabouts")) == ["Baclayon, Bohol", "Jaro, Leyte", "Palo, Leyte"]
    expect payout(tab) == "" and question(tab) == "Which town or city is it in?"
    expect passed_over(tab) == "Passed over “Purok 3”, and looked up what follows."

    tab.click("Palo, leaves 1")
    if each(false, true) { tab.reload() }
    expect payout(tab) == "North" and tab.count(css(".alert")) == 0
    expect passed_over(tab).contains("“Purok 3”")
    expect tab.value("What the sender said") == "Purok 3, San Roque"

    search(tab, "San Roque")
    expect trail(tab) == ["3"] and passed_over(tab) == ""
    search(tab, "Purok 3, Mabuhay")
    expect tab.is_visible("No place is called “Purok 3, Mabuhay”")
    expect passed_over(tab).contains("“Purok 3”")
  })
}

test "a lead-in before a village's full name brings no caution, and a stray word still does" {
  set_time_limit(2m)
  play(() => {
    tab = with_san_roques().open_tab("/")
    cases = [
      ("Zone 2, Bo. Obrero", "Obrero", "North"),
      ("taga Luna", "Mabini", "South"),
      ("Purok 7 Jose Rizal", "Jose P. Rizal", "North"),
    ]

    for (said, name, office) in cases {
      search(tab, said)
      expect tab.texts(css(".answer h2")) == [name, office] and tab.count(css(".alert")) == 0
    }

    for said in ["Purok 1, Obrero, Bohol", "Obrero, Bohol"] {
      search(tab, said)
      expect tab.texts(css(".answer h2")) == ["Obrero", "North"]
      expect tab.texts(css(".alert"))
        == ["The sender also said “bohol”, which isn't on this place's record."]
    }
  })
}

test "a zone that was passed over brings a caution, unless a village's full name follows" {
  set_time_limit(2m)
  play(() => {
    (editor, north, south) = with_two_offices()
    _ = add(editor, village("Zone 1 Poblacion", "Digos", :davao_del_sur, north))
    _ = add(editor, Entry { name: "Palo", kind: :town, province: :leyte, office_id: south })
    _ = add(editor, village("Obrero", "Dulag", :leyte, north))
    _ = add(joined("carlo"), village("Zone 4", "Palo", :leyte, north))
    cases: List<(Str, Str, Str?)> = [
      ("Zone 2 Poblacion", "North", "Zone 2"),
      ("Zone 2 Poblacion, Digos", "North", "Zone 2"),
      ("Zone 4, Palo", "South", "Zone 4"),
      ("Zone 1 Poblacion", "North", none),
      ("taga Palo", "South", none),
      ("Purok 3, Obrero", "North", none),
      ("Purok 3, Brgy. Obrero, Dulag", "North", none),
    ]

    tab = editor.open_tab("/")
    for (said, office, quoted) in cases {
      search(tab, said)
      expect payout(tab) == office
      expect tab.texts(css(".alert"))
        == (if quoted is some(zone) {
          [
            "“{zone}” was passed over, but may be part of the village's name. Read this place back to the sender.",
          ]
        } else {
          []
        })
    }
  })
}
