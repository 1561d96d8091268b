// The lookup, as a clerk uses it. The figures are worked out by hand from sample.csv.
// These run in Chromium, which can be slow to start, so each has a longer time limit.
import test_tabs { BrowserTab, css }
import server/scenarios { wait }
import ./account { joined, signed_in }
import ./helpers {
  add, add_lunas, add_poblacions, cautions_on, payout_on, search, trail_on, village, with_sample,
  with_san_roques, with_two_offices,
}
import ./main { play }

with scenarios, test_tabs

fn after_searching(said: Str) -> BrowserTab {
  _ = with_sample()
  tab = joined("carlo").open_tab("/")
  search(tab, said)
  tab
}

fn question(tab: BrowserTab) -> Text { tab.texts(css(".question h2")).join("") }

fn ranking(tab: BrowserTab) -> List<Text> {
  worst_cases = tab.texts(css(".ranking b"))
  labels = tab.texts(css(".ranking button > span:first-child"))
  List.filled_by(labels.size, i => "{labels[i]} {worst_cases[i]}")
}

// ## Questions and answers

// This is README.md's example.
test "a clerk narrows 22 San Isidros to one, and only then sees an office" {
  set_time_limit(2m)
  play(() => {
    tab = after_searching("Brgy. San Isidro")
    expect tab.is_visible("22 places it could be") and question(tab) == "Which province is it in?"
    expect ranking(tab) == [
      "Province 5",
      "Landmark 7",
      "Town 9",
      "Island group 11",
      "Town or village 14",
      "Other name 18",
      "Full name 20",
    ]

    tab.click("Leyte, leaves 5")
    expect question(tab) == "What landmark is it near?" and payout_on(tab) == ""
    expect tab.texts(css(".whereabouts")) == [
      "Baybay City, Leyte",
      "Dulag, Leyte",
      "Palo, Leyte",
      "Town in Leyte",
      "town not known, Leyte",
    ]

    tab.click("Rice mill, leaves 1")
    expect trail_on(tab) == ["22", "5", "1"] and payout_on(tab) == "Tacloban"
    expect tab.is_visible("Palo, Leyte") and tab.has_text(css(".alert"), "This goes by a landmark")
    tab.click("Copy the address")
    expect tab.copied() == "Tacloban office, Justice Romualdez Street, Tacloban City, Leyte"

    tab.reload()
    expect payout_on(tab) == "Tacloban"
    tab.click("Take back Landmark")
    expect payout_on(tab) == "" and tab.is_visible("5 places it could be")
    tab.click("Next sender")
    expect tab.value("What the sender said") == "" and tab.address() == "/"
  })
}

test "a sender who doesn't know is asked something else, and a blank stays in the list" {
  set_time_limit(2m)
  play(() => {
    tab = after_searching("San Isidro, Leyte")
    tab.click("Province: Leyte")
    tab.click("They don't know")
    expect question(tab) == "Which town or city is it in?" and trail_on(tab) == ["22", "5", "5"]
    expect tab.is_visible("1 place has a blank here, so no answer rules it out.")
    expect tab.attribute(css(".ranking [aria-pressed=true] .bar > span"), "style") is some(style)
      and style.contains("40%")

    tab.click("Palo, leaves 2")
    expect tab.texts(css(".whereabouts")) == ["Palo, Leyte", "town not known, Leyte"]
    expect question(tab) == "There's nothing left to ask" and payout_on(tab) == ""
    tab.click("Ask again: What landmark is it near?")
    tab.click("Hanging bridge, leaves 1")
    expect payout_on(tab) == "Ormoc"
    expect tab.has_text(
      css(".answer"),
      "“Palo” couldn't be checked, since this place's town is blank.",
    )
  })
}

test "a clerk asks another question, and types an answer that's on no record" {
  set_time_limit(2m)
  play(() => {
    tab = after_searching("Santo Niño")
    tab.click("Ask by Province: 3 left at worst")
    tab.type("Their answer", "compostela")
    tab.click("Davao de Oro, leaves 1")
    expect payout_on(tab) == "None is on record"

    search(tab, "San Roque")
    tab.type("Their answer", "Tolos")
    tab.press_in("Their answer", "enter")
    expect trail_on(tab) == ["6"]
    tab.click("Another town: Tolos")
    expect tab.is_visible("No place fits all of those answers")
    tab.click("Take back “Tolos”")
    tab.type("Their answer", "tolosa")
    tab.press_in("Their answer", "enter")
    expect payout_on(tab) == "Tacloban" and cautions_on(tab).is_empty()
  })
}

test "a question shows 24 choices, and says how many more can be found by typing" {
  set_time_limit(2m)
  play(() => {
    editor = signed_in("admin")
    add_lunas(editor, 30)
    tab = editor.open_tab("/?said=Luna")
    expect question(tab) == "Which town or city is it in?"
    expect tab.count(css(".choices button")) == 24 and tab.is_visible("Type to find the other 6.")
  })
}

test "a city that's typed as the province offers none, and Enter records nothing" {
  set_time_limit(2m)
  play(() => {
    (editor, north, south) = with_two_offices()
    _ = add(editor, village("Bagong Silang", "Quezon City", :metro_manila, north))
    _ = add(editor, village("Bagong Silang", "Lopez", :quezon, south))
    tab = editor.open_tab("/?said=Bagong+Silang")
    expect question(tab) == "Which province is it in?"
    for city in ["Quezon City", "City of Quezon", "Cebu City"] {
      tab.type("Their answer", city)
      expect tab.count(css(".choices button")) == 0
      expect tab.has_text(css(".question"), "“{city}” is a city, and not a province.")
      tab.press_in("Their answer", "enter")
      expect trail_on(tab) == ["2"] and payout_on(tab) == ""
    }

    tab.type("Their answer", "Quezon")
    tab.press_in("Their answer", "enter")
    expect payout_on(tab) == "South"

    tab.click("Take back Province")
    tab.click("Ask by Town: 1 left at worst")
    tab.type("Their answer", "Quezon City")
    tab.press_in("Their answer", "enter")
    expect payout_on(tab) == "North"
  })
}

// ## What's typed

fn passed_over(tab: BrowserTab) -> Text { tab.texts(css(".passed-over")).join("") }

test "the page says what it passed over, and keeps all that was typed" {
  set_time_limit(2m)
  play(() => {
    tab = with_san_roques().open_tab("/")
    search(tab, "Purok 3, San Roque")
    expect tab.texts(css(".whereabouts")) == ["Baclayon, Bohol", "Jaro, Leyte", "Palo, Leyte"]
    expect payout_on(tab) == "" and question(tab) == "Which town or city is it in?"
    expect passed_over(tab) == "Passed over “Purok 3”, and looked up what follows."

    tab.click("Palo, leaves 1")
    if each(false, true) { tab.reload() }
    expect payout_on(tab) == "North" and cautions_on(tab).is_empty()
    expect passed_over(tab).contains("“Purok 3”")
    expect tab.value("What the sender said") == "Purok 3, San Roque"

    search(tab, "San Roque")
    expect trail_on(tab) == ["3"] and passed_over(tab) == ""
    search(tab, "Purok 3, Mabuhay")
    expect tab.is_visible("No place is called “Purok 3, Mabuhay”")
    expect passed_over(tab).contains("“Purok 3”")
  })
}

test "a name is suggested while it's typed, and after it's misspelled" {
  set_time_limit(2m)
  play(() => {
    tab = after_searching("San Rokue")
    expect tab.is_visible("No place is called “San Rokue”")
    tab.click("San Roque")
    expect trail_on(tab) == ["6"]

    tab.type("What the sender said", "sta c")
    tab.click(css("[role=option]"))
    expect trail_on(tab) == ["4"] and tab.value("What the sender said") == "Santa Cruz"
  })
}

fn did_they_mean(tab: BrowserTab) -> List<Text> { tab.texts(css(".dead-end button")) }

test "what's offered for a misspelling lists all of its namesakes" {
  set_time_limit(2m)
  play(() => {
    (editor, north, south) = with_two_offices()
    _ = add(editor, village("Santa Cruz Norte", "Palo", :leyte, north))
    _ = add(editor, village("Santa Cruz Sur", "Jaro", :leyte, south))
    add_poblacions(editor)
    tab = editor.open_tab("/")
    for said in ["Santa Crus", "Santa Cru", "Santa Cruzs"] {
      search(tab, said)
      expect did_they_mean(tab) == ["Santa Cruz"]
      tab.click("Santa Cruz")
      expect trail_on(tab) == ["2"] and payout_on(tab) == ""
    }

    for said in ["Poblasyon", "Poblacon"] {
      search(tab, said)
      expect did_they_mean(tab) == ["Poblacion"]
      tab.click("Poblacion")
      expect trail_on(tab) == ["70"]
    }
  })
}

// ## A slow network, and an odd address

test "the last sender's office isn't left on the screen while the network is slow" {
  set_time_limit(2m)
  play(() => {
    tab = after_searching("Santa Cruz")
    tab.click("Leyte, leaves 1")
    expect payout_on(tab) == "Tacloban"
    tab.set_network(:late_request(5s), only: "lookup/find")
    if each(true, false) { search(tab, "San Roque") } else { tab.click("Take back Province") }
    expect payout_on(tab) == ""
    wait(20s)
    expect question(tab) != ""
  })
}

test "an address that has been tampered with still shows the lookup" {
  set_time_limit(2m)
  play(() => {
    tab = with_sample().open_tab("/?said=San+Roque&answers=town&answers=town&answers=color:red")
    expect trail_on(tab) == ["6", "6", "6"]
  })
}
