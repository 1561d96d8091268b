// The directory, through the page. The figures are worked out from sample.csv.
import test_tabs { BrowserTab, css }
import server/scenarios
import ../share/entries { Name }
import ./account { joined, signed_in }
import ./file_helpers { Sheet }
import ./helpers { add, close_office, village, with_sample, with_two_offices }
import ./main { play }

with scenarios, test_tabs

fn names(tab: BrowserTab) -> List<Text> { tab.texts(css(".row-link")) }

test "the directory is listed by name, and can be searched, sorted and paged" {
  play(() => {
    _ = with_sample()
    tab = joined("carlo").open_tab("/places")
    expect names(tab).size == 25 and not tab.is_visible("Import")
    expect names(tab)[..4] == ["Amai Manabilang", "Bagong Silang", "Magsaysay", "Malitbog"]
    tab.visit("/places?page=3")
    expect names(tab) == ["Santo Niño"]

    tab.visit("/places?search=sto+nino+leyte&sort=-town")
    expect tab.texts(css("tbody td:nth-child(3)")) == ["Tanauan", "Tacloban City"]
    tab.visit("/places?search=san+isidro&filter=province:isabela")
    expect names(tab) == ["Bagong Silang", "San Isidro"]
  })
}

test "a blank sorts first, and a town doesn't count as having no town" {
  play(() => {
    (editor, north, south) = with_two_offices()
    _ = add(editor, Entry { name: "Abuyog", kind: :town, province: :leyte, office_id: south })
    _ = add(editor, village("Ipil", none, :cebu, north))
    _ = add(editor, village("Luna", "Palo", none))
    cases: List<(Str, List<Text>)> = [
      ("sort=kind", ["Abuyog", "Ipil", "Luna"]),
      ("sort=province", ["Luna", "Ipil", "Abuyog"]),
      ("sort=office", ["Luna", "Ipil", "Abuyog"]),
      ("filter=gaps:no_town", ["Ipil"]),
      ("filter=gaps:no_province", ["Luna"]),
    ]

    for (query, expected) in cases { expect names(editor.open_tab("/places?{query}")) == expected }
  })
}

test "the directory's search finds a place that's only called Bo, and a Bo. as Barrio" {
  play(() => {
    editor = signed_in("admin")
    _ = (
      add(editor, village("Bo", "Dulag", :leyte)),
      add(editor, village("Bo. Obrero", "Jaro", none)),
    )
    expect names(editor.open_tab("/places?search=bo")) == ["Bo"]
    expect names(editor.open_tab("/places?search=barrio+obrero")) == ["Bo. Obrero"]
  })
}

test "the directory's search finds a number either way, and a word that starts like one" {
  play(() => {
    editor = signed_in("admin")
    for name in [Name("Poblacion II"), "Poblacion 2", "San Vicente"] {
      _ = add(editor, village(name, none, :leyte))
    }

    expect names(editor.open_tab("/places?search=poblacion+{each("2", "ii")}"))
      == ["Poblacion 2", "Poblacion II"]
    expect names(editor.open_tab("/places?search=San+Vi")) == ["San Vicente"]
  })
}

test "the directory tells an old name from a nickname, and finds a place by either" {
  play(() => {
    editor = signed_in("admin")
    _ = (
      add(editor, Entry { name: "Ipil", nicknames: ["Ibaba", "Sentro"] }),
      add(editor, Entry { name: "Mabini", old_names: ["San Isidro"] }),
      add(editor, Entry { name: "Rizal", nicknames: ["Ilaya"], old_names: ["Luna", "Tabuk"] }),
    )

    expect editor.open_tab("/places").texts(css("tbody small"))
      == ["or Ibaba, Sentro", "formerly San Isidro", "or Ilaya · formerly Luna, Tabuk"]
    expect names(editor.open_tab("/places?search=tabuk+ilaya")) == ["Rizal"]
    expect names(editor.open_tab("/places?search=formerly")) == []
  })
}

test "the places that need attention can be picked out, as after an office closes" {
  play(() => {
    editor = with_sample()
    tab = editor.open_tab("/places?filter=gaps:no_office")
    expect names(tab) == ["Malitbog", "Santa Cruz", "Santo Niño"]
    expect tab.texts(css(".gap"))
      == ["No office", "No office", "No town", "No province", "No office"]

    close_office(editor, "Santiago")
    tab.visit("/places?filter=gaps:closed_office")
    expect names(tab) == ["Bagong Silang", "San Isidro"]
    tab.click("Offices")
    expect tab.texts(css("[aria-label$='nearest to Ormoc']")) == ["3"]
    tab.click("Places nearest to Lucena")
    expect tab.texts(css("tbody td:nth-child(3)")) == ["Lopez"]
  })
}

test "an editor downloads the places that the directory is showing" {
  play(() => {
    tab = with_sample().open_tab("/places?search=san+isidro&filter=province:isabela")
    tab.click("Download")
    [file] = tab.downloads() else panic("there's one download")
    expect file.name == "places.csv" and file.body.starts_with("\u{feff}ref,")
    expect Sheet.read(file.text()).column("name") == ["Bagong Silang", "San Isidro"]
    expect not joined("carlo").open_tab("/places").is_visible("Download")
  })
}
