import test_tabs { css }
import server/scenarios { TestClient }
import ./account { joined, signed_in }
import ./helpers { add_office, close_office }
import ./main { play }

with scenarios

test "an editor adds an office, and later closes it" with test_tabs {
  play(() => {
    tab = signed_in("admin").open_tab("/offices")
    expect tab.is_visible("There are no payout offices yet.")
    tab.click("Add an office")
    tab.type("Name", "Ormoc")
    tab.type("Address", "Real Street")
    tab.type("Opening hours", "8 to 5")
    tab.click("Save")
    expect tab.texts(css("tbody .office-name")) == ["Ormoc"] and tab.is_visible("8 to 5")

    tab.click("Edit Ormoc")
    tab.click("It's open, and pays out")
    tab.click("Save")
    expect tab.is_visible("Closed")
  })
}

test "two offices can't have the same name" with test_tabs {
  play(() => {
    editor = signed_in("admin")
    _ = (add_office(editor, "Ormoc"), add_office(editor, "Baybay"))
    expect add_office(editor, " ORMOC") fails e and e.message == "Another office has that name."

    tab = editor.open_tab("/offices")
    tab.click("Edit Baybay")
    tab.type("Name", "Ormoc")
    tab.click("Save")
    expect tab.has_text(css("dialog"), "Another office has that name.")
  })
}

test "a clerk can read the offices, but not change them" with test_tabs {
  play(() => {
    _ = add_office(signed_in("admin"), "Ormoc")
    clerk = joined("carlo")
    tab = clerk.open_tab("/offices")
    expect tab.is_visible("Ormoc") and not tab.is_visible("Add an office")
    expect not tab.is_visible("Edit Ormoc")
    expect add_office(clerk, "Baybay") fails e and e.kind is :forbidden
    expect close_office(clerk, "Ormoc") fails e and e.kind is :forbidden
  })
}

test "a second space doesn't make an office's name another" {
  play(() => {
    editor = signed_in("admin")
    _ = add_office(editor, "Cebu Colon")
    expect add_office(editor, "Cebu  Colon") fails e
      and e.message == "Another office has that name."
  })
}

// What a page shows as nothing, or as part of one space.
table Unseen  | text: Str {
  space       | " "
  tab         | "\t"
  no_break    | "\u{a0}"
  zero_width  | "\u{200b}"
  soft_hyphen | "\u{ad}"
  order_mark  | "\u{feff}"
}

type Padding = List<Unseen> where it.size <= 3

test "names that look alike are one office's, and others aren't" (
  before: Padding,
  between: Padding,
  after: Padding,
) {
  play(() => {
    [start, middle, end] = [before, between, after].map(all => all.map(it => it.text).join(""))
      else panic("there are three")
    editor = signed_in("admin")
    _ = add_office(editor, "Cebu Colon")
    expect add_office(editor, "{start}CEBU {middle}Colón{end}") fails e
      and e.message == "Another office has that name."
    _ = add_office(editor, "{start}Cebu {middle}City Colon{end}")
  })
}
