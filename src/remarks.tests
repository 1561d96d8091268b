import server/scenarios
import ./account { signed_in }
import ./helpers {
  add, amend, as_name, import_text, look_up, office_in, saying, towns_in, village, with_two_offices,
}
import ./main { play }

with scenarios

test "words after the name are offered as answers, and rule nothing out by themselves" {
  play(() => {
    editor = signed_in("admin")
    _ = add(editor, village("San Isidro", "Quezon", :bukidnon))
    _ = add(editor, village("San Isidro", "Lopez", :quezon))
    _ = add(editor, village("Malinao", "Monkayo", :davao_de_oro))
    lookup = look_up(editor, each("San Isidro, Quezon", "san isidro quezon"))
    expect lookup.places.size == 2
    expect lookup.mentioned == [saying(:province, "Quezon"), saying(:town, "Quezon")]
    expect look_up(editor, "Malinao, Monkayo, Aklan").found?.stray_words == ["aklan"]
    expect look_up(editor, "San Pedro").matched == 0
  })
}

test "a word isn't on a place's record because it's part of something else there" {
  play(() => {
    editor = signed_in("admin")
    _ = add(editor, village("San Isidro", "Panabo", :davao_del_norte))
    _ = add(editor, village("Magsaysay", "Liloan", :southern_leyte))
    expect look_up(editor, "San Isidro Norte").found?.stray_words == ["norte"]
    expect look_up(editor, "Magsaysay, Leyte").found?.stray_words == ["leyte"]
  })
}

const mabini = Entry {
  name: "Mabini Proper",
  town: "Santa Maria City",
  province: :davao_de_oro,
  landmark: "Old rice mill",
  nicknames: ["Bo. Obrero"],
  old_names: ["Bagong Silang"],
}

// Each is a whole detail of that place, however it's spelled, or else only the end of one, or a
// city that it isn't in.
table Remark   | words: Str          | is_on_record: Bool {
  town         | "Sta. Maria"        | true
  joined_town  | "Santamaria"        | true
  city         | "Santa Maria City"  | true
  no_such_city | "Davao de Oro City" | false
  province     | "Davao de Oro"      | true
  old_province | "Compostela Valley" | true
  islands      | "Mindanao"          | true
  landmark     | "old ricemill"      | true
  nickname     | "Bo. Obrero"        | true
  old_name     | "Bagong Silang"     | true
  kind         | "village"           | true
  of_town      | "Maria"             | false
  of_province  | "Oro"               | false
  of_landmark  | "rice mill"         | false
  of_old_name  | "Silang"            | false
}

type Remarks = List<Remark> where it.size <= 4

test "the clerk is told of just those words after the name that aren't a whole detail" (
  remarks: Remarks,
  has_commas: Bool,
) {
  play(() => {
    editor = signed_in("admin")
    _ = add(editor, mabini)
    name = each("Mabini Proper", "Mabini, Proper")
    parts = [Text(name)] + remarks.map(remark => Text(remark.words))
    strays = remarks.filter(remark => not remark.is_on_record).map(remark => Text(remark.words))
    found = look_up(editor, parts.join(if has_commas { ", " } else { " " })).found
    expect found?.stray_words.join(" ") == strays.join(" ").lower_ascii()
  })
}

// ## Provinces

test "a sender who says Southern Leyte isn't taken to have said Leyte" {
  play(() => {
    editor = signed_in("admin")
    _ = (add(editor, village("Luna", "Palo", :leyte)), add(editor, village("Luna", "Bogo", :cebu)))
    expect look_up(editor, "Luna, Southern Leyte").mentioned.is_empty()
  })
}

test "a province after the name is only ever taken for itself" {
  set_time_limit(2m)
  play(() => {
    editor = signed_in("admin")
    province = Province.all[each(0..Province.all.size)]
    _ = add(editor, village("Luna", none, province))
    _ = (add(editor, village("Ipil", none, province)), add(editor, village("Ipil", none, none)))
    for other in Province.all {
      for name in other.all_names() {
        is_its_own = other == province
        expect look_up(editor, "Luna, {name}").found?.stray_words.is_empty() == is_its_own
        expect look_up(editor, "Ipil, Palo, {name}").mentioned
          == (if is_its_own { [saying(:province, province.label)] } else { [] })
      }
    }
  })
}

// ## Cities

test "something followed by City is a town, for the caution and for the answers offered" {
  play(() => {
    (editor, north, south) = with_two_offices()
    _ = add(editor, village("Bagong Silang", "Lopez", :quezon, north))
    _ = add(editor, village("Luna", "Tacloban", :leyte, south))
    said = each("Bagong Silang, Quezon City", "Brgy. Bagong Silang quezon CITY")
    expect office_in(look_up(editor, said)) == "North"
    expect look_up(editor, said).found?.stray_words == ["quezon city"]
    for fitting in ["Bagong Silang, Quezon", "Luna, Tacloban City", "Luna City, Leyte"] {
      expect look_up(editor, fitting).found?.stray_words.is_empty() == true
    }

    _ = add(editor, village("Bagong Silang", "Quezon City", :metro_manila))
    expect towns_in(look_up(editor, said)) == ["Quezon City", "Lopez"]
    expect look_up(editor, said).mentioned == [saying(:town, "Quezon City")]
  })
}

test "something that follows City of is a town, and not the province of that name" {
  play(() => {
    (editor, north, _) = with_two_offices()
    _ = add(editor, village("Luna", "Echague", :isabela, north))
    said = each("Luna, City of Isabela", "Luna city of Isabela")
    expect office_in(look_up(editor, said)) == "North"
    expect look_up(editor, said).found?.stray_words == ["city of isabela"]
    expect look_up(editor, "Luna, Isabela City").found?.stray_words == ["isabela city"]
    for fitting in ["Luna, Isabela", "Luna, City of Echague Isabela"] {
      expect look_up(editor, fitting).found?.stray_words.is_empty() == true
    }
  })
}

test "no province followed by City is taken for the province, but it fits a town of that name" {
  set_time_limit(2m)
  play(() => {
    editor = signed_in("admin")
    province = Province.all[each(0..Province.all.size)]
    for written in province.all_names() {
      town = as_name(written)
      elsewhere = add(editor, Entry { ..village("Luna", "Palo", province), landmark: town })
      expect look_up(editor, "Luna, {town} City").found?.stray_words.is_empty() == false

      there = add(editor, village("Luna", town, none))
      expect look_up(editor, "Luna {town} City").mentioned == [saying(:town, town)]
      amend(editor, elsewhere, entry => entry.is_listed = false)
      expect look_up(editor, "Luna, {town} City").found?.stray_words.is_empty() == true
      amend(editor, there, entry => entry.is_listed = false)
    }
  })
}

fn as_a_city(name: Str) -> List<Text> {
  ["{name} City", "{name}-CITY", "{name} (city)", "City of {name}", "CITY  OF {name}."]
}

test "no city is taken for the province of its name: in an answer, in a file, or after a name" {
  set_time_limit(2m)
  play(() => {
    editor = signed_in("admin")
    province = Province.all[each(0..Province.all.size)]
    _ = add(editor, village("Luna", "Palo", province))
    for it in [province, if province is :abra { :cebu } else { :abra }] {
      _ = add(editor, village("Ipil", "Palo", it))
    }

    for city in province.all_names().flat_map(name => as_a_city(name)) {
      answer = saying(:province, city)
      expect look_up(editor, "Ipil", [answer]).places.size == 2
      expect import_text(editor, "name,town,province\nPili,Palo,{city}") fails e
        and e.message.contains("is a city")
      for gap in [" ", ", ", ", Palo, "] {
        expect look_up(editor, "Luna{gap}{city}").found?.stray_words.is_empty() == false
        expect look_up(editor, "Ipil{gap}{city}").mentioned.is_empty()
      }
    }
  })
}

test "a province isn't made from part of a city's name, and a comma keeps City from one" {
  play(() => {
    editor = signed_in("admin")
    _ = add(editor, village("Luna", "Aparri", :cagayan))
    _ = add(editor, village("Luna", "Mati", :davao_oriental))
    for rest in ["Cagayan de Oro City", "Davao City Oriental", "Davao, City of Oriental"] {
      expect look_up(editor, "Luna, {rest}").mentioned.is_empty()
    }

    for rest in ["Cagayan, City of Tuguegarao", "Tuguegarao City Cagayan"] {
      expect look_up(editor, "Luna, {rest}").mentioned == [saying(:province, "Cagayan")]
    }
  })
}
