import server/scenarios { TestClient }
import ../share/entries { Name }
import ./account { signed_in }
import ./helpers {
  add, add_poblacions, as_said, ids_in, import_text, look_up, village, with_sample,
}
import ./lookup
import ./main { play }

fn offered(person: TestClient, typed: Said) -> List<Text> {
  person.send(Server.suggestions.list(typed)).map(it => "{it.name} {it.places}")
}

test "names are offered from the start of any word, or else by their spelling" with scenarios {
  play(() => {
    editor = with_sample()
    expect offered(editor, each("san is", "isid"))
      == ["San Isidro 22", "San Isidro Norte 1", "San Isidro Sur 1"]
    expect offered(editor, "sto") == ["Santo Niño 7"]
    expect offered(editor, "San Ysidro, Leyte") == ["San Isidro 22"]
    expect offered(editor, "bumb") == ["Bumbaran 1"]
    expect offered(editor, each("", "s", "Zamboanga")).is_empty()
  })
}

test "names are offered for what follows a lead-in, and for all that was typed" with scenarios {
  play(() => {
    editor = with_sample()
    expect offered(editor, each("Purok 3, sto", "taga Sto", "taga Zone 4 Santo Nimo, Palo"))
      == ["Santo Niño 7"]
    _ = add(editor, village("Zone 1 Bumbay", "Palo", :leyte))
    expect offered(editor, "Zone 1 bumb") == ["Zone 1 Bumbay 1", "Bumbaran 1"]
  })
}

test "a last word that's a numeral may be a number, or only the start of a word" with scenarios {
  play(() => {
    editor = signed_in("admin")
    for name in [Name("San Vicente"), "Poblacion II", "Zone 14"] {
      _ = add(editor, village(name, "Palo", :leyte))
    }

    expect offered(editor, each("San V", "San Vi", "Vi", "Purok 3, Sn Vi")) == ["San Vicente 1"]
    expect offered(editor, each("Poblacion 2", "Pob. I", "Pob. II", "II")) == ["Poblacion II 1"]
    expect offered(editor, each("Zone X", "Zone XI", "Zone XIV")) == ["Zone 14 1"]
  })
}

test "a name that many places share is suggested before those that add to it" with scenarios {
  play(() => {
    editor = signed_in("admin")
    add_poblacions(editor)
    names = offered(editor, each("Pob", "Poblacion"))
    expect names.size == 8 and names[0] == "Poblacion 70"
    expect offered(editor, "Poblasyon") == ["Poblacion 70"]
  })
}

test "a spelling that finds fewer places is offered if it's closer and adds no word"
    with scenarios {
  play(() => {
    editor = signed_in("admin")
    add_poblacions(editor)
    for name in [Name("Mabini 1"), "Mabini 2", "Luna", "Lipa"] {
      _ = add(editor, village(name, "Palo", :leyte))
    }

    expect did_they_mean(editor, "Poblacon 7") == ["Poblacion", "Poblacion 7"]
    expect did_they_mean(editor, "Poblasyon 7") == ["Poblacion 7"]
    expect did_they_mean(editor, each("Mab", "Mabenis")) == ["Mabini"]
    expect did_they_mean(editor, "Lina") == ["Lipa", "Luna"]
  })
}

test "a misspelled lead-in is offered so that it's passed over too" with scenarios {
  play(() => {
    editor = signed_in("admin")
    _ = add(
      editor,
      village(each("Zone 1 Poblacion", "Zone I (Pob.)", "Brgy. Zone 1 Pob."), "Dulag", :leyte),
    )
    _ = add(editor, village("Poblacion", "Jaro", :leyte))
    for said in ["Zome 1 Poblacion", "Zone 1 Poblasyon"] {
      expect did_they_mean(editor, said) is [offer] and look_up(editor, offer).places.size == 2
    }
  })
}

// ## Generated directories

table Part | written: Str {
  santa    | "Santa"
  cruz     | "Cruz"
  nino     | "Niño"
  sur      | "Sur"
  lapu     | "Lapu-Lapu"
  initial  | "P."
  one      | "1"
  two      | "II"
}

type Parts = List<Part> where 1 <= it.size <= 2

fn spelled(parts: [Part]) -> Text { parts.map(part => part.written).join(" ") }

fn with_villages(names: [List<Part>]) -> TestClient {
  editor = signed_in("admin")
  rows = List.filled_by(names.size, at => "{spelled(names[at])},Town {at},Leyte")
  _ = import_text(editor, (["name,town,province"] + rows).join("\n"))
  editor
}

fn did_they_mean(person: TestClient, said: Str) -> List<Text> {
  person.send(Server.suggestions.respellings(as_said(said))).map(it => copy it.name)
}

// What may come before and after the words that are misspelled.
type Namesakes = List<(Part?, Part?)> where 2 <= it.size <= 6

fn if_any(part: Part?) -> List<Part> {
  if part is some(it) { [it] } else { [] }
}

table Slip | right: List<Part>         | typed: Str {
  changed  | [:santa, :cruz]           | "Santa Crus"
  dropped  | [:santa, :cruz]           | "Santa Cru"
  added    | [:santa, :cruz]           | "Santa Cruzs"
  swapped  | [:santa, :nino]           | "Sta. Nion"
  one_word | [:nino]                   | "Nimo"
  joined   | [:lapu]                   | "Lapulapo"
  numbered | [:santa, :two]            | "Sanda 2"
  initial  | [:santa, :initial, :cruz] | "Santa P Crus"
}

test "what's offered for a misspelling finds all that the right spelling does" (
  namesakes: Namesakes,
  has_lead_in: Bool,
) with scenarios {
  set_time_limit(2m)
  play(() => {
    slip = Slip.all[each(0..Slip.all.size)]
    names = namesakes.map(((before, after)) => if_any(before) + slip.right + if_any(after))
    editor = with_villages(names)
    right = ids_in(look_up(editor, spelled(slip.right)))
    expect right.size == names.size

    offers = did_they_mean(editor, "{if has_lead_in { "Purok 3, " } else { "" }}{slip.typed}")
    expect not offers.is_empty()
    for offer in offers { expect ids_in(look_up(editor, offer)) == right }
  })
}

type Copies = u8 where 1 <= it <= 6
type Crowd = List<(Parts, Copies)> where it.size <= 20

test "a whole name is never crowded out by one that finds fewer places" (
  crowd: Crowd,
  shared: Parts,
) with scenarios {
  set_time_limit(2m)
  play(() => {
    // Most of the names have Cruz in them, so that there are too many to suggest.
    names = crowd.flat_map(((parts, copies)) => List.filled(copies, parts + [:cruz]))
      + List.filled(3, [Part.cruz] + shared)
    editor = with_villages(names)
    suggested = editor.send(Server.suggestions.list("Cru"))
    for it in suggested { expect look_up(editor, it.name).places.size == it.places }
    for name in Set.of(names.map(parts => spelled(parts))) {
      if suggested.any(it => spelling.key(it.name) == spelling.key(name)) { continue }
      count = look_up(editor, name).places.size
      expect suggested.size == 8 and suggested.all(it => it.places >= count)
    }
  })
}
