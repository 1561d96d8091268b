import server/scenarios { TestClient }
import ../share/entries { Name }
import ./account { signed_in }
import ./importing { import_text, with_sample }
import ./main { play }
import ./proposals { add, village }

fn offered(person: TestClient, typed: Said) -> List<Text> {
  person.send(Server.suggestions.list(typed)).map(it => "{it.name} {it.places}")
}

test "names are offered from the start of any word, or else by their spelling" with scenarios {
  play(() => {
    editor = with_sample()
    expect offered(editor, each("san is", "isid"))
      == ["San Isidro 22", "San Isidro Norte 1", "San Isidro Sur 1"]
    expect offered(editor, "sto") == ["Santo Niño 7"]
    expect offered(editor, "San Ysidro, Leyte") == ["San Isidro 22"]
    expect offered(editor, "bumb") == ["Bumbaran 1"]
    expect offered(editor, each("", "s", "Zamboanga")).is_empty()
  })
}

test "names are offered for what follows a lead-in, and for all that was typed" with scenarios {
  play(() => {
    editor = with_sample()
    expect offered(editor, each("Purok 3, sto", "taga Sto", "taga Zone 4 Santo Nimo, Palo"))
      == ["Santo Niño 7"]
    _ = add(editor, village("Zone 1 Bumbay", "Palo", :leyte))
    expect offered(editor, "Zone 1 bumb") == ["Zone 1 Bumbay 1", "Bumbaran 1"]
  })
}

test "a last word that's a numeral may be a number, or only the start of a word" with scenarios {
  play(() => {
    editor = signed_in("admin")
    for name in [Name("San Vicente"), "Poblacion II", "Zone 14"] {
      _ = add(editor, village(name, "Palo", :leyte))
    }

    expect offered(editor, each("San V", "San Vi", "Vi", "Purok 3, Sn Vi")) == ["San Vicente 1"]
    expect offered(editor, each("Poblacion 2", "Pob. I", "Pob. II", "II")) == ["Poblacion II 1"]
    expect offered(editor, each("Zone X", "Zone XI", "Zone XIV")) == ["Zone 14 1"]
  })
}

// Twenty that are numbered, and then fifty that aren't.
pub fn add_poblacions(editor: TestClient) {
  numbered = List.filled_by(20, n => "Poblacion {n + 1},Palo,Leyte")
  plain = List.filled_by(50, n => "Poblacion,Town {n},Bohol")
  _ = import_text(editor, (["name,town,province"] + numbered + plain).join("\n"))
}

test "a name that many places share is suggested before those that add to it" with scenarios {
  play(() => {
    editor = signed_in("admin")
    add_poblacions(editor)
    names = offered(editor, each("Pob", "Poblacion"))
    expect names.size == 8 and names[0] == "Poblacion 70"
    expect offered(editor, "Poblasyon") == ["Poblacion 70"]
  })
}
