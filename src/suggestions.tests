import server/scenarios { TestClient }
import ./importing { with_sample }
import ./main { play }

fn offered(person: TestClient, typed: Said) -> List<Text> {
  person.send(Server.suggestions.list(typed)).map(it => "{it.name} {it.places}")
}

test "names are offered from the start of any word, or else by their spelling" with scenarios {
  play(() => {
    editor = with_sample()
    expect offered(editor, each("san is", "isid"))
      == ["San Isidro 22", "San Isidro Norte 1", "San Isidro Sur 1"]
    expect offered(editor, "sto") == ["Santo Niño 7"]
    expect offered(editor, "San Ysidro, Leyte") == ["San Isidro 22"]
    expect offered(editor, "bumb") == ["Bumbaran 1"]
    expect offered(editor, each("", "s", "Zamboanga")).is_empty()
  })
}
