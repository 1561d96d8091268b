import ../share/spelling
import ./helpers { as_name }

// Names that are easily taken for one another, alone or in a list.
table Alike  | written: Str {
  palo       | "Palo"
  mpon       | "Mpon"
  both       | "Palo; Mpon"
  joined     | "Palompon"
  open_quote | "\"Palo"
  end_quote  | "Mpon\""
}

// Each list of up to two of them.
fn all_lists() -> List<List<Name>> {
  names = Alike.all.map(it => as_name(it.written))
  var lists: List<List<Name>> = [[]]
  for first in names {
    lists.push([copy first])
    for second in names { lists.push([copy first, copy second]) }
  }

  lists
}

fn search_keys(entry: Entry) -> List<Text> {
  Set.of(entry.all_names().flat_map(name => spelling.keys_in(name))).into_list().sorted()
}

test "entries that are shown alike have the same nicknames, and the same words find them" {
  are_nicknames = each(true, false)
  entries = all_lists().map(names => {
    if are_nicknames {
      Entry { name: "Palompon", nicknames: names }
    } else {
      Entry { name: "Palompon", old_names: names }
    }
  })

  for before in entries {
    for after in entries {
      if between(State {}, before, after, before).is_empty() {
        expect (before.nicknames, search_keys(before)) == (after.nicknames, search_keys(after))
      }
    }
  }
}
