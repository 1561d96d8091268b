// Warns of places that a lookup couldn't tell from one another.
import server/backend { User }
import ../share/entries { Entry }
import ../share/spelling
import ./candidates
import ./matching
import ./narrowing
import ./state { State }
import ./summaries { Summary }

// `count` is how many other places have the name, and `alike` has the first few of those that no
// question is sure to rule out.
pub data Namesakes { count: Int, alike: List<Summary> }

const max_shown = 5

// This is for a form, before its entry is proposed. `id` is "" for a new place.
// allow(mass-assignment): the entry is only compared
export query preview(_: User, db: State, id: Text, entry: Entry) -> Namesakes {
  namesakes(db, id, entry)
}

pub fn namesakes(db: State, id: Str, entry: Entry) -> Namesakes {
  if not entry.is_listed { return Namesakes { count: 0, alike: [] } }

  key = spelling.key(entry.name)
  others = matching.entries_for(db, key).filter((other_id, _) => other_id != id)
  ours = candidates.candidate(db, id, entry, key)
  var alike = List<Summary>()
  for other_id, other in others {
    if alike.size == max_shown { break }
    if not narrowing.can_tell_apart(ours, candidates.candidate(db, other_id, other, key)) {
      alike.push(Summary(other_id, other))
    }
  }

  Namesakes { count: others.size, alike }
}
