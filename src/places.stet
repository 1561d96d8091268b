// One place's record.
import server/backend { User }
import ../share/entries { Entry }
import ./access
import ./changes { ShownChange }
import ./differences { Part }
import ./look_alikes { Namesakes }
import ./state { State }
import ./summaries { Summary }

pub data PlacePage {
  summary: Summary,
  is_listed: Bool,
  parts: List<Part>,
  namesakes: Namesakes,
  history: List<ShownChange>,  // newest first
}

export query page(user: User, db: State, id: Text) -> PlacePage {
  saved = access.place(db, id).entry
  all_changes = db.changes.all_with_key(it => it.place, id).reversed().to_list()
  PlacePage {
    summary: Summary(id, saved),
    is_listed: saved.is_listed,
    parts: differences.telling_parts(db, saved),
    namesakes: look_alikes.namesakes(db, id, saved),
    history: all_changes
      .filter(((_, change)) => change.outcome is not :withdrawn)
      .map(((change_id, change)) => changes.shown(db, user, change_id, change)),
  }
}

// This is what a correction's form starts from.
export query entry(_: User, db: State, id: Text) -> Entry { access.place(db, id).entry }
