// Two versions of an entry, compared in words.
import ../share/entries { Entry, Name }
import ./state { State }

// One part of an entry. `value` is none if it's blank.
pub data Part { key label: Text, value: Text? }

// `overrides` says that someone else changed this part after the correction was proposed.
pub data Difference { key label: Text, before: Text?, after: Text?, overrides: Bool = false }

// Every entry has the same parts, in the order of a download's columns.
pub fn parts(db: State, entry: Entry) -> List<Part> {
  Entry { name, kind, town, province, landmark, nicknames, old_names: _, office_id, is_listed } =
    entry
  [
    Part { label: "Name", value: Text(name) },
    Part { label: "Kind", value: Text(kind.label) },
    Part { label: "Town", value: town.map(it => Text(it)) },
    Part { label: "Province", value: province.map(it => Text(it.label)) },
    Part { label: "Landmark", value: landmark.map(it => Text(it)) },
    Part { label: "Nicknames", value: joined(nicknames) },
    Part { label: "Old names", value: joined(entry.former_names()) },
    Part { label: "Payout office", value: office_id.map(id => office_name(db, id)) },
    Part { label: "In lookups", value: Text(if is_listed { "Yes" } else { "No" }) },
  ]
}

// This leaves out what goes without saying: that a place is in lookups, and a town's own town.
pub fn telling_parts(db: State, entry: Entry) -> List<Part> {
  parts(db, entry).filter(part => match part.label {
    "In lookups" => not entry.is_listed
    "Town" => entry.kind is :village
    else => true
  })
}

fn joined(names: [Name]) -> Text? {
  if names.is_empty() { none } else { names.map(quoted_if_needed).join("; ") }
}

// One name mustn't read as two.
pub fn quoted_if_needed(name: Name) -> Text {
  if name.has(';') or name.has('"') { "\"" + name.replace("\"", "\"\"") + "\"" } else { Text(name) }
}

pub fn office_name(db: State, id: Str) -> Text {
  office = db.offices.get(id) else panic("an office is never deleted")
  if office.is_open { Text(office.name) } else { "{office.name} (closed)" }
}

// The parts that differ, or for a new place all that it has. `seen` is what the author corrected.
pub fn between(db: State, before: Entry?, after: Entry, seen: Entry?) -> List<Difference> {
  earlier = before else return telling_parts(db, after)
    .map(part => Difference { label: part.label, before: none, after: part.value })

  (old_parts, seen_parts, new_parts) =
    (parts(db, earlier), parts(db, seen else earlier), parts(db, after))
  all = List.filled_by(new_parts.size, i => Difference {
    label: new_parts[i].label,
    before: old_parts[i].value,
    after: new_parts[i].value,
    overrides: old_parts[i].value != seen_parts[i].value,
  })

  all.filter(difference => difference.before != difference.after)
}
