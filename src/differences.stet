// Two versions of an entry, compared in words.
import ../share/entries { Entry, Name }
import ./columns { Column }
import ./state { State }

// One part of an entry. `value` is none if it's blank.
pub data Part { key label: Text, value: Text? }

// `overrides` says that someone else changed this part after the correction was proposed.
pub data Difference { key label: Text, before: Text?, after: Text?, overrides: Bool = false }

pub fn value_of(db: State, entry: Entry, column: Column) -> Text? {
  // A new detail won't compile until it's listed here.
  Entry { name, kind, town, province, landmark, nicknames, old_names: _, office_id, is_listed } =
    entry
  match column {
    :place_name => Text(name)
    :kind => Text(kind.label)
    :town => town.map(it => Text(it))
    :province => province.map(it => Text(it.label))
    :landmark => landmark.map(it => Text(it))
    :nicknames => joined(nicknames)
    :old_names => joined(entry.former_names())
    :office => office_id.map(id => office_name(db, id))
    :listed => Text(if is_listed { "Yes" } else { "No" })
  }
}

// This leaves out what goes without saying: that a place is in lookups, and a town's own town.
pub fn telling_parts(db: State, entry: Entry) -> List<Part> {
  telling = Column.all.filter(column => match column {
    :listed => not entry.is_listed
    :town => entry.kind is :village
    else => true
  })

  telling.map(column => Part { label: column.label, value: value_of(db, entry, column) })
}

fn joined(names: [Name]) -> Text? {
  if names.is_empty() { none } else { names.map(quoted_if_needed).join("; ") }
}

// One name mustn't read as two.
pub fn quoted_if_needed(name: Name) -> Text {
  if name.has(';') or name.has('"') { "\"" + name.replace("\"", "\"\"") + "\"" } else { Text(name) }
}

fn office_name(db: State, id: Str) -> Text {
  office = db.offices.get(id) else panic("an office is never deleted")
  if office.is_open { Text(office.name) } else { "{office.name} (closed)" }
}

// The parts that differ, or for a new place all that it has. `seen` is what the author corrected.
pub fn between(db: State, before: Entry?, after: Entry, seen: Entry?) -> List<Difference> {
  earlier = before else return telling_parts(db, after)
    .map(part => Difference { label: part.label, before: none, after: part.value })

  Column.all.filter_map(column => {
    (was, becomes) = (value_of(db, earlier, column), value_of(db, after, column))
    if was == becomes { return none }
    overrides = was != value_of(db, seen else earlier, column)
    Difference { label: column.label, before: was, after: becomes, overrides }
  })
}
