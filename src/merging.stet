// What an entry becomes when a correction is approved. Others may have been approved since it was
// proposed, so a correction is what its author changed, and not all that their form held.
import ../share/entries { Entry, Name, has_name, is_among }

// `was` is the entry that the author saw, and `wanted` is what they made of it.
pub fn merged(current: Entry, was: Entry, wanted: Entry) -> Entry {
  claim result.keeps_names_of(current)

  claim result.name == (if wanted.name == was.name { current.name } else { wanted.name })
  claim result.kind == (if wanted.kind == was.kind { current.kind } else { wanted.kind })

  // One correction may make it a town, while another gives it one.
  claim if result.kind is :town {
    result.town is none
  } else {
    result.town == (if wanted.town == was.town { current.town } else { wanted.town })
  }

  claim result.province
    == (if wanted.province == was.province { current.province } else { wanted.province })
  claim result.landmark
    == (if wanted.landmark == was.landmark { current.landmark } else { wanted.landmark })
  claim result.office_id
    == (if wanted.office_id == was.office_id { current.office_id } else { wanted.office_id })
  claim result.is_listed
    == (if wanted.is_listed == was.is_listed { current.is_listed } else { wanted.is_listed })

  // The harm would be to lose a nickname that this author never removed.
  claim every nickname in current.nicknames {
    result.nicknames.has(nickname)
      or (was.nicknames.has(nickname) and not wanted.nicknames.has(nickname))
  }

  // A nickname that they added is there, though perhaps as someone else has since spelled it. One
  // that they removed is gone, and no other comes in.
  claim every nickname in wanted.nicknames {
    was.nicknames.has(nickname) or is_among(nickname, result.nicknames)
  }

  claim every nickname in was.nicknames {
    wanted.nicknames.has(nickname) or not result.nicknames.has(nickname)
  }

  claim every nickname in result.nicknames {
    current.nicknames.has(nickname)
      or (wanted.nicknames.has(nickname) and not was.nicknames.has(nickname))
  }

  // Each old name that they gave is there, and none is made up.
  claim every old_name in wanted.old_names { is_among(old_name, [result.name] + result.old_names) }
  claim every old_name in result.old_names {
    old_name == current.name or current.old_names.has(old_name) or wanted.old_names.has(old_name)
  }

  name = pick(current.name, was.name, wanted.name)
  kind = pick(current.kind, was.kind, wanted.kind)
  Entry {
    old_names: old_names_after(current, name, wanted.old_names),
    name,
    kind,
    town: kind.town_if_any(pick(current.town, was.town, wanted.town)),
    province: pick(current.province, was.province, wanted.province),
    landmark: pick(current.landmark, was.landmark, wanted.landmark),
    nicknames: merged_nicknames(current.nicknames, was.nicknames, wanted.nicknames),
    office_id: pick(current.office_id, was.office_id, wanted.office_id),
    is_listed: pick(current.is_listed, was.is_listed, wanted.is_listed),
  }
}

fn pick<T: Copy + Equal + Owned>(current: T, was: T, wanted: T) -> T {
  if wanted == was { copy current } else { copy wanted }
}

fn merged_nicknames(current: [Name], was: [Name], wanted: [Name]) -> List<Name> {
  kept = current.filter(nickname => wanted.has(nickname) or not was.has(nickname))
  kept + wanted.filter(nickname => not was.has(nickname) and not has_name(kept, nickname))
}

fn old_names_after(current: Entry, name: Name, proposed: [Name]) -> List<Name> {
  claim current.name == name or result.has(current.name)
  claim every old_name in current.old_names { old_name == name or result.has(old_name) }

  known = current.old_names + [copy current.name]
  all = known + proposed.filter(other => not has_name(known, other))
  all.filter(other => other != name)
}
