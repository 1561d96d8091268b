// What the claims about a file of corrections mean. None of this is run. It takes from
// downloaded.stet which place a ref stands for and whether a cell was edited, and calls nothing
// else that it judges.
import ../share/entries { Entry }
import ./approvals { Correction }
import ./columns { Column }
import ./downloaded { Downloaded }
import ./place_file { Cells, Row }
import ./state { State }

pub spec fn start_of(db: State, row: Row) -> Downloaded? { downloaded.by_ref(db, row.ref) }

pub spec fn is_edited(start: Downloaded, cells: Cells, column: Column) -> Bool {
  start.edited(cells, column) is not none
}

pub spec fn is_unedited(start: Downloaded, row: Row) -> Bool {
  not row.has_stray_cell and (every column: Column { not is_edited(start, row.cells, column) })
}

pub spec fn has_only_the_edits(start: Downloaded, cells: Cells, wanted: Entry) -> Bool {
  was = start.entry
  (is_edited(start, cells, :place_name) or wanted.name == was.name)
    and (is_edited(start, cells, :kind) or wanted.kind == was.kind)
    and (is_edited(start, cells, :town) or wanted.town == was.town)
    and (is_edited(start, cells, :province) or wanted.province == was.province)
    and (is_edited(start, cells, :landmark) or wanted.landmark == was.landmark)
    and (is_edited(start, cells, :nicknames) or wanted.nicknames == was.nicknames)
    and (is_edited(start, cells, :old_names) or wanted.old_names.size == 0)
    and (is_edited(start, cells, :office) or wanted.office_id == was.office_id)
    and (is_edited(start, cells, :listed) or wanted.is_listed == was.is_listed)
}

// Whether this row of a file calls for the correction.
pub spec fn asks_for(db: State, row: Row, correction: Correction, is_ticked: Bool) -> Bool {
  start_of(db, row) is some(start)
    and start.place_id == correction.place_id
    and not is_unedited(start, row)
    and changes_only_what_was_edited(start, row.cells, correction)
    and (is_ticked or undoes_nothing(start, correction))
}

// A town loses its town, and a renamed place keeps its name as an old one.
pub spec fn changes_only_what_was_edited(
  start: Downloaded,
  cells: Cells,
  made: Correction,
) -> Bool {
  before = made.before.entry

  // A new detail won't compile until it's listed here.
  Entry { name, kind, town, province, landmark, nicknames, old_names, office_id, is_listed } =
    made.after
  (is_edited(start, cells, :place_name) or name == before.name)
    and (is_edited(start, cells, :kind) or kind == before.kind)
    and (is_edited(start, cells, :town) or town == before.town or kind is :town)
    and (is_edited(start, cells, :province) or province == before.province)
    and (is_edited(start, cells, :landmark) or landmark == before.landmark)
    and (is_edited(start, cells, :office) or office_id == before.office_id)
    and (is_edited(start, cells, :listed) or is_listed == before.is_listed)
    and (is_edited(start, cells, :nicknames)
      or ((every it in nicknames { before.nicknames.has(it) })
        and (every it in before.nicknames { nicknames.has(it) })))
    and (is_edited(start, cells, :old_names)
      or (every it in old_names { it == before.name or before.old_names.has(it) }))
}

// The harm would be to overwrite what someone else has changed since the download.
pub spec fn undoes_nothing(start: Downloaded, made: Correction) -> Bool {
  (was, before, after) = (start.entry, made.before.entry, made.after)
  (before.name == was.name or after.name == before.name)
    and (before.kind == was.kind or after.kind == before.kind)
    and (before.town == was.town or after.town == before.town or after.kind is :town)
    and (before.province == was.province or after.province == before.province)
    and (before.landmark == was.landmark or after.landmark == before.landmark)
    and (before.office_id == was.office_id or after.office_id == before.office_id)
    and (before.is_listed == was.is_listed or after.is_listed == before.is_listed)
    and (every it in before.nicknames { was.nicknames.has(it) or after.nicknames.has(it) })
    and (every it in was.nicknames { before.nicknames.has(it) or not after.nicknames.has(it) })
}
