// The whole directory, a page at a time.
import fields
import text_search
import extra/data_table { Query, ServerPage }
import server/backend { User }
import ../share/entries { Entry }
import ../share/gaps { Gap }
import ../share/spelling
import ./state { State }

// A detail that's blank is "".
pub data DirectoryRow {
  id: Text,
  name: Text,
  former_names: Text,
  nicknames: Text,
  kind: Text,
  town: Text,
  province: Text,
  office: Text,
  gaps: List<Gap>,
}

pub DirectoryRow is fields.Fields

export query size(_: User, db: State) -> Int { db.places.size() }

export query list(_: User, db: State, query: Query) -> ServerPage<DirectoryRow> {
  rows = admitted(db, query)
  page = query.page_of(positions_in_order(rows, query))
  ServerPage { rows: page.rows.map(i => copy rows[i]), total: page.total, query: page.query }
}

// The ids of the places on all of the query's pages.
pub fn all_ids(db: State, query: Query) -> List<Text> {
  rows = admitted(db, query)
  positions_in_order(rows, query).map(i => copy rows[i].id)
}

fn admitted(db: State, query: Query) -> List<DirectoryRow> {
  filters = Filters(query)
  var rows = List<DirectoryRow>()
  for saved in db.places.all() {
    entry = saved.value().entry
    row = DirectoryRow(db, saved.key(), entry)
    if filters.admit(entry, row) { rows.push(row) }
  }

  rows
}

fn positions_in_order(rows: [DirectoryRow], query: Query) -> List<Int> {
  order = query.order("name")
  keys = rows.map(row => sort_key(row, order.field))
  var positions = List.filled_by(rows.size, i => i).sorted_by(i => keys[i][..])
  if order.is_descending { positions.reverse() }
  positions
}

fn DirectoryRow.new(db: State, id: Str, entry: Entry) -> DirectoryRow {
  nearest = if entry.office_id is some(office_id) { db.offices.get(office_id) } else { none }
  DirectoryRow {
    id,
    name: entry.name,
    former_names: entry.former_names().join(", "),
    nicknames: entry.nicknames.join(", "),
    kind: entry.kind.label,
    town: if entry.kind is :town { entry.name } else { entry.town else "" },
    province: entry.province?.label else "",
    office: nearest?.name else "",
    gaps: Gap.all.filter(gap => match gap {
      :no_town => entry.kind is :village and entry.town is none
      :no_province => entry.province is none
      :no_office => nearest is none
      :closed_office => nearest?.is_open == false
      :unlisted => not entry.is_listed
    }),
  }
}

// Rows that tie go by their name, and then by where they are.
fn sort_key(row: DirectoryRow, field: Str) -> Text {
  first = match field {
    "kind" => row.kind[..]
    "town" => row.town[..]
    "province" => row.province[..]
    "office" => row.office[..]
    else => ""
  }

  text_search.fold("{first}\t{row.name}\t{row.province}\t{row.town}")
}

// An empty list lets every place through.
data Filters {
  words: List<spelling.Word>,
  provinces: List<Text>,
  offices: List<Text>,
  gaps: List<Text>,
}

fn Filters.new(query: Query) -> Filters {
  Filters {
    words: spelling.marked_words(query.search.first_bytes(200)),
    provinces: query.filter_values("province"),
    offices: query.filter_values("office"),
    gaps: query.filter_values("gaps"),
  }
}

fn Filters.admit(self, entry: Entry, row: DirectoryRow) -> Bool {
  (@provinces.is_empty() or @provinces.has(entry.province?.name else ""))
    and (@offices.is_empty() or @offices.has(entry.office_id else ""))
    and (@gaps.is_empty() or row.gaps.any(gap => @gaps.has(gap.name)))
    and (@words.is_empty() or has_words(row, @words))
}

// A word that's a numeral may be a number, or only part of a word, as in "San Vi".
fn has_words(row: DirectoryRow, words: [spelling.Word]) -> Bool {
  // The comma keeps a place that's only called Bo from reading as a barrio.
  searched = spelling.marked_words(
    "{row.name}, {row.former_names}, {row.nicknames} {row.town} {row.province}"
  )
  key = searched.map(word => word.text[..]).join("")
  as_written = searched.map(word => word.as_written()).join("")
  words.all(word => key.contains(word.text) or as_written.contains(word.as_written()))
}
