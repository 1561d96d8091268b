// What a file would change: its counts, and then its mistakes, clashes and changes, in pages.
import fields
import extra/data_table { Column }
import ../../src/planning { Mistake }
import ../../src/previews { Clash, Preview, ShownRow }
import ./change_card { Differences, OrBlank }
import ./place_list { Whereabouts }

pub view PreviewTables(preview: Preview, ticks: Set<Text>, on.tick: Text) {
  // A clash that would be a duplicate stays in its list, where its tick can be taken back.
  live refused = Set.of(preview.mistakes.map(mistake => mistake.number))
  live clashes = preview.rows.filter(row => not row.clashes.is_empty())
  live changes = preview.rows.filter(row => row.clashes.is_empty() and not @refused.has(row.number))

  <dl class="stats">
    <div><dt>"Would change"</dt><dd>{@changes.size.with_commas()}</dd></div>
    <div><dt>"Clash"</dt><dd>{@clashes.size.with_commas()}</dd></div>
    <div><dt>"Stay as they are"</dt><dd>{preview.staying.with_commas()}</dd></div>
    <div><dt>"Mistakes"</dt><dd>{preview.mistakes.size.with_commas()}</dd></div>
  </dl>
  if not preview.mistakes.is_empty() {
    <h3>"Mistakes"</h3>
    <MistakeTable mistakes={preview.mistakes}/>
  }
  if not @clashes.is_empty() {
    <hgroup>
      <h3>"Clashes"</h3>
      <p>
        "Someone has changed a detail that you edited, since the download. The whole row is left out unless you tick it."
      </p>
    </hgroup>
    <RowTable
      label="Clashes"
      columns={clash_columns()}
      rows={@clashes}
      ticks={ticks}
      on.tick={on.tick(value)}
    />
  }
  if not @changes.is_empty() {
    <h3>"Changes"</h3>
    <RowTable
      label="Changes"
      columns={change_columns()}
      rows={@changes}
      ticks={ticks}
      on.tick={on.tick(value)}
    />
  }
}

view MistakeTable(mistakes: List<Mistake>) {
  live columns = [
    data_table.column("number", "Row", cell_class: "row-number"),
    data_table.column("reason", "Reason", cell_class: "wrap"),
  ]

  live table = data_table.table(mistakes, mistake => "{mistake.number}", @columns)

  <data_table.DataTable table={@table} label="Mistakes">
    view cell(mistake, field) {
      if field == "number" { <RowNumber number={mistake.number}/> } else { {mistake.reason} }
    }
  </data_table.DataTable>
}

// On a phone each row is a card, with no column heading to say what its number is.
view RowNumber(number: Int) {
  <span><span class="narrow-only">"Row "</span>"{number}"</span>
}

// What a table sorts, searches and filters a row by. `at` is its position among the rows.
data Line { at: Int, number: Int, name: Text, town: Text, details: Text }

Line is fields.Fields

fn lines_of(rows: [ShownRow]) -> List<Line> {
  List.filled_by(rows.size, at => Line {
    at,
    number: rows[at].number,
    name: rows[at].place.name,
    town: rows[at].place.town else "",
    details: rows[at].differences.map(it => copy it.label).join(", "),
  })
}

fn change_columns() -> List<Column> {
  [
    data_table.column("number", "Row", cell_class: "row-number"),
    data_table.column("name", "Place", cell_class: "wrap", also_shows: ["town"]),
    data_table.column("details", "Change", filter: true, cell_class: "wrap"),
  ]
}

fn clash_columns() -> List<Column> {
  change_columns()[..2] + [
    data_table.column("clashes", "Clash", cell_class: "wrap", has_data: false),
    data_table.column("details", "Change, if ticked", cell_class: "wrap"),
    data_table.column("tick", "Tick", has_data: false),
  ]
}

view RowTable(
  label: Str,
  columns: List<Column>,
  rows: List<ShownRow>,
  ticks: Set<Text>,
  on.tick: Text,
) {
  live lines = lines_of(rows)
  live table = data_table.table(@lines, line => "{line.number}", columns)

  <data_table.DataTable table={@table} label={label}>
    view cell(line, field) {
      row = rows.get(line.at) else return
      match field {
        "name" => <div>
          <strong>{row.place.name}</strong> " "
          <span class="muted"><Whereabouts place={row.place}/></span>
        </div>
        "details" => <Differences differences={row.differences} is_new_place={false}/>
        "clashes" => {
          for clash in row.clashes { <ClashValues clash={clash}/> }
        }
        "tick" => <input
          type="checkbox"
          aria-label="Take row {row.number}"
          checked={ticks.has(row.tick)}
          on.change={on.tick(row.tick)}
        />
        else => <RowNumber number={row.number}/>
      }
    }
  </data_table.DataTable>
}

view ClashValues(clash: Clash) {
  <div class="clash">
    <strong>{clash.label}</strong>
    <dl class="parts">
      <dt>"Downloaded"</dt>
      <dd><OrBlank value={clash.downloaded}/></dd>
      <dt>"Now"</dt>
      <dd><OrBlank value={clash.present}/></dd>
      <dt>"In the file"</dt>
      <dd><OrBlank value={clash.in_file}/></dd>
    </dl>
  </div>
}
