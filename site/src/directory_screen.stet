// Every place, to browse, and to find the entries that need work.
import browser
import icons { Icon }
import extra/data_table { Column, FilterOption, Query }
import ../../share/gaps { Gap }
import ../../share/provinces { Province }
import ../../src/account
import ../../src/directory { DirectoryRow }
import ../../src/offices { ListedOffice }
import ../../src/spreadsheet
import ./layout { Shell }

fn columns(all_offices: [ListedOffice]) -> List<Column> {
  by_province = Province.all.map(it => FilterOption { value: it.name, label: it.label })
  by_office = all_offices.map(it => FilterOption { value: it.id, label: it.office.name })
  by_gap = Gap.all.map(it => FilterOption { value: it.name, label: it.label })
  [
    data_table.column("name", "Place", cell_class: "wrap"),
    data_table.column("kind", "Kind", cell_class: "wide-only"),
    data_table.column("town", "Town"),
    data_table.column("province", "Province", options: by_province),
    data_table.column("office", "Nearest office", options: by_office),
    data_table.column(
      "gaps",
      "Needs attention",
      sortable: false,
      options: by_gap,
      cell_class: "wrap",
    ),
  ]
}

view DirectoryScreen(
  edit search: Text = "",
  edit filter: Text = "",
  edit sort: Text = "",
  edit page: Int = 1,
  edit page_size: Int = 25,
) at "/places" in Shell {
  live me = await Server.account.me()
  live all_offices = await Server.offices.list()
  live found = await Server.directory.list(Query {
    search: @search,
    filter: @filter,
    sort: @sort,
    page: @page,
    page_size: @page_size,
  })

  live query = Query {
    search: @search,
    filter: @filter,
    sort: @sort,
    page: @page,
    page_size: @page_size,
  }

  live table = data_table.table(
    @found.rows,
    row => row.id,
    columns(@all_offices),
    @query,
    default_sort: "name",
    server_total: @found.total,
    is_loading: @found.query != @query,
    on.query: (@search, @filter, @sort, @page, @page_size) = value.parts(),
  )

  <title>"Directory"</title>
  <header>
    <hgroup>
      <h1>"Directory"</h1>
      <p>"Every place on record. With a sender at the counter, use " <a href="/">"Find"</a> "."</p>
    </hgroup>
    <div class="row">
      if @me.is_editor {
        <button
          on.click={
            text = await Server.spreadsheet.download(@query)
            Files.download(File([text], "places.csv"))
          }
        >
          <Icon name={icons.download}/>
          "Download"
        </button>
        <a class="button" href="/spreadsheet"><Icon name={icons.sheet}/>"Bring a file back"</a>
        <a class="button" href="/import"><Icon name={icons.upload}/>"Import"</a>
      }
      <a class="button primary" href="/places/new"><Icon name={icons.plus}/>"Add a place"</a>
    </div>
  </header>
  <data_table.DataTable table={@table} label="Places" empty="There are no places yet.">
    view cell(row, field) {
      match field {
        "name" => <NameCell row={row}/>
        "gaps" => {
          for gap in row.gaps key gap { <span class="badge warning gap">{gap.label}</span> }
        }
        else => "{@table.cell_text(row, field)}"
      }
    }
  </data_table.DataTable>
}

fn other_names_of(row: DirectoryRow) -> List<Text> {
  var names = List<Text>()
  if not row.nicknames.is_empty() { names.push("or {row.nicknames}") }
  if not row.former_names.is_empty() { names.push("formerly {row.former_names}") }
  names
}

view NameCell(row: DirectoryRow) {
  live other_names = other_names_of(row)

  <a class="row-link" href="/places/{row.id}">{row.name}</a>
  if not @other_names.is_empty() {
    " " <small class="muted">{@other_names.join(" · ")}</small>
  }
}
