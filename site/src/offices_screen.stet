// The payout offices, which editors can add to and edit.
import editing { Draft }
import fields
import icons { Icon }
import extra/data_table
import widgets/dialog
import ../../share/office { Office }
import ../../src/account
import ../../src/offices { ListedOffice }
import ./layout { Field, Shell }

data OfficeRow {
  id: Text,
  name: Text,
  address: Text,
  hours: Text,
  phone: Text,
  is_open: Bool,
  places: Int,
}

OfficeRow is fields.Fields

fn OfficeRow.new(listed: ListedOffice) -> OfficeRow {
  Office { name, address, hours, phone, is_open } = listed.office
  OfficeRow { id: listed.id, name, address, hours, phone, is_open, places: listed.places }
}

fn columns(is_editor: Bool) -> List<data_table.Column> {
  var shown: List<data_table.Column> = [
    data_table.column("name", "Office"),
    data_table.column("address", "Street address", cell_class: "wrap"),
    data_table.column("hours", "Hours", sortable: false),
    data_table.column("phone", "Telephone", sortable: false),
    data_table.column("places", "Places"),
  ]

  if is_editor { shown.push(data_table.actions_column("Edit")) }
  shown
}

view OfficesScreen() at "/offices" in Shell {
  live me = await Server.account.me()
  live all = await Server.offices.list()
  live rows = @all.map(listed => OfficeRow(listed))
  live table = data_table.table(@rows, row => row.id, columns(@me.is_editor))
  var is_adding = false
  var edited_id: Text? = none

  <title>"Payout offices"</title>
  <header>
    <hgroup><h1>"Payout offices"</h1><p>"Where the money is collected."</p></hgroup>
    if @me.is_editor {
      <button class="primary" on.click={@is_adding = true}>
        <Icon name={icons.plus}/>
        "Add an office"
      </button>
    }
  </header>
  <data_table.DataTable table={@table} label="Offices" empty="There are no payout offices yet.">
    view cell(row, field) {
      match field {
        "name" => {
          <strong class="office-name">{row.name}</strong>
          if not row.is_open { " " <span class="badge danger">"Closed"</span> }
        }
        "places" => <a
          href="/places?filter=office:{row.id}"
          aria-label="Places nearest to {row.name}"
        >
          {row.places.with_commas()}
        </a>
        "actions" => {
          <button
            class="ghost icon small"
            aria-label="Edit {row.name}"
            on.click={@edited_id = row.id}
          >
            <Icon name={icons.pencil}/>
          </button>
        }
        else => "{@table.cell_text(row, field)}"
      }
    }
  </data_table.DataTable>
  if @is_adding { <NewOfficeDialog on.close={@is_adding = false}/> }
  if @all.first_where(listed => listed.id == @edited_id) is some(listed) {
    <OfficeEditor listed={listed} on.close={@edited_id = none}/>
  }
}

view NewOfficeDialog(on.close) {
  var draft = Draft<Office>.blank()

  <dialog.Dialog aria-label="New office" on.close={on.close()}>
    <form
      edits={edit @draft}
      key={1}
      on.submit={
        _ = await Server.offices.add(form)
        on.close()
      }
    >
      <h2>"New office"</h2>
      <OfficeFields office={edit @draft}/>
      <SaveOrCancel on.cancel={on.close()}/>
    </form>
  </dialog.Dialog>
}

view OfficeEditor(listed: ListedOffice, on.close) {
  var draft = Draft.of(listed.office)

  <dialog.Dialog aria-label="Edit an office" on.close={on.close()}>
    <form
      edits={edit @draft}
      key={listed.id}
      on.submit={
        await Server.offices.update(listed.id, form)
        on.close()
      }
    >
      <h2>{listed.office.name}</h2>
      <OfficeFields office={edit @draft}/>
      <label>
        <input type="checkbox" checked={edit @draft.is_open}/> "It's open, and pays out"
      </label>
      <p class="muted">"An office that has closed is never given as an answer."</p>
      <SaveOrCancel on.cancel={on.close()}/>
    </form>
  </dialog.Dialog>
}

view OfficeFields(edit office: Draft<Office>) {
  <Field label="Name" value={edit @office.name} required autofocus/>
  <Field label="Address" value={edit @office.address} required/>
  <Field label="Opening hours" value={edit @office.hours}/>
  <Field label="Phone" type="tel" value={edit @office.phone}/>
}

view SaveOrCancel(on.cancel) {
  <footer>
    <button class="primary">"Save"</button>
    <button type="button" on.click={on.cancel()}>"Cancel"</button>
  </footer>
}
