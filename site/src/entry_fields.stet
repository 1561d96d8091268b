// The fields of an entry, which both of the forms have.
import editing { Draft }
import text_search
import widgets/combobox { Option }
import widgets/toasts
import ../../share/entries { Entry, Kind, Name }
import ../../share/provinces { Province }
import ../../src/offices { ListedOffice }
import ./layout { Field }

// `saved` is the entry that's being corrected.
pub view EntryFields(edit entry: Draft<Entry>, offices: [ListedOffice], saved: Entry? = none) {
  live kept_names = saved?.old_names else []
  live more_old_names = (@entry.old_names.value() else []).filter(name => not @kept_names.has(name))

  <div class="pair">
    <Field label="Name" value={edit @entry.name} required autocomplete="off"/>
    <label>
      "Kind"
      <select value={edit @entry.kind}>
        for kind in Kind.all { <option value={kind.name}>{kind.label}</option> }
      </select>
    </label>
  </div>
  <div class="pair">
    if @entry.kind.value() is not some(:town) {
      <Field label="Town" value={edit @entry.town} autocomplete="off"/>
    }
    <label>
      "Province"
      <select value={edit @entry.province}>
        <option value="">"Not known"</option>
        for province in Province.all { <option value={province.name}>{province.label}</option> }
      </select>
    </label>
  </div>
  <OfficeField office_id={edit @entry.office_id} listed={offices}/>
  <Field
    label="Landmark"
    placeholder="Something that anyone from there would know"
    value={edit @entry.landmark}
    autocomplete="off"
  />
  <NamesField
    id="nicknames"
    label="Nicknames"
    names={@entry.nicknames.value() else []}
    on.change={@entry.nicknames.set(value)}
  />
  <NamesField
    id="old-names"
    label="Old names"
    names={@more_old_names}
    on.change={@entry.old_names.set(@kept_names + value)}
  />
  if saved?.former_names() is some(former) and not former.is_empty() {
    <small class="muted">"It also keeps {former.join(", ")}."</small>
  }
}

view OfficeField(edit office_id: Draft<Text?>, listed: [ListedOffice]) {
  var typed = ""

  chosen = listed.first_where(it => it.id == @office_id.text())

  <div class="labeled">
    <label for="office">"Nearest payout office"</label>
    <combobox.SelectField
      id="office"
      placeholder="Type a name or an address"
      value={edit @office_id}
      options={offered(listed, @typed)}
      saved={chosen.map(option_for)}
      on.search={@typed = value}
    />
  </div>
}

fn offered(listed: [ListedOffice], typed: Str) -> List<Option> {
  fitting = listed.filter(
    it => it.office.is_open
      and text_search.contains("{it.office.name} {it.office.address}", typed.trim())
  )
  fitting[..min(fitting.size, 50)].map(option_for)
}

fn option_for(listed: ListedOffice) -> Option {
  name = listed.office.name
  Option {
    value: listed.id,
    label: if listed.office.is_open { Text(name) } else { "{name} (closed)" },
  }
}

view NamesField(id: HtmlName, label: Str, names: [Name], on.change: List<Name>) {
  fn choose(options: [Option]) {
    valid = options.filter_map(option => Name.of(option.value))
    if valid.size < options.size {
      toasts.show(
        "A name needs a letter or a digit, and can have up to 80 characters.",
        kind: :error,
      )
    }

    on.change(valid)
  }

  <div class="labeled">
    <label for={id}>{label}</label>
    <combobox.MultiSelect
      id={id}
      placeholder="Press Enter after each"
      allows_custom={true}
      options={[]}
      no_options=""
      chosen={names.map(name => Option { value: name, label: name })}
      on.change={choose(value)}
    />
  </div>
}
