// One place's record, its namesakes and its history.
import icons { Icon }
import ../../src/places
import ./change_card { ChangeCard, OrBlank }
import ./layout { Shell }
import ./place_list { NamesakesNote, Whereabouts }

view PlaceScreen(id: Text) at "/places/{id}" in Shell {
  live page = await Server.places.page(id)
  live place = @page.summary

  <title>{@place.name}</title>
  <header>
    <hgroup>
      <h1>{@place.name}</h1>
      <p><Whereabouts place={@place}/></p>
    </hgroup>
    <a class="button primary" href="/places/{id}/correct">
      <Icon name={icons.pencil}/>"Correct this place"
    </a>
  </header>
  if not @page.is_listed {
    <p class="alert warning">
      "This place has been taken out of lookups. A correction can put it back."
    </p>
  }
  <div class="beside">
    <div class="stack">
      <h2>"On record"</h2>
      <dl class="card parts record">
        for part in @page.parts {
          <dt>{part.label}</dt>
          <dd><OrBlank value={part.value}/></dd>
        }
      </dl>
      if @page.is_listed {
        <NamesakesNote name={@place.name} namesakes={@page.namesakes}/>
      }
    </div>
    <div class="stack">
      <h2>"History"</h2>
      for change in @page.history { <ChangeCard change={change}/> }
    </div>
  </div>
}
