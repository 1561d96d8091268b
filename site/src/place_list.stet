// Places, as they're shown among their namesakes.
import ../../src/look_alikes { Namesakes }
import ../../src/summaries { Summary }

pub view PlaceList(places: [Summary]) {
  <ul class="places">
    for place in places row_height 64 {
      <li class="place">
        <div>
          <a href="/places/{place.id}">{place.name}</a>
          <span class="whereabouts"><Whereabouts place={place}/></span>
        </div>
        <OtherNames place={place}/>
      </li>
    }
  </ul>
}

pub view Whereabouts(place: Summary) {
  if place.kind is :town {
    <span class="badge hue-1">"Town"</span>
    " in "
  } else {
    if place.town is some(town) { {town} } else { <i class="blank">"town not known"</i> }
    ", "
  }
  if place.province is some(province) {
    {province.label}
  } else {
    <i class="blank">"province not known"</i>
  }
}

pub view OtherNames(place: Summary) {
  live notes = notes_on(place)

  if not @notes.is_empty() { <small class="muted">{@notes.join(" · ")}</small> }
}

fn notes_on(place: Summary) -> List<Text> {
  var notes = List<Text>()
  if not place.former_names.is_empty() { notes.push("Formerly {place.former_names.join(", ")}") }
  if not place.nicknames.is_empty() { notes.push("Also called {place.nicknames.join(", ")}") }
  if place.landmark is some(landmark) { notes.push("Landmark: {landmark}") }
  notes
}

pub view LookAlikes(places: [Summary]) {
  if places.is_empty() { return }

  <div class="alert warning look-alikes">
    <div>
      <strong>"No question is sure to tell it from:"</strong>
      <ul>
        for place in places {
          <li><a href="/places/{place.id}">{place.name}</a> " " <Whereabouts place={place}/></li>
        }
      </ul>
      "A town, a province or a landmark for each would help."
    </div>
  </div>
}

pub view NamesakesNote(name: Str, namesakes: Namesakes) {
  <p class="namesakes">
    if namesakes.count == 0 {
      "No other place has this name."
    } else {
      <a href="/?said={name}">{namesakes.count.with_noun("other place", "other places")}</a>
      if namesakes.count == 1 { " has this name." } else { " have this name." }
    }
  </p>
  <LookAlikes places={namesakes.alike}/>
}
