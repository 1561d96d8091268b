// The one place that remains, and its payout office.
import icons { Icon }
import widgets/toasts
import ../../share/office { Office }
import ../../src/last_place { Found }
import ../../src/lookup { Lookup }
import ../../src/summaries { Summary }
import ./place_list { OtherNames, Whereabouts }

pub view AnswerCard(found: Found, lookup: Lookup) {
  live place = found.place

  <div class="stack answer" role="status">
    for i, caution in cautions(found, lookup) key i {
      <p class="alert warning"><Icon name={icons.triangle_alert}/>{caution}</p>
    }
    <div class="answer-halves">
      <section>
        <p class="eyebrow"><Icon name={icons.map_pin}/>"One place remains"</p>
        <h2>{@place.name}</h2>
        <p class="lead"><Whereabouts place={@place}/></p>
        <OtherNames place={@place}/>
        <a href="/places/{@place.id}">"See or correct this place"</a>
      </section>
      <section class="payout" class.missing={found.payout is not :at(_)}>
        <p class="eyebrow"><Icon name={icons.store}/>"Payout office"</p>
        match found.payout {
          :at(nearest) => <OfficeDetails office={nearest}/>
          :closed(name) => {
            <h2>"Its office has closed"</h2>
            <p>"Don't send the money to {name}. Ask the editor which office is nearest now."</p>
          }
          :unknown => {
            <h2>"None is on record"</h2>
            <p>"If you find out which office is nearest, propose it as a correction."</p>
          }
        }
      </section>
    </div>
  </div>
}

view OfficeDetails(office: Office) {
  live in_a_line = "{office.name} office, {office.address}"

  <h2>{office.name}</h2>
  <p class="lead">{office.address}</p>
  <p>{[Text(office.hours), Text(office.phone)].filter(it => not it.is_blank()).join(" · ")}</p>
  <button
    on.click={
      if await Clipboard.write(@in_a_line) {
        toasts.show("Copied.", kind: :success)
      } else {
        toasts.show("Your browser wouldn't copy it.", kind: :error)
      }
    }
  >
    <Icon name={icons.clipboard}/>
    "Copy the address"
  </button>
}

// The reasons that this may not be the sender's place, though it's the only one left.
fn cautions(found: Found, lookup: Lookup) -> List<Text> {
  var all = found.unchecked.map(answer => {
    "“{answer.value else ""}” couldn't be checked, since this place's {answer.detail.label.lower_ascii()} is blank."
  })

  if lookup.steps.any(step => step.answer.detail is :landmark and step.answer.value is not none) {
    all.push(
      "This goes by a landmark, and other places may have one like it. Read it back to the sender."
    )
  }

  if found.doubtful_lead_in is some(lead_in) {
    all.push(
      "“{lead_in}” was passed over, but may be part of the village's name. Read this place back to the sender."
    )
  }

  if not found.stray_words.is_empty() {
    all.push(
      "The sender also said “{found.stray_words.join(" ")}”, which isn't on this place's record."
    )
  }

  if found.has_waiting_change {
    all.push("A correction to this place is waiting for the editor.")
  }

  for other in found.may_return {
    all.push(
      "{described(other)} was ruled out, but would remain if a waiting correction to it were approved."
    )
  }

  if lookup.waiting_namesakes > 0 {
    all.push("Another place with this name is waiting for the editor's approval.")
  }

  all
}

// A place and where it's recorded, as in "Pili (Dulag, Leyte, landmark Chapel)".
fn described(place: Summary) -> Text {
  province = place.province?.label else "province not known"
  town = if place.kind is :town { "a town in" } else { "{place.town else "town not known"}," }
  landmark = if place.landmark is some(near) { ", landmark {near}" } else { "" }
  "{place.name} ({town} {province}{landmark})"
}
