// One change: what it alters, where it stands, and what the reader can do about it.
import calls
import icons { Icon }
import widgets/dialog
import widgets/relative_time { RelativeTime }
import widgets/toasts
import ../../src/changes { Review, ShownChange, Status }
import ../../src/differences { Difference }
import ../../src/proposals
import ../../src/review
import ./place_list { LookAlikes, Whereabouts }

table badge_for(status: Status) -> (Str, Literal) {
  :waiting   => ("Waiting", "warning")
  :approved  => ("Approved", "success")
  :declined  => ("Declined", "danger")
  :withdrawn => ("Withdrawn", "")
}

pub view ChangeCard(change: ShownChange) {
  live place = change.place
  live badge = badge_for(change.status)

  <article class="card change" tabindex="-1">
    <header>
      <div>
        <p class="eyebrow">
          if change.is_new_place { "New place" } else { "Correction" }
        </p>
        <h3>
          if change.is_new_place and change.status is not :approved {
            {@place.name}
          } else {
            <a href="/places/{@place.id}">{@place.name}</a>
          }
        </h3>
        <p class="muted"><Whereabouts place={@place}/></p>
      </div>
      <span class="badge {@badge.1}">{@badge.0}</span>
    </header>
    <Differences differences={change.differences} is_new_place={change.is_new_place}/>
    if not change.note.is_blank() { <blockquote>{change.note}</blockquote> }
    if change.decision?.reason is some(reason) {
      <p class="alert danger">"Why it was declined: {reason}"</p>
    }
    if change.review is some(findings) { <Warnings findings={findings}/> }
    <footer>
      <Byline change={change}/>
      if change.review is some(findings) { <DecideButtons name={@place.name} findings={findings}/> }
      if change.is_own { <AuthorButtons change={change}/> }
    </footer>
  </article>
}

pub view Differences(differences: [Difference], is_new_place: Bool) {
  if differences.is_empty() {
    <p class="muted">"This makes no difference to the place."</p>
  }
  <dl class="parts" class.whole={is_new_place}>
    for difference in differences {
      <dt>{difference.label}</dt>
      <dd>
        if is_new_place {
          <OrBlank value={difference.after}/>
        } else {
          <del><OrBlank value={difference.before}/></del>
          " → "
          <ins><OrBlank value={difference.after}/></ins>
        }
        if difference.overrides {
          " " <span class="badge warning">"Changed since it was proposed"</span>
        }
      </dd>
    }
  </dl>
}

pub view OrBlank(value: Text?) {
  if value is some(text) { {text} } else { <i class="blank">"blank"</i> }
}

view Warnings(findings: Review) {
  if findings.is_duplicate {
    <p class="alert danger">"That place is already in the directory, so this can't be approved."</p>
  } else {
    <LookAlikes places={findings.alike}/>
  }
}

view Byline(change: ShownChange) {
  <small class="muted byline">
    "Proposed by {change.author}, "
    <RelativeTime at={change.proposed_at} is_past={true}/>
    if change.decision is some(decision) {
      " · {badge_for(change.status).0} by {decision.editor}, "
      <RelativeTime at={decision.at} is_past={true}/>
    }
  </small>
}

view DecideButtons(name: Str, findings: Review) {
  live decision = calls.deciding_on(findings.case)
  var is_declining = false

  <button aria-label="Decline {name}" on.click={@is_declining = true}>"Decline"</button>
  <button
    class="primary"
    aria-label="Approve {name}"
    disabled={findings.is_duplicate}
    on.click={
      await Server.review.approve(@decision.seen)
      toasts.show("Approved. Lookups now use it.", kind: :success)
    }
  >
    <Icon name={icons.check}/>
    "Approve"
  </button>
  if @is_declining {
    <dialog.Dialog aria-label="Decline this change" on.close={@is_declining = false}>
      <form on.submit={await Server.review.decline(findings.case.change_id, form)}>
        <h2>"Decline the change to {name}?"</h2>
        <div>
          <label>"Reason" <textarea name="reason" required autofocus></textarea></label>
        </div>
        <p class="muted">"Only its author and the editors can read this."</p>
        <footer>
          <button class="danger">"Decline it"</button>
          <button type="button" on.click={@is_declining = false}>"Cancel"</button>
        </footer>
      </form>
    </dialog.Dialog>
  }
}

view AuthorButtons(change: ShownChange) {
  if change.status is :waiting {
    <button
      aria-label="Withdraw {change.place.name}"
      on.click={
        if await dialog.confirm(
          "Withdraw your change to {change.place.name}?",
          accept: "Withdraw",
        ) {
          await Server.proposals.withdraw(change.id)
        }
      }
    >
      "Withdraw"
    </button>
  } else if change.status is not :approved {
    <a
      class="button"
      aria-label="Revise {change.place.name}"
      href={
        if change.is_new_place {
          "/places/new?revise={change.id}"
        } else {
          "/places/{change.place.id}/correct?revise={change.id}"
        }
      }
    >
      "Revise"
    </a>
  }
}
