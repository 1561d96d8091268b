// The forms that propose a new place and a correction. Stet won't send one while a live query is
// loading, so each query here is awaited, by its screen or by a task.
import drafts
import editing { Draft }
import router
import widgets/toasts
import ../../share/entries { Entry, Name }
import ../../src/account
import ../../src/changes
import ../../src/look_alikes { Namesakes }
import ../../src/offices
import ../../src/places
import ../../src/proposals
import ./entry_fields { EntryFields }
import ./layout { Shell }
import ./place_list { NamesakesNote }

// `name` comes from a lookup that found nothing, and `revise` is the id of a change that was
// declined or withdrawn.
view NewPlaceScreen(name: Text = "", revise: Text? = none) at "/places/new" in Shell {
  live me = await Server.account.me()
  live earlier = await Server.changes.wanted(revise)
  live all_offices = await Server.offices.list()
  live decided = await Server.changes.count_decided()
  var draft = Draft<Entry>.blank().preset((edit new) => {
    if @earlier is some(entry) { new.set(entry) }
    if Name.of(name.cut(',').0) is some(said) { new.name.set(said) }
  })

  <title>"Add a place"</title>
  <hgroup>
    <h1>"Add a place"</h1>
    <p>
      "Leave blank whatever you aren't sure of. A blank never rules a place out, but a wrong guess does."
    </p>
  </hgroup>
  <div class="beside form-first">
    <form
      class="card"
      edits={edit @draft}
      key={revise else name}
      on.submit={
        id = await Server.proposals.add_place(form)
        move_on(@me.is_editor, id)
      }
    >
      <drafts.Autosave name="new place {revise else name}"/>
      <EntryFields entry={edit @draft} offices={@all_offices}/>
      <Ending is_editor={@me.is_editor} on.cancel={router.return_to("/")}/>
    </form>
    <Preview id="" entry={@draft.value()} decided={@decided}/>
  </div>
}

view CorrectionScreen(id: Text, revise: Text? = none) at "/places/{id}/correct" in Shell {
  live me = await Server.account.me()
  live saved = await Server.places.entry(id)
  live earlier = await Server.changes.wanted(revise)
  live all_offices = await Server.offices.list()
  live decided = await Server.changes.count_decided()
  var draft = Draft.of(@saved).preset((edit new) => if @earlier is some(entry) { new.set(entry) })

  <title>"Correct {@saved.name}"</title>
  <hgroup>
    <h1>"Correct {@saved.name}"</h1>
    <p>"If you change its name, it can still be found under the old one."</p>
  </hgroup>
  <div class="beside form-first">
    <form
      class="card"
      edits={edit @draft}
      key={id}
      on.submit={
        await Server.proposals.correct(id, form)
        move_on(@me.is_editor, id)
      }
    >
      <drafts.Autosave name="correction {revise else ""}"/>
      <EntryFields entry={edit @draft} offices={@all_offices} saved={@saved}/>
      <label>
        <input type="checkbox" checked={edit @draft.is_listed}/>
        "Include it in lookups"
      </label>
      <small class="muted">"Untick that only if it's a duplicate, or doesn't exist."</small>
      <Ending is_editor={@me.is_editor} on.cancel={router.return_to("/places/{id}")}/>
    </form>
    <Preview id={id} entry={@draft.value()} decided={@decided}/>
  </div>
}

fn move_on(is_editor: Bool, place_id: Str) {
  if is_editor {
    toasts.show("Saved. Lookups now use it.", kind: :success)
    router.push("/places/{place_id}")
  } else {
    toasts.show("Sent to the editor.", kind: :success)
    router.push("/changes")
  }
}

view Ending(is_editor: Bool, on.cancel) {
  <div>
    <label>
      "How do you know?"
      <textarea
        name="note"
        placeholder="Optional. Everyone can read this, so leave out customers' details."
      ></textarea>
    </label>
  </div>
  <footer>
    <button class="primary">
      if is_editor { "Save" } else { "Send to the editor" }
    </button>
    <button
      type="button"
      on.click={
        form.reset()
        on.cancel()
      }
    >
      "Cancel"
    </button>
  </footer>
}

// `entry` is none until the form has a name. `decided` goes up whenever a place changes.
view Preview(id: Str, entry: Entry?, decided: Int) {
  <aside class="stack">
    <h2>"Can it be told apart?"</h2>
    if entry is some(typed) {
      <PreviewOf id={id} entry={typed} decided={decided}/>
    } else {
      <p class="muted">"Enter a name, and any namesakes will show here."</p>
    }
  </aside>
}

view PreviewOf(id: Str, entry: Entry, decided: Int) {
  var latest: Namesakes? = none

  task compare {
    restart on entry, decided

    loop {
      @latest = await Server.look_alikes.preview(id, entry) catch error {
        if error.kind is not :unreachable | :failed { return }
        await sleep(3s)
        continue
      }

      return
    }
  }

  if not entry.is_listed {
    <p class="muted">"It won't be in any lookup."</p>
  } else if @latest is some(namesakes) {
    <NamesakesNote name={entry.name} namesakes={namesakes}/>
    if namesakes.count > 0 and namesakes.alike.is_empty() {
      <p class="alert success">"These details tell it from all the others."</p>
    }
  }
}
