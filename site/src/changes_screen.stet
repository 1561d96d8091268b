// The changes that are waiting for an editor, a person's own, and those that have been decided.
import icons { Icon }
import widgets/tabs
import ../../src/changes { Shelf }
import ./change_card { ChangeCard }
import ./layout { Shell }

table label_of(shelf: Shelf) -> Str {
  :waiting => "Waiting"
  :mine    => "Yours"
  :decided => "Decided"
}

table when_empty(shelf: Shelf) -> Str {
  :waiting => "Nothing is waiting for the editor."
  :mine    => "You haven't proposed anything yet. Add a place that's missing, or open one and correct it."
  :decided => "Nothing has been decided yet."
}

// With no shelf in the address, an editor gets the queue and a clerk gets their own.
view ChangesScreen(edit shelf: Shelf? = none, edit after: Text = "") at "/changes" in Shell {
  live page = await Server.changes.list(@shelf, @after)

  <title>"Changes"</title>
  <header>
    <hgroup>
      <h1>"Changes"</h1>
      <p>"A clerk's change reaches lookups once an editor has approved it."</p>
    </hgroup>
    <a class="button" href="/places/new"><Icon name={icons.plus}/>"Add a place"</a>
  </header>
  <tabs.Tabs
    id="shelves"
    aria-label="Changes"
    items={Shelf.all}
    selected={@page.shelf}
    on.select={(@shelf, @after) = (value, "")}
  >
    view label(each_shelf) { {label_of(each_shelf)} }
  </tabs.Tabs>
  <tabs.Panel id="shelves" class="stack changes">
    if @page.changes.is_empty() {
      <p class="empty">
        if @after.is_empty() {
          {when_empty(@page.shelf)}
        } else {
          "There are no more on this page."
        }
      </p>
    }
    for change in @page.changes { <ChangeCard change={change}/> }
    <div class="row">
      if not @after.is_empty() {
        <button on.click={@after = ""}>"Back to the first"</button>
      }
      if @page.next is some(next) {
        <button class="end" on.click={@after = next}>"Next page"</button>
      }
    </div>
  </tabs.Panel>
}
