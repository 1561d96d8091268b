// Where an editor brings back a download, sees what it would change, and confirms that.
import browser
import calls
import ../../share/files
import ../../src/account
import ../../src/previews { Preview }
import ../../src/records { Note }
import ../../src/spreadsheet
import ./layout { Shell }
import ./preview_tables { PreviewTables }

// The text is kept, since the file itself may be saved again while its preview is open.
data Brought { name: Text, text: Text, first_preview: Preview }

view SpreadsheetScreen() at "/spreadsheet" in Shell {
  live me = await Server.account.me()
  var brought: Brought? = none
  var changed: Int? = none
  var files_read = 0

  fn bring_back(file: File) {
    (@brought, @changed) = (none, none)

    // A new field lets the same file be chosen again, once it has been mended.
    @files_read += 1
    if Files.size(file) > files.max_file_bytes { fail calls.invalid(files.too_large) }

    text = await Files.read_text(file)
      else fail calls.invalid("Save the file as “CSV UTF-8”, and choose it again.", field: "file")
    first_preview = await Server.spreadsheet.preview(text, [])
    @brought = Brought { name: Files.name(file), text, first_preview }
    Window.focus("preview")
  }

  <title>"Correct places in a spreadsheet"</title>
  <hgroup>
    <h1>"Correct places in a spreadsheet"</h1>
    <p>
      "Download places from the " <a href="/places">"directory"</a>
      ", edit them, and bring the file back. Nothing changes until you confirm it."
    </p>
  </hgroup>
  if not @me.is_editor {
    <p class="alert warning">"Only an editor can correct places in a spreadsheet."</p>
    return
  }
  <div class="beside">
    <form class="card" on.submit={await bring_back(form)}>
      <div>
        <label>
          "A CSV file of up to 2 MB"
          <input type="file" name="file" key={@files_read} accept=".csv,text/csv" required/>
        </label>
      </div>
      <button class.primary={@brought is none}>"Preview"</button>
      <div id="outcome" role="status" tabindex="-1">
        if @changed is some(count) {
          <p class="alert success">"Changed {count.with_noun("place", "places")}."</p>
        }
      </div>
    </form>
    <Columns/>
  </div>
  if @brought is some(file) {
    <FilePreview
      key={@files_read}
      file={file}
      on.confirm={
        (@brought, @changed) = (none, value)
        Window.focus("outcome")
      }
    />
  }
}

view FilePreview(file: Brought, on.confirm: Int) {
  var preview = file.first_preview
  var ticks = Set<Text>()
  var notice = ""

  fn tell(message: Str) {
    @notice = message
    Window.focus("preview")
  }

  // A tick can make a duplicate or do away with one, which only the server can tell.
  action follow_ticks() {
    restart if running

    fresh = await Server.spreadsheet.preview(file.text, @ticks.into_list())
    if fresh.rows != @preview.rows {
      tell("The directory has changed, so this is a fresh preview. Check it before you confirm.")
    }

    @preview = fresh
  }

  fn confirm(note: Note) {
    ticked = @ticks.into_list()
    count = await Server.spreadsheet.confirm(
      file.text, ticked, @preview.fingerprint, note,
    ) catch e {
      if e.code != files.out_of_date { fail e }
      @preview = await Server.spreadsheet.preview(file.text, ticked)
      tell("The preview was out of date, so that press changed nothing. Check this fresh one.")
      return
    }

    await on.confirm(count)
  }

  <section class="stack preview">
    <h2 id="preview" tabindex="-1">"What {file.name} would change"</h2>
    <div role="alert">
      if not @notice.is_empty() { <p class="alert warning">{@notice}</p> }
    </div>
    <PreviewTables
      preview={@preview}
      ticks={@ticks}
      on.tick={
        if not @ticks.swap_remove(value) { @ticks.add(value) }
        follow_ticks()
      }
    />
    if not @preview.mistakes.is_empty() {
      <p class="alert danger">"This file can't be confirmed while it has a mistake."</p>
    } else if @preview.to_change == 0 {
      <p class="alert">"There's nothing to change."</p>
    }
    <form class="card" on.submit={await confirm(form)}>
      <div>
        <label>
          "Note (optional)"
          <textarea
            name="note"
            placeholder="Everyone can read this, in each changed place's history."
          ></textarea>
        </label>
      </div>
      <footer>
        <button
          class="primary"
          disabled={
            follow_ticks.running or @preview.to_change == 0 or not @preview.mistakes.is_empty()
          }
        >
          "Confirm"
        </button>
        if @preview.mistakes.is_empty() {
          <span class="muted">
            "{@preview.to_change.with_noun("place", "places")} will change."
          </span>
        }
      </footer>
    </form>
  </section>
}

view Columns() {
  <div class="stack">
    <h2>"The columns"</h2>
    <p>
      "Only the cells that you edit count, and emptying one makes that detail blank. Rows and columns may be reordered or left out, apart from "
      <code>"ref"</code> ". New places go by " <a href="/import">"Import"</a> "."
    </p>
    <dl class="parts">
      <dt><code>"ref"</code></dt>
      <dd>"Leave this alone. It stands for the place as it was downloaded."</dd>
      <dt><code>"name"</code></dt>
      <dd>"A renamed place keeps its old name."</dd>
      <dt><code>"kind"</code></dt>
      <dd>"“village” or “town”."</dd>
      <dt><code>"town"</code></dt>
      <dd>"The town or city that a village is in. A town has none."</dd>
      <dt><code>"province"</code></dt>
      <dd>"One of the 82, or Metro Manila."</dd>
      <dt><code>"landmark"</code></dt>
      <dd>"Something that anyone from there would know."</dd>
      <dt><code>"nicknames"</code></dt>
      <dd>"Put a semicolon between them."</dd>
      <dt><code>"old names"</code></dt>
      <dd>"Put a semicolon between these too. You can add one, but not drop one."</dd>
      <dt><code>"office"</code></dt>
      <dd>"The name of one of your open " <a href="/offices">"payout offices"</a> "."</dd>
      <dt><code>"listed"</code></dt>
      <dd>"“yes”, or “no” to take the place out of lookups."</dd>
    </dl>
  </div>
}
