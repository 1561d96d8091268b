// Where an editor adds many places at once.
import ../../src/account
import ../../src/importing { Imported }
import ./layout { Shell }

view ImportScreen() at "/import" in Shell {
  live me = await Server.account.me()
  var last: Imported? = none

  <title>"Import places"</title>
  <hgroup>
    <h1>"Import places"</h1>
    <p>"Places that are already listed are skipped. If any row has a mistake, nothing is added."</p>
  </hgroup>
  if not @me.is_editor {
    <p class="alert warning">"Only an editor can import places."</p>
    return
  }
  <div class="beside">
    <form
      class="card"
      on.submit={
        @last = none
        @last = await Server.importing.from_file(form)
        form.reset()
      }
    >
      <div>
        <label>
          "A CSV file of up to 1 MB"
          <input type="file" name="file" accept=".csv,text/csv" required/>
        </label>
      </div>
      <p class="alert warning">
        "Importing a file again may bring back places that were since corrected or taken out of lookups."
      </p>
      <button class="primary">"Import"</button>
      <div role="status">
        if @last is some(imported) {
          <p class="alert success">
            "Added {imported.added.with_noun("place", "places")}, and skipped {imported.skipped.with_commas()} already listed."
          </p>
          if not imported.rows_to_check.is_empty() {
            <RowsToCheck numbers={imported.rows_to_check}/>
          }
        }
      </div>
    </form>
    <Columns/>
  </div>
}

view RowsToCheck(numbers: [Int]) {
  <div class="alert warning">
    <div class="stack">
      <strong>"These rows were skipped, but differ from the place that's listed:"</strong>
      <p class="rows-to-check">{numbers.map(number => "{number}").join(", ")}</p>
      <p>"If one is another place, give each of the two a landmark, and import it again."</p>
    </div>
  </div>
}

view Columns() {
  <div class="stack">
    <h2>"The first row names the columns"</h2>
    <dl class="parts">
      <dt><code>"name"</code></dt>
      <dd>"Every row needs one."</dd>
      <dt><code>"kind"</code></dt>
      <dd>
        "“village” or “town”. A row with a town and no kind is a village. A row with neither is a mistake."
      </dd>
      <dt><code>"town"</code></dt>
      <dd>"The town or city that a village is in."</dd>
      <dt><code>"province"</code></dt>
      <dd>"One of the 82, or Metro Manila."</dd>
      <dt><code>"landmark"</code></dt>
      <dd>"Something that anyone from there would know."</dd>
      <dt><code>"nicknames"</code></dt>
      <dd>"Put a semicolon between them."</dd>
      <dt><code>"old names"</code></dt>
      <dd>"Put a semicolon between these too."</dd>
      <dt><code>"office"</code></dt>
      <dd>"The name of one of your " <a href="/offices">"payout offices"</a> "."</dd>
    </dl>
  </div>
}
