// What's under the search box before anything has been looked up.
import icons { Icon }
import widgets/dialog
import ../../src/account
import ../../src/directory
import ../../src/importing

pub view Welcome() {
  live size = Server.directory.size()

  if @size == 0 {
    <EmptyDirectory/>
  } else if @size is some(count) {
    <HowItWorks/>
    <p class="muted on-record">"{count.with_noun("place is", "places are")} on record."</p>
  }
}

view EmptyDirectory() {
  live me = Server.account.me()

  action load_sample() {
    skip if running

    detail = "Its offices are made up, and places can't be deleted. So don't load it where you'll keep your real directory."
    if await dialog.confirm("Load a sample?", detail, accept: "Load it") {
      _ = await Server.importing.load_sample()
    }
  }

  <div class="card stack first-steps">
    <h2>"The directory is empty"</h2>
    if @me?.is_editor == true {
      <p>"Start with your payout offices. Then add places one at a time, or from a spreadsheet."</p>
      <div class="row">
        <a class="button" href="/offices">"Add offices"</a>
        <a class="button" href="/import">"Import places"</a>
        <button on.click={load_sample()}>"Load a sample"</button>
      </div>
    } else {
      <p>"You can " <a href="/places/new">"add a place"</a> " for the editor to approve."</p>
    }
  </div>
}

view HowItWorks() {
  <ol class="how">
    <li>
      <Icon name={icons.ear}/>
      <h2>"Type what they said"</h2>
      <p>"Nicknames, old names and short forms such as “Brgy. Sto. Niño” all work."</p>
    </li>
    <li>
      <Icon name={icons.message_circle_question_mark}/>
      <h2>"Ask what's suggested"</h2>
      <p>"It's the question that leaves the fewest places, even with the least helpful answer."</p>
    </li>
    <li>
      <Icon name={icons.store}/>
      <h2>"Get the office"</h2>
      <p>"It's shown once exactly one place remains, and never on a guess."</p>
    </li>
  </ol>
}
