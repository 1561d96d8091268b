// What the screens share.
import avatar { Avatar }
import drafts
import icons { Icon }
import router
import widgets/dialog
import widgets/toasts
import ../../src/account
import ../../src/changes
import ./sign_in { SignInAgain }

// Goes around every screen, including the sign-in form.
pub view Layout(children: view()) {
  <title>"Which San Isidro"</title>
  if Server.session_ended { <SignInAgain/> }

  // An invisible screen keeps its typing and its scroll position.
  <div class.signed-out={Server.session_ended}>children()</div>

  // The last title wins, and the screen's may be private.
  if Server.session_ended { <title>"Sign in again"</title> }
}

// Goes around the screens that need an account.
pub view Shell(children: view()) in Layout {
  live me = await Server.account.me()
  live waiting = await Server.changes.count_waiting()
  live section = router.segments().first() else ""

  // An answer that's on the screen has to go as soon as an approved change makes it doubtful.
  task live { await Server.follow_changes() }

  <div class="shell">
    <header>
      <a class="brand" href="/"><Icon name={icons.signpost}/>"Which San Isidro"</a>
      <nav>
        <a href="/" aria-current={if @section == "" { "page" }}>
          <Icon name={icons.search}/>"Find"
        </a>
        <a
          href="/places"
          aria-current={if @section is "places" | "import" | "spreadsheet" { "page" }}
        >
          <Icon name={icons.map}/>
          "Directory"
        </a>
        <a href="/changes" aria-current={if @section == "changes" { "page" }}>
          <Icon name={icons.inbox}/>
          "Changes"
          if @me.is_editor and @waiting > 0 { <span class="badge">"{@waiting}"</span> }
        </a>
        <a href="/offices" aria-current={if @section == "offices" { "page" }}>
          <Icon name={icons.store}/>
          "Offices"
        </a>
        if @me.is_editor {
          <a href="/people" aria-current={if @section == "people" { "page" }}>
            <Icon name={icons.users}/>
            "People"
          </a>
        }
      </nav>
      <div class="row">
        <a class="who" href="/account" aria-label="Your account">
          <Avatar name={@me.name}/>
          <span class="wide-only">{@me.name} <small>{@me.role.name}</small></span>
        </a>
        <button class="ghost small" on.click={Server.sign_out("/")}>"Sign out"</button>
      </div>
    </header>
    <main class="flow">
      children()
      <drafts.UnsavedDrafts/>
    </main>
  </div>
  <toasts.ToastList/>
  <dialog.ConfirmDialog/>
}

pub view SignedOutLayout(children: view()) in Layout { <Doorway>children()</Doorway> }

// The app's name and purpose, beside a form or a message that needs no account.
pub view Doorway(children: view()) {
  <div class="doorway">
    <aside>
      <Icon name={icons.signpost}/>
      <p class="doorway-title">"Which San Isidro?"</p>
      <p>
        "Hundreds of places share a name. Ask the sender the right question, and find the one that they mean."
      </p>
    </aside>
    <main class="stack">children()</main>
  </div>
}

// An input and its label. If what's typed is refused, Stet puts the reason after the label, inside
// the div.
pub view Field(label: Str, ...input) {<div><label>{label} <input .../></label></div>}
