// What the screens share.
import avatar { Avatar }
import calls { CallError }
import drafts
import icons { Icon }
import router
import widgets/dialog
import widgets/toasts
import ../../src/choir
import ./sign_in { SignInAgain }

// Goes around every screen.
pub view Layout(children: view()) {
  <title>"Four Voices in Turn"</title>
  if Server.session_ended { <SignInAgain/> }

  // An invisible screen keeps its typing and its scroll position.
  <div class.signed-out={Server.session_ended}>children()</div>

  // The last title wins, and the screen's may be private.
  if Server.session_ended { <title>"Sign in again"</title> }
}

// Goes around the screens that a visitor can open.
pub view VisitorLayout(children: view()) in Layout { <Lobby>children()</Lobby> }

pub view Lobby(children: view()) {
  <main class="flow narrow lobby">
    <a class="brand" href="/"><Logo/>"Four Voices in Turn"</a>
    children()
  </main>
}

// Goes around the screens that need an account.
pub view Shell(children: view()) in Layout {
  live me = await Server.choir.me()

  // Shows what the rest of the choir does as it happens.
  task live { await Server.follow_changes() }

  <div class="shell">
    <header>
      <a class="brand" href="/"><Logo/>"Four Voices"</a>
      <nav>
        <NavLink area="relays" href="/"><Icon name={icons.music}/>"Relays"</NavLink>
        if @me.is_director or @me.section is not none {
          <NavLink area="choir" href="/choir"><Icon name={icons.users}/>"Choir"</NavLink>
        }
        if @me.is_director {
          <NavLink area="people" href="/people"><Icon name={icons.contact}/>"People"</NavLink>
        }
      </nav>
      <div class="row">
        <a class="row account-link" href="/account" aria-label="Your account">
          <Avatar name={@me.name}/>
          <span class="wide-only">{@me.name}</span>
        </a>
        <button class="ghost" on.click={Server.sign_out("/")}>"Sign out"</button>
      </div>
    </header>
    <main class="flow">children() <drafts.UnsavedDrafts/></main>
    <dialog.ConfirmDialog/>
    <toasts.ToastList/>
  </div>
}

// `area` is the first segment of the addresses that this link stands for.
view NavLink(area: Str, children: view(), ...a) {
  <a aria-current={if (router.segments().first() else "relays") == area { "page" }} ...>
    children()
  </a>
}

view Logo() {
  <svg class="logo" viewBox="0 0 32 32" aria-hidden="true">
    <polyline class="soprano" points="2,8 11,3 21,6 30,3"/>
    <polyline class="alto" points="2,14 11,12 21,12 30,11"/>
    <polyline class="tenor" points="2,20 11,21 21,18 30,20"/>
    <polyline class="bass" points="2,26 11,29 21,25 30,29"/>
  </svg>
}

// Stands in for a screen that can't be shown.
pub view ErrorCard(error: CallError) {
  <div class="card stack notice-card">
    <h1>{error.message}</h1>
    <a class="button" href="/">"Go to the relays"</a>
  </div>
}

// An input and its label. If what's typed is refused, Stet puts the reason after the label, inside
// the div.
pub view Field(label: Str, ...input) {<div><label>{label} <input .../></label></div>}
