// What the screens share.
import avatar { Avatar }
import icons { Icon }
import router
import widgets/dialog
import widgets/menus
import widgets/toasts
import ../../src/account { Me }
import ./sign_in { SignInAgain }

// Goes around every screen, including those for visitors.
pub view Layout(children: view()) {
  <title>"The Reading Nobody Proposed"</title>
  if Server.session_ended { <SignInAgain/> }

  // An invisible screen keeps its typing and its scroll position.
  <div class.signed-out={Server.session_ended}>children()</div>
  <dialog.ConfirmDialog/>
  <toasts.ToastList/>

  // The last title wins, and the screen's may be private.
  if Server.session_ended { <title>"Sign in again"</title> }
}

// Goes around the screens that need an account.
pub view Shell(children: view()) in Layout {
  live me = await Server.account.me()
  live section = router.segments().first() else "characters"

  task live { await Server.follow_changes() }

  <div class="shell">
    <header>
      <a class="brand" href="/"><Seal/>"The Reading Nobody Proposed"</a>
      <nav>
        <a href="/" aria-current={if @section == "characters" { "page" }}>
          <Icon name={icons.languages}/>"Characters"
        </a>
        if @me.role is not :member {
          <a href="/rounds" aria-current={if @section == "rounds" { "page" }}>
            <Icon name={icons.list_checks}/>"Rounds"
          </a>
        }
        <a href="/handbook" aria-current={if @section == "handbook" { "page" }}>
          <Icon name={icons.book_open}/>"Handbook"
        </a>
        if @me.role is :admin {
          <a href="/people" aria-current={if @section == "people" { "page" }}>
            <Icon name={icons.users}/>"People"
          </a>
        }
      </nav>
      <AccountMenu me={@me}/>
    </header>
    <main class="flow">children()</main>
  </div>
}

view AccountMenu(me: Me) {
  <div class="row">
    <span class="badge wide-only">{me.role.label}</span>
    <menus.Menu aria-label="Account menu" class="ghost">
      view label() {
        <Avatar name={me.name}/><span class="wide-only">{me.name}</span>
      }
      <menus.MenuLink href="/account">"Your account"</menus.MenuLink>
      <menus.MenuItem on.click={Server.sign_out("/")}>"Sign out"</menus.MenuItem>
    </menus.Menu>
  </div>
}

// The app's mark: a seal that's cut in three, as a syllable is.
pub view Seal() {
  <svg class="seal" viewBox="0 0 24 24" aria-hidden="true">
    <rect x="1" y="1" width="8" height="22" rx="1.5"/>
    <rect x="11" y="9" width="12" height="14" rx="1.5"/>
    <rect x="11" y="1" width="12" height="6" rx="1.5"/>
  </svg>
}

// An input and its label. If what's typed is refused, Stet puts the reason after the label, inside
// the div.
pub view Field(label: Str, ...input) {<div><label>{label} <input .../></label></div>}
