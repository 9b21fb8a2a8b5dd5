// The frames that go around the screens, and the small parts that they share.
import avatar { Avatar }
import icons { Icon }
import router
import widgets/dialog
import widgets/menus
import widgets/toasts
import widgets/tooltips
import ../../src/account { Me }
import ./notes
import ./sign_in { SignInAgain }

// Goes around every screen.
pub view Layout(children: view()) {
  <title>"Faults That Come Back"</title>
  if Server.session_ended { <SignInAgain/> }

  // An invisible screen keeps its typing and its scroll position.
  <div class.signed-out={Server.session_ended}>children()</div>

  // The last title wins, and the screen's may be private.
  if Server.session_ended { <title>"Sign in again"</title> }
}

// Goes around the screens that need no account.
pub view Doorstep(children: view()) in Layout { <main class="flow doorstep">children()</main> }

// Goes around the screens that need one.
pub view Shell(children: view()) in Layout {
  live me = await Server.account.me()

  task live { await Server.follow_changes() }

  <div class="shell">
    <header>
      <a class="brand" href="/" aria-label="Faults That Come Back"><Brand/></a>
      <Navigation me={@me}/>
      <div class="row"><AccountMenu me={@me}/></div>
    </header>
    <main class="flow"><notes.Strays/>children()</main>
  </div>
  <dialog.ConfirmDialog/>
  <toasts.ToastList/>
  <tooltips.Tooltips/>
}

pub view Brand() {
  <span class="logo"><Icon name={icons.rotate_ccw}/></span>
  <span class="app-name">"Faults That Come Back"</span>
}

view Navigation(me: Me) {
  <nav>
    <NavLink section="sites" href="/"><Icon name={icons.building_2}/>"Sites"</NavLink>
    <NavLink section="faults" href="/faults"><Icon name={icons.triangle_alert}/>"Faults"</NavLink>
    <NavLink section="repeats" href="/repeats"><Icon name={icons.rotate_ccw}/>"Repeats"</NavLink>
    <NavLink section="checklist" href="/checklist">
      <Icon name={icons.list_checks}/>"Checklist"
    </NavLink>
    if me.powers.has(:set_up) {
      <NavLink section="people" href="/people"><Icon name={icons.users}/>"People"</NavLink>
    }
  </nav>
}

// The link is current while the address begins with `section`.
view NavLink(section: Str, children: view(), ...a) {
  live is_current = (router.segments().first() else "sites") == section

  <a aria-current={if @is_current { "page" }} ...>
    children()
  </a>
}

view AccountMenu(me: Me) {
  <menus.Menu class="ghost account" aria-label="Account menu">
    view label() {
      <Avatar name={me.name}/>
      <span class="wide-only">{me.name} <small>{me.role.title}</small></span>
    }
    <menus.MenuLink href="/account">"Change password"</menus.MenuLink>
    <menus.MenuItem on.click={Server.sign_out("/")}>"Sign out"</menus.MenuItem>
  </menus.Menu>
}

// An input and its label. If what's typed is refused, Stet puts the reason after the label, inside
// the div.
pub view Field(label: Str, ...input) {<div><label>{label} <input .../></label></div>}

pub view FormButtons(submit: Str, on.cancel) {
  <footer>
    <button type="button" on.click={on.cancel()}>"Cancel"</button>
    <button class="primary">{submit}</button>
  </footer>
}

pub view BackLink(children: view(), ...a) {
  <a class="back" ...><Icon name={icons.arrow_left}/>children()</a>
}
