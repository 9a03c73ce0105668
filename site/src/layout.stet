// What the screens share.
import avatar { Avatar }
import icons { Icon }
import router
import widgets/dialog
import widgets/menus
import widgets/tooltips
import ../../src/account
import ./refusals { ShowRefusals }
import ./sign_in { SignInAgain }

// Goes around every screen.
pub view Layout(children: view()) {
  <title>"Where Is the Break"</title>
  if Server.session_ended { <SignInAgain/> }
  <ShowRefusals/>

  // An invisible screen keeps its typing and its scroll position.
  <div class.signed-out={Server.session_ended}>children()</div>

  // The last title wins, and the screen's may be private.
  if Server.session_ended { <title>"Sign in again"</title> }
}

// Goes around a form that needs no account.
pub view VisitorLayout(children: view()) in Layout {
  <main class="flow narrow">children()</main>
}

// Goes around the screens that need an account.
pub view Shell(children: view()) in Layout {
  live name = await Server.account.my_name()
  live is_instructor = await Server.account.is_instructor()

  task live { await Server.follow_changes() }

  <div class="shell">
    <header>
      <a class="brand" href="/"><Icon name={icons.utility_pole}/>"Where Is the Break"</a>
      <nav>
        // A NavLink can't have an empty path.
        <a href="/" aria-current={if router.segments().is_empty() { "page" }}>
          <Icon name={icons.cable}/>"Exercises"
        </a>
        if @is_instructor {
          <NavLink path="standings"><Icon name={icons.timer}/>"Standings"</NavLink>
          <NavLink path="people"><Icon name={icons.users}/>"People"</NavLink>
        }
      </nav>
      <div class="row"><AccountMenu name={@name}/></div>
    </header>
    children()
  </div>
  <dialog.ConfirmDialog/>
  <tooltips.Tooltips/>
}

view NavLink(path: Str, children: view()) {
  <a href="/{path}" aria-current={if router.segments().join("/") == path { "page" }}>
    children()
  </a>
}

view AccountMenu(name: Str) {
  <menus.Menu class="ghost" aria-label="Account">
    view label() {
      <Avatar name={name}/>
      <span class="wide-only">{name}</span>
    }
    <menus.MenuLink href="/account">"Change password"</menus.MenuLink>
    <menus.MenuItem on.click={Server.sign_out("/")}>"Sign out"</menus.MenuItem>
  </menus.Menu>
}

// An input and its label. If what's typed is refused, Stet puts the reason after the label, inside
// the div.
pub view Field(label: Str, ...input) {<div><label>{label} <input .../></label></div>}
