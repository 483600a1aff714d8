// What the screens share.
import avatar { Avatar }
import icons { Icon }
import widgets/dialog
import widgets/menus
import widgets/toasts
import ../../src/account
import ./sign_in { SignInAgain }

pub const app_name = "Your Places in My Queue"

// Goes around every screen.
pub view Layout(children: view()) {
  <title>{app_name}</title>
  if Server.session_ended { <SignInAgain/> }

  // An invisible screen keeps its typing and its scroll position.
  <div class.signed-out={Server.session_ended}>children()</div>
  <dialog.ConfirmDialog/>
  <toasts.ToastList/>

  // The last title wins, and the screen's may be private.
  if Server.session_ended { <title>"Sign in again"</title> }
}

// Goes around the screens that need no account.
pub view VisitorPage(children: view()) in Layout { <main class="flow narrow">children()</main> }

// Goes around the screens that need an account, but aren't about one queue.
pub view Page(children: view()) in Layout {
  live name = await Server.account.my_name()

  task live { await Server.follow_changes() }

  <div class="shell">
    <header>
      <a class="brand" href="/"><Icon name={icons.list_ordered}/>{app_name}</a>
      <AccountMenu name={@name}/>
    </header>
    <main class="flow narrow">children()</main>
  </div>
}

pub view AccountMenu(name: Str) {
  <div class="row end">
    <menus.Menu aria-label="Your account" class="ghost">
      view label() {
        <Avatar name={name}/><span class="wide-only shortened">{name}</span>
      }
      <menus.MenuLink href="/">"Your queues"</menus.MenuLink>
      <menus.MenuLink href="/account">"Account settings"</menus.MenuLink>
      <menus.MenuItem on.click={Server.sign_out("/")}>"Sign out"</menus.MenuItem>
    </menus.Menu>
  </div>
}

// An input and its label. If what's typed is refused, Stet puts the reason after the label, inside
// the div.
pub view Field(label: Str, ...input) {<div><label>{label} <input .../></label></div>}
