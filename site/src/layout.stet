// What the screens share.
import avatar { Avatar }
import icons { Icon }
import router
import widgets/dialog
import widgets/menus
import widgets/toasts
import ../../src/account
import ./sign_in { SignInAgain }

// Goes around every screen.
pub view Layout(children: view()) {
  <title>"Whose Move Is It"</title>
  if Server.session_ended { <SignInAgain/> }

  // An invisible screen keeps its typing and its scroll position. A clinic's computers are shared,
  // so the page stores nothing that's typed. The browser would, so forms say autocomplete="off".
  <div class.signed-out={Server.session_ended} data-never-store="">children()</div>

  // The last title wins, and the screen's may be private.
  if Server.session_ended { <title>"Sign in again"</title> }
}

// Goes around the screens that need no account.
pub view Lobby(children: view()) in Layout { <main class="flow narrow">children()</main> }

// Goes around the screens that need an account.
pub view Shell(children: view()) in Layout {
  live me = await Server.account.me()

  task live { await Server.follow_changes() }

  <div class="shell">
    <header>
      <a class="brand" href="/"><Icon name={icons.scale}/>"Whose Move Is It"</a>
      <nav>
        if @me.is_director {
          <a href="/board" aria-current={current("board")}><Icon name={icons.hourglass}/>"Board"</a>
        }
        <a href="/check-in" aria-current={current("check-in")}>
          <Icon name={icons.clipboard_check}/>"Check-in"
        </a>
        <a href="/cases" aria-current={current("cases")}><Icon name={icons.folder_open}/>"Cases"</a>
        if @me.is_director {
          <a href="/people" aria-current={current("people")}><Icon name={icons.users}/>"People"</a>
        }
      </nav>
      <AccountMenu name={@me.name}/>
    </header>
    <main class="flow">children()</main>
  </div>
  <dialog.ConfirmDialog/>
  <toasts.ToastList/>
}

fn current(section: Str) -> Literal? {
  if (router.segments().first() else "") == section { "page" } else { none }
}

view AccountMenu(name: Str) {
  <div class="row">
    <menus.Menu class="ghost" aria-label="Account menu">
      view label() {
        <Avatar name={name}/> <span class="wide-only">{name}</span>
      }
      <menus.MenuLink href="/account">"Your account"</menus.MenuLink>
      <menus.MenuItem on.click={Server.sign_out("/")}>"Sign out"</menus.MenuItem>
    </menus.Menu>
  </div>
}

// An input and its label. If what's typed is refused, Stet puts the reason after the label, inside
// the div.
pub view Field(label: Str, ...input) {<div><label>{label} <input .../></label></div>}

// Goes around a ready-made part that has fields, such as a table's search box, so that the browser
// doesn't store what's typed in them. Only a form can say that for the fields inside it.
pub view Unremembered(children: view()) {
  <form class="unremembered" autocomplete="off" on.submit={}>children()</form>
}
