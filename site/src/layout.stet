// What the screens share.
import avatar { Avatar }
import icons { Icon }
import router
import widgets/dialog
import widgets/menus
import widgets/toasts
import widgets/tooltips
import ../../src/account { Me }
import ./sign_in { SignInAgain }

// Goes around every screen, including the sign-in form.
pub view Layout(children: view()) {
  <title>"Harvest slips"</title>
  if Server.session_ended { <SignInAgain/> }

  // An invisible screen keeps its typing and its scroll position.
  <div class.signed-out={Server.session_ended}>children()</div>

  // The last title wins, and the screen's may be private.
  if Server.session_ended { <title>"Sign in again"</title> }
}

// Goes around the screens that need an account.
pub view Shell(children: view()) in Layout {
  live me = await Server.account.me()

  task live { await Server.follow_changes() }

  // Nothing is saved at midnight, so a screen that's left on in the shed has to ask for the new
  // day.
  task follow_the_day {
    loop {
      await sleep(5m)
      Server.refresh()
    }
  }

  <div class="shell">
    <header>
      <a class="brand" href="/"><Icon name={icons.shell}/>"Harvest slips"</a>
      <nav>
        <a href="/" aria-current={current("") else current("slips") else current("request")}>
          <Icon name={icons.receipt_text}/>"Slips"
        </a>
        <a href="/lines" aria-current={current("lines")}><Icon name={icons.waves}/>"Lines"</a>
        <a href="/closures" aria-current={current("closures")}>
          <Icon name={icons.cloud_rain}/>"Closures"
        </a>
        <a href="/recalls" aria-current={current("recalls")}><Icon name={icons.siren}/>"Recalls"</a>
        <a href="/logbook" aria-current={current("logbook")}>
          <Icon name={icons.book_open}/>"Logbook"
        </a>
        if @me.may_set_up_farm {
          <a href="/farm" aria-current={current("farm")}><Icon name={icons.settings}/>"Farm"</a>
          <a href="/people" aria-current={current("people")}><Icon name={icons.users}/>"Crew"</a>
        }
      </nav>
      <AccountMenu me={@me}/>
    </header>
    <main class="flow">children()</main>
  </div>
  <dialog.ConfirmDialog/>
  <toasts.ToastList/>
  <tooltips.Tooltips/>
}

fn current(section: Str) -> Literal? {
  if (router.segments().first() else "") == section { "page" } else { none }
}

view AccountMenu(me: Me) {
  <div class="row account">
    <menus.Menu class="ghost" aria-label="Your account">
      view label() {
        <Avatar name={me.name}/>
        <span class="wide-only">{me.name}<small>{me.role.title}</small></span>
      }
      <menus.MenuLink href="/account">"Change password"</menus.MenuLink>
      <menus.MenuItem on.click={Server.sign_out("/")}>"Sign out"</menus.MenuItem>
    </menus.Menu>
  </div>
}

// An input and its label. If what's typed is refused, Stet puts the reason after the label, inside
// the div.
pub view Field(label: Str, ...input) {<div><label>{label} <input .../></label></div>}
