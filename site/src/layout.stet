// What the screens share.
import avatar { Avatar }
import icons { Icon }
import router
import widgets/dialog
import widgets/toasts
import ../../src/account
import ./sign_in { SignInAgain }

// Goes around every screen.
pub view Layout(children: view()) {
  <title>"Allotment inspections"</title>
  if Server.session_ended { <SignInAgain/> }

  // An invisible screen keeps its typing and its scroll position.
  <div class.signed-out={Server.session_ended}>children()</div>

  // The last title wins, and the screen's may be private.
  if Server.session_ended { <title>"Sign in again"</title> }
}

// Goes around the screens for someone who can't sign in yet.
pub view Lobby(children: view()) in Layout { <main class="flow narrow">children()</main> }

// Goes around the screens that need an account.
pub view Shell(children: view()) in Layout {
  live me = await Server.account.me()

  task live { await Server.follow_changes() }

  <div class="shell">
    <header>
      <a class="brand" href="/" aria-label="Allotments">
        <Icon name={icons.sprout}/><span class="brand-name">"Allotments"</span>
      </a>
      <Navigation me={@me}/>
      <div class="row">
        <a class="account-link" href="/account" aria-label="Your account">
          <Avatar name={@me.name}/>
        </a>
        <button class="ghost small" on.click={Server.sign_out("/")}>"Sign out"</button>
      </div>
    </header>
    <main class="flow">children()</main>
  </div>
  <dialog.ConfirmDialog/>
  <toasts.ToastList/>
}

view Navigation(me: account.Me) {
  live section = Text(router.segments().first() else "")

  fn current(name: Str) -> Literal? {
    if @section == name { "page" } else { none }
  }

  <nav>
    <a href="/" aria-current={current("")}><Icon name={icons.carrot}/>"My plot"</a>
    <a href="/time-off" aria-current={current("time-off")}>
      <Icon name={icons.calendar_off}/>"Time off"
      if me.requests_to_decide > 0 {
        <span class="count" title="Requests to decide">"{me.requests_to_decide}"</span>
      }
    </a>
    if me.duties.has(:inspect) {
      <a href="/inspect" aria-current={current("inspect")}>
        <Icon name={icons.clipboard_check}/>"Inspect"
      </a>
    }
    if me.duties.has(:warn) {
      <a href="/notices" aria-current={current("notices")}><Icon name={icons.mail}/>"Notices"</a>
    }
    if me.duties.has(:run_site) {
      <a href="/plots" aria-current={current("plots")}><Icon name={icons.fence}/>"Plots"</a>
      <a href="/people" aria-current={current("people")}><Icon name={icons.users}/>"People"</a>
    }
    <a href="/rules" aria-current={current("rules")}><Icon name={icons.scale}/>"Rules"</a>
  </nav>
}

// An input and its label. If what's typed is refused, Stet puts the reason after the label, inside
// the div.
pub view Field(label: Str, ...input) {<div><label>{label} <input .../></label></div>}
