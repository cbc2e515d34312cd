// What the screens share.
import avatar { Avatar }
import icons { Icon }
import router
import widgets/dialog
import widgets/toasts
import widgets/tooltips
import ../../share/request { Stage }
import ../../src/account
import ../../src/board
import ../../src/contact
import ./contact_warning { ContactWarning }
import ./sign_in { SignInAgain }
import ./words

// Goes around every screen.
pub view Layout(children: view()) {
  <title>"Molding settings"</title>
  if Server.session_ended { <SignInAgain/> }

  // An invisible screen keeps its typing and its scroll position.
  <div class.signed-out={Server.session_ended}>children()</div>
  <dialog.ConfirmDialog/>
  <toasts.ToastList/>
  <tooltips.Tooltips/>

  // The last title wins, and the screen's may be private.
  if Server.session_ended { <title>"Sign in again"</title> }
}

// Goes around the screens that a visitor can see.
pub view Plain(children: view()) in Layout { <main class="flow narrow">children()</main> }

// Goes around the screens that need an account.
pub view Shell(children: view()) in Layout {
  live me = await Server.account.me()
  live to_decide = await Server.board.count_to_decide()
  live pulse = await Server.contact.pulse()

  fn current(section: Str) -> Literal? {
    if (router.segments().first() else "") == section { "page" } else { none }
  }

  // Shows what other people do, as they do it.
  task live { await Server.follow_changes() }

  <div class="shell">
    <header>
      <a class="brand" href="/"><Icon name={icons.pentagon}/>"Molding settings"</a>
      <nav>
        <a href="/" aria-current={current("")}>
          <Icon name={icons.square_kanban}/>"Board"
          if @to_decide > 0 {
            <span class="badge to-decide" title="Requests that you can decide">"{@to_decide}"</span>
          }
        </a>
        <a href="/molds" aria-current={current("molds")}><Icon name={icons.boxes}/>"Molds"</a>
        <a href="/requests" aria-current={current("requests")}>
          <Icon name={icons.scroll_text}/>"Requests"
        </a>
        if @me.allowed.has(:manage_people) {
          <a href="/people" aria-current={current("people")}><Icon name={icons.users}/>"People"</a>
        }
      </nav>
      <div class="row">
        <a class="who" href="/account" aria-label="Your account">
          <Avatar name={@me.name}/>
          <span class="wide-only">{@me.name}<small>{words.role(@me.role)}</small></span>
        </a>
        <button class="ghost" on.click={Server.sign_out("/")}>"Sign out"</button>
      </div>
    </header>
    <main class="flow"><ContactWarning pulse={@pulse}/>children()</main>
  </div>
}

// An input and its label. If what's typed is refused, Stet puts the reason after the label, inside
// the div.
pub view Field(label: Str, ...input) {<div><label>{label} <input .../></label></div>}

pub view StageBadge(stage: Stage, ...span) {
  <span class="badge {stage.tone}" ...>{stage.label}</span>
}
