// The frames that go around the screens.
import avatar { Avatar }
import icons { Icon }
import router
import widgets/dialog
import widgets/toasts
import widgets/tooltips
import ../../src/account
import ./sign_in { SignInAgain }

// Goes around every screen.
pub view Layout(children: view()) {
  <title>"Who Can Sign Together"</title>
  if Server.session_ended { <SignInAgain/> }

  // An invisible screen keeps its typing and its scroll position.
  <div class.signed-out={Server.session_ended}>children()</div>

  // The last title wins, and the screen's may be private.
  if Server.session_ended { <title>"Sign in again"</title> }
}

// Goes around the screens that a visitor can see.
pub view Lobby(children: view()) in Layout { <LobbyFrame>children()</LobbyFrame> }

pub view LobbyFrame(children: view()) {
  <main class="flow narrow lobby">
    <Brand/>
    children()
  </main>
}

// Goes around the screens that need an account.
pub view Shell(children: view()) in Layout {
  live me = await Server.account.me()

  task live { await Server.follow_changes() }

  <div class="shell side">
    <header>
      <Brand/>
      <nav>
        <a href="/" aria-current={current("")}><Icon name={icons.signature}/>"Signers"</a>
        <a href="/contracts" aria-current={current("contracts")}>
          <Icon name={icons.file_text}/>"Contracts"
        </a>
        <a href="/calendar" aria-current={current("calendar")}>
          <Icon name={icons.calendar_days}/>"Calendar"
        </a>
        <a href="/absences" aria-current={current("absences")}>
          <Icon name={icons.plane}/>"Absences"
        </a>
        <a href="/rules" aria-current={current("rules")}><Icon name={icons.scale}/>"Rules"</a>
        <a href="/stand-ins" aria-current={current("stand-ins")}>
          <Icon name={icons.arrow_left_right}/>"Stand-ins"
        </a>
        <a href="/people" aria-current={current("people")}><Icon name={icons.users}/>"People"</a>
        <a href="/history" aria-current={current("history")}>
          <Icon name={icons.scroll_text}/>"History"
        </a>
      </nav>
      <div class="row account">
        <a href="/account" class="row" aria-label="Your account">
          <Avatar name={@me.name}/>
          <span class="wide-only">{@me.name}</span>
        </a>
        <button
          class="ghost icon end"
          aria-label="Sign out"
          data-tip="Sign out"
          on.click={Server.sign_out("/")}
        >
          <Icon name={icons.log_out}/>
        </button>
      </div>
    </header>
    <main class="flow">children()</main>
  </div>
  <dialog.ConfirmDialog/>
  <toasts.ToastList/>
  <tooltips.Tooltips/>
}

fn current(section: Str) -> Literal? {
  if (router.segments().first() else "") == section { "page" } else { none }
}

view Brand() {
  <a class="brand" href="/"><Icon name={icons.bean}/>"Who Can Sign"</a>
}

// The top of a screen. Its children are the screen's buttons.
pub view Heading(title: Str, summary: Str, children: view()) {
  <title>{title}</title>
  <header>
    <hgroup><h1>{title}</h1><p>{summary}</p></hgroup>
    children()
  </header>
}

// An input and its label. If what's typed is refused, Stet puts the reason after the label, inside
// the div.
pub view Field(label: Str, ...input) {<div><label>{label} <input .../></label></div>}
