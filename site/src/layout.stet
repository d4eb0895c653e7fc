// The frame around the screens.
import avatar { Avatar }
import drafts
import icons { Icon }
import router
import widgets/dialog
import widgets/toasts
import ../../src/account
import ./sign_in { SignInAgain }
import ./wording { role_title }

// Goes around every screen, including the sign-in form.
pub view Layout(children: view()) {
  <title>"Carrying Answers Back"</title>
  if Server.session_ended { <SignInAgain/> }

  // An invisible screen keeps its typing and its scroll position.
  <div class.signed-out={Server.session_ended}>children()</div>
  <dialog.ConfirmDialog/>
  <toasts.ToastList/>

  // The last title wins, and the screen's may be private.
  if Server.session_ended { <title>"Sign in again"</title> }
}

// Goes around the screens that need an account.
pub view Shell(children: view()) in Layout {
  live me = await Server.account.me()

  task live { await Server.follow_changes() }

  <div class="shell side">
    <header>
      <a class="brand" href="/"><Icon name={icons.sprout}/>"Answers Back"</a>
      <nav aria-label="Main">
        if @me.allowed.has(:carry) {
          <NavLink path="visits"><Icon name={icons.footprints}/>"Visits"</NavLink>
          <NavLink path="ask"><Icon name={icons.message_circle_plus}/>"Ask"</NavLink>
        }
        if @me.allowed.has(:advise) {
          <NavLink path="inbox"><Icon name={icons.inbox}/>"Inbox"</NavLink>
        }
        if @me.allowed.has(:read_board) {
          <NavLink path="topics"><Icon name={icons.messages_square}/>"Board"</NavLink>
          <NavLink path="waits"><Icon name={icons.hourglass}/>"Waits"</NavLink>
        }
        if @me.allowed.has(:manage) {
          <NavLink path="villages"><Icon name={icons.map_pin}/>"Villages"</NavLink>
          <NavLink path="people"><Icon name={icons.users}/>"People"</NavLink>
        }
      </nav>
      <div class="row account">
        <a href="/account" aria-label="Your account">
          <Avatar name={@me.name}/>
          <span class="wide-only">{@me.name} <small>{role_title(@me.role)}</small></span>
        </a>
        <button
          class="ghost icon"
          aria-label="Sign out"
          title="Sign out"
          on.click={Server.sign_out("/")}
        >
          <Icon name={icons.log_out}/>
        </button>
      </div>
    </header>
    <main class="flow">
      children()
      <drafts.UnsavedDrafts/>
    </main>
  </div>
}

view NavLink(path: Str, children: view()) {
  <a href="/{path}" aria-current={if router.segments().first() == path { "page" }}>
    children()
  </a>
}

// Goes around a short form or a message that needs no account.
pub view Plain(children: view()) in Layout { <main class="flow narrow">children()</main> }

// An input and its label. If what's typed is refused, Stet puts the reason after the label, inside
// the div.
pub view Field(label: Str, ...input) {<div><label>{label} <input .../></label></div>}
