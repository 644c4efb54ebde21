// What the screens share.
import avatar { Avatar }
import icons { Icon }
import router
import widgets/dialog
import widgets/toasts
import widgets/tooltips
import ../../src/account
import ./outage { StaleOnPaper }
import ./sign_in { SignInAgain }

// Goes around every screen.
pub view Layout(children: view()) {
  <title>"What the Bend Took"</title>
  <StaleOnPaper/>
  if Server.session_ended { <SignInAgain/> }

  // An invisible screen keeps its typing and its scroll position.
  <div class.signed-out={Server.session_ended}>children()</div>

  // The last title wins, and the screen's may be private.
  if Server.session_ended { <title>"Sign in again"</title> }
}

// Goes around the screens that need no account.
pub view Doorway(children: view()) in Layout {
  <main class="flow narrow doorway">
    <Brand/>
    children()
  </main>
}

// Goes around the screens of someone who is signed in.
pub view Shell(children: view()) in Layout {
  live name = await Server.account.my_name()
  live is_foreman = await Server.account.is_foreman()

  // Shows what the rest of the shop has done meanwhile.
  task live { await Server.follow_changes() }

  <div class="shell">
    <header class="dark">
      <Brand/>
      <nav>
        <NavLink href="/" section="setups"><Icon name={icons.layers}/>"Setups"</NavLink>
        <NavLink href="/cut" section="cut"><Icon name={icons.ruler}/>"Cut a part"</NavLink>
        <NavLink href="/parts" section="parts"><Icon name={icons.bookmark}/>"Saved parts"</NavLink>
        if @is_foreman {
          <NavLink href="/people" section="people"><Icon name={icons.users}/>"People"</NavLink>
        }
      </nav>
      <div class="row">
        <a class="button ghost" href="/account" aria-label="Your account">
          <Avatar name={@name}/>
          <span class="user-name">{@name}</span>
        </a>
        <button
          class="ghost icon"
          aria-label="Sign out"
          data-tip="Sign out"
          on.click={Server.sign_out("/")}
        >
          <Icon name={icons.log_out}/>
        </button>
      </div>
    </header>
    <main class="flow">children()</main>
  </div>
  <dialog.ConfirmDialog/>
  <toasts.ToastList/>
  <tooltips.Tooltips/>
}

view NavLink(section: Str, children: view(), ...a) {
  live current = router.segments().first() else "setups"

  <a aria-current={if @current == section { "page" }} ...>
    children()
  </a>
}

view Brand() {
  <a class="brand" href="/" aria-label="What the Bend Took">
    <svg class="logo" viewBox="0 0 24 24" aria-hidden="true">
      <path d="M5 2v11a6 6 0 0 0 6 6h11"/>
    </svg>
    <span>"What the Bend Took"</span>
  </a>
}

// An input and its label. If what's typed is refused, Stet puts the reason after the label, inside
// the div.
pub view Field(label: Str, ...input) {<div><label>{label} <input .../></label></div>}
