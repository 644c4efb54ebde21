// What the screens share.
import avatar { Avatar }
import icons { Icon }
import notices
import router
import widgets/dialog
import widgets/toasts
import widgets/tooltips
import ../../src/account
import ./sign_in { SignInAgain }

// Goes around every screen.
pub view Layout(children: view()) {
  <title>"What the Bend Took"</title>
  if Server.session_ended { <SignInAgain/> }

  // An invisible screen keeps its typing and its scroll position.
  <div class.signed-out={Server.session_ended}>children()</div>

  // The last title wins, and the screen's may be private.
  if Server.session_ended { <title>"Sign in again"</title> }
}

// Goes around the screens that need no account.
pub view Doorway(children: view()) in Layout {
  <main class="flow narrow doorway">
    <Brand/>
    children()
  </main>
}

// Goes around the screens of someone who is signed in.
pub view Shell(children: view()) in Layout {
  live name = await Server.account.my_name()
  live is_foreman = await Server.account.is_foreman()

  // Shows what the rest of the shop has done meanwhile.
  task live { await Server.follow_changes() }

  <div class="shell">
    <header class="dark">
      <Brand/>
      <nav>
        <NavLink href="/" section="setups"><Icon name={icons.layers}/>"Setups"</NavLink>
        <NavLink href="/cut" section="cut"><Icon name={icons.ruler}/>"Cut a part"</NavLink>
        <NavLink href="/parts" section="parts"><Icon name={icons.bookmark}/>"Saved parts"</NavLink>
        if @is_foreman {
          <NavLink href="/people" section="people"><Icon name={icons.users}/>"People"</NavLink>
        }
      </nav>
      <div class="row">
        <a class="button ghost" href="/account" aria-label="Your account">
          <Avatar name={@name}/>
          <span class="user-name">{@name}</span>
        </a>
        <button
          class="ghost icon"
          aria-label="Sign out"
          data-tip="Sign out"
          on.click={Server.sign_out("/")}
        >
          <Icon name={icons.log_out}/>
        </button>
      </div>
    </header>
    <main class="flow">
      <StaleOnPaper/>
      children()
    </main>
  </div>
  <dialog.ConfirmDialog/>
  <toasts.ToastList/>
  <tooltips.Tooltips/>
}

// Stet's own notice of an outage isn't printed, and the paper may be cut from long afterward.
view StaleOnPaper() {
  live has_notice = notices.all.any(notice => notice.kind is :out_of_date | :saved_but_out_of_date)
  var is_stale = false

  // The notice also goes if it's dismissed, so only an answer shows that the outage is over.
  task follow_outage {
    restart on @has_notice

    if @has_notice { @is_stale = true }
    while @is_stale and not @has_notice {
      _ = await Server.account.my_name() catch _ {
        await sleep(2s)
        continue
      }

      Server.refresh()
      @is_stale = false
    }
  }

  if @is_stale {
    <p class="alert danger print-only">
      "This was printed while the server couldn't be reached, so its figures may be out of date."
    </p>
  }
}

view NavLink(section: Str, children: view(), ...a) {
  live current = router.segments().first() else "setups"

  <a aria-current={if @current == section { "page" }} ...>
    children()
  </a>
}

view Brand() {
  <a class="brand" href="/" aria-label="What the Bend Took">
    <svg class="logo" viewBox="0 0 24 24" aria-hidden="true">
      <path d="M5 2v11a6 6 0 0 0 6 6h11"/>
    </svg>
    <span>"What the Bend Took"</span>
  </a>
}

// An input and its label. If what's typed is refused, Stet puts the reason after the label, inside
// the div.
pub view Field(label: Str, ...input) {<div><label>{label} <input .../></label></div>}
