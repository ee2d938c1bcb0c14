// What the screens share.
import avatar { Avatar }
import icons { Icon }
import router
import widgets/dialog
import widgets/toasts
import ../../src/account
import ./sign_in { SignInAgain }

// Goes around every screen.
pub view Layout(children: view()) {
  <title>"Paper Isolation Practice"</title>
  if Server.session_ended { <SignInAgain/> }

  // An invisible screen keeps its typing and its scroll position.
  <div class.signed-out={Server.session_ended}>children()</div>

  // The last title wins, and the screen's may be private.
  if Server.session_ended { <title>"Sign in again"</title> }
}

// Goes around the screens that need an account.
pub view Shell(children: view()) in Layout {
  live name = await Server.account.my_name()
  live is_instructor = await Server.account.is_instructor()
  live section = router.segments().first() else "exercises"

  task live { await Server.follow_changes() }

  <div class="shell">
    <header>
      <a class="brand" href="/"><Icon name={icons.lock_keyhole}/>"Isolation Practice"</a>
      <nav>
        <a href="/" aria-current={if @section == "exercises" { "page" }}>
          <Icon name={icons.waypoints}/>
          "Exercises"
        </a>
        if @is_instructor {
          <a href="/people" aria-current={if @section == "people" { "page" }}>
            <Icon name={icons.users}/>
            "People"
          </a>
        }
      </nav>
      <div class="row">
        <a class="account-link" href="/account" aria-label="Your account">
          <Avatar name={@name}/>
          <span class="wide-only">{@name}</span>
        </a>
        <button class="ghost" on.click={Server.sign_out("/")}>"Sign out"</button>
      </div>
    </header>
    children()
  </div>
  <dialog.ConfirmDialog/>
  <toasts.ToastList/>
}

// Goes around a screen that's one column of forms.
pub view NarrowShell(children: view()) in Shell { <main class="flow narrow">children()</main> }

// The same, for someone who hasn't signed in.
pub view NarrowLayout(children: view()) in Layout { <main class="flow narrow">children()</main> }

// An input and its label. If what's typed is refused, Stet puts the reason after the label, inside
// the div.
pub view Field(label: Str, ...input) {<div><label>{label} <input .../></label></div>}

// Goes above a screen's heading, and leads to the screen that it's part of.
pub view BackLink(children: view(), ...a) {
  <a class="back-link" ...><Icon name={icons.chevron_left}/>children()</a>
}
