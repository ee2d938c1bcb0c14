// What the screens share.
import avatar { Avatar }
import drafts
import icons { Icon }
import router
import widgets/dialog
import widgets/toasts
import ../../src/account
import ./sign_in { SignInAgain }

// Goes around every screen.
pub view Layout(children: view()) {
  <title>"Paper Isolation Practice"</title>
  if Server.session_ended { <SignInAgain/> }

  // An invisible screen keeps its typing and its scroll position.
  <div class.signed-out={Server.session_ended}>children()</div>

  // The last title wins, and the screen's may be private.
  if Server.session_ended { <title>"Sign in again"</title> }
}

// Goes around the screens that need an account.
pub view Shell(children: view()) in Layout {
  live name = await Server.account.my_name()
  live is_instructor = await Server.account.is_instructor()

  task live { await Server.follow_changes() }

  <div class="shell">
    <header>
      <a class="brand" href="/"><Icon name={icons.lock_keyhole}/>"Isolation Practice"</a>
      <Navigation is_instructor={@is_instructor}/>
      <div class="row">
        <a class="account-link" href="/account" aria-label="Your account">
          <Avatar name={@name}/>
          <span class="wide-only">{@name}</span>
        </a>
        <button class="ghost" on.click={Server.sign_out("/")}>"Sign out"</button>
      </div>
    </header>
    children()
  </div>
  <drafts.UnsavedDrafts/>
  <dialog.ConfirmDialog/>
  <toasts.ToastList/>
}

view Navigation(is_instructor: Bool) {
  live section = router.segments().first() else "exercises"

  <nav>
    <NavLink href="/" is_current={@section == "exercises"}>
      <Icon name={icons.waypoints}/>"Exercises"
    </NavLink>
    if is_instructor {
      <NavLink href="/class" is_current={@section is "class" | "attempts"}>
        <Icon name={icons.clipboard_check}/>"Class"
      </NavLink>
      <NavLink href="/people" is_current={@section == "people"}>
        <Icon name={icons.users}/>"People"
      </NavLink>
    } else {
      <NavLink href="/attempts" is_current={@section == "attempts"}>
        <Icon name={icons.clipboard_check}/>"My attempts"
      </NavLink>
    }
  </nav>
}

view NavLink(is_current: Bool, children: view(), ...a) {
  <a aria-current={if is_current { "page" }} ...>
    children()
  </a>
}

// Goes around a screen that's one column of forms.
pub view NarrowShell(children: view()) in Shell { <main class="flow narrow">children()</main> }

// The same, for someone who hasn't signed in.
pub view NarrowLayout(children: view()) in Layout { <main class="flow narrow">children()</main> }

// An input and its label. If what's typed is refused, Stet puts the reason after the label, inside
// the div.
pub view Field(label: Str, ...input) {<div><label>{label} <input .../></label></div>}

// Goes above a screen's heading, and leads to the screen that it's part of.
pub view BackLink(children: view(), ...a) {
  <a class="back-link" ...><Icon name={icons.chevron_left}/>children()</a>
}

// Goes in a screen that has nothing to show.
pub view DeadEnd(message: Str) {
  <h1>{message}</h1>
  <a href="/">"Go to the exercises"</a>
}
