// What the screens share.
import avatar { Avatar }
import icons { Icon }
import widgets/dialog
import widgets/tooltips
import ../../src/account
import ./sign_in { SignInAgain }

// Goes around every screen.
pub view Layout(children: view()) {
  <title>"Landing on the Beat"</title>
  if Server.session_ended { <SignInAgain/> }

  // An invisible screen keeps its typing and its scroll position.
  <div class.signed-out={Server.session_ended}>children()</div>
  <dialog.ConfirmDialog/>
  <tooltips.Tooltips/>

  // The last title wins, and the screen's may be private.
  if Server.session_ended { <title>"Sign in again"</title> }
}

// Goes around the screens about accounts and passwords.
pub view NarrowLayout(children: view()) in Layout {
  <main class="flow narrow">children()</main>
}

// Goes around the screens where people work, and keeps them up with the rest of the crew.
pub view Shell(children: view()) in Layout {
  live name = await Server.account.my_name()

  task live { await Server.follow_changes() }

  <div class="shell">
    <header>
      <a class="brand" href="/"><Icon name={icons.clapperboard}/>"Landing on the Beat"</a>
      <div class="row end">
        <a class="account" href="/account" aria-label="Your account">
          <Avatar name={@name}/>
          <span class="wide-only">{@name}</span>
        </a>
        <button class="ghost small" on.click={Server.sign_out("/")}>"Sign out"</button>
      </div>
    </header>
    children()
  </div>
}

// An input and its label. If what's typed is refused, Stet puts the reason after the label, inside
// the div.
pub view Field(label: Str, ...input) {<div><label>{label} <input .../></label></div>}

// What a list shows while there's nothing in it.
pub view Empty(title: Str, children: view()) {
  <div class="empty"><strong>{title}</strong><p>children()</p></div>
}
