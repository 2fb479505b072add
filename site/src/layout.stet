// The layouts that go around the screens.
import drafts
import icons { Icon }
import widgets/dialog
import widgets/toasts
import ../../src/account
import ./names { Initials }
import ./sign_in { SignInAgain }
import ./signing_out { sign_out }

// Goes around every screen.
pub view Layout(children: view()) {
  <title>"The Cousins' Coat"</title>
  if Server.session_ended { <SignInAgain/> }

  // An invisible screen keeps its typing and its scroll position.
  <div class.signed-out={Server.session_ended}>children()<dialog.ConfirmDialog/></div>

  // The last title wins, and the screen's may be private.
  if Server.session_ended { <title>"Sign in again"</title> }
}

// Goes around the screens for accounts.
pub view FormLayout(children: view()) in Layout {
  <main class="flow narrow">children()</main>
}

// Goes around the game's screens, and keeps them up to date with what the others do.
pub view GameLayout(children: view()) in Layout {
  live name = await Server.account.my_name()

  task live { await Server.follow_changes() }

  <div class="shell">
    <header>
      <a class="brand" href="/"><Icon name={icons.spool}/>"The Cousins' Coat"</a>
      <div class="row end">
        <a class="button ghost" href="/account" aria-label="Your account">
          <Initials name={@name}/>
          <span class="wide-only">{@name}</span>
        </a>
        <button class="ghost" aria-label="Sign out" on.click={await sign_out()}>
          <Icon name={icons.log_out}/><span class="wide-only">"Sign out"</span>
        </button>
      </div>
    </header>
    <main class="flow"><drafts.UnsavedDrafts/>children()</main>
  </div>
  <toasts.ToastList/>
}
