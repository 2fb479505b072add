// What the screens share.
import avatar { Avatar }
import drafts
import icons { Icon }
import widgets/dialog
import widgets/toasts
import ../../share/direction
import ../../src/account
import ./sign_in { SignInAgain }

// Goes around every screen.
pub view Layout(children: view()) {
  <title>"The Cousins' Coat"</title>
  if Server.session_ended { <SignInAgain/> }

  // An invisible screen keeps its typing and its scroll position.
  <div class.signed-out={Server.session_ended}>children()<dialog.ConfirmDialog/></div>

  // The last title wins, and the screen's may be private.
  if Server.session_ended { <title>"Sign in again"</title> }
}

// Goes around the screens for accounts.
pub view FormLayout(children: view()) in Layout {
  <main class="flow narrow">children()</main>
}

// Goes around the game's screens, and keeps them up to date with what the others do.
pub view GameLayout(children: view()) in Layout {
  live name = await Server.account.my_name()

  task live { await Server.follow_changes() }

  <div class="shell">
    <header>
      <a class="brand" href="/"><Icon name={icons.spool}/>"The Cousins' Coat"</a>
      <div class="row end">
        <a class="button ghost" href="/account" aria-label="Your account">
          <Initials name={@name}/>
          <span class="wide-only">{@name}</span>
        </a>
        <button class="ghost" aria-label="Sign out" on.click={await sign_out()}>
          <Icon name={icons.log_out}/><span class="wide-only">"Sign out"</span>
        </button>
      </div>
    </header>
    <main class="flow"><drafts.UnsavedDrafts/>children()</main>
  </div>
  <toasts.ToastList/>
}

pub fn sign_out() {
  if has_unsent_writing() {
    is_agreed = await dialog.confirm(
      "Sign out?",
      detail: "This device has a turn or an invention that hasn't been sent. It will be erased.",
      accept: "Erase and sign out",
      is_destructive: true,
    )

    if not is_agreed { return }
  }

  Server.sign_out("/")
}

// Only a turn and an invention have drafts. This covers every coat, and every tab.
pub fn has_unsent_writing() -> Bool { not drafts.all.is_empty() }

// Scrolls to a heading, and has a keyboard or a screen reader go on from there.
pub fn go_to(id: Str) {
  Window.focus(id)
  Window.scroll_to(id)
}

// An input and its label. If what's typed is refused, Stet puts the reason after the label, inside
// the div.
pub view Field(label: Str, ...input) {<div><label>{label} <input .../></label></div>}

// Put this first in a form. Enter in a field or on a choice presses a form's first button, so that
// one does nothing. It isn't `hidden`, since some browsers would then pass over it.
pub view EnterGuard() {
  // allow(a11y): Nobody can see, hear or focus it, so it needs no label.
  <button class="sr-only" tabindex="-1" aria-hidden="true" on.click.prevent={}></button>
}

pub view CousinName(name: Str) {
  <span class="cousin"><Initials name={name}/><strong>{name}</strong></span>
}

// A name may come in an isolate, which Avatar would take for its first letter.
pub view Initials(name: Str) { <Avatar name={direction.without_controls(name)}/> }
