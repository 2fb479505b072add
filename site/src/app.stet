// The page. Each screen is a view with an address. To add one, write it in a file of its own and
// import that file here.
import calls { CallError }
import site
import widgets/dialog
import ./account_screen
import ./coat_screen
import ./home_screen
import ./join_screen
import ./layout { Layout }
import ./people_screen
import ./reset_screens
import ./signing_out { has_unsent_writing }
import ./welcome { Welcome }

// Cousins may share a device, so a turn that's half written mustn't outlast its writer's sign-in.
const config = site.Config { erase_unsent_at_sign_out: true }

// So nothing signs out while there's a draft, unless its writer has agreed to that.
claim before Server.sign_out(_) {
  has_unsent_writing returned false or dialog.confirm returned true
}

// This takes a screen's place if there's no such address, or if a query that the screen awaits is
// refused.
view ErrorPage(error: CallError) at else in Layout {
  // If a session has just ended, the layout is already offering a sign-in.
  if error.kind is :signed_out and not Server.session_ended {
    <Welcome/>
  } else {
    <main class="flow narrow">
      <h1>{error.message}</h1>
      <a href="/">"Go to your coats"</a>
    </main>
  }
}
