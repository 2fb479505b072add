// A coat that hasn't been handed over yet.
import browser
import icons { Icon }
import widgets/toasts
import ../../share/game { cousin_count }
import ../../src/coats { ShownCoat }
import ../../src/invitations
import ./lineup_card { LineupCard }
import ./wording

pub view Gathering(coat: ShownCoat) {
  if coat.cousins.size < cousin_count { <InvitationCard coat={coat}/> }
  <LineupCard coat={coat}/>
}

view InvitationCard(coat: ShownCoat) {
  var origin = ""
  live link: Text = "{@origin}/join/{coat.invitation}"
  live missing = cousin_count - coat.cousins.size

  task read_origin { @origin = window.location.origin }

  <section class="card stack">
    <h2>"Find {@missing.with_noun("more cousin", "more cousins")}"</h2>
    <p class="muted">"Anyone with this link can take a place."</p>
    <div class="input">
      <input aria-label="Invitation link" readonly value={@link}/>
      <button
        class="ghost"
        on.click={
          is_copied = await Clipboard.write(@link)
          toasts.show(
            if is_copied { "Link copied" } else { "Select the link, and copy it by hand." }
          )
        }
      >
        <Icon name={icons.link}/>"Copy"
      </button>
    </div>
    if coat.my_seat is none {
      <div>
        <button on.click={_ = await Server.invitations.accept(coat.invitation)}>
          "Take a place myself"
        </button>
      </div>
      <small class="muted">{wording.hosts_wait(coat.has_attic)}</small>
    }
  </section>
}
