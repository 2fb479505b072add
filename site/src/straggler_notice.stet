// Offers the host a way on, once the coat has been stuck for an hour.
import calls
import widgets/dialog
import ../../src/coats { ShownCoat }
import ../../src/stragglers
import ./wording

pub view StragglerNotice(coat: ShownCoat) {
  live is_overdue = Server.stragglers.is_overdue(coat.id)
  live decision = calls.deciding_on(coat.phase)
  live offer = offer_for(coat)

  if @is_overdue == true {
    <div class="straggler row">
      <p>"Everyone has been waiting for over an hour. As the host, you can move things along."</p>
      <button
        class="end"
        on.click={
          if await dialog.confirm("{@offer.label}?", detail: @offer.consequence, accept: "Go on") {
            await Server.stragglers.go_on(coat.id, @decision.seen)
          }
        }
      >
        {@offer.label}
      </button>
    </div>
  }
}

data Offer { label: Text, consequence: Text }

fn offer_for(coat: ShownCoat) -> Offer {
  if coat.phase is :wearing(turn) {
    Offer {
      label: "Skip {wording.wearer_name(coat, turn)}'s turn",
      consequence: "They'll leave no mark this winter, but can still vote.",
    }
  } else {
    Offer { label: "Close the vote", consequence: "Only the votes that are already in will count." }
  }
}
