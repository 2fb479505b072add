// Says who may go on and when, and offers that once the user's own wait is over.
import calls
import widgets/dialog
import ../../share/game { Wait, wearer_at }
import ../../src/coats { ShownCoat }
import ../../src/stragglers
import ./wording

pub view StragglerNotice(coat: ShownCoat) {
  if offer_for(coat) is some(offer) {
    // Each phase is a new decision, and not a change to the last one.
    <WaitOrOffer key={coat.phase} coat={coat} offer={offer}/>
  }
}

view WaitOrOffer(coat: ShownCoat, offer: Offer) {
  live is_overdue = Server.stragglers.is_overdue(coat.id)
  live decision = calls.deciding_on(coat.phase)

  if @is_overdue == true {
    <div class="straggler row">
      <p>
        if coat.my_seat is none {
          "Everyone has been waiting for over {Wait.onlooker.label}. As the host, you can move things along."
        } else {
          "Everyone has been waiting for over {Wait.cousin.label}. Any cousin can move things along."
        }
      </p>
      <button
        class="end"
        on.click={
          if await dialog.confirm("{offer.label}?", detail: offer.consequence, accept: "Go on") {
            await Server.stragglers.go_on(coat.id, @decision.seen)
          }
        }
      >
        {offer.label}
      </button>
    </div>
  } else {
    <p class="muted">{who_may_go_on(coat, offer.step)}</p>
  }
}

fn who_may_go_on(coat: ShownCoat, step: Str) -> Text {
  if coat.is_host_wearing { return "Any cousin may {step} after {Wait.cousin.label}." }
  "{coat.host} may {step} after {Wait.onlooker.label}, and any cousin after {Wait.cousin.label}."
}

// The words for going on: `step` goes in a sentence, `label` on the button, and `consequence` in
// the question that it asks.
data Offer { step: Text, label: Text, consequence: Text }

fn offer_for(coat: ShownCoat) -> Offer? {
  match coat.phase {
    :gathering | :revealed => none
    :wearing(turn) => {
      skipped = if coat.my_seat == wearer_at(turn) { "You" } else { "They" }
      later = if coat.has_attic { "invent in the attic, and vote" } else { "vote" }
      Offer {
        step: "skip this turn",
        label: "Skip {wording.wearer_name(coat, turn)}'s turn",
        consequence: "{skipped}'ll leave no mark this winter, but can still {later}.",
      }
    }
    :attic => Offer {
      step: "close the attic",
      label: "Close the attic",
      consequence: "The vote will open, with only the inventions that have been sent.",
    }
    :voting => Offer {
      step: "close the vote",
      label: "Close the vote",
      consequence: "Only the votes that are already in will count.",
    }
  }
}
