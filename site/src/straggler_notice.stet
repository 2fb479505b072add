// Says who may go on and when, and offers that once the user's own wait is over.
import calls
import widgets/dialog
import ../../share/game { Wait, wearer_at }
import ../../src/coats { ShownCoat }
import ../../src/stragglers
import ./wording

pub view StragglerNotice(coat: ShownCoat) {
  live is_overdue = Server.stragglers.is_overdue(coat.id)
  live decision = calls.deciding_on(coat.phase)
  live offer = offer_for(coat)

  if @is_overdue == true {
    <div class="straggler row">
      <p>
        if coat.my_seat is none {
          "Everyone has been waiting for over {Wait.onlooker.label}. As the host, you can move things along."
        } else {
          "Everyone has been waiting for over {Wait.cousin.label}. Any cousin can move things along."
        }
      </p>
      <button
        class="end"
        on.click={
          if await dialog.confirm("{@offer.label}?", detail: @offer.consequence, accept: "Go on") {
            await Server.stragglers.go_on(coat.id, @decision.seen)
          }
        }
      >
        {@offer.label}
      </button>
    </div>
  } else {
    <p class="muted">{who_may_go_on(coat)}</p>
  }
}

fn who_may_go_on(coat: ShownCoat) -> Text {
  go_on = match coat.phase {
    :attic => "close the attic"
    :voting => "close the vote"
    else => "skip this turn"
  }

  if coat.is_host_wearing { return "Any cousin may {go_on} after {Wait.cousin.label}." }
  "{coat.host} may {go_on} after {Wait.onlooker.label}, and any cousin after {Wait.cousin.label}."
}

data Offer { label: Text, consequence: Text }

fn offer_for(coat: ShownCoat) -> Offer {
  if coat.phase is :wearing(turn) {
    skipped = if coat.my_seat == wearer_at(turn) { "You" } else { "They" }
    later = if coat.has_attic { "invent in the attic, and vote" } else { "vote" }
    Offer {
      label: "Skip {wording.wearer_name(coat, turn)}'s turn",
      consequence: "{skipped}'ll leave no mark this winter, but can still {later}.",
    }
  } else if coat.phase is :attic {
    Offer {
      label: "Close the attic",
      consequence: "The vote will open, with only the inventions that have been sent.",
    }
  } else {
    Offer { label: "Close the vote", consequence: "Only the votes that are already in will count." }
  }
}
