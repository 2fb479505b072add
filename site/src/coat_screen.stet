// One coat's screen, which picks the view for each phase.
import ../../share/game { wearer_at }
import ../../src/coats
import ../../src/turns
import ./after_vote { VoteAndReveal }
import ./attic_screen { Attic }
import ./gathering { Gathering }
import ./layout { GameLayout }
import ./relay { Relay, Waiting }
import ./stage { Stage }
import ./straggler_notice { StragglerNotice }
import ./turn_form { TurnForm }

view CoatScreen(id: Text) at "/coats/{id}" in GameLayout {
  live coat = await Server.coats.one(id)
  live my_tales = await Server.turns.my_tales(id)

  <title>{@coat.name}</title>
  <header>
    <hgroup>
      <h1>{@coat.name}</h1>
      <p>"Hosted by {@coat.host} · {@coat.winters.with_noun("winter", "winters")}"</p>
    </hgroup>
    <span class="badge">
      if @coat.has_attic { "Played with the attic" } else { "Played without the attic" }
    </span>
  </header>
  <StragglerNotice coat={@coat}/>
  match @coat.phase {
    :gathering => <Stage coat={@coat}><Gathering coat={@coat}/></Stage>
    :wearing(turn) => {
      <Relay coat={@coat} turn={turn}/>
      if @coat.my_seat == wearer_at(turn) {
        <TurnForm key={turn} coat={@coat} turn={turn} my_tales={@my_tales}/>
      } else {
        <Waiting coat={@coat} turn={turn} my_tales={@my_tales}/>
      }
    }
    :attic => <Attic coat={@coat} my_tales={@my_tales}/>
    :voting | :revealed => <VoteAndReveal key={id} coat={@coat} latest_phase={() => @coat.phase}/>
  }
}
