// One coat's screen.
import ../../src/coats
import ./coat_picture { CoatPicture }
import ./gathering { Gathering }
import ./layout { GameLayout }

view CoatScreen(id: Text) at "/coats/{id}" in GameLayout {
  live coat = await Server.coats.one(id)

  <title>{@coat.name}</title>
  <header>
    <hgroup>
      <h1>{@coat.name}</h1>
      <p>"Hosted by {@coat.host} · {@coat.winters.with_noun("winter", "winters")}"</p>
    </hgroup>
  </header>
  <div class="stage">
    <aside><CoatPicture cloth={@coat.cloth}/></aside>
    <div class="stack">
      if @coat.phase is :gathering { <Gathering coat={@coat}/> }
    </div>
  </div>
}
