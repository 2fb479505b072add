// The first screen, which has the coats that someone hosts or wears.
import ../../src/coats { ShownCoat }
import ./coat_picture { CoatPicture }
import ./layout { GameLayout }
import ./new_coat { NewCoatDialog }
import ./welcome { HowToPlay }

view HomeScreen() at "/" in GameLayout {
  live my_coats = await Server.coats.mine()
  var is_starting = false

  <header>
    <h1>"Your coats"</h1>
    <button class="primary" on.click={@is_starting = true}>"Start a coat"</button>
  </header>
  if @is_starting { <NewCoatDialog on.close={@is_starting = false}/> }
  if @my_coats.is_empty() { <p class="empty">"Nothing is hanging here yet."</p> }
  <ul class="rack">
    for coat in @my_coats { <CoatCard coat={coat}/> }
  </ul>
  <HowToPlay/>
}

view CoatCard(coat: ShownCoat) {
  <li>
    <a class="card" href="/coats/{coat.id}">
      <CoatPicture cloth={coat.cloth}/>
      <div class="stack">
        <h2>{coat.name}</h2>
        <small class="muted">"Hosted by {coat.host}"</small>
      </div>
    </a>
  </li>
}
