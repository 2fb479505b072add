// The first screen, which has the coats that someone hosts or wears.
import ../../src/coats
import ./layout { GameLayout }
import ./new_coat { NewCoatDialog }

view HomeScreen() at "/" in GameLayout {
  live my_coats = await Server.coats.mine()
  var is_starting = false

  <header>
    <h1>"Your coats"</h1>
    <button class="primary" on.click={@is_starting = true}>"Start a coat"</button>
  </header>
  if @is_starting { <NewCoatDialog on.close={@is_starting = false}/> }
  if @my_coats.is_empty() { <p class="empty">"Nothing is hanging here yet."</p> }
  <ul class="rack">
    for coat in @my_coats { <li class="card"><h2>{coat.name}</h2></li> }
  </ul>
}
