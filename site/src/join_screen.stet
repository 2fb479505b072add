// Where an invitation's link leads.
import router
import ../../src/invitations
import ./coat_picture { CoatPicture }
import ./layout { GameLayout }
import ./welcome { HowToPlay }

view JoinScreen(code: Text) at "/join/{code}" in GameLayout {
  live invitation = await Server.invitations.open(code)

  <title>"You're invited"</title>
  <div class="welcome">
    <div class="stack">
      <p class="lead">"{@invitation.host} invites you to wear"</p>
      <h1>{@invitation.name}</h1>
      if @invitation.own_coat_id is some(id) {
        <a class="button primary" href="/coats/{id}">"Go to the coat"</a>
      } else if @invitation.places_left == 0 {
        <p class="alert">"All five places have been taken."</p>
      } else {
        <p>"{@invitation.places_left.with_noun("place", "places")} left"</p>
        <button
          class="primary"
          on.click={
            id = await Server.invitations.accept(code)
            router.replace("/coats/{id}")
          }
        >
          "Join the cousins"
        </button>
      }
    </div>
    <CoatPicture cloth={@invitation.cloth}/>
  </div>
  <HowToPlay/>
}
