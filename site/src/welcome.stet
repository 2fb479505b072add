// What a visitor sees, and the explanation of the game.
import ./coat_picture { CoatPicture }
import ./mark_picture { PlacedMark }
import ./sign_in { SignInForm }

pub view Welcome() {
  <main class="flow">
    <div class="welcome">
      <div class="stack">
        <h1>"The Cousins' Coat"</h1>
        <p class="lead">
          "Five cousins, one hand-me-down, and no two stories the same. Can you spot how each stain really got there?"
        </p>
        <SignInForm/>
      </div>
      <CoatPicture cloth={:camel}>
        <PlacedMark kind={:patch} dye={:ink} spot={:left_elbow}/>
        <PlacedMark kind={:stain} dye={:berry} spot={:right_pocket}/>
        <PlacedMark kind={:badge} dye={:tomato} spot={:right_chest}/>
        <PlacedMark kind={:rip} dye={:chalk} spot={:left_hem}/>
        <PlacedMark kind={:scorch} dye={:mustard} spot={:right_cuff}/>
        <PlacedMark kind={:darn} dye={:grass} spot={:left_shoulder}/>
      </CoatPicture>
    </div>
    <HowToPlay/>
  </main>
}

pub view HowToPlay() {
  <ol class="how-to-play" aria-label="How to play">
    <li>
      <h3>"Inherit the coat"</h3>
      "You see its stains and patches, but none of their stories. Pick one, and invent how it got there."
    </li>
    <li>
      <h3>"Leave your mark"</h3>
      "Add a mark of your own, write its true story, and hand the coat down to the next cousin."
    </li>
    <li>
      <h3>"Visit the attic"</h3>
      "Once it's outgrown, it goes to the attic if the host chose that. There you all invent more tales at once."
    </li>
    <li>
      <h3>"Spot the truth"</h3>
      "Then everyone votes. You score for each true story you find, and each cousin you fool."
    </li>
  </ol>
}
