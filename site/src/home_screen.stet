// The first screen, which has the coats that someone hosts or wears.
import ../../share/game { cousin_count, wearer_at }
import ../../share/scoring { Score }
import ../../src/coats { ShownCoat }
import ./coat_picture { CoatPicture }
import ./layout { GameLayout }
import ./mark_picture { PlacedMark }
import ./new_coat { NewCoatDialog }
import ./welcome { HowToPlay }
import ./wording

view HomeScreen() at "/" in GameLayout {
  live my_coats = await Server.coats.mine()
  var is_starting = false

  <header>
    <hgroup>
      <h1>"Your coats"</h1>
      <p>"Start one and invite your cousins, or follow a link that they've sent you."</p>
    </hgroup>
    <button class="primary" on.click={@is_starting = true}>"Start a coat"</button>
  </header>
  if @is_starting { <NewCoatDialog on.close={@is_starting = false}/> }
  if @my_coats.is_empty() { <p class="empty">"Nothing is hanging here yet."</p> }
  if my_total(@my_coats) is some(total) {
    <p class="lead total">
      "You have {points_text(total)}: {total.truths.with_commas()} for truths and {total.fooled.with_commas()} for fooling others."
    </p>
  }
  <ul class="rack">
    for coat in @my_coats.sorted_by(it => my_move(it) is none) { <CoatCard coat={coat}/> }
  </ul>
  <HowToPlay/>
}

view CoatCard(coat: ShownCoat) {
  <li>
    <a class="card" href="/coats/{coat.id}">
      <CoatPicture cloth={coat.cloth}>
        for worn in coat.marks {
          <PlacedMark kind={worn.mark.kind} dye={worn.mark.dye} spot={worn.mark.spot}/>
        }
      </CoatPicture>
      <div class="stack">
        <h2>{coat.name}</h2>
        <small class="muted">"Hosted by {coat.host}"</small>
        if my_move(coat) is some(move) {
          <span class="badge primary">{move}</span>
        } else {
          <span class="badge">{status(coat)}</span>
        }
      </div>
      if coat.scores is some(scores) {
        leaders = wording.listed(scores.leaders.map(seat => coat.cousins[seat].name))
        <div class="scores">
          if scores.mine is some(mine) { <p><strong>"You: {points_text(mine)}"</strong></p> }
          <p>"Top score: {leaders}, {scores.top}"</p>
        </div>
      }
    </a>
  </li>
}

// Returns none if no card gives this person's points.
fn my_total(coats: [ShownCoat]) -> Score? {
  claim (result is none) == coats.all(coat => coat.scores?.mine is none)
  claim (result?.truths else 0) == coats.sum(coat => coat.scores?.mine?.truths else 0)
  claim (result?.fooled else 0) == coats.sum(coat => coat.scores?.mine?.fooled else 0)

  var total: Score? = none
  for coat in coats {
    mine = coat.scores?.mine else continue
    so_far = total else Score {}
    total = Score { truths: so_far.truths + mine.truths, fooled: so_far.fooled + mine.fooled }
  }

  total
}

fn points_text(score: Score) -> Text { score.points().with_noun("point", "points") }

// What the coat is waiting for this person to do, if anything.
fn my_move(coat: ShownCoat) -> Text? {
  match coat.phase {
    :gathering if coat.is_host and coat.cousins.size == cousin_count => "Ready to start"
    :wearing(turn) if coat.my_seat == wearer_at(turn) => "Your turn"
    :attic if coat.my_seat is some(seat) and not coat.cousins[seat].has_finished =>
      "Your go in the attic"
    :voting if coat.my_seat is some(seat) and coat.cousins[seat].votes_left > 0 => "Your vote"
    else => none
  }
}

fn status(coat: ShownCoat) -> Text {
  match coat.phase {
    :gathering => "{coat.cousins.size} of {cousin_count} cousins"
    :wearing(turn) => "With {wording.wearer_name(coat, turn)}"
    :attic => "In the attic"
    :voting => "Waiting for votes"
    :revealed => "The truth is out"
  }
}
