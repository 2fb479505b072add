// The end of a game: the scores, and the coat's whole history.
import browser
import icons { Icon }
import extra/data_table
import ../../share/game { Turn }
import ../../src/coats { ShownCoat }
import ../../src/results { Chapter, Results, RevealedTale, Standing }
import ./stage { MarkTitle, Stage, TaleWords }
import ./wording

pub view Reveal(coat: ShownCoat, outcome: Results) {
  var ringed: Turn? = none

  <Stage coat={coat} ringed={@ringed}>
    <Scoreboard standings={outcome.standings}/>
    if outcome.closer is some(closer) {
      missing = coat.cousins.sum(cousin => cousin.votes_left)
      <p class="alert">
        "{closer} closed the vote early, with {missing.with_noun("vote", "votes")} missing."
      </p>
    }
    <div class="row">
      <h2>"What really happened"</h2>
      <button class="ghost end screen-only" on.click={window.print()}>
        <Icon name={icons.printer}/>"Print a keepsake"
      </button>
    </div>
    for chapter in outcome.chapters {
      <ChapterCard
        coat={coat}
        chapter={chapter}
        on.pointerenter={@ringed = chapter.about}
        on.pointerleave={@ringed = none}
      />
    }
  </Stage>
}

view Scoreboard(standings: List<Standing>) {
  live columns = [
    data_table.column("place", "#", sortable: false, width: 48),
    data_table.column("name", "Cousin", sortable: false, cell_class: "wrap"),
    data_table.column("truths", "Truths", sortable: false),
    data_table.column("fooled", "Fooled others", sortable: false),
    data_table.column("points", "Points", sortable: false, cell_class: "points"),
  ]
  live table = data_table.table(standings, standing => "{standing.seat}", @columns)

  <section class="card stack scoreboard">
    <h2 id="verdict" tabindex="-1"><Icon name={icons.trophy}/>{verdict(standings)}</h2>
    <data_table.Table table={@table} label="Scores" cards={false}/>
    <small class="muted">
      "A point for each true story you found, and one for each vote that your inventions got."
    </small>
  </section>
}

view ChapterCard(coat: ShownCoat, chapter: Chapter, ...article) {
  <article class="card stack chapter" ...>
    for worn in coat.marks if worn.turn == chapter.about { <MarkTitle coat={coat} worn={worn}/> }
    for tale in chapter.tales { <ToldTale coat={coat} tale={tale}/> }
  </article>
}

view ToldTale(coat: ShownCoat, tale: RevealedTale) {
  teller = coat.cousins[tale.teller].name
  believers = wording.listed(tale.believers.map(seat => coat.cousins[seat].name))
  is_legend = not tale.is_true and not tale.believers.is_empty()

  <div class="tale" class.truth={tale.is_true} class.legend={is_legend}>
    <b>
      if tale.is_true {
        "The truth, from {teller}"
      } else if is_legend {
        "Family legend, invented by {teller}"
      } else {
        "A tall tale, invented by {teller}"
      }
    </b>
    <TaleWords text={tale.text}/>
    <small class="muted">
      if tale.believers.is_empty() {
        "Nobody picked it."
      } else if tale.is_true {
        "+1 for {believers}, who spotted it."
      } else {
        "+{tale.believers.size} for {teller}, who fooled {believers}."
      }
    </small>
  </div>
}

fn verdict(standings: [Standing]) -> Text {
  winners = standings.filter(it => it.place == 1 and it.points > 0).map(it => it.name)
  match winners {
    [] => "Nobody scored"
    [winner] => "{winner} keeps the coat!"
    else => "{wording.listed(winners)} share the coat!"
  }
}
