// What comes up after a vote. The page scrolls to it, and the keyboard goes on from there:
// - the next ballot that the voter owes, unless they've opened another mark for themselves;
// - "Your votes are in", once they owe none;
// - the top of the results, after the last vote of all. Those who didn't cast it aren't moved.
import ../../share/game { Phase, Turn }
import ../../src/coats { ShownCoat }
import ../../src/results
import ../../src/voting
import ./ballot_box { BallotBox, BallotForm }
import ./reveal_screen { Reveal }

// One view draws both phases, so that it remembers the vote once the ballots have gone. In a
// handler, `coat` is as it was last drawn, so `latest_phase` reads the query itself.
pub view VoteAndReveal(coat: ShownCoat, latest_phase: fn() -> Phase) {
  var has_cast_last_vote = false

  // A vote's reply brings the screen's queries up to date, and none is accepted after the reveal.
  // So if the coat is revealed by then, this vote ended it, or the end came while the reply was on
  // its way. Either way, the voter is waiting to see what their vote did.
  fn note_own_vote() { @has_cast_last_vote = latest_phase() is :revealed }

  if coat.phase is :revealed {
    <ResultsAfterVote coat={coat} has_cast_last_vote={@has_cast_last_vote}/>
  } else {
    <BallotsInOrder coat={coat} on.vote={note_own_vote()}/>
  }
}

view BallotsInOrder(coat: ShownCoat, on.vote) {
  live loaded = Server.voting.ballots(coat.id)
  live next_owed = @loaded?.first_where(it => it.is_open)?.about
  var opened: Turn? = none

  // This watches the ballots, since a vote from another device brings up the next one too.
  task show_next_ballot {
    await until @loaded is not none
    loop {
      before = (@opened, @next_owed)
      await until (@opened, @next_owed) != before
      if @opened is none {
        go_to(if @next_owed is none { "vote-heading" } else { "ballot-title" })
      }
    }
  }

  ballots = @loaded else return

  <BallotBox
    coat={coat}
    ballots={ballots}
    about={@opened else @next_owed}
    on.open={@opened = value}
  >
    view form(ballot) {
      <BallotForm
        key={ballot.about}
        coat={coat}
        ballot={ballot}
        on.vote={
          // They may have opened another mark while this vote was on its way.
          if @opened == value { @opened = none }
          await on.vote()
        }
      />
    }
  </BallotBox>
}

view ResultsAfterVote(coat: ShownCoat, has_cast_last_vote: Bool) {
  live loaded = Server.results.of_coat(coat.id)

  task show_verdict {
    run while has_cast_last_vote and @loaded is not none

    go_to("verdict")
  }

  if @loaded is some(outcome) { <Reveal coat={coat} outcome={outcome}/> }
}

// The headings that have these ids are in ballot_box.stet and reveal_screen.stet.
fn go_to(id: Str) {
  Window.focus(id)
  Window.scroll_to(id)
}
