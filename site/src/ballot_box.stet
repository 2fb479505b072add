// The final vote, with one mark's ballot at a time. after_vote.stet says which.
import icons { Icon }
import widgets/tabs
import ../../share/game { Turn, wearer_at }
import ../../src/coats { ShownCoat }
import ../../src/voting { Ballot }
import ./form_parts { EnterGuard }
import ./stage { MarkTitle, Stage, TaleWords, Turnout }

// Shows the ballot for the mark `about`, or else the first. `form` draws it.
pub view BallotBox(
  coat: ShownCoat,
  ballots: List<Ballot>,
  about: Turn?,
  form: view(Ballot),
  on.open: Turn,
) {
  shown: read Ballot? = ballots.first_where(it => it.about == about) else ballots.first()

  <Stage coat={coat} ringed={shown?.about}>
    if shown is some(ballot) {
      <section class="card stack">
        <h2 id="vote-heading" tabindex="-1">{heading(coat)}</h2>
        <tabs.Tabs
          id="marks"
          aria-label="Marks"
          items={ballots}
          selected={ballot}
          on.select={on.open(value.about)}
        >
          view label(item) {
            <span><span class="wide-only">"Mark "</span>"{item.about + 1}"</span>
            if item.picked is not none {
              <Icon name={icons.check}/><span class="sr-only">", voted"</span>
            }
          }
        </tabs.Tabs>
        <tabs.Panel id="marks">form(ballot)</tabs.Panel>
      </section>
      <WhoHasVoted coat={coat}/>
    } else {
      <p class="empty">"Nobody left a mark, so all that's left is to close the vote."</p>
    }
  </Stage>
}

// `on.vote` comes once the vote is saved.
pub view BallotForm(coat: ShownCoat, ballot: Ballot, on.vote: Turn) {
  <form
    key={ballot.about}
    on.submit={
      // allow(unchecked-edit): A vote is only ever added, and the server refuses a second.
      await Server.voting.cast(coat.id, ballot.about, form)
      await on.vote(ballot.about)
    }
  >
    <EnterGuard/>
    <h3 id="ballot-title" tabindex="-1">
      for worn in coat.marks if worn.turn == ballot.about { <MarkTitle coat={coat} worn={worn}/> }
    </h3>
    // `checked` is only a default, so the buttons start over when a vote comes from elsewhere.
    <fieldset class="options" key={ballot.picked else ""}>
      <legend>{instructions(coat, ballot)}</legend>
      for choice in ballot.choices {
        <label class="tale">
          <input
            type="radio"
            name="ticket"
            value={choice.ticket}
            checked={ballot.picked == choice.ticket}
            disabled={choice.is_mine or not ballot.is_open}
            required
          />
          <TaleWords text={choice.text} is_quoted/>
          if choice.is_mine { <span class="badge end">"Yours"</span> }
        </label>
      }
    </fieldset>
    if ballot.is_open { <button class="primary">"That's the true story"</button> }
  </form>
}

view WhoHasVoted(coat: ShownCoat) {
  <Turnout heading="The truth comes out when everyone has voted" coat={coat}>
    view status(cousin) {
      if cousin.votes_left == 0 {
        <span class="badge success">"Done"</span>
      } else {
        <span class="badge">"{cousin.votes_left} to go"</span>
      }
    }
  </Turnout>
}

fn heading(coat: ShownCoat) -> Str {
  seat = coat.my_seat else return "The cousins are voting"
  if coat.cousins[seat].votes_left == 0 {
    "Your votes are in"
  } else {
    "Outgrown! What really happened?"
  }
}

fn instructions(coat: ShownCoat, ballot: Ballot) -> Str {
  if coat.my_seat is none { return "One of these is the true story." }
  if coat.my_seat == wearer_at(ballot.about) {
    return "You left this mark, so you sit this one out."
  }

  if ballot.picked is not none { return "You've voted on this mark." }
  if ballot.choices.count(it => not it.is_mine) == 1 {
    return "There's only one tale to pick, so enjoy an easy point."
  }

  "Which tale is true? You can't change your vote."
}
