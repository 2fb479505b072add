// The final vote, in which everyone tries to pick each mark's true story.
import calls
import server/backend { Tx, User }
import server/private_rows { Private }
import ../share/game { Seat, Turn, seats, wearer_at }
import ../share/marks { TaleText }
import ./access
import ./coat { Coat }
import ./progress
import ./state { State }
import ./tale { CousinKey, Tale, Vote }

pub data Choice { key ticket: Text, text: TaleText, is_mine: Bool }

// One mark's tales, shuffled. `picked` is the ticket that the user has voted for.
pub data Ballot { key about: Turn, choices: List<Choice>, picked: Text?, is_open: Bool }

export query ballots(user: User, db: State, coat_id: Text) -> List<Ballot> {
  claim succeeds == access.is_outgrown_for(db, user, coat_id)

  // Each mark has a ballot with all of its tales, as they were written and with their own tickets.
  claim if succeeds { result.map(it => it.about) == db.marked_turns(coat_id) }
  claim if succeeds {
    every it in result { has_saved_tales(it, db, coat_id) }
  }

  my_seat = access.outgrown_coat(db, user, coat_id).seat_of(user.id)
  db.marked_turns(coat_id).map(about => ballot(db, user, coat_id, about, my_seat))
}

spec fn has_saved_tales(sent: Ballot, db: State, coat_id: Str) -> Bool {
  is_permutation(
    sent.choices.map(it => Tale { ticket: it.ticket, text: it.text }),
    db.saved_tales(coat_id, sent.about),
  )
}

pub fn ballot(db: State, user: User, coat_id: Str, about: Turn, my_seat: Seat?) -> Ballot {
  claim result.about == about
  claim if access.is_outgrown_for(db, user, coat_id) { has_saved_tales(result, db, coat_id) }

  mine = if my_seat is some(seat) { access.tale(db, user, (coat_id, about, seat)) } else { none }
  Ballot {
    about,
    choices: shuffled_tales(db, user, coat_id, about).map(tale => {
      Choice { ticket: tale.ticket, text: tale.text, is_mine: mine == tale }
    }),
    picked: picked_ticket(db, user, coat_id, about, my_seat),
    is_open: my_seat is some(seat) and db.owes_vote(coat_id, about, seat),
  }
}

// Tickets are random, so their order is a fair shuffle, and one that asking again doesn't change.
pub fn shuffled_tales(db: State, user: User, coat_id: Str, about: Turn) -> List<Tale> {
  claim if access.is_outgrown_for(db, user, coat_id) {
    is_permutation(result, db.saved_tales(coat_id, about))
  }

  claim result.sorted((a, b) => (a.ticket, a.text) < (b.ticket, b.text))

  tales = seats.filter_map(teller => access.tale(db, user, (coat_id, about, teller)))
  prove if access.is_outgrown_for(db, user, coat_id) { tales == db.saved_tales(coat_id, about) }
  tales.sorted_by(tale => (tale.ticket[..], tale.text[..]))
}

fn picked_ticket(db: State, user: User, coat_id: Str, about: Turn, my_seat: Seat?) -> Text? {
  vote = try access.vote(db, user, (coat_id, about, try my_seat))
  access.tale(db, user, (coat_id, about, vote.teller))?.ticket
}

// The last vote brings the reveal.
export mutation cast(
  user: User,
  edit db: State,
  edit tx: Tx,
  coat_id: Text,
  about: Turn,
  ticket: Text,
) {
  spec was = old db
  spec my_seat = was.coats.row(coat_id)?.seat_of(user.id)

  // It saves one vote, which is for the tale that has this ticket.
  claim if succeeds {
    my_seat is some(seat)
      and db.saved_vote((coat_id, about, seat)) is some(saved)
      and was.saved_tale((coat_id, about, saved.teller))?.ticket == ticket
      and db.votes.differs_only_at(was.votes, (coat_id, about, seat))
  }

  // A valid vote is accepted.
  claim if my_seat is some(seat) and is_valid_vote(was, (coat_id, about, seat), ticket) { succeeds }

  claim if succeeds {
    (db.coats.row(coat_id)?.phase == :revealed) == db.has_every_vote(coat_id)
  }

  // Every refusal comes from this check, which secrecy.stet has a proof about.
  claim if fails failure {
    failure is calls.CallError(sent)
      and check_vote(was, user, coat_id, about, ticket) fails refusal
      and identical(sent, refusal)
  }

  (coat, voter, teller) = check_vote(db, user, coat_id, about, ticket)
  db.votes.insert((coat_id, about, voter), Private(user.id, Vote { teller }))
  if db.has_every_vote(coat_id) { progress.move_on(edit db, edit tx, coat_id, coat) }
}

spec fn is_valid_vote(db: State, vote_key: CousinKey, ticket: Str) -> Bool {
  (coat_id, about, voter) = vote_key
  db.coats.row(coat_id)?.phase == :voting
    and voter != about % 5
    and db.votes.row(vote_key) is none
    and db.saved_tale((coat_id, about, voter))?.ticket != ticket
    and has_ticket(db, coat_id, about, ticket)
}

pub spec fn has_ticket(db: State, coat_id: Str, about: Turn, ticket: Str) -> Bool {
  any teller: Seat { db.saved_tale((coat_id, about, teller))?.ticket == ticket }
}

// Returns the coat, the voter's seat and the teller's.
pub fn check_vote(
  db: State,
  user: User,
  coat_id: Str,
  about: Turn,
  ticket: Str,
) -> (Coat, Seat, Seat) {
  claim if succeeds { db.saved_tale((coat_id, about, result.2))?.ticket == ticket }

  (coat, voter) = access.coat_to_vote_on(db, user, coat_id)
  if wearer_at(about) == voter { fail calls.forbidden("You can't vote on your own mark.") }
  if db.votes.has((coat_id, about, voter)) {
    fail calls.invalid("You've already voted on this mark.")
  }

  teller = teller_of(db, user, coat_id, about, ticket)
    else fail calls.invalid("That isn't one of this mark's tales.")
  if teller == voter { fail calls.forbidden("You can't pick your own tale.") }

  (coat, voter, teller)
}

fn teller_of(db: State, user: User, coat_id: Str, about: Turn, ticket: Str) -> Seat? {
  claim if result is some(found) { db.saved_tale((coat_id, about, found))?.ticket == ticket }
  claim if access.is_outgrown_for(db, user, coat_id) {
    (result is not none) == has_ticket(db, coat_id, about, ticket)
  }

  for teller in seats {
    if access.tale(db, user, (coat_id, about, teller))?.ticket == ticket { return teller }
  }

  none
}
