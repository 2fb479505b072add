// Proves that a reply gives no secret away. Each proof takes two States that differ in any way that
// the user mustn't know of, and shows that both give the same reply, or the same refusal. Nothing
// calls this code. Add a proof for each new export that reads a coat.
import server/backend { Now, Tx, User }
import ../share/game { Seat, Turn, wearer_at }
import ./access
import ./attic
import ./coat { Coat }
import ./coats
import ./invitations
import ./results
import ./state { State }
import ./stragglers
import ./tale { CousinKey, Tale }
import ./turns
import ./voting

// ## What a user may know

// Whether the States agree on all that the user may know about this coat.
spec fn look_alike(one: State, other: State, user: User, coat_id: Str) -> Bool {
  // A stranger may not even know that it exists.
  coat = known_coat(one, user, coat_id) else return known_coat(other, user, coat_id) is none
  differ_only_in_secrets(one, other)
    and every about: Turn { mark_looks_alike(one, other, user, coat, coat_id, about) }
}

spec fn known_coat(db: State, user: User, coat_id: Str) -> Coat? {
  coat = try db.coats.row(coat_id)
  if access.hosts_or_wears(user, coat) { coat } else { none }
}

spec fn differ_only_in_secrets(one: State, other: State) -> Bool {
  identical(one.names, other.names)
    and identical(one.coats, other.coats)
    and identical(one.marks, other.marks)
}

spec fn mark_looks_alike(
  one: State,
  other: State,
  user: User,
  coat: Coat,
  coat_id: Str,
  about: Turn,
) -> Bool {
  // A cousin knows what they wrote and which tale they picked, but not who told that.
  own_part = if coat.seat_of(user.id) is some(seat) {
    key: CousinKey = (coat_id, about, seat)
    identical(one.tales.row(key), other.tales.row(key))
      and picked_tale(one, key) == picked_tale(other, key)
  } else {
    true
  }

  // Everyone knows who has voted.
  turnout = every voter: Seat {
    one.votes.row((coat_id, about, voter))?.owner == other.votes.row((coat_id, about, voter))?.owner
  }

  others_part = match coat.phase {
    :gathering | :wearing(_) | :attic => true

    // They may be dealt to the cousins in any way, which also changes which one is true.
    :voting => is_permutation(one.saved_tales(coat_id, about), other.saved_tales(coat_id, about))
    :revealed => every seat: Seat {
      key: CousinKey = (coat_id, about, seat)
      one.saved_tale(key) == other.saved_tale(key) and one.saved_vote(key) == other.saved_vote(key)
    }
  }

  own_part and turnout and others_part
}

spec fn picked_tale(db: State, vote_key: CousinKey) -> Tale? {
  (coat_id, about, _) = vote_key
  db.saved_tale((coat_id, about, try db.saved_vote(vote_key)?.teller))
}

// ## The replies

type Outcome<T, E> = replied(T) | refused(E)

fn outcome<T, E>(ask: fn() -> T fails E) -> Outcome<T, E> {
  :replied(ask() catch refusal { return :refused(refusal) })
}

fn agree<T, E>(one: State, other: State, ask: fn(State) -> T fails E) -> ProofOnly<Bool>
    fails nothing {
  (first, second) = (outcome(() => ask(one)), outcome(() => ask(other)))
  proof_only(identical(first, second))
}

pub fn ballots_keep_secrets(one: State, other: State, user: User, coat_id: Text) -> ProofOnly<Bool>
    fails nothing {
  proved require look_alike(one, other, user, coat_id)
  claim result

  spec my_seat = one.coats.row(coat_id)?.seat_of(user.id)
  prove every about: Turn {
    if access.is_outgrown_for(one, user, coat_id) {
      identical(
        voting.ballot(one, user, coat_id, about, my_seat),
        voting.ballot(other, user, coat_id, about, my_seat),
      )
    }
  } by {
    same_ballot(one, other, user, coat_id, about)
  }

  agree(one, other, db => voting.ballots(user, db, coat_id))
}

pub fn my_tales_keep_secrets(one: State, other: State, user: User, coat_id: Text) -> ProofOnly<Bool>
    fails nothing {
  proved require look_alike(one, other, user, coat_id)
  claim result

  agree(one, other, db => turns.my_tales(user, db, coat_id))
}

pub fn share_keeps_secrets(one: State, other: State, user: User, coat_id: Text) -> ProofOnly<Bool>
    fails nothing {
  proved require look_alike(one, other, user, coat_id)
  claim result

  proof same_share(one, other, user, coat_id)
  agree(one, other, db => attic.my_share(user, db, coat_id))
}

pub fn coat_keeps_secrets(one: State, other: State, user: User, coat_id: Text) -> ProofOnly<Bool>
    fails nothing {
  proved require look_alike(one, other, user, coat_id)
  claim result

  prove every seat: Seat {
    if known_coat(one, user, coat_id) is not none {
      one.marked_turns(coat_id).count(about => one.owes_vote(coat_id, about, seat))
        == other.marked_turns(coat_id).count(about => other.owes_vote(coat_id, about, seat))
    }
  }

  // The query lists the votes in just this case, so doing that here leaves out no call that ends.
  if one.coats.get(coat_id) is some(coat) and coat.includes(user.id) and coat.phase is :revealed {
    _ = (one.votes.keys_in(:under(coat_id)), other.votes.keys_in(:under(coat_id)))
    proof same_votes(one, other, user, coat_id)
  }

  agree(one, other, db => coats.one(user, db, coat_id))
}

// Which coats are on the rack, and in what order. `coats.mine` claims to show each as `one` does.
pub fn rack_keeps_secrets(one: State, other: State, user: User) -> ProofOnly<Bool> fails nothing {
  proved require identical(one.coats, other.coats)
  claim result

  agree(one, other, db => access.own_coats(db, user))
}

pub fn results_keep_secrets(one: State, other: State, user: User, coat_id: Text) -> ProofOnly<Bool>
    fails nothing {
  proved require look_alike(one, other, user, coat_id)
  proved require known_coat(one, user, coat_id)?.phase != :revealed
  claim result

  agree(one, other, db => results.of_coat(user, db, coat_id))
}

pub fn deadline_keeps_secrets(
  one: State,
  other: State,
  user: User,
  now: Now,
  coat_id: Text,
) -> ProofOnly<Bool> fails nothing {
  proved require look_alike(one, other, user, coat_id)
  claim result

  agree(one, other, db => stragglers.is_overdue(user, db, now, coat_id))
}

pub fn invitation_keeps_secrets(one: State, other: State, user: User, code: Text) -> ProofOnly<Bool>
    fails nothing {
  proved require identical(one.names, other.names) and identical(one.coats, other.coats)
  claim result

  agree(one, other, db => invitations.open(user, db, code))
}

// ## The refusals of the mutations that read tales

pub fn turn_keeps_secrets(
  one: State,
  other: State,
  user: User,
  coat_id: Text,
  wearing: turns.Wearing,
) -> ProofOnly<Bool> fails nothing {
  proved require look_alike(one, other, user, coat_id)
  claim result

  prove if one.coats.row(coat_id) is some(worn) and worn.cousins.get(wearing.turn % 5) == user.id {
    every about: Turn {
      one.may_explain(coat_id, wearing.turn, about)
        == other.may_explain(coat_id, wearing.turn, about)
    }
  }

  agree(one, other, db => turns.check_turn(db, user, coat_id, wearing))
}

pub fn invention_keeps_secrets(
  one: State,
  other: State,
  user: User,
  coat_id: Text,
  about: Turn,
) -> ProofOnly<Bool> fails nothing {
  proved require look_alike(one, other, user, coat_id)
  claim result

  proof same_share(one, other, user, coat_id)
  agree(one, other, db => attic.check_invention(db, user, coat_id, about))
}

pub fn vote_keeps_secrets(
  one: State,
  other: State,
  user: User,
  coat_id: Text,
  about: Turn,
  ticket: Text,
) -> ProofOnly<Bool> fails nothing {
  proved require look_alike(one, other, user, coat_id)
  proved require names_one_tale(one, coat_id, about, ticket)
  proved require names_one_tale(other, coat_id, about, ticket)
  claim result

  proof same_tickets(one, other, user, coat_id, about, ticket)
  prove if one.coats.row(coat_id)?.seat_of(user.id) is some(seat) {
    key: CousinKey = (coat_id, about, seat)
    one.votes.has(key) == other.votes.has(key) and one.saved_tale(key) == other.saved_tale(key)
  }

  agree(one, other, db => { _ = voting.check_vote(db, user, coat_id, about, ticket) })
}

// Tickets are 16 random bytes, so in practice this always holds.
spec fn names_one_tale(db: State, coat_id: Str, about: Turn, ticket: Str) -> Bool {
  every a: Seat {
    every b: Seat {
      if db.saved_tale((coat_id, about, a))?.ticket == ticket
          and db.saved_tale((coat_id, about, b))?.ticket == ticket {
        a == b
      }
    }
  }
}

// ## Lemmas

// What's left for a cousin in the attic goes by the marks and their own tales alone.
proof fn same_share(one: State, other: State, user: User, coat_id: Text) {
  require look_alike(one, other, user, coat_id)
  claim if known_coat(one, user, coat_id)?.seat_of(user.id) is some(seat) {
    one.invention_count(coat_id, seat) == other.invention_count(coat_id, seat)
      and identical(one.unexplained_marks(coat_id, seat), other.unexplained_marks(coat_id, seat))
  }

  if known_coat(one, user, coat_id)?.seat_of(user.id) is some(seat) {
    prove identical(one.marked_turns(coat_id), other.marked_turns(coat_id))
    prove every about: Turn {
      one.tales.has((coat_id, about, seat)) == other.tales.has((coat_id, about, seat))
    }

    filter_same(
      one.marked_turns(coat_id),
      about => wearer_at(about) != seat and not one.tales.has((coat_id, about, seat)),
      about => wearer_at(about) != seat and not other.tales.has((coat_id, about, seat)),
    )
  }
}

// A finished coat's votes are no secret from its people, and its scores are made from those alone.
proof fn same_votes(one: State, other: State, user: User, coat_id: Text) {
  require look_alike(one, other, user, coat_id), known_coat(one, user, coat_id)?.phase == :revealed
  require one.votes.keys_in(:under(coat_id)) returns _
  require other.votes.keys_in(:under(coat_id)) returns _
  claim identical(results.saved_beliefs(one, coat_id), results.saved_beliefs(other, coat_id))
  claim one.votes.count_under(coat_id) == other.votes.count_under(coat_id)

  (first, second) = (one.votes.keys_in(:under(coat_id)), other.votes.keys_in(:under(coat_id)))
  prove every key in first { other.votes.row(key) is not none and second.has(key) }
  prove every key in second { one.votes.row(key) is not none and first.has(key) }
  same_members_sorted(first, second, (a, b) => a < b)
  prove every key in first {
    key.0 == coat_id and one.saved_vote(key) == other.saved_vote(key)
  }

  map_same(first, key => results.saved_belief(one, key), key => results.saved_belief(other, key))
}

proof fn same_tickets(
  one: State,
  other: State,
  user: User,
  coat_id: Text,
  about: Turn,
  ticket: Text,
) {
  require look_alike(one, other, user, coat_id)
  claim if access.is_outgrown_for(one, user, coat_id) {
    voting.has_ticket(one, coat_id, about, ticket)
      == voting.has_ticket(other, coat_id, about, ticket)
  }

  if access.is_outgrown_for(one, user, coat_id) {
    prove is_permutation(one.saved_tales(coat_id, about), other.saved_tales(coat_id, about))
    prove voting.has_ticket(one, coat_id, about, ticket)
      == one.saved_tales(coat_id, about).any(it => it.ticket == ticket)
    prove voting.has_ticket(other, coat_id, about, ticket)
      == other.saved_tales(coat_id, about).any(it => it.ticket == ticket)
  }
}

proof fn same_ballot(one: State, other: State, user: User, coat_id: Text, about: Turn) {
  require look_alike(one, other, user, coat_id), access.is_outgrown_for(one, user, coat_id)

  spec my_seat = one.coats.row(coat_id)?.seat_of(user.id)
  claim identical(
    voting.ballot(one, user, coat_id, about, my_seat),
    voting.ballot(other, user, coat_id, about, my_seat),
  )

  prove is_permutation(one.saved_tales(coat_id, about), other.saved_tales(coat_id, about))
  one_order(
    voting.shuffled_tales(one, user, coat_id, about),
    voting.shuffled_tales(other, user, coat_id, about),
  )
}

// Only equal tales tie, so the sort leaves no trace of the seats that they came from.
proof fn one_order(first: [Tale], second: [Tale]) {
  require is_permutation(first, second)
  require first.sorted((a, b) => (a.ticket, a.text) < (b.ticket, b.text))
  require second.sorted((a, b) => (a.ticket, a.text) < (b.ticket, b.text))
  claim identical(first, second)
}
