// Starting a coat, and showing people their own, on the rack or one at a time.
import server/backend { After, Tx, User }
import ../share/direction
import ../share/game { Cloth, Phase, Seat, Turn, Winters, seats }
import ../share/marks { Mark }
import ./access
import ./account
import ./coat { Coat, CoatName }
import ./invitations
import ./rack_scores { Summary }
import ./results
import ./state { State }

pub data NewCoat {
  name: CoatName,
  cloth: Cloth,
  winters: Winters,
  is_host_wearing: Bool,
  has_attic: Bool = false,
}

pub data Cousin { key id: Text, name: Text, has_finished: Bool, votes_left: Int }
pub data WornMark { key turn: Turn, mark: Mark }

// What all of a coat's people may know about it.
pub data ShownCoat {
  key id: Text,
  name: Text,
  cloth: Cloth,
  winters: Winters,
  has_attic: Bool,
  host: Text,
  is_host: Bool,
  is_host_wearing: Bool,
  invitation: Text,
  cousins: List<Cousin>,
  my_seat: Seat?,
  phase: Phase,
  phase_began: Moment,
  marks: List<WornMark>,
  scores: Summary?,
}

fn shown(db: State, user: User, id: Str, coat: Coat) -> ShownCoat {
  proved require db.coats.row(id) == coat and access.hosts_or_wears(user, coat)

  ShownCoat {
    id,
    name: direction.contained(coat.name),
    cloth: coat.cloth,
    winters: coat.winters,
    has_attic: coat.has_attic,
    host: account.name_of(db, coat.host_id),
    is_host: access.is_host(user, coat),
    is_host_wearing: coat.cousins.has(coat.host_id),
    invitation: coat.invitation,
    cousins: seats[..coat.cousins.size].map(seat => cousin_at(db, id, coat, seat)),
    my_seat: coat.seat_of(user.id),
    phase: coat.phase,
    phase_began: coat.phase_began,
    marks: db.marks.all().under(id).map(row => WornMark { turn: row.key().1, mark: row.value() }),
    scores: rack_scores.summary(db, user, id, coat),
  }
}

fn cousin_at(db: State, coat_id: Str, coat: Coat, seat: Seat) -> Cousin {
  id = coat.cousins[seat]
  votes_left = db.marked_turns(coat_id).count(about => db.owes_vote(coat_id, about, seat))
  Cousin { id, name: account.name_of(db, id), has_finished: coat.finished.has(seat), votes_left }
}

export query mine(user: User, db: State) -> List<ShownCoat> {
  // It shows no more than `one` does, which secrecy.stet has a proof about.
  claim if succeeds {
    every it in result { identical(it, one(user, db, it.id)) }
  }

  claim succeeds and result.map(it => it.id) == access.own_coats(db, user).map(it => it.0)

  access.own_coats(db, user).map(((id, coat)) => shown(db, user, id, coat))
}

export query one(user: User, db: State, coat_id: Text) -> ShownCoat {
  // It has scores once the vote has ended, if anyone voted, and they agree with the standings.
  spec saved = db.coats.row(coat_id)
  claim if succeeds {
    (result.scores is not none) == (saved?.phase == :revealed and db.votes.count_under(coat_id) > 0)
  }

  claim if succeeds
      and result.scores is some(card)
      and results.of_coat(user, db, coat_id) returns outcome {
    card.agrees_with(outcome.standings, saved?.seat_of(user.id))
  }

  // The scores name their leaders by seat.
  claim if succeeds {
    every seat, cousin in result.cousins {
      saved?.cousins.get(seat) is some(id)
        and cousin.name == direction.contained(db.names.row(id) else "")
    }
  }

  shown(db, user, coat_id, access.own_coat(db, user, coat_id))
}

// Returns the new coat's id.
export mutation start(_user: User, wanted: NewCoat) -> After<Start, Text> {
  claim if succeeds {
    last invitations.new_code returned code and result.value.invitation == code
  }

  After(Start { wanted, invitation: invitations.new_code() })
}

data Start { wanted: NewCoat, invitation: Text }

Start is backend.Change {
  fn save(self, user: User, edit db: State, edit tx: Tx) -> Text {
    claim if succeeds { db.coats.row(result)?.invitation == @invitation }
    claim if succeeds { db.coats.row(result)?.has_attic == @wanted.has_attic }

    access.check_room_on_rack(db, user)
    coat = Coat {
      name: @wanted.name,
      cloth: @wanted.cloth,
      winters: @wanted.winters,
      has_attic: @wanted.has_attic,
      host_id: user.id,
      invitation: @invitation,
      cousins: if @wanted.is_host_wearing { [user.id] } else { [] },
      phase_began: tx.now,
    }

    coat_id = tx.new_id()
    db.coats.insert(coat_id, coat)
    coat_id
  }
}
