// The reveal: who wrote what, who believed it, and who won.
import fields
import server/backend { User }
import ../share/direction
import ../share/game { Seat, Turn, seats, wearer_at }
import ../share/scoring { Belief }
import ./access
import ./account
import ./state { State }
import ./tale { CousinKey }

pub data Standing { seat: Seat, place: Int, name: Text, truths: Int, fooled: Int, points: Int }

pub Standing is fields.Fields

pub data RevealedTale { key teller: Seat, text: Text, is_true: Bool, believers: List<Seat> }

// The true story comes first, and then the inventions from the most believed down.
pub data Chapter { key about: Turn, tales: List<RevealedTale> }

// `closer` is the name of whoever closed the vote, if any votes were missing.
pub data Results { standings: List<Standing>, chapters: List<Chapter>, closer: Text? }

export query of_coat(user: User, db: State, coat_id: Text) -> Results {
  spec saved = db.coats.row(coat_id)
  claim succeeds
    == (saved is some(it) and access.hosts_or_wears(user, it) and it.phase is :revealed)
  claim if succeeds { are_scores_of(result.standings, saved_beliefs(db, coat_id)) }
  claim if succeeds { is_ranked(result.standings) }

  // No point is lost or made up, or shown beside someone else's name.
  claim if succeeds {
    result.standings.sum(it => it.points) == db.votes.count_under(coat_id)
  }

  claim if succeeds {
    every row in result.standings {
      saved?.cousins.get(row.seat) is some(id)
        and row.name == direction.contained(db.names.row(id) else "")
    }
  }

  claim if succeeds { (result.closer is none) == db.has_every_vote(coat_id) }
  claim if succeeds and result.closer is some(name) and saved is some(closed) {
    name == direction.contained(db.names.row(closed.closer_id else closed.host_id) else "")
  }

  coat = access.revealed_coat(db, user, coat_id)
  beliefs = beliefs_of(db, user, coat_id)
  closer = account.name_of(db, coat.closer_id else coat.host_id)
  Results {
    standings: standings(coat.cousins.map(id => account.name_of(db, id)), beliefs),
    chapters: db.marked_turns(coat_id).map(about => chapter(db, user, coat_id, about, beliefs)),
    closer: if db.has_every_vote(coat_id) { none } else { some(closer) },
  }
}

// Only call this for one of the user's own coats, once its vote has ended.
pub fn beliefs_of(db: State, user: User, coat_id: Str) -> List<Belief> {
  claim result == saved_beliefs(db, coat_id)

  db.votes.keys_in(:under(coat_id)).map(key => {
    vote = access.vote(db, user, key) else panic("a revealed coat's people may see its votes")
    Belief { about: key.1, voter: key.2, teller: vote.teller }
  })
}

fn standings(names: [Text], beliefs: [Belief]) -> List<Standing> {
  claim are_scores_of(result, beliefs)
  claim is_ranked(result)
  claim result.sum(it => it.points) == beliefs.size
  claim every row in result { names.get(row.seat) == row.name }

  scores = scoring.tally(beliefs)
  by_seat = seats.map(seat => Standing {
    seat,
    place: scores[seat].place_among(scores),
    name: names[seat],
    truths: scores[seat].truths,
    fooled: scores[seat].fooled,
    points: scores[seat].points(),
  })

  // Both are easier to see before the sort, which keeps them true.
  prove are_scores_of(by_seat, beliefs)
  prove every row in by_seat { row.place == 1 + by_seat.count(it => it.points > row.points) }
  by_seat.sorted_by(standing => standing.place)
}

fn chapter(db: State, user: User, coat_id: Str, about: Turn, beliefs: [Belief]) -> Chapter {
  tales = seats.filter_map(teller => {
    tale = try access.tale(db, user, (coat_id, about, teller))
    believers = beliefs.filter(it => it.about == about and it.teller == teller).map(it => it.voter)
    some(RevealedTale { teller, text: tale.text, is_true: teller == wearer_at(about), believers })
  })

  Chapter { about, tales: tales.sorted_by(tale => (not tale.is_true, -tale.believers.size)) }
}

// ## What the claims mean

pub spec fn saved_beliefs(db: State, coat_id: Str) -> [Belief] {
  db.votes.keys_in(:under(coat_id)).map(key => saved_belief(db, key))
}

// It's only given a key that has a vote, so the `else` never applies.
pub spec fn saved_belief(db: State, key: CousinKey) -> Belief {
  Belief { about: key.1, voter: key.2, teller: db.saved_vote(key)?.teller else 0 }
}

// Each cousin has one row. A right vote scores for the voter, and a wrong one for the inventor.
pub spec fn are_scores_of(rows: [Standing], beliefs: [Belief]) -> Bool {
  is_permutation(rows.map(it => it.seat), [0, 1, 2, 3, 4]) and every row in rows {
    row.truths == beliefs.count(it => it.voter == row.seat and it.teller == it.about % 5)
      and row.fooled == beliefs.count(it => it.teller == row.seat and it.teller != it.about % 5)
      and row.points == row.truths + row.fooled
  }
}

spec fn is_ranked(rows: [Standing]) -> Bool {
  every row in rows { row.place == 1 + rows.count(it => it.points > row.points) }
    and every i in 1..rows.size { rows[i - 1].place <= rows[i].place }
}
