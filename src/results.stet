// The reveal: who wrote what, who believed it, and who won.
import fields
import server/backend { User }
import ../share/game { Seat, Turn, seats, wearer_at }
import ./access
import ./account
import ./scoring { Belief }
import ./state { State }

pub data Standing { seat: Int, place: Int, name: Text, truths: Int, fooled: Int, points: Int }

pub Standing is fields.Fields

pub data RevealedTale { key teller: Seat, text: Text, is_true: Bool, believers: List<Seat> }

// The true story comes first, and then the inventions from the most believed down.
pub data Chapter { key about: Turn, tales: List<RevealedTale> }

pub data Results { standings: List<Standing>, chapters: List<Chapter> }

export query of_coat(user: User, db: State, coat_id: Text) -> Results {
  coat = access.revealed_coat(db, user, coat_id)
  beliefs = db.votes.all().under(coat_id).keys().map(key => {
    vote = access.vote(db, user, key) else panic("a revealed coat's people may see its votes")
    Belief { about: key.1, voter: key.2, teller: vote.teller }
  })

  Results {
    standings: standings(coat.cousins.map(id => account.name_of(db, id)), beliefs),
    chapters: db.marked_turns(coat_id).map(about => chapter(db, user, coat_id, about, beliefs)),
  }
}

fn standings(names: [Text], beliefs: [Belief]) -> List<Standing> {
  scores = scoring.tally(beliefs)
  by_seat = seats.map(seat => Standing {
    seat,
    place: scores[seat].place_among(scores),
    name: names[seat],
    truths: scores[seat].truths,
    fooled: scores[seat].fooled,
    points: scores[seat].points(),
  })

  by_seat.sorted_by(standing => standing.place)
}

fn chapter(db: State, user: User, coat_id: Str, about: Turn, beliefs: [Belief]) -> Chapter {
  tales = seats.filter_map(teller => {
    tale = try access.tale(db, user, (coat_id, about, teller))
    believers = beliefs.filter(it => it.about == about and it.teller == teller).map(it => it.voter)
    some(RevealedTale { teller, text: tale.text, is_true: teller == wearer_at(about), believers })
  })

  Chapter { about, tales: tales.sorted_by(tale => (not tale.is_true, -tale.believers.size)) }
}
