// The scores on a coat's card on the rack, which have to agree with the standings in results.stet.
import server/backend { User }
import ../share/game { Seat, seats }
import ../share/scoring { Belief, Score }
import ./access
import ./coat { Coat }
import ./results { Standing }
import ./state { State }

// What a coat's card says of its standings. `mine` is none for a host who doesn't wear the coat.
// `leaders` are all who have the `top` score, in the order that they wear it.
pub data Summary { mine: Score?, top: Int, leaders: List<Seat> }

// Returns none if nobody voted. It's also none until the reveal, since points would tell a voter
// which tale is true, and who invented the others.
pub fn summary(db: State, user: User, coat_id: Str, coat: Coat) -> Summary? {
  proved require db.coats.row(coat_id) == coat and access.hosts_or_wears(user, coat)
  claim (result is none) == (coat.phase is not :revealed or db.votes.count_under(coat_id) == 0)

  // It counts the votes for itself, since `of_coat` would also read every tale of every coat on the
  // rack. So this ties the two together.
  claim if result is some(card) and results.of_coat(user, db, coat_id) returns outcome {
    card.agrees_with(outcome.standings, coat.seat_of(user.id))
  }

  // It's made from the votes alone, which secrecy.stet relies on.
  claim if result is some(card) {
    identical(card, summary_of(results.saved_beliefs(db, coat_id), coat.seat_of(user.id)))
  }

  if coat.phase is not :revealed { return none }
  beliefs = results.beliefs_of(db, user, coat_id)
  if beliefs.is_empty() { return none }

  summary_of(beliefs, coat.seat_of(user.id))
}

fn summary_of(beliefs: [Belief], my_seat: Seat?) -> Summary {
  claim result.sums_up(beliefs, my_seat)

  scores = scoring.tally(beliefs)
  top = scores.map(it => it.points()).max() else panic("there are five scores")
  Summary {
    mine: my_seat.map(seat => scores[seat]),
    top,
    leaders: seats.filter(seat => scores[seat].points() == top),
  }
}

// This says of the votes what `agrees_with` says of the standings, and that follows from it.
spec fn Summary.sums_up(self, beliefs: [Belief], my_seat: Seat?) -> Bool {
  (@mine is none) == (my_seat is none)
    and not @leaders.is_empty()
    and every i in 1..@leaders.size { @leaders[i - 1] < @leaders[i] }
    and every seat: Seat {
      truths = beliefs.count(it => it.voter == seat and it.teller == it.about % 5)
      fooled = beliefs.count(it => it.teller == seat and it.teller != it.about % 5)
      truths + fooled <= @top
        and @leaders.has(seat) == (truths + fooled == @top)
        and if my_seat == seat { @mine?.truths == truths and @mine?.fooled == fooled }
    }
}

// Nobody has more than the top score, and the leaders are just those who have it.
pub spec fn Summary.agrees_with(self, rows: [Standing], my_seat: Seat?) -> Bool {
  (@mine is none) == (my_seat is none)
    and not @leaders.is_empty()
    and every i in 1..@leaders.size { @leaders[i - 1] < @leaders[i] }
    and every row in rows {
      row.points <= @top
        and @leaders.has(row.seat) == (row.points == @top)
        and if my_seat == row.seat { @mine?.truths == row.truths and @mine?.fooled == row.fooled }
    }
}
