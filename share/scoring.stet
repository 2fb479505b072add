// Turns the votes into points.
import ./game { Seat, Turn, cousin_count, wearer_at }

// On the mark `about`, `voter` picked the tale that `teller` wrote.
pub data Belief { about: Turn, voter: Seat, teller: Seat }

// How many true stories a cousin found, and how many votes their inventions got.
pub data Score { truths: Int = 0, fooled: Int = 0 }

pub fn Score.points(self) -> Int { @truths + @fooled }

// Returns each seat's score.
pub fn tally(votes: [Belief]) -> List<Score> {
  claim result.size == 5

  // A right vote scores for the voter, and a wrong one for the inventor.
  claim every seat in 0..5 {
    result[seat].truths == votes.count(it => it.voter == seat and it.teller == it.about % 5)
      and result[seat].fooled == votes.count(it => it.teller == seat and it.teller != it.about % 5)
  }

  // No point is lost or made up.
  claim result.sum(score => score.points()) == votes.size

  var scores = List.filled(cousin_count, Score {})
  for vote in votes {
    if vote.teller == wearer_at(vote.about) {
      scores[vote.voter].truths += 1
    } else {
      scores[vote.teller].fooled += 1
    }
  }

  scores
}

// Equal scores share a place, as in 1, 2, 2, 4.
pub fn Score.place_among(self, scores: [Score]) -> Int {
  1 + scores.count(other => other.points() > @points())
}
