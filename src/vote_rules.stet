// Who may vote, and for what.
import server/private_rows
import server/saved_state { Tx }
import ../share/game { wearer_at }
import ./state { State }
import ./tale { CousinKey, Vote }

pub fn keep(before: State, after: State, edit tx: Tx) {
  State { votes, .. } = after

  is_own_vote = votes.all_changes(before.votes, (key, _, now) => {
    now?.owner == tx.user_id and is_cousins_own(before, key, tx.user_id)
  })

  kept_voters = tx.keeps_rule("only cousins vote, while the vote is open", is_own_vote)
  proved require kept_voters

  is_anothers_mark = votes.all_changes(before.votes, (key, _, _) => is_on_anothers_mark(key))
  kept_own_marks = tx.keeps_rule("nobody votes on their own mark", is_anothers_mark)
  proved require kept_own_marks

  is_anothers_tale = votes.all_changes(before.votes, (key, _, now) => {
    now is some(stored)
      and stored.read(private_rows.read_as(stored.owner)) is some(vote)
      and is_for_anothers_tale(before, key, vote)
  })

  kept_own_tales = tx.keeps_rule("a vote is for another cousin's tale", is_anothers_tale)
  proved require kept_own_tales
}

fn is_cousins_own(before: State, key: CousinKey, user_id: Str) -> Bool {
  (coat_id, _, voter) = key
  coat = before.coats.get(coat_id) else return false
  coat.phase is :voting and coat.cousins.get(voter) == user_id
}

fn is_on_anothers_mark(key: CousinKey) -> Bool {
  (_, about, voter) = key
  wearer_at(about) != voter
}

fn is_for_anothers_tale(before: State, key: CousinKey, vote: Vote) -> Bool {
  (coat_id, about, voter) = key
  vote.teller != voter and before.tales.has((coat_id, about, vote.teller))
}
