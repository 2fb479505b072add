// What a vote may be. `State.rules` asks these about every vote that a change adds.
import ../share/game { wearer_at }
import ./state { State }
import ./tale { CousinKey, Vote }

pub fn is_cousins_own(before: State, key: CousinKey, user_id: Str) -> Bool {
  (coat_id, _, voter) = key
  coat = before.coats.get(coat_id) else return false
  coat.phase is :voting and coat.cousins.get(voter) == user_id
}

pub fn is_on_anothers_mark(key: CousinKey) -> Bool {
  (_, about, voter) = key
  wearer_at(about) != voter
}

pub fn is_for_anothers_tale(before: State, key: CousinKey, vote: Vote) -> Bool {
  (coat_id, about, voter) = key
  vote.teller != voter and before.tales.has((coat_id, about, vote.teller))
}
