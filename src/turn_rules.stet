// What a turn may write. `State.rules` asks these about every mark and tale that a change adds.
import ../share/game { wearer_at }
import ./state { State }
import ./tale { CousinKey, MarkKey }

pub fn is_whole_turn(before: State, after: State, key: MarkKey, user_id: Str) -> Bool {
  (coat_id, turn) = key
  coat = before.coats.get(coat_id) else return false
  tales_due = if before.owes_invention(coat_id, turn) { 2 } else { 1 }
  coat.phase == :wearing(turn)
    and coat.cousins.get(wearer_at(turn)) == user_id
    and after.tales.has((coat_id, turn, wearer_at(turn)))
    and after.tales.count_under(coat_id) - before.tales.count_under(coat_id) == tales_due
    and after.coats.get(coat_id)?.phase != coat.phase
}

pub fn is_wearers_tale(before: State, after: State, key: CousinKey, user_id: Str) -> Bool {
  (coat_id, about, seat) = key
  coat = before.coats.get(coat_id) else return false
  :wearing(turn) = coat.phase else return false
  seat == wearer_at(turn)
    and coat.cousins.get(seat) == user_id
    and after.marks.has((coat_id, turn))
    and (about == turn or (before.marks.has((coat_id, about)) and wearer_at(about) != seat))
}
