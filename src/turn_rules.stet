// What a turn may write. Every mark comes from a turn, and so does every tale outside the attic.
import server/saved_state { Tx }
import ../share/game { wearer_at }
import ./state { State }
import ./tale { CousinKey, MarkKey }

pub fn keep(before: State, after: State, edit tx: Tx) {
  State { marks, tales, .. } = after

  is_by_wearer = tales.all_changes(before.tales, (key, _, now) => {
    before.coats.get(key.0)?.phase == :attic
      or (now?.owner == tx.user_id and is_wearers_tale(before, after, key, tx.user_id))
  })

  kept_wearer = tx.keeps_rule(
    "outside the attic, only the wearer writes, about marks that they may",
    is_by_wearer,
  )
  proved require kept_wearer

  is_whole = marks.all_changes(before.marks, (key, _, _) => {
    is_whole_turn(before, after, key, tx.user_id)
  })

  kept_turns = tx.keeps_rule("a turn is a mark, its story and one invention", is_whole)
  proved require kept_turns
}

fn is_whole_turn(before: State, after: State, key: MarkKey, user_id: Str) -> Bool {
  (coat_id, turn) = key
  coat = before.coats.get(coat_id) else return false
  tales_due = if before.owes_invention(coat_id, turn) { 2 } else { 1 }
  coat.phase == :wearing(turn)
    and coat.cousins.get(wearer_at(turn)) == user_id
    and after.tales.has((coat_id, turn, wearer_at(turn)))
    and after.tales.count_under(coat_id) - before.tales.count_under(coat_id) == tales_due
    and after.coats.get(coat_id)?.phase != coat.phase
}

fn is_wearers_tale(before: State, after: State, key: CousinKey, user_id: Str) -> Bool {
  (coat_id, about, seat) = key
  coat = before.coats.get(coat_id) else return false
  :wearing(turn) = coat.phase else return false
  seat == wearer_at(turn)
    and coat.cousins.get(seat) == user_id
    and after.marks.has((coat_id, turn))
    and (about == turn or (before.marks.has((coat_id, about)) and wearer_at(about) != seat))
}
